// A panel keeps the wood and size of its first piece, whatever has been fitted since.
import keys { KeyChecks }
import server/scenarios
import ./main { with_server }
import ./shop { admin, correct, cut_to, cuts, finish, new_offcut, rect, refusal, saw_for }

with scenarios
with Keys, KeyChecks = shop.test_keys()

const panel = 1
const first_sheet = 1
const fitted_sheet = 2
const fitted_piece = 3

// A birch panel of 600 by 400 has been remade once, and its first piece thrown away.
fn with_remade_panel(scene: fn()) {
  with_server(() => {
    shop.remake_a_panel()
    expect admin().post("/pieces/1/discard", "").status() == 204
    scene()
  })
}

test "a birch panel that was remade from oak is remade from birch, with or without a defect" {
  with_remade_panel(() => {
    expect correct(fitted_sheet, `{"finish": "oak"}`).status() == 200
    birch = new_offcut("birch", 700, 500)
    _ = new_offcut("oak", 650, 450, finish: "oak")
    has_defect = each(false, true)
    if has_defect { _ = shop.mark(fitted_sheet, "0", "0") }

    job = shop.remake(panel)
    expect job.status() == 201 and job.int_at("piece.id") == birch
    expect job.int_at("old_piece_id") == fitted_piece and cut_to(job) == "600x400"

    expect saw_for(2, "length", "600", "3", "97").status() == 201
    expect saw_for(2, "width", "400", "3", "97").status() == 201
    expect finish(2).status() == 200
    taken_out = admin().get("/pieces/{fitted_piece}")
    expect taken_out.text_at("status") == "shelved"
    expect taken_out.json_at("is_condemned") == "{has_defect}"
    expect refusal(shop.remake(panel)) == "409 panel_is_sound"
  })
}

test "a plan goes by the first piece's grain, and goes on if the fitted piece is put right" {
  with_remade_panel(() => {
    expect correct(fitted_sheet, `{"grain": "along_width"}`).status() == 200
    _ = new_offcut("square", 700, 700)
    job = shop.plan(panel)
    expect job.status() == 201 and rect(job, "place") == "600x400 at 0,0"
    expect cuts(job) == ["width 400/3/297", "length 600/3/97"]

    expect refusal(correct(first_sheet, `{"finish": "oak"}`)) == "409 remake_in_the_way"
    expect correct(fitted_sheet, `{"grain": "along_length"}`).status() == 200
    expect refusal(shop.remake(panel)) == "409 already_remaking"
    expect shop.saw_as_planned(shop.saw_as_planned(job)).json_at("cuts") == "[]"
    expect finish(2).text_at("status") == "done"
  })
}

test "a remade panel goes by its first piece's sheet as that now stands" {
  with_remade_panel(() => {
    expect correct(first_sheet, `{"thickness": 12}`).status() == 200
    _ = new_offcut("thick", 700, 500)
    thin = new_offcut("thin", 900, 500, thickness: "12")
    if each(false, true) {
      expect correct(fitted_sheet, `{"thickness": 12}`).status() == 200
      expect refusal(shop.remake(panel)) == "409 panel_is_sound"
    } else {
      job = shop.remake(panel)
      expect job.status() == 201 and job.int_at("piece.id") == thin
    }
  })
}
