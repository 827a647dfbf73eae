import keys { KeyChecks }
import server/scenarios
import ./main { with_server }
import ./shop { admin, new_bad_panel, new_offcut, new_sheet, rect, refusal, saw }

with scenarios
with Keys, KeyChecks = shop.test_keys()

test "a new sheet is one piece, on the shelf" {
  with_server(() => {
    whole = admin().get("/pieces/{new_sheet("A").int_at("piece_id")}")
    expect rect(whole) == "2440x1220 at 0,0"
    expect whole.text_at("status") == "shelved" and whole.json_at("parent_id") == "null"
    expect whole.text_at("wood.finish") == "birch"
    expect admin().get("/pieces/99").status() == 404
  })
}

test "pieces are listed by sheet and by status, a page at a time" {
  with_server(() => {
    for label in ["A", "B", "C"] { _ = new_sheet(label) }
    expect admin().get("/pieces?sheet_id=2").json_at("items.0") == admin().get("/pieces/2").body
    expect admin().get("/pieces?status=cut_up").int_at("items.size") == 0

    next = admin().get("/pieces?status=shelved&limit=2").text_at("next")
    expect admin().get("/pieces?status=shelved&after={next}").int_at("items.0.id") == 3
  })
}

test "an offcut that's thrown away is never cut, picked or reported" {
  with_server(() => {
    (lost, kept) = (new_offcut("A", 700, 500), new_offcut("B", 800, 500))
    expect admin().post("/pieces/{lost}/discard", "").status() == 204
    expect refusal(saw(lost, "width", "100", "3", "397")) == "409 discarded"
    expect shop.remake(new_bad_panel("Galaga")).int_at("piece.id") == kept
    expect refusal(admin().post("/pieces/{kept}/discard", "")) == "409 reserved"
    expect shop.mark(1, "0", "0").json_at("offcut_ids") == "[]"
  })
}
