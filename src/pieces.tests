import keys { KeyChecks }
import server/scenarios
import ./main { with_server }
import ./shop { admin, new_sheet, place }

with scenarios
with Keys, KeyChecks = shop.test_keys()

test "a new sheet is one piece, on the shelf" {
  with_server(() => {
    whole = admin().get("/pieces/{new_sheet("A").int_at("piece_id")}")
    expect place(whole) == "2440x1220 at 0,0"
    expect whole.text_at("status") == "shelved" and whole.json_at("parent_id") == "null"
    expect whole.text_at("wood.finish") == "birch"
    expect admin().get("/pieces/99").status() == 404
  })
}

test "pieces are listed by sheet and by status, a page at a time" {
  with_server(() => {
    for label in ["A", "B", "C"] { _ = new_sheet(label) }
    expect admin().get("/pieces?sheet_id=2").json_at("items.0") == admin().get("/pieces/2").body
    expect admin().get("/pieces?status=cut_up").int_at("items.size") == 0

    next = admin().get("/pieces?status=shelved&limit=2").text_at("next")
    expect admin().get("/pieces?status=shelved&after={next}").int_at("items.0.id") == 3
  })
}
