import keys { KeyChecks }
import tasks
import server/scenarios
import ./main { with_server }
import ./shop { admin, new_cabinet, new_panel, new_sheet, refusal, saw, status_of }

with scenarios
with Keys, KeyChecks = shop.test_keys()

test "a shelved piece becomes one panel, and then can't be cut" {
  with_server(() => {
    (galaga, joust) = (new_cabinet("Galaga"), new_cabinet("Joust"))
    whole = new_sheet("A").int_at("piece_id")
    strips = saw(whole, "width", "400", "3", "817")
    (narrow, wide) = (strips.int_at("first.id"), strips.int_at("second.id"))

    panel = new_panel(galaga, "side", narrow)
    expect status_of(narrow) == "fitted"
    expect admin().get("/panels/{panel.int_at("id")}").body == panel.body
    expect admin().get("/cabinets/{galaga}/panels").json_at("items") == "[{panel.body}]"
    expect admin().get("/cabinets/{joust}/panels").json_at("items") == "[]"

    expect refusal(new_panel(joust, "side", narrow)) == "409 fitted"
    expect refusal(new_panel(joust, "side", whole)) == "409 cut_up"
    expect refusal(saw(narrow, "width", "100", "3", "297")) == "409 fitted"
    expect refusal(new_panel(galaga, "side", wide)) == "409 name_taken"
    expect new_panel(99, "side", wide).status() == 404
    expect new_panel(joust, "side", wide).status() == 201
  })
}

test "a cabinet's name is used once" {
  with_server(() => {
    _ = new_cabinet("Galaga")
    expect refusal(admin().post("/cabinets", `{"name": "Galaga"}`)) == "409 name_taken"
    expect admin().get("/cabinets").json_at("items") == `[{"id":1,"name":"Galaga"}]`
  })
}

test "a piece that's wanted three ways at once goes to one of them" {
  with_server(() => {
    (cabinet, whole) = (new_cabinet("Galaga"), new_sheet("A").int_at("piece_id"))
    statuses = tasks.map_index(3, i => {
      if i == 1 { return saw(whole, "width", "400", "3", "817").status() }
      new_panel(cabinet, "side {i}", whole).status()
    })

    expect statuses.sorted() == [201, 409, 409]
  })
}
