import keys { KeyChecks }
import server/scenarios
import ./main { with_server }
import ./shop { admin, new_sheet, refusal }

with scenarios
with Keys, KeyChecks = shop.test_keys()

test "a sheet is recorded once under its label" {
  with_server(() => {
    sheet = new_sheet("A", finish: " Black Melamine", thickness: "19.05")
    expect sheet.status() == 201
    expect sheet.text_at("finish") == "black melamine"
    expect sheet.json_at("thickness") == "19.050"
    expect refusal(new_sheet("A")) == "409 label_taken"
    expect admin().get("/sheets/{sheet.int_at("id")}").body == sheet.body
    expect admin().get("/sheets").int_at("items.size") == 1
  })
}

test "a sheet needs a label, a grain and real sizes" {
  with_server(() => {
    for length in ["0", "-1", "100000.001", "1.0005", "1e30", "null"] {
      expect new_sheet("A", length).status() == 400
    }

    expect new_sheet(" ").status() == 400
    expect new_sheet("A", grain: "diagonal").status() == 400
    expect new_sheet("A", "100000", "0.001").status() == 201
  })
}
