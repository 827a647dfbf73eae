import keys { KeyChecks }
import server/scenarios
import ./main { with_server }
import ./shop { admin, new_sheet, rect, saw }

with scenarios
with Keys, KeyChecks = shop.test_keys()

test "an ancestry has the cuts that made a piece, in order, and no others" {
  with_server(() => {
    _ = new_sheet("another")
    whole = new_sheet("A").int_at("piece_id")
    expect admin().get("/pieces/{whole}/ancestry").int_at("ancestors.size") == 0

    strips = saw(whole, "width", "400", "3", "817")
    _ = saw(strips.int_at("first.id"), "length", "1000", "3", "1437")
    block = saw(strips.int_at("second.id"), "length", "600", "3", "1837").int_at("second.id")

    line = admin().get("/pieces/{block}/ancestry")
    expect line.text_at("sheet.label") == "A" and line.int_at("ancestors.size") == 2
    expect line.int_at("ancestors.0.id") == whole and line.int_at("ancestors.0.cut_by") == 1
    expect rect(line, "ancestors.1.rect") == "2440x817 at 0,403"
    expect line.json_at("ancestors.1.cut")
      == `{"dimension":"length","first":600.000,"kerf":3.000,"second":1837.000}`
    expect rect(line, "piece.rect") == "1837x817 at 603,403"
    expect admin().get("/pieces/99/ancestry").status() == 404
  })
}
