import keys { KeyChecks }
import server/scenarios { Reply }
import ./main { with_server }
import ./shop { admin, hire, mark, names, new_cabinet, new_panel, new_sheet, refusal, saw }

with scenarios
with Keys, KeyChecks = shop.test_keys()

// Sheet 1 is cut into four, and sheet 2 is one panel. Returns the offcut's id.
//
//   y 403..1220   Joust's "marquee" (x 0..600)   an offcut (x 603..2440)
//   y 0..400      Galaga's "left" (x 0..1200)    Galaga's "right" (x 1203..2440)
fn build_cabinets() -> Int {
  (galaga, joust) = (new_cabinet("Galaga"), new_cabinet("Joust"))
  strips = saw(new_sheet("A").int_at("piece_id"), "width", "400", "3", "817")
  sides = saw(strips.int_at("first.id"), "length", "1200", "3", "1237")
  rest = saw(strips.int_at("second.id"), "length", "600", "3", "1837")
  _ = new_panel(galaga, "left", sides.int_at("first.id"))
  _ = new_panel(galaga, "right", sides.int_at("second.id"))
  _ = new_panel(joust, "marquee", rest.int_at("first.id"))
  _ = new_panel(joust, "back", new_sheet("B").int_at("piece_id"))
  rest.int_at("second.id")
}

test "a defect names the panel that it's in, and not its relatives or another sheet's" {
  with_server(() => {
    _ = build_cabinets()
    report = mark(1, "1500", "100")
    expect names(report, "panels") == ["right"] and names(report, "cabinets") == ["Galaga"]
    expect report.json_at("offcut_ids") == "[]"
    expect admin().get("/defects/{report.int_at("defect.id")}").body == report.body
    expect admin().get("/sheets/1/defects").json_at("items") == "[{report.json_at("defect")}]"
    expect admin().get("/sheets/2/defects").json_at("items") == "[]"
  })
}

test "a defect across several pieces names each panel, cabinet and offcut once" {
  with_server(() => {
    offcut = build_cabinets()
    report = mark(1, "500", "390", "1000", "20")
    expect names(report, "panels") == ["left", "right", "marquee"]
    expect names(report, "cabinets") == ["Galaga", "Joust"]
    expect report.json_at("offcut_ids") == "[{offcut}]"
  })
}

test "a defect that went into sawdust condemns nothing, but a thousandth more does" {
  with_server(() => {
    _ = build_cabinets()
    in_kerf = mark(1, "0", "400", "2440", "3")
    expect names(in_kerf, "panels").is_empty() and in_kerf.json_at("offcut_ids") == "[]"
    expect names(mark(1, "0", "400", "2440", "3.001"), "panels") == ["marquee"]
  })
}

test "a defect has to lie on its sheet" {
  with_server(() => {
    _ = new_sheet("A")
    expect refusal(mark(1, "2430.001", "0")) == "422 outside_sheet"
    expect refusal(mark(1, "0", "1210.001")) == "422 outside_sheet"
    expect mark(1, "100000", "0").status() == 400 and mark(1, "0", "0", "0").status() == 400
    expect mark(2, "0", "0").status() == 404
    expect mark(1, "2430", "1210").status() == 201
  })
}

fn mark_with_note(note: Str) -> Reply {
  rect = `{"x": 0, "y": 0, "length": 5, "width": 5}`
  admin().post("/sheets/1/defects", "\{\"rect\": {rect}, \"note\": \"{note}\"}")
}

test "a defect's note has up to 1,000 characters, and is empty if it's left out" {
  with_server(() => {
    _ = new_sheet("A")
    longest = mark_with_note("é".repeat(1_000))
    expect longest.status() == 201 and longest.text_at("defect.note") == "é".repeat(1_000)
    expect admin().get("/defects/1").body == longest.body
    expect mark_with_note("é".repeat(1_001)).status() == 400
    expect mark(1, "0", "0").text_at("defect.note") == ""
  })
}

test "an inspector may mark a defect, and an operator may not" {
  with_server(() => {
    _ = new_sheet("A")
    body = `{"rect": {"x": 0, "y": 0, "length": 5, "width": 5}, "note": "void"}`
    expect hire("ann", "operator").post("/sheets/1/defects", body).status() == 403
    expect hire("bo", "inspector").post("/sheets/1/defects", body).int_at("defect.marked_by") == 3
  })
}

test "a condemned piece can't be a panel, but its sound part can once it's sawn off" {
  with_server(() => {
    (cabinet, whole) = (new_cabinet("Galaga"), new_sheet("A").int_at("piece_id"))
    _ = new_sheet("B")
    _ = mark(1, "100", "403")
    expect refusal(new_panel(cabinet, "side", whole)) == "409 condemned"

    strips = saw(whole, "width", "400", "3", "817")
    expect strips.json_at("first.is_condemned") == "false"
    expect strips.json_at("second.is_condemned") == "true"
    expect new_panel(cabinet, "side", strips.int_at("first.id")).status() == 201

    listed = admin().get("/pieces")
    expect List.filled_by(4, i => listed.json_at("items.{i}.is_condemned"))
      == ["true", "false", "false", "true"]
  })
}
