// Steps for the scenes, which run the real server beside an empty database.
import json
import keys { FakeKeys }
import sql
import server/db
import server/scenarios { Reply, TestClient, as_user }
import server/test_db

const admin_token: Str = "the admin's token for tests"

// The test database accepts any client, so its password is empty.
pub fn test_keys() -> FakeKeys {
  FakeKeys.with_keys([("DATABASE_URL", "".bytes), ("ADMIN_TOKEN", admin_token.bytes)])
}

pub fn with_token(name: Str, token: Str) -> TestClient {
  as_user(name).with_header("authorization", "Bearer {token}")
}

pub fn admin() -> TestClient { with_token("admin", admin_token) }

pub fn hire(name: Str, role: Str) -> TestClient {
  body = json.object().text("name", name).text("role", role).finish()
  id = admin().post("/accounts", body).int_at("id")
  with_token(name, admin().post("/accounts/{id}/token", "").text_at("token"))
}

// A refusal's status and code, as in "409 label_taken".
pub fn refusal(reply: Reply) -> Text { "{reply.status()} {reply.text_at("code")}" }

pub fn new_sheet(
  label: Str,
  length: Str = "2440",
  width: Str = "1220",
  finish: Str = "birch",
  thickness: Str = "18",
  grain: Str = "along_length",
) -> Reply {
  admin().post(
    "/sheets",
    """
      \{"label": "{label}", "length": {length}, "width": {width}, "finish": "{finish}",
        "thickness": {thickness}, "grain": "{grain}"}
      """,
  )
}

pub fn correct(sheet_id: Int, body: Str) -> Reply {
  admin().post("/sheets/{sheet_id}/correct", body)
}

// Sends a statement to the database in a transaction of its own, as another program might.
pub fn execute(statement: Sql) {
  with db.Pool = db.new_pool(), db.Db = test_db.of_scene() {
    db.transaction(tx => tx.execute(db.unchecked(statement)))
  }
}

// Changes a sheet in the database, unseen by the check of its open remakes. That's what becomes of
// a change in psql that overlaps their start, as in test/by_hand.py.
pub fn change_by_hand(sheet_id: Int, finish: Str, thickness: Str, grain: Str) {
  execute("alter table sheet disable trigger wood_suits_open_remakes")
  execute("""
    update sheet set finish = {finish}, thickness = {thickness}::text::numeric, grain = {grain}
    where id = {sheet_id}
    """)
  execute("alter table sheet enable trigger wood_suits_open_remakes")
}

// The rectangle at `path` in a reply, as in "600x400 at 0,403.175".
pub fn rect(reply: Reply, path: Str = "rect") -> Text {
  mm = ["length", "width", "x", "y"].map(name => {
    reply.json_at("{path}.{name}").without_trailing_zeros()
  })

  "{mm[0]}x{mm[1]} at {mm[2]},{mm[3]}"
}

// The wood at `path` in a reply, as in "birch 18 along_length".
pub fn wood(reply: Reply, path: Str = "wood") -> Text {
  thickness = reply.json_at("{path}.thickness").without_trailing_zeros()
  "{reply.text_at("{path}.finish")} {thickness} {reply.text_at("{path}.grain")}"
}

fn cut_json(dimension: Str, first: Str, kerf: Str, second: Str) -> Text {
  """
    \{"dimension": "{dimension}", "first": {first}, "kerf": {kerf}, "second": {second}}
    """
}

pub fn saw(piece_id: Int, dimension: Str, first: Str, kerf: Str, second: Str) -> Reply {
  admin().post("/pieces/{piece_id}/cut", cut_json(dimension, first, kerf, second))
}

pub fn saw_for(remake_id: Int, dimension: Str, first: Str, kerf: Str, second: Str) -> Reply {
  admin().post("/remakes/{remake_id}/cut", cut_json(dimension, first, kerf, second))
}

pub fn cancel_with_cut(
  remake_id: Int,
  dimension: Str,
  first: Str,
  kerf: Str,
  second: Str,
) -> Reply {
  cut = cut_json(dimension, first, kerf, second)
  admin().post("/remakes/{remake_id}/cancel", "\{\"cut\": {cut}}")
}

pub fn status_of(piece_id: Int) -> Text { admin().get("/pieces/{piece_id}").text_at("status") }

pub fn new_cabinet(name: Str) -> Int {
  admin().post("/cabinets", json.object().put("name", name).finish()).int_at("id")
}

pub fn new_panel(cabinet_id: Int, name: Str, piece_id: Int) -> Reply {
  body = json.object().put("name", name).put("piece_id", piece_id).finish()
  admin().post("/cabinets/{cabinet_id}/panels", body)
}

pub fn mark(sheet_id: Int, x: Str, y: Str, length: Str = "10", width: Str = "10") -> Reply {
  admin().post(
    "/sheets/{sheet_id}/defects",
    """
      \{"rect": \{"x": {x}, "y": {y}, "length": {length}, "width": {width}}}
      """,
  )
}

// The names in a list of a reply's, as in ["Galaga", "Joust"].
pub fn names(reply: Reply, path: Str) -> List<Text> {
  List.filled_by(reply.int_at("{path}.size"), i => reply.text_at("{path}.{i}.name"))
}

// Shelves one offcut of this size, at the corner of a new sheet that has this label.
pub fn new_offcut(
  label: Str,
  length: Int,
  width: Int,
  finish: Str = "birch",
  thickness: Str = "18",
  grain: Str = "along_length",
) -> Int {
  sheet = new_sheet(label, "{length + 3}", "{width}", finish, thickness, grain)
  saw(sheet.int_at("piece_id"), "length", "{length}", "3", "0").int_at("first.id")
}

// Makes a panel of 600 along the grain by 400 across it, and marks a defect in it.
pub fn new_bad_panel(name: Str) -> Int {
  sheet = new_sheet(name, "600", "400")
  panel_id = new_panel(new_cabinet(name), "side", sheet.int_at("piece_id")).int_at("id")
  _ = mark(sheet.int_at("id"), "0", "0")
  panel_id
}

pub fn remake(panel_id: Int) -> Reply { admin().post("/panels/{panel_id}/remakes", "") }

pub fn plan(panel_id: Int, kerf: Str = "3", open_sheet: Bool = false) -> Reply {
  options = if open_sheet { `, "open_sheet": true` } else { "" }
  admin().post("/panels/{panel_id}/planned-remakes", "\{\"kerf\": {kerf}{options}}")
}

pub fn finish(remake_id: Int) -> Reply { admin().post("/remakes/{remake_id}/finish", "") }
pub fn cancel(remake_id: Int) -> Reply { admin().post("/remakes/{remake_id}/cancel", "") }

// A remake's `cut_to`, as in "600x400".
pub fn cut_to(job: Reply) -> Text {
  ["length", "width"].map(name => job.json_at("cut_to.{name}").without_trailing_zeros()).join("x")
}

// A planned remake's cuts, as in ["width 400/3/97", "length 147/3/1350"].
pub fn cuts(job: Reply) -> List<Text> {
  List.filled_by(job.int_at("cuts.size"), i => {
    sizes = ["first", "kerf", "second"].map(
      name => job.json_at("cuts.{i}.{name}").without_trailing_zeros()
    )
    "{job.text_at("cuts.{i}.dimension")} {sizes.join("/")}"
  })
}

// Records a planned remake's next cut, just as it was given.
pub fn saw_as_planned(job: Reply) -> Reply {
  admin().post("/remakes/{job.int_at("id")}/cut", job.json_at("cuts.0"))
}

// Panel 1 began as piece 1, on sheet 1, and has been remade from piece 3, on sheet 2.
pub fn remake_a_panel() {
  panel = new_bad_panel("Galaga")
  _ = new_offcut("fitted", 600, 400)
  done = finish(remake(panel).int_at("id"))
  expect done.status() == 200 and done.int_at("new_piece_id") == 3
}

// Cuts sheet 1 into pieces 2 and 3. Remake 1 is planned, and reserves the first, and remake 2 is
// unplanned, and reserves the second.
pub fn reserve_both_sides() {
  _ = saw(new_sheet("A", "1403", "500").int_at("piece_id"), "length", "700", "3", "700")
  planned = plan(new_bad_panel("Galaga"))
  expect planned.int_at("piece.id") == 2 and rect(planned, "place") == "600x400 at 0,0"
  expect remake(new_bad_panel("Joust")).int_at("piece.id") == 3
}
