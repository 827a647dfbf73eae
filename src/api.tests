import keys { KeyChecks }
import server/scenarios { fill_in_path, served_routes }
import server/test_db
import ./main { with_server }
import ./shop { admin, new_bad_panel, new_offcut }

with scenarios
with Keys, KeyChecks = shop.test_keys()

// Leaves work for each route that needs no body: piece 2 is reserved and cut to size for remake 1,
// panel 2 is condemned, and piece 4 is shelved.
fn set_up() {
  for label in ["A", "B"] { _ = new_offcut(label, 600, 400) }
  for name in ["Galaga", "Joust"] { _ = new_bad_panel(name) }
  _ = shop.remake(1)
}

fn saved() -> List<List<Text?>> {
  test_db.rows("""
    select piece::text from piece union all select panel::text from panel
    union all select remake::text from remake union all select account::text from account
    order by 1
    """)
}

test "a route that needs no body refuses one that asks for something else" {
  with_server(() => {
    set_up()
    operator = shop.hire("ann", "operator")
    before = saved()
    for (path, body) in [
      ("/pieces/4/discard", `{"rect": {"x": 0, "y": 0, "length": 50, "width": 50}}`),
      ("/pieces/4/discard", "half"),
      ("/panels/2/remakes", `{"kerf": 3, "open_sheet": true}`),
      ("/remakes/1/finish", `{"piece_id": 1}`),
      ("/remakes/1/cancel", `{"cut": null}`),
      ("/remakes/1/cancel", `{"dimension": "length", "first": 590, "kerf": 3, "second": 7}`),
      ("/accounts/2/token", `{"role": "manager"}`),
    ] {
      expect "{path} {body}: {admin().post(path, body).status()}" == "{path} {body}: 400"
    }

    expect admin().post("/pieces/4/discard", "half", :text).status() == 400
    expect saved() == before and operator.get("/sheets").status() == 200
  })
}

test "such a route does its work with no body, an empty one or an empty object" {
  with_server(() => {
    set_up()
    _ = shop.hire("ann", "operator")
    (path, status) = each(
      ("/pieces/4/discard", 204),
      ("/panels/2/remakes", 201),
      ("/remakes/1/finish", 200),
      ("/remakes/1/cancel", 200),
      ("/accounts/2/token", 201),
    )

    before = saved()
    reply = match each(0..3) {
      0 => admin().call_with_bytes("POST", path, [])
      1 => admin().with_header("content-type", "application/json").call_with_bytes("POST", path, [])
      else => admin().post(path, `{}`)
    }

    expect reply.status() == status and saved() != before
  })
}

// This covers routes that are added later too. One that ignored its body would go on to its work,
// and so get some other status.
test "every write refuses an unknown field, and a body that isn't a JSON object" {
  with_server(() => {
    writes = served_routes().filter(((method, _)) => method != "GET")
    expect not writes.is_empty()
    for body in [
      `{"stray": 1}`,
      `{"stray": null}`,
      "[]",
      "null",
      "0",
      `""`,
      " ",
      "\{",
      "\{} \{}",
      "a=1",
    ] {
      lax = writes.filter(((method, pattern)) => {
        admin().call(method, fill_in_path(pattern, ["1"])[0], body).status() != 400
      })

      expect (body, lax) == (body, [])
    }
  })
}

test "an id that nothing has gets 404" {
  with_server(() => {
    set_up()
    for path in [
      "/sheets/99",
      "/sheets/99/defects",
      "/defects/99",
      "/panels/99",
      "/cabinets/99/panels",
      "/remakes/99",
    ] {
      expect "{path}: {admin().get(path).status()}" == "{path}: 404"
    }

    expect shop.saw_for(99, "length", "600", "3", "97").status() == 404
    expect shop.finish(99).status() == 404 and shop.cancel(99).status() == 404
  })
}
