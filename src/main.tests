// These tests run the real server beside an empty database, on a simulated network and clock.
import server/db { Schema }
import server/scenarios { anonymous }
import server/test_db
import ./shop { new_sheet, admin, hire, refusal }

with scenarios
with Keys, KeyChecks = shop.test_keys()

pub fn with_server(scene: fn()) { test_db.run(main, database.Migrations.steps, scene) }

test "only a manager hands out tokens, and a new token ends the last one" {
  with_server(() => {
    ann = hire("ann", "inspector")
    expect anonymous().post("/sheets", "\{}").status() == 401
    expect ann.post("/accounts/2/token", "").status() == 403
    expect admin().post("/accounts/2/token", "").status() == 201
    expect ann.post("/sheets", "\{}").status() == 401
  })
}
