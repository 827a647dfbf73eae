// These tests run the real server beside an empty database, on a simulated network and clock.
import server/db { Schema }
import server/scenarios { anonymous }
import server/test_db
import ./model { Model }
import ./shop { new_sheet, admin, hire, refusal }

with scenarios
with Keys, KeyChecks = shop.test_keys()

pub fn with_server(scene: fn()) { test_db.run(main, database.Migrations.steps, scene) }

test "only a manager hands out tokens, and a new token ends the last one" {
  with_server(() => {
    ann = hire("ann", "inspector")
    expect anonymous().post("/sheets", "\{}").status() == 401
    expect ann.post("/accounts/2/token", "").status() == 403
    expect admin().post("/accounts/2/token", "").status() == 201
    expect ann.post("/sheets", "\{}").status() == 401
  })
}

test "the server agrees with a plain model of the shop" {
  set_time_limit(5m)
  var model = Model(each(1..=6))
  with_server(() => model.run(300))

  // A run that reached none of these would show little.
  for outcome in ["done", "409 no_offcut", "409 condemned"] { expect model.outcomes.has(outcome) }
}
