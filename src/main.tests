// These tests run the real server beside an empty database, on a simulated network and clock.
import server/access_test { Customer }
import server/db { Schema }
import server/request_search
import server/scenarios { anonymous }
import server/test_db
import ./model { Model }
import ./shop { new_sheet, admin, hire, refusal }

with scenarios
with Keys, KeyChecks = shop.test_keys()

pub fn with_server(scene: fn()) { test_db.run(main, database.Migrations.steps, scene) }

test "only a manager hands out tokens, and a new token ends the last one" {
  with_server(() => {
    ann = hire("ann", "inspector")
    expect anonymous().post("/sheets", "\{}").status() == 401
    expect ann.post("/accounts/2/token", "").status() == 403
    expect admin().post("/accounts/2/token", "").status() == 201
    expect ann.post("/sheets", "\{}").status() == 401
  })
}

test "the server agrees with a plain model of the shop" {
  set_time_limit(5m)
  var reached = Set<Text>()
  for seed in 1..=8 {
    var model = Model(seed)
    with_server(() => model.run(400))

    // A run that reached none of these would show little.
    for outcome in ["done", "409 no_offcut", "409 condemned"] { expect model.outcomes.has(outcome) }
    reached.add_all(model.outcomes)
  }

  // These are rarer, so it's enough that some run reaches each.
  for outcome in [
    "canceled",
    "spoiled",
    "a tie",
    "several cabinets",
    "kept the near side of 1",
    "kept the far side of 1",
    "kept the near side of 2",
    "kept the far side of 2",
    "409 too_small",
    "409 not_cut_to_size",
    "409 remake_closed",
    "409 discarded",
    "409 reserved",
    "409 fitted",
  ] {
    expect reached.has(outcome)
  }
}

// Leaves a remake at each stage and a spare offcut, so that each route has something to work on.
// The search can't guess sizes that add up, but it can replay this cut on the remake that's unsawn.
fn set_up_workers(name: Str) -> Customer {
  (operator, inspector) =
    (hire("{name} operator", "operator"), hire("{name} inspector", "inspector"))
  _ = shop.new_offcut("{name} spare", 900, 900, finish: "oak")
  for job in ["finished", "sawn", "unsawn"] {
    _ = shop.new_offcut("{name} {job} offcut", 700, 400)
    id = shop.remake(shop.new_bad_panel("{name} {job}")).int_at("id")
    if job != "unsawn" { _ = shop.saw_for(id, "length", "600", "3", "97") }
    if job == "finished" { _ = admin().post("/remakes/{id}/finish", "") }
  }

  Customer {
    people: [admin(), inspector, operator],
    refused: [
      (operator, "POST /sheets/:id/defects"),
      (operator, "POST /accounts/*"),
      (inspector, "POST /accounts/*"),
    ],
  }
}

test "each route needs a token, and the right role" {
  set_time_limit(5m)
  access_test.run(with_server, set_up_workers, [:shared("/*")])
}

test "no request breaks a rule of the database's, or panics" (seed: request_search.Seed) {
  set_time_limit(5m)
  request_search.run(with_server, seed, set_up_workers, requests: 250)
}
