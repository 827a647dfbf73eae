// These tests run the real server beside an empty database, on a simulated network and clock.
import sql
import server/access_test { Customer }
import server/db { Schema }
import server/request_search
import server/scenarios
import server/test_db
import ./model { Model }
import ./shop { admin, hire, new_sheet }

with scenarios
with Keys, KeyChecks = shop.test_keys()

pub fn with_server(scene: fn()) { test_db.run(main, database.Migrations.steps, scene) }

// Earlier releases, and how many of the migrations each had.
pub table Release         | steps: Int {
  first                   | 19  // up to reserved_piece_is_sound
  with_stored_admin_token | 37  // up to sound_in_and_condemned_out
  going_by_fitted_piece   | 46  // up to dropping sheet_keeps_its_wood
}

// Starts the server on a database in which an earlier release had saved these rows.
pub fn with_server_after(release: Release, inserts: [Sql], scene: fn()) {
  test_db.run(main, database.Migrations.steps[..release.steps], inserts: inserts, scene)
}

// Works a new shop at random beside the model, and returns what the run reached.
fn run_model(
  seed: Int,
  has_plans: Bool,
  has_corrections: Bool = false,
  has_hand_changes: Bool = false,
) -> Set<Text> {
  var model = Model(seed, has_plans)
  with_server(() => model.run(400, has_corrections, has_hand_changes))
  model.outcomes
}

// Makes a run for each seed from 1 to `seeds`, and expects some run to reach each outcome.
fn expect_to_reach(outcomes: [Str], seeds: Int, run: fn(Int) -> Set<Text>) {
  var reached = Set<Text>()
  for seed in 1..=seeds { reached.add_all(run(seed)) }
  for outcome in outcomes { expect reached.has(outcome) }
}

test "the server agrees with a plain model of the shop" {
  set_time_limit(5m)

  // These are rare, so it's enough that some run reaches each.
  outcomes = [
    "canceled",
    "spoiled",
    "a tie",
    "several cabinets",
    "kept the near side of 1",
    "kept the far side of 1",
    "kept the near side of 2",
    "kept the far side of 2",
    "409 too_small",
    "sawn despite 409 too_small",
    "409 not_cut_to_size",
    "409 remake_closed",
    "409 discarded",
    "409 reserved",
    "409 fitted",
  ]

  expect_to_reach(outcomes, seeds: 8, seed => {
    reached = run_model(seed, has_plans: false)

    // A run that reached none of these would show little.
    for outcome in ["done", "409 no_offcut", "409 condemned"] { expect reached.has(outcome) }
    reached
  })
}

test "the server agrees with the model when planned and unplanned remakes share a shelf" {
  set_time_limit(5m)
  outcomes = [
    "planned on a sound offcut",
    "planned on a condemned offcut",
    "planned on a whole sheet",
    "kept the place on the near side",
    "kept the place on the far side",
    "a new place",
    "no room for a new place",
    "a defect beside the place",
    "a defect in the place",
    "done to a plan",
    "409 no_offcut",
    "409 already_remaking",
  ]

  expect_to_reach(outcomes, seeds: 12, seed => run_model(seed, has_plans: true))
}

test "the server agrees with the model when sheets are corrected as the work goes on" {
  set_time_limit(5m)
  outcomes = [
    "new wood under a remake",
    "only cut_to in the way",
    "replaced sound wrong wood",
    "replaced flawed wrong wood",
    "409 remake_in_the_way",
    "409 label_taken",
    "canceled",
    "spoiled",
    "done to a plan",
  ]

  expect_to_reach(
    outcomes,
    seeds: 12,
    seed => run_model(seed, has_plans: seed <= 8, has_corrections: true),
  )
}

test "the server agrees with the model when open remakes are given the wrong wood behind its back" {
  set_time_limit(5m)
  outcomes = [
    "409 wrong_wood",
    "sawn despite 409 wrong_wood",
    "canceled with the wrong wood",
    "spoiled with the wrong wood",
  ]

  expect_to_reach(
    outcomes,
    seeds: 6,
    seed => run_model(seed, has_plans: true, has_corrections: true, has_hand_changes: true),
  )
}

// Leaves each route something to work on. The search can't guess sizes that add up, and can only
// replay these cuts, so they have to fit other pieces and remakes than the ones they were made on.
fn set_up_workers(name: Str) -> Customer {
  (operator, inspector) =
    (hire("{name} operator", "operator"), hire("{name} inspector", "inspector"))
  _ = shop.saw(shop.new_offcut("{name} oak", 900, 400, finish: "oak"), "width", "200", "3", "197")

  // Each plan is on a flawed offcut.
  for job in ["planned and sawn", "planned", "also planned"] {
    offcut = shop.new_offcut("{name} {job} offcut", 700, 400)
    _ = shop.mark(admin().get("/pieces/{offcut}").int_at("sheet_id"), "690", "0")
    planned = shop.plan(shop.new_bad_panel("{name} {job}"), open_sheet: job == "planned")
    if job.ends_with("sawn") { _ = shop.saw_as_planned(planned) }
  }

  for job in ["canceled", "ruined", "finished", "sawn", "unsawn", "also unsawn"] {
    _ = shop.new_offcut("{name} {job} offcut", 700, 400)
    id = shop.remake(shop.new_bad_panel("{name} {job}")).int_at("id")
    if job.ends_with("unsawn") { continue }

    piece_id = shop.saw_for(id, "length", "600", "3", "97").int_at("piece.id")
    if job == "finished" { _ = shop.finish(id) }
    if job == "ruined" { _ = shop.cancel_with_cut(id, "width", "200", "3", "197") }
    if job == "canceled" {
      _ = shop.cancel(id)
      _ = admin().post("/pieces/{piece_id}/discard", "")
    }
  }

  _ = shop.new_offcut("{name} spare", 700, 400)
  uncut = new_sheet("{name} uncut", "703", "400", finish: "brich").int_at("id")
  _ = shop.correct(uncut, `{"finish": "birch"}`)

  Customer {
    people: [admin(), inspector, operator],
    refused: [
      (operator, "POST /sheets/:id/defects"),
      (operator, "POST /sheets/:id/correct"),
      (inspector, "POST /sheets/:id/correct"),
      (operator, "POST /accounts/*"),
      (inspector, "POST /accounts/*"),
    ],

    // These cover routes that are added later too.
    never_changes: [
      ([operator], "select defect::text from defect"),
      ([operator, inspector], "select account::text from account"),
    ],
  }
}

test "each route needs a token, and the right role" {
  set_time_limit(5m)
  access_test.run(with_server, set_up_workers, [:shared("/*")], read_rows: test_db.rows)
}

test "no request breaks a rule of the database's, or panics" (seed: request_search.Seed) {
  set_time_limit(5m)
  request_search.run(with_server, seed, set_up_workers, requests: 250)
}
