// These tests run the real server beside an empty database, on a simulated network and clock.
import codec
import sql
import server/access_test { Customer }
import server/db { Schema }
import server/request_search
import server/scenarios { anonymous }
import server/test_db
import ./model { Model }
import ./shop { new_sheet, admin, hire, refusal }

with scenarios
with Keys, KeyChecks = shop.test_keys()

pub fn with_server(scene: fn()) { test_db.run(main, database.Migrations.steps, scene) }

// Earlier releases, and how many of the migrations each had.
pub table Release         | steps: Int {
  first                   | 19  // up to reserved_piece_is_sound
  with_stored_admin_token | 37  // up to sound_in_and_condemned_out
  going_by_fitted_piece   | 46  // up to dropping sheet_keeps_its_wood
}

// Starts the server on a database in which an earlier release had saved these rows.
pub fn with_server_after(release: Release, inserts: [Sql], scene: fn()) {
  test_db.run(main, database.Migrations.steps[..release.steps], inserts: inserts, scene)
}

test "only a manager hands out tokens, and a new token ends the last one" {
  with_server(() => {
    ann = hire("ann", "inspector")
    expect anonymous().post("/sheets", "\{}").status() == 401
    expect ann.post("/accounts/2/token", "").status() == 403
    expect admin().post("/accounts/2/token", "").status() == 201
    expect ann.post("/sheets", "\{}").status() == 401
  })
}

test "a token is shown once and never saved, even if its request has an idempotency key" {
  with_server(() => {
    _ = hire("ann", "inspector")
    manager = admin().with_header("idempotency-key", "k")
    tokens = List.filled_by(2, _ => manager.post("/accounts/2/token", "").text_at("token"))
    expect tokens[0] != tokens[1]

    // Every table, including the library's, with bytes shown as hex.
    saved = test_db.rows("""
      select query_to_xml(format('select t::text from %I t', tablename), false, false, '')
      from pg_tables where schemaname = 'public'
      """)
      .map(table => table[0] else panic("even an empty table has its tags"))
      .join("")
    expect saved.contains("ann,inspector")
    for token in tokens {
      expect not saved.contains(token) and not saved.contains(codec.hex(token))
    }
  })
}

test "the server agrees with a plain model of the shop" {
  set_time_limit(5m)
  var reached = Set<Text>()
  for seed in 1..=8 {
    var model = Model(seed, has_plans: false)
    with_server(() => model.run(400))

    // A run that reached none of these would show little.
    for outcome in ["done", "409 no_offcut", "409 condemned"] { expect model.outcomes.has(outcome) }
    reached.add_all(model.outcomes)
  }

  // These are rarer, so it's enough that some run reaches each.
  for outcome in [
    "canceled",
    "spoiled",
    "a tie",
    "several cabinets",
    "kept the near side of 1",
    "kept the far side of 1",
    "kept the near side of 2",
    "kept the far side of 2",
    "409 too_small",
    "sawn despite 409 too_small",
    "409 not_cut_to_size",
    "409 remake_closed",
    "409 discarded",
    "409 reserved",
    "409 fitted",
  ] {
    expect reached.has(outcome)
  }
}

test "the server agrees with the model when planned and unplanned remakes share a shelf" {
  set_time_limit(5m)
  var reached = Set<Text>()
  for seed in 1..=12 {
    var model = Model(seed, has_plans: true)
    with_server(() => model.run(400))
    reached.add_all(model.outcomes)
  }

  for outcome in [
    "planned on a sound offcut",
    "planned on a condemned offcut",
    "planned on a whole sheet",
    "kept the place on the near side",
    "kept the place on the far side",
    "a new place",
    "no room for a new place",
    "a defect beside the place",
    "a defect in the place",
    "done to a plan",
    "409 no_offcut",
    "409 already_remaking",
  ] {
    expect reached.has(outcome)
  }
}

test "the server agrees with the model when sheets are corrected as the work goes on" {
  set_time_limit(5m)
  var reached = Set<Text>()
  for seed in 1..=12 {
    var model = Model(seed, has_plans: seed <= 8)
    with_server(() => model.run(400, has_corrections: true))
    reached.add_all(model.outcomes)
  }

  for outcome in [
    "new wood under a remake",
    "only cut_to in the way",
    "replaced sound wrong wood",
    "replaced flawed wrong wood",
    "409 remake_in_the_way",
    "409 label_taken",
    "canceled",
    "spoiled",
    "done to a plan",
  ] {
    expect reached.has(outcome)
  }
}

test "the server agrees with the model when open remakes are given the wrong wood behind its back" {
  set_time_limit(5m)
  var reached = Set<Text>()
  for seed in 1..=6 {
    var model = Model(seed, has_plans: true)
    with_server(() => model.run(400, has_corrections: true, has_hand_changes: true))
    reached.add_all(model.outcomes)
  }

  for outcome in [
    "409 wrong_wood",
    "sawn despite 409 wrong_wood",
    "canceled with the wrong wood",
    "spoiled with the wrong wood",
  ] {
    expect reached.has(outcome)
  }
}

// Leaves each route something to work on. The search can't guess sizes that add up, and can only
// replay these cuts, so they have to fit other pieces and remakes than the ones they were made on.
fn set_up_workers(name: Str) -> Customer {
  (operator, inspector) =
    (hire("{name} operator", "operator"), hire("{name} inspector", "inspector"))
  _ = shop.saw(shop.new_offcut("{name} oak", 900, 400, finish: "oak"), "width", "200", "3", "197")

  // Each plan is on a flawed offcut.
  for job in ["planned and sawn", "planned", "also planned"] {
    offcut = shop.new_offcut("{name} {job} offcut", 700, 400)
    _ = shop.mark(admin().get("/pieces/{offcut}").int_at("sheet_id"), "690", "0")
    planned = shop.plan(shop.new_bad_panel("{name} {job}"), open_sheet: job == "planned")
    if job.ends_with("sawn") { _ = shop.saw_as_planned(planned) }
  }

  for job in ["canceled", "ruined", "finished", "sawn", "unsawn", "also unsawn"] {
    _ = shop.new_offcut("{name} {job} offcut", 700, 400)
    id = shop.remake(shop.new_bad_panel("{name} {job}")).int_at("id")
    if job.ends_with("unsawn") { continue }

    piece_id = shop.saw_for(id, "length", "600", "3", "97").int_at("piece.id")
    if job == "finished" { _ = shop.finish(id) }
    if job == "ruined" { _ = shop.cancel_with_cut(id, "width", "200", "3", "197") }
    if job == "canceled" {
      _ = shop.cancel(id)
      _ = admin().post("/pieces/{piece_id}/discard", "")
    }
  }

  _ = shop.new_offcut("{name} spare", 700, 400)
  uncut = new_sheet("{name} uncut", "703", "400", finish: "brich").int_at("id")
  _ = shop.correct(uncut, `{"finish": "birch"}`)

  Customer {
    people: [admin(), inspector, operator],
    refused: [
      (operator, "POST /sheets/:id/defects"),
      (operator, "POST /sheets/:id/correct"),
      (inspector, "POST /sheets/:id/correct"),
      (operator, "POST /accounts/*"),
      (inspector, "POST /accounts/*"),
    ],

    // These cover routes that are added later too.
    never_changes: [
      ([operator], "select defect::text from defect"),
      ([operator, inspector], "select account::text from account"),
    ],
  }
}

test "each route needs a token, and the right role" {
  set_time_limit(5m)
  access_test.run(with_server, set_up_workers, [:shared("/*")], read_rows: test_db.rows)
}

test "no request breaks a rule of the database's, or panics" (seed: request_search.Seed) {
  set_time_limit(5m)
  request_search.run(with_server, seed, set_up_workers, requests: 250)
}
