// Planned remakes, from asking for one to fitting its piece. Each panel is 600 by 400.
import keys { KeyChecks }
import server/scenarios { Reply }
import ./main { with_server }
import ./shop {
  admin, cancel, cuts, finish, mark, new_bad_panel, new_offcut, new_sheet, rect, refusal, saw,
  saw_as_planned, saw_for, status_of,
}

with scenarios
with Keys, KeyChecks = shop.test_keys()

// This has to come first, so that it's on sheet 1.
fn new_knotty_offcut() -> Int {
  id = new_offcut("A", 1500, 500)
  _ = mark(1, "100", "100", "50", "50")
  id
}

fn show(job: Reply) -> Reply { admin().get("/remakes/{job.int_at("id")}") }

fn has_no_plan(job: Reply) -> Bool {
  job.json_at("place") == "null" and job.json_at("cuts") == "null"
}

test "a plan works around a knot, and its cuts end with a sound panel at the place" {
  with_server(() => {
    (offcut, panel) = (new_knotty_offcut(), new_bad_panel("Galaga"))
    expect refusal(shop.remake(panel)) == "409 no_offcut"

    var job = shop.plan(panel)
    expect job.status() == 201 and job.int_at("piece.id") == offcut
    expect job.text_at("piece.status") == "reserved" and job.json_at("piece.is_condemned") == "true"
    expect show(job).body == job.body

    planned: List<Text> = ["width 400/3/97", "length 147/3/1350", "length 600/3/747"]
    var leftovers = List<Text>()
    for done in 0..3 {
      expect rect(job, "place") == "600x400 at 150,0" and cuts(job) == planned[done..]
      expect refusal(finish(job.int_at("id"))) == "409 not_cut_to_size"
      job = saw_as_planned(job)
      expect job.text_at("leftover.status") == "shelved"
      leftovers.push("{rect(job, "leftover.rect")} {job.json_at("leftover.is_condemned")}")
    }

    expect leftovers == ["1500x97 at 0,403 false", "147x400 at 0,0 true", "747x400 at 753,0 false"]
    expect cuts(job).is_empty() and finish(job.int_at("id")).text_at("status") == "done"
    fitted = admin().get("/pieces/{admin().get("/panels/{panel}").int_at("piece_id")}")
    expect rect(fitted) == "600x400 at 150,0" and fitted.json_at("is_condemned") == "false"
  })
}

test "a sound offcut is planned on before a smaller flawed one, or a sheet" {
  with_server(() => {
    _ = new_knotty_offcut()
    sound = new_offcut("sound", 2000, 600)
    _ = new_sheet("uncut", "600", "400")

    job = shop.plan(new_bad_panel("Galaga"), open_sheet: true)
    expect job.int_at("piece.id") == sound and rect(job, "place") == "600x400 at 0,0"
    expect cuts(job) == ["width 400/3/197", "length 600/3/1397"]
  })
}

test "a place is in its sheet's coordinates, and wood that's thinner than the blade is all kerf" {
  with_server(() => {
    whole = new_sheet("A", "1602", "700").int_at("piece_id")
    end = saw(whole, "length", "0", "1000", "602").int_at("second.id")
    _ = saw(end, "width", "0", "200", "500")
    _ = mark(1, "1300", "200", "20", "2")

    var job = shop.plan(new_bad_panel("Galaga"))
    expect rect(job, "piece.rect") == "602x500 at 1000,200"
    expect rect(job, "place") == "600x400 at 1000,202"
    expect cuts(job) == ["width 0/2/498", "width 400/3/95", "length 600/2/0"]
    for _ in 0..3 { job = saw_as_planned(job) }
    expect rect(job, "piece.rect") == "600x400 at 1000,202"
      and finish(job.int_at("id")).status() == 200
  })
}

test "a sheet is opened only if that's asked for, and the place follows its grain" {
  with_server(() => {
    _ = new_sheet("large", "2440", "1220")
    small = new_sheet("small", "1220", "1220", grain: "along_width").int_at("piece_id")
    panel = new_bad_panel("Galaga")
    expect refusal(shop.plan(panel)) == "409 no_offcut"
    declined = admin().post("/panels/{panel}/planned-remakes", `{"kerf": 3, "open_sheet": false}`)
    expect refusal(declined) == "409 no_offcut"

    job = shop.plan(panel, open_sheet: true)
    expect job.int_at("piece.id") == small and rect(job, "place") == "400x600 at 0,0"
    expect cuts(job) == ["width 600/3/617", "length 400/3/817"]
  })
}

test "a sheet of the panel's size is fitted with no cuts, and a closed remake shows no plan" {
  with_server(() => {
    _ = new_sheet("A", "600", "400")
    panel = new_bad_panel("Galaga")
    canceled = shop.plan(panel, open_sheet: true)
    expect cancel(canceled.int_at("id")).status() == 200
    expect has_no_plan(show(canceled))

    job = shop.plan(panel, open_sheet: true)
    expect job.json_at("cuts") == "[]"
    expect finish(job.int_at("id")).text_at("status") == "done"
    expect has_no_plan(show(job))
  })
}

test "an unplanned remake shows no plan, and a list shows both kinds alike" {
  with_server(() => {
    for label in ["A", "B"] { _ = new_offcut(label, 700, 400) }
    job = shop.remake(new_bad_panel("Galaga"))
    expect has_no_plan(job) and not job.contains("spoiled_by")
    trimmed = saw_for(1, "length", "600", "100", "0")
    expect has_no_plan(trimmed) and not trimmed.contains("leftover")

    _ = shop.plan(new_bad_panel("Joust"))
    listed = admin().get("/remakes?status=open")
    expect listed.json_at("items.0")
      == `{"id":1,"panel_id":1,"status":"open","old_piece_id":5,"new_piece_id":6}`
    expect listed.json_at("items.1")
      == `{"id":2,"panel_id":2,"status":"open","old_piece_id":7,"new_piece_id":4}`
  })
}

test "a cut that misses the place keeps its side, though the other is sound and smaller" {
  with_server(() => {
    _ = new_knotty_offcut()
    job = saw_for(shop.plan(new_bad_panel("Galaga")).int_at("id"), "length", "800", "3", "697")
    expect rect(job, "piece.rect") == "800x500 at 0,0" and rect(job, "place") == "600x400 at 150,0"
    expect cuts(job) == ["width 400/3/97", "length 147/3/650", "length 600/3/47"]
  })
}

test "a cut into the place gets a new one, and the plan keeps its own blade" {
  with_server(() => {
    _ = new_knotty_offcut()
    id = shop.plan(new_bad_panel("Galaga")).int_at("id")
    (first, kerf) = each(("700", "3"), ("693", "10"))
    job = saw_for(id, "length", first, kerf, "797")
    expect rect(job, "piece.rect") == "797x500 at 703,0"
    expect rect(job, "place") == "600x400 at 703,0"
      and rect(show(job), "place") == rect(job, "place")
    expect cuts(job) == ["width 400/3/97", "length 600/3/194"]
    expect status_of(job.int_at("leftover.id")) == "shelved"
  })
}

test "a cut that leaves no room on either side is refused, and changes nothing" {
  with_server(() => {
    _ = new_knotty_offcut()
    job = shop.plan(new_bad_panel("Galaga"))
    _ = new_offcut("spare", 700, 500)
    before = admin().get("/pieces").body
    expect refusal(saw_for(job.int_at("id"), "width", "300", "3", "197")) == "409 too_small"
    expect admin().get("/pieces").body == before and show(job).body == job.body
  })
}

test "a defect spoils a planned remake only if it overlaps the place" {
  with_server(() => {
    offcut = new_knotty_offcut()
    job = shop.plan(new_bad_panel("Galaga"))
    touching = mark(1, "750", "0")
    expect touching.json_at("spoiled_remakes") == "[]" and touching.json_at("offcut_ids") == "[]"
    expect show(job).body == job.body

    report = mark(1, "749", "0")
    expect report.int_at("spoiled_remakes.0.id") == job.int_at("id")
    expect report.json_at("offcut_ids") == "[{offcut}]" and status_of(offcut) == "shelved"
    expect show(job).text_at("status") == "spoiled" and has_no_plan(show(job))
  })
}

test "a defect in two reserved pieces spoils the unplanned remake, and not a plan that it misses" {
  with_server(() => {
    shop.reserve_both_sides()
    before = admin().get("/remakes/1")

    report = mark(1, "690", "0", "20", "10")
    expect report.int_at("spoiled_remakes.size") == 1 and report.int_at("spoiled_remakes.0.id") == 2
    expect report.json_at("offcut_ids") == "[3]"

    after = admin().get("/remakes/1")
    expect after.text_at("status") == "open" and after.json_at("piece.is_condemned") == "true"
    expect after.json_at("place") == before.json_at("place") and cuts(after) == cuts(before)
  })
}

test "a defect that's marked beside the place counts when a cut calls for a new one" {
  with_server(() => {
    _ = new_knotty_offcut()
    id = shop.plan(new_bad_panel("Galaga")).int_at("id")
    _ = mark(1, "750", "0")
    expect rect(saw_for(id, "length", "700", "3", "797"), "place") == "600x400 at 703,10"
    expect mark(1, "1302", "409").int_at("spoiled_remakes.0.id") == id
  })
}

test "a plan is refused if there's no room, or no proper kerf" {
  with_server(() => {
    _ = new_offcut("A", 1000, 500)
    _ = mark(1, "450", "200", "100", "100")
    panel = new_bad_panel("Galaga")
    expect refusal(shop.plan(panel)) == "409 no_offcut"
    for kerf in ["0", "-3", "2.38125", "100000.001", "null"] {
      expect shop.plan(panel, kerf).status() == 400
    }

    expect admin().post("/panels/{panel}/planned-remakes", "\{}").status() == 400
  })
}

test "any account may plan, but only for a panel that needs a remake and has none of either kind" {
  with_server(() => {
    sound = shop.new_panel(shop.new_cabinet("Tron"), "side", new_offcut("A", 100, 100)).int_at("id")
    for label in ["B", "C", "D"] { _ = new_offcut(label, 700, 500) }
    expect refusal(shop.plan(sound)) == "409 panel_is_sound"
    expect shop.plan(99).status() == 404

    (planned, unplanned) = (new_bad_panel("Galaga"), new_bad_panel("Joust"))
    operator = shop.hire("ann", "operator")
    expect operator.post("/panels/{planned}/planned-remakes", `{"kerf": 3}`).status() == 201
    expect shop.remake(unplanned).status() == 201
    for panel in [planned, unplanned] {
      expect refusal(shop.plan(panel)) == "409 already_remaking"
      expect refusal(shop.remake(panel)) == "409 already_remaking"
    }
  })
}

test "the sound part of a panel that's been taken out can be planned on" {
  with_server(() => {
    (large, _) = (new_offcut("A", 900, 400), new_offcut("B", 900, 400))
    _ = shop.new_panel(shop.new_cabinet("Tron"), "side", large)
    _ = mark(1, "0", "0")
    (job, panel) = (shop.remake(1), new_bad_panel("Galaga"))
    expect refusal(shop.plan(panel)) == "409 no_offcut"

    _ = finish(job.int_at("id"))
    planned = shop.plan(panel)
    expect planned.int_at("piece.id") == large and rect(planned, "place") == "600x400 at 10,0"
  })
}

test "a whole sheet that's been taken out as a panel is planned on only with open_sheet" {
  with_server(() => {
    whole = new_sheet("A", "900", "400").int_at("piece_id")
    _ = shop.new_panel(shop.new_cabinet("Tron"), "side", whole)
    _ = mark(1, "0", "0")
    _ = new_offcut("B", 900, 400)
    expect finish(shop.remake(1).int_at("id")).status() == 200 and status_of(whole) == "shelved"

    panel = new_bad_panel("Galaga")
    expect refusal(shop.plan(panel)) == "409 no_offcut"
    job = shop.plan(panel, open_sheet: true)
    expect job.int_at("piece.id") == whole and rect(job, "place") == "600x400 at 10,0"
    expect cuts(job) == ["length 7/3/890", "length 600/3/287"]
  })
}

// Sends a request twice under one idempotency key, and expects the same reply to both.
fn post_twice(key: Str, path: Str, body: Str) -> Reply {
  client = admin().with_header("idempotency-key", key)
  (reply, repeat) = (client.post(path, body), client.post(path, body))
  expect repeat.status() == reply.status() and repeat.body == reply.body
  reply
}

test "a plan, its cut and a cancel with a cut are each done once, if they're repeated with a key" {
  with_server(() => {
    (small, large) = (new_offcut("A", 700, 500), new_offcut("B", 800, 500))
    panel = new_bad_panel("Galaga")
    rip = `{"dimension": "width", "first": 400, "kerf": 3, "second": 97}`
    ruin = `{"cut": {"dimension": "length", "first": 590, "kerf": 3, "second": 107}}`

    expect post_twice("plan", "/panels/{panel}/planned-remakes", `{"kerf": 3}`).status() == 201
    ripped = post_twice("cut", "/remakes/1/cut", rip)
    expect ripped.status() == 201
    expect post_twice("cancel", "/remakes/1/cancel", ruin).status() == 200

    // Sheet 1 has its whole piece, the offcut, and two sides from each of these cuts.
    expect admin().get("/pieces?sheet_id=1").int_at("items.size") == 6
    expect status_of(small) == "cut_up" and status_of(ripped.int_at("piece.id")) == "cut_up"
    expect status_of(large) == "shelved" and admin().get("/remakes").int_at("items.size") == 1
    expect refusal(admin().post("/remakes/1/cancel", ruin)) == "409 remake_closed"
  })
}
