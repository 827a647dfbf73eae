import keys { KeyChecks }
import sim
import tasks
import server/scenarios
import ./main { with_server }
import ./shop {
  admin, cancel, cancel_with_cut, finish, mark, new_bad_panel, new_cabinet, new_offcut, new_panel,
  new_sheet, rect, refusal, saw, saw_for, status_of,
}

with scenarios
with Keys, KeyChecks = shop.test_keys()

test "a remake reserves the smallest sound offcut of the right wood" {
  with_server(() => {
    _ = new_offcut("flawed", 600, 400)
    _ = mark(1, "590", "390")
    _ = new_offcut("oak", 600, 400, finish: "oak")
    _ = new_offcut("thin", 600, 400, thickness: "12")
    _ = new_offcut("cross-grained", 610, 410, grain: "along_width")
    _ = new_sheet("uncut", "600", "400")
    large = new_offcut("large", 900, 900)
    turned = new_offcut("turned", 450, 650, finish: "Birch", grain: "along_width")

    job = shop.remake(new_bad_panel("Galaga"))
    expect job.int_at("piece.id") == turned and job.text_at("piece.status") == "reserved"
    expect job.json_at("cut_to") == `{"length":400.000,"width":600.000}`
    expect admin().get("/remakes/{job.int_at("id")}").body == job.body

    expect shop.remake(new_bad_panel("Joust")).int_at("piece.id") == large
    expect refusal(shop.remake(new_bad_panel("Tron"))) == "409 no_offcut"
  })
}

test "of two offcuts with one area, the older is reserved, even if it's been put back" {
  with_server(() => {
    older = new_offcut("A", 900, 400)
    _ = new_offcut("B", 600, 600)
    panel = new_bad_panel("Galaga")
    for _ in 0..2 {
      job = shop.remake(panel)
      expect job.int_at("piece.id") == older
      expect cancel(job.int_at("id")).status() == 200
    }
  })
}

test "a sound panel of the right wood isn't remade, and a condemned one has one remake at a time" {
  with_server(() => {
    sound = new_panel(new_cabinet("Joust"), "side", new_offcut("A", 100, 100)).int_at("id")
    for label in ["B", "C"] { _ = new_offcut(label, 700, 500) }
    expect refusal(shop.remake(sound)) == "409 panel_is_sound"
    expect shop.remake(99).status() == 404

    bad = new_bad_panel("Galaga")
    expect shop.remake(bad).status() == 201
    expect refusal(shop.remake(bad)) == "409 already_remaking"
  })
}

test "nobody else can use a reserved offcut until its remake is canceled" {
  with_server(() => {
    offcut = new_offcut("A", 700, 500)
    id = shop.remake(new_bad_panel("Galaga")).int_at("id")
    expect refusal(saw(offcut, "width", "100", "3", "397")) == "409 reserved"
    expect refusal(new_panel(1, "back", offcut)) == "409 reserved"

    expect cancel(id).text_at("status") == "canceled"
    expect shop.remake(new_bad_panel("Joust")).int_at("piece.id") == offcut
    expect refusal(cancel(id)) == "409 remake_closed"
    expect status_of(offcut) == "reserved"
    expect admin().get("/remakes?status=open").int_at("items.size") == 1
  })
}

test "three remakes at once share out two offcuts" {
  with_server(() => {
    offcuts = [new_offcut("A", 700, 500), new_offcut("B", 800, 500)]
    panels = ["Galaga", "Joust", "Tron"].map(name => new_bad_panel(name))
    replies = tasks.map_index(3, i => shop.remake(panels[i]))
    started = replies.filter(reply => reply.status() == 201)
    expect started.map(job => job.int_at("piece.id")).sorted() == offcuts
    expect replies.any(reply => reply.status() != 201 and refusal(reply) == "409 no_offcut")
  })
}

test "an offcut that's cut and wanted at once goes to just one of them" {
  with_server(() => {
    (offcut, panel) = (new_offcut("A", 700, 500), new_bad_panel("Galaga"))
    cutter = each(0, 1)
    statuses = tasks.map_index(2, i => {
      if i == cutter { return saw(offcut, "width", "250", "3", "247").status() }
      shop.remake(panel).status()
    })

    expect statuses.sorted() == [201, 409]
    expect status_of(offcut) == if statuses[cutter] == 201 { "cut_up" } else { "reserved" }
  })
}

test "a defect in a reserved offcut spoils its remake, and the next one takes another" {
  with_server(() => {
    (small, large) = (new_offcut("A", 700, 500), new_offcut("B", 800, 500))
    panel = new_bad_panel("Galaga")
    id = shop.remake(panel).int_at("id")
    expect mark(1, "700", "0", "3").json_at("spoiled_remakes") == "[]"

    report = mark(1, "650", "450")
    expect report.int_at("spoiled_remakes.0.panel_id") == panel
    expect report.json_at("offcut_ids") == "[{small}]"
    expect admin().get("/defects/{report.int_at("defect.id")}").body == report.body
    expect admin().get("/remakes/{id}").text_at("status") == "spoiled"
    expect shop.remake(panel).int_at("piece.id") == large
  })
}

test "an offcut that's condemned and wanted at once doesn't stay reserved" {
  with_server(() => {
    (offcut, panel) = (new_offcut("A", 700, 500), new_bad_panel("Galaga"))
    marker = each(0, 1)
    replies =
      tasks.map_index(2, i => if i == marker { mark(1, "0", "0") } else { shop.remake(panel) })

    // Either the remake was refused, or the inspector was told that it's spoiled.
    spoiled = replies[marker].int_at("spoiled_remakes.size")
    expect replies[1 - marker].status() == if spoiled == 1 { 201 } else { 409 }
    expect status_of(offcut) == "shelved"
  })
}

test "an offcut is sawn down and fitted, and the panel then traces back to its new sheet" {
  with_server(() => {
    _ = new_offcut("spare", 401, 1500, grain: "along_width")
    panel = new_bad_panel("Galaga")
    job = shop.remake(panel)
    id = job.int_at("id")

    // Both sides would do, so the smaller stays reserved.
    halved = saw_for(id, "width", "897", "3", "600")
    expect rect(halved, "piece.rect") == "401x600 at 0,900"
    expect halved.text_at("piece.status") == "reserved"
    expect status_of(halved.int_at("leftover.id")) == "shelved"
    expect refusal(finish(id)) == "409 not_cut_to_size"

    new_piece = saw_for(id, "length", "400", "1", "0").int_at("piece.id")
    expect finish(id).text_at("status") == "done"
    expect admin().get("/panels/{panel}").int_at("piece_id") == new_piece
    expect admin().get("/pieces/{new_piece}/ancestry").text_at("sheet.label") == "spare"
    expect refusal(finish(id)) == "409 remake_closed"
    expect refusal(saw_for(id, "length", "100", "3", "297")) == "409 remake_closed"

    // The old defect now affects only the old piece, and a new one finds the panel again.
    first_defect = admin().get("/defects/1")
    expect first_defect.json_at("panels") == "[]"
    expect first_defect.json_at("offcut_ids") == "[{job.int_at("old_piece_id")}]"
    expect mark(1, "0", "1000").int_at("panels.0.id") == panel
    expect shop.remake(panel).int_at("piece.id") == halved.int_at("leftover.id")
  })
}

test "a cut that would ruin a reserved offcut is refused until the remake is canceled" {
  with_server(() => {
    offcut = new_offcut("A", 700, 500)
    id = shop.remake(new_bad_panel("Galaga")).int_at("id")
    before = admin().get("/pieces").body
    expect refusal(saw_for(id, "width", "399", "3", "98")) == "409 too_small"
    expect admin().get("/pieces").body == before

    _ = cancel(id)
    expect saw(offcut, "width", "399", "3", "98").status() == 201
  })
}

test "an offcut that's sawn too small is canceled with its cut, and isn't offered again" {
  with_server(() => {
    offcut = new_offcut("A", 700, 500)
    (panel, other_panel) = (new_bad_panel("Galaga"), new_bad_panel("Joust"))
    job = if each(false, true) { shop.plan(panel) } else { shop.remake(panel) }
    too_small = saw_for(1, "length", "590", "3", "107")
    expect refusal(too_small) == "409 too_small"

    expect refusal(cancel_with_cut(1, "length", "590", "3", "100")) == "422 does_not_add_up"
    expect refusal(cancel_with_cut(1, "length", "0", "700", "0")) == "422 leaves_nothing"
    expect cancel_with_cut(1, "length", "590", "0", "110").status() == 400
    expect cancel_with_cut(1, "length", "590", "3", `107, "by": 2`).status() == 400
    expect admin().get("/remakes/1").body == job.body

    canceled = cancel_with_cut(1, "length", "590", "3", "107")
    expect canceled.status() == 200 and canceled.text_at("status") == "canceled"
    expect rect(canceled, "first.rect") == "590x500 at 0,0"
    expect rect(canceled, "second.rect") == "107x500 at 593,0"
    for side in ["first", "second"] {
      expect canceled.text_at("{side}.status") == "shelved"
      expect canceled.json_at(side) == admin().get("/pieces/{canceled.int_at("{side}.id")}").body
    }

    expect status_of(offcut) == "cut_up"
    expect refusal(shop.remake(other_panel)) == "409 no_offcut"
    expect too_small.text_at("error").contains("POST /remakes/1/cancel")
  })
}

test "a cancel takes a cut that leaves room for the panel, and the next remake reserves that side" {
  with_server(() => {
    _ = new_offcut("A", 700, 500)
    panel = new_bad_panel("Galaga")
    _ = shop.remake(panel)

    canceled = cancel_with_cut(1, "length", "650", "3", "47")
    expect canceled.status() == 200
    expect rect(canceled, "first.rect") == "650x500 at 0,0"
    expect rect(canceled, "second.rect") == "47x500 at 653,0"
    for side in ["first", "second"] { expect status_of(canceled.int_at("{side}.id")) == "shelved" }
    expect shop.remake(panel).int_at("piece.id") == canceled.int_at("first.id")
  })
}

test "a cancel's reply is just the remake, and has both sides as well if it came with a cut" {
  with_server(() => {
    _ = new_offcut("A", 700, 500)
    panel = new_bad_panel("Galaga")
    _ = shop.remake(panel)
    plain = cancel(1).body
    expect plain == admin().get("/remakes").json_at("items.0")

    _ = shop.remake(panel)
    trimmed = cancel_with_cut(2, "length", "0", "3", "697")
    remake = admin().get("/remakes").json_at("items.1").trim_suffix("}")
    expect trimmed.body == remake + `,"first":null,"second":` + admin().get("/pieces/4").body + "}"
  })
}

fn retry_a_remake(only: [sim.FaultKind] = sim.FaultKind.all, except: [sim.FaultKind] = []) {
  with_server(() => {
    (small, large) = (new_offcut("A", 700, 500), new_offcut("B", 800, 500))
    path = "/panels/{new_bad_panel("Galaga")}/remakes"
    client = admin().with_header("idempotency-key", "k")
    _ = simulate(only: only, except: except, () => client.post(path, ""))
    expect client.post(path, "").int_at("piece.id") == small
    expect status_of(small) == "reserved" and status_of(large) == "shelved"
  })
}

// One test can't try every single fault, so two share them out.
const lost_calls: List<sim.FaultKind> = [:lost_request, :lost_reply, :silence]

test "whichever call is lost, a retried remake reserves one offcut" {
  set_time_limit(5m)
  retry_a_remake(only: lost_calls)
}

test "whatever else fails, a retried remake reserves one offcut" {
  set_time_limit(5m)
  retry_a_remake(except: lost_calls)
}
