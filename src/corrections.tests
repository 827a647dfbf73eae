// Correcting a sheet that was entered wrongly. Each condemned panel is 600 by 400.
import keys { KeyChecks }
import server/scenarios
import ./main { with_server }
import ./shop {
  admin, correct, cuts, finish, new_bad_panel, new_offcut, new_sheet, rect, refusal, saw, status_of,
}

with scenarios
with Keys, KeyChecks = shop.test_keys()

fn shown(sheet_id: Int) -> Text { admin().get("/sheets/{sheet_id}").body }

test "a correction changes just what it names, and can be corrected in turn" {
  with_server(() => {
    entered = new_sheet("B-17").body
    maple = correct(1, `{"finish": " Maple "}`)
    expect maple.status() == 200 and maple.body == entered.replace("birch", "maple")
    expect shown(1) == maple.body

    nothing = correct(1, `{}`)
    expect nothing.status() == 200 and nothing.body == maple.body and shown(1) == maple.body
    expect correct(1, `{"finish": "birch"}`).body == entered and shown(1) == entered
  })
}

test "every piece shows the corrected wood, and nothing else about it changes" {
  with_server(() => {
    _ = saw(new_sheet("B-17").int_at("piece_id"), "width", "600", "3", "617")
    piece = saw(2, "length", "900", "3", "1537").int_at("first.id")
    panel = shop.new_panel(shop.new_cabinet("Galaga"), "side", piece).int_at("id")
    _ = shop.mark(1, "200", "80", "40", "25")
    paths: List<Text> = ["/pieces", "/pieces/{piece}/ancestry", "/defects/1"]
    before = paths.map(path => admin().get(path).body)

    expect correct(1, `{"thickness": 12, "grain": "along_width"}`).status() == 200
    after = paths.map(path => admin().get(path))
    for i, reply in after {
      expect reply.body == before[i]
        .replace(`"thickness":18`, `"thickness":12`)
        .replace("along_length", "along_width")
    }

    expect after[0].int_at("items.size") == 5
    for i in 0..5 {
      expect shop.wood(after[0], "items.{i}.wood") == "birch 12 along_width"
    }

    expect shop.wood(after[1], "sheet") == "birch 12 along_width"
    expect after[1].int_at("ancestors.size") == 2
    expect after[2].int_at("panels.0.id") == panel
  })
}

test "a remake finds an offcut once its finish is spelled right" {
  with_server(() => {
    (offcut, panel) = (new_offcut("A", 700, 500, finish: "brich"), new_bad_panel("Galaga"))
    expect refusal(shop.remake(panel)) == "409 no_offcut"

    _ = correct(1, `{"finish": "birch"}`)
    job = shop.remake(panel)
    expect job.status() == 201 and job.int_at("piece.id") == offcut
    expect status_of(offcut) == "reserved"
    expect job.json_at("cut_to") == `{"length":600.000,"width":400.000}`
  })
}

test "a plan goes by the corrected grain" {
  with_server(() => {
    _ = new_offcut("A", 450, 700)
    panel = new_bad_panel("Galaga")
    expect refusal(shop.plan(panel)) == "409 no_offcut"

    _ = correct(1, `{"grain": "along_width"}`)
    job = shop.plan(panel)
    expect job.status() == 201 and rect(job, "place") == "400x600 at 0,0"
    expect cuts(job) == ["width 600/3/97", "length 400/3/47"]
  })
}

test "a remake goes by the corrected wood of the panel's own sheet" {
  with_server(() => {
    panel = new_bad_panel("Galaga")
    _ = new_offcut("thick", 700, 500)
    thin = new_offcut("thin", 900, 500, thickness: "12")
    _ = correct(1, `{"thickness": 12}`)
    expect shop.remake(panel).int_at("piece.id") == thin
  })
}

test "a sheet may keep its label or take a free one, and then its old one is free" {
  with_server(() => {
    entered = new_sheet("B-17").body
    _ = new_sheet("B-18")
    expect refusal(correct(1, `{"label": "B-18", "finish": "maple"}`)) == "409 label_taken"
    expect shown(1) == entered

    expect correct(1, `{"label": "B-17"}`).status() == 200
    expect correct(1, `{"label": "B-19"}`).text_at("label") == "B-19"
    expect new_sheet("B-17").status() == 201
  })
}

test "a correction needs a manager, a sheet, and values that a new sheet could have" {
  with_server(() => {
    entered = new_sheet("B-17").body
    for body in [
      `{"length": 2400}`,
      `{"width": 1220, "finish": "maple"}`,
      `{"length": null}`,
      `{"thickness": 0}`,
      `{"thickness": 18.0005}`,
      `{"grain": "diagonal"}`,
      `{"finish": ""}`,
      `{"finish": null}`,
      `{"label": " "}`,
    ] {
      expect correct(1, body).status() == 400
    }

    expect correct(1, "\{\"label\": \"{"x".repeat(101)}\"}").status() == 400
    for role in ["operator", "inspector"] {
      expect shop.hire(role, role).post("/sheets/1/correct", `{"finish": "maple"}`).status() == 403
    }

    expect correct(2, `{"finish": "maple"}`).status() == 404
    expect shown(1) == entered
  })
}

test "a finish that's left out stays, even if it's kept longer than one may be typed" {
  with_server(() => {
    _ = new_sheet("B-17", finish: "ß".repeat(100))
    expect correct(1, `{"thickness": 12}`).text_at("finish") == "ss".repeat(100)
  })
}

test "a correction that an open remake couldn't go on with waits until that's canceled" {
  with_server(() => {
    _ = new_offcut("A", 700, 500)
    panel = new_bad_panel("Galaga")
    job = if each(false, true) { shop.plan(panel) } else { shop.remake(panel) }
    sheet = each(1, 2)  // the offcut's, or the panel's
    entered = shown(sheet)
    for field in [`"finish": "oak"`, `"thickness": 12`, `"grain": "along_width"`] {
      refused = correct(sheet, "\{\"label\": \"B\", {field}}")
      expect refusal(refused) == "409 remake_in_the_way"
      expect refused.contains("1 in all, starting with remake 1.")
    }

    expect shown(sheet) == entered and admin().get("/remakes/1").body == job.body
    expect shop.cancel(1).status() == 200
    expect correct(sheet, `{"finish": "oak"}`).status() == 200
    expect refusal(shop.remake(panel)) == "409 no_offcut"
  })
}

test "a correction that would turn an open remake's cut_to waits until that's canceled" {
  with_server(() => {
    side = each(600, 700)  // Either has room for the panel with the grain turned.
    _ = new_offcut("A", side, side)
    panel = new_bad_panel("Galaga")
    _ = if each(false, true) { shop.plan(panel) } else { shop.remake(panel) }
    for sheet in [1, 2] {
      expect refusal(correct(sheet, `{"grain": "along_width"}`)) == "409 remake_in_the_way"
    }

    expect shop.cut_to(admin().get("/remakes/1")) == "600x400"
    expect shop.cancel(1).status() == 200
    expect correct(each(1, 2), `{"grain": "along_width"}`).status() == 200
    expect shop.cut_to(shop.remake(panel)) == "400x600"
    expect refusal(shop.saw_for(2, "width", "400", "3", "{side - 403}")) == "409 too_small"
    _ = shop.saw_for(2, "length", "400", "3", "{side - 403}")
    if side > 600 { _ = shop.saw_for(2, "width", "600", "3", "97") }
    expect finish(2).text_at("status") == "done"
  })
}

test "a refusal counts the remakes in the way and names the oldest, unless the label is taken too" {
  with_server(() => {
    shop.reserve_both_sides()
    entered = shown(1)

    refused = correct(1, `{"finish": "oak"}`)
    expect refusal(refused) == "409 remake_in_the_way"
    expect refused.contains("2 in all, starting with remake 1.") and shown(1) == entered

    expect refusal(correct(1, `{"finish": "oak", "label": "Galaga"}`)) == "409 label_taken"
    expect shown(1) == entered
  })
}

// ## Corrections that a remake doesn't stand in the way of

test "the grain may be turned under the remake of a square panel" {
  with_server(() => {
    _ = new_offcut("A", 700, 700)
    panel =
      shop.new_panel(shop.new_cabinet("Galaga"), "top", new_offcut("B", 500, 500)).int_at("id")
    _ = shop.mark(2, "0", "0")
    _ = if each(false, true) { shop.plan(panel) } else { shop.remake(panel) }
    expect correct(each(1, 2), `{"grain": "along_width"}`).status() == 200
    expect shop.cut_to(admin().get("/remakes/1")) == "500x500"
  })
}

test "a label, wood that's as it was, and another sheet may be corrected during a remake" {
  with_server(() => {
    _ = new_offcut("A", 700, 500)
    job = shop.plan(new_bad_panel("Galaga"))
    _ = new_sheet("B")
    expect correct(1, `{"label": "C", "finish": "Birch", "thickness": 18}`).status() == 200
    expect correct(2, `{"label": "D", "grain": "along_length"}`).status() == 200
    expect correct(3, `{"finish": "oak"}`).status() == 200
    expect admin().get("/remakes/1").body == job.body
  })
}

test "a remake from its panel's own sheet goes on, whatever that's corrected to" {
  with_server(() => {
    _ = saw(new_sheet("A", "1303", "400").int_at("piece_id"), "length", "600", "3", "700")
    panel = shop.new_panel(shop.new_cabinet("Galaga"), "side", 2).int_at("id")
    _ = shop.mark(1, "0", "0")
    _ = if each(false, true) { shop.plan(panel) } else { shop.remake(panel) }

    expect correct(1, `{"finish": "oak", "thickness": 12, "grain": "along_width"}`).status() == 200
    sawn = shop.saw_for(1, "length", "600", "3", "97")
    expect shop.wood(sawn, "piece.wood") == "oak 12 along_width"
    expect finish(1).text_at("status") == "done"
  })
}

test "a canceled remake's cut_to follows a correction of the grain" {
  with_server(() => {
    _ = new_offcut("A", 700, 700)
    expect shop.cut_to(shop.remake(new_bad_panel("Galaga"))) == "600x400"
    expect shop.cancel(1).status() == 200

    expect correct(1, `{"grain": "along_width"}`).status() == 200
    canceled = admin().get("/remakes/1")
    expect canceled.text_at("status") == "canceled" and shop.cut_to(canceled) == "400x600"
  })
}

test "a finished remake's sheets may be corrected, and the next goes by the first piece" {
  with_server(() => {
    _ = new_offcut("A", 600, 400)
    panel = new_bad_panel("Galaga")
    _ = finish(shop.remake(panel).int_at("id"))
    expect correct(1, `{"finish": "oak"}`).status() == 200
    expect correct(2, `{"finish": "maple", "grain": "along_width"}`).status() == 200
    expect admin().get("/remakes/1").text_at("status") == "done"

    offcuts = ["birch", "maple", "oak"].map(name => new_offcut(name, 700, 700, finish: name))
    _ = shop.mark(1, "0", "0")
    job = shop.remake(panel)
    expect job.int_at("piece.id") == offcuts[1] and shop.cut_to(job) == "400x600"
  })
}
