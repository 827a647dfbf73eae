import keys { KeyChecks }
import sql
import server/scenarios
import ./main { with_server, with_server_after }
import ./shop { new_bad_panel, new_offcut, new_sheet, remake_a_panel, saw }

with scenarios
with Keys, KeyChecks = shop.test_keys()

// Sends a statement as another program might, and expects this rule to be what refuses it. A
// route that broke a rule has to get a 500, or the request search wouldn't notice.
fn expect_refused(rule: Str, statement: Sql, status: Int = 500) {
  shop.execute(statement) catch e {
    expect "{e.detail()}".contains(rule)
    expect e.status == status
    return
  }

  panic("the database allowed it")
}

fn expect_allowed(statement: Sql) { shop.execute(statement) }

test "the database refuses a family tree that no saw could make" {
  with_server(() => {
    _ = saw(new_sheet("A").int_at("piece_id"), "width", "400", "3", "817")
    expect_refused(
      "cut_adds_up",
      """
        with used as (update piece set status = 'cut_up' where id = 2)
        insert into cut values (2, 'width', 200, 3, 200, 1)
        """,
    )
    expect_refused("cut_is_final", "update cut set kerf = 2")
    expect_refused(
      "child_is_a_side_of_its_cut",
      """
        insert into piece values (9, 1, 1, 'shelved', 0, 400, 2440, 817)
        """,
    )
    expect_refused("piece_never_moves", "update piece set y = 400 where id = 3")
    expect_refused("cut_up_piece_has_cut", "update piece set status = 'shelved' where id = 1")
    expect_refused("fitted_piece_has_panel", "update piece set status = 'fitted' where id = 2")
  })
}

test "the database refuses a side that's saved twice, or not at all" {
  with_server(() => {
    _ = saw(new_sheet("A").int_at("piece_id"), "width", "400", "3", "817")
    expect_refused(
      "one_piece_to_a_side",
      "insert into piece values (9, 1, 1, 'shelved', 0, 403, 2440, 817)",
      status: 409,  // as for any unique index
    )
    expect_refused(
      "every_side_is_saved",
      """
        with used as (update piece set status = 'cut_up' where id = 2),
          side as (insert into piece values (9, 1, 2, 'shelved', 0, 0, 2440, 200))
        insert into cut values (2, 'width', 200, 3, 197, 1)
        """,
    )
  })
}

test "the database refuses a sheet whose whole piece is missing, or isn't the sheet" {
  with_server(() => {
    _ = new_sheet("A")
    rule = "sheet_has_its_whole_piece"
    expect_refused(rule, "insert into sheet values (9, 'B', 'oak', 18, 'along_width', 600, 400)")
    expect_refused(rule, "update sheet set length = 2440.001")
    expect_refused(rule, "update sheet set width = 1219.999")
    expect_refused(rule, """
      with added as (insert into sheet values (9, 'B', 'oak', 18, 'along_width', 600, 400))
      insert into piece values (9, 9, null, 'shelved', 0, 1, 600, 400)
      """)
  })
}

test "the database refuses to forget a cut or a piece" {
  with_server(() => {
    _ = new_offcut("A", 700, 500)
    expect_refused(
      "cut_is_kept",
      """
        with side as (delete from piece where id = 2), undone as (delete from cut)
        update piece set status = 'shelved' where id = 1
        """,
    )

    _ = new_sheet("B")
    expect_refused(
      "piece_is_kept",
      "with whole as (delete from piece where sheet_id = 2) delete from sheet where id = 2",
    )
  })
}

test "the database refuses to reserve a piece that isn't free" {
  with_server(() => {
    _ = new_offcut("A", 700, 500)  // Piece 2 is cut from piece 1.
    _ = shop.remake(new_bad_panel("Galaga"))
    _ = new_bad_panel("Joust")
    expect_refused("reserved_once", "insert into remake values (9, 2, 'open', 4, 2)", status: 409)
    expect_refused("reserved_piece_has_remake", "insert into remake values (9, 2, 'open', 4, 1)")
    expect_refused(
      "only_shelved_piece_is_reserved",
      """
        with taken as (update piece set status = 'reserved' where id = 4),
          swapped as (update panel set piece_id = 2 where id = 2),
          fitted as (update piece set status = 'fitted' where id = 2)
        update remake set new_piece_id = 4
        """,
    )
  })
}

test "the database refuses to leave a condemned piece reserved without a plan" {
  with_server(() => {
    _ = new_offcut("A", 700, 500)
    _ = shop.remake(new_bad_panel("Galaga"))
    expect_refused(
      "reserved_wood_is_sound",
      "insert into defect values (9, 1, 699, 0, 4, 4, '', 1)",
    )
  })
}

test "the database refuses to bring back a piece that was thrown away" {
  with_server(() => {
    _ = shop.admin().post("/pieces/{new_offcut("A", 700, 500)}/discard", "")
    rule = "discarded_piece_stays_so"
    expect_refused(rule, "update piece set status = 'shelved' where id = 2")
    expect_refused(rule, """
      with used as (update piece set status = 'cut_up' where id = 2),
        side as (insert into piece values (9, 1, 2, 'shelved', 0, 0, 697, 500))
      insert into cut values (2, 'length', 697, 3, 0, 1)
      """)
  })
}

test "the database refuses to clear a piece of its defect" {
  with_server(() => {
    _ = new_bad_panel("Galaga")
    _ = new_sheet("A")
    expect_refused("defect_never_moves", "update defect set x = 590")
    expect_refused("defect_never_moves", "update defect set sheet_id = 2")
    expect_refused("defect_is_kept", "delete from defect")
  })
}

test "the database refuses a replacement that doesn't suit its panel" {
  with_server(() => {
    _ = new_bad_panel("Galaga")  // Its piece is 1, and the unsuitable one is the last.
    _ = match each(0..7) {
      0 => new_offcut("oak", 700, 500, finish: "oak")
      1 => new_offcut("thin", 700, 500, thickness: "17.999")
      2 => new_offcut("short", 599, 900)
      3 => new_offcut("narrow", 900, 399)
      4 => new_offcut("only fits if turned", 400, 600)
      5 => new_offcut("cross-grained", 600, 400, grain: "along_width")
      else => new_sheet("uncut").int_at("piece_id")
    }

    expect_refused(
      "suits_its_panel",
      """
        with taken as (
          update piece set status = 'reserved' where id = (select max(id) from piece) returning id)
        insert into remake select 9, 1, 'open', 1, id from taken
        """,
    )
  })
}

test "the database refuses to keep too small a side, or to fit too large a piece" {
  with_server(() => {
    _ = new_offcut("A", 700, 400)
    _ = shop.remake(new_bad_panel("Galaga"))  // Piece 2 is reserved to replace piece 3.
    expect_refused(
      "suits_its_panel",
      """
        with fitted as (update piece set status = 'fitted' where id = 2),
          shelved as (update piece set status = 'shelved' where id = 3),
          swapped as (update panel set piece_id = 2)
        update remake set status = 'done'
        """,
    )

    _ = shop.saw_for(1, "length", "600", "3", "97")  // The sides are 4 and 5.
    expect_refused(
      "suits_its_panel",
      """
        with shelved as (update piece set status = 'shelved' where id = 4),
          taken as (update piece set status = 'reserved' where id = 5)
        update remake set new_piece_id = 5
        """,
    )
  })
}

test "the database refuses to give a panel another piece, except by finishing its remake" {
  with_server(() => {
    _ = new_offcut("A", 600, 400)
    _ = new_bad_panel("Galaga")  // Piece 2 would do to replace piece 3.
    _ = new_bad_panel("Joust")
    expect_refused(
      "panel_changes_by_its_last_remake",
      """
        with fitted as (update piece set status = 'fitted' where id = 2),
          shelved as (update piece set status = 'shelved' where id = 3)
        update panel set piece_id = 2 where id = 1
        """,
    )
    expect_refused(
      "panel_is_kept",
      "with gone as (delete from panel) update piece set status = 'shelved' where id in (3, 4)",
    )
    expect_refused("remake_begins_open", "insert into remake values (9, 1, 'done', 3, 2)")
    expect_refused(
      "remake_is_of_its_panels_piece",
      """
        with taken as (update piece set status = 'reserved' where id = 2)
        insert into remake values (9, 1, 'open', 4, 2)
        """,
    )

    _ = shop.remake(1)
    expect_refused(
      "done_remake_is_fitted",
      """
        with shelved as (update piece set status = 'shelved' where id = 2)
        update remake set status = 'done'
        """,
    )
    expect_refused("only_open_remake_changes", "update remake set panel_id = 2, old_piece_id = 4")

    _ = shop.cancel(1)
    expect_refused(
      "only_open_remake_changes",
      """
        with taken as (update piece set status = 'reserved' where id = 2)
        update remake set status = 'open'
        """,
    )
  })
}

test "the database refuses to fit a condemned piece, or to take out a sound one of the right wood" {
  with_server(() => {
    _ = new_offcut("A", 600, 400)
    _ = shop.new_panel(shop.new_cabinet("Galaga"), "side", new_offcut("B", 600, 400))
    expect_refused(
      "remake_is_called_for",
      """
        do $$ begin
          insert into remake values (9, 1, 'open', 4, 2);
          update remake set status = 'done';
          update panel set piece_id = 2;
          update piece set status = 'fitted' where id = 2;
          update piece set status = 'shelved' where id = 4;
        end $$
        """,
    )

    _ = shop.mark(1, "599.999", "390", "1")
    expect_refused(
      "only_sound_piece_is_fitted",
      """
        with fitted as (update piece set status = 'fitted' where id = 2)
        insert into panel values (9, 1, 'back', 2)
        """,
    )
    expect_refused(
      "piece_begins_unfitted",
      """
        with used as (update piece set status = 'cut_up' where id = 2),
          sawn as (insert into cut values (2, 'width', 0, 3, 397, 1)),
          side as (insert into piece values (9, 1, 2, 'fitted', 0, 3, 600, 397))
        insert into panel values (9, 1, 'back', 9)
        """,
    )
  })
}

// Reserves piece 2 to replace piece 3, with a place of 600 by 400 at (50, 50).
const planned_remake: Sql = """
  with taken as (update piece set status = 'reserved' where id = 2)
  insert into remake values (9, 1, 'open', 3, 2, null, 3, 1, 50, 50, 600, 400)
  """

test "the database refuses a defect in a plan's place, and allows one beside it" {
  with_server(() => {
    _ = new_offcut("A", 700, 500)
    _ = new_bad_panel("Galaga")
    expect_allowed(planned_remake)
    expect_allowed("""
      insert into defect values (5, 1, 0, 0, 50, 500, '', 1), (6, 1, 650, 0, 50, 500, '', 1),
        (7, 1, 0, 0, 700, 50, '', 1), (8, 1, 0, 450, 700, 50, '', 1)
      """)

    rule = "reserved_wood_is_sound"
    expect_refused(rule, "insert into defect values (9, 1, 0, 0, 50.001, 50.001, '', 1)")
    expect_refused(rule, "insert into defect values (9, 1, 649.999, 449.999, 9, 9, '', 1)")
    expect_refused(rule, "update remake set x = 49.999")
  })
}

test "the database refuses a place that's off its piece, or isn't the panel's size and grain" {
  with_server(() => {
    _ = new_offcut("A", 700, 700)
    _ = new_bad_panel("Galaga")
    expect_allowed(planned_remake)

    rule = "suits_its_panel"
    expect_refused(rule, "update remake set x = -0.001")
    expect_refused(rule, "update remake set x = 100.001")
    expect_refused(rule, "update remake set y = -0.001")
    expect_refused(rule, "update remake set y = 300.001")
    expect_refused(rule, "update remake set length = 599.999")
    expect_refused(rule, "update remake set width = 400.001")
    expect_refused(rule, "update remake set length = 400, width = 600")
    expect_refused("plan_is_whole", "update remake set x = null", status: 400)  // as for any check
    expect_refused("place_is_on_its_sheet", "update remake set sheet_id = 2", status: 409)
  })
}

test "the database refuses to open a sheet unless a plan asked to, or to change what was asked" {
  with_server(() => {
    for label in ["A", "B"] { _ = new_sheet(label, grain: "along_width") }
    _ = new_bad_panel("Galaga")
    expect_refused(
      "suits_its_panel",
      """
        with taken as (update piece set status = 'reserved' where id = 2)
        insert into remake values (9, 1, 'open', 3, 2, null, 3, 2, 0, 0, 400, 600, false)
        """,
    )
    expect_refused(
      "only_a_plan_opens_a_sheet",
      """
        with taken as (update piece set status = 'reserved' where id = 2)
        insert into remake (panel_id, status, old_piece_id, new_piece_id, open_sheet)
        values (1, 'open', 3, 2, true)
        """,
      status: 400,
    )
    expect_allowed("""
      with taken as (update piece set status = 'reserved' where id = 2)
      insert into remake values (9, 1, 'open', 3, 2, null, 3, 2, 0, 0, 400, 600, true)
      """)

    expect_refused("suits_its_panel", "update remake set length = 600, width = 400")
    expect_refused("remake_stays_as_asked", "update remake set kerf = 2")
    expect_refused("remake_stays_as_asked", "update remake set open_sheet = false")
  })
}

test "the database refuses to change the wood of either sheet so that an open remake won't do" {
  with_server(() => {
    _ = new_offcut("A", 700, 500)
    _ = shop.remake(new_bad_panel("Galaga"))
    rule = "suits_its_panel"
    expect_refused(rule, "update sheet set finish = 'oak' where id = 1")
    expect_refused(rule, "update sheet set finish = 'oak' where id = 2")
    expect_refused(rule, "update sheet set thickness = 12 where id = 1")
    expect_refused(rule, "update sheet set thickness = 12 where id = 2")
    expect_refused(rule, "update sheet set grain = 'along_width' where id = 1")
    expect_refused(rule, "update sheet set grain = 'along_width' where id = 2")

    expect_allowed("update sheet set finish = 'oak', thickness = 12, grain = 'along_width'")
    expect shop.cancel(1).status() == 200
    expect_allowed("update sheet set finish = 'maple' where id = 1")
  })
}

test "the database refuses to turn the grain under a place, though its piece is large enough" {
  with_server(() => {
    _ = new_offcut("A", 700, 700)
    _ = new_bad_panel("Galaga")
    expect_allowed(planned_remake)
    expect_refused("suits_its_panel", "update sheet set grain = 'along_width' where id = 1")
    expect_refused("suits_its_panel", "update sheet set grain = 'along_width' where id = 2")
  })
}

// Reserves piece 5 to replace piece 3.
const second_remake: Sql = """
  with taken as (update piece set status = 'reserved' where id = 5)
  insert into remake values (9, 1, 'open', 3, 5)
  """

test "the database judges a later replacement by the panel's first piece, and not by the last" {
  with_server(() => {
    remake_a_panel()
    _ = new_offcut("next", 700, 500)
    _ = shop.mark(2, "0", "0")
    wrong = each(`{"finish": "oak"}`, `{"thickness": 12}`, `{"grain": "along_width"}`)
    for sheet in [2, 3] { expect shop.correct(sheet, wrong).status() == 200 }
    expect_refused("suits_its_panel", second_remake)
    expect_refused("remake_is_kept", "delete from remake")

    expect shop.correct(1, wrong).status() == 200
    expect_allowed(second_remake)
    expect_allowed("update sheet set finish = 'maple' where id = 2")
    expect_refused("suits_its_panel", "update sheet set finish = 'maple' where id = 1")
  })
}

test "the database lets a sound piece out only by a remake that began while it was the wrong wood" {
  with_server(() => {
    remake_a_panel()
    _ = new_offcut("next", 600, 400)
    expect_refused("remake_is_called_for", second_remake)

    // Piece 5 takes the place of piece 3, which is put right, and takes it back.
    _ = shop.correct(2, `{"finish": "oak"}`)
    expect shop.finish(shop.remake(1).int_at("id")).int_at("new_piece_id") == 5
    _ = shop.correct(2, `{"finish": "birch"}`)
    _ = shop.correct(3, `{"finish": "oak"}`)
    expect shop.finish(shop.remake(1).int_at("id")).int_at("new_piece_id") == 3
    expect_refused(
      "panel_changes_by_its_last_remake",
      """
        with fitted as (update piece set status = 'fitted' where id = 5),
          shelved as (update piece set status = 'shelved' where id = 3)
        update panel set piece_id = 5
        """,
    )
  })
}

// A shop as the first release could leave it. Piece 3 was thrown away, and one panel has been
// remade from piece 4. The other's remake has reserved piece 7, whose grain runs the other way.
const old_shop: Sql = """
  do $$ begin
    insert into sheet values
      (1, 'A', 'birch', 18, 'along_length', 703, 400),
      (2, 'B', 'birch', 18, 'along_length', 600, 400),
      (3, 'C', 'birch', 18, 'along_width', 400, 603),
      (4, 'D', 'birch', 18, 'along_length', 600, 400);
    insert into piece values
      (1, 1, null, 'cut_up', 0, 0, 703, 400), (2, 2, null, 'shelved', 0, 0, 600, 400),
      (3, 1, 1, 'discarded', 0, 0, 100, 400), (4, 1, 1, 'fitted', 103, 0, 600, 400),
      (5, 3, null, 'cut_up', 0, 0, 400, 603), (6, 4, null, 'fitted', 0, 0, 600, 400),
      (7, 3, 5, 'reserved', 0, 3, 400, 600);
    insert into cut values (1, 'length', 100, 3, 600, 1), (5, 'width', 0, 3, 600, 1);
    insert into cabinet values (1, 'Galaga');
    insert into panel values (1, 1, 'left', 4), (2, 1, 'right', 6);
    insert into defect values (1, 2, 0, 0, 5, 5, '', 1), (2, 4, 0, 0, 5, 5, '', 1);
    insert into remake values (1, 1, 'done', 2, 4), (2, 2, 'open', 6, 7);
  end $$
  """

test "a shop that was recorded before the later rules can take them on, and finish its remake" {
  with_server_after(:first, [old_shop], () => {
    expect shop.finish(2).text_at("status") == "done"
    expect_refused("discarded_piece_stays_so", "update piece set status = 'shelved' where id = 3")
  })
}

test "a remake that was open before there were plans keeps its rules" {
  with_server_after(:first, [old_shop], () => {
    job = shop.admin().get("/remakes/2")
    expect job.text_at("status") == "open"
    expect job.json_at("place") == "null" and job.json_at("cuts") == "null"
    expect_refused("reserved_wood_is_sound", "insert into defect values (9, 3, 0, 3, 1, 1, '', 1)")

    expect_allowed("do $$ begin perform setval('defect_id_seq', 2); end $$")
    expect shop.mark(3, "390", "593").int_at("spoiled_remakes.0.id") == 2
  })
}

test "an upgrade ends a stored token of the admin's and no other, and none can be stored again" {
  old_tokens: Sql = """
    with admin as (update account set token_hash = sha256('admin-stored') where id = 1)
    insert into account values (2, 'ann', 'manager', sha256('ann-stored'))
    """
  with_server_after(:with_stored_admin_token, [old_tokens], () => {
    expect shop.with_token("admin", "admin-stored").get("/sheets").status() == 401
    expect shop.with_token("ann", "ann-stored").get("/sheets").status() == 200
    expect shop.admin().get("/sheets").status() == 200
    expect_refused(
      "admin_has_no_stored_token",
      "update account set token_hash = sha256('again') where id = 1",
    )
  })
}
