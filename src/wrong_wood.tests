// An open remake can have the wrong wood, though no request leaves it so.
import keys { KeyChecks }
import sql
import server/scenarios
import ./main { with_server, with_server_after }
import ./shop { admin, cancel, finish, new_offcut, refusal, status_of }

with scenarios
with Keys, KeyChecks = shop.test_keys()

test "a remake with the wrong wood changes nothing until that's put right, and then goes on" {
  with_server(() => {
    _ = new_offcut("A", 700, 400)
    panel = shop.new_bad_panel("Galaga")
    _ = if each(false, true) { shop.plan(panel) } else { shop.remake(panel) }
    sheet = each(1, 2)
    shop.change_by_hand(sheet, "birch", "12", "along_length")

    before = admin().get("/pieces").body
    expect refusal(shop.saw_for(1, "length", "600", "3", "97")) == "409 wrong_wood"
    expect refusal(finish(1)) == "409 wrong_wood"
    expect refusal(shop.correct(sheet, `{"label": "B"}`)) == "409 remake_in_the_way"
    expect admin().get("/pieces").body == before

    expect shop.correct(sheet, `{"thickness": 18}`).status() == 200
    expect shop.saw_for(1, "length", "600", "3", "97").status() == 201
    expect finish(1).text_at("status") == "done"
  })
}

// What an earlier release could do, a transaction at a time. A birch panel is remade from piece 3,
// whose sheet is corrected to oak. Its next remake then reserves piece 5, which is oak too.
const oak_for_birch: [Sql] = [
  """
    do $$ begin
      insert into sheet (label, finish, thickness, grain, length, width) values
        ('A', 'birch', 18, 'along_length', 600, 400),
        ('B', 'birch', 18, 'along_length', 603, 400),
        ('C', 'oak', 18, 'along_length', 603, 400);
      insert into piece (sheet_id, parent_id, status, x, y, length, width) values
        (1, null, 'shelved', 0, 0, 600, 400),
        (2, null, 'cut_up', 0, 0, 603, 400), (2, 2, 'shelved', 0, 0, 600, 400),
        (3, null, 'cut_up', 0, 0, 603, 400), (3, 4, 'shelved', 0, 0, 600, 400);
      insert into cut values (2, 'length', 600, 3, 0, 1), (4, 'length', 600, 3, 0, 1);
      insert into cabinet values (1, 'Galaga');
      insert into panel values (1, 1, 'side', 1);
      update piece set status = 'fitted' where id = 1;
    end $$
    """,
  """
    do $$ begin
      insert into defect values (1, 1, 0, 0, 5, 5, '', 1);
      insert into remake (panel_id, status, old_piece_id, new_piece_id) values (1, 'open', 1, 3);
      update remake set status = 'done';
      update panel set piece_id = 3;
      update piece set status = 'fitted' where id = 3;
      update piece set status = 'discarded' where id = 1;
    end $$
    """,
  """
    do $$ begin
      update sheet set finish = 'oak' where id = 2;
      insert into defect values (2, 2, 0, 0, 5, 5, '', 1);
      insert into remake (panel_id, status, old_piece_id, new_piece_id) values (1, 'open', 3, 5);
      update piece set status = 'reserved' where id = 5;
    end $$
    """,
]

test "a remake that an earlier release gave oak for birch can be canceled, and not finished" {
  with_server_after(:going_by_fitted_piece, oak_for_birch, () => {
    expect refusal(finish(2)) == "409 wrong_wood"
    expect cancel(2).status() == 200 and status_of(5) == "shelved"

    birch = new_offcut("birch", 700, 500)
    expect shop.remake(1).int_at("piece.id") == birch
  })
}
