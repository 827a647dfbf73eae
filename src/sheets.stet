// The sheets that come into the shop.
import error
import json { Json }
import sql { Row }
import server/db { Page, Tx }
import server/http { Created }
import server/row_ids { Id }
import server/verbs { Verbs }
import ./access { Bearer, Manager, Pieces, Sheets, Worker }
import ./api { Name, Paging }
import ./geometry { Extent, Rect }
import ./pieces
import ./remakes
import ./wood { Grain, Wood }

pub fn add_routes(edit router: http.Router<Bearer>) {
  router.change("POST /sheets", add_sheet)
  router.change("POST /sheets/:id/correct", correct_sheet)
  router.query("GET /sheets", list_sheets)
  router.query("GET /sheets/:id", show_sheet)
}

pub data Sheet is Json, Row {
  id: Id<Sheets>,
  piece_id: Id<Pieces>,  // the whole sheet, which is the piece to cut first
  label: Text,
  finish: Text,
  thickness: Extent,
  grain: Grain,
  length: Extent,
  width: Extent,
}

fn rows() -> sql.Rows<Sheet> {
  """
    select sheet.*, piece.id as piece_id
    from {access.sheets()} join {access.pieces()} on sheet_id = sheet.id and parent_id is null
    """
}

pub fn get(edit tx: Tx, id: Id<Sheets>) -> Sheet {
  tx.find<Sheet>(rows(), id) else fail error.not_found("There's no such sheet.")
}

fn label_taken() -> error.Error {
  error.conflict("Another sheet has that label.", code: "label_taken")
}

data NewSheet is Json {
  label: Name,
  finish: Name,
  thickness: Extent,
  grain: Grain,
  length: Extent,
  width: Extent,
}

fn add_sheet(_: Worker, edit tx: Tx, new: NewSheet) -> Created<Sheet> {
  finish = wood.finish_key(new.finish)
  id = tx.execute_one<Id<Sheets>>("""
    insert into {access.sheets()} (label, finish, thickness, grain, length, width)
    values ({new.label}, {finish}, {new.thickness}, {new.grain}, {new.length}, {new.width})
    on conflict (label) do nothing returning id
    """)
    else fail label_taken()

  _ = pieces.add(edit tx, id, none, geometry.whole(new.length, new.width))
  Created(get(edit tx, id))
}

// A field that's left out stays as it was. A null gets 400, and so does a size or any other field.
data Correction { label: Name?, finish: Name?, thickness: Extent?, grain: Grain? }
Correction is Json { null_is_none = false }

// A piece's wood is always read from its sheet's row, so this corrects every piece too.
fn correct_sheet(_: Manager, edit tx: Tx, id: Id<Sheets>, correction: Correction) -> Sheet {
  sheet = get(edit tx, id)
  label = correction.label else sheet.label
  finish = correction.finish.map(typed => wood.finish_key(typed)) else sheet.finish
  thickness = correction.thickness else sheet.thickness
  grain = correction.grain else sheet.grain

  // This compares the new wood with the old, so it has to come before the update.
  in_the_way = remakes.in_the_way(edit tx, id, Wood { finish, thickness, grain })

  // Looking for the label first would miss a sheet that's being added at this moment.
  _ = tx.try_execute("""
    update {access.sheets()}
    set label = {label}, finish = {finish}, thickness = {thickness}, grain = {grain}
    where id = {id}
    """) catch error.Error { cause: :duplicate(_), .. } {
    fail label_taken()
  }

  // This waits for the update, which is what finds a taken label, because label_taken is to be
  // reported first. Failing undoes the update.
  if in_the_way.first() is some(oldest) {
    fail error.conflict(
      "Cancel the open remakes that would then have the wrong wood or another cut_to: {in_the_way.size} in all, starting with remake {oldest.id.value}.",
      code: "remake_in_the_way",
    )
  }

  get(edit tx, id)
}

fn list_sheets(_: Worker, edit tx: Tx, paging: Paging) -> Page<Sheet> {
  tx.page<Sheet>(rows(), "id", paging.page())
}

fn show_sheet(_: Worker, edit tx: Tx, id: Id<Sheets>) -> Sheet { get(edit tx, id) }
