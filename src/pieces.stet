// Finding and saving pieces.
import error
import format { Flat }
import json { Json }
import sql { Row }
import server/db { Page, Tx }
import server/http
import server/row
import server/row_ids { Id }
import server/verbs { Verbs }
import ./access { Bearer, Pieces, Sheets, Worker }
import ./api { NoBody, Paging }
import ./geometry { Rect }
import ./piece { Patch, Patches, Piece, Status, by_sheet }

pub fn add_routes(edit router: http.Router<Bearer>) {
  router.query("GET /pieces", list_pieces)
  router.query("GET /pieces/:id", show_piece)
  router.change("POST /pieces/:id/discard", discard_piece)
}

// Every piece, with its sheet's wood.
pub fn rows() -> sql.Rows<Piece> {
  """
    select piece.id, sheet_id, parent_id, status, x, y, piece.length, piece.width,
      finish, thickness, grain
    from {access.pieces()} join {access.sheets()} on sheet.id = piece.sheet_id
    """
}

pub fn get(edit tx: Tx, id: Id<Pieces>) -> Piece {
  tx.find<Piece>(rows(), id) else fail error.not_found("There's no such piece.")
}

// Puts a new piece on the shelf.
pub fn add(edit tx: Tx, sheet_id: Id<Sheets>, parent_id: Id<Pieces>?, rect: Rect) -> Id<Pieces> {
  row.required(tx.execute_one<Id<Pieces>>("""
    insert into {access.pieces()} (sheet_id, parent_id, status, x, y, length, width)
    values ({sheet_id}, {parent_id}, 'shelved', {rect.x}, {rect.y}, {rect.length}, {rect.width})
    returning id
    """))
}

pub fn set_status(edit tx: Tx, id: Id<Pieces>, status: Status) {
  tx.must_change("update {access.pieces()} set status = {status} where id = {id}")
}

// Refuses a piece that isn't free for anyone to take.
pub fn check_shelved(piece: Piece) {
  claim succeeds == (piece.status == :shelved)

  fail match piece.status {
    :shelved => return
    :reserved => error.conflict("That piece is reserved for a remake.", code: "reserved")
    :fitted => error.conflict("That piece is a cabinet's panel.", code: "fitted")
    :cut_up => error.conflict("That piece has already been cut up.", code: "cut_up")
    :discarded => error.conflict("That piece has been thrown away.", code: "discarded")
  }
}

// The bad patches on these pieces' sheets.
pub fn patches_for(edit tx: Tx, pieces: [Piece]) -> Patches {
  sheet_ids = Set.of(pieces.map(piece => piece.sheet_id)).keys()
  by_sheet(tx.all<Patch>("select * from {access.defects()} where sheet_id = any({sheet_ids})"))
}

// A piece as a reply shows it. Whether it's condemned isn't stored, so it can't be out of date.
pub data Inspected is Json { piece: Flat<Piece>, is_condemned: Bool }

fn inspected(piece: Piece, patches: Patches) -> Inspected {
  Inspected { piece: Flat(piece), is_condemned: piece.is_condemned(patches) }
}

pub fn inspect(edit tx: Tx, piece: Piece) -> Inspected {
  inspected(piece, patches_for(edit tx, [piece]))
}

data Filter is http.Query { sheet_id: Id<Sheets>? = none, status: Status? = none }

fn list_pieces(_: Worker, edit tx: Tx, filter: Filter, paging: Paging) -> Page<Inspected> {
  var wanted = rows()
  if filter.sheet_id is some(sheet_id) { wanted = wanted.where("sheet_id = {sheet_id}") }
  if filter.status is some(status) { wanted = wanted.where("status = {status}") }
  page = tx.page<Piece>(wanted, "id", paging.page())
  patches = patches_for(edit tx, page.items)
  Page { items: page.items.map(piece => inspected(piece, patches)), next: page.next }
}

fn show_piece(_: Worker, edit tx: Tx, id: Id<Pieces>) -> Inspected {
  piece = get(edit tx, id)
  inspect(edit tx, piece)
}

// The piece stays in the family tree, but is never offered again.
fn discard_piece(_: Worker, edit tx: Tx, id: Id<Pieces>, _body: NoBody) {
  check_shelved(get(edit tx, id))
  set_status(edit tx, id, :discarded)
}
