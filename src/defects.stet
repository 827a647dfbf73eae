// Inspectors mark bad patches on sheets, and learn what each one affects.
import error
import json { Json }
import sql { Row }
import server/db { Page, Tx }
import server/http { Created }
import server/row
import server/row_ids { Id }
import server/verbs { Verbs }
import ./access { Bearer, Defects, Inspector, Pieces, Sheets, Worker }
import ./api { Paging }
import ./cabinets { Cabinet, Panel }
import ./geometry { Rect }
import ./piece { Piece }
import ./pieces
import ./remakes { Remake }
import ./sheets

pub fn add_routes(edit router: http.Router<Bearer>) {
  router.change("POST /sheets/:id/defects", mark_defect)
  router.query("GET /sheets/:id/defects", list_defects)
  router.query("GET /defects/:id", show_defect)
}

data Defect is Json, Row {
  id: Id<Defects>,
  sheet_id: Id<Sheets>,
  rect: Rect,
  note: Text,
  marked_by: Int,
  marked_at: Moment,
}

// What a defect affects now. A panel drops out of it once it has been remade.
data Report is Json {
  defect: Defect,
  cabinets: List<Cabinet>,
  panels: List<Panel>,
  offcut_ids: List<Id<Pieces>>,
  spoiled_remakes: List<Remake>,  // Their panels need another offcut.
}

type Note = Text where it.char_count() <= 1_000
data NewDefect is Json { rect: Rect, note: Note = "" }

fn mark_defect(by: Inspector, edit tx: Tx, id: Id<Sheets>, new: NewDefect) -> Created<Report> {
  sheet = sheets.get(edit tx, id)
  rect = new.rect
  if not geometry.whole(sheet.length, sheet.width).contains(rect) {
    fail error.new(422, "That patch runs off the sheet.", code: "outside_sheet")
  }

  defect = row.required(tx.execute_one<Defect>("""
    insert into {access.defects()} (sheet_id, x, y, length, width, note, marked_by)
    values ({id}, {rect.x}, {rect.y}, {rect.length}, {rect.width}, {new.note},
      {by.account_id})
    returning *
    """))

  condemned = pieces_under(edit tx, defect)
  remakes.spoil(edit tx, defect.id, defect.rect, condemned)
  Created(report(edit tx, defect))
}

// The pieces still in the shop that lie under a defect.
fn pieces_under(edit tx: Tx, defect: Defect) -> List<Piece> {
  in_shop = tx.all<Piece>("""
    select * from {pieces.rows()} as piece
    where sheet_id = {defect.sheet_id} and status not in ('cut_up', 'discarded') order by id
    """)
  piece.under(in_shop, defect.rect)
}

fn report(edit tx: Tx, defect: Defect) -> Report {
  condemned = pieces_under(edit tx, defect)
  piece_ids = condemned.map(piece => piece.id)
  panels =
    tx.all<Panel>("select * from {access.panels()} where piece_id = any({piece_ids}) order by id")
  cabinet_ids = panels.map(panel => panel.cabinet_id)

  Report {
    defect,
    cabinets: tx.all<Cabinet>(
      "select * from {access.cabinets()} where id = any({cabinet_ids}) order by id"
    ),
    panels,
    offcut_ids: condemned.filter(piece => piece.status == :shelved).map(piece => piece.id),
    spoiled_remakes: remakes.spoiled_by(edit tx, defect.id),
  }
}

fn list_defects(_: Worker, edit tx: Tx, id: Id<Sheets>, paging: Paging) -> Page<Defect> {
  sheet = sheets.get(edit tx, id)
  tx.page<Defect>(access.defects().where("sheet_id = {sheet.id}"), "id", paging.page())
}

fn show_defect(_: Worker, edit tx: Tx, id: Id<Defects>) -> Report {
  defect =
    tx.find<Defect>(access.defects(), id) else fail error.not_found("There's no such defect.")
  report(edit tx, defect)
}
