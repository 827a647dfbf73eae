// Follows a piece back to its sheet.
import json { Json }
import sql { Row }
import server/db { Tx }
import server/http
import server/row_ids { Id }
import server/verbs { Verbs }
import ./access { Bearer, Pieces, Worker }
import ./geometry { Cut, Rect }
import ./pieces { Inspected }
import ./sheets { Sheet }

pub fn add_routes(edit router: http.Router<Bearer>) {
  router.query("GET /pieces/:id/ancestry", show_ancestry)
}

// A piece that was cut up, and how.
data Ancestor is Json, Row { id: Id<Pieces>, rect: Rect, cut: Cut, cut_by: Int, cut_at: Moment }

// `ancestors` begins with the whole sheet, and ends with the piece's parent.
data Ancestry is Json { sheet: Sheet, ancestors: List<Ancestor>, piece: Inspected }

fn show_ancestry(_: Worker, edit tx: Tx, id: Id<Pieces>) -> Ancestry {
  piece = pieces.get(edit tx, id)

  // A parent's id is always lower than its child's, so ids put the line in order.
  ancestors = tx.all<Ancestor>("""
    with recursive line (id) as (
      select parent_id from {access.pieces()} where id = {id}
      union all
      select piece.parent_id from {access.pieces()} join line on line.id = piece.id)
    select piece.id, x, y, length, width, dimension, first, kerf, second, cut_by, cut_at
    from line
      join {access.pieces()} on piece.id = line.id
      join {access.cuts()} on cut.piece_id = line.id
    order by piece.id
    """)

  sheet = sheets.get(edit tx, piece.sheet_id)
  Ancestry { sheet, ancestors, piece: pieces.inspect(edit tx, piece) }
}
