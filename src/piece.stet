// A piece of a sheet, and the rules about one. The whole sheet is a piece too, with no parent.
import json { Json }
import sql { Row }
import server/row_ids { Id }
import ./access { Pieces, Sheets }
import ./geometry { Rect }
import ./wood { Wood }

// A reserved piece is held for a remake, and a fitted one is a cabinet's panel.
pub type Status = shelved | reserved | fitted | cut_up | discarded
pub Status is Json
pub Status is Row

pub data Piece {
  id: Id<Pieces>,
  sheet_id: Id<Sheets>,
  parent_id: Id<Pieces>?,
  status: Status,
  rect: Rect,
  wood: Wood,
}

pub Piece is Json { writes_null = true }
pub Piece is Row
pub Piece is row_ids.Searchable { skip wood }  // That's from the row of sheet_id.
