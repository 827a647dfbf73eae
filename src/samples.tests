// Pieces for the tests that need no server.
import server/row_ids { Id }
import ./geometry { Extent }
import ./piece { Piece }
import ./wood { Grain, Wood }

// Each is on a sheet of its own, which has the same id.
pub fn offcut(id: Int, length: Extent, width: Extent, grain: Grain = :along_length) -> Piece {
  Piece {
    id: Id(id),
    sheet_id: Id(id),
    parent_id: Id(0),
    status: :shelved,
    rect: geometry.whole(length, width),
    wood: Wood { finish: "birch", thickness: 18, grain },
  }
}

// The panel's first piece is 600 along the grain by 400 across it.
pub fn first_piece() -> Piece { Piece { ..offcut(99, 600, 400), status: :fitted } }
