// Judging wood that's already reserved or fitted, by the panel's first piece. It suited when it was
// chosen, but either sheet may have been corrected since. So every start, cut and finish of a
// remake asks again, and so does every correction.
import server/row_ids { Id }
import ./access { Sheets }
import ./geometry { Rect }
import ./piece { Piece }
import ./sizing { covers, is_cut_to_size, is_same_size, target }
import ./wood { Wood }

// Whether a fitted piece is the wood and size that its panel should be.
pub fn is_like(fitted: Piece, first_piece: Piece) -> Bool {
  claim result
    == (fitted.wood.finish == first_piece.wood.finish
      and fitted.wood.thickness == first_piece.wood.thickness
      and is_same_size(fitted, first_piece))

  fitted.wood.is_same_stock(first_piece.wood) and is_cut_to_size(fitted, first_piece)
}

// Whether a remake can go on with its piece, and its place if it has one, going by the wood that
// the piece and the panel are now said to be.
pub fn still_suits(piece: Piece, place: Rect?, first_piece: Piece) -> Bool {
  claim result
    == (piece.wood.finish == first_piece.wood.finish
      and piece.wood.thickness == first_piece.wood.thickness
      and match place {
        some(rect) => is_same_size(Piece { ..piece, rect }, first_piece)
        none => covers(piece, first_piece)
      })

  if not piece.wood.is_same_stock(first_piece.wood) { return false }

  size = target(piece, first_piece)
  match place {
    some(rect) => rect.length == size.length and rect.width == size.width
    none => piece.rect.length >= size.length and piece.rect.width >= size.width
  }
}

// Nobody who follows a plan that was let stand is left with a piece that can't be fitted.
pub proof fn a_place_that_suits_can_be_fitted(piece: Piece, place: Rect, first_piece: Piece) {
  claim if still_suits(piece, place, first_piece) {
    is_cut_to_size(Piece { ..piece, rect: place }, first_piece)
  }
}

// A piece that passes both of a finish's checks is the panel's own wood and size, and so doesn't
// call for another remake.
pub proof fn only_a_like_piece_is_fitted(piece: Piece, place: Rect?, first_piece: Piece) {
  claim if still_suits(piece, place, first_piece) and is_cut_to_size(piece, first_piece) {
    is_like(piece, first_piece)
  }
}

// The piece as it would be once a sheet is corrected to this wood.
fn corrected(piece: Piece, sheet_id: Id<Sheets>, wood: Wood) -> Piece {
  claim result
    == Piece { ..piece, wood: if piece.sheet_id == sheet_id { wood } else { piece.wood } }

  if piece.sheet_id == sheet_id { Piece { ..piece, wood } } else { piece }
}

// Whether an open remake could go on just as its operator was told, if a sheet were corrected to
// this wood.
pub fn allows_correction(
  piece: Piece,
  place: Rect?,
  first_piece: Piece,
  sheet_id: Id<Sheets>,
  wood: Wood,
) -> Bool {
  spec piece_then = corrected(piece, sheet_id, wood)
  spec first_piece_then = corrected(first_piece, sheet_id, wood)
  spec is_turned = (piece.wood.grain == first_piece.wood.grain)
    != (piece_then.wood.grain == first_piece_then.wood.grain)
  claim result
    == (still_suits(piece_then, place, first_piece_then)
      and (not is_turned or first_piece.rect.length == first_piece.rect.width))

  // Whoever saws to the size that they were given before it ends with a piece that can be fitted.
  spec told = target(piece, first_piece)
  claim if result {
    is_like(Piece { ..piece_then, rect: geometry.whole(told.length, told.width) }, first_piece_then)
  }

  // A remake from its first piece's own sheet never keeps that sheet from being put right.
  claim if piece.sheet_id == first_piece.sheet_id and piece.wood == first_piece.wood {
    if still_suits(piece, place, first_piece) { result }
  }

  new_piece = corrected(piece, sheet_id, wood)
  new_first_piece = corrected(first_piece, sheet_id, wood)
  still_suits(new_piece, place, new_first_piece)
    and target(new_piece, new_first_piece) == target(piece, first_piece)
}
