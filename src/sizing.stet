// Measuring a piece against a panel's first piece, with their grains in line.
import json { Json }
import ./geometry { Extent }
import ./piece { Piece }

// A piece's size as seen with its grain running one fixed way, however it lay in its sheet.
pub data Blank { along_grain: Extent, across_grain: Extent }

pub fn blank_of(piece: Piece) -> Blank {
  match piece.wood.grain {
    :along_length => Blank { along_grain: piece.rect.length, across_grain: piece.rect.width }
    :along_width => Blank { along_grain: piece.rect.width, across_grain: piece.rect.length }
  }
}

// In millionths of a square millimeter.
pub fn area(blank: Blank) -> Int { blank.along_grain.units * blank.across_grain.units }

pub spec fn face(piece: Piece) -> Int { piece.rect.length.units * piece.rect.width.units }

// Lay the panel on the offcut with their grains in line, which takes a quarter turn if their sheets
// differ. The offcut has to cover it.
pub spec fn covers(offcut: Piece, first_piece: Piece) -> Bool {
  if offcut.wood.grain == first_piece.wood.grain {
    offcut.rect.length >= first_piece.rect.length and offcut.rect.width >= first_piece.rect.width
  } else {
    offcut.rect.width >= first_piece.rect.length and offcut.rect.length >= first_piece.rect.width
  }
}

pub spec fn is_same_size(offcut: Piece, first_piece: Piece) -> Bool {
  covers(offcut, first_piece) and covers(first_piece, offcut)
}

// The size to saw an offcut down to, in the directions of the offcut's own sheet.
pub data Target is Json { length: Extent, width: Extent }

pub fn target(offcut: Piece, first_piece: Piece) -> Target {
  // A piece of that size is the same as the panel, and its grain runs the same way.
  claim is_same_size(
    Piece { ..offcut, rect: geometry.whole(result.length, result.width) },
    first_piece,
  )
  claim covers(offcut, first_piece)
    == (result.length <= offcut.rect.length and result.width <= offcut.rect.width)

  needs = blank_of(first_piece)
  match offcut.wood.grain {
    :along_length => Target { length: needs.along_grain, width: needs.across_grain }
    :along_width => Target { length: needs.across_grain, width: needs.along_grain }
  }
}

pub fn is_cut_to_size(offcut: Piece, first_piece: Piece) -> Bool {
  claim result == is_same_size(offcut, first_piece)

  blank_of(offcut) == blank_of(first_piece)
}
