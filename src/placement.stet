// Choosing a planned remake's piece, and the place in it, which can work around the piece's flaws.
import ./geometry { Mm, Rect }
import ./piece { Patches, Piece }
import ./replacement { would_do }
import ./room
import ./sizing { area, blank_of, face, is_same_size, target }

// A piece, and where in it the panel is to lie.
pub data Choice { piece: Piece, place: Rect }

// Whether the panel could lie at (x, y) in the piece, with their grains in line, clear of any
// patch.
spec fn fits_at(piece: Piece, first_piece: Piece, patches: Patches, x: Mm, y: Mm) -> Bool {
  flaws = patches.get(piece.sheet_id) else []
  if piece.wood.grain == first_piece.wood.grain {
    room.is_clear(piece.rect, flaws, x, y, first_piece.rect.length, first_piece.rect.width)
  } else {
    room.is_clear(piece.rect, flaws, x, y, first_piece.rect.width, first_piece.rect.length)
  }
}

spec fn is_on_offer(piece: Piece, first_piece: Piece, open_sheet: Bool) -> Bool {
  piece.status == :shelved
    and piece.wood.finish == first_piece.wood.finish
    and piece.wood.thickness == first_piece.wood.thickness
    and (open_sheet or piece.parent_id is not none)
}

proof fn sound_offcut_has_room(piece: Piece, first_piece: Piece, patches: Patches) {
  claim if would_do(piece, first_piece, patches) {
    fits_at(piece, first_piece, patches, piece.rect.x, piece.rect.y)
  }

  prove every flaw in patches.get(piece.sheet_id) else [] {
    piece.rect.overlaps(flaw) == piece.has_wood_in(flaw)
  }
}

// The wood at the place is all in the piece, and would be a sound panel of the right size and
// grain.
spec fn makes_the_panel(choice: Choice, first_piece: Piece, patches: Patches) -> Bool {
  made = Piece { ..choice.piece, rect: choice.place }
  choice.piece.rect.contains(choice.place)
    and made.is_sound(patches)
    and is_same_size(made, first_piece)
}

spec fn has_first_place(choice: Choice, first_piece: Piece, patches: Patches) -> Bool {
  every x: Mm, y: Mm {
    if fits_at(choice.piece, first_piece, patches, x, y) {
      choice.place.x < x or (choice.place.x == x and choice.place.y <= y)
    }
  }
}

// The lower this is, the sooner a piece is taken.
spec fn preference(piece: Piece, patches: Patches) -> (Int, Int, Int) {
  group = if piece.parent_id is none { 3 } else if piece.is_sound(patches) { 1 } else { 2 }
  (group, face(piece), piece.id.value)
}

fn consider(piece: Piece, first_piece: Piece, patches: Patches, open_sheet: Bool) -> Choice? {
  claim if result is some(choice) {
    choice.piece == piece
      and is_on_offer(piece, first_piece, open_sheet)
      and makes_the_panel(choice, first_piece, patches)
      and has_first_place(choice, first_piece, patches)
  }

  claim every x: Mm, y: Mm {
    if is_on_offer(piece, first_piece, open_sheet) and fits_at(piece, first_piece, patches, x, y) {
      result is not none
    }
  }

  if piece.status != :shelved or (piece.parent_id is none and not open_sheet) { return none }
  if not piece.wood.is_same_stock(first_piece.wood) { return none }

  size = target(piece, first_piece)
  flaws = patches.get(piece.sheet_id) else []
  Choice { piece, place: try room.find(piece.rect, flaws, size.length, size.width) }
}

// In the order that they're drawn on.
type Group = sound_offcut | condemned_offcut | whole_sheet

fn group_of(piece: Piece, patches: Patches) -> Group {
  if piece.parent_id is none { return :whole_sheet }
  if piece.is_condemned(patches) { :condemned_offcut } else { :sound_offcut }
}

// Of these pieces that have room for the panel, the smallest in the first group that has any, or
// the oldest of those that tie. `patches` has to have all of their sheets' defects.
pub fn choose(shelf: [Piece], first_piece: Piece, patches: Patches, open_sheet: Bool) -> Choice? {
  claim if result is some(choice) {
    shelf.has(choice.piece)
      and is_on_offer(choice.piece, first_piece, open_sheet)
      and makes_the_panel(choice, first_piece, patches)
      and has_first_place(choice, first_piece, patches)
  }

  claim every other in shelf {
    every x: Mm, y: Mm {
      if is_on_offer(other, first_piece, open_sheet)
          and fits_at(other, first_piece, patches, x, y) {
        result is some(choice) and preference(choice.piece, patches) <= preference(other, patches)
      }
    }
  }

  // No flawed offcut or sheet is taken while there's an offcut that an unplanned remake could have.
  claim every other in shelf {
    if would_do(other, first_piece, patches) {
      result is some(choice) and would_do(choice.piece, first_piece, patches)
    }
  }

  // No sheet is opened without being asked for, or while an offcut has room.
  claim if result is some(choice) and choice.piece.parent_id is none {
    open_sheet and every other in shelf {
      every x: Mm, y: Mm {
        not (is_on_offer(other, first_piece, false) and fits_at(other, first_piece, patches, x, y))
      }
    }
  }

  prove every other in shelf {
    if would_do(other, first_piece, patches) {
      fits_at(other, first_piece, patches, other.rect.x, other.rect.y)
    }
  } by {
    sound_offcut_has_room(other, first_piece, patches)
  }

  shelf.filter_map(piece => consider(piece, first_piece, patches, open_sheet)).min_by(choice => {
    piece = choice.piece
    (Int(group_of(piece, patches)), area(blank_of(piece)), piece.id.value)
  })
}

// Which side of a cut stays reserved for a remake whose place was `place`.
pub fn choose_side(sides: [Piece], place: Rect, first_piece: Piece, patches: Patches) -> Choice? {
  claim if any side in sides { side.rect.contains(place) } {
    result is some(choice)
      and choice.place == place
      and sides.has(choice.piece)
      and choice.piece.rect.contains(place)
  } else {
    result == choose(sides, first_piece, patches, false)
  }

  if sides.first_where(side => side.rect.contains(place)) is some(holder) {
    return Choice { piece: holder, place }
  }

  choose(sides, first_piece, patches, false)
}
