// Choosing the offcut that a panel is remade from. It has to match the panel's first piece, since a
// later one may have turned out to be the wrong wood.
import json { Json }
import server/row_ids { Id }
import ./access { Sheets }
import ./geometry { Extent, Mm, Rect }
import ./piece { Patches, Piece }
import ./room
import ./wood { Wood }

// A piece's size as seen with its grain running one fixed way, however it lay in its sheet.
data Blank { along_grain: Extent, across_grain: Extent }

fn blank_of(piece: Piece) -> Blank {
  match piece.wood.grain {
    :along_length => Blank { along_grain: piece.rect.length, across_grain: piece.rect.width }
    :along_width => Blank { along_grain: piece.rect.width, across_grain: piece.rect.length }
  }
}

// In millionths of a square millimeter.
fn area(blank: Blank) -> Int { blank.along_grain.units * blank.across_grain.units }

spec fn face(piece: Piece) -> Int { piece.rect.length.units * piece.rect.width.units }

// Lay the panel on the offcut with their grains in line, which takes a quarter turn if their sheets
// differ. The offcut has to cover it.
spec fn covers(offcut: Piece, first_piece: Piece) -> Bool {
  if offcut.wood.grain == first_piece.wood.grain {
    offcut.rect.length >= first_piece.rect.length and offcut.rect.width >= first_piece.rect.width
  } else {
    offcut.rect.width >= first_piece.rect.length and offcut.rect.length >= first_piece.rect.width
  }
}

spec fn is_same_size(offcut: Piece, first_piece: Piece) -> Bool {
  covers(offcut, first_piece) and covers(first_piece, offcut)
}

spec fn would_do(offcut: Piece, first_piece: Piece, patches: Patches) -> Bool {
  offcut.status == :shelved
    and offcut.parent_id is not none
    and offcut.wood.finish == first_piece.wood.finish
    and offcut.wood.thickness == first_piece.wood.thickness
    and covers(offcut, first_piece)
    and offcut.is_sound(patches)
}

fn can_replace(offcut: Piece, first_piece: Piece, patches: Patches) -> Bool {
  claim result == would_do(offcut, first_piece, patches)

  if offcut.status != :shelved or offcut.parent_id is none { return false }
  if offcut.wood.finish != first_piece.wood.finish { return false }
  if offcut.wood.thickness != first_piece.wood.thickness { return false }

  (has, needs) = (blank_of(offcut), blank_of(first_piece))
  has.along_grain >= needs.along_grain
    and has.across_grain >= needs.across_grain
    and not offcut.is_condemned(patches)
}

// The smallest of these pieces that the panel can be remade from, or the oldest of those that tie.
// `patches` has to have all of their sheets' defects.
pub fn pick(offcuts: [Piece], first_piece: Piece, patches: Patches) -> Piece? {
  claim (result is none) == every offcut in offcuts { not would_do(offcut, first_piece, patches) }
  claim if result is some(chosen) {
    offcuts.has(chosen) and would_do(chosen, first_piece, patches)
  }

  claim if result is some(chosen) {
    every other in offcuts {
      if would_do(other, first_piece, patches) { face(chosen) <= face(other) }
    }
  }

  // Ids are given out in order, so the lower is the older.
  claim if result is some(chosen) {
    every other in offcuts {
      if would_do(other, first_piece, patches) and face(other) == face(chosen) {
        chosen.id.value <= other.id.value
      }
    }
  }

  // Nobody is sent for wood that's gone or promised, for too little, or for the panel's first
  // piece if that's condemned.
  claim if result is some(chosen) {
    chosen.status is not :cut_up | :reserved | :fitted | :discarded
      and face(chosen) >= face(first_piece)
      and (first_piece.is_sound(patches) or chosen != first_piece)
  }

  offcuts
    .filter(offcut => can_replace(offcut, first_piece, patches))
    .min_by(offcut => (area(blank_of(offcut)), offcut.id.value))
}

// The size to saw an offcut down to, in the directions of the offcut's own sheet.
pub data Target is Json { length: Extent, width: Extent }

pub fn target(offcut: Piece, first_piece: Piece) -> Target {
  // A piece of that size is the same as the panel, and its grain runs the same way.
  claim is_same_size(
    Piece { ..offcut, rect: geometry.whole(result.length, result.width) },
    first_piece,
  )
  claim covers(offcut, first_piece)
    == (result.length <= offcut.rect.length and result.width <= offcut.rect.width)

  needs = blank_of(first_piece)
  match offcut.wood.grain {
    :along_length => Target { length: needs.along_grain, width: needs.across_grain }
    :along_width => Target { length: needs.across_grain, width: needs.along_grain }
  }
}

pub fn is_cut_to_size(offcut: Piece, first_piece: Piece) -> Bool {
  claim result == is_same_size(offcut, first_piece)

  blank_of(offcut) == blank_of(first_piece)
}

// ## Planned remakes, which can work around a piece's flaws

// A piece, and where in it the panel is to lie.
pub data Choice { piece: Piece, place: Rect }

// Whether the panel could lie at (x, y) in the piece, with their grains in line, clear of any
// patch.
spec fn fits_at(piece: Piece, first_piece: Piece, patches: Patches, x: Mm, y: Mm) -> Bool {
  flaws = patches.get(piece.sheet_id) else []
  if piece.wood.grain == first_piece.wood.grain {
    room.is_clear(piece.rect, flaws, x, y, first_piece.rect.length, first_piece.rect.width)
  } else {
    room.is_clear(piece.rect, flaws, x, y, first_piece.rect.width, first_piece.rect.length)
  }
}

spec fn is_on_offer(piece: Piece, first_piece: Piece, open_sheet: Bool) -> Bool {
  piece.status == :shelved
    and piece.wood.finish == first_piece.wood.finish
    and piece.wood.thickness == first_piece.wood.thickness
    and (open_sheet or piece.parent_id is not none)
}

proof fn sound_offcut_has_room(piece: Piece, first_piece: Piece, patches: Patches) {
  claim if would_do(piece, first_piece, patches) {
    fits_at(piece, first_piece, patches, piece.rect.x, piece.rect.y)
  }

  prove every flaw in patches.get(piece.sheet_id) else [] {
    piece.rect.overlaps(flaw) == piece.has_wood_in(flaw)
  }
}

// The wood at the place is all in the piece, and would be a sound panel of the right size and
// grain.
spec fn makes_the_panel(choice: Choice, first_piece: Piece, patches: Patches) -> Bool {
  made = Piece { ..choice.piece, rect: choice.place }
  choice.piece.rect.contains(choice.place)
    and made.is_sound(patches)
    and is_same_size(made, first_piece)
}

spec fn has_first_place(choice: Choice, first_piece: Piece, patches: Patches) -> Bool {
  every x: Mm, y: Mm {
    if fits_at(choice.piece, first_piece, patches, x, y) {
      choice.place.x < x or (choice.place.x == x and choice.place.y <= y)
    }
  }
}

// The lower this is, the sooner a piece is taken.
spec fn preference(piece: Piece, patches: Patches) -> (Int, Int, Int) {
  group = if piece.parent_id is none { 3 } else if piece.is_sound(patches) { 1 } else { 2 }
  (group, face(piece), piece.id.value)
}

fn consider(piece: Piece, first_piece: Piece, patches: Patches, open_sheet: Bool) -> Choice? {
  claim if result is some(choice) {
    choice.piece == piece
      and is_on_offer(piece, first_piece, open_sheet)
      and makes_the_panel(choice, first_piece, patches)
      and has_first_place(choice, first_piece, patches)
  }

  claim every x: Mm, y: Mm {
    if is_on_offer(piece, first_piece, open_sheet) and fits_at(piece, first_piece, patches, x, y) {
      result is not none
    }
  }

  if piece.status != :shelved or (piece.parent_id is none and not open_sheet) { return none }
  if piece.wood.finish != first_piece.wood.finish { return none }
  if piece.wood.thickness != first_piece.wood.thickness { return none }

  size = target(piece, first_piece)
  flaws = patches.get(piece.sheet_id) else []
  Choice { piece, place: try room.find(piece.rect, flaws, size.length, size.width) }
}

// In the order that they're drawn on.
type Group = sound_offcut | condemned_offcut | whole_sheet

fn group_of(piece: Piece, patches: Patches) -> Group {
  if piece.parent_id is none { return :whole_sheet }
  if piece.is_condemned(patches) { :condemned_offcut } else { :sound_offcut }
}

// Of these pieces that have room for the panel, the smallest in the first group that has any, or
// the oldest of those that tie. `patches` has to have all of their sheets' defects.
pub fn choose(shelf: [Piece], first_piece: Piece, patches: Patches, open_sheet: Bool) -> Choice? {
  claim if result is some(choice) {
    shelf.has(choice.piece)
      and is_on_offer(choice.piece, first_piece, open_sheet)
      and makes_the_panel(choice, first_piece, patches)
      and has_first_place(choice, first_piece, patches)
  }

  claim every other in shelf {
    every x: Mm, y: Mm {
      if is_on_offer(other, first_piece, open_sheet)
          and fits_at(other, first_piece, patches, x, y) {
        result is some(choice) and preference(choice.piece, patches) <= preference(other, patches)
      }
    }
  }

  // No flawed offcut or sheet is taken while there's an offcut that an unplanned remake could have.
  claim every other in shelf {
    if would_do(other, first_piece, patches) {
      result is some(choice) and would_do(choice.piece, first_piece, patches)
    }
  }

  // No sheet is opened without being asked for, or while an offcut has room.
  claim if result is some(choice) and choice.piece.parent_id is none {
    open_sheet and every other in shelf {
      every x: Mm, y: Mm {
        not (is_on_offer(other, first_piece, false) and fits_at(other, first_piece, patches, x, y))
      }
    }
  }

  prove every other in shelf {
    if would_do(other, first_piece, patches) {
      fits_at(other, first_piece, patches, other.rect.x, other.rect.y)
    }
  } by {
    sound_offcut_has_room(other, first_piece, patches)
  }

  shelf.filter_map(piece => consider(piece, first_piece, patches, open_sheet)).min_by(choice => {
    piece = choice.piece
    (Int(group_of(piece, patches)), area(blank_of(piece)), piece.id.value)
  })
}

// Which side of a cut stays reserved for a remake whose place was `place`.
pub fn choose_side(sides: [Piece], place: Rect, first_piece: Piece, patches: Patches) -> Choice? {
  claim if any side in sides { side.rect.contains(place) } {
    result is some(choice)
      and choice.place == place
      and sides.has(choice.piece)
      and choice.piece.rect.contains(place)
  } else {
    result == choose(sides, first_piece, patches, false)
  }

  if sides.first_where(side => side.rect.contains(place)) is some(holder) {
    return Choice { piece: holder, place }
  }

  choose(sides, first_piece, patches, false)
}

// ## Corrected sheets

// Whether a fitted piece is the wood and size that its panel should be.
pub fn is_like(fitted: Piece, first_piece: Piece) -> Bool {
  claim result
    == (fitted.wood.finish == first_piece.wood.finish
      and fitted.wood.thickness == first_piece.wood.thickness
      and is_same_size(fitted, first_piece))

  fitted.wood.finish == first_piece.wood.finish
    and fitted.wood.thickness == first_piece.wood.thickness
    and is_cut_to_size(fitted, first_piece)
}

// Whether a remake can go on with its piece, and its place if it has one, going by the wood that
// the piece and the panel are now said to be.
pub fn still_suits(piece: Piece, place: Rect?, first_piece: Piece) -> Bool {
  claim result
    == (piece.wood.finish == first_piece.wood.finish
      and piece.wood.thickness == first_piece.wood.thickness
      and match place {
        some(rect) => is_same_size(Piece { ..piece, rect }, first_piece)
        none => covers(piece, first_piece)
      })

  if piece.wood.finish != first_piece.wood.finish { return false }
  if piece.wood.thickness != first_piece.wood.thickness { return false }

  size = target(piece, first_piece)
  match place {
    some(rect) => rect.length == size.length and rect.width == size.width
    none => piece.rect.length >= size.length and piece.rect.width >= size.width
  }
}

// Nobody who follows a plan that was let stand is left with a piece that can't be fitted.
pub proof fn a_place_that_suits_can_be_fitted(piece: Piece, place: Rect, first_piece: Piece) {
  claim if still_suits(piece, place, first_piece) {
    is_cut_to_size(Piece { ..piece, rect: place }, first_piece)
  }
}

// A piece that passes both of a finish's checks is the panel's own wood and size, and so doesn't
// call for another remake.
pub proof fn only_a_like_piece_is_fitted(piece: Piece, place: Rect?, first_piece: Piece) {
  claim if still_suits(piece, place, first_piece) and is_cut_to_size(piece, first_piece) {
    is_like(piece, first_piece)
  }
}

// The piece as it would be once a sheet is corrected to this wood.
fn corrected(piece: Piece, sheet_id: Id<Sheets>, wood: Wood) -> Piece {
  claim result
    == Piece { ..piece, wood: if piece.sheet_id == sheet_id { wood } else { piece.wood } }

  if piece.sheet_id == sheet_id { Piece { ..piece, wood } } else { piece }
}

// Whether an open remake could go on just as its operator was told, if a sheet were corrected to
// this wood.
pub fn allows_correction(
  piece: Piece,
  place: Rect?,
  first_piece: Piece,
  sheet_id: Id<Sheets>,
  wood: Wood,
) -> Bool {
  spec piece_then = corrected(piece, sheet_id, wood)
  spec first_piece_then = corrected(first_piece, sheet_id, wood)
  spec is_turned = (piece.wood.grain == first_piece.wood.grain)
    != (piece_then.wood.grain == first_piece_then.wood.grain)
  claim result
    == (still_suits(piece_then, place, first_piece_then)
      and (not is_turned or first_piece.rect.length == first_piece.rect.width))

  // Whoever saws to the size that they were given before it ends with a piece that can be fitted.
  spec told = target(piece, first_piece)
  claim if result {
    is_like(Piece { ..piece_then, rect: geometry.whole(told.length, told.width) }, first_piece_then)
  }

  // A remake from its first piece's own sheet never keeps that sheet from being put right.
  claim if piece.sheet_id == first_piece.sheet_id and piece.wood == first_piece.wood {
    if still_suits(piece, place, first_piece) { result }
  }

  (new_piece, new_first_piece) =
    (corrected(piece, sheet_id, wood), corrected(first_piece, sheet_id, wood))
  still_suits(new_piece, place, new_first_piece)
    and target(new_piece, new_first_piece) == target(piece, first_piece)
}
