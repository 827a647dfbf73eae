// Choosing the offcut that a panel is remade from. Here `panel` is always the piece that it was
// first recorded with, since a later one may have turned out to be the wrong wood.
import json { Json }
import server/row_ids { Id }
import ./access { Sheets }
import ./geometry { Extent, Mm, Rect }
import ./piece { Patches, Piece }
import ./room
import ./wood { Wood }

// A piece's size as seen with its grain running one fixed way, however it lay in its sheet.
data Blank { along_grain: Extent, across_grain: Extent }

fn blank_of(piece: Piece) -> Blank {
  match piece.wood.grain {
    :along_length => Blank { along_grain: piece.rect.length, across_grain: piece.rect.width }
    :along_width => Blank { along_grain: piece.rect.width, across_grain: piece.rect.length }
  }
}

// In millionths of a square millimeter.
fn area(blank: Blank) -> Int { blank.along_grain.units * blank.across_grain.units }

spec fn face(piece: Piece) -> Int { piece.rect.length.units * piece.rect.width.units }

// Lay the panel on the offcut with their grains in line, which takes a quarter turn if their sheets
// differ. The offcut has to cover it.
spec fn covers(offcut: Piece, panel: Piece) -> Bool {
  if offcut.wood.grain == panel.wood.grain {
    offcut.rect.length >= panel.rect.length and offcut.rect.width >= panel.rect.width
  } else {
    offcut.rect.width >= panel.rect.length and offcut.rect.length >= panel.rect.width
  }
}

spec fn is_same_size(offcut: Piece, panel: Piece) -> Bool {
  covers(offcut, panel) and covers(panel, offcut)
}

spec fn would_do(offcut: Piece, panel: Piece, patches: Patches) -> Bool {
  offcut.status == :shelved
    and offcut.parent_id is not none
    and offcut.wood.finish == panel.wood.finish
    and offcut.wood.thickness == panel.wood.thickness
    and covers(offcut, panel)
    and offcut.is_sound(patches)
}

fn can_replace(offcut: Piece, panel: Piece, patches: Patches) -> Bool {
  claim result == would_do(offcut, panel, patches)

  if offcut.status != :shelved or offcut.parent_id is none { return false }
  if offcut.wood.finish != panel.wood.finish { return false }
  if offcut.wood.thickness != panel.wood.thickness { return false }

  (has, needs) = (blank_of(offcut), blank_of(panel))
  has.along_grain >= needs.along_grain
    and has.across_grain >= needs.across_grain
    and not offcut.is_condemned(patches)
}

// The smallest of these pieces that the panel can be remade from, or the oldest of those that tie.
// `patches` has to have all of their sheets' defects.
pub fn pick(offcuts: [Piece], panel: Piece, patches: Patches) -> Piece? {
  claim (result is none) == every offcut in offcuts { not would_do(offcut, panel, patches) }
  claim if result is some(chosen) { offcuts.has(chosen) and would_do(chosen, panel, patches) }
  claim if result is some(chosen) {
    every other in offcuts {
      if would_do(other, panel, patches) { face(chosen) <= face(other) }
    }
  }

  // Ids are given out in order, so the lower is the older.
  claim if result is some(chosen) {
    every other in offcuts {
      if would_do(other, panel, patches) and face(other) == face(chosen) {
        chosen.id.value <= other.id.value
      }
    }
  }

  // Nobody is sent for wood that's gone or promised, for too little, or for the bad panel itself.
  claim if result is some(chosen) {
    chosen.status is not :cut_up | :reserved | :fitted | :discarded
      and face(chosen) >= face(panel)
      and (panel.is_sound(patches) or chosen != panel)
  }

  offcuts
    .filter(offcut => can_replace(offcut, panel, patches))
    .min_by(offcut => (area(blank_of(offcut)), offcut.id.value))
}

// The size to saw an offcut down to, in the directions of the offcut's own sheet.
pub data Target is Json { length: Extent, width: Extent }

pub fn target(offcut: Piece, panel: Piece) -> Target {
  // A piece of that size is the same as the panel, and its grain runs the same way.
  claim is_same_size(Piece { ..offcut, rect: geometry.whole(result.length, result.width) }, panel)
  claim covers(offcut, panel)
    == (result.length <= offcut.rect.length and result.width <= offcut.rect.width)

  needs = blank_of(panel)
  match offcut.wood.grain {
    :along_length => Target { length: needs.along_grain, width: needs.across_grain }
    :along_width => Target { length: needs.across_grain, width: needs.along_grain }
  }
}

pub fn is_cut_to_size(offcut: Piece, panel: Piece) -> Bool {
  claim result == is_same_size(offcut, panel)

  blank_of(offcut) == blank_of(panel)
}

// ## Planned remakes, which can work around a piece's flaws

// A piece, and where in it the panel is to lie.
pub data Choice { piece: Piece, place: Rect }

// Whether the panel could lie at (x, y) in the piece, with their grains in line, clear of any
// patch.
spec fn fits_at(piece: Piece, panel: Piece, patches: Patches, x: Mm, y: Mm) -> Bool {
  flaws = patches.get(piece.sheet_id) else []
  if piece.wood.grain == panel.wood.grain {
    room.is_clear(piece.rect, flaws, x, y, panel.rect.length, panel.rect.width)
  } else {
    room.is_clear(piece.rect, flaws, x, y, panel.rect.width, panel.rect.length)
  }
}

spec fn is_on_offer(piece: Piece, panel: Piece, open_sheet: Bool) -> Bool {
  piece.status == :shelved
    and piece.wood.finish == panel.wood.finish
    and piece.wood.thickness == panel.wood.thickness
    and (open_sheet or piece.parent_id is not none)
}

proof fn sound_offcut_has_room(piece: Piece, panel: Piece, patches: Patches) {
  claim if would_do(piece, panel, patches) {
    fits_at(piece, panel, patches, piece.rect.x, piece.rect.y)
  }

  prove every flaw in patches.get(piece.sheet_id) else [] {
    piece.rect.overlaps(flaw) == piece.has_wood_in(flaw)
  }
}

// The wood at the place is all in the piece, and would be a sound panel of the right size and
// grain.
spec fn makes_the_panel(choice: Choice, panel: Piece, patches: Patches) -> Bool {
  made = Piece { ..choice.piece, rect: choice.place }
  choice.piece.rect.contains(choice.place) and made.is_sound(patches) and is_same_size(made, panel)
}

spec fn has_first_place(choice: Choice, panel: Piece, patches: Patches) -> Bool {
  every x: Mm, y: Mm {
    if fits_at(choice.piece, panel, patches, x, y) {
      choice.place.x < x or (choice.place.x == x and choice.place.y <= y)
    }
  }
}

// The lower this is, the sooner a piece is taken.
spec fn preference(piece: Piece, patches: Patches) -> (Int, Int, Int) {
  group = if piece.parent_id is none { 3 } else if piece.is_sound(patches) { 1 } else { 2 }
  (group, face(piece), piece.id.value)
}

fn consider(piece: Piece, panel: Piece, patches: Patches, open_sheet: Bool) -> Choice? {
  claim if result is some(choice) {
    choice.piece == piece
      and is_on_offer(piece, panel, open_sheet)
      and makes_the_panel(choice, panel, patches)
      and has_first_place(choice, panel, patches)
  }

  claim every x: Mm, y: Mm {
    if is_on_offer(piece, panel, open_sheet) and fits_at(piece, panel, patches, x, y) {
      result is not none
    }
  }

  if piece.status != :shelved or (piece.parent_id is none and not open_sheet) { return none }
  if piece.wood.finish != panel.wood.finish { return none }
  if piece.wood.thickness != panel.wood.thickness { return none }

  size = target(piece, panel)
  flaws = patches.get(piece.sheet_id) else []
  Choice { piece, place: try room.find(piece.rect, flaws, size.length, size.width) }
}

// In the order that they're drawn on.
type Group = sound_offcut | condemned_offcut | whole_sheet

fn group_of(piece: Piece, patches: Patches) -> Group {
  if piece.parent_id is none { return :whole_sheet }
  if piece.is_condemned(patches) { :condemned_offcut } else { :sound_offcut }
}

// Of these pieces that have room for the panel, the smallest in the first group that has any, or
// the oldest of those that tie. `patches` has to have all of their sheets' defects.
pub fn choose(shelf: [Piece], panel: Piece, patches: Patches, open_sheet: Bool) -> Choice? {
  claim if result is some(choice) {
    shelf.has(choice.piece)
      and is_on_offer(choice.piece, panel, open_sheet)
      and makes_the_panel(choice, panel, patches)
      and has_first_place(choice, panel, patches)
  }

  claim every other in shelf {
    every x: Mm, y: Mm {
      if is_on_offer(other, panel, open_sheet) and fits_at(other, panel, patches, x, y) {
        result is some(choice) and preference(choice.piece, patches) <= preference(other, patches)
      }
    }
  }

  // No flawed offcut or sheet is taken while there's an offcut that an unplanned remake could have.
  claim every other in shelf {
    if would_do(other, panel, patches) {
      result is some(choice) and would_do(choice.piece, panel, patches)
    }
  }

  // No sheet is opened without being asked for, or while an offcut has room.
  claim if result is some(choice) and choice.piece.parent_id is none {
    open_sheet and every other in shelf {
      every x: Mm, y: Mm {
        not (is_on_offer(other, panel, false) and fits_at(other, panel, patches, x, y))
      }
    }
  }

  prove every other in shelf {
    if would_do(other, panel, patches) {
      fits_at(other, panel, patches, other.rect.x, other.rect.y)
    }
  } by {
    sound_offcut_has_room(other, panel, patches)
  }

  shelf.filter_map(piece => consider(piece, panel, patches, open_sheet)).min_by(choice => {
    piece = choice.piece
    (Int(group_of(piece, patches)), area(blank_of(piece)), piece.id.value)
  })
}

// Which side of a cut stays reserved for a remake whose place was `place`.
pub fn choose_side(sides: [Piece], place: Rect, panel: Piece, patches: Patches) -> Choice? {
  claim if any side in sides { side.rect.contains(place) } {
    result is some(choice)
      and choice.place == place
      and sides.has(choice.piece)
      and choice.piece.rect.contains(place)
  } else {
    result == choose(sides, panel, patches, false)
  }

  if sides.first_where(side => side.rect.contains(place)) is some(holder) {
    return Choice { piece: holder, place }
  }

  choose(sides, panel, patches, false)
}

// ## Corrected sheets

// Whether a fitted piece is the wood and size that its panel should be.
pub fn is_like(fitted: Piece, panel: Piece) -> Bool {
  claim result
    == (fitted.wood.finish == panel.wood.finish
      and fitted.wood.thickness == panel.wood.thickness
      and is_same_size(fitted, panel))

  fitted.wood.finish == panel.wood.finish
    and fitted.wood.thickness == panel.wood.thickness
    and is_cut_to_size(fitted, panel)
}

// Whether a remake can go on with its piece, and its place if it has one, going by the wood that
// the piece and the panel are now said to be.
pub fn still_suits(piece: Piece, place: Rect?, panel: Piece) -> Bool {
  claim result
    == (piece.wood.finish == panel.wood.finish
      and piece.wood.thickness == panel.wood.thickness
      and match place {
        some(rect) => is_same_size(Piece { ..piece, rect }, panel)
        none => covers(piece, panel)
      })

  if piece.wood.finish != panel.wood.finish { return false }
  if piece.wood.thickness != panel.wood.thickness { return false }

  size = target(piece, panel)
  match place {
    some(rect) => rect.length == size.length and rect.width == size.width
    none => piece.rect.length >= size.length and piece.rect.width >= size.width
  }
}

// Nobody who follows a plan that was let stand is left with a piece that can't be fitted.
pub proof fn a_place_that_suits_can_be_fitted(piece: Piece, place: Rect, panel: Piece) {
  claim if still_suits(piece, place, panel) {
    is_cut_to_size(Piece { ..piece, rect: place }, panel)
  }
}

// A piece that passes both of a finish's checks is the panel's own wood and size, and so doesn't
// call for another remake.
pub proof fn only_a_like_piece_is_fitted(piece: Piece, place: Rect?, panel: Piece) {
  claim if still_suits(piece, place, panel) and is_cut_to_size(piece, panel) {
    is_like(piece, panel)
  }
}

// The piece as it would be once a sheet is corrected to this wood.
fn corrected(piece: Piece, sheet_id: Id<Sheets>, wood: Wood) -> Piece {
  claim result
    == Piece { ..piece, wood: if piece.sheet_id == sheet_id { wood } else { piece.wood } }

  if piece.sheet_id == sheet_id { Piece { ..piece, wood } } else { piece }
}

// Whether an open remake could go on just as its operator was told, if a sheet were corrected to
// this wood.
pub fn allows_correction(
  piece: Piece,
  place: Rect?,
  panel: Piece,
  sheet_id: Id<Sheets>,
  wood: Wood,
) -> Bool {
  spec piece_then = corrected(piece, sheet_id, wood)
  spec panel_then = corrected(panel, sheet_id, wood)
  spec is_turned =
    (piece.wood.grain == panel.wood.grain) != (piece_then.wood.grain == panel_then.wood.grain)
  claim result
    == (still_suits(piece_then, place, panel_then)
      and (not is_turned or panel.rect.length == panel.rect.width))

  // Whoever saws to the size that they were given before it ends with a piece that can be fitted.
  spec told = target(piece, panel)
  claim if result {
    is_like(Piece { ..piece_then, rect: geometry.whole(told.length, told.width) }, panel_then)
  }

  // A remake from the panel's own sheet never keeps that sheet from being put right.
  claim if piece.sheet_id == panel.sheet_id and piece.wood == panel.wood {
    if still_suits(piece, place, panel) { result }
  }

  (new_piece, new_panel) = (corrected(piece, sheet_id, wood), corrected(panel, sheet_id, wood))
  still_suits(new_piece, place, new_panel) and target(new_piece, new_panel) == target(piece, panel)
}
