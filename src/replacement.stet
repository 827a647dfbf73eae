// Picking the sound offcut that an unplanned remake reserves. It has to match the panel's first
// piece, since a later one may have turned out to be the wrong wood.
import ./piece { Patches, Piece }
import ./sizing { area, blank_of, covers, face }

pub spec fn would_do(offcut: Piece, first_piece: Piece, patches: Patches) -> Bool {
  offcut.status == :shelved
    and offcut.parent_id is not none
    and offcut.wood.finish == first_piece.wood.finish
    and offcut.wood.thickness == first_piece.wood.thickness
    and covers(offcut, first_piece)
    and offcut.is_sound(patches)
}

fn can_replace(offcut: Piece, first_piece: Piece, patches: Patches) -> Bool {
  claim result == would_do(offcut, first_piece, patches)

  if offcut.status != :shelved or offcut.parent_id is none { return false }
  if not offcut.wood.is_same_stock(first_piece.wood) { return false }

  (has, needs) = (blank_of(offcut), blank_of(first_piece))
  has.along_grain >= needs.along_grain
    and has.across_grain >= needs.across_grain
    and not offcut.is_condemned(patches)
}

// The smallest of these pieces that the panel can be remade from, or the oldest of those that tie.
// `patches` has to have all of their sheets' defects.
pub fn pick(offcuts: [Piece], first_piece: Piece, patches: Patches) -> Piece? {
  claim (result is none) == every offcut in offcuts { not would_do(offcut, first_piece, patches) }
  claim if result is some(chosen) {
    offcuts.has(chosen) and would_do(chosen, first_piece, patches)
  }

  claim if result is some(chosen) {
    every other in offcuts {
      if would_do(other, first_piece, patches) { face(chosen) <= face(other) }
    }
  }

  // Ids are given out in order, so the lower is the older.
  claim if result is some(chosen) {
    every other in offcuts {
      if would_do(other, first_piece, patches) and face(other) == face(chosen) {
        chosen.id.value <= other.id.value
      }
    }
  }

  // Nobody is sent for wood that's gone or promised, for too little, or for the panel's first
  // piece if that's condemned.
  claim if result is some(chosen) {
    chosen.status is not :cut_up | :reserved | :fitted | :discarded
      and face(chosen) >= face(first_piece)
      and (first_piece.is_sound(patches) or chosen != first_piece)
  }

  offcuts
    .filter(offcut => can_replace(offcut, first_piece, patches))
    .min_by(offcut => (area(blank_of(offcut)), offcut.id.value))
}
