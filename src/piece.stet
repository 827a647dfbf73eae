// A piece of a sheet, and the rules about one. The whole sheet is a piece too, with no parent.
import json { Json }
import sql { Row }
import server/row_ids { Id }
import ./access { Pieces, Sheets }
import ./geometry { Mm, Rect }
import ./wood { Wood }

// A reserved piece is held for a remake, and a fitted one is a cabinet's panel.
pub type Status = shelved | reserved | fitted | cut_up | discarded
pub Status is Json
pub Status is Row

pub data Piece {
  id: Id<Pieces>,
  sheet_id: Id<Sheets>,
  parent_id: Id<Pieces>?,
  status: Status,
  rect: Rect,
  wood: Wood,
}

pub Piece is Json { writes_null = true }
pub Piece is Row
pub Piece is row_ids.Searchable { skip wood }  // That's from the row of sheet_id.

// Whether some of this piece's own wood is in the patch. What its ancestors held doesn't count.
pub spec fn Piece.has_wood_in(self, patch: Rect) -> Bool {
  any x: Mm, y: Mm { @rect.has_spot(x, y) and patch.has_spot(x, y) }
}

// Which of one sheet's pieces a bad patch on that sheet condemns.
pub fn under(pieces: [Piece], patch: Rect) -> List<Piece> {
  claim every piece in result { pieces.has(piece) and piece.has_wood_in(patch) }
  claim every piece in pieces {
    if piece.has_wood_in(patch) { result.has(piece) }
  }

  pieces.filter(piece => piece.rect.overlaps(patch))
}

// The bad patches on some sheets. A sheet that isn't listed has none.
pub type Patches = Map<Id<Sheets>, List<Rect>>

pub data Patch is Row { sheet_id: Id<Sheets>, rect: Rect }

pub fn by_sheet(found: [Patch]) -> Patches {
  // No patch is lost, made up or moved to another sheet.
  claim every patch: Patch { is_listed(result, patch) == found.has(patch) }

  var patches: Patches = Map()
  for patch in found { patches.get_or_insert(patch.sheet_id, []).push(patch.rect) }
  patches
}

spec fn is_listed(patches: Patches, patch: Patch) -> Bool {
  patches.get(patch.sheet_id) is some(on_sheet) and on_sheet.has(patch.rect)
}

pub spec fn Piece.is_sound(self, patches: Patches) -> Bool {
  on_sheet = patches.get(@sheet_id) else return true
  every patch in on_sheet { not @has_wood_in(patch) }
}

pub fn Piece.is_condemned(self, patches: Patches) -> Bool {
  claim result == not @is_sound(patches)

  on_sheet = patches.get(@sheet_id) else return false
  on_sheet.any(patch => @rect.overlaps(patch))
}
