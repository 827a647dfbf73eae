// What a sheet is made of, and so every piece that's cut from it.
import json { Json }
import sql { Row }
import unicode
import ./geometry { Extent }

pub type Grain = along_length | along_width
pub Grain is Json
pub Grain is Row

pub data Wood is Json, Row { finish: Text, thickness: Extent, grain: Grain }

// Whether one could stand in for the other. Their grains may differ, since a piece can be turned.
// Claims spell this out for themselves, so that a slip here fails their proofs.
pub fn Wood.is_same_stock(self, other: Wood) -> Bool {
  @finish == other.finish and @thickness == other.thickness
}

// "Birch " and "birch" are one finish, so that a slip in typing doesn't hide an offcut.
pub fn finish_key(typed: Str) -> Text { unicode.name_key(typed) }
