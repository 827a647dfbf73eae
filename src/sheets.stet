// The sheets that come into the shop.
import error
import json { Json }
import sql { Row }
import server/db { Tx }
import server/http { Created, SignedIn }
import server/row_ids { Id }
import server/verbs { Verbs }
import ./access { Sheets }
import ./api { Name }
import ./geometry { Extent }
import ./wood { Grain }

pub fn add_routes(edit router: http.Router<Text>) { router.change("POST /sheets", add_sheet) }

pub data Sheet is Json, Row {
  id: Id<Sheets>,
  label: Text,
  finish: Text,
  thickness: Extent,
  grain: Grain,
  length: Extent,
  width: Extent,
}

data NewSheet is Json {
  label: Name,
  finish: Name,
  thickness: Extent,
  grain: Grain,
  length: Extent,
  width: Extent,
}

fn add_sheet(_: SignedIn<Text>, edit tx: Tx, new: NewSheet) -> Created<Sheet> {
  finish = wood.finish_key(new.finish)
  sheet = tx.execute_one<Sheet>("""
    insert into {access.sheets()} (label, finish, thickness, grain, length, width)
    values ({new.label}, {finish}, {new.thickness}, {new.grain}, {new.length}, {new.width})
    on conflict (label) do nothing returning *
    """)
    else fail error.conflict("Another sheet has that label.", code: "label_taken")

  Created(sheet)
}
