// Operators record each cut, which uses up one piece and makes its children.
import error
import json { Json }
import server/db { Tx }
import server/http { Created }
import server/row_ids { Id }
import server/verbs { Verbs }
import ./access { Bearer, Pieces, Worker }
import ./geometry { Cut, Rect, Sides }
import ./piece { Piece }
import ./pieces { Inspected }

pub fn add_routes(edit router: http.Router<Bearer>) {
  router.change("POST /pieces/:id/cut", record_cut)
}

pub data Children { first: Inspected?, second: Inspected? }
pub Children is Json { writes_null = true }

fn record_cut(caller: Worker, edit tx: Tx, id: Id<Pieces>, cut: Cut) -> Created<Children> {
  Created(cut_shelved(edit tx, caller, id, cut))
}

pub fn cut_shelved(edit tx: Tx, by: Worker, id: Id<Pieces>, cut: Cut) -> Children {
  parent = pieces.get(edit tx, id)
  pieces.check_shelved(parent)
  (first, second) = cut_up(edit tx, by, parent, cut)
  Children { first: inspect_side(edit tx, first), second: inspect_side(edit tx, second) }
}

// A trim leaves only one side.
pub fn inspect_side(edit tx: Tx, side: Piece?) -> Inspected? { pieces.inspect(edit tx, try side) }

// Saves a cut of a piece that the caller has the right to use, and shelves its two sides.
pub fn cut_up(edit tx: Tx, by: Worker, parent: Piece, cut: Cut) -> (Piece?, Piece?) {
  sides = split(parent.rect, cut)
  pieces.set_status(edit tx, parent.id, :cut_up)
  tx.execute("""
    insert into {access.cuts()} (piece_id, dimension, first, kerf, second, cut_by)
    values ({parent.id}, {cut.dimension}, {cut.first}, {cut.kerf}, {cut.second},
      {by.account_id})
    """)

  first = add_child(edit tx, parent, sides.first)
  second = add_child(edit tx, parent, sides.second)
  (first, second)
}

fn split(rect: Rect, cut: Cut) -> Sides {
  rect.split(cut) catch why {
    total = cut.first + cut.kerf + cut.second
    fail match why {
      :does_not_add_up => error.new(
        422,
        "The two sides and the blade come to {total} mm, but the piece's {cut.dimension} is {rect.extent(cut.dimension)} mm.",
        code: "does_not_add_up",
      )
      :leaves_nothing => error.new(422, "A cut has to leave a piece.", code: "leaves_nothing")
    }
  }
}

fn add_child(edit tx: Tx, parent: Piece, side: Rect?) -> Piece? {
  id = pieces.add(edit tx, parent.sheet_id, parent.id, try side)
  pieces.get(edit tx, id)
}
