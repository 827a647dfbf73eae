import server/row_ids { Id }
import ./geometry { Extent }
import ./samples { first_piece, offcut }
import ./wood { Wood }

fn sheet(id: Int, length: Extent, width: Extent) -> Piece {
  Piece { ..offcut(id, length, width), parent_id: none }
}

// Each of these sheets has a knot at its marked corner, which takes 10 mm from a piece's length.
fn knots(sheet_ids: [Int]) -> Patches {
  var patches: Patches = Map()
  for id in sheet_ids { patches[Id(id)] = [geometry.whole(10, 10)] }
  patches
}

fn chosen(shelf: [Piece], patches: Patches = Map(), open_sheet: Bool = true) -> Int? {
  choose(shelf, first_piece(), patches, open_sheet).map(choice => choice.piece.id.value)
}

test "a plan takes a sound offcut, then a condemned one, then a sheet, however large each is" {
  shelf = [sheet(1, 600, 400), offcut(2, 610, 400), offcut(3, 2000, 900)]
  expect chosen(shelf, knots([2])) == 3
  expect chosen(shelf[..2], knots([2])) == 2
  expect chosen(shelf[..1], knots([2])) == 1
  expect chosen(shelf[..1], knots([2]), open_sheet: false) is none
  expect chosen([]) is none
}

test "within a group, a plan takes the smallest that has room, and the older of a tie" {
  shelf = [offcut(1, 609.999, 400), offcut(2, 601, 1200), offcut(3, 900, 400), offcut(4, 600, 600)]
  expect chosen(shelf, knots([1, 2, 3, 4])) == 3
  expect chosen(shelf.reversed(), knots([1, 2, 3, 4])) == 3

  // Sheets are one group, flawed or not.
  expect chosen([sheet(1, 611, 400), sheet(2, 610, 400)], knots([2])) == 2
}

test "a plan passes over other wood, a piece that isn't free, and one that only fits if turned" {
  good = offcut(1, 600, 400)
  bad = each(
    Piece { ..good, wood: Wood { ..good.wood, finish: "oak" } },
    Piece { ..good, wood: Wood { ..good.wood, thickness: 19 } },
    Piece { ..good, wood: Wood { ..good.wood, grain: :along_width } },
    Piece { ..good, status: :reserved },
    Piece { ..good, status: :cut_up },
    Piece { ..good, status: :fitted },
    Piece { ..good, status: :discarded },
  )
  expect chosen([bad]) is none
}

test "the side that holds the place is kept, and otherwise the sides are chosen between afresh" {
  near = offcut(1, 800, 400)
  far = Piece { ..near, id: Id(2), rect: Rect { x: 803, y: 0, length: 900, width: 400 } }
  missed = Rect { x: 200, y: 0, length: 600, width: 400 }
  expect choose_side([near, far], missed, first_piece(), knots([1]))
    == Choice { piece: near, place: missed }
  expect choose_side([near, far], Rect { ..missed, x: 200.001 }, first_piece(), knots([1]))
    == Choice { piece: far, place: Rect { ..missed, x: 803 } }
}
