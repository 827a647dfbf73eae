import ./wood { Grain }

// Each is on a sheet of its own, which has the same id.
fn offcut(id: Int, length: Extent, width: Extent, grain: Grain = :along_length) -> Piece {
  Piece {
    id: Id(id),
    sheet_id: Id(id),
    parent_id: Id(0),
    status: :shelved,
    rect: geometry.whole(length, width),
    wood: Wood { finish: "birch", thickness: 18, grain },
  }
}

// The panel's first piece is 600 along the grain by 400 across it.
fn first_piece() -> Piece { Piece { ..offcut(99, 600, 400), status: :fitted } }

// The id of the offcut for that panel.
fn picked(offcuts: [Piece], patches: Patches = Map()) -> Int? {
  pick(offcuts, first_piece(), patches).map(chosen => chosen.id.value)
}

test "the smallest by area is picked, and the older of a tie, in any order" {
  expect picked([]) is none
  expect picked([offcut(1, 601, 1200), offcut(2, 900, 400), offcut(3, 600, 600)]) == 2
  expect picked([offcut(3, 600, 600), offcut(2, 900, 400), offcut(1, 601, 1200)]) == 2
  expect picked([offcut(1, 599.999, 400), offcut(2, 600, 399.999), offcut(3, 600, 400)]) == 3
}

test "an offcut is turned to line up its grain, and never just to make it fit" {
  expect picked([offcut(1, 400, 600)]) is none
  expect picked([offcut(1, 600, 400, :along_width)]) is none
  expect picked([offcut(1, 400, 600, :along_width)]) == 1
}

test "an offcut of other wood, one that isn't free and a whole sheet are passed over" {
  good = offcut(1, 600, 400)
  bad = each(
    Piece { ..good, wood: Wood { ..good.wood, finish: "oak" } },
    Piece { ..good, wood: Wood { ..good.wood, thickness: 19 } },
    Piece { ..good, status: :reserved },
    Piece { ..good, status: :cut_up },
    Piece { ..good, status: :fitted },
    Piece { ..good, status: :discarded },
    Piece { ..good, parent_id: none },
  )
  expect picked([bad, offcut(2, 900, 900)]) == 2
}

test "an offcut is passed over for a defect in it, but not for one beside it" {
  var patches: Patches = Map()
  patches[Id(1)] = [Rect { x: 599, y: 0, length: 5, width: 5 }]
  patches[Id(2)] = [Rect { x: 700, y: 0, length: 5, width: 5 }]
  expect picked([offcut(1, 600, 400), offcut(2, 700, 400), offcut(3, 800, 400)], patches) == 2
}

// ## Planned remakes

fn sheet(id: Int, length: Extent, width: Extent) -> Piece {
  Piece { ..offcut(id, length, width), parent_id: none }
}

// Each of these sheets has a knot at its marked corner, which takes 10 mm from a piece's length.
fn knots(sheet_ids: [Int]) -> Patches {
  var patches: Patches = Map()
  for id in sheet_ids { patches[Id(id)] = [geometry.whole(10, 10)] }
  patches
}

fn chosen(shelf: [Piece], patches: Patches = Map(), open_sheet: Bool = true) -> Int? {
  choose(shelf, first_piece(), patches, open_sheet).map(choice => choice.piece.id.value)
}

test "a plan takes a sound offcut, then a condemned one, then a sheet, however large each is" {
  shelf = [sheet(1, 600, 400), offcut(2, 610, 400), offcut(3, 2000, 900)]
  expect chosen(shelf, knots([2])) == 3
  expect chosen(shelf[..2], knots([2])) == 2
  expect chosen(shelf[..1], knots([2])) == 1
  expect chosen(shelf[..1], knots([2]), open_sheet: false) is none
  expect chosen([]) is none
}

test "within a group, a plan takes the smallest that has room, and the older of a tie" {
  shelf = [offcut(1, 609.999, 400), offcut(2, 601, 1200), offcut(3, 900, 400), offcut(4, 600, 600)]
  expect chosen(shelf, knots([1, 2, 3, 4])) == 3
  expect chosen(shelf.reversed(), knots([1, 2, 3, 4])) == 3

  // Sheets are one group, flawed or not.
  expect chosen([sheet(1, 611, 400), sheet(2, 610, 400)], knots([2])) == 2
}

test "a plan passes over other wood, a piece that isn't free, and one that only fits if turned" {
  good = offcut(1, 600, 400)
  bad = each(
    Piece { ..good, wood: Wood { ..good.wood, finish: "oak" } },
    Piece { ..good, wood: Wood { ..good.wood, thickness: 19 } },
    Piece { ..good, wood: Wood { ..good.wood, grain: :along_width } },
    Piece { ..good, status: :reserved },
    Piece { ..good, status: :cut_up },
    Piece { ..good, status: :fitted },
    Piece { ..good, status: :discarded },
  )
  expect chosen([bad]) is none
}

test "the side that holds the place is kept, and otherwise the sides are chosen between afresh" {
  near = offcut(1, 800, 400)
  far = Piece { ..near, id: Id(2), rect: Rect { x: 803, y: 0, length: 900, width: 400 } }
  missed = Rect { x: 200, y: 0, length: 600, width: 400 }
  expect choose_side([near, far], missed, first_piece(), knots([1]))
    == Choice { piece: near, place: missed }
  expect choose_side([near, far], Rect { ..missed, x: 200.001 }, first_piece(), knots([1]))
    == Choice { piece: far, place: Rect { ..missed, x: 803 } }
}

// ## Corrected sheets

test "a fitted piece is like its panel if it's the same wood, and the same size along the grain" {
  good = offcut(1, 600, 400)
  expect is_like(good, first_piece()) and is_like(offcut(1, 400, 600, :along_width), first_piece())
  expect is_like(offcut(1, 500, 500, :along_width), offcut(99, 500, 500))

  bad = each(
    Piece { ..good, wood: Wood { ..good.wood, finish: "oak" } },
    Piece { ..good, wood: Wood { ..good.wood, thickness: 17.999 } },
    offcut(1, 600, 400, :along_width),
    offcut(1, 600.001, 400),
  )
  expect not is_like(bad, first_piece())
}

test "a reserved piece still suits if it's the panel's wood, and covers it with the grain in line" {
  good = offcut(1, 600, 400)
  expect still_suits(good, none, first_piece())
  expect still_suits(offcut(1, 600, 600, :along_width), none, first_piece())

  bad = each(
    Piece { ..good, wood: Wood { ..good.wood, finish: "oak" } },
    Piece { ..good, wood: Wood { ..good.wood, thickness: 17.999 } },
    offcut(1, 600, 599.999, :along_width),
    offcut(1, 399.999, 600, :along_width),
  )
  expect not still_suits(bad, none, first_piece())
}

test "a place no longer suits once the grain is turned, unless it's square" {
  (large, turned) = (offcut(1, 900, 900), offcut(1, 900, 900, :along_width))
  expect still_suits(large, geometry.whole(600, 400), first_piece())
  expect not still_suits(turned, geometry.whole(600, 400), first_piece())
  expect still_suits(turned, geometry.whole(400, 400), offcut(99, 400, 400))
}
