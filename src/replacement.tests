import server/row_ids { Id }
import ./geometry { Rect }
import ./samples { first_piece, offcut }
import ./wood { Wood }

// The id of the offcut for that panel.
fn picked(offcuts: [Piece], patches: Patches = Map()) -> Int? {
  pick(offcuts, first_piece(), patches).map(chosen => chosen.id.value)
}

test "the smallest by area is picked, and the older of a tie, in any order" {
  expect picked([]) is none
  expect picked([offcut(1, 601, 1200), offcut(2, 900, 400), offcut(3, 600, 600)]) == 2
  expect picked([offcut(3, 600, 600), offcut(2, 900, 400), offcut(1, 601, 1200)]) == 2
  expect picked([offcut(1, 599.999, 400), offcut(2, 600, 399.999), offcut(3, 600, 400)]) == 3
}

test "an offcut is turned to line up its grain, and never just to make it fit" {
  expect picked([offcut(1, 400, 600)]) is none
  expect picked([offcut(1, 600, 400, :along_width)]) is none
  expect picked([offcut(1, 400, 600, :along_width)]) == 1
}

test "an offcut of other wood, one that isn't free and a whole sheet are passed over" {
  good = offcut(1, 600, 400)
  bad = each(
    Piece { ..good, wood: Wood { ..good.wood, finish: "oak" } },
    Piece { ..good, wood: Wood { ..good.wood, thickness: 19 } },
    Piece { ..good, status: :reserved },
    Piece { ..good, status: :cut_up },
    Piece { ..good, status: :fitted },
    Piece { ..good, status: :discarded },
    Piece { ..good, parent_id: none },
  )
  expect picked([bad, offcut(2, 900, 900)]) == 2
}

test "an offcut is passed over for a defect in it, but not for one beside it" {
  var patches: Patches = Map()
  patches[Id(1)] = [Rect { x: 599, y: 0, length: 5, width: 5 }]
  patches[Id(2)] = [Rect { x: 700, y: 0, length: 5, width: 5 }]
  expect picked([offcut(1, 600, 400), offcut(2, 700, 400), offcut(3, 800, 400)], patches) == 2
}
