const place = Rect { x: 150, y: 50, length: 600, width: 400 }

test "the width is cut before the length, and the marked corner's side before the far one" {
  expect Plan { kerf: 3.175, place }.cuts(Rect { x: 100, y: 10, length: 1000, width: 500 }) == [
    Cut { dimension: :width, first: 36.825, kerf: 3.175, second: 460 },
    Cut { dimension: :width, first: 400, kerf: 3.175, second: 56.825 },
    Cut { dimension: :length, first: 46.825, kerf: 3.175, second: 950 },
    Cut { dimension: :length, first: 600, kerf: 3.175, second: 346.825 },
  ]
}

test "a side with no wood is skipped, and one that's no wider than the blade is all kerf" {
  plan = Plan { kerf: 3, place }
  expect plan.cuts(place).is_empty()
  expect plan.cuts(Rect { x: 147, y: 50, length: 606.001, width: 400.001 }) == [
    Cut { dimension: :width, first: 400, kerf: 0.001, second: 0 },
    Cut { dimension: :length, first: 0, kerf: 3, second: 603.001 },
    Cut { dimension: :length, first: 600, kerf: 3, second: 0.001 },
  ]
}

test "making the cuts one after another leaves just the place" {
  piece = geometry.whole(each(750, 750.001, 100_000), each(450, 453, 100_000))
  plan = Plan { kerf: each(0.001, 3, 100_000), place }
  var left = piece
  for cut in plan.cuts(piece) {
    sides = left.split(cut)
    left =
      [sides.first, sides.second].filter_map(side => side).filter(side => side.contains(place))[0]
  }

  expect left == place
}
