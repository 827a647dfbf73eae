const board = Rect { x: 100, y: 50, length: 600, width: 400 }

test "the second side begins beyond the blade" {
  expect board.split(Cut { dimension: :length, first: 200, kerf: 3.175, second: 396.825 })
    == Sides {
      first: Rect { x: 100, y: 50, length: 200, width: 400 },
      second: Rect { x: 303.175, y: 50, length: 396.825, width: 400 },
    }

  expect board.split(Cut { dimension: :width, first: 97, kerf: 3, second: 300 }) == Sides {
    first: Rect { x: 100, y: 50, length: 600, width: 97 },
    second: Rect { x: 100, y: 150, length: 600, width: 300 },
  }
}

test "a trim leaves one piece" {
  expect board.split(Cut { dimension: :width, first: 0, kerf: 1, second: 399 })
    == Sides { first: none, second: Rect { x: 100, y: 51, length: 600, width: 399 } }
}

test "a cut is refused if it's out by a thousandth, or leaves only dust" {
  second: Distance = each(396.999, 397.001, 400)
  expect board.split(Cut { dimension: :length, first: 200, kerf: 3, second }) fails :does_not_add_up
  expect board.split(Cut {
    dimension: :width,
    first: 0,
    kerf: 400,
    second: 0,
  }) fails :leaves_nothing
}

test "touching isn't overlapping" {
  expect not board.overlaps(Rect { x: 700, y: 50, length: 10, width: 10 })
  expect not board.overlaps(Rect { x: 90, y: 40, length: 10, width: 10 })
  expect board.overlaps(Rect { x: 699.999, y: 449.999, length: 10, width: 10 })
}

test "a streak overlaps a piece that it crosses, though neither has a corner in the other" {
  expect board.overlaps(Rect { x: 0, y: 200, length: 2440, width: 1 })
}

test "a rectangle contains itself, and nothing that sticks out" {
  expect board.contains(board)
  for shifted in [
    Rect { ..board, x: 99.999 },
    Rect { ..board, x: 100.001 },
    Rect { ..board, y: 49.999 },
    Rect { ..board, y: 50.001 },
  ] {
    expect not board.contains(shifted)
  }
}
