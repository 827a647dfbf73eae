import ./samples { first_piece, offcut }

test "a fitted piece is like its panel if it's the same wood, and the same size along the grain" {
  good = offcut(1, 600, 400)
  expect is_like(good, first_piece()) and is_like(offcut(1, 400, 600, :along_width), first_piece())
  expect is_like(offcut(1, 500, 500, :along_width), offcut(99, 500, 500))

  bad = each(
    Piece { ..good, wood: Wood { ..good.wood, finish: "oak" } },
    Piece { ..good, wood: Wood { ..good.wood, thickness: 17.999 } },
    offcut(1, 600, 400, :along_width),
    offcut(1, 600.001, 400),
  )
  expect not is_like(bad, first_piece())
}

test "a reserved piece still suits if it's the panel's wood, and covers it with the grain in line" {
  good = offcut(1, 600, 400)
  expect still_suits(good, none, first_piece())
  expect still_suits(offcut(1, 600, 600, :along_width), none, first_piece())

  bad = each(
    Piece { ..good, wood: Wood { ..good.wood, finish: "oak" } },
    Piece { ..good, wood: Wood { ..good.wood, thickness: 17.999 } },
    offcut(1, 600, 599.999, :along_width),
    offcut(1, 399.999, 600, :along_width),
  )
  expect not still_suits(bad, none, first_piece())
}

test "a place no longer suits once the grain is turned, unless it's square" {
  (large, turned) = (offcut(1, 900, 900), offcut(1, 900, 900, :along_width))
  expect still_suits(large, geometry.whole(600, 400), first_piece())
  expect not still_suits(turned, geometry.whole(600, 400), first_piece())
  expect still_suits(turned, geometry.whole(400, 400), offcut(99, 400, 400))
}
