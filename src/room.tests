import random

const board = Rect { x: 1000, y: 200, length: 1500, width: 500 }

// Where a panel of 600 by 400 goes, as in "1000,200".
fn corner(flaws: [Rect]) -> Text {
  place = find(board, flaws, 600, 400) else return "no room"
  [place.x, place.y].map(mm => mm.text().without_trailing_zeros()).join(",")
}

test "a place may touch a flaw, and flaws beside the board don't count" {
  expect corner([]) == "1000,200"
  expect corner([Rect { x: 1600, y: 200, length: 10, width: 10 }]) == "1000,200"
  expect corner([Rect { x: 1000, y: 600, length: 10, width: 10 }]) == "1000,200"
  expect corner([Rect { x: 0, y: 0, length: 1000, width: 900 }]) == "1000,200"
  expect corner([Rect { x: 0, y: 0, length: 1000.001, width: 900 }]) == "1000.001,200"
}

test "the lowest x comes before the lowest y" {
  expect corner([Rect { x: 1000, y: 200, length: 1, width: 100 }]) == "1000,300"
  expect corner([Rect { x: 1000, y: 200, length: 1, width: 100.001 }]) == "1001,200"
}

test "a gap between flaws is found if it's just large enough, in whatever order they come" {
  (near, far) = (
    Rect { x: 1000, y: 200, length: 1500, width: 50 },
    Rect { x: 1000, y: 650, length: 1500, width: 50 },
  )
  expect corner([near, far]) == "1000,250" and corner([far, near]) == "1000,250"
  expect corner([Rect { ..far, y: 649.999 }, near]) == "no room"
}

test "a board has room for its own size, and for nothing larger" {
  largest = geometry.whole(100_000, 100_000)
  expect find(largest, [], 100_000, 100_000) == largest
  expect find(largest, [largest], 0.001, 0.001) is none
  expect find(board, [], 1500.001, 500) is none
  expect find(board, [], 1500, 500.001) is none
}

fn tiny(x: Int, y: Int, length: Int, width: Int) -> Rect {
  Rect { x: Mm.units(x), y: Mm.units(y), length: Mm.units(length), width: Mm.units(width) }
}

test "the place is the first that trying every corner finds" (seed: Int) {
  var rng = random.new(seed)
  small = tiny(rng.below(4), rng.below(4), 1 + rng.below(16), 1 + rng.below(16))
  flaws = List.filled_by(rng.below(25), _ => {
    tiny(rng.below(20), rng.below(20), 1 + rng.below(5), 1 + rng.below(5))
  })

  (length, width) = (1 + rng.below(5), 1 + rng.below(5))
  first = List
    .filled_by(400, i => tiny(i / 20, i % 20, length, width))
    .first_where(place => small.contains(place) and not flaws.any(flaw => flaw.overlaps(place)))
  expect find(small, flaws, Mm.units(length), Mm.units(width)) == first
}
