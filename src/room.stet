// Finding a clear rectangle of some size among a piece's flaws.
import ./geometry { Extent, Mm, Rect }

// Whether a rectangle of this size, with its near corner at (x, y), would overlap the flaw.
spec fn would_hit(flaw: Rect, x: Mm, y: Mm, length: Mm, width: Mm) -> Bool {
  flaw.x < x + length
    and x < flaw.x + flaw.length
    and flaw.y < y + width
    and y < flaw.y + flaw.width
}

// Whether it would lie within the board, and overlap none of the flaws.
pub spec fn is_clear(board: Rect, flaws: [Rect], x: Mm, y: Mm, length: Mm, width: Mm) -> Bool {
  board.x <= x <= board.x + board.length - length
    and board.y <= y <= board.y + board.width - width
    and every flaw in flaws { not would_hit(flaw, x, y, length, width) }
}

// The clear rectangle of this size that has the lowest x, and then the lowest y. Each x that's
// tried is past the end of another flaw, so n flaws take at most n + 1 passes.
pub fn find(board: Rect, flaws: [Rect], length: Extent, width: Extent) -> Rect? {
  claim never panics
  claim if result is some(place) {
    place.length == length
      and place.width == width
      and is_clear(board, flaws, place.x, place.y, length, width)
  }

  claim every x: Mm, y: Mm {
    if is_clear(board, flaws, x, y, length, width) {
      result is some(place) and (place.x < x or (place.x == x and place.y <= y))
    }
  }

  // No wood of the place is missing from the board, or lies in a flaw.
  claim if result is some(place) {
    board.contains(place) and every flaw in flaws { not place.overlaps(flaw) }
  }

  lowest_first = flaws.filter(flaw => flaw.overlaps(board)).sorted_by(flaw => flaw.y.units)
  board_end = board.x + board.length
  var x: Mm = board.x
  while x + length <= board_end {
    invariant board.x <= x

    // No place has been skipped, so the first that's found has the lowest x.
    invariant every a: Mm, b: Mm {
      if a < x { not is_clear(board, flaws, a, b, length, width) }
    }

    // Slide across the board, past each flaw that's in the way. Those same flaws are in the way at
    // every x until the first of them ends.
    var y: Mm = board.y, next_x: Mm = board_end
    for at, flaw in lowest_first {
      invariant every passed in lowest_first[..at] {
        passed.y < y + width and not would_hit(passed, x, y, length, width)
      }

      invariant every a: Mm, b: Mm {
        if x <= a < next_x and b < y { not is_clear(board, flaws, a, b, length, width) }
      }

      if flaw.y >= y + width { break }
      if flaw.x < x + length and x < flaw.x + flaw.length and y < flaw.y + flaw.width {
        y = flaw.y + flaw.width
        next_x = min(next_x, flaw.x + flaw.length)
      }
    }

    if y + width <= board.y + board.width { return Rect { x, y, length, width } }
    x = next_x
  }

  none
}
