// Sizes and rectangles on a sheet. Everything is measured from the sheet's marked corner, with x
// along its length and y along its width. A piece keeps those directions, whichever side is now
// longer.
import json { Json }
import sql { Row }

// Millimeters, exact to three places, so that a 1/8 inch blade is 3.175.
pub type Mm = Decimal(3)

// 100 meters is beyond any sheet, and keeps an area within an Int.
pub const max_extent: Mm = 100_000

pub type Extent = Mm where 0 < it <= max_extent
pub type Distance = Mm where 0 <= it <= max_extent

pub data Rect { x: Distance, y: Distance, length: Extent, width: Extent }
  where x + length <= max_extent and y + width <= max_extent

pub Rect is Json
pub Rect is Row

pub fn whole(length: Extent, width: Extent) -> Rect { Rect { x: 0, y: 0, length, width } }

// A spot is the square, 0.001 mm on a side, whose near corner is at (x, y). Claims speak of spots
// so that they don't just repeat the comparisons in the code.
pub spec fn Rect.has_spot(self, x: Mm, y: Mm) -> Bool {
  @x <= x < @x + @length and @y <= y < @y + @width
}

// Rectangles that only touch, along an edge or at a corner, don't overlap.
pub fn Rect.overlaps(self, other: Rect) -> Bool {
  claim result == any x: Mm, y: Mm { @has_spot(x, y) and other.has_spot(x, y) }

  x = max(@x, other.x)
  y = max(@y, other.y)
  is_shared =
    x < min(@x + @length, other.x + other.length) and y < min(@y + @width, other.y + other.width)
  prove is_shared == (@has_spot(x, y) and other.has_spot(x, y))
  is_shared
}

pub fn Rect.contains(self, inner: Rect) -> Bool {
  claim result == every x: Mm, y: Mm {
    if inner.has_spot(x, y) { @has_spot(x, y) }
  }

  // If `inner` sticks out, then so does its nearest spot or its farthest.
  prove inner.has_spot(inner.x, inner.y)
  prove inner.has_spot(inner.x + inner.length - 0.001, inner.y + inner.width - 0.001)

  @x <= inner.x
    and inner.x + inner.length <= @x + @length
    and @y <= inner.y
    and inner.y + inner.width <= @y + @width
}

// ## Cuts

pub type Dimension = length | width
pub Dimension is Json
pub Dimension is Row

// A straight cut through a whole piece, which divides one dimension into three. `first` is the side
// nearer the marked corner, and `kerf` is the blade's width. A side is 0 if the cut only trimmed.
pub data Cut { dimension: Dimension, first: Distance, kerf: Extent, second: Distance }
pub Cut is Json
pub Cut is Row

pub data Sides { first: Rect?, second: Rect? }

pub type BadCut = does_not_add_up | leaves_nothing

pub fn Rect.extent(self, dimension: Dimension) -> Extent {
  match dimension {
    :length => @length
    :width => @width
  }
}

// The part of this rectangle that begins at `start` in one dimension, and is whole in the other.
fn Rect.strip(self, dimension: Dimension, start: Mm, size: Distance) -> Rect? {
  require 0 <= start <= @extent(dimension) - size

  if size == 0 { return none }
  match dimension {
    :length => Rect { ..self, x: @x + start, length: size }
    :width => Rect { ..self, y: @y + start, width: size }
  }
}

spec fn side_has_spot(side: Rect?, x: Mm, y: Mm) -> Bool {
  side is some(rect) and rect.has_spot(x, y)
}

spec fn side_extent(side: Rect?, dimension: Dimension) -> Mm {
  rect = side else return 0
  if dimension == :length { rect.length } else { rect.width }
}

// Where the two sides of a cut lay in the sheet.
pub fn Rect.split(self, cut: Cut) -> Sides {
  claim never panics

  spec whole = if cut.dimension == :length { @length } else { @width }
  claim succeeds == (cut.first + cut.kerf + cut.second == whole and cut.kerf < whole)
  claim if succeeds {
    side_extent(result.first, cut.dimension) + cut.kerf + side_extent(result.second, cut.dimension)
      == whole
  }

  // Each side has exactly the wood that lay on its side of the blade.
  claim if succeeds {
    every x: Mm, y: Mm {
      depth = if cut.dimension == :length { x - @x } else { y - @y }
      side_has_spot(result.first, x, y) == (@has_spot(x, y) and depth < cut.first)
        and side_has_spot(result.second, x, y)
          == (@has_spot(x, y) and depth >= cut.first + cut.kerf)
    }
  }

  // No wood is in both.
  claim if succeeds and result.first is some(first) and result.second is some(second) {
    not first.overlaps(second)
  }

  if cut.first + cut.kerf + cut.second != @extent(cut.dimension) { fail BadCut.does_not_add_up }
  if cut.first == 0 and cut.second == 0 { fail BadCut.leaves_nothing }
  Sides {
    first: @strip(cut.dimension, 0, cut.first),
    second: @strip(cut.dimension, cut.first + cut.kerf, cut.second),
  }
}
