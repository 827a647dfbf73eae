// Where a planned remake's panel lies in its piece, and the cuts that free it.
import sql { Row }
import ./geometry { Cut, Dimension, Distance, Extent, Mm, Rect }

// The cuts aren't stored, since they follow from this and the piece that's now reserved.
pub data Plan { kerf: Extent, place: Rect }

// A plan as a remake's row holds it, since a record of columns can't itself be optional. The
// database sees to it that all of these are null, or none are.
pub data PlanColumns is Row {
  kerf: Extent? = none,
  x: Distance? = none,
  y: Distance? = none,
  length: Extent? = none,
  width: Extent? = none,
}

pub fn PlanColumns.plan(self) -> Plan? {
  Plan {
    kerf: try @kerf,
    place: Rect { x: try @x, y: try @y, length: try @length, width: try @width },
  }
}

// The cuts that take a piece down to the place. Each is measured on the side of the one before that
// holds the place.
pub fn Plan.cuts(self, piece: Rect) -> List<Cut> {
  require piece.contains(@place)
  claim never panics

  @trims(:width, piece.width, @place.y - piece.y)
    + @trims(:length, piece.length, @place.x - piece.x)
}

// Takes off the wood on both sides of the place in one dimension, of which `near` is on the marked
// corner's side.
fn Plan.trims(self, dimension: Dimension, whole: Extent, near: Distance) -> List<Cut> {
  kept = @place.extent(dimension)
  far = whole - near - kept

  var cuts = List<Cut>()
  if near > 0 {
    kerf = min(@kerf, near)
    cuts.push(Cut { dimension, first: near - kerf, kerf, second: kept + far })
  }

  if far > 0 {
    kerf = min(@kerf, far)
    cuts.push(Cut { dimension, first: kept, kerf, second: far - kerf })
  }

  cuts
}

// The side of this cut that holds the place, if the cut can be recorded and misses it.
fn Plan.side_kept(self, piece: Rect, cut: Cut) -> Rect? {
  sides = piece.split(cut) catch _ { return none }
  if sides.first is some(first) and first.contains(@place) { return first }
  if sides.second is some(second) and second.contains(@place) { return second }
  none
}

// A plan's first cut is accepted and leaves the place whole, and the plan for the side that holds
// it is then just the other cuts. When none are left, the piece is the place. So following a plan
// ends there, after four cuts at most.
pub proof fn cuts_end_at_the_place(plan: Plan, piece: Rect) {
  require piece.contains(plan.place)

  spec cuts = plan.cuts(piece)
  claim cuts.size <= 4 and cuts.is_empty() == (piece == plan.place)
  claim if cuts.first() is some(cut) {
    plan.side_kept(piece, cut) is some(side) and plan.cuts(side) == cuts[1..]
  }
}
