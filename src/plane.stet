// Schoolbook geometry on exact coordinates. Claims use it to say what's true of the land.
import ./geometry { Point }
import ./ratio { Ratio }

// From west to east, and then from south to north. That's the order in which points are met by a
// line that leans very slightly and moves east, and so no edge is parallel to that line.
pub spec fn precedes(a: Point, b: Point) -> Bool {
  opaque

  a.x.value().is_below(b.x.value())
    or (a.x.value().is_same_as(b.x.value()) and a.y.value().is_below(b.y.value()))
}

pub spec fn coincide(a: Point, b: Point) -> Bool { not precedes(a, b) and not precedes(b, a) }

// Returns 1 if the point is to the left of the line from a to b, 0 if it's on it, and otherwise -1.
pub spec fn side(a: Point, b: Point, point: Point) -> Int {
  opaque

  claim -1 <= result <= 1

  ratio.sign(cross_product(a, b, point).top)
}

pub spec fn cross_product(a: Point, b: Point, point: Point) -> Ratio {
  (east, north) = (b.x.value().minus(a.x.value()), b.y.value().minus(a.y.value()))
  east.times(point.y.value().minus(a.y.value()))
    .minus(north.times(point.x.value().minus(a.x.value())))
}
