// Schoolbook geometry on exact coordinates. Claims use it to say what's true of the land.
part proofs/plane

import ./geometry { Point, Ring }
import ./ratio { Ratio }
import ./scaled { Scaled }

// From west to east, and then from south to north. That's the order in which points are met by a
// line that leans very slightly and moves east, and so no edge is parallel to that line.
pub spec fn precedes(a: Point, b: Point) -> Bool {
  opaque

  a.x.value().is_below(b.x.value())
    or (a.x.value().is_same_as(b.x.value()) and a.y.value().is_below(b.y.value()))
}

pub spec fn coincide(a: Point, b: Point) -> Bool { not precedes(a, b) and not precedes(b, a) }

// Returns 1 if the point is to the left of the line from a to b, 0 if it's on it, and otherwise -1.
pub spec fn side(a: Point, b: Point, point: Point) -> Int {
  opaque

  claim -1 <= result <= 1

  ratio.sign(cross_product(a, b, point).top)
}

pub spec fn cross_product(a: Point, b: Point, point: Point) -> Ratio {
  (east, north) = (b.x.value().minus(a.x.value()), b.y.value().minus(a.y.value()))
  east.times(point.y.value().minus(a.y.value()))
    .minus(north.times(point.x.value().minus(a.x.value())))
}

// ## Polygons

pub spec data Segment { from: Point, to: Point }

// The last corner is joined to the first.
pub spec fn edges(corners: [Point]) -> List<Segment> {
  opaque

  claim result.size == corners.size
  claim every i, edge in result {
    edge.from == corners[i] and edge.to == corners[(i + 1) % corners.size]
  }

  range_list(0, corners.size)
    .map(i => Segment { from: corners[i], to: corners[(i + 1) % corners.size] })
}

// Whether a walk along this edge treads on the point. Its last point belongs to the next edge.
pub spec fn Segment.treads_on(self, point: Point) -> Bool {
  side(@from, @to, point) == 0
    and ((not precedes(point, @from) and precedes(point, @to))
      or (precedes(@to, point) and not precedes(@from, point)))
}

// How often a walk around the boundary treads on the point.
pub spec fn visits(corners: [Point], point: Point) -> Int {
  edges(corners).count(edge => edge.treads_on(point))
}

// Whether the edge meets a ray that runs south from the point. The ray leans as in `precedes`.
pub spec fn Segment.passes_under(self, point: Point) -> Bool {
  (start, end) = if precedes(@from, @to) { (@from, @to) } else { (@to, @from) }
  not precedes(point, start) and precedes(point, end) and side(start, end, point) >= 0
}

pub spec fn edges_under(corners: [Point], point: Point) -> Int {
  edges(corners).count(edge => edge.passes_under(point))
}

// The even-odd rule: a point is inside if a ray from it meets the boundary an odd number of times.
// A point on the boundary goes with the land to its north, or to its west if the edge runs due
// north. So two neighbors don't share it.
pub spec fn covers(corners: [Point], point: Point) -> Bool { edges_under(corners, point) % 2 == 1 }

// The boundary doesn't cross, touch or retrace itself.
pub spec fn is_simple(corners: [Point]) -> Bool {
  every point: Point { visits(corners, point) <= 1 }
}

// Each point of the parent is in exactly one lot, and no other point is in any.
pub spec fn tile(lots: [Ring], parent: Ring) -> Bool {
  every point: Point {
    lots.count(lot => covers(lot, point)) == Int(covers(parent, point))
  }
}

// Each point is in as many lots as parents. So if the parents don't overlap, each point of theirs
// is in exactly one lot, and no other point is in any.
pub spec fn cover_alike(lots: [Ring], parents: [Ring]) -> Bool {
  every point: Point {
    lots.count(lot => covers(lot, point)) == parents.count(parent => covers(parent, point))
  }
}

pub spec fn are_apart(rings: [Ring]) -> Bool {
  every point: Point { rings.count(ring => covers(ring, point)) <= 1 }
}

// Each point that's in both a and b is in exactly one piece, and no other point is in any.
pub spec fn tile_overlap(pieces: [Ring], a: Ring, b: Ring) -> Bool {
  every point: Point {
    pieces.count(piece => covers(piece, point)) == Int(covers(a, point) and covers(b, point))
  }
}
