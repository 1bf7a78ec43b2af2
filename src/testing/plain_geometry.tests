// Plain methods that the registry's geometry is compared with. They share its types, and none of
// its code.
import big { Integer }
import ../fraction { Fraction }
import ../geometry { Point, Polygon }
import ../outline { Outline }
import ../tiling { Defect }

pub type Spot = (Int, Int)

pub fn polygon_of(ring: [Spot], denominator: Int = 1) -> Polygon {
  below = Integer.from_int(denominator)
  corners = ring.map(((x, y)) => {
    Point { x: Fraction(Integer.from_int(x), below), y: Fraction(Integer.from_int(y), below) }
  })

  Polygon.of(corners) else panic("not a polygon")
}

pub fn turn(a: Spot, b: Spot, c: Spot) -> Int {
  ((b.0 - a.0) * (c.1 - a.1) - (b.1 - a.1) * (c.0 - a.0)).sign()
}

fn lies_on(spot: Spot, a: Spot, b: Spot) -> Bool {
  turn(a, b, spot) == 0 and min(a, b) <= spot <= max(a, b)
}

// No corner lies on an edge but its own two, and no two edges cross.
pub fn is_simple(ring: [Spot]) -> Bool {
  for i, a in ring {
    b = ring[(i + 1) % ring.size]
    for j, c in ring {
      d = ring[(j + 1) % ring.size]
      if j != i and j != (i + 1) % ring.size and lies_on(c, a, b) { return false }
      if turn(a, b, c) * turn(a, b, d) < 0 and turn(c, d, a) * turn(c, d, b) < 0 { return false }
    }
  }

  true
}

fn to_float(n: Fraction) -> F64 {
  n.numerator.divide_to_float(n.denominator) else panic("too large")
}

// Counts the edges that a ray to the east crosses.
pub fn surrounds(ring: [Point], x: F64, y: F64) -> Bool {
  var is_inside = false
  for at, a in ring {
    b = ring[(at + 1) % ring.size]
    (ax, ay, bx, by) = (to_float(a.x), to_float(a.y), to_float(b.x), to_float(b.y))
    if (ay > y) != (by > y) and x < ax + (y - ay) * (bx - ax) / (by - ay) {
      is_inside = not is_inside
    }
  }

  is_inside
}

fn covers(shape: Outline, x: F64, y: F64) -> Bool {
  surrounds(shape.boundary, x, y) and not shape.holes.any(hole => surrounds(hole, x, y))
}

fn reported_at(found: [Defect], x: F64, y: F64) -> List<Text> {
  found.filter_map(defect => match defect {
    :gap(shape) if covers(shape, x, y) => some("gap")
    :overlap(part) if covers(part.outline.value, x, y) => some("overlap {part.lots}")
    :outside_parent(part) if covers(part.outline.value, x, y) => some("outside {part.lots}")
    else => none
  })
}

fn expected_at(parents: [Polygon], lots: [Polygon], x: F64, y: F64) -> List<Text> {
  var numbers = List<Int>(), expected = List<Text>()
  for at, lot in lots {
    if surrounds(lot, x, y) { numbers.push(at + 1) }
  }

  is_in_parent = parents.any(parent => surrounds(parent, x, y))
  if is_in_parent and numbers.is_empty() { expected.push("gap") }
  if numbers.size > 1 { expected.push("overlap {numbers}") }
  if not is_in_parent and numbers.size > 0 { expected.push("outside {numbers}") }
  expected
}

pub fn expect_counted(found: [Defect], parents: [Polygon], rings: [List<Spot>]) {
  lots = rings.map(ring => polygon_of(ring))
  for at, ring in rings {
    expect found.any(defect => defect is :self_crossing(place) and place.lot == at + 1)
      == not is_simple(ring)
  }

  // These offsets keep each spot far enough from every edge that floats can't misplace it.
  for i in 0..15 {
    for j in 0..15 {
      (x, y) = (F64(i) / 3.0 + 0.013, F64(j) / 3.0 + 0.001)
      expect reported_at(found, x, y) == expected_at(parents, lots, x, y)
    }
  }
}
