// Points, lines and polygons on the county grid. x runs east and y runs north, in feet.
import big { Integer }
import json { Json }
import ./fraction { Fraction }
import ./plane { Segment }
import ./ratio { Ratio }
import ./scaled { Scaled }

pub data Point is Json { x: Fraction, y: Fraction }

// Orders points from west to east, and then from south to north.
pub fn Point.is_before(self, other: Point) -> Bool {
  claim result == plane.precedes(self, other)

  by_x = @x.compare(other.x)
  if by_x == 0 { @y.is_below(other.y) } else { by_x < 0 }
}

// Use this and not `==`, which is only right for fractions that are in lowest terms.
pub fn Point.is_at(self, other: Point) -> Bool {
  claim result == plane.coincide(self, other)

  @x.compare(other.x) == 0 and @y.compare(other.y) == 0
}

// The points where a*x + b*y + c is zero. It has a direction, and that sum is positive to its left.
// The coefficients are whole, so asking which side a point is on needs no division.
pub type Line {
  a: Integer,
  b: Integer,
  c: Integer,
  pub readonly from: ProofOnly<Point>,
  pub readonly to: ProofOnly<Point>,
}
  claim (@a.value(), @b.value(), @c.value()) == Scaled.of(@from).line_to(Scaled.of(@to))

// Returns (x * w, y * w, w), for a positive w that makes all three whole.
fn Point.scaled(self) -> (Integer, Integer, Integer) {
  (
    @x.numerator.mul(@y.denominator),
    @y.numerator.mul(@x.denominator),
    @x.denominator.mul(@y.denominator),
  )
}

fn determinant(a: Integer, b: Integer, c: Integer, d: Integer) -> Integer { a.mul(d).sub(b.mul(c)) }

pub fn Line.through(from: Point, to: Point) -> Line {
  claim result.from == from and result.to == to

  ((x1, y1, w1), (x2, y2, w2)) = (from.scaled(), to.scaled())
  Line {
    a: determinant(y1, w1, y2, w2),
    b: determinant(w1, x1, w2, x2),
    c: determinant(x1, y1, x2, y2),
    from: proof_only(from),
    to: proof_only(to),
  }
}

pub table Side | sign: Int {
  left         | 1
  on           | 0
  right        | -1
}

fn side_by_sign(n: Integer) -> Side {
  if n.is_zero() { :on } else if n.negative { :right } else { :left }
}

pub fn Line.side_of(self, point: Point) -> Side {
  claim result.sign == plane.side(@from, @to, point)

  proof scaled.side_is_determinant(@from, @to, point)
  (x, y, w) = point.scaled()
  side_by_sign(@a.mul(x).add(@b.mul(y)).add(@c.mul(w)))
}

// Which way `other` turns from this line's direction. It's :on if they're parallel.
pub fn Line.turn_to(self, other: Line) -> Side {
  side_by_sign(determinant(@a, @b, other.a, other.b))
}

// Returns none if the lines are parallel.
pub fn Line.crossing(self, other: Line) -> Point? {
  w = determinant(@a, @b, other.a, other.b)
  if w.is_zero() { return none }
  Point {
    x: Fraction(determinant(@b, @c, other.b, other.c), w),
    y: Fraction(determinant(@c, @a, other.c, other.a), w),
  }
}

pub const max_corners = 1_000

// The corners of a boundary, in either direction. The last is joined to the first. It may cross
// itself, as a surveyor's mistake can. A request only has Polygons, so the message is theirs.
pub type Ring = List<Point>
  where 3 <= it.size and not repeats_a_corner(it),
    "must have 3 to 1000 corners, each unlike the next, and the last unlike the first"

// A ring that can be filed or registered. The land that two of these share can have more corners.
pub type Polygon = Ring
  where it.size <= max_corners,
    "must have 3 to 1000 corners, each unlike the next, and the last unlike the first"

fn repeats_a_corner(corners: [Point]) -> Bool {
  claim result == any edge in plane.edges(corners) { plane.coincide(edge.from, edge.to) }

  for at, corner in corners {
    if corner.is_at(corners[(at + 1) % corners.size]) { return true }
  }

  false
}

// The shoelace formula, as a textbook gives it: half the sum of x1*y2 - x2*y1 over the edges.
pub spec fn shoelace(corners: [Point]) -> Ratio { shoelace_sum(corners, corners.size).abs() }

spec fn shoelace_sum(corners: [Point], edges: Int) -> Ratio {
  claim result.bottom > 0

  if edges <= 0 or edges > corners.size { return Ratio { top: 0, bottom: 1 } }
  shoelace_sum(corners, edges - 1)
    .plus(shoelace_term(corners[edges - 1], corners[edges % corners.size]))
}

spec fn shoelace_term(a: Point, b: Point) -> Ratio {
  a.x.value()
    .times(b.y.value())
    .minus(b.x.value().times(a.y.value()))
    .times(Ratio { top: 1, bottom: 2 })
}

// In square feet. It means nothing if the boundary crosses itself.
pub fn area(polygon: Ring) -> Fraction {
  claim result.value().is_same_as(shoelace(polygon))

  swept_by(polygon, 0, polygon.size).abs()
}

// What these edges add to the sum. That grows longer with each term, so adding by halves is faster.
fn swept_by(polygon: Ring, from: Int, to: Int) -> Fraction {
  require 0 <= from < to <= polygon.size
  decreases to - from
  claim shoelace_sum(polygon, from).plus(result.value()).is_same_as(shoelace_sum(polygon, to))

  if to - from == 1 { return swept(polygon[from], polygon[to % polygon.size]) }
  middle = from + (to - from) / 2
  (first, second) = (swept_by(polygon, from, middle), swept_by(polygon, middle, to))
  both = first.add(second)
  proof ratio.steps_add_up(
    shoelace_sum(polygon, from),
    shoelace_sum(polygon, middle),
    shoelace_sum(polygon, to),
    first.value(),
    second.value(),
    both.value(),
  )
  both
}

// The signed area of the triangle that an edge makes with the grid's origin.
fn swept(from: Point, to: Point) -> Fraction {
  claim result.value().is_same_as(shoelace_term(from, to))

  ((x1, y1, w1), (x2, y2, w2)) = (from.scaled(), to.scaled())
  Fraction(determinant(x1, y1, x2, y2), w1.mul(w2).mul_int(2))
}

// A point on the boundary counts as inside. Any other is inside if an odd number of edges pass
// below it.
pub fn contains(polygon: Polygon, point: Point) -> Bool {
  claim result == (plane.visits(polygon, point) > 0 or plane.covers(polygon, point))

  spec edges = plane.edges(polygon)
  var is_inside = false
  for at, corner in polygon {
    invariant edges[..at].count(edge => edge.treads_on(point)) == 0
    invariant is_inside == (edges[..at].count(edge => edge.passes_under(point)) % 2 == 1)

    match passing(corner, polygon[(at + 1) % polygon.size], point) {
      :treads_on => return true
      :passes_under => is_inside = not is_inside
      :misses => {}
    }
  }

  is_inside
}

type Passing = treads_on | passes_under | misses

fn passing(from: Point, to: Point, point: Point) -> Passing {
  proved require not plane.coincide(from, to)
  claim (result is :treads_on) == Segment { from, to }.treads_on(point)
  claim (result is :passes_under)
    == (Segment { from, to }.passes_under(point) and result is not :treads_on)

  proof plane.line_has_two_ways(from, to, point)
  proof plane.line_has_its_ends(from, to, point)
  if from.is_at(point) { return :treads_on }
  (start, end) = if from.is_before(to) { (from, to) } else { (to, from) }
  if point.is_before(start) or not point.is_before(end) { return :misses }

  match Line.through(start, end).side_of(point) {
    :on => if to.is_at(point) { :passes_under } else { :treads_on }
    :left => :passes_under
    :right => :misses
  }
}
