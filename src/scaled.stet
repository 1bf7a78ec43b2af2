// The algebra behind plane.stet's terms. It's done on whole numbers, with the denominators cleared.
import ./geometry { Point }
import ./plane { side }
import ./ratio { sign }

// The point (x / w, y / w).
pub spec data Scaled { x: Int, y: Int, w: Int }

pub spec fn Scaled.of(point: Point) -> Scaled {
  claim result.w > 0

  (x, y) = (point.x.value(), point.y.value())
  Scaled { x: x.top * y.bottom, y: y.top * x.bottom, w: x.bottom * y.bottom }
}

// The coefficients of x, y and w in the line's equation.
pub spec fn Scaled.line_to(self, to: Scaled) -> (Int, Int, Int) {
  (@y * to.w - @w * to.y, @w * to.x - @x * to.w, @x * to.y - @y * to.x)
}

pub spec fn determinant(from: Scaled, to: Scaled, point: Scaled) -> Int {
  (a, b, c) = from.line_to(to)
  a * point.x + b * point.y + c * point.w
}

pub proof fn positive_factor(n: Int, factor: Int) {
  require factor > 0
  claim sign(n * factor) == sign(n)
}

pub spec fn Scaled.east_to(self, to: Scaled) -> Int { to.x * @w - @x * to.w }
pub spec fn Scaled.north_to(self, to: Scaled) -> Int { to.y * @w - @y * to.w }

proof fn determinant_from_steps(a: Scaled, b: Scaled, c: Scaled) {
  claim determinant(a, b, c) * a.w == a.east_to(b) * a.north_to(c) - a.north_to(b) * a.east_to(c)
}

pub proof fn steps_between(a: Point, b: Point) {
  claim Scaled.of(a).east_to(Scaled.of(b))
    == b.x.value().minus(a.x.value()).top * b.y.value().minus(a.y.value()).bottom
  claim Scaled.of(a).north_to(Scaled.of(b))
    == b.y.value().minus(a.y.value()).top * b.x.value().minus(a.x.value()).bottom
}

pub proof fn side_is_determinant(a: Point, b: Point, c: Point) {
  claim side(a, b, c) == sign(determinant(Scaled.of(a), Scaled.of(b), Scaled.of(c)))

  n = determinant(Scaled.of(a), Scaled.of(b), Scaled.of(c))
  steps_between(a, b)
  steps_between(a, c)
  determinant_from_steps(Scaled.of(a), Scaled.of(b), Scaled.of(c))
  prove plane.cross_product(a, b, c).top
    == Scaled.of(a).east_to(Scaled.of(b)) * Scaled.of(a).north_to(Scaled.of(c))
      - Scaled.of(a).north_to(Scaled.of(b)) * Scaled.of(a).east_to(Scaled.of(c))
  positive_factor(n, Scaled.of(a).w)
}

pub spec fn Scaled.precedes(self, other: Scaled) -> Bool {
  @east_to(other) > 0 or (@east_to(other) == 0 and @north_to(other) > 0)
}

pub proof fn same_place(a: Scaled, b: Scaled, p: Scaled, q: Scaled) {
  require p.w > 0, q.w > 0
  claim if not p.precedes(q) and not q.precedes(p) {
    sign(determinant(a, b, p)) == sign(determinant(a, b, q))
  }

  (for_x, for_y, _) = a.line_to(b)
  prove determinant(a, b, q) * p.w - determinant(a, b, p) * q.w
    == for_x * p.east_to(q) + for_y * p.north_to(q)
  positive_factor(determinant(a, b, q), p.w)
}

// How far ahead another point is, on a line that leans by one part in `lean`.
spec fn Scaled.ahead_to(self, to: Scaled, lean: Int) -> Int { lean * @east_to(to) + @north_to(to) }

proof fn slight_lean(a: Scaled, b: Scaled, lean: Int) {
  require lean > a.north_to(b).abs()
  claim (a.ahead_to(b, lean) > 0) == a.precedes(b)
  claim (a.ahead_to(b, lean) < 0) == b.precedes(a)
}

// A point's height over one line comes from its height over a segment, and those of the ends.
proof fn heights_add_up(a: Scaled, b: Scaled, c: Scaled, d: Scaled, p: Scaled, lean: Int) {
  claim determinant(a, b, p) * c.ahead_to(d, lean)
    == determinant(a, b, c) * p.ahead_to(d, lean)
      + determinant(a, b, d) * c.ahead_to(p, lean)
      + determinant(c, d, p) * a.ahead_to(b, lean)
}

pub proof fn four_signs(a: Scaled, b: Scaled, c: Scaled, d: Scaled, p: Scaled) {
  require a.precedes(b), c.precedes(d), not p.precedes(c), not d.precedes(p)
  claim plane.could_be_sum(
    sign(determinant(a, b, p)),
    if p.precedes(d) { sign(determinant(a, b, c)) } else { 0 },
    if c.precedes(p) { sign(determinant(a, b, d)) } else { 0 },
    sign(determinant(c, d, p)),
  )

  lean = 1 + a.north_to(b).abs() + c.north_to(d).abs() + c.north_to(p).abs() + p.north_to(d).abs()
  slight_lean(a, b, lean)
  slight_lean(c, d, lean)
  slight_lean(c, p, lean)
  slight_lean(p, d, lean)
  heights_add_up(a, b, c, d, p, lean)
}
