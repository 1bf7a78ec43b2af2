// All that other proofs need to know about `precedes` and `side`. They need no algebra.
part of plane

pub proof fn order_is_strict(a: Point, b: Point) {
  about precedes(a, b)
  claim not (precedes(a, b) and precedes(b, a))
}

pub proof fn order_has_no_gaps(a: Point, b: Point, c: Point) {
  about precedes(a, b), precedes(b, c)
  claim if precedes(a, b) and precedes(b, c) { precedes(a, c) }
  claim if not precedes(a, b) and not precedes(b, c) { not precedes(a, c) }
}

pub proof fn line_has_two_ways(a: Point, b: Point, point: Point) {
  claim side(b, a, point) == -side(a, b, point)

  scaled.side_is_determinant(a, b, point)
  scaled.side_is_determinant(b, a, point)
}

proof fn steps_follow_order(a: Point, b: Point) {
  claim precedes(a, b) == Scaled.of(a).precedes(Scaled.of(b))

  scaled.steps_between(a, b)
  scaled.positive_factor(b.x.value().minus(a.x.value()).top, b.y.value().minus(a.y.value()).bottom)
  scaled.positive_factor(b.y.value().minus(a.y.value()).top, b.x.value().minus(a.x.value()).bottom)
}

pub proof fn same_place_same_side(a: Point, b: Point, point: Point, same: Point) {
  claim if coincide(point, same) { side(a, b, point) == side(a, b, same) }

  steps_follow_order(point, same)
  scaled.side_is_determinant(a, b, point)
  scaled.side_is_determinant(a, b, same)
  scaled.same_place(Scaled.of(a), Scaled.of(b), Scaled.of(point), Scaled.of(same))
}

pub proof fn line_has_its_ends(a: Point, b: Point, point: Point) {
  claim if coincide(point, a) or coincide(point, b) { side(a, b, point) == 0 }

  scaled.side_is_determinant(a, b, b)
  same_place_same_side(a, b, point, a)
  same_place_same_side(a, b, point, b)
}

// Whether three numbers with these signs can have a sum with that one.
pub spec fn could_be_sum(total: Int, a: Int, b: Int, c: Int) -> Bool {
  (if a >= 0 and b >= 0 and c >= 0 { total == max(a, max(b, c)) })
    and (if a <= 0 and b <= 0 and c <= 0 { total == min(a, min(b, c)) })
}

// What's north of a segment from c to d is north of any line that both of its ends are north of,
// and likewise for south.
pub proof fn side_follows_segment(a: Point, b: Point, c: Point, d: Point, point: Point) {
  require precedes(a, b), precedes(c, d), not precedes(point, c), not precedes(d, point)
  claim could_be_sum(
    side(a, b, point),
    if precedes(point, d) { side(a, b, c) } else { 0 },
    if precedes(c, point) { side(a, b, d) } else { 0 },
    side(c, d, point),
  )

  steps_follow_order(a, b)
  scaled.side_is_determinant(a, b, point)
  scaled.side_is_determinant(a, b, c)
  scaled.side_is_determinant(a, b, d)
  scaled.side_is_determinant(c, d, point)
  scaled.four_signs(Scaled.of(a), Scaled.of(b), Scaled.of(c), Scaled.of(d), Scaled.of(point))
}
