// Schoolbook fractions, which are never reduced. Claims use them to say what a number should be.

// It stands for a number only if `bottom` is positive.
pub spec data Ratio { top: Int, bottom: Int }

pub spec fn Ratio.plus(self, other: Ratio) -> Ratio {
  Ratio { top: @top * other.bottom + other.top * @bottom, bottom: @bottom * other.bottom }
}

pub spec fn Ratio.minus(self, other: Ratio) -> Ratio {
  Ratio { top: @top * other.bottom - other.top * @bottom, bottom: @bottom * other.bottom }
}

pub spec fn Ratio.times(self, other: Ratio) -> Ratio {
  Ratio { top: @top * other.top, bottom: @bottom * other.bottom }
}

pub spec fn Ratio.abs(self) -> Ratio {
  Ratio { top: if @top < 0 { -@top } else { @top }, bottom: @bottom }
}

pub spec fn Ratio.is_same_as(self, other: Ratio) -> Bool {
  @bottom > 0 and other.bottom > 0 and @top * other.bottom == other.top * @bottom
}

pub spec fn Ratio.is_below(self, other: Ratio) -> Bool { @top * other.bottom < other.top * @bottom }

pub spec fn sign(n: Int) -> Int {
  if n > 0 { 1 } else if n == 0 { 0 } else { -1 }
}

pub proof fn same_sums(a: Ratio, b: Ratio, same_a: Ratio, same_b: Ratio) {
  require a.is_same_as(same_a), b.is_same_as(same_b)
  claim a.plus(b).is_same_as(same_a.plus(same_b))
}

pub proof fn same_order(a: Ratio, b: Ratio, same_a: Ratio, same_b: Ratio) {
  require a.is_same_as(same_a), b.is_same_as(same_b)
  claim a.is_below(b) == same_a.is_below(same_b)
  claim a.is_same_as(b) == same_a.is_same_as(same_b)
}

// The step from a to c is the step from a to b, and then that from b to c.
pub proof fn steps_add_up(a: Ratio, b: Ratio, c: Ratio, first: Ratio, second: Ratio, both: Ratio) {
  require a.bottom > 0, a.plus(first).is_same_as(b), b.plus(second).is_same_as(c)
  require both.is_same_as(first.plus(second))
  claim a.plus(both).is_same_as(c)

  same_sums(a, both, a, first.plus(second))

  // Sums can be regrouped, and then each half is replaced by where it ends.
  prove a.plus(first.plus(second)) == a.plus(first).plus(second)
  same_sums(a.plus(first), second, b, second)
  same_order(a.plus(both), c, a.plus(first).plus(second), b.plus(second))
}
