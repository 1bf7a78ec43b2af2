fn of(numerator: Int, denominator: Int) -> Fraction {
  Fraction(Integer.from_int(numerator), Integer.from_int(denominator))
}

test "whole numbers, decimals and fractions are read exactly" {
  expect Fraction.read("12") == of(12, 1) and Fraction.read("-0.25") == of(-1, 4)
  expect Fraction.read("-51/4") == of(-51, 4) and Fraction.read("2/6") == of(1, 3)
  expect Fraction.read("0.3333333333333333333") != of(1, 3)
  expect "{of(6, -4)} {of(0, -4)} {of(8, 4)}" == "-3/2 0 2"
}

test "other text isn't a fraction" {
  text =
    each("", "-", "1/0", "1/-2", "1/", "/2", "1.", ".5", "-.5", ".-5", "1.-5", "1.5/2", "1e3", " 1")
  expect Fraction.read(text) is none
}

test "a fraction from outside has up to 40 digits a number, and a saved one any number" {
  (longest, too_long) = ("7".repeat(40), "7".repeat(41))
  expect Fraction.read("-{longest}/{longest}") == of(-1, 1)
  text = each("{too_long}/1", "1/{too_long}", "1.{longest}")
  expect Fraction.read(text) is none and Fraction.read_saved(text) is not none
}

type Denominator = Int where 1 <= it <= 5_000

test "arithmetic agrees with the schoolbook's, in lowest terms" (
  a: i16,
  b: Denominator,
  c: i16,
  d: Denominator,
) {
  (x, y) = (of(a, b), of(c, d))
  expect x.add(y) == of(Int(a) * d + Int(c) * b, b * d)
  expect x.add(of(-Int(a), b)) == Fraction.whole(0) and x.abs() == of(Int(a).abs(), b)
  expect x.compare(y) == (Int(a) * d - Int(c) * b).sign()
  expect Fraction.read("{x}") == x
}

fn is_in_lowest_terms(n: Fraction) -> Bool {
  var a = copy n.numerator.magnitude, b = copy n.denominator.magnitude
  while a.long_div_rem(b) is some(division) { (a, b) = (b, division.remainder) }

  a.to_u64() == 1
}

// The library's `gcd` isn't proved, so this checks it by Euclid's method, on numbers of many words.
test "a long sum is in lowest terms" (terms: List<(Int, u64, u8)>) {
  var total = Fraction.whole(0)
  for (above, below, power) in terms {
    denominator = Nat.from_u64(below).to_integer().add_int(1).mul(Integer.from_int(6).pow(power))
    term = Fraction(Integer.from_int(above), denominator)
    total = total.add(term)
    expect is_in_lowest_terms(term) and is_in_lowest_terms(total)
  }
}

// The same number, as it would be if `gcd` had missed this factor.
pub fn unreduced(n: Fraction, factor: Int) -> Fraction {
  Fraction { numerator: n.numerator.mul_int(factor), denominator: n.denominator.mul_int(factor) }
}
