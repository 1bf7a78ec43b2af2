// Exact fractions of any size. Every coordinate and every area is one, so nothing is ever rounded.
import big { Integer, Nat }
import system
import ./ratio { Ratio }

// The most digits on either side of the slash, in a fraction from outside.
pub const max_digits = 40

// It's kept in lowest terms. That relies on `gcd`, which isn't proved, so decide by `compare`, and
// not by `==`.
pub type Fraction { pub readonly numerator: Integer, pub readonly denominator: Integer }
  claim @denominator.value() > 0

pub Fraction is Equal

pub spec fn Fraction.value(self) -> Ratio {
  Ratio { top: @numerator.value(), bottom: @denominator.value() }
}

pub fn Fraction.whole(n: Int) -> Fraction {
  claim result.value() == Ratio { top: n, bottom: 1 }

  Fraction { numerator: Integer.from_int(n), denominator: Integer.from_int(1) }
}

pub fn Fraction.new(numerator: Integer, denominator: Integer) -> Fraction {
  require not denominator.is_zero()
  claim result.value().top * denominator.value() == numerator.value() * result.value().bottom

  if denominator.negative { return reduced(numerator.neg(), denominator.neg()) }
  reduced(numerator, denominator)
}

fn reduced(numerator: Integer, denominator: Integer) -> Fraction {
  proved require denominator.value() > 0
  claim result.value().is_same_as(Ratio { top: numerator.value(), bottom: denominator.value() })

  common = common_factor(numerator, denominator)
  Fraction { numerator: divided(numerator, common), denominator: divided(denominator, common) }
}

fn common_factor(a: Integer, b: Integer) -> Integer { a.magnitude.gcd(b.magnitude).to_integer() }

fn divided(n: Integer, factor: Integer) -> Integer {
  claim factor.value() != 0 and result.value() * factor.value() == n.value()

  division = n.div_rem_truncated(factor) else panic("a denominator has no factor of zero")
  if not division.remainder.is_zero() { panic("a common factor leaves no remainder") }
  division.quotient
}

// A sum of many terms has a long denominator, and reducing it whole would be slow. Only a factor
// that the two denominators share can cancel, so this looks at no others (Knuth, TAOCP 4.5.1).
pub fn Fraction.add(self, other: Fraction) -> Fraction {
  claim result.value().is_same_as(@value().plus(other.value()))

  shared_factor = common_factor(@denominator, other.denominator)
  (ours, theirs) = (divided(@denominator, shared_factor), divided(other.denominator, shared_factor))
  rest = reduced(@numerator.mul(theirs).add(other.numerator.mul(ours)), shared_factor)
  Fraction { numerator: rest.numerator, denominator: ours.mul(theirs).mul(rest.denominator) }
}

pub fn Fraction.abs(self) -> Fraction {
  claim result.value() == @value().abs()

  Fraction { numerator: @numerator.abs(), denominator: @denominator }
}

// Returns -1, 0 or 1, as this is less than, equal to or greater than `other`.
pub fn Fraction.compare(self, other: Fraction) -> Int {
  claim (result < 0) == @value().is_below(other.value())
  claim (result == 0) == @value().is_same_as(other.value())

  if @denominator == other.denominator { return @numerator.compare(other.numerator) }
  @numerator.mul(other.denominator).compare(other.numerator.mul(@denominator))
}

pub fn Fraction.is_below(self, other: Fraction) -> Bool { @compare(other) < 0 }

pub Fraction is Shown {
  fn text(self) -> Text {
    if @denominator.to_int() == 1 { "{@numerator}" } else { "{@numerator}/{@denominator}" }
  }
}

pub Fraction is FromText {
  misfit = "must be text such as \"12\", \"12.75\" or \"-51/4\", with up to 40 digits a number"
  fn read(text: Str) -> Fraction? { parse(text, max_digits) }

  // An area has far more digits than the coordinates that it came from.
  fn read_saved(text: Str) -> Fraction? { parse(text, system.no_limit) }
}

fn parse(text: Str, digits: Size) -> Fraction? {
  if text.cut('/') is (above, some(below)) {
    denominator = try Nat.parse_decimal(below, digits)
    if denominator.is_zero() { return none }
    return Fraction(try Integer.parse_decimal(above, digits), denominator.to_integer())
  }

  (whole, after_point) = text.cut('.')
  places = after_point else ""
  if after_point == "" or whole.trim_chars(signs).is_empty() { return none }
  Fraction(try Integer.parse_decimal(whole + places, digits), Integer.from_int(10).pow(places.size))
}

const signs = ascii_set("+-")
