// Exact fractions of any size. A slide along a slope can lengthen a position's denominator, and a
// run can have any number of slides, so no fixed width would do.
import big { Integer }
import system

part proofs/fraction

pub type Positive = Integer where it.sign() > 0

// This needn't be in lowest terms, so use `compare` and not `==`.
pub data Fraction { top: Integer, bottom: Positive }

// A fraction for claims to range over.
pub spec data Ratio { top: Int, bottom: Int }

pub spec fn Fraction.ratio(self) -> Ratio { Ratio { top: @top.value(), bottom: @bottom.value() } }

// Says that this is from 0 to `limit`.
pub spec fn Ratio.is_up_to(self, limit: Ratio) -> Bool {
  @top >= 0 and @bottom > 0 and @top * limit.bottom <= limit.top * @bottom
}

pub spec fn Ratio.is_below(self, other: Ratio) -> Bool { @top * other.bottom < other.top * @bottom }

pub spec fn Ratio.is_within(self, distance: Ratio) -> Bool {
  -distance.top * @bottom <= @top * distance.bottom <= distance.top * @bottom
}

pub spec fn Ratio.minus(self, other: Ratio) -> Ratio {
  Ratio { top: @top * other.bottom - other.top * @bottom, bottom: @bottom * other.bottom }
}

pub spec fn Ratio.times(self, other: Ratio) -> Ratio {
  Ratio { top: @top * other.top, bottom: @bottom * other.bottom }
}

pub spec fn Ratio.is_same(self, other: Ratio) -> Bool { @top * other.bottom == other.top * @bottom }

pub spec fn one() -> Ratio { Ratio { top: 1, bottom: 1 } }

pub fn whole(n: Int) -> Fraction {
  Fraction { top: Integer.from_int(n), bottom: Integer.from_int(1) }
}

// Returns -1, 0 or 1, as this is less than, equal to or greater than `other`.
pub fn Fraction.compare(self, other: Fraction) -> Int {
  @top.mul(other.bottom).compare(other.top.mul(@bottom))
}

pub fn Fraction.abs(self) -> Fraction { Fraction { top: @top.abs(), bottom: @bottom } }

pub fn Fraction.negated(self) -> Fraction { Fraction { top: @top.neg(), bottom: @bottom } }

// Returns true if this is no further from 0 than `distance`.
pub fn Fraction.is_within(self, distance: Fraction) -> Bool {
  claim result == @ratio().is_within(distance.ratio())

  @abs().compare(distance) <= 0
}

pub fn Fraction.minus(self, other: Fraction) -> Fraction {
  claim result.ratio() == @ratio().minus(other.ratio())

  Fraction {
    top: @top.mul(other.bottom).sub(other.top.mul(@bottom)),
    bottom: @bottom.mul(other.bottom),
  }
}

pub fn Fraction.times(self, other: Fraction) -> Fraction {
  claim result.ratio() == @ratio().times(other.ratio())

  Fraction { top: @top.mul(other.top), bottom: @bottom.mul(other.bottom) }
}

pub fn Fraction.reduced(self) -> Fraction {
  claim result.ratio().is_same(@ratio())

  factor = common_factor(@top, @bottom)
  Fraction { top: divide_exactly(@top, factor), bottom: divide_exactly(@bottom, factor) }
}

// Returns the greatest common divisor. One of the two numbers mustn't be 0.
pub fn common_factor(a: Integer, b: Integer) -> Positive {
  a.magnitude.gcd(b.magnitude).to_integer()
}

pub fn divide_exactly(n: Integer, factor: Positive) -> Integer {
  claim result.value() * factor.value() == n.value()

  division = n.div_rem_floor(factor) else panic("a factor is never 0")
  if not division.remainder.is_zero() { panic("a factor leaves no remainder") }
  division.quotient
}

pub Fraction is Shown {
  fn text(self) -> Text {
    lowest = @reduced()
    if lowest.bottom.to_int() == 1 { "{lowest.top}" } else { "{lowest.top}/{lowest.bottom}" }
  }
}

// Returns the nearest decimal with that many places. A half goes to the even digit.
pub fn Fraction.to_fixed(self, places: Size) -> Text {
  rounded =
    @top.mul(ten_to(places)).div_rounded(@bottom, :half_even) else panic("a denominator is never 0")
  sign = if rounded.sign() < 0 { "-" } else { "" }
  digits = rounded.abs().decimal().pad_start(places + 1, '0')
  point = digits.size - places
  if places == 0 { "{sign}{digits}" } else { "{sign}{digits[..point]}.{digits[point..]}" }
}

// Reads a number such as 7, -7/2, 3.5 or 35e-1, with no rounding.
pub fn parse(text: Str) -> Fraction? {
  if text.cut('/') is (top, some(bottom)) {
    return Fraction {
      top: try Integer.parse_decimal(top, system.no_limit),
      bottom: try Positive.of(try parse_digits(bottom)),
    }
  }

  lower = text.lower_ascii()
  (mantissa, exponent) = lower.cut('e')
  number = try parse_mantissa(mantissa)
  if exponent is some(power) { number.times(try parse_power_of_ten(power)) } else { number }
}

fn parse_digits(text: Str) -> Integer? {
  (try big.Nat.parse_decimal(text, system.no_limit)).to_integer()
}

fn parse_mantissa(text: Str) -> Fraction? {
  is_negative = text.starts_with("-")
  unsigned = text.strip_prefix("-") else text.trim_prefix("+")
  (before_point, after_point) = unsigned.cut('.')
  places = after_point else ""
  digits = try parse_digits("{before_point}{places}")
  Fraction { top: if is_negative { digits.neg() } else { digits }, bottom: ten_to(places.size) }
}

// Three digits cover every float that a game can print. With more, a few bytes of input could ask
// for a number that fills the memory.
type Exponent = Int where -999 <= it <= 999

fn parse_power_of_ten(text: Str) -> Fraction? {
  exponent = try Exponent.of(try text.to_int())
  Fraction { top: ten_to(max(exponent, 0)), bottom: ten_to(max(-exponent, 0)) }
}

fn ten_to(power: Size) -> Positive { Integer.from_int(10).pow(power) }
