// Exact fractions, as the breeder types and reads them. Each generation doubles a kinship's
// denominator once or twice, so the parts have no fixed size.
import big { Nat }

// It needn't be in lowest terms, so compare with `equals` and not with `==`.
pub data Fraction { numerator: Nat, denominator: Nat } where not denominator.is_zero()

pub fn Fraction.new(numerator: u64, denominator: u64) -> Fraction {
  require denominator > 0

  Fraction { numerator: Nat.from_u64(numerator), denominator: Nat.from_u64(denominator) }
}

// Reads a number from 0 to 1, written as 1/16, 6.25% or 0.0625.
pub fn Fraction.parse(text: Str) -> Fraction? {
  (top, bottom) = text.cut('/')
  number = if bottom is some(digits) {
    denominator = try Nat.parse_decimal(digits)
    if denominator.is_zero() { return none }
    Fraction { numerator: try Nat.parse_decimal(top), denominator }
  } else if text.strip_suffix("%") is some(percentage) {
    (try parse_decimal(percentage)).divided_by(100)
  } else {
    try parse_decimal(text)
  }

  if number.is_at_most(Fraction(1, 1)) { number } else { none }
}

fn parse_decimal(text: Str) -> Fraction? {
  (whole, after_point) = text.cut('.')
  places = after_point else ""
  Fraction {
    numerator: try Nat.parse_decimal("{whole}{places}"),
    denominator: Nat.from_u64(10).pow(places.size),
  }
}

pub fn Fraction.is_at_most(self, other: Fraction) -> Bool {
  claim result
    == (@numerator.value() * other.denominator.value()
      <= other.numerator.value() * @denominator.value())

  @numerator.mul(other.denominator).compare(other.numerator.mul(@denominator)) <= 0
}

pub fn Fraction.equals(self, other: Fraction) -> Bool {
  @is_at_most(other) and other.is_at_most(self)
}

pub fn Fraction.plus(self, other: Fraction) -> Fraction {
  Fraction {
    numerator: @numerator.mul(other.denominator).add(other.numerator.mul(@denominator)),
    denominator: @denominator.mul(other.denominator),
  }
}

pub fn Fraction.divided_by(self, divisor: Int) -> Fraction {
  require divisor > 0

  Fraction { numerator: @numerator, denominator: @denominator.mul(Nat.from_u64(u64(divisor))) }
}

// The fraction in lowest terms, such as 3/32, or 0.
pub fn Fraction.exact(self) -> Text {
  common = @numerator.gcd(@denominator)
  numerator = quotient(@numerator, common)
  denominator = quotient(@denominator, common)
  if denominator == Nat.from_u64(1) { "{numerator}" } else { "{numerator}/{denominator}" }
}

// The fraction as a percentage, rounded to three places, such as 9.375%.
pub fn Fraction.percent(self) -> Text {
  half_steps = quotient(@numerator.mul(Nat.from_u64(200_000)), @denominator)
  digits = half_steps.add(Nat.from_u64(1)).shr(1).decimal().pad_start(4, '0')
  "{digits[..digits.size - 3]}.{digits[digits.size - 3..]}%"
}

// Both forms, such as 9.375% (3/32).
pub fn Fraction.in_full(self) -> Text { "{@percent()} ({@exact()})" }

fn quotient(dividend: Nat, divisor: Nat) -> Nat {
  (dividend.div_rem(divisor) else panic("a denominator and its factors aren't 0")).quotient
}
