// Exact fractions, as the breeder types and reads them. A kinship's denominator can grow with each
// generation, by factors of 2 and of the groups' sizes, so the parts have no fixed size.
import big { Nat }
import ./notation

// It needn't be in lowest terms, so compare with `equals` and not with `==`.
pub data Fraction { numerator: Nat, denominator: Nat } where not denominator.is_zero()

pub fn Fraction.new(numerator: u64, denominator: u64) -> Fraction {
  require denominator > 0
  claim result.numerator.value() == numerator and result.denominator.value() == denominator

  Fraction { numerator: Nat.from_u64(numerator), denominator: Nat.from_u64(denominator) }
}

pub spec fn Fraction.is_written_as(self, text: [u8]) -> Bool {
  notation.means(text, @numerator.value(), @denominator.value())
}

// Reads a number from 0 to 1, written as 1/16, 6.25% or 0.0625.
pub fn Fraction.parse(text: Str) -> Fraction? {
  claim if result is some(number) {
    number.is_written_as(text) and number.numerator.value() <= number.denominator.value()
  }

  (top, bottom) = text.cut('/')
  number = if bottom is some(digits) {
    denominator = try Nat.parse_decimal(digits)
    if denominator.is_zero() { return none }
    Fraction { numerator: try Nat.parse_decimal(top), denominator }
  } else if text.strip_suffix("%") is some(percentage) {
    (try parse_decimal(percentage)).divided_by(100)
  } else {
    try parse_decimal(text)
  }

  if number.is_at_most(Fraction(1, 1)) { number } else { none }
}

fn parse_decimal(text: Str) -> Fraction? {
  claim if result is some(number) {
    notation.is_decimal(text, number.numerator.value(), number.denominator.value())
  }

  (whole, after_point) = text.cut('.')
  places = after_point else ""
  proof notation.value_of_joined(whole, places)
  Fraction {
    numerator: try Nat.parse_decimal("{whole}{places}"),
    denominator: Nat.from_u64(10).pow(places.size),
  }
}

pub fn Fraction.is_at_most(self, other: Fraction) -> Bool {
  claim result
    == (@numerator.value() * other.denominator.value()
      <= other.numerator.value() * @denominator.value())

  @numerator.mul(other.denominator).compare(other.numerator.mul(@denominator)) <= 0
}

pub fn Fraction.equals(self, other: Fraction) -> Bool {
  claim result
    == (@numerator.value() * other.denominator.value()
      == other.numerator.value() * @denominator.value())

  @is_at_most(other) and other.is_at_most(self)
}

pub fn Fraction.plus(self, other: Fraction) -> Fraction {
  Fraction {
    numerator: @numerator.mul(other.denominator).add(other.numerator.mul(@denominator)),
    denominator: @denominator.mul(other.denominator),
  }
}

pub fn Fraction.divided_by(self, divisor: Int) -> Fraction {
  require divisor > 0
  claim result.numerator == @numerator
    and result.denominator.value() == @denominator.value() * divisor

  Fraction { numerator: @numerator, denominator: @denominator.mul(Nat.from_u64(u64(divisor))) }
}

// The fraction in lowest terms, such as 3/32, or 0.
pub fn Fraction.exact(self) -> Text {
  claim @is_written_as(result)

  common = @numerator.gcd(@denominator)
  numerator = exact_quotient(@numerator, common)
  denominator = exact_quotient(@denominator, common)
  proof decimal_back(numerator.value())
  proof decimal_back(denominator.value())
  if denominator == Nat.from_u64(1) { return numerator.decimal() }
  "{numerator.decimal()}/{denominator.decimal()}"
}

// The library's gcd isn't proved, so this checks that it divides.
fn exact_quotient(dividend: Nat, factor: Nat) -> Nat {
  claim factor.value() > 0 and result.value() * factor.value() == dividend.value()

  division = divide(dividend, factor)
  if not division.remainder.is_zero() { panic("a factor leaves no remainder") }
  division.quotient
}

// The nearest whole number of thousandths of a percent. A tie goes up.
pub spec fn Fraction.thousandths(self) -> Int {
  claim result >= 0
  claim -@denominator.value()
    < 2 * (result * @denominator.value() - 100_000 * @numerator.value())
    <= @denominator.value()

  (200_000 * @numerator.value() + @denominator.value()) / (2 * @denominator.value())
}

pub spec fn Fraction.is_rounded_as(self, text: [u8]) -> Bool {
  text == decimal(@thousandths() / 1000) + "." + zero_padded(@thousandths() % 1000, 3) + "%"
}

// The fraction as a percentage, rounded to three places, such as 9.375%.
pub fn Fraction.percent(self) -> Text {
  claim @is_rounded_as(result)

  doubled = @numerator.mul(Nat.from_u64(200_000))
  thousandths = divide(doubled.add(@denominator), @denominator.add(@denominator)).quotient
  parts = divide(thousandths, Nat.from_u64(1000))
  places = parts.remainder.to_u64() else panic("it's under 1000")
  "{parts.quotient.decimal()}.{Int(places).zero_pad(3)}%"
}

pub spec fn Fraction.is_shown_in_full(self, text: [u8]) -> Bool {
  any gap in 0..text.size - 2 {
    @is_rounded_as(text[..gap])
      and text[gap..gap + 2] == " ("
      and @is_written_as(text[gap + 2..text.size - 1])
      and text.last() == ')'
  }
}

// Both forms, such as 9.375% (3/32).
pub fn Fraction.in_full(self) -> Text {
  claim @is_shown_in_full(result)

  "{@percent()} ({@exact()})"
}

fn divide(dividend: Nat, divisor: Nat) -> big.NatDivision {
  dividend.div_rem(divisor) else panic("a denominator and its factors aren't 0")
}
