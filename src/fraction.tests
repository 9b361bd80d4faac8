test "a fraction, a percentage and a decimal are all read exactly" {
  text = each("1/16", "2/32", "6.25%", "0.0625", ".06250")
  expect Fraction.parse(text)?.exact() == "1/16"
}

test "both ends of the range are accepted" {
  expect Fraction.parse("0")?.exact() == "0" and Fraction.parse("100%")?.exact() == "1"
}

// 6.25 is most likely a percentage that lacks its sign.
test "anything else is refused" {
  text = each("", ".", "%", "6.25", "101%", "17/16", "1/0", "0/0", "-1/16", "1/2%", "0.1.2", "1e-2")
  expect Fraction.parse(text) is none
}

test "a difference that a float would lose still counts" {
  just_under = Fraction.parse("0.06249999999999999999999999999") else panic("that's a decimal")
  expect just_under.is_at_most(Fraction(1, 16)) and not Fraction(1, 16).is_at_most(just_under)
}

test "what's printed exactly reads back the same" (top: u32, extra: u32) {
  number = Fraction(top, u64(top) + extra + 1)
  expect Fraction.parse(number.exact()) is some(back)
    and back.is_at_most(number)
    and number.is_at_most(back)
}

// The claims say that what's accepted is read right, but not that anything is accepted.
test "any number up to 1 is accepted in each form, and none above it" (number: u16, places: u8) {
  width = 1 + Int(places) % 5
  unit = Int(10).pow(width)
  top = Int(number) % (2 * unit)
  hundredfold = 100 * top
  for text in [
    "{top}/{unit}",
    "{top / unit}.{(top % unit).zero_pad(width)}",
    "{hundredfold / unit}.{(hundredfold % unit).zero_pad(width)}%",
  ] {
    if top <= unit {
      expect Fraction.parse(text) is some(read) and read.equals(Fraction(u64(top), u64(unit)))
    } else {
      expect Fraction.parse(text) is none
    }
  }
}

expect Fraction(6, 64).in_full() == "9.375% (3/32)"
expect Fraction(0, 8).in_full() == "0.000% (0)"
expect Fraction(1, 1).in_full() == "100.000% (1)"
expect Fraction(1, 64).percent() == "1.563%"
expect Fraction(1, 3).percent() == "33.333%"
expect Fraction(1, 4096).percent() == "0.024%"
expect Fraction(1, 6).plus(Fraction(1, 3)).equals(Fraction(1, 2))
expect not Fraction(1, 3).equals(Fraction(1, 2))
expect Fraction(1, 200_000).percent() == "0.001%" and Fraction(1, 200_001).percent() == "0.000%"
expect Fraction(199_999, 200_000).percent() == "100.000%"
