// What a written number means. Only claims use this module, and none of it runs.
import big

// Whether the text is numerator/denominator, written in the manner of 1/16, 6.25% or 0.0625.
pub spec fn means(text: [u8], numerator: Int, denominator: Int) -> Bool {
  is_ratio(text, numerator, denominator)
    or is_decimal(text, numerator, denominator)
    or (text.last() == '%' and is_decimal(text[..text.size - 1], 100 * numerator, denominator))
}

pub spec fn is_ratio(text: [u8], numerator: Int, denominator: Int) -> Bool {
  any slash in 0..text.size {
    text[slash] == '/'
      and are_digits(text[..slash])
      and are_digits(text[slash + 1..])
      and value(text[slash + 1..]) > 0
      and numerator * value(text[slash + 1..]) == value(text[..slash]) * denominator
  }
}

pub spec fn is_decimal(text: [u8], numerator: Int, denominator: Int) -> Bool {
  (are_digits(text) and numerator == value(text) * denominator) or any point in 0..text.size {
    text[point] == '.' and is_mixed(text[..point], text[point + 1..], numerator, denominator)
  }
}

// The digits before a point and those after it.
pub spec fn is_mixed(whole: [u8], places: [u8], numerator: Int, denominator: Int) -> Bool {
  unit = big.power(10, places.size)
  are_digits(whole)
    and are_digits(places)
    and numerator * unit == (value(whole) * unit + value(places)) * denominator
}

pub spec fn are_digits(text: [u8]) -> Bool {
  every byte in text { '0' <= byte <= '9' }
}

pub spec fn value(digits: [u8]) -> Int { value_of_digits(digits, 10) }

pub proof fn value_of_joined(whole: [u8], places: [u8]) {
  claim value(whole + places) == value(whole) * big.power(10, places.size) + value(places)

  if places.size > 0 { value_of_joined(whole, places[..places.size - 1]) }
}
