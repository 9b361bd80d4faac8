// When two spellings are the same name, heading or mark.
import unicode

// Spellings match if they have the same key. It leaves out case, format characters such as a
// zero-width space, and white space at the ends, and has one space for any other run of it.
pub fn key(typed: Str) -> Text {
  // These go first, since one may split a run of spaces, or a letter from its accent.
  var visible = ""
  for char in typed.chars {
    if unicode.category(char) != :format { visible.push_char(char) }
  }

  unicode.name_key(unicode.words(visible).join(" "))
}

// The digits that a spreadsheet would keep, if the name is all digits. They're text, since a tag
// may be of any length.
pub fn without_leading_zeros(typed: Str) -> Text? {
  digits = key(typed)
  if digits.is_empty() or not digits.bytes.all(byte => byte.is_digit()) { return none }
  Text(digits[digits.skip(0, "0")..])
}
