// What a cell means: whether it names anybody, and when two spellings are the same.
import unicode

// Spellings match if they have the same key. It leaves out case, format characters such as a
// zero-width space, and white space at the ends, and has one space for any other run of it.
pub fn key(typed: Str) -> Text {
  // These go first, since one may split a run of spaces, or a letter from its accent.
  var visible = ""
  for char in typed.chars {
    if unicode.category(char) != :format { visible.push_char(char) }
  }

  unicode.name_key(unicode.words(visible).join(" "))
}

// The cell's key, unless it's blank or has any other mark for an unknown parent.
pub fn key_if_known(cell: Str) -> Text? {
  found = key(cell)
  is_mark = unknown_words.has(found) or found.bytes.all(byte => byte is '-' | '?')
  if is_mark { none } else { found }
}

// How herd books write "not recorded". Reading one as a name would make all founders siblings.
const unknown_words: List<Text> = [
  "0", "na", "n/a", "unknown", "desconocido", "desconocida", "s/d", "sin dato", "sin datos", "nn",
]

pub fn names_nobody(cell: Str) -> Bool { key_if_known(cell) is none }

// The cell's key, if it can be an animal's id or a group's name.
pub fn key_if_name(cell: Str) -> Text? {
  if has_letter_or_digit(cell) { key_if_known(cell) } else { none }
}

// A name needs one, so that a ditto mark can't become an animal. Unicode's modifier letters don't
// count, since some are just quotes.
pub fn has_letter_or_digit(cell: Str) -> Bool {
  for char in cell.chars {
    is_letter = unicode.is_letter(char) and unicode.category(char) != :modifier_letter
    if is_letter or unicode.is_digit(char) { return true }
  }

  false
}

// The digits that a spreadsheet would keep, if the name is all digits. They're text, since a tag
// may be of any length.
pub fn without_leading_zeros(typed: Str) -> Text? {
  digits = key(typed)
  if digits.is_empty() or not digits.bytes.all(byte => byte.is_digit()) { return none }
  Text(digits[digits.skip(0, "0")..])
}
