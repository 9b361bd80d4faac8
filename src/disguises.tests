// Draws other ways of typing a cell that mean the same.
import random
import unicode
import ./samples { pick }

// Any of README.md's marks for an unknown parent, in any case and with any spaces around it.
pub fn unknown_mark(edit rng: random.Rng) -> Text {
  words: List<Text> = [
    "", "0", "NA", "n/a", "unknown", "desconocido", "desconocida", "s/d", "sin dato", "sin datos",
    "NN",
  ]
  spaces: List<Text> = ["", "", " ", "  ", "\t", "\u{a0}"]
  var mark = pick(edit rng, spaces)
  if rng.chance(0.3) {
    for _ in 0..=rng.below(8) { mark += pick(edit rng, ["-", "?"]) }
  } else {
    word = pick(edit rng, words)
    for char in word.chars {
      mark += pick(edit rng, ["{char}".lower_ascii(), "{char}".upper_ascii()])
    }
  }

  mark + pick(edit rng, spaces)
}

// The same words, with any white space between and around them, and format characters anywhere.
// A cell can't have a line break, and a tab in a header may be its separator.
pub fn disguised(edit rng: random.Rng, words: Str, with_tabs: Bool = true) -> Text {
  var spaces: List<Text> = [
    " ",
    "\u{b}",
    "\u{85}",
    "\u{a0}",
    "\u{1680}",
    "\u{2003}",
    "\u{2028}",
    "\u{202f}",
    "\u{3000}",
  ]
  if with_tabs { spaces.push("\t") }

  padded = pick(edit rng, ["", " "]) + words + pick(edit rng, ["", " "])
  var text = format_chars(edit rng)
  for char in padded.chars {
    for _ in 0..=if char == ' ' { rng.below(3) } else { 0 } {
      text += if char == ' ' { pick(edit rng, spaces) } else { "{char}" }
      text += format_chars(edit rng)
    }
  }

  text
}

// Usually none.
fn format_chars(edit rng: random.Rng) -> Text {
  var text = ""
  while rng.chance(0.2) {
    at = 2 * rng.below(format_ranges.size / 2)
    code = format_ranges[at] + rng.below(format_ranges[at + 1] - format_ranges[at] + 1)
    text.push_char(Char.of(u32(code)) else panic("it's in a category"))
  }

  text
}

const format_ranges: List<Int> = unicode.category_ranges("Cf") else panic("that's a category")
