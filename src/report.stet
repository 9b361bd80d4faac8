// What the commands print.
import printf
import unicode
import ./herd { Herd }
import ./kinship { Calculator }

pub fn inbreeding(herd: Herd) -> Text {
  var calculator = Calculator.of(herd.pedigree)
  animals = List.filled_by(herd.row_count, i => Size(i))
  figures = calculator.inbreeding(animals)

  var rows: List<List<Text>> = [["Animal", "Inbreeding", "Exactly"]]
  for animal in animals {
    rows.push([herd.name(animal), figures[animal].percent(), figures[animal].exact()])
  }

  unicode.format_table(rows, [:left, :right]) + unrecorded_parents(herd)
}

// A misspelled parent would hide a relationship, so the breeder gets to see these names.
fn unrecorded_parents(herd: Herd) -> Text {
  names = herd.pedigree.animals[herd.row_count..].map(animal => copy animal.name)
  if names.is_empty() { return "" }
  "\n" + line("These parents have no row, and are taken as founders: {names.join(", ")}")
}

// Names come from files, so they mustn't be able to control the terminal.
fn line(text: Str) -> Text { printf.replace_control_chars(text) + "\n" }
