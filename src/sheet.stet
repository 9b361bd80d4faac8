// Reads the CSV files that a breeder exports from a spreadsheet.
import csv
import unicode

// Something wrong in a file, in words for the person who has to correct it.
pub data Mistake { line: Int, message: Text }

pub data Row { line: Int, cells: List<Text> }

// Returns each row's cells, trimmed and in the order of `columns`, whose names are in lower case.
// Other columns are ignored, and so are blank rows.
pub fn read(text: Str, columns: [Str]) -> List<Row> {
  read_rows(text, columns) catch csv.ParseError(e) {
    fail Mistake { line: e.line, message: "{e.kind.message()}" }
  }
}

fn read_rows(text: Str, columns: [Str]) -> List<Row> {
  var reader = csv.named_reader(text, csv.guess_separator(text))
  reader.rename_columns(name => unicode.name_key(name))
  var positions = List<Int>()
  for column in columns {
    position = reader.names.find_where(name => name == column)
      else fail Mistake { line: 1, message: "there's no column named {column}" }
    positions.push(position)
  }

  var rows = List<Row>()
  while reader.next() {
    if reader.row.all(cell => unicode.trim(cell).is_empty()) { continue }
    cells: List<Text> = positions.map(position => copy unicode.trim(reader.row[position]))
    rows.push(Row { line: reader.line, cells })
  }

  rows
}
