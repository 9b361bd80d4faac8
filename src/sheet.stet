// Reads the CSV files that a breeder exports from a spreadsheet.
import csv
import unicode

// Something wrong in a file, in words for the person who has to correct it.
pub data Mistake { line: Int, message: Text }

pub data Row { line: Int, cells: List<Text> }

// Returns each row's cells, trimmed and in the order of `columns`, whose names are in lower case.
// Other columns are ignored, and so are blank rows.
pub fn read(text: Str, columns: [Str]) -> List<Row> {
  read_rows(text, columns) catch csv.ParseError(e) {
    fail Mistake { line: e.line, message: "{e.kind.message()}" }
  }
}

fn read_rows(text: Str, columns: [Str]) -> List<Row> {
  var reader = csv.reader(text, csv.guess_separator(text))
  headings = read_headings(edit reader)
  positions = columns.map(column => position_of(column, headings, reader.line))

  var rows = List<Row>()
  while next_filled(edit reader) {
    if reader.row.size != headings.size {
      fail csv.ParseError { line: reader.line, kind: :wrong_cell_count }
    }

    cells: List<Text> = positions.map(position => copy unicode.trim(reader.row[position]))
    rows.push(Row { line: reader.line, cells })
  }

  rows
}

fn read_headings(edit reader: csv.Reader) -> List<Text> {
  if next_filled(edit reader) { reader.row.map(cell => unicode.name_key(cell)) } else { [] }
}

// Moves to the next row that isn't blank, if there is one.
fn next_filled(edit reader: csv.Reader) -> Bool {
  while reader.next() {
    if reader.row.any(cell => not unicode.trim(cell).is_empty()) { return true }
  }

  false
}

fn position_of(column: Str, headings: [Text], line: Int) -> Size {
  if headings.count(heading => heading == column) > 1 {
    fail Mistake { line, message: "two columns are named {column}" }
  }

  headings.find_where(heading => heading == column)
    else fail Mistake { line, message: "there's no column named {column}" }
}
