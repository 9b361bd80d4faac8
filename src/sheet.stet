// Reads the CSV files that a breeder exports from a spreadsheet.
import csv
import unicode
import ./spelling

// Something wrong in a file, in words for the person who has to correct it.
pub data Mistake { line: Int, message: Text }

pub data Row { line: Int, cells: List<Text> }

// `ignored_columns` names those that weren't read though they have something in them, in order.
pub data Sheet { rows: List<Row>, ignored_columns: List<Text> }

// A power cut can leave zero bytes in place of what was last written to a file.
pub fn check_for_zeros(contents: [u8]) {
  claim fails == contents.has(0)

  at = contents.find(0) else return
  fail Mistake {
    line: 1 + contents[..at].count(byte => byte == '\n'),
    message: "there's a zero byte, so the file is damaged or isn't in UTF-8",
  }
}

// Returns each row's cells, trimmed and in the order of `columns`, whose names are in lower case.
// After them come the cells of the `optional` columns, which are blank if the sheet has no such
// column. Others are ignored, and so are blank rows, but no cell anywhere may have a line break.
pub fn read(text: Str, columns: [Str], optional: [Str] = []) -> Sheet {
  read_rows(text, columns, optional) catch csv.ParseError(e) {
    fail Mistake { line: e.line, message: "{e.kind.message()}" }
  }
}

fn read_rows(text: Str, columns: [Str], optional: [Str]) -> Sheet {
  var reader = csv.reader(text, separator_of(text, columns))
  headings = read_headings(edit reader)
  header = copy reader.row
  positions = columns.map(column => position_of(column, headings, reader.line))
  optional_positions = optional.map(column => find_column(column, headings, reader.line))

  var rows = List<Row>(), is_filled = List.filled(headings.size, false)
  while next_filled(edit reader) {
    if reader.row.size != headings.size {
      fail csv.ParseError { line: reader.line, kind: :wrong_cell_count }
    }

    var cells: List<Text> = positions.map(position => copy unicode.trim(reader.row[position]))
    for position in optional_positions {
      cells.push(if position is some(at) { unicode.trim(reader.row[at]) } else { "" })
    }

    rows.push(Row { line: reader.line, cells })
    for at, cell in reader.row {
      is_filled[at] = is_filled[at] or not unicode.trim(cell).is_empty()
    }
  }

  var ignored_columns = List<Text>()
  for at, heading in headings {
    if is_filled[at] and not positions.has(at) and not optional_positions.has(at) {
      ignored_columns.push(
        if heading.is_empty() { "column {at + 1}" } else { unicode.trim(header[at]) }
      )
    }
  }

  Sheet { rows, ignored_columns }
}

// No file that's accepted has the first. It's for a header of one column, whose cells may hold any
// of the others.
const separators: List<csv.Separator> = ['\0', ',', ';', '\t', '|']

// The separator that finds the most of the columns in the header, and then the most headings. The
// library's guess doesn't know the columns, so the ones that are ignored can mislead it.
fn separator_of(text: Str, columns: [Str]) -> csv.Separator {
  separators.max_by(separator => {
    var reader = csv.reader(text, separator)

    // Quotes may fit only another separator, but a line break in them is a mistake with any.
    headings = read_headings(edit reader) catch csv.ParseError(_) { [] }
    (columns.count(column => headings.any(heading => heading == column)), headings.size)
  }) else never
}

fn read_headings(edit reader: csv.Reader) -> List<Text> {
  if next_filled(edit reader) { reader.row.map(cell => spelling.key(cell)) } else { [] }
}

// Moves to the next row that isn't blank, if there is one.
fn next_filled(edit reader: csv.Reader) -> Bool {
  while next_line(edit reader) {
    if reader.row.any(cell => not is_blank(cell)) { return true }
  }

  false
}

// Moves to the next row, which has to be on one line. A note of two lines can't be told from two
// ditto marks that have swallowed a row.
fn next_line(edit reader: csv.Reader) -> Bool {
  has_row = reader.next() catch e {
    // A stray quote pairs up with the next one, and the reader then blames that one's line.
    if e.line > reader.line { fail overrun_at(reader.line) }
    fail e
  }

  if has_row and reader.row.any(cell => cell.has('\n') or cell.has('\r')) {
    fail overrun_at(reader.line)
  }

  has_row
}

fn overrun_at(line: Int) -> Mistake {
  Mistake {
    line,
    message: "a cell runs over more than one line: remove the line break or the stray quote",
  }
}

// A blank row's separators are part of its cell if the header has just one column.
fn is_blank(cell: Str) -> Bool {
  for char in cell.chars {
    if not char.is_space() and not separators.any(separator => Char(separator) == char) {
      return false
    }
  }

  true
}

fn position_of(column: Str, headings: [Text], line: Int) -> Size {
  find_column(column, headings, line)
    else fail Mistake { line, message: "there's no column named {column}" }
}

fn find_column(column: Str, headings: [Text], line: Int) -> Size? {
  if headings.count(heading => heading == column) > 1 {
    fail Mistake { line, message: "two columns are named {column}" }
  }

  headings.find_where(heading => heading == column)
}
