// Reads the CSV files that a breeder exports from a spreadsheet.
import csv
import unicode
import ./spelling

// Something wrong in a file, in words for the person who has to correct it.
pub data Mistake { line: Int, message: Text }

pub data Row { line: Int, cells: List<Text> }

// `ignored_columns` names those that weren't read though they have something in them, in order.
pub data Sheet { rows: List<Row>, ignored_columns: List<Text> }

// A power cut can leave zero bytes in place of what was last written to a file.
pub fn check_for_zeros(contents: [u8]) {
  claim fails == contents.has(0)

  at = contents.find(0) else return
  fail Mistake {
    line: 1 + contents[..at].count(byte => byte == '\n'),
    message: "there's a zero byte, so the file is damaged or isn't in UTF-8",
  }
}

// Returns each row's cells, trimmed and in the order of `columns`, whose names are in lower case.
// After them come the cells of the `optional` columns, which are blank if the sheet has no such
// column. Others are ignored, and so are blank rows, but no cell anywhere may have a line break.
pub fn read(text: Str, columns: [Str], optional: [Str] = []) -> Sheet {
  check_for_zeros(text)
  read_rows(text, columns, optional) catch csv.ParseError(e) {
    fail Mistake { line: e.line, message: "{e.kind.message()}" }
  }
}

fn read_rows(text: Str, columns: [Str], optional: [Str]) -> Sheet {
  var reader = csv.reader(text, separator_of(text, columns))
  header = read_header(edit reader)
  positions = columns.map(column => some(header.position_of(column)))
    + optional.map(column => header.find(column))

  var rows = List<Row>(), ignored = Ignored(header, positions)
  while next_filled(edit reader) {
    if reader.row.size != header.headings.size {
      fail csv.ParseError { line: reader.line, kind: :wrong_cell_count }
    }

    rows.push(Row { line: reader.line, cells: cells_at(reader.row, positions) })
    ignored.look_at(reader.row)
  }

  Sheet { rows, ignored_columns: ignored.filled_names() }
}

fn cells_at(row: [Text], positions: [Size?]) -> List<Text> {
  positions.map(position => if position is some(at) { Text(unicode.trim(row[at])) } else { "" })
}

// The first row that isn't blank. It has no headings if there's no such row.
type Header { line: Int, headings: List<Heading> }

type Heading { written: Text, key: Text }

fn read_header(edit reader: csv.Reader) -> Header {
  if not next_filled(edit reader) { return Header { line: reader.line, headings: [] } }
  Header {
    line: reader.line,
    headings: reader.row.map(cell => Heading {
      written: unicode.trim(cell),
      key: spelling.key(cell),
    }),
  }
}

fn Header.position_of(self, column: Str) -> Size {
  @find(column) else fail Mistake { line: @line, message: "there's no column named {column}" }
}

fn Header.find(self, column: Str) -> Size? {
  if @headings.count(heading => heading.key == column) > 1 {
    fail Mistake { line: @line, message: "two columns are named {column}" }
  }

  @headings.find_where(heading => heading.key == column)
}

// The columns that aren't read, and whether any row so far has had something in each.
type Ignored { columns: List<IgnoredColumn> }

type IgnoredColumn { position: Size, name: Text, is_filled: Bool = false }

fn Ignored.new(header: Header, read_positions: [Size?]) -> Ignored {
  var columns = List<IgnoredColumn>()
  for position, heading in header.headings {
    if read_positions.has(position) { continue }
    name = if heading.key.is_empty() { "column {position + 1}" } else { copy heading.written }
    columns.push(IgnoredColumn { position, name })
  }

  Ignored { columns }
}

fn Ignored.look_at(edit self, row: [Text]) {
  for edit column in @columns {
    column.is_filled = column.is_filled or not unicode.trim(row[column.position]).is_empty()
  }
}

fn Ignored.filled_names(self) -> List<Text> {
  @columns.filter(column => column.is_filled).map(column => copy column.name)
}

const separators: List<csv.Separator> = [',', ';', '\t', '|']

// A sheet of one column has no separator, so its cells may hold any of them. The library always
// needs one, so it's given a zero byte, which `read` has ruled out.
const no_separator: csv.Separator = '\0'

// The separator that finds the most of the columns in the header, and then the most headings. The
// library's guess doesn't know the columns, so the ones that are ignored can mislead it.
fn separator_of(text: Str, columns: [Str]) -> csv.Separator {
  ([no_separator] + separators).max_by(separator => {
    var reader = csv.reader(text, separator)

    // Quotes may fit only another separator, but a line break in them is a mistake with any.
    headings = read_header(edit reader).headings catch csv.ParseError(_) { [] }
    (columns.count(column => headings.any(heading => heading.key == column)), headings.size)
  }) else never
}

// Moves to the next row that isn't blank, if there is one.
fn next_filled(edit reader: csv.Reader) -> Bool {
  while next_line(edit reader) {
    if reader.row.any(cell => not is_blank(cell)) { return true }
  }

  false
}

// Moves to the next row, which has to be on one line. A note of two lines can't be told from two
// ditto marks that have swallowed a row.
fn next_line(edit reader: csv.Reader) -> Bool {
  has_row = reader.next() catch e {
    // A stray quote pairs up with the next one, and the reader then blames that one's line.
    if e.line > reader.line { fail overrun_at(reader.line) }
    fail e
  }

  if has_row and reader.row.any(cell => cell.has('\n') or cell.has('\r')) {
    fail overrun_at(reader.line)
  }

  has_row
}

fn overrun_at(line: Int) -> Mistake {
  Mistake {
    line,
    message: "a cell runs over more than one line: remove the line break or the stray quote",
  }
}

// A blank row's separators are part of its cell if the header has just one column.
fn is_blank(cell: Str) -> Bool {
  for char in cell.chars {
    if not char.is_space() and not separators.any(separator => Char(separator) == char) {
      return false
    }
  }

  true
}
