import random
import ./samples { pick }

test "columns are found by name, whatever their case and order" {
  expect read("Notes, SIRE ,Id\r\nlame, Toro ,Luna\r\n", ["id", "sire"]).rows
    == [Row { line: 2, cells: ["Luna", "Toro"] }]
}

test "a spreadsheet's semicolons, byte-order mark and blank rows are accepted" {
  expect read("\u{feff}id;sire\n;\n\nLuna;Toro, hijo\n", ["id", "sire"]).rows
    == [Row { line: 4, cells: ["Luna", "Toro, hijo"] }]
}

test "a missing column is named" {
  expect read("id\nLuna\n", ["id", "sire"]) fails Mistake {
    line: 1,
    message: "there's no column named sire",
  }

  expect read("", ["id"]) fails Mistake { line: 1, .. }
}

test "a row with too few cells is refused, and so is one with too many" {
  row = each("Sol", "Sol,Toro,hijo", "Sol,Toro,")
  expect read("id,sire\nLuna,Toro\n{row}\n", ["id", "sire"]) fails Mistake {
    line: 3,
    message: "a row has a different number of cells than the header",
  }
}

test "a column that's read can't be there twice" {
  expect read("id,sire,Sire\nLuna,Toro,Viejo\n", ["id", "sire"]) fails Mistake {
    line: 1,
    message: "two columns are named sire",
  }
}

test "an optional column is found like the others, and is blank if it's missing" {
  expect read(" BULL ;notes;id\n Toro ;lame;Luna\n", ["id"], optional: ["bull"]).rows
    == [Row { line: 2, cells: ["Luna", "Toro"] }]
  expect read("id\nLuna, la negra\n", ["id"], optional: ["bull"]).rows
    == [Row { line: 2, cells: ["Luna, la negra", ""] }]
  expect read("id,bull,Bull\n", ["id"], optional: ["bull"]) fails Mistake {
    line: 1,
    message: "two columns are named bull",
  }
}

test "an optional column's name inside another heading can't change the separator" {
  expect read("id,Notes; bull; paddock\nLuna,lame; Toro; north\n", ["id"], optional: ["bull"]).rows
    == [Row { line: 2, cells: ["Luna", ""] }]
}

test "columns that aren't read may have the same name" {
  others = each("Date,Weight,Date,Weight", "Notes,notes,a,b", " , ,a,b")
  expect read("id,sire,{others}\nLuna,Toro,1,2,3,4\n", ["id", "sire"]).rows
    == [Row { line: 2, cells: ["Luna", "Toro"] }]
}

test "an ignored heading is shown as it's written, unless nothing of it can be seen" {
  expect read("id, Don\u{a0} Toro ,\u{200b} \nLuna,a,b\n", ["id"]).ignored_columns
    == ["Don\u{a0} Toro", "column 3"]
}

test "a blank row puts nothing in an ignored column" {
  expect read("id,notes,\n,;,\nLuna,,;\n", ["id"]).ignored_columns == ["column 3"]
}

test "a blank row is ignored above the header too, and whatever its length" {
  text = each(",\nid,sire\nLuna,Toro\n", "id,sire\n  \nLuna,Toro\n", "id,sire\n,,,\nLuna,Toro\n")
  expect read(text, ["id", "sire"]).rows == [Row { line: 3, cells: ["Luna", "Toro"] }]
}

test "a mistake in the header is reported on the header's line" {
  expect read("\n\nid,{each("dam", "sire,sire")}\n", ["id", "sire"]) fails Mistake { line: 3, .. }
}

test "what's ignored can't be taken for the separator" {
  text = each(
    "id;sire;Pesos: marzo, julio, octubre, enero\nLuna;Toro;310, 355, 400, 420\n",
    "id,sire,Weights; March; July; October\nLuna,Toro,310; 355; 400; 420\n",
    " \nid|sire\nLuna|Toro\n",
  )
  expect read(text, ["id", "sire"]).rows.map(row => copy row.cells) == [["Luna", "Toro"]]
}

// A spreadsheet that separates by semicolons puts no quotes around a comma.
test "an id in a list of one column may hold any separator" {
  id = each("Luna, la negra", "Luna;2", "Luna|2")
  expect read("id\n{id}\n{id}b\n", ["id"]).rows.map(row => copy row.cells[0]) == [Text(id), "{id}b"]
}

test "a row of separators is blank in a list of one column too" {
  expect read("id\n{each(", ,", ";;")}\nLuna\n", ["id"]).rows == [Row { line: 3, cells: ["Luna"] }]
}

test "a zero byte is neither blank nor a separator" {
  text = each("id\n\0\nLuna\n", "id,sire\n\0,\nLuna,Toro\n", "\nid\0sire\nLuna\0Toro\n")
  expect refusal(text)
    == Mistake { line: 2, message: "there's a zero byte, so the file is damaged or isn't in UTF-8" }
}

const awkward: List<Text> = [
  "a, b, c, d, e, f", "a; b; c; d; e; f", "a\tb\tc\td\te\tf", "a|b|c|d|e|f", "sire, dam",
  "52\" tall", "\"",
]

// What a sheet may hold besides the cells that are read.
const other_headings: List<Text> = ["Date", "date", "Weight", "", " ", "sire id"] + awkward
const other_cells: List<Text> = ["", "400", "lame", "id"] + awkward

test "a sheet gives its own cells and lines, whatever else it holds" (seed: u32) {
  var rng = random.new(seed)
  columns: List<Str> = copy ["id", "sex", "sire", "dam"][..1 + rng.below(4)]

  // For each of the sheet's columns, which of those it is, if any.
  var layout = List<Int?>.filled(rng.below(6), none)
  for column in 0..columns.size { layout.push(column) }
  rng.shuffle(edit layout)

  var writer = csv.Writer.for_programs(each(',', ';', '\t', '|'))
  write_blank_rows(edit rng, edit writer)
  writer.write_row(layout.map(column => if column is some(at) {
    Text(columns[at])
  } else {
    pick(edit rng, other_headings)
  }))

  var text = writer.take_text(), rows = List<Row>()
  for row in 0..rng.below(5) {
    cells = columns.map(column => "{column} {pick(edit rng, other_cells)} {row}")
    rows.push(Row { line: text.count("\n") + 1, cells })
    writer.write_row(layout.map(column => if column is some(at) {
      copy cells[at]
    } else {
      pick(edit rng, other_cells)
    }))

    write_blank_rows(edit rng, edit writer)
    text += writer.take_text()
  }

  expect read(text, columns).rows == rows
}

// Cells as they're typed by hand, where nothing makes the quotes pair up.
const tidy_cells: List<Text> = ["", " ", "lame", `""`, `"lame, old"`, `"52"" tall"`]
const stray_quotes: List<Text> = [`"`, `"`, `"`, `" `, `"lame`, `52"`, `a ""b"" c`]

test "every line that isn't blank is a row of its own, or the sheet is refused" (seed: u32) {
  var rng = random.new(seed)
  separator = each(",", ";", "\t", "|")
  ending = each("\n", "\r\n", "\r")
  var text = "id{separator}notes\n", rows = List<Row>(), is_tidy = ending != "\r"
  for line in 2..2 + rng.below(6) {
    if rng.chance(0.8) {
      is_stray = rng.chance(0.5)
      note = pick(edit rng, if is_stray { stray_quotes } else { tidy_cells })
      text.add("A{line}{separator}{note}")
      rows.push(Row { line, cells: ["A{line}"] })
      is_tidy = is_tidy and not is_stray
    }

    text.add(ending)
  }

  found = read("{text}\n", ["id"]) catch _ {
    expect not is_tidy
    return
  }

  expect found.rows == rows
}

const runs_over = "a cell runs over more than one line: remove the line break or the stray quote"

test "a line break in any cell is refused at the line where the cell begins" (seed: u32) {
  var rng = random.new(seed)
  var header = List.filled_by(rng.below(4), _ => pick(edit rng, other_headings))
  header.insert(rng.below(header.size + 1), "id")
  var rows: List<List<Text>> = [header]
  for _ in 0..rng.below(4) { rows.push(header.map(_ => pick(edit rng, other_cells))) }
  for _ in 0..rng.below(3) {
    rows.insert(rng.below(rows.size + 1), List<Text>.filled(1 + rng.below(4), ""))
  }

  // The row may have too many cells as well, except in a list of one column, which isn't split.
  broken = rng.below(rows.size)
  edit row = rows[broken]
  if header.size == 1 { row.truncate(1) } else { row.grow_by(rng.below(2), "") }
  edit cell = row[rng.below(row.size)]
  cell.insert(rng.below(cell.size + 1), each("\n", "\r\n", "\r"))

  var writer = csv.Writer.for_programs(each(',', ';', '\t', '|'))
  for cells in rows { writer.write_row(cells) }
  expect refusal(writer.take_text()) == Mistake { line: broken + 1, message: runs_over }
}

test "a ditto mark is refused at its own line, whatever quotes come after it" {
  (later, message) =
    each((`"lame, old"`, runs_over), (`" `, runs_over), ("", "a quote isn't closed"))
  expect refusal("id,notes\n\nMora,\"\nLuna,\nAlba,{later}\n") == Mistake { line: 3, message }
}

test "in a list of one column, a quote beside a comma is a stray one" {
  line_break = each("\n", "\r\n", "\r")
  expect refusal("id\nMora,\"{line_break}Luna,\"\n")
    == Mistake { line: 2, message: "an unquoted cell contains a quote" }
  expect refusal("id\n\"Mora\rLuna\",\n")
    == Mistake { line: 2, message: "there's text after a cell's closing quote" }
}

test "an earlier row's wrong number of cells comes before a line break" {
  expect refusal("id,notes\nMora\nLuna,\"\nAlba,\"\n")?.line == 2
}

fn refusal(text: Str) -> Mistake? {
  _ = read(text, ["id"]) catch mistake { return mistake }
  none
}

fn write_blank_rows(edit rng: random.Rng, edit writer: csv.Writer) {
  while rng.chance(0.3) {
    writer.write_row(List.filled_by(1 + rng.below(6), _ => pick(edit rng, ["", " ", "\u{a0}"])))
  }
}
