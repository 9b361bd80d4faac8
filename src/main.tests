// Runs the real main, and the real Python, on a simulated machine. The tests here are of the
// command line, and end_to_end/ has a file of such tests for each of the program's rules.
import random
import server/scenarios { CommandResult, run_command, start_command, write_file }
import ./disguises { disguised, unknown_mark }
import ./expected { Cells, Drawn }
import ./samples { as_csv, pick }
import ./end_to_end/ranches {
  Sheets, drawn_season, drawn_sheets, every_command, luna_of_norte, only_toro, sample_ranch,
}

// Toro and Luna are half siblings by Viejo, and Cria is their calf.
pub const records = """
  id,sex,sire,dam
  Viejo,M,,
  Mora,F,,
  Negra,F,,
  Toro,M,Viejo,Mora
  Luna,F,Viejo,Negra
  Cria,F,Toro,Luna
  Pampa,M,,
  """

// The contents of herd.csv, groups.csv, bulls.csv and cows.csv. A file that's none isn't there.
pub data Files {
  herd: Text = records,
  groups: Text? = none,
  bulls: Text? = none,
  cows: Text? = none,
}

// Plays the scene on a new machine that has these files.
pub fn Files.on_machine(self, scene: fn()) {
  scenarios.run(main, autostart: false, () => {
    write_file("herd.csv", @herd)
    if @groups is some(text) { write_file("groups.csv", text) }
    if @bulls is some(text) { write_file("bulls.csv", text) }
    if @cows is some(text) { write_file("cows.csv", text) }
    scene()
  })
}

pub fn Files.run(self, command: Str) -> CommandResult {
  var ended: CommandResult? = none
  @on_machine(() => { ended = run_command(command) })
  ended else panic("the scene was played")
}

// Plans for the listed bulls, and for the listed cows if that file is there.
pub fn Files.plan(self, options: Str) -> CommandResult {
  with_cows = if @cows is none { "" } else { " --cows cows.csv" }
  @run("plan herd.csv --bulls bulls.csv{with_cows} {options}")
}

pub fn printed(lines: Str) -> CommandResult { CommandResult { stdout: "{lines}\n" } }

pub fn refused(message: Str) -> CommandResult {
  CommandResult { exit_code: 1, stderr: "herd: {message}\n" }
}

test "parents with no row are pointed out, and can't control the terminal" with scenarios {
  files = Files { herd: "id,sex,sire,dam\nLuna,F,Tor0,Mora\u{1b}[2J\n" }
  expect files.run("inbreeding herd.csv").stdout
    .ends_with("These parents have no row, and are taken as founders: Tor0, Mora\u{fffd}[2J\n")
}

test "an animal that isn't in the pedigree is refused" with scenarios {
  expect Files {}.run("kinship herd.csv Toro Lnua") == refused("Lnua isn't in the pedigree")
}

test "plan needs a limit, and names the file that has a mistake" with scenarios {
  files = Files { bulls: "id,capacity\nLuna,5\n" }
  expect files.plan("").exit_code == 2
  expect files.plan("--limit 0") == refused("bulls.csv, line 2: Luna isn't a male")
}

const runs_over = "a cell runs over more than one line: remove the line break or the stray quote"

// Without Luna's row, nothing shows that Alba is Toro's granddaughter.
test "ditto marks can't swallow a row of the pedigree" with scenarios {
  dittoed = """
    id,sex,sire,dam,notes
    Toro,M,,,bought
    Mora,F,,,"
    Luna,F,Toro,Mora,"
    Alba,F,,Luna,
    """
  expect Files { herd: dittoed, bulls: only_toro }.plan("--limit 1/16")
    == refused("herd.csv, line 3: {runs_over}")
}

test "ditto marks can't swallow a listed cow or bull" with scenarios {
  cows = "id;paddock\r\nMora;north\r\nLuna;\"\r\nCria;\"\r\n"
  expect Files { bulls: only_toro, cows }.plan("--limit 1/16")
    == refused("cows.csv, line 3: {runs_over}")

  bulls = "id,capacity,owner\nViejo,1,us\nToro,1,\"\nPampa,1,\"\n"
  expect Files { bulls, cows: "id\nNegra\n" }.plan("--limit 1/16")
    == refused("bulls.csv, line 3: {runs_over}")
}

// A spreadsheet exports a ditto mark as four quotes. This one makes Alba Toro's daughter.
test "a ditto mark can't be a sire" with scenarios {
  herd = "id,sex,sire,dam\nToro,M,,\nLuna,F,Toro,Mora\nAlba,F,\"\"\"\",Negra\n"
  expect Files { herd, bulls: only_toro }.plan("--limit 1/16")
    == refused("herd.csv, line 4: the sire of Alba isn't a name")
}

test "two calves of an unknown sire aren't half siblings" with scenarios {
  expected = """
    Cows with a bull: 1 of 1
    Kinship limit: 6.250% (1/16)
    Mean calf inbreeding: 0.000% (0) shallow

    Cow   Bull  Calf inbreeding  Exactly  Cow depth  Bull depth  Close through
    Luna  Toro           0.000%  0        0 shallow  0 shallow

    Bull  Cows  Capacity
    Toro     1         5

    shallow: fewer than 3 complete generations on record, so the true figure may be higher.

    These parents have no row, and are taken as founders: Mora, Negra
    """
  herd = "id,sex,sire,dam\nToro,M,desconocido,Mora\nLuna,F,desconocido,Negra\n"
  expect Files { herd, bulls: only_toro }.plan("--limit 1/16") == printed(expected)
}

test "a mark for an unknown parent adds no depth, and can't be an id" with scenarios {
  marked = """
    id,sex,sire,dam
    Toro,M,--,S/D
    Luna,F,--, Desconocida\u{20}
    Mora,F,nn,Sin Datos
    Negra,F,??,sin dato
    Overa,F,-?-,---
    Alba,F,Toro,Luna
    """
  expected = """
    Animal  Inbreeding  Exactly  Depth      Close through
    Toro        0.000%  0        0 shallow
    Luna        0.000%  0        0 shallow
    Mora        0.000%  0        0 shallow
    Negra       0.000%  0        0 shallow
    Overa       0.000%  0        0 shallow
    Alba        0.000%  0        1

    shallow: fewer than 1 complete generation on record, so the true figure may be higher.
    """
  expect Files { herd: marked }.run("inbreeding herd.csv --generations 1") == printed(expected)
  expect Files { herd: "id,sex,sire,dam\nToro,M,,\ns/d,F,Toro,\n" }.run("inbreeding herd.csv")
    == refused(`herd.csv, line 3: "s/d" can't be an animal's id`)
}

test "a name that only contains a mark is a name, and a note may hold quotes" with scenarios {
  tagged = """
    id,sex,sire,dam,notes
    Toro,M,NN-12,Ñ,"52"" tall, polled"
    Luna,F,NN-12,407,\"\"\"\"
    """
  expected = """
    Kinship of Toro and Luna: 12.500% (1/8)

    Shared ancestor    Share  Exactly
    NN-12            12.500%  1/8

    Animal  Depth
    Toro    1
    Luna    1

    These parents have no row, and are taken as founders: NN-12, Ñ, 407
    """
  expect Files { herd: tagged }.run("kinship herd.csv Toro Luna --generations 1")
    == printed(expected)
}

test "a file that can't be read ends the run with 2" with scenarios {
  expect Files {}.run("inbreeding x")
    == CommandResult { exit_code: 2, stderr: "herd: \"x\": no such file or folder\n" }
}

test "a reader that goes away ends the run quietly" with scenarios {
  Files {}.on_machine(() => {
    process = start_command("inbreeding herd.csv")
    process.close_output()
    expect process.wait_for_exit(1m) == 141
  })
}

test "a mark for an unknown parent gives exactly the report that a blank gives" (seed: u32)
    with scenarios {
  Drawn { setting, bulls, .. } = drawn_season(seed, false)
  blank = as_csv(setting.animals)
  var rng = random.new(seed), marked = ""
  for line in blank.lines() {
    cells =
      line.split(',').map(cell => if cell.is_empty() { unknown_mark(edit rng) } else { Text(cell) })
    marked.add("{cells.join(",")}\n")
  }

  command = each(
    "inbreeding herd.csv",
    "kinship herd.csv A0 A{setting.animals.size - 1}",
    "plan herd.csv --bulls bulls.csv --limit 1/8",
  )
  bulls_file = "id,capacity\n" + bulls.map(bull => "A{bull},2\n").join("")
  expected = Files { herd: blank, bulls: bulls_file }.run(command)
  expect expected.exit_code is 0 | 3
  expect Files { herd: marked, bulls: bulls_file }.run(command) == expected
}

test "the groups' file is read like the others, and a group isn't an animal" with scenarios {
  command = "kinship herd.csv Toro Norte --groups groups.csv"
  expect Files {}.run(command).exit_code == 2
  expect Files { groups: "group,id\nNorte,Toro\n" }.run(command)
    == refused("groups.csv, line 1: there's no column named bull")
  expect Files { groups: "Bull;notes;GROUP\nToro;\";Norte\nPampa;\";Norte\n" }.run(command)
    == refused("groups.csv, line 2: {runs_over}")
  expect Files { groups: "Bull;notes;GROUP\r\n;;\r\nToro;;Norte\r\n" }.run(command)
    == refused("Norte isn't in the pedigree")
}

test "a misspelled group is listed as no calf's sire" with scenarios {
  expected = """
    Cows with a bull: 1 of 1
    Kinship limit: 0.000% (0)
    Mean calf inbreeding: 0.000% (0)

    Cow   Bull  Calf inbreeding  Exactly  At worst  Cow depth  Bull depth  Close through
    Luna  Toro           0.000%  0          0.000%  0          0

    Bull  Cows  Capacity
    Toro     1         5
    Bayo     0         5

    These groups are no calf's sire: Nrote

    Figures are averages over the possible sires.
    """
  files = Files { ..luna_of_norte, groups: "group,bull\nNorte,Bayo\nNrote,Toro\n" }
  expect files.plan("--groups groups.csv --limit 0 --generations 0") == printed(expected)
}

test "every report lists just the groups that no sire's cell names" (seed: u32) with scenarios {
  var rng = random.new(seed), sheets = drawn_sheets(seed), childless = List<Text>()
  rng.shuffle(edit sheets.groups[1..])
  for edit row in sheets.groups[1..] {
    name = row[0] + pick(edit rng, ["", "", "X"])
    row[0] = pick(edit rng, [name, name.lower_ascii()])
    is_listed = childless.any(listed => listed.upper_ascii() == name)
    if not is_listed and not sheets.herd.any(calf => calf[2] == name) { childless.push(row[0]) }
  }

  ended = sheets.files().run(every_command[each(0..3)])
  expect ended.exit_code is 0 | 3
  expect ended.stdout.lines()
      .filter_map(line => line.strip_prefix("These groups are no calf's sire: "))
    == if childless.is_empty() { [] } else { [childless.join(", ")] }
}

test "the cows' ignored columns are listed, unless they're empty, and the bulls' aren't"
    with scenarios {
  expected = """
    Cows with a bull: 2 of 2
    Kinship limit: 25.000% (1/4)
    Mean calf inbreeding: 9.375% (3/32) shallow

    Cow    Bull   Calf inbreeding  Exactly  Cow depth  Bull depth  Close through
    Alba   Pampa          15.625%  5/32     2          2           Luna 2x2, Viejo 3x3
    Dalia  Pampa           3.125%  1/32     0 shallow  2           Viejo 3x3

    Bull    Cows  Capacity
    Pampa      2         2
    Trueno     0         2

    shallow: fewer than 2 complete generations on record, so the true figure may be higher.

    These columns of the cows' file were ignored: toro, column 3
    """
  files = Files {
    herd: sample_ranch,
    bulls: "id,capacity,notes\nPampa,2,lame\nTrueno,2,\n",
    cows: "id,toro,,notes,bull\nAlba,Trueno,, ,\nDalia,,north,,\n",
  }

  expect files.plan("--limit 1/4 --generations 2") == printed(expected)
}

test "the foot has the founders, the groups, their columns and then the cows'" with scenarios {
  expected = """
    Cows with a bull: 1 of 1
    Kinship limit: 25.000% (1/4)
    Mean calf inbreeding: 0.000% (0) shallow

    Cow   Bull  Calf inbreeding  Exactly  At worst  Cow depth  Bull depth  Close through
    Luna  Toro           0.000%  0          0.000%  1          0 shallow

    Bull  Cows  Capacity
    Toro     1         5
    Bayo     0         5

    shallow: fewer than 1 complete generation on record, so the true figure may be higher.

    These parents have no row, and are taken as founders: Mora

    These groups are no calf's sire: Sur, Este

    These columns of the groups' file were ignored: Bull 2

    These columns of the cows' file were ignored: nombre;bull

    Figures are averages over the possible sires.
    """
  files = Files {
    herd: "id,sex,sire,dam\nToro,M,,\nBayo,M,,\nLuna,F,Norte,Mora\n",
    groups: "group,bull, Bull 2 ,\nSur,Toro,,\nNorte,Bayo,Toro,\n SUR ,Bayo,,\nEste,Toro,,\n",
    bulls: "id,capacity\nToro,5\nBayo,5\n",
    cows: "id,nombre;bull\nLuna,La Luna;Bayo\n",
  }

  expect files.plan("--groups groups.csv --limit 1/4 --generations 1") == printed(expected)
}

// Puts columns that aren't read among a file's own, and returns how those with something in them
// should be listed.
fn add_columns(edit rng: random.Rng, edit rows: [Cells]) -> List<Text> {
  var listed = List<Text>(), at = 0
  for _ in 0..rng.below(4) {
    at += rng.below(rows[0].size - at + 1)
    heading = pick(edit rng, ["toro", " Bull  2 ", "bulls", "id;bull", "Año", "", " "])
    rows[0].insert(at, heading)
    var is_filled = false
    for edit row in rows[1..] {
      fills = rng.chance(0.2)
      row.insert(at, pick(edit rng, if fills { filled_cells } else { empty_cells }))
      is_filled = is_filled or fills
    }

    at += 1
    if is_filled {
      listed.push(if heading.is_blank() { "column {at}" } else { heading.trim() })
    }
  }

  listed
}

const filled_cells: List<Text> = ["A0", "-", "0", ";", "|", "\u{200b}"]
const empty_cells: List<Text> = ["", " ", "\u{a0}"]

test "a column that's ignored is listed if it has something in it, and changes nothing else" (
  seed: u32,
) with scenarios {
  plain = drawn_sheets(seed)
  var rng = random.new(seed), wider = copy plain
  _ = add_columns(edit rng, edit wider.herd)
  _ = add_columns(edit rng, edit wider.bulls)
  of_groups = add_columns(edit rng, edit wider.groups)
  of_cows = add_columns(edit rng, edit wider.cows)

  command = every_command[each(0..3)]
  var added = ""
  if not of_groups.is_empty() {
    added.add("These columns of the groups' file were ignored: {of_groups.join(", ")}\n\n")
  }

  if not of_cows.is_empty() and command.contains("--cows") {
    added.add("These columns of the cows' file were ignored: {of_cows.join(", ")}\n\n")
  }

  before = plain.files().run(command)
  expect before.exit_code is 0 | 3
  stdout = before.stdout.replace("Figures are averages", "{added}Figures are averages")
  expect wider.files().run(command) == CommandResult { ..before, stdout }
}

test "a name or a mark is the same with other spaces, or with invisible characters" with scenarios {
  expected = """
    Cows with a bull: 2 of 2
    Kinship limit: 0.000% (0)
    Mean calf inbreeding: 0.000% (0)

    Cow    Bull      Calf inbreeding  Exactly  Cow depth  Bull depth  Close through
    Luna   Bayo               0.000%  0        0          0
    Perla  Don Toro           0.000%  0        0          0

    Bull      Cows  Capacity
    Don Toro     1         1
    Bayo         1         1
    """
  pedigree = """
    id,sex,sire,dam
    Don Toro,M,,
    Bayo,M,,
    Luna,F,don\u{a0} toro,sin\u{a0}dato
    Perla,F,Ba\u{ad}yo \u{200b},
    """
  files = Files { herd: pedigree, bulls: "id,capacity\nDon  Toro,1\nBayo,1\n" }
  expect files.plan("--limit 0 --generations 0") == printed(expected)
}

test "a sire's name that was pasted is still her father's" with scenarios {
  pasted = each("Don\u{a0}Toro", "Don  Toro", "Don Toro\u{200b}")
  files = Files { herd: "id,sex,sire,dam\nDon Toro,M,,\nLuna,F,{pasted},\n" }
  expect files.run("kinship herd.csv Luna 'Don Toro' --generations 0").stdout
    .starts_with("Kinship of Luna and Don Toro: 25.000% (1/4)\n")
}

// Disguises the headings, and the cells in these columns.
fn disguise(edit rng: random.Rng, edit rows: [Cells], columns: [Size]) {
  for edit heading in rows[0] { heading = disguised(edit rng, heading, with_tabs: false) }
  for edit row in rows[1..] {
    for column in columns {
      words = if row[column].is_empty() { unknown_mark(edit rng) } else { copy row[column] }
      row[column] = disguised(edit rng, words)
    }
  }
}

// The ids and the groups' own names are left alone, since a report spells them as they're written.
test "format characters and spaces in names, headings and marks never change a report" (seed: u32)
    with scenarios {
  drawn = drawn_sheets(seed)
  var plain = Sheets {
    herd: in_two_words(drawn.herd),
    groups: in_two_words(drawn.groups),
    bulls: in_two_words(drawn.bulls),
    cows: in_two_words(drawn.cows),
  }

  var rng = random.new(seed)
  for edit cow in plain.cows[1..] {
    if rng.chance(0.5) and rng.choice(plain.bulls[1..]) is some(bull) { cow[1] = bull[0] }
  }

  var pasted = copy plain
  disguise(edit rng, edit pasted.herd, [2, 3])
  disguise(edit rng, edit pasted.groups, [1])
  disguise(edit rng, edit pasted.bulls, [0])
  disguise(edit rng, edit pasted.cows, [0, 1])

  command = every_command[each(0..3)]
  expected = plain.files().run(command.replace("A0", "'Don A0'"))
  expect expected.exit_code is 0 | 3
  expect pasted.files().run(command.replace("A0", "'{disguised(edit rng, "Don A0")}'")) == expected
}

fn in_two_words(rows: [Cells]) -> List<Cells> {
  rows.map(row => row.map(cell => cell.replace("A", "Don A").replace("G", "Lote G")))
}

test "a sire's tag that has lost its zeros is refused" with scenarios {
  files = Files { herd: "id,sex,sire,dam\n007,M,,\nLuna,F,7,\n", bulls: "id,capacity\n007,5\n" }
  expect files.plan("--limit 0")
    == refused("herd.csv, line 3: the sire of Luna, 7, has no row, but 007 has")
}

test "two tags that both have rows are two animals, whatever their zeros" with scenarios {
  expected = """
    Kinship of Luna and 007: 12.500% (1/8)

    Shared ancestor    Share  Exactly
    012              12.500%  1/8

    Animal  Depth
    Luna    1
    007     0

    These parents have no row, and are taken as founders: 012, 120
    """
  files = Files { herd: "id,sex,sire,dam\n007,M,0,012\n7,M,0,120\nLuna,F,7,012\n" }
  expect files.run("kinship herd.csv Luna 007 --generations 0") == printed(expected)
}

const zero_byte = "there's a zero byte, so the file is damaged or isn't in UTF-8"

test "a row that has turned to zero bytes is refused" with scenarios {
  files = Files { ..luna_of_norte, groups: "group,bull\nNorte,Bayo\n" + "\0".repeat(11) }
  expect files.plan("--groups groups.csv --limit 0 --generations 0")
    == refused("groups.csv, line 3: {zero_byte}")
}

// The second is cut in the middle of its ñ, so that the file isn't UTF-8 either.
test "a sire's name that's cut short by zero bytes is refused" with scenarios {
  cut = "Toño".bytes[..each(2, 3)]
  luna_of_norte.on_machine(() => {
    write_file("herd.csv", concat(["id,sex,dam,sire\nToro,M,,\nBayo,M,,\nLuna,F,,", cut, "\0\0\0"]))
    expect run_command("plan herd.csv --bulls bulls.csv --limit 0")
      == refused("herd.csv, line 4: {zero_byte}")
  })
}

test "a file that isn't UTF-8, and has no zero byte, can't be read" with scenarios {
  Files {}.on_machine(() => {
    write_file("herd.csv", concat(["id,sex,sire,dam\nTo", [0xf1], "o,M,,\n"]))
    expect run_command("inbreeding herd.csv")
      == CommandResult { exit_code: 2, stderr: "herd: \"herd.csv\": it isn't UTF-8 text\n" }
  })
}

test "zero bytes anywhere in any of the files are refused at their line" (seed: u32)
    with scenarios {
  sheets = drawn_sheets(seed)
  (name, rows) = each(
    ("herd.csv", sheets.herd),
    ("groups.csv", sheets.groups),
    ("bulls.csv", sheets.bulls),
    ("cows.csv", sheets.cows),
  )

  // They take the place of some bytes or of none, in a line that may be blank or have a mistake.
  var rng = random.new(seed), lines = rows.map(row => row.join(","))
  lines.insert(rng.below(lines.size + 1), pick(edit rng, ["", "Ñandú", `"`]))
  ending = pick(edit rng, ["\n", "\r\n"])
  damaged = rng.below(lines.size)
  start = lines[..damaged].sum(line => line.size + ending.size) + rng.below(lines[damaged].size + 1)
  var contents = lines.join(ending).into_bytes()
  contents.insert(start, 0)
  for at in start..min(start + rng.below(30), contents.size) { contents[at] = 0 }

  sheets.files().on_machine(() => {
    write_file(name, contents)
    expect run_command(every_command[2]) == refused("{name}, line {damaged + 1}: {zero_byte}")
  })
}
