// Runs the real main, and the real Python, on a simulated machine. The tests here are of the
// command line, and end_to_end/ has a file of such tests for each of the program's rules.
import random
import server/scenarios { CommandResult, run_command, start_command, write_file }
import ./expected { Cells }
import ./samples { pick }
import ./end_to_end/ranches { drawn_sheets, every_command, luna_of_norte, sample_ranch }

// Toro and Luna are half siblings by Viejo, and Cria is their calf.
pub const records = """
  id,sex,sire,dam
  Viejo,M,,
  Mora,F,,
  Negra,F,,
  Toro,M,Viejo,Mora
  Luna,F,Viejo,Negra
  Cria,F,Toro,Luna
  Pampa,M,,
  """

// The contents of herd.csv, groups.csv, bulls.csv and cows.csv. A file that's none isn't there.
pub data Files {
  herd: Text = records,
  groups: Text? = none,
  bulls: Text? = none,
  cows: Text? = none,
}

// Plays the scene on a new machine that has these files.
pub fn Files.on_machine(self, scene: fn()) {
  scenarios.run(main, autostart: false, () => {
    write_file("herd.csv", @herd)
    if @groups is some(text) { write_file("groups.csv", text) }
    if @bulls is some(text) { write_file("bulls.csv", text) }
    if @cows is some(text) { write_file("cows.csv", text) }
    scene()
  })
}

pub fn Files.run(self, command: Str) -> CommandResult {
  var ended: CommandResult? = none
  @on_machine(() => { ended = run_command(command) })
  ended else panic("the scene was played")
}

// Plans for the listed bulls, and for the listed cows if that file is there.
pub fn Files.plan(self, options: Str) -> CommandResult {
  with_cows = if @cows is none { "" } else { " --cows cows.csv" }
  @run("plan herd.csv --bulls bulls.csv{with_cows} {options}")
}

pub fn printed(lines: Str) -> CommandResult { CommandResult { stdout: "{lines}\n" } }

pub fn refused(message: Str) -> CommandResult {
  CommandResult { exit_code: 1, stderr: "herd: {message}\n" }
}

test "parents with no row are pointed out, and can't control the terminal" with scenarios {
  files = Files { herd: "id,sex,sire,dam\nLuna,F,Tor0,Mora\u{1b}[2J\n" }
  expect files.run("inbreeding herd.csv").stdout
    .ends_with("These parents have no row, and are taken as founders: Tor0, Mora\u{fffd}[2J\n")
}

test "an animal that isn't in the pedigree is refused" with scenarios {
  expect Files {}.run("kinship herd.csv Toro Lnua") == refused("Lnua isn't in the pedigree")
}

test "plan needs a limit, and names the file that has a mistake" with scenarios {
  files = Files { bulls: "id,capacity\nLuna,5\n" }
  expect files.plan("").exit_code == 2
  expect files.plan("--limit 0") == refused("bulls.csv, line 2: Luna isn't a male")
}

test "a file that can't be read ends the run with 2" with scenarios {
  expect Files {}.run("inbreeding x")
    == CommandResult { exit_code: 2, stderr: "herd: \"x\": no such file or folder\n" }
}

test "a reader that goes away ends the run quietly" with scenarios {
  Files {}.on_machine(() => {
    process = start_command("inbreeding herd.csv")
    process.close_output()
    expect process.wait_for_exit(1m) == 141
  })
}

test "a misspelled group is listed as no calf's sire" with scenarios {
  expected = """
    Cows with a bull: 1 of 1
    Kinship limit: 0.000% (0)
    Mean calf inbreeding: 0.000% (0)

    Cow   Bull  Calf inbreeding  Exactly  At worst  Cow depth  Bull depth  Close through
    Luna  Toro           0.000%  0          0.000%  0          0

    Bull  Cows  Capacity
    Toro     1         5
    Bayo     0         5

    These groups are no calf's sire: Nrote

    Figures are averages over the possible sires.
    """
  files = Files { ..luna_of_norte, groups: "group,bull\nNorte,Bayo\nNrote,Toro\n" }
  expect files.plan("--groups groups.csv --limit 0 --generations 0") == printed(expected)
}

test "every report lists just the groups that no sire's cell names" (seed: u32) with scenarios {
  var rng = random.new(seed), sheets = drawn_sheets(seed), childless = List<Text>()
  rng.shuffle(edit sheets.groups[1..])
  for edit row in sheets.groups[1..] {
    name = row[0] + pick(edit rng, ["", "", "X"])
    row[0] = pick(edit rng, [name, name.lower_ascii()])
    is_listed = childless.any(listed => listed.upper_ascii() == name)
    if not is_listed and not sheets.herd.any(calf => calf[2] == name) { childless.push(row[0]) }
  }

  ended = sheets.files().run(every_command[each(0..3)])
  expect ended.exit_code is 0 | 3
  expect ended.stdout.lines()
      .filter_map(line => line.strip_prefix("These groups are no calf's sire: "))
    == if childless.is_empty() { [] } else { [childless.join(", ")] }
}

test "the cows' ignored columns are listed, unless they're empty, and the bulls' aren't"
    with scenarios {
  expected = """
    Cows with a bull: 2 of 2
    Kinship limit: 25.000% (1/4)
    Mean calf inbreeding: 9.375% (3/32) shallow

    Cow    Bull   Calf inbreeding  Exactly  Cow depth  Bull depth  Close through
    Alba   Pampa          15.625%  5/32     2          2           Luna 2x2, Viejo 3x3
    Dalia  Pampa           3.125%  1/32     0 shallow  2           Viejo 3x3

    Bull    Cows  Capacity
    Pampa      2         2
    Trueno     0         2

    shallow: fewer than 2 complete generations on record, so the true figure may be higher.

    These columns of the cows' file were ignored: toro, column 3
    """
  files = Files {
    herd: sample_ranch,
    bulls: "id,capacity,notes\nPampa,2,lame\nTrueno,2,\n",
    cows: "id,toro,,notes,bull\nAlba,Trueno,, ,\nDalia,,north,,\n",
  }

  expect files.plan("--limit 1/4 --generations 2") == printed(expected)
}

test "the foot has the founders, the groups, their columns and then the cows'" with scenarios {
  expected = """
    Cows with a bull: 1 of 1
    Kinship limit: 25.000% (1/4)
    Mean calf inbreeding: 0.000% (0) shallow

    Cow   Bull  Calf inbreeding  Exactly  At worst  Cow depth  Bull depth  Close through
    Luna  Toro           0.000%  0          0.000%  1          0 shallow

    Bull  Cows  Capacity
    Toro     1         5
    Bayo     0         5

    shallow: fewer than 1 complete generation on record, so the true figure may be higher.

    These parents have no row, and are taken as founders: Mora

    These groups are no calf's sire: Sur, Este

    These columns of the groups' file were ignored: Bull 2

    These columns of the cows' file were ignored: nombre;bull

    Figures are averages over the possible sires.
    """
  files = Files {
    herd: "id,sex,sire,dam\nToro,M,,\nBayo,M,,\nLuna,F,Norte,Mora\n",
    groups: "group,bull, Bull 2 ,\nSur,Toro,,\nNorte,Bayo,Toro,\n SUR ,Bayo,,\nEste,Toro,,\n",
    bulls: "id,capacity\nToro,5\nBayo,5\n",
    cows: "id,nombre;bull\nLuna,La Luna;Bayo\n",
  }

  expect files.plan("--groups groups.csv --limit 1/4 --generations 1") == printed(expected)
}

// Puts columns that aren't read among a file's own, and returns how those with something in them
// should be listed.
fn add_columns(edit rng: random.Rng, edit rows: [Cells]) -> List<Text> {
  var listed = List<Text>(), at = 0
  for _ in 0..rng.below(4) {
    at += rng.below(rows[0].size - at + 1)
    heading = pick(edit rng, ["toro", " Bull  2 ", "bulls", "id;bull", "Año", "", " "])
    rows[0].insert(at, heading)
    var is_filled = false
    for edit row in rows[1..] {
      fills = rng.chance(0.2)
      row.insert(at, pick(edit rng, if fills { filled_cells } else { empty_cells }))
      is_filled = is_filled or fills
    }

    at += 1
    if is_filled {
      listed.push(if heading.is_blank() { "column {at}" } else { heading.trim() })
    }
  }

  listed
}

const filled_cells: List<Text> = ["A0", "-", "0", ";", "|", "\u{200b}"]
const empty_cells: List<Text> = ["", " ", "\u{a0}"]

test "a column that's ignored is listed if it has something in it, and changes nothing else" (
  seed: u32,
) with scenarios {
  plain = drawn_sheets(seed)
  var rng = random.new(seed), wider = copy plain
  _ = add_columns(edit rng, edit wider.herd)
  _ = add_columns(edit rng, edit wider.bulls)
  of_groups = add_columns(edit rng, edit wider.groups)
  of_cows = add_columns(edit rng, edit wider.cows)

  command = every_command[each(0..3)]
  var added = ""
  if not of_groups.is_empty() {
    added.add("These columns of the groups' file were ignored: {of_groups.join(", ")}\n\n")
  }

  if not of_cows.is_empty() and command.contains("--cows") {
    added.add("These columns of the cows' file were ignored: {of_cows.join(", ")}\n\n")
  }

  before = plain.files().run(command)
  expect before.exit_code is 0 | 3
  stdout = before.stdout.replace("Figures are averages", "{added}Figures are averages")
  expect wider.files().run(command) == CommandResult { ..before, stdout }
}
