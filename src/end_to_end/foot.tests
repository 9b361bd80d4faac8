// A report's foot lists whatever may be a slip in the files.
import random
import server/scenarios { CommandResult }
import /src/expected { Cells }
import /src/main { Files, printed }
import /src/samples { pick }
import ./ranches { drawn_sheets, every_command, luna_of_norte, sample_ranch }

test "the foot has the founders, the groups, their columns and then the cows'" with scenarios {
  expected = """
    Cows with a bull: 1 of 1
    Kinship limit: 25.000% (1/4)
    Mean calf inbreeding: 0.000% (0) shallow

    Cow   Bull  Calf inbreeding  Exactly  At worst  Cow depth  Bull depth  Close through
    Luna  Toro           0.000%  0          0.000%  1          0 shallow

    Bull  Cows  Capacity
    Toro     1         5
    Bayo     0         5

    shallow: fewer than 1 complete generation on record, so the true figure may be higher.

    These parents have no row, and are taken as founders: Mora

    These groups are no calf's sire: Sur, Este

    These columns of the groups' file were ignored: Bull 2

    These columns of the cows' file were ignored: nombre;bull

    Figures are averages over the possible sires.
    """
  files = Files {
    herd: "id,sex,sire,dam\nToro,M,,\nBayo,M,,\nLuna,F,Norte,Mora\n",
    groups: "group,bull, Bull 2 ,\nSur,Toro,,\nNorte,Bayo,Toro,\n SUR ,Bayo,,\nEste,Toro,,\n",
    bulls: "id,capacity\nToro,5\nBayo,5\n",
    cows: "id,nombre;bull\nLuna,La Luna;Bayo\n",
  }

  expect files.plan("--groups groups.csv --limit 1/4 --generations 1") == printed(expected)
}

test "parents with no row are pointed out, and can't control the terminal" with scenarios {
  files = Files { herd: "id,sex,sire,dam\nLuna,F,Tor0,Mora\u{1b}[2J\n" }
  expect files.run("inbreeding herd.csv").stdout
    .ends_with("These parents have no row, and are taken as founders: Tor0, Mora\u{fffd}[2J\n")
}

test "a misspelled group is listed as no calf's sire" with scenarios {
  expected = """
    Cows with a bull: 1 of 1
    Kinship limit: 0.000% (0)
    Mean calf inbreeding: 0.000% (0)

    Cow   Bull  Calf inbreeding  Exactly  At worst  Cow depth  Bull depth  Close through
    Luna  Toro           0.000%  0          0.000%  0          0

    Bull  Cows  Capacity
    Toro     1         5
    Bayo     0         5

    These groups are no calf's sire: Nrote

    Figures are averages over the possible sires.
    """
  files = Files { ..luna_of_norte, groups: "group,bull\nNorte,Bayo\nNrote,Toro\n" }
  expect files.plan("--groups groups.csv --limit 0 --generations 0") == printed(expected)
}

test "every report lists just the groups that no sire's cell names" (seed: u32) with scenarios {
  var rng = random.new(seed), sheets = drawn_sheets(seed), childless = List<Text>()
  rng.shuffle(edit sheets.groups[1..])
  for edit row in sheets.groups[1..] {
    name = row[0] + pick(edit rng, ["", "", "X"])
    row[0] = pick(edit rng, [name, name.lower_ascii()])
    is_listed = childless.any(listed => listed.upper_ascii() == name)
    if not is_listed and not sheets.herd.any(calf => calf[2] == name) { childless.push(row[0]) }
  }

  ended = sheets.files().run(every_command[each(0..3)])
  expect ended.exit_code is 0 | 3
  expect ended.stdout.lines()
      .filter_map(line => line.strip_prefix("These groups are no calf's sire: "))
    == if childless.is_empty() { [] } else { [childless.join(", ")] }
}

test "the cows' ignored columns are listed, unless they're empty, and the bulls' aren't"
    with scenarios {
  expected = """
    Cows with a bull: 2 of 2
    Kinship limit: 25.000% (1/4)
    Mean calf inbreeding: 9.375% (3/32) shallow

    Cow    Bull   Calf inbreeding  Exactly  Cow depth  Bull depth  Close through
    Alba   Pampa          15.625%  5/32     2          2           Luna 2x2, Viejo 3x3
    Dalia  Pampa           3.125%  1/32     0 shallow  2           Viejo 3x3

    Bull    Cows  Capacity
    Pampa      2         2
    Trueno     0         2

    shallow: fewer than 2 complete generations on record, so the true figure may be higher.

    These columns of the cows' file were ignored: toro, column 3
    """
  files = Files {
    herd: sample_ranch,
    bulls: "id,capacity,notes\nPampa,2,lame\nTrueno,2,\n",
    cows: "id,toro,,notes,bull\nAlba,Trueno,, ,\nDalia,,north,,\n",
  }

  expect files.plan("--limit 1/4 --generations 2") == printed(expected)
}

// Puts columns that aren't read among a file's own, and returns how those with something in them
// should be listed.
fn add_columns(edit rng: random.Rng, edit rows: [Cells]) -> List<Text> {
  var listed = List<Text>(), at = 0
  for _ in 0..rng.below(4) {
    at += rng.below(rows[0].size - at + 1)
    heading = pick(edit rng, ["toro", " Bull  2 ", "bulls", "id;bull", "Año", "", " "])
    rows[0].insert(at, heading)
    var is_filled = false
    for edit row in rows[1..] {
      fills = rng.chance(0.2)
      row.insert(at, pick(edit rng, if fills { filled_cells } else { empty_cells }))
      is_filled = is_filled or fills
    }

    at += 1
    if is_filled {
      listed.push(if heading.is_blank() { "column {at}" } else { heading.trim() })
    }
  }

  listed
}

const filled_cells: List<Text> = ["A0", "-", "0", ";", "|", "\u{200b}"]
const empty_cells: List<Text> = ["", " ", "\u{a0}"]

test "a column that's ignored is listed if it has something in it, and changes nothing else" (
  seed: u32,
) with scenarios {
  plain = drawn_sheets(seed)
  var rng = random.new(seed), wider = copy plain
  _ = add_columns(edit rng, edit wider.herd)
  _ = add_columns(edit rng, edit wider.bulls)
  of_groups = add_columns(edit rng, edit wider.groups)
  of_cows = add_columns(edit rng, edit wider.cows)

  command = every_command[each(0..3)]
  var added = ""
  if not of_groups.is_empty() {
    added.add("These columns of the groups' file were ignored: {of_groups.join(", ")}\n\n")
  }

  if not of_cows.is_empty() and command.contains("--cows") {
    added.add("These columns of the cows' file were ignored: {of_cows.join(", ")}\n\n")
  }

  before = plain.files().run(command)
  expect before.exit_code is 0 | 3
  stdout = before.stdout.replace("Figures are averages", "{added}Figures are averages")
  expect wider.files().run(command) == CommandResult { ..before, stdout }
}
