// Which cells name an animal, and which spellings are the same one.
import random
import server/scenarios
import /src/disguises { disguised, unknown_mark }
import /src/expected { Cells, Drawn }
import /src/main { Files, printed, refused }
import /src/samples { as_csv }
import ./ranches { Sheets, drawn_season, drawn_sheets, every_command, only_toro }

test "two calves of an unknown sire aren't half siblings" with scenarios {
  expected = """
    Cows with a bull: 1 of 1
    Kinship limit: 6.250% (1/16)
    Mean calf inbreeding: 0.000% (0) shallow

    Cow   Bull  Calf inbreeding  Exactly  Cow depth  Bull depth  Close through
    Luna  Toro           0.000%  0        0 shallow  0 shallow

    Bull  Cows  Capacity
    Toro     1         5

    shallow: fewer than 3 complete generations on record, so the true figure may be higher.

    These parents have no row, and are taken as founders: Mora, Negra
    """
  herd = "id,sex,sire,dam\nToro,M,desconocido,Mora\nLuna,F,desconocido,Negra\n"
  expect Files { herd, bulls: only_toro }.plan("--limit 1/16") == printed(expected)
}

test "a mark for an unknown parent adds no depth, and can't be an id" with scenarios {
  marked = """
    id,sex,sire,dam
    Toro,M,--,S/D
    Luna,F,--, Desconocida\u{20}
    Mora,F,nn,Sin Datos
    Negra,F,??,sin dato
    Overa,F,-?-,---
    Alba,F,Toro,Luna
    """
  expected = """
    Animal  Inbreeding  Exactly  Depth      Close through
    Toro        0.000%  0        0 shallow
    Luna        0.000%  0        0 shallow
    Mora        0.000%  0        0 shallow
    Negra       0.000%  0        0 shallow
    Overa       0.000%  0        0 shallow
    Alba        0.000%  0        1

    shallow: fewer than 1 complete generation on record, so the true figure may be higher.
    """
  expect Files { herd: marked }.run("inbreeding herd.csv --generations 1") == printed(expected)
  expect Files { herd: "id,sex,sire,dam\nToro,M,,\ns/d,F,Toro,\n" }.run("inbreeding herd.csv")
    == refused(`herd.csv, line 3: "s/d" can't be an animal's id`)
}

test "a mark for an unknown parent gives exactly the report that a blank gives" (seed: u32)
    with scenarios {
  Drawn { setting, bulls, .. } = drawn_season(seed, false)
  blank = as_csv(setting.animals)
  var rng = random.new(seed), marked = ""
  for line in blank.lines() {
    cells =
      line.split(',').map(cell => if cell.is_empty() { unknown_mark(edit rng) } else { Text(cell) })
    marked.add("{cells.join(",")}\n")
  }

  command = each(
    "inbreeding herd.csv",
    "kinship herd.csv A0 A{setting.animals.size - 1}",
    "plan herd.csv --bulls bulls.csv --limit 1/8",
  )
  bulls_file = "id,capacity\n" + bulls.map(bull => "A{bull},2\n").join("")
  expected = Files { herd: blank, bulls: bulls_file }.run(command)
  expect expected.exit_code is 0 | 3
  expect Files { herd: marked, bulls: bulls_file }.run(command) == expected
}

test "a name that only contains a mark is a name, and a note may hold quotes" with scenarios {
  tagged = """
    id,sex,sire,dam,notes
    Toro,M,NN-12,Ñ,"52"" tall, polled"
    Luna,F,NN-12,407,\"\"\"\"
    """
  expected = """
    Kinship of Toro and Luna: 12.500% (1/8)

    Shared ancestor    Share  Exactly
    NN-12            12.500%  1/8

    Animal  Depth
    Toro    1
    Luna    1

    These parents have no row, and are taken as founders: NN-12, Ñ, 407
    """
  expect Files { herd: tagged }.run("kinship herd.csv Toro Luna --generations 1")
    == printed(expected)
}

// A spreadsheet exports a ditto mark as four quotes. This one makes Alba Toro's daughter.
test "a ditto mark can't be a sire" with scenarios {
  herd = "id,sex,sire,dam\nToro,M,,\nLuna,F,Toro,Mora\nAlba,F,\"\"\"\",Negra\n"
  expect Files { herd, bulls: only_toro }.plan("--limit 1/16")
    == refused("herd.csv, line 4: the sire of Alba isn't a name")
}

test "a name or a mark is the same with other spaces, or with invisible characters" with scenarios {
  expected = """
    Cows with a bull: 2 of 2
    Kinship limit: 0.000% (0)
    Mean calf inbreeding: 0.000% (0)

    Cow    Bull      Calf inbreeding  Exactly  Cow depth  Bull depth  Close through
    Luna   Bayo               0.000%  0        0          0
    Perla  Don Toro           0.000%  0        0          0

    Bull      Cows  Capacity
    Don Toro     1         1
    Bayo         1         1
    """
  pedigree = """
    id,sex,sire,dam
    Don Toro,M,,
    Bayo,M,,
    Luna,F,don\u{a0} toro,sin\u{a0}dato
    Perla,F,Ba\u{ad}yo \u{200b},
    """
  files = Files { herd: pedigree, bulls: "id,capacity\nDon  Toro,1\nBayo,1\n" }
  expect files.plan("--limit 0 --generations 0") == printed(expected)
}

test "a sire's name that was pasted is still her father's" with scenarios {
  pasted = each("Don\u{a0}Toro", "Don  Toro", "Don Toro\u{200b}")
  files = Files { herd: "id,sex,sire,dam\nDon Toro,M,,\nLuna,F,{pasted},\n" }
  expect files.run("kinship herd.csv Luna 'Don Toro' --generations 0").stdout
    .starts_with("Kinship of Luna and Don Toro: 25.000% (1/4)\n")
}

// Disguises the headings, and the cells in these columns.
fn disguise(edit rng: random.Rng, edit rows: [Cells], columns: [Size]) {
  for edit heading in rows[0] { heading = disguised(edit rng, heading, with_tabs: false) }
  for edit row in rows[1..] {
    for column in columns {
      words = if row[column].is_empty() { unknown_mark(edit rng) } else { copy row[column] }
      row[column] = disguised(edit rng, words)
    }
  }
}

fn in_two_words(rows: [Cells]) -> List<Cells> {
  rows.map(row => row.map(cell => cell.replace("A", "Don A").replace("G", "Lote G")))
}

// The ids and the groups' own names are left alone, since a report spells them as they're written.
test "format characters and spaces in names, headings and marks never change a report" (seed: u32)
    with scenarios {
  drawn = drawn_sheets(seed)
  var plain = Sheets {
    herd: in_two_words(drawn.herd),
    groups: in_two_words(drawn.groups),
    bulls: in_two_words(drawn.bulls),
    cows: in_two_words(drawn.cows),
  }

  var rng = random.new(seed)
  for edit cow in plain.cows[1..] {
    if rng.chance(0.5) and rng.choice(plain.bulls[1..]) is some(bull) { cow[1] = bull[0] }
  }

  var pasted = copy plain
  disguise(edit rng, edit pasted.herd, [2, 3])
  disguise(edit rng, edit pasted.groups, [1])
  disguise(edit rng, edit pasted.bulls, [0])
  disguise(edit rng, edit pasted.cows, [0, 1])

  command = every_command[each(0..3)]
  expected = plain.files().run(command.replace("A0", "'Don A0'"))
  expect expected.exit_code is 0 | 3
  expect pasted.files().run(command.replace("A0", "'{disguised(edit rng, "Don A0")}'")) == expected
}

test "a sire's tag that has lost its zeros is refused" with scenarios {
  files = Files { herd: "id,sex,sire,dam\n007,M,,\nLuna,F,7,\n", bulls: "id,capacity\n007,5\n" }
  expect files.plan("--limit 0")
    == refused("herd.csv, line 3: the sire of Luna, 7, has no row, but 007 has")
}

test "two tags that both have rows are two animals, whatever their zeros" with scenarios {
  expected = """
    Kinship of Luna and 007: 12.500% (1/8)

    Shared ancestor    Share  Exactly
    012              12.500%  1/8

    Animal  Depth
    Luna    1
    007     0

    These parents have no row, and are taken as founders: 012, 120
    """
  files = Files { herd: "id,sex,sire,dam\n007,M,0,012\n7,M,0,120\nLuna,F,7,012\n" }
  expect files.run("kinship herd.csv Luna 007 --generations 0") == printed(expected)
}
