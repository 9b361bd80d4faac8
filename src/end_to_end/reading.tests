// Every line that isn't blank is read as a row, or its file is refused.
import random
import server/scenarios { CommandResult, run_command, write_file }
import /src/main { Files, printed, refused }
import /src/samples { pick }
import ./ranches { drawn_sheets, every_command, luna_of_norte, only_toro }

const runs_over = "a cell runs over more than one line: remove the line break or the stray quote"

// Without Luna's row, nothing shows that Alba is Toro's granddaughter.
test "ditto marks can't swallow a row of the pedigree" with scenarios {
  dittoed = """
    id,sex,sire,dam,notes
    Toro,M,,,bought
    Mora,F,,,"
    Luna,F,Toro,Mora,"
    Alba,F,,Luna,
    """
  expect Files { herd: dittoed, bulls: only_toro }.plan("--limit 1/16")
    == refused("herd.csv, line 3: {runs_over}")
}

test "ditto marks can't swallow a listed cow or bull" with scenarios {
  cows = "id;paddock\r\nMora;north\r\nLuna;\"\r\nCria;\"\r\n"
  expect Files { bulls: only_toro, cows }.plan("--limit 1/16")
    == refused("cows.csv, line 3: {runs_over}")

  bulls = "id,capacity,owner\nViejo,1,us\nToro,1,\"\nPampa,1,\"\n"
  expect Files { bulls, cows: "id\nNegra\n" }.plan("--limit 1/16")
    == refused("bulls.csv, line 3: {runs_over}")
}

test "the groups' file is read like the others, and a group isn't an animal" with scenarios {
  command = "kinship herd.csv Toro Norte --groups groups.csv"
  expect Files {}.run(command).exit_code == 2
  expect Files { groups: "group,id\nNorte,Toro\n" }.run(command)
    == refused("groups.csv, line 1: there's no column named bull")
  expect Files { groups: "Bull;notes;GROUP\nToro;\";Norte\nPampa;\";Norte\n" }.run(command)
    == refused("groups.csv, line 2: {runs_over}")
  expect Files { groups: "Bull;notes;GROUP\r\n;;\r\nToro;;Norte\r\n" }.run(command)
    == refused("Norte isn't in the pedigree")
}

test "each file has its own separator, and a list of one column has none" with scenarios {
  expected = """
    Cows with a bull: 1 of 1
    Kinship limit: 0.000% (0)
    Mean calf inbreeding: 0.000% (0)

    Cow             Bull  Calf inbreeding  Exactly  Cow depth  Bull depth  Close through
    Luna, la negra  Toro           0.000%  0        0          0

    Bull  Cows  Capacity
    Toro     1         1
    """
  files = Files {
    herd: "id;sex;sire;dam\nToro;male;;\nLuna, la negra;female;;\n",
    bulls: "id\tcapacity\nToro\t1\n",
    cows: "\nid\n;;\nLuna, la negra\n",
  }

  expect files.plan("--limit 0 --generations 0") == printed(expected)
}

const zero_byte = "there's a zero byte, so the file is damaged or isn't in UTF-8"

test "a row that has turned to zero bytes is refused" with scenarios {
  files = Files { ..luna_of_norte, groups: "group,bull\nNorte,Bayo\n" + "\0".repeat(11) }
  expect files.plan("--groups groups.csv --limit 0 --generations 0")
    == refused("groups.csv, line 3: {zero_byte}")
}

// The second is cut in the middle of its ñ, so that the file isn't UTF-8 either.
test "a sire's name that's cut short by zero bytes is refused" with scenarios {
  cut = "Toño".bytes[..each(2, 3)]
  luna_of_norte.on_machine(() => {
    write_file("herd.csv", concat(["id,sex,dam,sire\nToro,M,,\nBayo,M,,\nLuna,F,,", cut, "\0\0\0"]))
    expect run_command("plan herd.csv --bulls bulls.csv --limit 0")
      == refused("herd.csv, line 4: {zero_byte}")
  })
}

test "zero bytes anywhere in any of the files are refused at their line" (seed: u32)
    with scenarios {
  sheets = drawn_sheets(seed)
  (name, rows) = each(
    ("herd.csv", sheets.herd),
    ("groups.csv", sheets.groups),
    ("bulls.csv", sheets.bulls),
    ("cows.csv", sheets.cows),
  )

  // They take the place of some bytes or of none, in a line that may be blank or have a mistake.
  var rng = random.new(seed), lines = rows.map(row => row.join(","))
  lines.insert(rng.below(lines.size + 1), pick(edit rng, ["", "Ñandú", `"`]))
  ending = pick(edit rng, ["\n", "\r\n"])
  damaged = rng.below(lines.size)
  start = lines[..damaged].sum(line => line.size + ending.size) + rng.below(lines[damaged].size + 1)
  var contents = lines.join(ending).into_bytes()
  contents.insert(start, 0)
  for at in start..min(start + rng.below(30), contents.size) { contents[at] = 0 }

  sheets.files().on_machine(() => {
    write_file(name, contents)
    expect run_command(every_command[2]) == refused("{name}, line {damaged + 1}: {zero_byte}")
  })
}

test "a file that isn't UTF-8, and has no zero byte, can't be read" with scenarios {
  Files {}.on_machine(() => {
    write_file("herd.csv", concat(["id,sex,sire,dam\nTo", [0xf1], "o,M,,\n"]))
    expect run_command("inbreeding herd.csv")
      == CommandResult { exit_code: 2, stderr: "herd: \"herd.csv\": it isn't UTF-8 text\n" }
  })
}
