// These tests run the real main, and the real Python, on a simulated machine.
import server/scenarios { CommandResult, run_command, start_command, write_file }

// Toro and Luna are half siblings by Viejo, and Cria is their calf.
const records = """
  id,sex,sire,dam
  Viejo,M,,
  Mora,F,,
  Negra,F,,
  Toro,M,Viejo,Mora
  Luna,F,Viejo,Negra
  Cria,F,Toro,Luna
  Pampa,M,,
  """

fn with_tool(scene: fn()) {
  scenarios.run(main, autostart: false, files: [("herd.csv", records)], scene)
}

fn printed(lines: Str) -> CommandResult { CommandResult { stdout: "{lines}\n" } }

fn refused(message: Str) -> CommandResult {
  CommandResult { exit_code: 1, stderr: "herd: {message}\n" }
}

test "inbreeding lists every animal" with scenarios {
  expected = """
    Animal  Inbreeding  Exactly  Depth      Close through
    Viejo       0.000%  0        0 shallow
    Mora        0.000%  0        0 shallow
    Negra       0.000%  0        0 shallow
    Toro        0.000%  0        1 shallow
    Luna        0.000%  0        1 shallow
    Cria       12.500%  1/8      2          Viejo 2x2
    Pampa       0.000%  0        0 shallow

    shallow: fewer than 2 complete generations on record, so the true figure may be higher.
    """
  with_tool(() => {
    expect run_command("inbreeding herd.csv --generations 2") == printed(expected)
  })
}

test "three complete generations are needed unless the breeder says otherwise" with scenarios {
  with_tool(() => {
    expect run_command("inbreeding herd.csv").stdout.contains("1/8      2 shallow ")
    expect not run_command("inbreeding herd.csv --generations 0").stdout.contains("shallow")
  })
}

test "ancestors are named from the breeder's threshold up" with scenarios {
  with_tool(() => {
    expect run_command("inbreeding herd.csv --close 12.5%").stdout.contains("Viejo 2x2")
    expect not run_command("inbreeding herd.csv --close 12.51%").stdout.contains("Viejo 2x2")
    expect run_command("inbreeding herd.csv --close 12.5").exit_code == 2
  })
}

test "a row names three ancestors, and counts the rest" with scenarios {
  double_cousins = """
    id,sex,sire,dam
    Cria,F,Toro,Luna
    Toro,M,AB1,CD1
    Luna,F,CD2,AB2
    AB1,M,A,B
    AB2,F,A,B
    CD1,F,C,D
    CD2,M,C,D
    """
  with_tool(() => {
    write_file("herd.csv", double_cousins)
    expect run_command("inbreeding herd.csv").stdout.lines()[1]
      == "Cria       12.500%  1/8      3          A 3x3, B 3x3, C 3x3 and 1 more"
  })
}

// The shares are 1/8 each for Toro and Luna, and 1/16 for Viejo.
test "a row names an ancestor that's behind two other shared ancestors" with scenarios {
  full_siblings = """
    id,sex,sire,dam
    Cria,F,Pampa,Alba
    Toro,M,Viejo,
    Luna,F,Viejo,
    Pampa,M,Toro,Luna
    Alba,F,Toro,Luna
    """
  with_tool(() => {
    write_file("herd.csv", full_siblings)
    expect run_command("inbreeding herd.csv --generations 2").stdout.lines()[1]
      == "Cria       31.250%  5/16     2          Toro 2x2, Luna 2x2, Viejo 3x3"
  })
}

test "parents with no row are pointed out, and can't control the terminal" with scenarios {
  with_tool(() => {
    write_file("herd.csv", "id,sex,sire,dam\nLuna,F,Tor0,Mora\u{1b}[2J\n")
    expect run_command("inbreeding herd.csv").stdout
      .ends_with("These parents have no row, and are taken as founders: Tor0, Mora\u{fffd}[2J\n")
  })
}

test "kinship names the shared ancestors, with the largest share first" with scenarios {
  expected = """
    Kinship of Cria and Toro: 31.250% (5/16)

    Shared ancestor    Share  Exactly
    Toro             25.000%  1/4
    Viejo             6.250%  1/16

    Animal  Depth
    Cria    2
    Toro    1 shallow

    shallow: fewer than 2 complete generations on record, so the true figure may be higher.
    """
  with_tool(() => {
    expect run_command("kinship herd.csv cria TORO --generations 2") == printed(expected)
    expect run_command("kinship herd.csv Toro Cria").stdout
      .starts_with("Kinship of Toro and Cria: 31.250% (5/16)\n")
  })
}

test "kinship says when no ancestor is shared" with scenarios {
  expected = """
    Kinship of Pampa and Luna: 0.000% (0)

    They have no shared ancestor on record.

    Animal  Depth
    Pampa   0
    Luna    1
    """
  with_tool(() => {
    expect run_command("kinship herd.csv Pampa Luna --generations 0") == printed(expected)
  })
}

test "an animal that isn't in the pedigree is refused" with scenarios {
  with_tool(() => {
    expect run_command("kinship herd.csv Toro Lnua") == refused("Lnua isn't in the pedigree")
  })
}

// Cria is Toro's daughter, so she needs Pampa's one place more than Luna does.
test "plan assigns the cows that are listed" with scenarios {
  expected = """
    Cows with a bull: 3 of 3
    Kinship limit: 12.500% (1/8)
    Mean calf inbreeding: 4.167% (1/24)

    Cow    Bull   Calf inbreeding  Exactly  Cow depth  Bull depth  Close through
    Luna   Toro           12.500%  1/8      1          1           Viejo 2x2
    Cria   Pampa           0.000%  0        2          0 shallow
    Negra  Toro            0.000%  0        0 shallow  1

    Bull   Cows  Capacity
    Toro      2         5
    Pampa     1         1

    shallow: fewer than 1 complete generation on record, so the true figure may be higher.
    """
  with_tool(() => {
    write_file("bulls.csv", "id,capacity\nToro,5\nPampa,1\n")
    write_file("cows.csv", "id\nLuna\nCria\nNegra\n")
    expect run_command(
      "plan herd.csv --bulls bulls.csv --cows cows.csv --limit 1/8 --generations 1"
    ) == printed(expected)
  })
}

// A pairing that's over the limit has its ancestors named, even if it doesn't count as close.
test "plan says why cows are left out, and ends with 3" with scenarios {
  expected = """
    Cows with a bull: 1 of 4
    Kinship limit: 12.500% (1/8)
    Mean calf inbreeding: 0.000% (0)

    Cow    Bull  Calf inbreeding  Exactly  Cow depth  Bull depth  Close through
    Negra  Toro           0.000%  0        0          1

    Left out  Why                 Least related  Calf inbreeding  Exactly  Cow depth  Bull depth  Close through
    Mora      over the limit      Toro                   25.000%  1/4      0          1           Mora 2x1
    Luna      her bulls are full  Toro                   12.500%  1/8      1          1
    Cria      over the limit      Toro                   31.250%  5/16     2          1           Toro 1x2, Viejo 2x3

    Bull   Cows  Capacity
    Toro      1         1
    Pampa     0         0
    """
  with_tool(() => {
    write_file("bulls.csv", "id,capacity\nToro,1\nPampa,0\n")
    expect run_command("plan herd.csv --bulls bulls.csv --limit 12.5% --generations 0 --close 1/2")
      == CommandResult { ..printed(expected), exit_code: 3 }
  })
}

test "plan copes with no bulls, and with no cows" with scenarios {
  no_bulls = """
    Cows with a bull: 0 of 1
    Kinship limit: 0.000% (0)

    Left out  Why                   Least related  Calf inbreeding  Exactly  Cow depth  Bull depth  Close through
    Luna      no bull is available
    """
  with_tool(() => {
    command = "plan herd.csv --bulls bulls.csv --cows cows.csv --limit 0"
    write_file("bulls.csv", "id,capacity\n")
    write_file("cows.csv", "id\nLuna\n")
    expect run_command(command) == CommandResult { ..printed(no_bulls), exit_code: 3 }
    write_file("cows.csv", "id\n")
    expect run_command(command) == printed("Cows with a bull: 0 of 0\nKinship limit: 0.000% (0)")
  })
}

test "plan needs a limit, and names the file that has a mistake" with scenarios {
  with_tool(() => {
    write_file("bulls.csv", "id,capacity\nLuna,5\n")
    expect run_command("plan herd.csv --bulls bulls.csv").exit_code == 2
    expect run_command("plan herd.csv --bulls bulls.csv --limit 0")
      == refused("bulls.csv, line 2: Luna isn't a male")
  })
}

test "a loop is refused and shown" with scenarios {
  with_tool(() => {
    write_file("herd.csv", records.replace("Viejo,M,,", "Viejo,M,,Cria"))
    write_file("bulls.csv", "id,capacity\nPampa,5\n")
    command = each(
      "inbreeding herd.csv",
      "kinship herd.csv Pampa Mora",
      "plan herd.csv --bulls bulls.csv --limit 1",
    )
    expect run_command(command) == refused(
      "herd.csv, line 2: Viejo is its own ancestor: Viejo -> dam Cria -> sire Toro -> sire Viejo"
    )
  })
}

test "a file that can't be read ends the run with 2" with scenarios {
  with_tool(() => {
    expect run_command("inbreeding x")
      == CommandResult { exit_code: 2, stderr: "herd: \"x\": no such file or folder\n" }
  })
}

test "a reader that goes away ends the run quietly" with scenarios {
  with_tool(() => {
    process = start_command("inbreeding herd.csv")
    process.close_output()
    expect process.wait_for_exit(1m) == 141
  })
}

test "damaged records are read or refused, and never crash" (position: u16, new_byte: u8?) {
  var input = copy records.bytes
  index = Int(position) % input.size
  if new_byte is some(byte) { input[index] = byte } else { input.truncate(index) }
  _ = Herd.read(input.utf8_lossy()) catch _ { return }
}
