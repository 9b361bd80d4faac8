// These tests run the real main, and the real Python, on a simulated machine.
import random
import server/scenarios { CommandResult, run_command, start_command, write_file }
import ./expected { Cells, Setting, figure_cells, in_full, sections_of }
import ./pedigree { Group }
import ./samples {
  as_csv, best_score, certain, disguised, grouped_pedigree, groups_csv, namings, pick,
  tangled_pedigree, unknown_mark,
}

// Toro and Luna are half siblings by Viejo, and Cria is their calf.
const records = """
  id,sex,sire,dam
  Viejo,M,,
  Mora,F,,
  Negra,F,,
  Toro,M,Viejo,Mora
  Luna,F,Viejo,Negra
  Cria,F,Toro,Luna
  Pampa,M,,
  """

fn with_tool(scene: fn()) {
  scenarios.run(main, autostart: false, files: [("herd.csv", records)], scene)
}

fn printed(lines: Str) -> CommandResult { CommandResult { stdout: "{lines}\n" } }

fn refused(message: Str) -> CommandResult {
  CommandResult { exit_code: 1, stderr: "herd: {message}\n" }
}

test "inbreeding lists every animal" with scenarios {
  expected = """
    Animal  Inbreeding  Exactly  Depth      Close through
    Viejo       0.000%  0        0 shallow
    Mora        0.000%  0        0 shallow
    Negra       0.000%  0        0 shallow
    Toro        0.000%  0        1 shallow
    Luna        0.000%  0        1 shallow
    Cria       12.500%  1/8      2          Viejo 2x2
    Pampa       0.000%  0        0 shallow

    shallow: fewer than 2 complete generations on record, so the true figure may be higher.
    """
  with_tool(() => {
    expect run_command("inbreeding herd.csv --generations 2") == printed(expected)
  })
}

test "three complete generations are needed unless the breeder says otherwise" with scenarios {
  with_tool(() => {
    expect run_command("inbreeding herd.csv").stdout.contains("1/8      2 shallow ")
    expect not run_command("inbreeding herd.csv --generations 0").stdout.contains("shallow")
  })
}

test "ancestors are named from the breeder's threshold up" with scenarios {
  with_tool(() => {
    expect run_command("inbreeding herd.csv --close 12.5%").stdout.contains("Viejo 2x2")
    expect not run_command("inbreeding herd.csv --close 12.51%").stdout.contains("Viejo 2x2")
    expect run_command("inbreeding herd.csv --close 12.5").exit_code == 2
  })
}

test "a row names three ancestors, and counts the rest" with scenarios {
  double_cousins = """
    id,sex,sire,dam
    Cria,F,Toro,Luna
    Toro,M,AB1,CD1
    Luna,F,CD2,AB2
    AB1,M,A,B
    AB2,F,A,B
    CD1,F,C,D
    CD2,M,C,D
    """
  with_tool(() => {
    write_file("herd.csv", double_cousins)
    expect run_command("inbreeding herd.csv").stdout.lines()[1]
      == "Cria       12.500%  1/8      3          A 3x3, B 3x3, C 3x3 and 1 more"
  })
}

// The shares are 1/8 each for Toro and Luna, and 1/16 for Viejo.
test "a row names an ancestor that's behind two other shared ancestors" with scenarios {
  full_siblings = """
    id,sex,sire,dam
    Cria,F,Pampa,Alba
    Toro,M,Viejo,
    Luna,F,Viejo,
    Pampa,M,Toro,Luna
    Alba,F,Toro,Luna
    """
  with_tool(() => {
    write_file("herd.csv", full_siblings)
    expect run_command("inbreeding herd.csv --generations 2").stdout.lines()[1]
      == "Cria       31.250%  5/16     2          Toro 2x2, Luna 2x2, Viejo 3x3"
  })
}

test "parents with no row are pointed out, and can't control the terminal" with scenarios {
  with_tool(() => {
    write_file("herd.csv", "id,sex,sire,dam\nLuna,F,Tor0,Mora\u{1b}[2J\n")
    expect run_command("inbreeding herd.csv").stdout
      .ends_with("These parents have no row, and are taken as founders: Tor0, Mora\u{fffd}[2J\n")
  })
}

test "kinship names the shared ancestors, with the largest share first" with scenarios {
  expected = """
    Kinship of Cria and Toro: 31.250% (5/16) shallow

    Shared ancestor    Share  Exactly
    Toro             25.000%  1/4
    Viejo             6.250%  1/16

    Animal  Depth
    Cria    2
    Toro    1 shallow

    shallow: fewer than 2 complete generations on record, so the true figure may be higher.
    """
  with_tool(() => {
    expect run_command("kinship herd.csv cria TORO --generations 2") == printed(expected)
    expect run_command("kinship herd.csv Toro Cria").stdout
      .starts_with("Kinship of Toro and Cria: 31.250% (5/16) shallow\n")
  })
}

test "kinship says when no ancestor is shared" with scenarios {
  expected = """
    Kinship of Pampa and Luna: 0.000% (0)

    They have no shared ancestor on record.

    Animal  Depth
    Pampa   0
    Luna    1
    """
  with_tool(() => {
    expect run_command("kinship herd.csv Pampa Luna --generations 0") == printed(expected)
  })
}

test "an animal that isn't in the pedigree is refused" with scenarios {
  with_tool(() => {
    expect run_command("kinship herd.csv Toro Lnua") == refused("Lnua isn't in the pedigree")
  })
}

// Cria is Toro's daughter, so she needs Pampa's one place more than Luna does.
test "plan assigns the cows that are listed" with scenarios {
  expected = """
    Cows with a bull: 3 of 3
    Kinship limit: 12.500% (1/8)
    Mean calf inbreeding: 4.167% (1/24) shallow

    Cow    Bull   Calf inbreeding  Exactly  Cow depth  Bull depth  Close through
    Luna   Toro           12.500%  1/8      1          1           Viejo 2x2
    Cria   Pampa           0.000%  0        2          0 shallow
    Negra  Toro            0.000%  0        0 shallow  1

    Bull   Cows  Capacity
    Toro      2         5
    Pampa     1         1

    shallow: fewer than 1 complete generation on record, so the true figure may be higher.
    """
  with_tool(() => {
    write_file("bulls.csv", "id,capacity\nToro,5\nPampa,1\n")
    write_file("cows.csv", "id\nLuna\nCria\nNegra\n")
    expect run_command(
      "plan herd.csv --bulls bulls.csv --cows cows.csv --limit 1/8 --generations 1"
    ) == printed(expected)
  })
}

// A pairing that's over the limit has its ancestors named, even if it doesn't count as close.
test "plan says why cows are left out, and ends with 3" with scenarios {
  expected = """
    Cows with a bull: 1 of 4
    Kinship limit: 12.500% (1/8)
    Mean calf inbreeding: 0.000% (0)

    Cow    Bull  Calf inbreeding  Exactly  Cow depth  Bull depth  Close through
    Negra  Toro           0.000%  0        0          1

    Left out  Why                 Least related  Calf inbreeding  Exactly  Cow depth  Bull depth  Close through
    Mora      over the limit      Toro                   25.000%  1/4      0          1           Mora 2x1
    Luna      her bulls are full  Toro                   12.500%  1/8      1          1
    Cria      over the limit      Toro                   31.250%  5/16     2          1           Toro 1x2, Viejo 2x3

    Bull   Cows  Capacity
    Toro      1         1
    Pampa     0         0
    """
  with_tool(() => {
    write_file("bulls.csv", "id,capacity\nToro,1\nPampa,0\n")
    expect run_command("plan herd.csv --bulls bulls.csv --limit 12.5% --generations 0 --close 1/2")
      == CommandResult { ..printed(expected), exit_code: 3 }
  })
}

// Toro has one complete generation, Cria two and Mora none. A limit of 0 leaves either cow out.
test "the warning is given if just the bull is shallow, or just the cow" with scenarios {
  (cow, generations) = each(("Cria", 2), ("Mora", 1))
  with_tool(() => {
    write_file("bulls.csv", "id,capacity\nToro,1\n")
    write_file("cows.csv", "id\n{cow}\n")
    options = "--limit {each(0, 1)} --generations {generations}"
    expect run_command("plan herd.csv --bulls bulls.csv --cows cows.csv {options}").stdout
      .ends_with("on record, so the true figure may be higher.\n")
  })
}

// Nothing is known of Pampa's parents, so he may be a close relative of Cria's.
test "the figure at the top of a report is marked if it rests on a shallow pedigree"
    with scenarios {
  with_tool(() => {
    write_file("bulls.csv", "id,capacity\nPampa,1\n")
    write_file("cows.csv", "id\nCria\n")
    (command, line) = each(
      ("kinship herd.csv Cria Pampa", "Kinship of Cria and Pampa"),
      ("plan herd.csv --bulls bulls.csv --cows cows.csv --limit 0", "Mean calf inbreeding"),
    )
    expect run_command("{command} --generations 2").stdout.contains("{line}: 0.000% (0) shallow\n")
  })
}

test "plan copes with no bulls, and with no cows" with scenarios {
  no_bulls = """
    Cows with a bull: 0 of 1
    Kinship limit: 0.000% (0)

    Left out  Why                   Least related  Calf inbreeding  Exactly  Cow depth  Bull depth  Close through
    Luna      no bull is available
    """
  with_tool(() => {
    command = "plan herd.csv --bulls bulls.csv --cows cows.csv --limit 0"
    write_file("bulls.csv", "id,capacity\n")
    write_file("cows.csv", "id\nLuna\n")
    expect run_command(command) == CommandResult { ..printed(no_bulls), exit_code: 3 }
    write_file("cows.csv", "id\n")
    expect run_command(command) == printed("Cows with a bull: 0 of 0\nKinship limit: 0.000% (0)")
  })
}

test "plan needs a limit, and names the file that has a mistake" with scenarios {
  with_tool(() => {
    write_file("bulls.csv", "id,capacity\nLuna,5\n")
    expect run_command("plan herd.csv --bulls bulls.csv").exit_code == 2
    expect run_command("plan herd.csv --bulls bulls.csv --limit 0")
      == refused("bulls.csv, line 2: Luna isn't a male")
  })
}

test "a loop is refused and shown" with scenarios {
  with_tool(() => {
    write_file("herd.csv", records.replace("Viejo,M,,", "Viejo,M,,Cria"))
    write_file("bulls.csv", "id,capacity\nPampa,5\n")
    command = each(
      "inbreeding herd.csv",
      "kinship herd.csv Pampa Mora",
      "plan herd.csv --bulls bulls.csv --limit 1",
    )
    expect run_command(command) == refused(
      "herd.csv, line 2: Viejo is its own ancestor: Viejo -> dam Cria -> sire Toro -> sire Viejo"
    )
  })
}

const runs_over = "a cell runs over more than one line: remove the line break or the stray quote"

fn plan_for_toro(pedigree: Str) -> CommandResult {
  write_file("herd.csv", pedigree)
  write_file("bulls.csv", "id,capacity\nToro,5\n")
  run_command("plan herd.csv --bulls bulls.csv --limit 1/16")
}

// Without Luna's row, nothing shows that Alba is Toro's granddaughter.
test "ditto marks can't swallow a row of the pedigree" with scenarios {
  dittoed = """
    id,sex,sire,dam,notes
    Toro,M,,,bought
    Mora,F,,,"
    Luna,F,Toro,Mora,"
    Alba,F,,Luna,
    """
  with_tool(() => {
    expect plan_for_toro(dittoed) == refused("herd.csv, line 3: {runs_over}")
  })
}

test "ditto marks can't swallow a listed cow or bull" with scenarios {
  (file, dittoed) = each(
    ("cows.csv", "id;paddock\r\nMora;north\r\nLuna;\"\r\nCria;\"\r\n"),
    ("bulls.csv", "id,capacity,owner\nViejo,1,us\nToro,1,\"\nPampa,1,\"\n"),
  )
  with_tool(() => {
    write_file("bulls.csv", "id,capacity\nToro,5\n")
    write_file("cows.csv", "id\nNegra\n")
    write_file(file, dittoed)
    expect run_command("plan herd.csv --bulls bulls.csv --limit 1/16 --cows cows.csv")
      == refused("{file}, line 3: {runs_over}")
  })
}

// A spreadsheet exports a ditto mark as four quotes. This one makes Alba Toro's daughter.
test "a ditto mark can't be a sire" with scenarios {
  with_tool(() => {
    expect plan_for_toro("id,sex,sire,dam\nToro,M,,\nLuna,F,Toro,Mora\nAlba,F,\"\"\"\",Negra\n")
      == refused("herd.csv, line 4: the sire of Alba isn't a name")
  })
}

test "two calves of an unknown sire aren't half siblings" with scenarios {
  expected = """
    Cows with a bull: 1 of 1
    Kinship limit: 6.250% (1/16)
    Mean calf inbreeding: 0.000% (0) shallow

    Cow   Bull  Calf inbreeding  Exactly  Cow depth  Bull depth  Close through
    Luna  Toro           0.000%  0        0 shallow  0 shallow

    Bull  Cows  Capacity
    Toro     1         5

    shallow: fewer than 3 complete generations on record, so the true figure may be higher.

    These parents have no row, and are taken as founders: Mora, Negra
    """
  with_tool(() => {
    expect plan_for_toro("id,sex,sire,dam\nToro,M,desconocido,Mora\nLuna,F,desconocido,Negra\n")
      == printed(expected)
  })
}

test "a mark for an unknown parent adds no depth, and can't be an id" with scenarios {
  marked = """
    id,sex,sire,dam
    Toro,M,--,S/D
    Luna,F,--, Desconocida\u{20}
    Mora,F,nn,Sin Datos
    Negra,F,??,sin dato
    Overa,F,-?-,---
    Alba,F,Toro,Luna
    """
  expected = """
    Animal  Inbreeding  Exactly  Depth      Close through
    Toro        0.000%  0        0 shallow
    Luna        0.000%  0        0 shallow
    Mora        0.000%  0        0 shallow
    Negra       0.000%  0        0 shallow
    Overa       0.000%  0        0 shallow
    Alba        0.000%  0        1

    shallow: fewer than 1 complete generation on record, so the true figure may be higher.
    """
  with_tool(() => {
    write_file("herd.csv", marked)
    expect run_command("inbreeding herd.csv --generations 1") == printed(expected)
    write_file("herd.csv", "id,sex,sire,dam\nToro,M,,\ns/d,F,Toro,\n")
    expect run_command("inbreeding herd.csv")
      == refused(`herd.csv, line 3: "s/d" can't be an animal's id`)
  })
}

test "a name that only contains a mark is a name, and a note may hold quotes" with scenarios {
  tagged = """
    id,sex,sire,dam,notes
    Toro,M,NN-12,Ñ,"52"" tall, polled"
    Luna,F,NN-12,407,\"\"\"\"
    """
  expected = """
    Kinship of Toro and Luna: 12.500% (1/8)

    Shared ancestor    Share  Exactly
    NN-12            12.500%  1/8

    Animal  Depth
    Toro    1
    Luna    1

    These parents have no row, and are taken as founders: NN-12, Ñ, 407
    """
  with_tool(() => {
    write_file("herd.csv", tagged)
    expect run_command("kinship herd.csv Toro Luna --generations 1") == printed(expected)
  })
}

test "a file that can't be read ends the run with 2" with scenarios {
  with_tool(() => {
    expect run_command("inbreeding x")
      == CommandResult { exit_code: 2, stderr: "herd: \"x\": no such file or folder\n" }
  })
}

test "a reader that goes away ends the run quietly" with scenarios {
  with_tool(() => {
    process = start_command("inbreeding herd.csv")
    process.close_output()
    expect process.wait_for_exit(1m) == 141
  })
}

test "damaged records are read or refused, and never crash" (position: u16, new_byte: u8?) {
  var input = copy records.bytes
  index = Int(position) % input.size
  if new_byte is some(byte) { input[index] = byte } else { input.truncate(index) }
  _ = Herd.read(input.utf8_lossy()) catch _ { return }
}

fn drawn_setting(seed: u32, is_grouped: Bool) -> Setting {
  var rng = random.new(seed)
  pedigree = if is_grouped { grouped_pedigree(seed) } else { tangled_pedigree(seed) }
  Setting {
    animals: pedigree.animals,
    ways: namings(pedigree.animals, pedigree.groups),
    groups: if is_grouped { pedigree.groups } else { none },
    needed: rng.below(4),
    close: rng.below(5) * certain / 16,
  }
}

fn run_on(setting: Setting, command: Str) -> CommandResult {
  groups = setting.groups else []
  write_file("herd.csv", as_csv(setting.animals, groups))
  write_file("groups.csv", groups_csv(setting.animals, groups))
  run_command("{command} {setting.options()}")
}

test "all that inbreeding prints matches the models" (seed: u32) with scenarios {
  setting = drawn_setting(seed, each(false, true))
  var rows: List<Cells> = [["Animal", "Inbreeding", "Exactly", "Depth", "Close through"]]
  var shown = List<Size>()
  for at, animal in setting.animals {
    figure = setting.inbreeding(at)
    var row = [setting.name(at)] + figure_cells(figure) + [setting.depth_cell(at)]
    if animal.dam is some(dam) and figure >= setting.close {
      row += setting.ancestors_cell(setting.possible_sires(at), dam)
    }

    rows.push(row)
    shown.push(at)
  }

  with_tool(() => {
    run = run_on(setting, "inbreeding herd.csv")
    expect run.exit_code == 0 and sections_of(run.stdout) == [rows] + setting.foot(shown)
  })
}

test "all that kinship prints matches the models" (seed: u32, a: u8, b: u8) with scenarios {
  setting = drawn_setting(seed, each(false, true))
  one = Int(a) % setting.animals.size
  other = Int(b) % setting.animals.size
  var shares: List<Cells> = [["Shared ancestor", "Share", "Exactly"]]
  for ancestor in setting.behind([one], other)
      .sorted_by(ancestor => -setting.share(one, other, ancestor)) {
    shares.push([setting.name(ancestor)] + figure_cells(setting.share(one, other, ancestor)))
  }

  figure = in_full(setting.kinship(one, other)) + setting.mark([one, other])
  headline: Cells = ["Kinship of A{one} and A{other}: {figure}"]
  worst: Cells = ["At worst: {in_full(setting.worst(one, other))}{setting.mark([one, other])}"]
  sections: List<List<Cells>> = [
    [headline] + setting.if_grouped(worst),
    if shares.size > 1 { shares } else { [["They have no shared ancestor on record."]] },
    [
      ["Animal", "Depth"],
      ["A{one}", setting.depth_cell(one)],
      ["A{other}", setting.depth_cell(other)],
    ],
  ]
  with_tool(() => {
    run = run_on(setting, "kinship herd.csv A{one} A{other}")
    expect run.exit_code == 0 and sections_of(run.stdout) == sections + setting.foot([one, other])
  })
}

// Some of the herd's cows and bulls, in an order that isn't the pedigree's.
type Drawn {
  setting: Setting,
  cows: List<Size>,
  bulls: List<Size>,
  capacities: List<Int>,
  limit: Int,
}

fn drawn_season(seed: u32, is_grouped: Bool) -> Drawn {
  setting = drawn_setting(seed, is_grouped)
  var rng = random.new(~seed)
  var animals = List.filled_by(setting.animals.size, i => Size(i))
  rng.shuffle(edit animals)
  cows = copy animals.filter(animal => setting.animals[animal].sex == :female).first_items(6)
  bulls = copy animals.filter(animal => setting.animals[animal].sex == :male).first_items(3)
  capacities = bulls.map(_ => rng.below(4))
  Drawn { setting, cows, bulls, capacities, limit: rng.below(6) * certain / 16 }
}

fn Drawn.pairing_cells(self, cow: Size, bull: Size) -> Cells {
  figure = @setting.kinship(cow, bull)
  worst = @setting.worst(cow, bull)
  var cells =
    [@setting.name(bull)] + figure_cells(figure) + @setting.if_grouped(figure_cells(worst)[0])
  cells += [@setting.depth_cell(cow), @setting.depth_cell(bull)]
  if figure >= @setting.close or worst > @limit { cells += @setting.ancestors_cell([bull], cow) }
  cells
}

// The whole report of a plan that has these mates.
fn Drawn.report(self, mates: [Size?]) -> List<List<Cells>> {
  var figures: Cells = ["Calf inbreeding", "Exactly"]
  figures += @setting.if_grouped(Text("At worst"))
  figures += ["Cow depth", "Bull depth", "Close through"]
  var served: List<Cells> = [["Cow", "Bull"] + figures]
  var left_out: List<Cells> = [["Left out", "Why", "Least related"] + figures]
  var bulls: List<Cells> = [["Bull", "Cows", "Capacity"]]
  var shown = List<Size>(), mated = List<Size>(), available = List<Size>(), total = 0
  for at, bull in @bulls {
    bulls.push([@setting.name(bull), "{mates.count(mate => mate == bull)}", "{@capacities[at]}"])
    if @capacities[at] > 0 { available.push(bull) }
  }

  for at, cow in @cows {
    if mates[at] is some(bull) {
      served.push([@setting.name(cow)] + @pairing_cells(cow, bull))
      mated += [cow, bull]
      shown += [cow, bull]
      total += @setting.kinship(cow, bull)
    } else if available.min_by(bull => @setting.worst(cow, bull)) is some(bull) {
      why: Text = if @setting.worst(cow, bull) > @limit {
        "over the limit"
      } else {
        "her bulls are full"
      }

      left_out.push([@setting.name(cow), why] + @pairing_cells(cow, bull))
      shown += [cow, bull]
    } else {
      left_out.push([@setting.name(cow), "no bull is available"])
    }
  }

  calves = served.size - 1
  var summary: List<Cells> = [
    ["Cows with a bull: {calves} of {@cows.size}"],
    ["Kinship limit: {in_full(@limit)}"],
  ]
  if calves > 0 {
    summary.push(["Mean calf inbreeding: {in_full(total, calves)}{@setting.mark(mated)}"])
  }

  [summary] + [served, left_out, bulls].filter(rows => rows.size > 1) + @setting.foot(shown)
}

fn Drawn.run_plan(self, cows_file: Str, typed_limit: Str) -> CommandResult {
  write_file("cows.csv", cows_file)
  write_file(
    "bulls.csv",
    "id,capacity\n"
      + List.filled_by(@bulls.size, at => "A{@bulls[at]},{@capacities[at]}\n").join(""),
  )
  run_on(@setting, "plan herd.csv --bulls bulls.csv --cows cows.csv --limit {typed_limit}")
}

// Several plans may be equally good, so the pairs are taken from the report, and then judged.
// `choices` has the animal that was chosen for each cow, if any.
fn Drawn.expect_best_plan(self, run: CommandResult, choices: [Size?]) {
  Drawn { setting, cows, bulls, capacities, limit } = self
  sections = sections_of(run.stdout)
  rows = sections.filter(section => section[0][0] == "Cow").flat_map(section => copy section)
  mates =
    cows.map(cow => bulls.filter(bull => rows.any(row => row[..2] == ["A{cow}", "A{bull}"])).min())
  expect sections == @report(mates)

  var left_out = 0, total = 0, undecided = List<Size>()
  for at, cow in cows {
    expect setting.kinship(cow, mates[at]) <= limit
    if mates[at] is some(bull) { expect setting.worst(cow, bull) <= limit }
    if choices[at] is not none {
      expect mates[at] == choices[at]
      continue
    }

    undecided.push(cow)
    if mates[at] is none { left_out += 1 }
    total += setting.kinship(cow, mates[at])
  }

  var room = copy capacities
  for at, bull in bulls {
    expect mates.count(mate => mate == bull) <= capacities[at]
    room[at] -= choices.count(choice => choice == bull)
  }

  kinships = undecided.map(cow => bulls.map(bull => {
    if setting.worst(cow, bull) > limit { limit + 1 } else { setting.kinship(cow, bull) }
  }))

  expect (left_out, total) == best_score(kinships, edit room, limit)
  expect run.exit_code == if left_out == 0 { 0 } else { 3 }
}

test "the plan that's printed is the best within the limits, and the rest matches the models" (
  seed: u32,
) with scenarios {
  drawn = drawn_season(seed, each(false, true))
  cows_file = "id\n" + drawn.cows.map(cow => "A{cow}\n").join("")
  with_tool(() => {
    run = drawn.run_plan(cows_file, figure_cells(drawn.limit)[Int(seed) % 2])
    drawn.expect_best_plan(run, List<Size?>.filled(drawn.cows.size, none))
  })
}

// What's wrong with the last of these choices for the first cows, if anything.
fn Drawn.clash(self, choices: [Size?]) -> Text? {
  cow = @cows[choices.size - 1]
  bull = try choices[choices.size - 1]
  if @setting.worst(cow, bull) > @limit {
    at_worst = if @setting.groups is none { "" } else { " at worst" }
    return "the kinship of A{cow} and A{bull} is over the limit{at_worst}"
  }

  capacity = @capacities[@bulls.find(bull) else panic("he's listed")]
  if choices.count(choice => choice == bull) <= capacity { return none }
  "A{bull} is chosen for more cows than his capacity of {capacity}"
}

test "the plan is the best around the choices, or the first that clashes is refused" (seed: u32)
    with scenarios {
  drawn = drawn_season(seed, each(false, true))
  var rng = random.new(seed ^ 0xb011), choices = List<Size?>(), clashes = List<Text>()
  var cows_file = "id,bull\n"
  for at, cow in drawn.cows {
    choices.push(if rng.chance(0.6) { rng.choice(drawn.bulls) } else { none })

    // Most clashes are taken back, or few files would get a plan.
    if drawn.clash(choices) is some(message) {
      if rng.chance(0.8) { choices[at] = none } else { clashes.push("line {at + 2}: {message}") }
    }

    cell = if choices[at] is some(bull) { "a{bull}" } else { unknown_mark(edit rng) }
    cows_file.add("A{cow},{cell}\n")
  }

  with_tool(() => {
    run = drawn.run_plan(cows_file, figure_cells(drawn.limit)[1])
    if clashes.first() is some(first) {
      expect run == refused("cows.csv, {first}")
    } else {
      drawn.expect_best_plan(run, choices)
    }
  })
}

test "a column bull with no name in it gives exactly the report without it" (seed: u32)
    with scenarios {
  drawn = drawn_season(seed, each(false, true))
  var rng = random.new(seed), plain = "id\n", marked = "id,bull\n"
  for cow in drawn.cows {
    plain.add("A{cow}\n")
    marked.add("A{cow},{unknown_mark(edit rng)}\n")
  }

  with_tool(() => {
    expected = drawn.run_plan(plain, "1/8")
    expect expected.exit_code is 0 | 3 and drawn.run_plan(marked, "1/8") == expected
  })
}

test "a mark for an unknown parent gives exactly the report that a blank gives" (seed: u32)
    with scenarios {
  Drawn { setting, bulls, .. } = drawn_season(seed, false)
  blank = as_csv(setting.animals)
  var rng = random.new(seed), marked = ""
  for line in blank.lines() {
    cells =
      line.split(',').map(cell => if cell.is_empty() { unknown_mark(edit rng) } else { Text(cell) })
    marked.add("{cells.join(",")}\n")
  }

  command = each(
    "inbreeding herd.csv",
    "kinship herd.csv A0 A{setting.animals.size - 1}",
    "plan herd.csv --bulls bulls.csv --limit 1/8",
  )
  with_tool(() => {
    write_file("bulls.csv", "id,capacity\n" + bulls.map(bull => "A{bull},2\n").join(""))
    write_file("herd.csv", blank)
    expected = run_command(command)
    expect expected.exit_code is 0 | 3
    write_file("herd.csv", marked)
    expect run_command(command) == expected
  })
}

test "inbreeding is averaged over a group's bulls" with scenarios {
  pedigree = """
    id,sex,sire,dam
    Toro,M,,
    Indio,M,,
    Mora,F,,
    Negra,F,,
    Pampa,M,Toro,Negra
    Luna,F,Toro,Mora
    Alba,F,Norte,Luna
    Brisa,F,Sur,Luna
    """
  expected = """
    Animal  Inbreeding  Exactly  Depth      Close through
    Toro        0.000%  0        0 shallow
    Indio       0.000%  0        0 shallow
    Mora        0.000%  0        0 shallow
    Negra       0.000%  0        0 shallow
    Pampa       0.000%  0        1 shallow
    Luna        0.000%  0        1 shallow
    Alba       12.500%  1/8      1 shallow  Toro 1x2
    Brisa      12.500%  1/8      2          Toro 2x2

    shallow: fewer than 2 complete generations on record, so the true figure may be higher.

    Figures are averages over the possible sires.
    """
  with_tool(() => {
    write_file("herd.csv", pedigree)
    write_file("groups.csv", "group,bull\nNorte,Toro\nNorte,Pampa\nNorte,Indio\nSur,Pampa\n")
    expect run_command("inbreeding herd.csv --groups groups.csv --generations 2")
      == printed(expected)
  })
}

test "a loop through a possible sire is refused and shown" with scenarios {
  pedigree = """
    id,sex,sire,dam
    Toro,M,,
    Luna,F,Norte,Mora
    Rayo,M,Toro,Luna
    """
  with_tool(() => {
    write_file("herd.csv", pedigree)
    write_file("groups.csv", "group,bull\nNorte,Toro\nNorte,Rayo\n")
    expect run_command("inbreeding herd.csv --groups groups.csv") == refused(
      "herd.csv, line 3: Luna is its own ancestor: Luna -> possible sire Rayo -> dam Luna"
    )
  })
}

test "a mistake in the groups names their file" with scenarios {
  pedigree = """
    id,sex,sire,dam
    Toro,M,,
    Pampa,M,,
    Luna,F,Norte,Mora
    """
  with_tool(() => {
    write_file("herd.csv", pedigree)
    write_file("groups.csv", "group,bull\nNorte,Toro\nSur,Toro\nNorte,Pampa\n NORTE ,toro\n")
    expect run_command("inbreeding herd.csv --groups groups.csv")
      == refused("groups.csv, line 5: toro is listed twice in NORTE")
  })
}

test "the groups' file is read like the others, and a group isn't an animal" with scenarios {
  with_tool(() => {
    command = "kinship herd.csv Toro Norte --groups groups.csv"
    expect run_command(command).exit_code == 2
    write_file("groups.csv", "group,id\nNorte,Toro\n")
    expect run_command(command) == refused("groups.csv, line 1: there's no column named bull")
    write_file("groups.csv", "Bull;notes;GROUP\nToro;\";Norte\nPampa;\";Norte\n")
    expect run_command(command) == refused("groups.csv, line 2: {runs_over}")
    write_file("groups.csv", "Bull;notes;GROUP\r\n;;\r\nToro;;Norte\r\n")
    expect run_command(command) == refused("Norte isn't in the pedigree")
  })
}

test "a daughter of one of three bulls has a kinship of 1/12 with each, and 1/4 at worst"
    with scenarios {
  pedigree = """
    id,sex,sire,dam
    Toro,M,,
    Pampa,M,,
    Indio,M,,
    Luna,F,Norte,Mora
    """
  expected = """
    Kinship of Luna and Toro: 8.333% (1/12) shallow
    At worst: 25.000% (1/4) shallow

    Shared ancestor   Share  Exactly
    Toro             8.333%  1/12

    Animal  Depth
    Luna    1
    Toro    0 shallow

    shallow: fewer than 1 complete generation on record, so the true figure may be higher.

    These parents have no row, and are taken as founders: Mora

    Figures are averages over the possible sires.
    """
  with_tool(() => {
    write_file("herd.csv", pedigree)
    write_file("groups.csv", "group,bull\nNorte,Toro\nNorte,Pampa\nNorte,Indio\n")
    expect run_command("kinship herd.csv Luna Toro --groups groups.csv --generations 1")
      == printed(expected)
  })
}

test "two calves of one group have their sires drawn separately" with scenarios {
  pedigree = """
    id,sex,sire,dam
    Toro,M,,
    Pampa,M,,
    Indio,M,,
    Mora,F,,
    Negra,F,,
    Luna,F,Norte,Mora
    Rayo,M,Norte,Negra
    """
  expected = """
    Kinship of Rayo and Luna: 6.250% (1/16)
    At worst: 12.500% (1/8)

    Shared ancestor   Share  Exactly
    Toro             3.125%  1/32
    Pampa            3.125%  1/32

    Animal  Depth
    Rayo    1
    Luna    1

    These groups are no calf's sire: Sur

    Figures are averages over the possible sires.
    """
  with_tool(() => {
    write_file("herd.csv", pedigree)
    write_file("groups.csv", "group,bull\nNorte,Toro\nNorte,Pampa\nSur,Pampa\nSur,Indio\n")
    expect run_command("kinship herd.csv Rayo Luna --groups groups.csv --generations 1")
      == printed(expected)
  })
}

test "a dam's settled sire is also behind her son" with scenarios {
  pedigree = """
    id,sex,sire,dam
    Toro,M,,
    Pampa,M,,
    Indio,M,,
    Mora,F,,
    Luna,F,Norte,Mora
    Rayo,M,Sur,Luna
    """
  expected = """
    Kinship of Luna and Rayo: 28.125% (9/32)
    At worst: 37.500% (3/8)

    Shared ancestor    Share  Exactly
    Luna             25.000%  1/4
    Pampa             3.125%  1/32

    Animal  Depth
    Luna    1
    Rayo    1

    Figures are averages over the possible sires.
    """
  with_tool(() => {
    write_file("herd.csv", pedigree)
    write_file("groups.csv", "group,bull\nNorte,Toro\nNorte,Pampa\nSur,Pampa\nSur,Indio\n")
    expect run_command("kinship herd.csv Luna Rayo --groups groups.csv --generations 1")
      == printed(expected)
  })
}

// Luna's average with either bull is within the limit, but each may be her sire.
test "the limit applies to the kinship at worst" with scenarios {
  pedigree = """
    id,sex,sire,dam
    Toro,M,,
    Pampa,M,,
    Indio,M,,
    Bayo,M,,
    Moro,M,,
    Mora,F,,
    Negra,F,,
    Luna,F,Norte,Mora
    Perla,F,Toro,Negra
    Alba,F,Pampa,Luna
    """
  expected = """
    Cows with a bull: 2 of 3
    Kinship limit: 6.250% (1/16)
    Mean calf inbreeding: 1.250% (1/80)

    Cow    Bull   Calf inbreeding  Exactly  At worst  Cow depth  Bull depth  Close through
    Perla  Pampa           0.000%  0          0.000%  1          0
    Alba   Toro            2.500%  1/40       2.500%  1          0

    Left out  Why             Least related  Calf inbreeding  Exactly  At worst  Cow depth  Bull depth  Close through
    Luna      over the limit  Toro                    5.000%  1/20      25.000%  1          0           Toro 1x2

    Bull   Cows  Capacity
    Toro      1         3
    Pampa     1         3

    Figures are averages over the possible sires.
    """
  with_tool(() => {
    write_file("herd.csv", pedigree)
    write_file(
      "groups.csv",
      "group,bull\nNorte,Toro\nNorte,Pampa\nNorte,Indio\nNorte,Bayo\nNorte,Moro\n",
    )
    write_file("bulls.csv", "id,capacity\nToro,3\nPampa,3\n")
    write_file("cows.csv", "id\nLuna\nPerla\nAlba\n")
    expect run_command(
      "plan herd.csv --bulls bulls.csv --cows cows.csv --limit 1/16 --groups groups.csv --generations 0"
    ) == CommandResult { ..printed(expected), exit_code: 3 }
  })
}

test "doubts further back stay averaged in a plan" with scenarios {
  pedigree = """
    id,sex,sire,dam
    Toro,M,,
    Pampa,M,,
    Indio,M,,
    Bayo,M,,
    Moro,M,,
    Gaucho,M,,
    Zaino,M,,
    Mora,F,,
    Negra,F,,
    Luna,F,Norte,Mora
    Alba,F,Bayo,Luna
    Rayo,M,Sur,Negra
    Perla,F,Rayo,Luna
    """
  expected = """
    Cows with a bull: 2 of 2
    Kinship limit: 12.500% (1/8)
    Mean calf inbreeding: 3.646% (7/192) shallow

    Cow    Bull  Calf inbreeding  Exactly  At worst  Cow depth  Bull depth  Close through
    Alba   Rayo           3.125%  1/32      12.500%  1          1           Bayo 2x2
    Perla  Toro           4.167%  1/24       4.167%  2          0 shallow   Toro 1x3

    Bull  Cows  Capacity
    Toro     1         2
    Rayo     1         2

    shallow: fewer than 1 complete generation on record, so the true figure may be higher.

    Figures are averages over the possible sires.
    """
  with_tool(() => {
    write_file("herd.csv", pedigree)
    write_file(
      "groups.csv",
      "group,bull\nNorte,Toro\nNorte,Pampa\nNorte,Indio\nSur,Moro\nSur,Bayo\nSur,Gaucho\nSur,Zaino\n",
    )
    write_file("bulls.csv", "id,capacity\nToro,2\nRayo,2\n")
    write_file("cows.csv", "id\nAlba\nPerla\n")
    expect run_command(
      "plan herd.csv --bulls bulls.csv --cows cows.csv --limit 1/8 --groups groups.csv --generations 1"
    ) == printed(expected)
  })
}

// Luna's average is lower with Toro, who may be her sire, than with her two half brothers.
test "the least related bull is the lowest at worst, and then the first listed" with scenarios {
  pedigree = """
    id,sex,sire,dam
    Toro,M,,
    Pampa,M,,
    Indio,M,,
    Luna,F,Norte,Mora
    Rayo,M,,Mora
    Bayo,M,,Mora
    """
  with_tool(() => {
    write_file("herd.csv", pedigree)
    write_file("groups.csv", "group,bull\nNorte,Toro\nNorte,Pampa\nNorte,Indio\n")
    write_file("bulls.csv", "id,capacity\nToro,1\nBayo,1\nRayo,1\n")
    run = run_command("plan herd.csv --bulls bulls.csv --limit 1/10 --groups groups.csv")
    expect sections_of(run.stdout)[1][1][..6]
      == ["Luna", "over the limit", "Bayo", "12.500%", "1/8", "12.500%"]
  })
}

// What's left of a report without the lines and the column that --groups adds.
fn without_additions(report: Str) -> List<List<Cells>> {
  sections = sections_of(report)
  sections[..sections.size - 1].map(section => {
    column = section[0].find_where(heading => heading == "At worst")
    section
      .filter(row => not row[0].starts_with("At worst: "))
      .map(row => if column is some(at) and at < row.size {
        row[..at] + row[at + 1..]
      } else {
        copy row
      })
  })
}

test "a group of one bull gives the same figures and pairings as naming him" (seed: u32)
    with scenarios {
  Drawn { setting, bulls, .. } = drawn_season(seed, false)
  var rng = random.new(seed), animals = copy setting.animals, groups = List<Group>()
  for edit animal in animals {
    if animal.sire is some(sire) and rng.chance(0.7) {
      animal.sire = setting.animals.size + groups.size
      groups.push(Group { name: "G{groups.size}", bulls: [sire] })
    }
  }

  command = each(
    "inbreeding herd.csv",
    "kinship herd.csv A0 A{animals.size - 1}",
    "plan herd.csv --bulls bulls.csv --limit 1/8",
  )
  with_tool(() => {
    write_file("bulls.csv", "id,capacity\n" + bulls.map(bull => "A{bull},2\n").join(""))
    named = run_on(setting, command)
    grouped = run_on(Setting { ..setting, animals, groups }, command)
    expect named.exit_code is 0 | 3 and grouped.exit_code == named.exit_code
    expect without_additions(grouped.stdout) == sections_of(named.stdout)
  })
}

// Luna is Toro's daughter, and Alba his granddaughter.
const small_ranch = """
  id,sex,sire,dam
  Toro,M,,
  Indio,M,,
  Bayo,M,,
  Mora,F,,
  Negra,F,,
  Overa,F,,
  Luna,F,Toro,Mora
  Alba,F,Bayo,Luna
  Perla,F,Indio,Negra
  """

// Rayo is Luna's half brother if Toro, of the three bulls in Norte, is her sire.
const grouped_ranch = """
  id,sex,sire,dam
  Toro,M,,
  Pampa,M,,
  Indio,M,,
  Bayo,M,,
  Mora,F,,
  Negra,F,,
  Luna,F,Norte,Mora
  Rayo,M,Toro,Negra
  """

fn plan_with(pedigree: Str, bull_rows: Str, cows: Str, options: Str) -> CommandResult {
  write_file("herd.csv", pedigree)
  write_file("groups.csv", "group,bull\nNorte,Toro\nNorte,Pampa\nNorte,Indio\n")
  write_file("bulls.csv", "id,capacity\n{bull_rows}")
  write_file("cows.csv", cows)
  run_command("plan herd.csv --bulls bulls.csv --cows cows.csv {options}")
}

test "a cow goes to her chosen bull, though another is less related" with scenarios {
  expected = """
    Cows with a bull: 3 of 3
    Kinship limit: 12.500% (1/8)
    Mean calf inbreeding: 4.167% (1/24) shallow

    Cow   Bull   Calf inbreeding  Exactly  Cow depth  Bull depth  Close through
    Luna  Indio           0.000%  0        1          0 shallow
    Mora  Indio           0.000%  0        0 shallow  0 shallow
    Alba  Toro           12.500%  1/8      1          0 shallow   Toro 1x3

    Bull   Cows  Capacity
    Toro      1         1
    Indio     2         2

    shallow: fewer than 1 complete generation on record, so the true figure may be higher.
    """
  cows = "id,bull\nLuna,\nMora,\nAlba,Toro\n"
  with_tool(() => {
    expect plan_with(small_ranch, "Toro,1\nIndio,2\n", cows, "--limit 1/8 --generations 1")
      == printed(expected)
  })
}

// The herd of sample/herd.csv.
const sample_ranch = """
  id,sex,sire,dam
  Viejo,M,,
  Indio,M,,
  Mora,F,,
  Negra,F,,
  Overa,F,,
  Toro,M,Viejo,Mora
  Luna,F,Viejo,Negra
  Zaino,M,Indio,Overa
  Perla,F,Indio,Negra
  Pampa,M,Zaino,Luna
  Trueno,M,Toro,Perla
  Alba,F,Toro,Luna
  Brisa,F,Zaino,Perla
  Canela,F,Zaino,Mora
  Dalia,F,Toro,
  """

test "the column is found by name, and a mark for unknown leaves the choice to the plan"
    with scenarios {
  expected = """
    Cows with a bull: 4 of 4
    Kinship limit: 25.000% (1/4)
    Mean calf inbreeding: 12.500% (1/8) shallow

    Cow     Bull    Calf inbreeding  Exactly  Cow depth  Bull depth  Close through
    Alba    Trueno          18.750%  3/16     2          2           Toro 2x2, Viejo 3x3, Negra 3x3
    Brisa   Trueno          15.625%  5/32     2          2           Perla 2x2, Indio 3x3
    Canela  Pampa           12.500%  1/8      1 shallow  2           Zaino 2x2
    Dalia   Pampa            3.125%  1/32     0 shallow  2           Viejo 3x3

    Bull    Cows  Capacity
    Pampa      2         2
    Trueno     2         2

    shallow: fewer than 2 complete generations on record, so the true figure may be higher.

    These columns of the cows' file were ignored: paddock
    """
  cows = "Bull;id;paddock\r\n TRUENO ;Alba;north\r\n-;Brisa;north\r\npampa;Canela;south\r\ns/d;Dalia;south\r\n"
  with_tool(() => {
    expect plan_with(sample_ranch, "Pampa,2\nTrueno,2\n", cows, "--limit 1/4 --generations 2")
      == printed(expected)
  })
}

test "a choice may leave another cow without a bull" with scenarios {
  expected = """
    Cows with a bull: 1 of 2
    Kinship limit: 6.250% (1/16)
    Mean calf inbreeding: 0.000% (0)

    Cow    Bull   Calf inbreeding  Exactly  Cow depth  Bull depth  Close through
    Overa  Indio           0.000%  0        0          0

    Left out  Why                 Least related  Calf inbreeding  Exactly  Cow depth  Bull depth  Close through
    Luna      her bulls are full  Indio                   0.000%  0        1          0

    Bull   Cows  Capacity
    Toro      0         1
    Indio     1         1
    """
  cows = "id,bull\nLuna,\nOvera,Indio\n"
  with_tool(() => {
    expect plan_with(small_ranch, "Toro,1\nIndio,1\n", cows, "--limit 1/16 --generations 0")
      == CommandResult { ..printed(expected), exit_code: 3 }
  })
}

test "a bull can be chosen when there are groups" with scenarios {
  expected = """
    Cows with a bull: 2 of 2
    Kinship limit: 12.500% (1/8)
    Mean calf inbreeding: 2.083% (1/48) shallow

    Cow   Bull  Calf inbreeding  Exactly  At worst  Cow depth  Bull depth  Close through
    Mora  Bayo           0.000%  0          0.000%  0 shallow  0 shallow
    Luna  Rayo           4.167%  1/24      12.500%  1          1           Toro 2x2

    Bull  Cows  Capacity
    Rayo     1         1
    Bayo     1         1

    shallow: fewer than 1 complete generation on record, so the true figure may be higher.

    Figures are averages over the possible sires.
    """
  cows = "id,bull\nMora,\nLuna,Rayo\n"
  with_tool(() => {
    expect plan_with(
      grouped_ranch,
      "Rayo,1\nBayo,1\n",
      cows,
      "--limit 1/8 --generations 1 --groups groups.csv",
    ) == printed(expected)
  })
}

test "a column with no name in it chooses nothing" with scenarios {
  expected = """
    Cows with a bull: 2 of 2
    Kinship limit: 6.250% (1/16)
    Mean calf inbreeding: 0.000% (0)

    Cow    Bull   Calf inbreeding  Exactly  Cow depth  Bull depth  Close through
    Luna   Indio           0.000%  0        1          0
    Overa  Toro            0.000%  0        0          0

    Bull   Cows  Capacity
    Toro      1         1
    Indio     1         1
    """
  cows = "id,bull\nLuna,?\nOvera,\n"
  with_tool(() => {
    expect plan_with(small_ranch, "Toro,1\nIndio,1\n", cows, "--limit 1/16 --generations 0")
      == printed(expected)
  })
}

test "a chosen bull has to be in the bulls' file, and there's one column for him" with scenarios {
  (cows, message) = each(
    ("id,bull\nLuna,Indio\nMora,Bayo\n", "line 3: Bayo isn't in the list of bulls"),
    ("id,bull,Bull\nMora,Toro,Indio\n", "line 1: two columns are named bull"),
  )
  with_tool(() => {
    expect plan_with(small_ranch, "Toro,2\nIndio,2\n", cows, "--limit 1/4 --generations 0")
      == refused("cows.csv, {message}")
  })
}

test "a group can't be chosen" with scenarios {
  options = "--limit 1/4 --generations 0 --groups groups.csv"
  with_tool(() => {
    expect plan_with(grouped_ranch, "Toro,2\nPampa,2\nIndio,2\n", "id,bull\nMora,Norte\n", options)
      == refused("cows.csv, line 2: Norte isn't in the list of bulls")
  })
}

test "a choice that breaks the limit or a capacity is refused at its line" with scenarios {
  (rows, message) = each(
    ("Mora,\n\nluna,TORO\n", "line 4: the kinship of Luna and Toro is over the limit"),
    (
      "Mora,Toro\nLuna,\nAlba,Toro\n",
      "line 4: Toro is chosen for more cows than his capacity of 1",
    ),
    ("Mora,Bayo\n", "line 2: Bayo is chosen for more cows than his capacity of 0"),
    ("Luna,Toro\nMora,Pampa\n", "line 3: Pampa isn't in the list of bulls"),
  )
  with_tool(() => {
    expect plan_with(small_ranch, "Toro,1\nIndio,9\nBayo,0\n", "id,bull\n{rows}", "--limit 1/8")
      == refused("cows.csv, {message}")
  })
}

// Their average is 1/24.
test "a choice is held to the limit at worst" with scenarios {
  options = "--limit 1/16 --groups groups.csv"
  with_tool(() => {
    expect plan_with(grouped_ranch, "Rayo,1\nBayo,1\n", "id,bull\nLuna,Rayo\n", options)
      == refused("cows.csv, line 2: the kinship of Luna and Rayo is over the limit at worst")
  })
}

// Luna's sire is one of the bulls in Norte, and Toro and Bayo are both available.
fn plan_for_luna(groups: Str) -> CommandResult {
  write_file("herd.csv", "id,sex,sire,dam\nToro,M,,\nBayo,M,,\nLuna,F,Norte,\n")
  write_file("bulls.csv", "id,capacity\nToro,5\nBayo,5\n")
  write_file("groups.csv", groups)
  run_command("plan herd.csv --bulls bulls.csv --groups groups.csv --limit 0 --generations 0")
}

test "a misspelled group is listed as no calf's sire" with scenarios {
  expected = """
    Cows with a bull: 1 of 1
    Kinship limit: 0.000% (0)
    Mean calf inbreeding: 0.000% (0)

    Cow   Bull  Calf inbreeding  Exactly  At worst  Cow depth  Bull depth  Close through
    Luna  Toro           0.000%  0          0.000%  0          0

    Bull  Cows  Capacity
    Toro     1         5
    Bayo     0         5

    These groups are no calf's sire: Nrote

    Figures are averages over the possible sires.
    """
  with_tool(() => {
    expect plan_for_luna("group,bull\nNorte,Bayo\nNrote,Toro\n") == printed(expected)
  })
}

// A drawn season's four files, each as its rows of cells, for a test to make slips in.
type Files { herd: List<Cells>, groups: List<Cells>, bulls: List<Cells>, cows: List<Cells> }

fn drawn_files(seed: u32) -> Files {
  Drawn { setting, cows, bulls, .. } = drawn_season(seed, true)
  groups = setting.groups else []
  Files {
    herd: rows_of(as_csv(setting.animals, groups)),
    groups: rows_of(groups_csv(setting.animals, groups)),
    bulls: rows_of("id,capacity\n" + bulls.map(bull => "A{bull},6\n").join("")),
    cows: rows_of("id,bull\n" + cows.map(cow => "A{cow},\n").join("")),
  }
}

fn rows_of(text: Str) -> List<Cells> {
  text.lines().map(line => line.split(',').map(cell => Text(cell)))
}

fn text_of(rows: [Cells]) -> Text { rows.map(row => "{row.join(",")}\n").join("") }

fn Files.write(self) {
  write_file("herd.csv", text_of(@herd))
  write_file("groups.csv", text_of(@groups))
  write_file("bulls.csv", text_of(@bulls))
  write_file("cows.csv", text_of(@cows))
}

const every_command: List<Text> = [
  "inbreeding herd.csv --groups groups.csv",
  "kinship herd.csv A0 A0 --groups groups.csv",
  "plan herd.csv --groups groups.csv --bulls bulls.csv --cows cows.csv --limit 1",
]

test "every report lists just the groups that no sire's cell names" (seed: u32) with scenarios {
  var rng = random.new(seed), files = drawn_files(seed), childless = List<Text>()
  rng.shuffle(edit files.groups[1..])
  for edit row in files.groups[1..] {
    name = row[0] + pick(edit rng, ["", "", "X"])
    row[0] = pick(edit rng, [name, name.lower_ascii()])
    is_listed = childless.any(listed => listed.upper_ascii() == name)
    if not is_listed and not files.herd.any(calf => calf[2] == name) { childless.push(row[0]) }
  }

  with_tool(() => {
    files.write()
    run = run_command(every_command[each(0..3)])
    expect run.exit_code is 0 | 3
    expect run.stdout.lines()
        .filter_map(line => line.strip_prefix("These groups are no calf's sire: "))
      == if childless.is_empty() { [] } else { [childless.join(", ")] }
  })
}

test "the cows' ignored columns are listed, unless they're empty, and the bulls' aren't"
    with scenarios {
  expected = """
    Cows with a bull: 2 of 2
    Kinship limit: 25.000% (1/4)
    Mean calf inbreeding: 9.375% (3/32) shallow

    Cow    Bull   Calf inbreeding  Exactly  Cow depth  Bull depth  Close through
    Alba   Pampa          15.625%  5/32     2          2           Luna 2x2, Viejo 3x3
    Dalia  Pampa           3.125%  1/32     0 shallow  2           Viejo 3x3

    Bull    Cows  Capacity
    Pampa      2         2
    Trueno     0         2

    shallow: fewer than 2 complete generations on record, so the true figure may be higher.

    These columns of the cows' file were ignored: toro, column 3
    """
  with_tool(() => {
    write_file("herd.csv", sample_ranch)
    write_file("bulls.csv", "id,capacity,notes\nPampa,2,lame\nTrueno,2,\n")
    write_file("cows.csv", "id,toro,,notes,bull\nAlba,Trueno,, ,\nDalia,,north,,\n")
    expect run_command(
      "plan herd.csv --bulls bulls.csv --cows cows.csv --limit 1/4 --generations 2"
    ) == printed(expected)
  })
}

test "the foot has the founders, the groups, their columns and then the cows'" with scenarios {
  expected = """
    Cows with a bull: 1 of 1
    Kinship limit: 25.000% (1/4)
    Mean calf inbreeding: 0.000% (0) shallow

    Cow   Bull  Calf inbreeding  Exactly  At worst  Cow depth  Bull depth  Close through
    Luna  Toro           0.000%  0          0.000%  1          0 shallow

    Bull  Cows  Capacity
    Toro     1         5
    Bayo     0         5

    shallow: fewer than 1 complete generation on record, so the true figure may be higher.

    These parents have no row, and are taken as founders: Mora

    These groups are no calf's sire: Sur, Este

    These columns of the groups' file were ignored: Bull 2

    These columns of the cows' file were ignored: nombre;bull

    Figures are averages over the possible sires.
    """
  with_tool(() => {
    write_file("herd.csv", "id,sex,sire,dam\nToro,M,,\nBayo,M,,\nLuna,F,Norte,Mora\n")
    write_file("bulls.csv", "id,capacity\nToro,5\nBayo,5\n")
    write_file("cows.csv", "id,nombre;bull\nLuna,La Luna;Bayo\n")
    write_file(
      "groups.csv",
      "group,bull, Bull 2 ,\nSur,Toro,,\nNorte,Bayo,Toro,\n SUR ,Bayo,,\nEste,Toro,,\n",
    )
    expect run_command(
      "plan herd.csv --bulls bulls.csv --cows cows.csv --groups groups.csv --limit 1/4 --generations 1"
    ) == printed(expected)
  })
}

// Puts columns that aren't read among a file's own, and returns how those with something in them
// should be listed.
fn add_columns(edit rng: random.Rng, edit rows: [Cells]) -> List<Text> {
  var listed = List<Text>(), at = 0
  for _ in 0..rng.below(4) {
    at += rng.below(rows[0].size - at + 1)
    heading = pick(edit rng, ["toro", " Bull  2 ", "bulls", "id;bull", "Año", "", " "])
    rows[0].insert(at, heading)
    var is_filled = false
    for edit row in rows[1..] {
      fills = rng.chance(0.2)
      row.insert(at, pick(edit rng, if fills { filled_cells } else { empty_cells }))
      is_filled = is_filled or fills
    }

    at += 1
    if is_filled {
      listed.push(if heading.is_blank() { "column {at}" } else { heading.trim() })
    }
  }

  listed
}

const filled_cells: List<Text> = ["A0", "-", "0", ";", "|", "\u{200b}"]
const empty_cells: List<Text> = ["", " ", "\u{a0}"]

test "a column that's ignored is listed if it has something in it, and changes nothing else" (
  seed: u32,
) with scenarios {
  plain = drawn_files(seed)
  var rng = random.new(seed), wider = copy plain
  _ = add_columns(edit rng, edit wider.herd)
  _ = add_columns(edit rng, edit wider.bulls)
  of_groups = add_columns(edit rng, edit wider.groups)
  of_cows = add_columns(edit rng, edit wider.cows)

  command = every_command[each(0..3)]
  var added = ""
  if not of_groups.is_empty() {
    added.add("These columns of the groups' file were ignored: {of_groups.join(", ")}\n\n")
  }

  if not of_cows.is_empty() and command.contains("--cows") {
    added.add("These columns of the cows' file were ignored: {of_cows.join(", ")}\n\n")
  }

  with_tool(() => {
    plain.write()
    before = run_command(command)
    expect before.exit_code is 0 | 3
    wider.write()
    stdout = before.stdout.replace("Figures are averages", "{added}Figures are averages")
    expect run_command(command) == CommandResult { ..before, stdout }
  })
}

test "a name or a mark is the same with other spaces, or with invisible characters" with scenarios {
  expected = """
    Cows with a bull: 2 of 2
    Kinship limit: 0.000% (0)
    Mean calf inbreeding: 0.000% (0)

    Cow    Bull      Calf inbreeding  Exactly  Cow depth  Bull depth  Close through
    Luna   Bayo               0.000%  0        0          0
    Perla  Don Toro           0.000%  0        0          0

    Bull      Cows  Capacity
    Don Toro     1         1
    Bayo         1         1
    """
  pedigree = """
    id,sex,sire,dam
    Don Toro,M,,
    Bayo,M,,
    Luna,F,don\u{a0} toro,sin\u{a0}dato
    Perla,F,Ba\u{ad}yo \u{200b},
    """
  with_tool(() => {
    write_file("herd.csv", pedigree)
    write_file("bulls.csv", "id,capacity\nDon  Toro,1\nBayo,1\n")
    expect run_command("plan herd.csv --bulls bulls.csv --limit 0 --generations 0")
      == printed(expected)
  })
}

test "a sire's name that was pasted is still her father's" with scenarios {
  pasted = each("Don\u{a0}Toro", "Don  Toro", "Don Toro\u{200b}")
  with_tool(() => {
    write_file("herd.csv", "id,sex,sire,dam\nDon Toro,M,,\nLuna,F,{pasted},\n")
    expect run_command("kinship herd.csv Luna 'Don Toro' --generations 0").stdout
      .starts_with("Kinship of Luna and Don Toro: 25.000% (1/4)\n")
  })
}

// Disguises the headings, and the cells in these columns.
fn disguise(edit rng: random.Rng, edit rows: [Cells], columns: [Size]) {
  for edit heading in rows[0] { heading = disguised(edit rng, heading, with_tabs: false) }
  for edit row in rows[1..] {
    for column in columns {
      words = if row[column].is_empty() { unknown_mark(edit rng) } else { copy row[column] }
      row[column] = disguised(edit rng, words)
    }
  }
}

// The ids and the groups' own names are left alone, since a report spells them as they're written.
test "format characters and spaces in names, headings and marks never change a report" (seed: u32)
    with scenarios {
  drawn = drawn_files(seed)
  var plain = Files {
    herd: in_two_words(drawn.herd),
    groups: in_two_words(drawn.groups),
    bulls: in_two_words(drawn.bulls),
    cows: in_two_words(drawn.cows),
  }

  var rng = random.new(seed)
  for edit cow in plain.cows[1..] {
    if rng.chance(0.5) and rng.choice(plain.bulls[1..]) is some(bull) { cow[1] = bull[0] }
  }

  var pasted = copy plain
  disguise(edit rng, edit pasted.herd, [2, 3])
  disguise(edit rng, edit pasted.groups, [1])
  disguise(edit rng, edit pasted.bulls, [0])
  disguise(edit rng, edit pasted.cows, [0, 1])

  command = every_command[each(0..3)]
  with_tool(() => {
    plain.write()
    expected = run_command(command.replace("A0", "'Don A0'"))
    expect expected.exit_code is 0 | 3
    pasted.write()
    expect run_command(command.replace("A0", "'{disguised(edit rng, "Don A0")}'")) == expected
  })
}

fn in_two_words(rows: [Cells]) -> List<Cells> {
  rows.map(row => row.map(cell => cell.replace("A", "Don A").replace("G", "Lote G")))
}

test "a sire's tag that has lost its zeros is refused" with scenarios {
  with_tool(() => {
    write_file("herd.csv", "id,sex,sire,dam\n007,M,,\nLuna,F,7,\n")
    write_file("bulls.csv", "id,capacity\n007,5\n")
    expect run_command("plan herd.csv --bulls bulls.csv --limit 0")
      == refused("herd.csv, line 3: the sire of Luna, 7, has no row, but 007 has")
  })
}

test "two tags that both have rows are two animals, whatever their zeros" with scenarios {
  expected = """
    Kinship of Luna and 007: 12.500% (1/8)

    Shared ancestor    Share  Exactly
    012              12.500%  1/8

    Animal  Depth
    Luna    1
    007     0

    These parents have no row, and are taken as founders: 012, 120
    """
  with_tool(() => {
    write_file("herd.csv", "id,sex,sire,dam\n007,M,0,012\n7,M,0,120\nLuna,F,7,012\n")
    expect run_command("kinship herd.csv Luna 007 --generations 0") == printed(expected)
  })
}

const zero_byte = "there's a zero byte, so the file is damaged or isn't in UTF-8"

test "a row that has turned to zero bytes is refused" with scenarios {
  with_tool(() => {
    expect plan_for_luna("group,bull\nNorte,Bayo\n" + "\0".repeat(11))
      == refused("groups.csv, line 3: {zero_byte}")
  })
}

// The second is cut in the middle of its ñ, so that the file isn't UTF-8 either.
test "a sire's name that's cut short by zero bytes is refused" with scenarios {
  cut = "Toño".bytes[..each(2, 3)]
  with_tool(() => {
    write_file("herd.csv", concat(["id,sex,dam,sire\nToro,M,,\nBayo,M,,\nLuna,F,,", cut, "\0\0\0"]))
    write_file("bulls.csv", "id,capacity\nToro,5\nBayo,5\n")
    expect run_command("plan herd.csv --bulls bulls.csv --limit 0")
      == refused("herd.csv, line 4: {zero_byte}")
  })
}

test "a file that isn't UTF-8, and has no zero byte, can't be read" with scenarios {
  with_tool(() => {
    write_file("herd.csv", concat(["id,sex,sire,dam\nTo", [0xf1], "o,M,,\n"]))
    expect run_command("inbreeding herd.csv")
      == CommandResult { exit_code: 2, stderr: "herd: \"herd.csv\": it isn't UTF-8 text\n" }
  })
}

test "zero bytes anywhere in any of the files are refused at their line" (seed: u32)
    with scenarios {
  files = drawn_files(seed)
  (name, rows) = each(
    ("herd.csv", files.herd),
    ("groups.csv", files.groups),
    ("bulls.csv", files.bulls),
    ("cows.csv", files.cows),
  )

  // They take the place of some bytes or of none, in a line that may be blank or have a mistake.
  var rng = random.new(seed), lines = rows.map(row => row.join(","))
  lines.insert(rng.below(lines.size + 1), pick(edit rng, ["", "Ñandú", `"`]))
  ending = pick(edit rng, ["\n", "\r\n"])
  damaged = rng.below(lines.size)
  start = lines[..damaged].sum(line => line.size + ending.size) + rng.below(lines[damaged].size + 1)
  var contents = lines.join(ending).into_bytes()
  contents.insert(start, 0)
  for at in start..min(start + rng.below(30), contents.size) { contents[at] = 0 }

  with_tool(() => {
    files.write()
    write_file(name, contents)
    expect run_command(every_command[2]) == refused("{name}, line {damaged + 1}: {zero_byte}")
  })
}
