// The ranches that several of this folder's files use, some written out and some drawn.
import random
import server/scenarios { CommandResult }
import /src/expected { Cells, Drawn, Setting, sections_of }
import /src/main { Files }
import /src/models { best_score, certain, namings }
import /src/samples { as_csv, grouped_pedigree, groups_csv, tangled_pedigree }

// The herd of sample/herd.csv.
pub const sample_ranch = """
  id,sex,sire,dam
  Viejo,M,,
  Indio,M,,
  Mora,F,,
  Negra,F,,
  Overa,F,,
  Toro,M,Viejo,Mora
  Luna,F,Viejo,Negra
  Zaino,M,Indio,Overa
  Perla,F,Indio,Negra
  Pampa,M,Zaino,Luna
  Trueno,M,Toro,Perla
  Alba,F,Toro,Luna
  Brisa,F,Zaino,Perla
  Canela,F,Zaino,Mora
  Dalia,F,Toro,
  """

pub const only_toro = "id,capacity\nToro,5\n"

pub const norte = "group,bull\nNorte,Toro\nNorte,Pampa\nNorte,Indio\n"

// Luna's sire is one of the bulls in Norte, and Toro and Bayo are both available.
pub const luna_of_norte = Files {
  herd: "id,sex,sire,dam\nToro,M,,\nBayo,M,,\nLuna,F,Norte,\n",
  bulls: "id,capacity\nToro,5\nBayo,5\n",
}

pub fn drawn_setting(seed: u32, is_grouped: Bool) -> Setting {
  var rng = random.new(seed)
  pedigree = if is_grouped { grouped_pedigree(seed) } else { tangled_pedigree(seed) }
  Setting {
    animals: pedigree.animals,
    ways: namings(pedigree.animals, pedigree.groups),
    groups: if is_grouped { pedigree.groups } else { none },
    needed: rng.below(4),
    close: rng.below(5) * certain / 16,
  }
}

pub fn herd_files(setting: Setting) -> Files {
  Files {
    herd: as_csv(setting.animals, setting.groups else []),
    groups: setting.groups.map(groups => groups_csv(setting.animals, groups)),
  }
}

pub fn drawn_season(seed: u32, is_grouped: Bool) -> Drawn {
  setting = drawn_setting(seed, is_grouped)
  var rng = random.new(~seed)
  var animals = List.filled_by(setting.animals.size, i => Size(i))
  rng.shuffle(edit animals)
  cows = copy animals.filter(animal => setting.animals[animal].sex == :female).first_items(6)
  bulls = copy animals.filter(animal => setting.animals[animal].sex == :male).first_items(3)
  capacities = bulls.map(_ => rng.below(4))
  Drawn { setting, cows, bulls, capacities, limit: rng.below(6) * certain / 16 }
}

pub fn season_files(drawn: Drawn) -> Files {
  Drawn { setting, cows, bulls, capacities, .. } = drawn
  bull_rows = List.filled_by(bulls.size, at => "A{bulls[at]},{capacities[at]}\n")
  Files {
    ..herd_files(setting),
    bulls: "id,capacity\n" + bull_rows.join(""),
    cows: "id\n" + cows.map(cow => "A{cow}\n").join(""),
  }
}

// Several plans may be equally good, so the pairs are taken from the report, and then judged.
// `choices` has the animal that was chosen for each cow, if any.
pub fn expect_best_plan(drawn: Drawn, ended: CommandResult, choices: [Size?]) {
  Drawn { setting, cows, bulls, capacities, limit } = drawn
  sections = sections_of(ended.stdout)
  rows = sections.filter(section => section[0][0] == "Cow").flat_map(section => copy section)
  mates =
    cows.map(cow => bulls.filter(bull => rows.any(row => row[..2] == ["A{cow}", "A{bull}"])).min())
  expect sections == drawn.report(mates)

  var left_out = 0, total = 0, undecided = List<Size>()
  for at, cow in cows {
    expect setting.kinship(cow, mates[at]) <= limit
    if mates[at] is some(bull) { expect setting.worst(cow, bull) <= limit }
    if choices[at] is not none {
      expect mates[at] == choices[at]
      continue
    }

    undecided.push(cow)
    if mates[at] is none { left_out += 1 }
    total += setting.kinship(cow, mates[at])
  }

  var room = copy capacities
  for at, bull in bulls {
    expect mates.count(mate => mate == bull) <= capacities[at]
    room[at] -= choices.count(choice => choice == bull)
  }

  kinships = undecided.map(cow => bulls.map(bull => {
    if setting.worst(cow, bull) > limit { limit + 1 } else { setting.kinship(cow, bull) }
  }))

  expect (left_out, total) == best_score(kinships, edit room, limit)
  expect ended.exit_code == if left_out == 0 { 0 } else { 3 }
}

// A drawn season's four files, each as its rows of cells, for a test to make slips in.
pub data Sheets { herd: List<Cells>, groups: List<Cells>, bulls: List<Cells>, cows: List<Cells> }

pub fn drawn_sheets(seed: u32) -> Sheets {
  Drawn { setting, cows, bulls, .. } = drawn_season(seed, true)
  groups = setting.groups else []
  Sheets {
    herd: rows_of(as_csv(setting.animals, groups)),
    groups: rows_of(groups_csv(setting.animals, groups)),
    bulls: rows_of("id,capacity\n" + bulls.map(bull => "A{bull},6\n").join("")),
    cows: rows_of("id,bull\n" + cows.map(cow => "A{cow},\n").join("")),
  }
}

fn rows_of(text: Str) -> List<Cells> {
  text.lines().map(line => line.split(',').map(cell => Text(cell)))
}

fn text_of(rows: [Cells]) -> Text { rows.map(row => "{row.join(",")}\n").join("") }

pub fn Sheets.files(self) -> Files {
  Files {
    herd: text_of(@herd),
    groups: text_of(@groups),
    bulls: text_of(@bulls),
    cows: text_of(@cows),
  }
}

pub const every_command: List<Text> = [
  "inbreeding herd.csv --groups groups.csv",
  "kinship herd.csv A0 A0 --groups groups.csv",
  "plan herd.csv --groups groups.csv --bulls bulls.csv --cows cows.csv --limit 1",
]
