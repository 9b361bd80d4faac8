import random
import unicode
import ./disguises { disguised, unknown_mark }
import ./models { namings }
import ./samples { as_csv, grouped_pedigree, groups_csv, pick, tangled_pedigree }

// `members` has the rows of the groups' file, if there is one.
fn read(rows: Str, members: Str? = none) -> Herd {
  groups = members.map(text => read_groups("group,bull\n{text}"))
  Herd.read("id,sex,sire,dam\n{rows}", groups)
}

fn refusal(rows: Str, members: Str? = none) -> Text {
  _ = read(rows, members) catch e {
    return match e {
      Mistake(mistake) => "{mistake.line}: {mistake.message}"
      InGroups(InGroups { mistake }) => "groups {mistake.line}: {mistake.message}"
    }
  }

  "accepted"
}

test "a parent with no row is a founder" {
  herd = read("Luna,F,Toro,Mora\nToro,male,,\n")
  expect herd.row_count == 2
  expect herd.pedigree.animals == [
    Animal { name: "Luna", sex: :female, sire: 1, dam: 2 },
    Animal { name: "Toro", sex: :male },
    Animal { name: "Mora", sex: :female },
  ]
}

test "a name is the same animal whatever its case, or how its accents were typed" {
  herd = read("Ñandú,M,,\nLuna,F,N\u{303}ANDU\u{301},\n")
  expect herd.pedigree.animals[1].sire == 0
  expect herd.find(" ñandú") == 0 and herd.find("Nandu") is none
}

// No two of these are one name. The last has an accent that was typed apart from its letter.
const near_names: List<Text> = [
  "Don Toro",
  "DonToro",
  "Do n Toro",
  "Don-Toro",
  "Don Toro 2",
  "Don To\u{301}ro",
]

test "two ids are one animal exactly when their words are the same" (seed: u32) {
  var rng = random.new(seed)
  (one, other) = (pick(edit rng, near_names), pick(edit rng, near_names))
  (first, second) = (disguised(edit rng, one), disguised(edit rng, other))
  expect refusal("{first},M,,\n{second},M,,\n")
    == if one == other { "3: {unicode.trim(second)} already has a row" } else { "accepted" }

  herd = read("{first},M,,\n")
  expect herd.name(0) == unicode.trim(first)
  expect (herd.find(second) == 0) == (one == other) and herd.find(unicode.nfc(one)) == 0
}

test "the usual marks for an unknown parent aren't animals" {
  mark = each("", "0", "-", "?", "NA", "n/a", "Unknown")
  expect read("Luna,F,{mark},{mark}\n").pedigree.animals == [Animal { name: "Luna", sex: :female }]
  expect read("{mark},F,,\n") fails Mistake { line: 2, .. }
}

test "no mark for an unknown parent is an id, but a name may contain one" (seed: u32) {
  var rng = random.new(seed)
  mark = unknown_mark(edit rng)
  expect refusal("{mark},F,,\n") == "2: \"{unicode.trim(mark)}\" can't be an animal's id"

  name = each("{mark}-12", "La {mark}", "{mark}7{mark}")
  expect read("{name},F,,\nLuna,F,,{name}\n").pedigree.animals[1].dam == 0
}

// Unicode files the last two, which look like ditto marks, under "modifier letters".
const signs: List<Text> = [
  "\"",
  "'",
  "”",
  "“",
  "»",
  ",",
  ";",
  ".",
  "*",
  "=",
  "/",
  "_",
  "—",
  "¿",
  "- -",
  "🐄",
  "\u{2033}",
  "\u{3003}",
  "\u{301}",
  "\u{200b}",
  "\u{2ba}",
  "\u{2ee}",
]

const letters_and_digits: List<Text> = ["x", "Z", "7", "Ñ", "ǅ", "Ж", "ω", "牛", "ب", "٧", "७"]

test "a cell names an animal exactly when it has a letter or a digit" (seed: u32) {
  var rng = random.new(seed)
  var parts = List.filled_by(1 + rng.below(3), _ => pick(edit rng, signs))
  parts.push(pick(edit rng, ["", "-", "?"]))
  is_named = each(false, true)
  if is_named { parts.push(pick(edit rng, letters_and_digits)) }
  rng.shuffle(edit parts)
  typed = parts.join("")
  cell = `"` + typed.replace(`"`, `""`) + `"`

  (row, mistake) = each(
    ("{cell},F,,", "3: \"{typed}\" can't be an animal's id"),
    ("Alba,F,{cell},", Text("3: the sire of Alba isn't a name")),
    ("Alba,F,Toro,{cell}", Text("3: the dam of Alba isn't a name")),
  )
  if is_named {
    expect read("Toro,M,,\n{row}\n").find(typed) is not none
  } else if row.starts_with("Alba") and typed.replace("\u{200b}", "") is "" | "-" | "?" {
    // Without its zero-width spaces, it's a mark for an unknown parent.
    expect read("Toro,M,,\n{row}\n").pedigree.animals.size == 2
  } else {
    expect refusal("Toro,M,,\n{row}\n") == mistake
  }
}

test "a loop is shown, from the first of its animals" {
  expect read("Cria,F,Toro,\nToro,M,Viejo,Luna\nLuna,F,Sol,\nSol,M,Toro,\n") fails Mistake {
    line: 3,
    message: "Toro is its own ancestor: Toro -> dam Luna -> sire Sol -> sire Toro",
  }
}

test "a loop is shown even if a sex along it is wrong" {
  expect read("Luna,F,Luna,\n") fails Mistake {
    line: 2,
    message: "Luna is its own ancestor: Luna -> sire Luna",
  }
}

test "a loop is shown even if a parent isn't a name" {
  expect refusal("Alba,F,*,\nLuna,F,,Luna\n") == "3: Luna is its own ancestor: Luna -> dam Luna"
}

test "the first parent that isn't a name is reported, and not the sex that it seems to have" {
  expect refusal("Alba,F,*,*\n") == "2: the sire of Alba isn't a name"
  expect refusal("Alba,F,,*\nLuna,F,*,\n") == "2: the dam of Alba isn't a name"
}

test "records that contradict each other are refused" {
  expect read("Luna,F,,\nLUNA,F,,\n") fails Mistake { line: 3, message: "LUNA already has a row" }
  expect read("Luna,F,,\nSol,M,Luna,\n") fails Mistake {
    line: 3,
    message: "the sire of Sol, Luna, is a female",
  }

  expect read("Luna,F,Toro,Toro\n") fails Mistake {
    line: 2,
    message: "the dam of Luna, Toro, is a male",
  }
}

test "a sex has to be given" {
  expect read("Luna,{each("", "H", "steer")},,\n") fails Mistake {
    line: 2,
    message: "the sex of Luna has to be M or F",
  }
}

const records = """
  id,sex,sire,dam
  Viejo,M,,
  Mora,F,,
  Negra,F,,
  Toro,M,Viejo,Mora
  Luna,F,Viejo,Negra
  Cria,F,Toro,Luna
  Pampa,M,,
  """

test "damaged records are read or refused, and never crash" (position: u16, new_byte: u8?) {
  var input = copy records.bytes
  index = Int(position) % input.size
  if new_byte is some(byte) { input[index] = byte } else { input.truncate(index) }
  _ = Herd.read(input.utf8_lossy()) catch _ { return }
}

// Whether the animal turns up among its own ancestors, in as many generations as there are animals.
fn is_own_ancestor(animals: [Animal], animal: Size) -> Bool {
  var generation: List<Size> = [animal]
  for _ in animals {
    parents = generation.flat_map(
      calf => [animals[calf].sire, animals[calf].dam].filter_map(parent => parent)
    )
    generation = Set.of(parents).keys()
    if generation.has(animal) { return true }
  }

  false
}

// The message's steps have to start at the animal of its line, and follow the records back to it.
fn expect_loop(mistake: Mistake, animals: [Animal], groups: [Group] = []) {
  start = mistake.line - 2
  steps = mistake.message.split_text(" -> ").list()
  expect steps[0] == "A{start} is its own ancestor: A{start}" and steps.size >= 2
  var animal = start
  for step in steps[1..] {
    (role, number) = step.cut('A')
    parent = number?.to_int() else panic("a step names an animal")
    expect step == "{role}A{parent}"
    Animal { sire, dam, .. } = animals[animal]
    expect match role {
      "sire " => sire == parent
      "dam " => dam == parent
      "possible sire " => sire is some(group) and groups[group - animals.size].bulls.has(parent)
      else => false
    }

    animal = parent
  }

  expect animal == start
}

test "a file is read as written, or else refused with a loop that's in it" (seed: u32) {
  // Giving an animal another parent, of the right sex, may or may not close a loop.
  var rng = random.new(~seed), animals = copy tangled_pedigree(seed).animals
  for _ in 0..rng.below(3) {
    calf = rng.below(animals.size)
    parent = rng.below(animals.size)
    if animals[parent].sex == :male {
      animals[calf].sire = parent
    } else {
      animals[calf].dam = parent
    }
  }

  var has_loop = false
  for animal in 0..animals.size { has_loop = has_loop or is_own_ancestor(animals, animal) }

  herd = Herd.read(as_csv(animals)) catch Mistake(mistake) {
    expect has_loop
    expect_loop(mistake, animals)
    return
  }

  expect not has_loop and herd.pedigree.animals == animals
}

const paddock = "Toro,M,Viejo,\nPampa,M,,\nLuna,F,Norte,Mora\n"

test "a group is matched like an id, and is neither an animal nor a founder" {
  herd = read(paddock, " NORTE ,toro\nSur,Toro\nnorte,Viejo\n")
  expect herd.pedigree.animals.map(animal => copy animal.name)
    == ["Toro", "Pampa", "Luna", "Viejo", "Mora"]
  expect herd.pedigree.groups.map(group => copy group.bulls) == [[0, 3], [0]]
  expect herd.pedigree.animals[2].sire == 5 and herd.find("Norte") is none
}

// Some are the same number, and some only look it. The first is a mark for an unknown parent.
const tags: List<Text> = [
  "0", "00", "000", "7", "07", "007", "70", "070", "7a", "07a", "0 7", "0٧", "٧",
]

test "a parent is refused exactly when its number has a row, but its own spelling has none" (
  seed: u32,
) {
  var rng = random.new(seed), ids = copy tags[1..]
  rng.shuffle(edit ids)
  ids.truncate(rng.below(7))
  parent = pick(edit rng, tags)
  typed = unicode.trim(disguised(edit rng, parent))
  (role, cells, sex) = each(("sire", "{typed},", "M"), ("dam", ",{typed}", "F"))

  // An id that's another animal may be of either sex, and come before the calf or after her.
  written = ids.map(id => Text(unicode.trim(disguised(edit rng, id))))
  var rows = List<Text>()
  for at, id in ids {
    rows.push(
      "{written[at]},{if id == parent { Text(sex) } else { pick(edit rng, ["M", "F"]) }},,\n"
    )
  }

  calf = rng.below(rows.size + 1)
  rows.insert(calf, "Luna,F,{cells}\n")

  var expected = "accepted"
  if parent != "0"
      and not ids.has(parent)
      and parent.to_u64() is some(number)
      and ids.find_where(id => id.to_u64() == number) is some(first) {
    expected = "{calf + 2}: the {role} of Luna, {typed}, has no row, but {written[first]} has"
  }

  expect refusal(rows.join("")) == expected
}

test "a group, or a founder, may have another's number" {
  expect refusal("007,M,,\nLuna,F,7,\n", "7,007\n") == "accepted"
  expect refusal("Alba,F,007,\nLuna,F,7,\n") == "accepted"
}

test "a loop is shown even if a tag has lost its zeros" {
  expect refusal("007,M,7,\nLuna,F,,Luna\n") == "3: Luna is its own ancestor: Luna -> dam Luna"
}

test "a mistake in the groups is refused, even in one that no calf uses" {
  cases: List<(Text, Text)> = [
    (",Toro", `"" can't be a group's name`),
    ("s/d,Toro", `"s/d" can't be a group's name`),
    ("*,Toro", `"*" can't be a group's name`),
    ("pampa,Toro", "pampa has a row in the pedigree, so it can't be a group"),
    ("Sur,", "the bull is blank"),
    ("Sur,Indio", "Indio isn't an animal in the pedigree"),
    ("Sur,NN", "NN isn't an animal in the pedigree"),
    ("Sur,Norte", "Norte isn't an animal in the pedigree"),
    ("Sur,Mora", "Mora isn't a male"),
    ("Norte,Luna", "Luna isn't a male"),
    ("norte,TORO", "TORO is listed twice in norte"),
  ]
  for (row, message) in cases {
    expect refusal(paddock, "Norte,Toro\n{row}\n?,?\n") == "groups 3: {message}"
  }
}

test "a group can't be a dam, though a loop is shown first" {
  expect refusal("Toro,M,Sol,Norte\n", "Norte,Toro\n")
    == "2: the dam of Toro, Norte, is a group of bulls"
  expect refusal("Luna,F,,Norte\nToro,M,Norte,\n", "Norte,Toro\n")
    == "3: Toro is its own ancestor: Toro -> possible sire Toro"
}

test "a group as a dam comes after her calf's sire, and after any earlier row's parents" {
  expect refusal("Toro,M,,\nLuna,F,Mora,Norte\nMora,F,,\n", "Norte,Toro\n")
    == "3: the sire of Luna, Mora, is a female"
  expect refusal("Toro,M,,\nAlba,F,,Toro\nLuna,F,,Norte\n", "Norte,Toro\n")
    == "3: the dam of Alba, Toro, is a male"
}

test "a loop that's entered at a group is shown from the bull" {
  rows = "Cria,F,Norte,\nToro,M,,\nLuna,F,Norte,\nRayo,M,Toro,Luna\n"
  expect refusal(rows, "Norte,Toro\nNorte,Rayo\n")
    == "5: Rayo is its own ancestor: Rayo -> dam Luna -> possible sire Rayo"
}

test "groups are read as written, or refused if any naming has a loop" (seed: u32) {
  // Putting another bull in a group may or may not close a loop.
  drawn = grouped_pedigree(seed)
  animals = drawn.animals
  var rng = random.new(~seed), groups = copy drawn.groups
  bull = rng.below(animals.size)
  if animals[bull].sex == :male and groups.last() is some(last) and not last.bulls.has(bull) {
    groups[groups.size - 1] = Group { ..last, bulls: last.bulls + [bull] }
  }

  has_loop = namings(animals, groups).any(way => is_own_ancestor(way, bull))
  rows = read_groups(groups_csv(animals, groups))
  herd = Herd.read(as_csv(animals, groups), rows) catch Mistake(mistake) {
    expect has_loop
    expect_loop(mistake, animals, groups)
    return
  }

  expect not has_loop and herd.pedigree.animals == animals and herd.pedigree.groups == groups
}
