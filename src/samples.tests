// Pedigrees and seasons for the tests, and the textbook's definitions to compare with.
import big { Nat }
import random
import unicode
import ./fraction { Fraction }
import ./kinship { Table }
import ./pedigree { Animal, Group, Pedigree }
import ./season { Season }

// A small closed herd, so that most animals are related in several ways. Some parents are unknown,
// generations overlap, and the list is in no particular order.
pub fn tangled_pedigree(seed: u32) -> Pedigree {
  var rng = random.new(seed)
  size = 1 + rng.below(14)
  var birth_order = List.filled_by(size, i => Size(i))
  rng.shuffle(edit birth_order)

  var animals = List.filled_by(size, i => Animal { name: "A{i}", sex: :female })
  var males = List<Size>(), females = List<Size>()
  for animal in birth_order {
    if rng.chance(0.85) { animals[animal].sire = rng.choice(males.last_items(3)) }
    if rng.chance(0.85) { animals[animal].dam = rng.choice(females.last_items(3)) }
    if rng.chance(0.5) {
      animals[animal].sex = :male
      males.push(animal)
    } else {
      females.push(animal)
    }
  }

  Pedigree(animals) catch _ { panic("parents are born before their calves") }
}

// The same herd, where some calves' sires are groups instead. Groups overlap, share their calves'
// lines and may have just one bull. There are few enough ways of naming the sires to try them all.
pub fn grouped_pedigree(seed: u32) -> Pedigree {
  tangled = tangled_pedigree(seed)
  var rng = random.new(seed ^ 0x5eed), animals = copy tangled.animals
  var groups = List<Group>(), males = List<Size>(), ways = 1
  for animal in everyone(tangled).sorted_by(animal => tangled.generations[animal]) {
    if not males.is_empty() and rng.chance(0.6) {
      if groups.is_empty() or rng.chance(0.5) {
        rng.shuffle(edit males)
        groups.push(Group { name: "G{groups.size}", bulls: males.first_items(1 + rng.below(4)) })
      }

      group = rng.below(groups.size)
      if ways * groups[group].bulls.size <= 64 {
        ways *= groups[group].bulls.size
        animals[animal].sire = animals.size + group
      }
    }

    if animals[animal].sex == :male { males.push(animal) }
  }

  Pedigree(animals, groups) catch _ { panic("a group's bulls are born before its calves") }
}

// The animals, in every way of naming one sire for each calf of a group.
pub fn namings(animals: [Animal], groups: [Group]) -> List<List<Animal>> {
  var ways: List<List<Animal>> = [copy animals]
  for calf, animal in animals {
    if animal.sire is some(sire) and sire >= animals.size {
      ways = ways.flat_map(way => groups[sire - animals.size].bulls.map(bull => {
        var named = copy way
        named[calf].sire = bull
        named
      }))
    }
  }

  ways
}

pub fn everyone(pedigree: Pedigree) -> List<Size> {
  List.filled_by(pedigree.animals.size, i => Size(i))
}

// The models count in units of 1/certain, which is fine enough for any of those pedigrees, and for
// an average over their namings.
pub const certain = 27 << 36

pub fn average(ways: [List<Animal>], figure: fn([Animal]) -> Int) -> Int {
  total = ways.sum(way => figure(way))
  if total % ways.size != 0 { panic("the units are fine enough") }
  total / ways.size
}

pub fn as_exact(units: Int) -> Text { Fraction(u64(units), certain).exact() }

pub fn is_ancestor(animals: [Animal], ancestor: Size, of: Size?) -> Bool {
  animal = of else return false
  Animal { sire, dam, .. } = animals[animal]
  [sire, dam].any(parent => parent == ancestor or is_ancestor(animals, ancestor, parent))
}

pub fn model_kinship(animals: [Animal], one: Size?, other: Size?) -> Int {
  (some(first), some(second)) = (one, other) else return 0
  if first == second { return (certain + model_inbreeding(animals, first)) / 2 }
  if is_ancestor(animals, first, second) { return model_kinship(animals, second, first) }
  Animal { sire, dam, .. } = animals[first]
  (model_kinship(animals, sire, second) + model_kinship(animals, dam, second)) / 2
}

pub fn model_inbreeding(animals: [Animal], animal: Size) -> Int {
  model_kinship(animals, animals[animal].sire, animals[animal].dam)
}

// Sorts the ways of naming the sires by the two animals' own, and takes the highest average.
pub fn model_worst(ways: [List<Animal>], one: Size, other: Size) -> Int {
  var highest = 0
  for _, alike in ways.group_by(way => (way[one].sire, way[other].sire)) {
    highest = max(highest, average(alike, way => model_kinship(way, one, other)))
  }

  highest
}

// How many generations of ancestors are all known, which is -1 for an animal that isn't known
// itself.
pub fn model_depth(animals: [Animal], animal: Size?) -> Int {
  Animal { sire, dam, .. } = animals[animal else return -1]
  1 + min(model_depth(animals, sire), model_depth(animals, dam))
}

// The animals as a breeder's file would have them.
pub fn as_csv(animals: [Animal], groups: [Group] = []) -> Text {
  names = animals.map(animal => copy animal.name) + groups.map(group => copy group.name)
  var text = "id,sex,sire,dam\n"
  for animal in animals {
    parents =
      [animal.sire, animal.dam].map(parent => if parent is some(at) { copy names[at] } else { "" })

    text.add("{animal.name},{animal.sex.name},{parents.join(",")}\n")
  }

  text
}

pub fn groups_csv(animals: [Animal], groups: [Group]) -> Text {
  rows = groups.flat_map(group => group.bulls.map(bull => "{group.name},{animals[bull].name}\n"))
  "group,bull\n" + rows.join("")
}

// Any of README.md's marks for an unknown parent, in any case and with any spaces around it.
pub fn unknown_mark(edit rng: random.Rng) -> Text {
  words: List<Text> = [
    "", "0", "NA", "n/a", "unknown", "desconocido", "desconocida", "s/d", "sin dato", "sin datos",
    "NN",
  ]
  spaces: List<Text> = ["", "", " ", "  ", "\t", "\u{a0}"]
  var mark = pick(edit rng, spaces)
  if rng.chance(0.3) {
    for _ in 0..=rng.below(8) { mark += pick(edit rng, ["-", "?"]) }
  } else {
    word = pick(edit rng, words)
    for char in word.chars {
      mark += pick(edit rng, ["{char}".lower_ascii(), "{char}".upper_ascii()])
    }
  }

  mark + pick(edit rng, spaces)
}

// The same words, with any white space between and around them, and format characters anywhere.
// A cell can't have a line break, and a tab in a header may be its separator.
pub fn disguised(edit rng: random.Rng, words: Str, with_tabs: Bool = true) -> Text {
  var spaces: List<Text> = [
    " ",
    "\u{b}",
    "\u{85}",
    "\u{a0}",
    "\u{1680}",
    "\u{2003}",
    "\u{2028}",
    "\u{202f}",
    "\u{3000}",
  ]
  if with_tabs { spaces.push("\t") }

  padded = pick(edit rng, ["", " "]) + words + pick(edit rng, ["", " "])
  var text = format_chars(edit rng)
  for char in padded.chars {
    for _ in 0..=if char == ' ' { rng.below(3) } else { 0 } {
      text += if char == ' ' { pick(edit rng, spaces) } else { "{char}" }
      text += format_chars(edit rng)
    }
  }

  text
}

// Usually none.
fn format_chars(edit rng: random.Rng) -> Text {
  var text = ""
  while rng.chance(0.2) {
    at = 2 * rng.below(format_ranges.size / 2)
    code = format_ranges[at] + rng.below(format_ranges[at + 1] - format_ranges[at] + 1)
    text.push_char(Char.of(u32(code)) else panic("it's in a category"))
  }

  text
}

const format_ranges: List<Int> = unicode.category_ranges("Cf") else panic("that's a category")

pub fn pick(edit rng: random.Rng, texts: [Text]) -> Text { copy texts[rng.below(texts.size)] }

// Every line of descent from `from` up to `ancestor`, each without the ancestor itself.
pub fn lines_up(animals: [Animal], from: Size?, ancestor: Size) -> List<List<Size>> {
  animal = from else return []
  if animal == ancestor { return [[]] }
  Animal { sire, dam, .. } = animals[animal]
  lines = lines_up(animals, sire, ancestor) + lines_up(animals, dam, ancestor)
  lines.map(line => line + [animal])
}

// Wright's sum, over the pairs of lines that have no animal in common but the ancestor.
pub fn model_share(animals: [Animal], one: Size, other: Size, ancestor: Size) -> Int {
  own = (certain + model_inbreeding(animals, ancestor)) / 2
  var share = 0
  for left in lines_up(animals, one, ancestor) {
    for right in lines_up(animals, other, ancestor) {
      if not left.any(animal => right.has(animal)) { share += own >> (left.size + right.size) }
    }
  }

  share
}

// Each row has a cow's kinship with each bull, in sixteenths. `chosen` has the first cows' choices.
pub fn season_of(
  sixteenths: [List<Int>],
  capacities: [Size],
  limit: Fraction,
  chosen: [Size?] = [],
) -> Season {
  numerators = sixteenths.map(row => row.map(cell => Nat.from_u64(u64(cell))))
  var choices = copy chosen
  choices.grow_to(sixteenths.size, none)
  Season(Table { numerators, denominator: Nat.from_u64(16) }, capacities, choices, limit)
}

// Tries every plan, and returns the least (cows left out, total kinship).
pub fn best_score(rows: [List<Int>], edit room: [Int], limit: Int) -> (Int, Int) {
  row = rows.first() else return (0, 0)
  (others_out, others_total) = best_score(rows[1..], edit room, limit)
  var best = (others_out + 1, others_total)
  for bull, kinship in row {
    if kinship > limit or room[bull] == 0 { continue }
    room[bull] -= 1
    (left_out, total) = best_score(rows[1..], edit room, limit)
    room[bull] += 1
    if (left_out, total + kinship) < best { best = (left_out, total + kinship) }
  }

  best
}
