// Pedigrees and seasons for the tests to work on.
import big { Nat }
import random
import ./fraction { Fraction }
import ./kinship { Table }
import ./pedigree { Animal, Group, Pedigree }
import ./season { Season }

// A small closed herd, so that most animals are related in several ways. Some parents are unknown,
// generations overlap, and the list is in no particular order.
pub fn tangled_pedigree(seed: u32) -> Pedigree {
  var rng = random.new(seed)
  size = 1 + rng.below(14)
  var birth_order = List.filled_by(size, i => Size(i))
  rng.shuffle(edit birth_order)

  var animals = List.filled_by(size, i => Animal { name: "A{i}", sex: :female })
  var males = List<Size>(), females = List<Size>()
  for animal in birth_order {
    if rng.chance(0.85) { animals[animal].sire = rng.choice(males.last_items(3)) }
    if rng.chance(0.85) { animals[animal].dam = rng.choice(females.last_items(3)) }
    if rng.chance(0.5) {
      animals[animal].sex = :male
      males.push(animal)
    } else {
      females.push(animal)
    }
  }

  Pedigree(animals) catch _ { panic("parents are born before their calves") }
}

// The same herd, where some calves' sires are groups instead. Groups overlap, share their calves'
// lines and may have just one bull. There are few enough ways of naming the sires to try them all.
pub fn grouped_pedigree(seed: u32) -> Pedigree {
  tangled = tangled_pedigree(seed)
  var rng = random.new(seed ^ 0x5eed), animals = copy tangled.animals
  var groups = List<Group>(), males = List<Size>(), ways = 1
  for animal in everyone(tangled).sorted_by(animal => tangled.generations[animal]) {
    if not males.is_empty() and rng.chance(0.6) {
      if groups.is_empty() or rng.chance(0.5) {
        rng.shuffle(edit males)
        groups.push(Group { name: "G{groups.size}", bulls: males.first_items(1 + rng.below(4)) })
      }

      group = rng.below(groups.size)
      if ways * groups[group].bulls.size <= 64 {
        ways *= groups[group].bulls.size
        animals[animal].sire = animals.size + group
      }
    }

    if animals[animal].sex == :male { males.push(animal) }
  }

  Pedigree(animals, groups) catch _ { panic("a group's bulls are born before its calves") }
}

pub fn everyone(pedigree: Pedigree) -> List<Size> {
  List.filled_by(pedigree.animals.size, i => Size(i))
}

// The animals as a breeder's file would have them.
pub fn as_csv(animals: [Animal], groups: [Group] = []) -> Text {
  names = animals.map(animal => copy animal.name) + groups.map(group => copy group.name)
  var text = "id,sex,sire,dam\n"
  for animal in animals {
    parents =
      [animal.sire, animal.dam].map(parent => if parent is some(at) { copy names[at] } else { "" })

    text.add("{animal.name},{animal.sex.name},{parents.join(",")}\n")
  }

  text
}

pub fn groups_csv(animals: [Animal], groups: [Group]) -> Text {
  rows = groups.flat_map(group => group.bulls.map(bull => "{group.name},{animals[bull].name}\n"))
  "group,bull\n" + rows.join("")
}

pub fn pick(edit rng: random.Rng, texts: [Text]) -> Text { copy texts[rng.below(texts.size)] }

// Each row has a cow's kinship with each bull, in sixteenths. `chosen` has the first cows' choices.
pub fn season_of(
  sixteenths: [List<Int>],
  capacities: [Size],
  limit: Fraction,
  chosen: [Size?] = [],
) -> Season {
  numerators = sixteenths.map(row => row.map(cell => Nat.from_u64(u64(cell))))
  var choices = copy chosen
  choices.grow_to(sixteenths.size, none)
  Season(Table { numerators, denominator: Nat.from_u64(16) }, capacities, choices, limit)
}
