// Slow, plain models for the tests to compare with. They follow the textbook's definitions, and
// use none of the program's calculations.
import ./fraction { Fraction }
import ./pedigree { Animal, Group }

// The models count in units of 1/certain, which is fine enough for any drawn pedigree, and for an
// average over its namings.
pub const certain = 27 << 36

pub fn as_exact(units: Int) -> Text { Fraction(u64(units), certain).exact() }

// The animals, in every way of naming one sire for each calf of a group.
pub fn namings(animals: [Animal], groups: [Group]) -> List<List<Animal>> {
  var ways: List<List<Animal>> = [copy animals]
  for calf, animal in animals {
    if animal.sire is some(sire) and sire >= animals.size {
      ways = ways.flat_map(way => groups[sire - animals.size].bulls.map(bull => {
        var named = copy way
        named[calf].sire = bull
        named
      }))
    }
  }

  ways
}

pub fn average(ways: [List<Animal>], figure: fn([Animal]) -> Int) -> Int {
  total = ways.sum(way => figure(way))
  if total % ways.size != 0 { panic("the units are fine enough") }
  total / ways.size
}

fn is_ancestor(animals: [Animal], ancestor: Size, of: Size?) -> Bool {
  animal = of else return false
  Animal { sire, dam, .. } = animals[animal]
  [sire, dam].any(parent => parent == ancestor or is_ancestor(animals, ancestor, parent))
}

pub fn model_kinship(animals: [Animal], one: Size?, other: Size?) -> Int {
  (some(first), some(second)) = (one, other) else return 0
  if first == second { return (certain + model_inbreeding(animals, first)) / 2 }
  if is_ancestor(animals, first, second) { return model_kinship(animals, second, first) }
  Animal { sire, dam, .. } = animals[first]
  (model_kinship(animals, sire, second) + model_kinship(animals, dam, second)) / 2
}

pub fn model_inbreeding(animals: [Animal], animal: Size) -> Int {
  model_kinship(animals, animals[animal].sire, animals[animal].dam)
}

// Sorts the ways of naming the sires by the two animals' own, and takes the highest average.
pub fn model_worst(ways: [List<Animal>], one: Size, other: Size) -> Int {
  var highest = 0
  for _, alike in ways.group_by(way => (way[one].sire, way[other].sire)) {
    highest = max(highest, average(alike, way => model_kinship(way, one, other)))
  }

  highest
}

// How many generations of ancestors are all known, which is -1 for an animal that isn't known
// itself.
pub fn model_depth(animals: [Animal], animal: Size?) -> Int {
  Animal { sire, dam, .. } = animals[animal else return -1]
  1 + min(model_depth(animals, sire), model_depth(animals, dam))
}

// Every line of descent from `from` up to `ancestor`, each without the ancestor itself.
pub fn lines_up(animals: [Animal], from: Size?, ancestor: Size) -> List<List<Size>> {
  animal = from else return []
  if animal == ancestor { return [[]] }
  Animal { sire, dam, .. } = animals[animal]
  lines = lines_up(animals, sire, ancestor) + lines_up(animals, dam, ancestor)
  lines.map(line => line + [animal])
}

// Wright's sum, over the pairs of lines that have no animal in common but the ancestor.
pub fn model_share(animals: [Animal], one: Size, other: Size, ancestor: Size) -> Int {
  own = (certain + model_inbreeding(animals, ancestor)) / 2
  var share = 0
  for left in lines_up(animals, one, ancestor) {
    for right in lines_up(animals, other, ancestor) {
      if not left.any(animal => right.has(animal)) { share += own >> (left.size + right.size) }
    }
  }

  share
}

// Tries every plan, and returns the least (cows left out, total kinship).
pub fn best_score(rows: [List<Int>], edit room: [Int], limit: Int) -> (Int, Int) {
  row = rows.first() else return (0, 0)
  (others_out, others_total) = best_score(rows[1..], edit room, limit)
  var best = (others_out + 1, others_total)
  for bull, kinship in row {
    if kinship > limit or room[bull] == 0 { continue }
    room[bull] -= 1
    (left_out, total) = best_score(rows[1..], edit room, limit)
    room[bull] += 1
    if (left_out, total + kinship) < best { best = (left_out, total + kinship) }
  }

  best
}
