// How far back each animal's records go, and whether that's far enough to trust its figures.
import ./pedigree { Animal, Pedigree }

// Whether every ancestor of the animal is known, for this many generations back.
pub spec fn is_complete(animals: [Animal], animal: Int, generations: Int) -> Bool {
  if generations <= 0 { return true }
  if not 0 <= animal < animals.size { return false }
  animals[animal].sire is some(sire)
    and animals[animal].dam is some(dam)
    and is_complete(animals, sire, generations - 1)
    and is_complete(animals, dam, generations - 1)
}

// Whether exactly this many generations are complete.
pub spec fn has_depth(animals: [Animal], animal: Int, depth: Int) -> Bool {
  is_complete(animals, animal, depth) and not is_complete(animals, animal, depth + 1)
}

// How many complete generations an animal has, and whether that's fewer than the breeder asks for.
pub data Depth { generations: Size, is_shallow: Bool }

pub spec fn are_depths(found: [Depth], pedigree: Pedigree, needed: Size) -> Bool {
  found.size == pedigree.animals.size and every animal, depth in found {
    has_depth(pedigree.animals, animal, depth.generations)
      and depth.is_shallow == not is_complete(pedigree.animals, animal, needed)
  }
}

pub fn depths(pedigree: Pedigree, needed: Size) -> List<Depth> {
  claim result.size == pedigree.animals.size
  claim every animal, depth in result { has_depth(pedigree.animals, animal, depth.generations) }

  // An animal is marked exactly when an ancestor is missing from the generations that are needed.
  claim every animal, depth in result {
    depth.is_shallow == not is_complete(pedigree.animals, animal, needed)
  }

  counts = complete_generations(pedigree)
  prove every animal in 0..counts.size {
    (counts[animal] >= needed) == is_complete(pedigree.animals, animal, needed)
  } by {
    complete_up_to_depth(pedigree.animals, animal, counts[animal], needed)
  }

  counts.map(generations => Depth { generations, is_shallow: generations < needed })
}

fn complete_generations(pedigree: Pedigree) -> List<Size> {
  claim result.size == pedigree.animals.size
  claim every animal in 0..result.size { has_depth(pedigree.animals, animal, result[animal]) }

  var counts = List.filled(pedigree.animals.size, Size(0))
  order = oldest_first(pedigree)
  for at, animal in order {
    invariant every i in 0..at { has_depth(pedigree.animals, order[i], counts[order[i]]) }

    Animal { sire, dam, .. } = pedigree.animals[animal]
    var count: Size = 0
    if sire is some(father) and dam is some(mother) {
      count = 1 + min(counts[father], counts[mother])
      proof complete_up_to_depth(pedigree.animals, father, counts[father], count - 1)
      proof complete_up_to_depth(pedigree.animals, mother, counts[mother], count - 1)
    }

    counts[animal] = count
  }

  counts
}

fn oldest_first(pedigree: Pedigree) -> List<Size> {
  claim every animal in 0..pedigree.animals.size { result.has(animal) }
  claim every animal in result { animal < pedigree.animals.size }
  claim every j in 0..result.size {
    every i in 0..j {
      pedigree.generations[result[i]] <= pedigree.generations[result[j]]
    }
  }

  all = List.filled_by(pedigree.animals.size, i => Size(i))
  all.sorted_by(animal => pedigree.generations[animal])
}

proof fn complete_up_to_depth(animals: [Animal], animal: Int, depth: Int, generations: Int) {
  require has_depth(animals, animal, depth)
  claim is_complete(animals, animal, generations) == (generations <= depth)

  fewer_are_complete(animals, animal, generations, depth)
}

proof fn fewer_are_complete(animals: [Animal], animal: Int, fewer: Int, more: Int) {
  claim if fewer <= more and is_complete(animals, animal, more) {
    is_complete(animals, animal, fewer)
  }

  if 0 < fewer and 0 <= animal < animals.size {
    if animals[animal].sire is some(sire) { fewer_are_complete(animals, sire, fewer - 1, more - 1) }
    if animals[animal].dam is some(dam) { fewer_are_complete(animals, dam, fewer - 1, more - 1) }
  }
}
