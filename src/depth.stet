// How far back each animal's records go, and whether that's far enough to trust its figures.
import ./pedigree { Pedigree }
import ./textbook { generation, is_animal, is_group, parents }

// Whether every ancestor is known for this many generations back, whichever bulls are the sires.
pub spec fn is_complete(pedigree: Pedigree, entry: Int, generations: Int) -> Bool {
  decreases generation(pedigree, entry)

  if generations <= 0 { return true }
  if is_group(pedigree, entry) {
    return every bull in parents(pedigree, entry) { is_complete(pedigree, bull, generations) }
  }

  is_animal(pedigree, entry)
    and pedigree.animals[entry].sire is some(sire)
    and pedigree.animals[entry].dam is some(dam)
    and is_complete(pedigree, sire, generations - 1)
    and is_complete(pedigree, dam, generations - 1)
}

// Whether exactly this many generations are complete.
pub spec fn has_depth(pedigree: Pedigree, entry: Int, depth: Int) -> Bool {
  is_complete(pedigree, entry, depth) and not is_complete(pedigree, entry, depth + 1)
}

// How many complete generations an entry has, and whether that's fewer than the breeder asks for.
pub data Depth { generations: Size, is_shallow: Bool }

// Whether each entry has its own depth, and is marked exactly when an ancestor is missing from the
// generations that are needed.
pub spec fn are_depths(found: [Depth], pedigree: Pedigree, needed: Size) -> Bool {
  found.size == pedigree.parents.size and every entry, depth in found {
    has_depth(pedigree, entry, depth.generations)
      and depth.is_shallow == not is_complete(pedigree, entry, needed)
  }
}

pub fn depths(pedigree: Pedigree, needed: Size) -> List<Depth> {
  claim are_depths(result, pedigree, needed)

  counts = complete_generations(pedigree)
  prove every entry in 0..counts.size {
    (counts[entry] >= needed) == is_complete(pedigree, entry, needed)
  } by {
    complete_up_to_depth(pedigree, entry, counts[entry], needed)
  }

  counts.map(generations => Depth { generations, is_shallow: generations < needed })
}

fn complete_generations(pedigree: Pedigree) -> List<Size> {
  claim result.size == pedigree.parents.size
  claim every entry in 0..result.size { has_depth(pedigree, entry, result[entry]) }

  var counts = List.filled(pedigree.parents.size, Size(0))
  order = oldest_first(pedigree)
  for at, entry in order {
    prove every parent in pedigree.parents[entry] {
      has_depth(pedigree, parent, counts[parent])
    } by {
      prove order.find(parent) is some(done) and done < at
    }

    counts[entry] = count_from_parents(pedigree, counts, entry)
  }

  counts
}

// A group is as deep as its shallowest bull, and an animal one more than its shallower parent.
fn count_from_parents(pedigree: Pedigree, counts: [Size], entry: Size) -> Size {
  require entry < pedigree.parents.size, counts.size == pedigree.parents.size
  proved require every parent in pedigree.parents[entry] {
    has_depth(pedigree, parent, counts[parent])
  }

  claim has_depth(pedigree, entry, result)

  known = pedigree.parents[entry]
  shallowest = known.min_by(parent => counts[parent]) else return 0
  least = counts[shallowest]
  prove every parent in known { is_complete(pedigree, parent, least) } by {
    complete_up_to_depth(pedigree, parent, counts[parent], least)
  }

  if pedigree.is_group(entry) { least } else if known.size == 2 { least + 1 } else { 0 }
}

fn oldest_first(pedigree: Pedigree) -> List<Size> {
  claim every entry in 0..pedigree.parents.size { result.has(entry) }
  claim every entry in result { entry < pedigree.parents.size }
  claim every j in 0..result.size {
    every i in 0..j {
      pedigree.generations[result[i]] <= pedigree.generations[result[j]]
    }
  }

  all = List.filled_by(pedigree.parents.size, i => Size(i))
  all.sorted_by(entry => pedigree.generations[entry])
}

proof fn complete_up_to_depth(pedigree: Pedigree, entry: Int, depth: Int, generations: Int) {
  require has_depth(pedigree, entry, depth)
  claim is_complete(pedigree, entry, generations) == (generations <= depth)

  fewer_are_complete(pedigree, entry, generations, depth)
}

proof fn fewer_are_complete(pedigree: Pedigree, entry: Int, fewer: Int, more: Int) {
  decreases generation(pedigree, entry)
  claim if fewer <= more and is_complete(pedigree, entry, more) {
    is_complete(pedigree, entry, fewer)
  }

  step = if is_group(pedigree, entry) { 0 } else { 1 }
  prove every parent in parents(pedigree, entry) {
    if fewer <= more and is_complete(pedigree, parent, more - step) {
      is_complete(pedigree, parent, fewer - step)
    }
  } by {
    fewer_are_complete(pedigree, parent, fewer - step, more - step)
  }
}
