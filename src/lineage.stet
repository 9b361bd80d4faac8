// Lists some entries and all of their ancestors, in an order that a calculation can follow. The
// ancestors include any group that's a sire, and all of its bulls.
import ./pedigree { Pedigree }
import ./textbook { generation, parents }

// Whether the list has the known parents of every entry in it.
pub spec fn has_all_parents(pedigree: Pedigree, entries: [Size]) -> Bool {
  every entry in entries {
    every parent in parents(pedigree, entry) { entries.has(parent) }
  }
}

// Each comes once, and before its parents.
pub fn youngest_first(pedigree: Pedigree, entries: [Size]) -> List<Size> {
  claim every entry in entries { result.has(entry) }
  claim has_all_parents(pedigree, result)
  claim every j in 0..result.size {
    every i in 0..j {
      result[i] != result[j] and generation(pedigree, result[i]) >= generation(pedigree, result[j])
    }
  }

  with_ancestors(pedigree, entries).keys().sorted_by(entry => -pedigree.generations[entry])
}

fn with_ancestors(pedigree: Pedigree, entries: [Size]) -> Set<Size> {
  claim every entry in entries { result.has(entry) }
  claim every entry in result { is_followed(pedigree, result, entry) }

  var found = Set.of(entries), waiting = found.keys()
  while not waiting.is_empty() {
    invariant every entry in found { waiting.has(entry) or is_followed(pedigree, found, entry) }

    child = waiting.pop() else never
    for at, parent in pedigree.parents[child] {
      invariant every done in pedigree.parents[child][..at] { found.has(done) }
      invariant every entry in found {
        entry == child or waiting.has(entry) or is_followed(pedigree, found, entry)
      }

      if found.add(parent) { waiting.push(parent) }
    }
  }

  found
}

spec fn is_followed(pedigree: Pedigree, found: Set<Size>, entry: Int) -> Bool {
  0 <= entry < pedigree.parents.size
    and every parent in pedigree.parents[entry] { found.has(parent) }
}
