// Lists some animals and all of their ancestors, in an order that a calculation can follow. The
// ancestors include any group that's a sire, and all of its bulls.
import ./pedigree { Pedigree }
import ./textbook { generation, parents }

// Whether the list has the known parents of every animal in it.
pub spec fn has_all_parents(pedigree: Pedigree, animals: [Size]) -> Bool {
  every animal in animals {
    every parent in parents(pedigree, animal) { animals.has(parent) }
  }
}

// Each comes once, and before its parents.
pub fn youngest_first(pedigree: Pedigree, animals: [Size]) -> List<Size> {
  claim every animal in animals { result.has(animal) }
  claim has_all_parents(pedigree, result)
  claim every j in 0..result.size {
    every i in 0..j {
      result[i] != result[j] and generation(pedigree, result[i]) >= generation(pedigree, result[j])
    }
  }

  with_ancestors(pedigree, animals).keys().sorted_by(animal => -pedigree.generations[animal])
}

fn with_ancestors(pedigree: Pedigree, animals: [Size]) -> Set<Size> {
  claim every animal in animals { result.has(animal) }
  claim every animal in result { is_followed(pedigree, result, animal) }

  var found = Set.of(animals), waiting = found.keys()
  while not waiting.is_empty() {
    invariant every animal in found { waiting.has(animal) or is_followed(pedigree, found, animal) }

    calf = waiting.pop() else never
    for at, parent in pedigree.parents[calf] {
      invariant every done in pedigree.parents[calf][..at] { found.has(done) }
      invariant every animal in found {
        animal == calf or waiting.has(animal) or is_followed(pedigree, found, animal)
      }

      if found.add(parent) { waiting.push(parent) }
    }
  }

  found
}

spec fn is_followed(pedigree: Pedigree, found: Set<Size>, animal: Int) -> Bool {
  0 <= animal < pedigree.parents.size
    and every parent in pedigree.parents[animal] { found.has(parent) }
}
