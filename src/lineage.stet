// Lists some animals and all of their ancestors, in an order that a calculation can follow.
import ./pedigree { Pedigree }
import ./textbook { dam, generation, sire }

// Whether the list has the known parents of every animal in it.
pub spec fn has_all_parents(pedigree: Pedigree, animals: [Size]) -> Bool {
  every animal in animals {
    (if pedigree.animals.get(animal)?.sire is some(parent) { animals.has(parent) })
      and if pedigree.animals.get(animal)?.dam is some(parent) { animals.has(parent) }
  }
}

// Each comes once, and before its parents.
pub fn youngest_first(pedigree: Pedigree, animals: [Size]) -> List<Size> {
  claim every animal in animals { result.has(animal) }
  claim has_all_parents(pedigree, result)
  claim every j in 0..result.size {
    every i in 0..j {
      result[i] != result[j] and generation(pedigree, result[i]) >= generation(pedigree, result[j])
    }
  }

  with_ancestors(pedigree, animals).keys().sorted_by(animal => -pedigree.generations[animal])
}

fn with_ancestors(pedigree: Pedigree, animals: [Size]) -> Set<Size> {
  claim every animal in animals { result.has(animal) }
  claim every animal in result { is_followed(pedigree, result, animal) }

  var found = Set.of(animals), waiting = found.keys()
  while not waiting.is_empty() {
    invariant every animal in animals { found.has(animal) }
    invariant every animal in found { waiting.has(animal) or is_followed(pedigree, found, animal) }

    calf = pedigree.animals[waiting.pop() else never]
    if calf.sire is some(parent) and found.add(parent) { waiting.push(parent) }
    if calf.dam is some(parent) and found.add(parent) { waiting.push(parent) }
  }

  found
}

spec fn is_followed(pedigree: Pedigree, found: Set<Size>, animal: Int) -> Bool {
  0 <= animal < pedigree.animals.size
    and (if pedigree.animals[animal].sire is some(parent) { found.has(parent) })
    and if pedigree.animals[animal].dam is some(parent) { found.has(parent) }
}
