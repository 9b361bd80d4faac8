// Lists some animals and all of their ancestors, in an order that a calculation can follow.
import ./pedigree { Pedigree }

// Each comes once, and before its parents.
pub fn youngest_first(pedigree: Pedigree, animals: [Size]) -> List<Size> {
  var found = Set.of(animals), waiting = found.keys()
  while waiting.pop() is some(animal) {
    if pedigree.animals[animal].sire is some(sire) and found.add(sire) { waiting.push(sire) }
    if pedigree.animals[animal].dam is some(dam) and found.add(dam) { waiting.push(dam) }
  }

  found.keys().sorted_by(animal => -pedigree.generations[animal])
}
