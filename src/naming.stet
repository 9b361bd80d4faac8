// How a pedigree's figures compare with those that the breeder would get by naming sires himself.
// Only claims use this module, and none of it runs.
part proofs/naming

import ./fraction { Fraction }
import ./pedigree { Pedigree }
import ./sums
import ./textbook {
  by_sire_and_dam, by_younger, dam, enough_places, generation, is_animal, is_group, is_known,
  is_symmetric, kinship, parents, parents_are_older, possible_sires, sire, through_parents, unit,
  weight, with_sire, with_sires,
}

// Whether `named` is the same pedigree, but with one of their possible sires named for these two
// animals, who may be the same one.
pub spec fn names_sires_of(named: Pedigree, pedigree: Pedigree, one: Int, other: Int) -> Bool {
  is_animal(pedigree, one)
    and is_animal(pedigree, other)
    and named.groups == pedigree.groups
    and named.generations == pedigree.generations
    and named.base == pedigree.base
    and named.animals.size == pedigree.animals.size
    and every at, animal in named.animals {
      animal.dam == pedigree.animals[at].dam
        and if at == one or at == other {
          possible_sires(pedigree, at).has(animal.sire)
        } else {
          animal.sire == pedigree.animals[at].sire
        }
    }
}

// **Settling two animals' sires is naming them.** So a kinship at worst is the highest of the
// kinships that naming them gives.
pub proof fn settling_is_naming(
  named: Pedigree,
  pedigree: Pedigree,
  one: Int,
  other: Int,
  places: Int,
) {
  require names_sires_of(named, pedigree, one, other)
  claim kinship(named, one, other, places)
    == with_sires(pedigree, one, sire(named, one), other, sire(named, other), places)

  if one == other {
    with_the_older(named, pedigree, one, other, one, places)
  } else if generation(pedigree, one) >= generation(pedigree, other) {
    by_the_younger(named, pedigree, one, other, places)
  } else {
    by_the_younger(named, pedigree, other, one, places)
  }
}

pub proof fn is_at_most_worst(
  named: Pedigree,
  pedigree: Pedigree,
  one: Int,
  other: Int,
  figure: Fraction,
  worst: Fraction,
) {
  require names_sires_of(named, pedigree, one, other)
  require textbook.is_kinship(figure, named, one, other),
    textbook.is_worst(worst, pedigree, one, other)
  claim figure.numerator.value() * worst.denominator.value()
    <= worst.numerator.value() * figure.denominator.value()

  places = enough_places(pedigree, one, other)
  settling_is_naming(named, pedigree, one, other, places)
  prove possible_sires(pedigree, one).has(named.animals[one].sire)
  prove possible_sires(pedigree, other).has(named.animals[other].sire)
  prove kinship(named, one, other, places) * worst.denominator.value()
    <= worst.numerator.value() * unit(pedigree, places)
}

// **Each kinship is the average** of those with each of a group's bulls named as one calf's sire.
// That holds of the named pedigrees in turn, and so for all the ways of naming every calf's.
pub proof fn is_the_average(
  named: fn(Size) -> Pedigree,
  pedigree: Pedigree,
  calf: Int,
  one: Int,
  other: Int,
  places: Int,
) {
  spec bulls = parents(pedigree, sire(pedigree, calf))

  require names_each_bull(named, pedigree, calf), places >= enough_places(pedigree, one, other)
  decreases (places, 1)

  claim bulls.sum(bull => kinship(named(bull), one, other, places))
    == bulls.size * kinship(pedigree, one, other, places)

  if not is_known(pedigree, one) or not is_known(pedigree, other) {
    sum_bounds(bulls, bull => kinship(named(bull), one, other, places), 0, 0)
  } else if generation(pedigree, one) >= generation(pedigree, other) {
    // The induction goes back from the younger of the two.
    average_from_younger(named, pedigree, calf, one, other, places)
  } else {
    average_from_younger(named, pedigree, calf, other, one, places)
    is_symmetric(pedigree, one, other, places)
  }
}

// Whether the calf's sire is a group, and `named` gives the pedigree with each of its bulls
// instead.
pub spec fn names_each_bull(named: fn(Size) -> Pedigree, pedigree: Pedigree, calf: Int) -> Bool {
  is_group(pedigree, sire(pedigree, calf))
    and every bull in parents(pedigree, sire(pedigree, calf)) {
      names_sires_of(named(bull), pedigree, calf, calf) and sire(named(bull), calf) == bull
    }
}
