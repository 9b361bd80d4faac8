// What kinship is, as the textbooks define it. Only claims use this module, and none of it runs.
//
// Every kinship is a whole number over a power of the pedigree's base, which is 2 if it has no
// groups. So the definition counts in units of 1/base^places, where taking the mean of some figures
// is adding them up with one place less, and multiplying by the base over their number.
part proofs/textbook, proofs/settled

import big
import ./fraction { Fraction }
import ./lineage
import ./pedigree { Pedigree }
import ./sums

// An unknown parent is -1 here, and is of generation 0.
pub spec fn sire(pedigree: Pedigree, animal: Int) -> Int {
  if is_animal(pedigree, animal) and pedigree.animals[animal].sire is some(him) { him } else { -1 }
}

pub spec fn dam(pedigree: Pedigree, animal: Int) -> Int {
  if is_animal(pedigree, animal) and pedigree.animals[animal].dam is some(her) { her } else { -1 }
}

// An animal's known parents, or a group's bulls.
pub spec fn parents(pedigree: Pedigree, entry: Int) -> [Size] {
  if is_known(pedigree, entry) { pedigree.parents[entry] } else { [] }
}

pub spec fn generation(pedigree: Pedigree, entry: Int) -> Int {
  if is_known(pedigree, entry) { pedigree.generations[entry] } else { 0 }
}

pub spec fn is_known(pedigree: Pedigree, entry: Int) -> Bool { 0 <= entry < pedigree.parents.size }

pub spec fn is_animal(pedigree: Pedigree, entry: Int) -> Bool { 0 <= entry < pedigree.animals.size }

pub spec fn is_group(pedigree: Pedigree, entry: Int) -> Bool {
  is_known(pedigree, entry) and not is_animal(pedigree, entry)
}

// A kinship of 1.
pub spec fn unit(pedigree: Pedigree, places: Int) -> Int {
  claim result > 0

  big.power(pedigree.base.value(), places)
}

// How many ways a gene can have come to an entry.
pub spec fn branches(pedigree: Pedigree, entry: Int) -> Int {
  claim result > 0

  if is_group(pedigree, entry) { parents(pedigree, entry).size } else { 2 }
}

// The chance of each of those ways, with one place.
pub spec fn weight(pedigree: Pedigree, entry: Int) -> Int {
  claim result > 0 and result * branches(pedigree, entry) == pedigree.base.value()

  pedigree.base.value() / branches(pedigree, entry)
}

// An animal's kinship with itself is the mean of 1 and its parents' kinship. Two animals' kinship
// is the mean of the older one's kinships with the younger one's parents. A group's kinships are
// the mean of its bulls', even with itself, since each calf has its own draw.
pub spec fn kinship(pedigree: Pedigree, one: Int, other: Int, places: Int) -> Int {
  decreases (places, 0)

  if places <= 0 or not is_known(pedigree, one) or not is_known(pedigree, other) { return 0 }
  if one == other and is_animal(pedigree, one) {
    inbreeding = kinship(pedigree, sire(pedigree, one), dam(pedigree, one), places - 1)
    weight(pedigree, one) * (unit(pedigree, places - 1) + inbreeding)
  } else if generation(pedigree, one) >= generation(pedigree, other) {
    weight(pedigree, one) * total(pedigree, parents(pedigree, one), other, places - 1)
  } else {
    weight(pedigree, other) * total(pedigree, parents(pedigree, other), one, places - 1)
  }
}

// The prover can't follow a recursion through `sum`, so the adding up is written out.
spec fn total(pedigree: Pedigree, entries: [Size], other: Int, places: Int) -> Int {
  decreases (places, entries.size + 1)

  last = entries.last() else return 0
  total(pedigree, entries[..entries.size - 1], other, places)
    + kinship(pedigree, last, other, places)
}

// With this many places, nothing is rounded.
pub spec fn enough_places(pedigree: Pedigree, one: Int, other: Int) -> Int {
  generation(pedigree, one) + generation(pedigree, other)
}

// Whether the figure is exactly the two animals' kinship.
pub spec fn is_kinship(figure: Fraction, pedigree: Pedigree, one: Int, other: Int) -> Bool {
  places = enough_places(pedigree, one, other)
  figure.numerator.value() * unit(pedigree, places)
    == kinship(pedigree, one, other, places) * figure.denominator.value()
}

// Whether the figure is exactly the animal's inbreeding.
pub spec fn is_inbreeding(figure: Fraction, pedigree: Pedigree, animal: Int) -> Bool {
  is_kinship(figure, pedigree, sire(pedigree, animal), dam(pedigree, animal))
}

pub spec fn or_unknown(parent: Size?) -> Int {
  if parent is some(entry) { entry } else { -1 }
}

// The bulls of the animal's group, or else just the sire that's on record, known or not.
pub spec fn possible_sires(pedigree: Pedigree, animal: Int) -> [Size?] {
  claim result.size > 0

  if not is_animal(pedigree, animal) { return [none] }
  if not is_group(pedigree, sire(pedigree, animal)) { return [pedigree.animals[animal].sire] }
  parents(pedigree, sire(pedigree, animal)).map(bull => some(bull))
}

// A calf's kinship with another, by the same rules, once its sire is settled as `father`.
pub spec fn with_sire(pedigree: Pedigree, calf: Int, father: Int, other: Int, places: Int) -> Int {
  decreases (places, 0)

  if places <= 0 or not is_known(pedigree, other) { return 0 }
  mother = dam(pedigree, calf)
  if other == calf {
    weight(pedigree, calf)
      * (unit(pedigree, places - 1) + kinship(pedigree, mother, father, places - 1))
  } else if generation(pedigree, calf) >= generation(pedigree, other) {
    weight(pedigree, calf) * (
      kinship(pedigree, other, father, places - 1) + kinship(pedigree, other, mother, places - 1)
    )
  } else {
    weight(pedigree, other)
      * total_with_sire(pedigree, calf, father, parents(pedigree, other), places - 1)
  }
}

pub spec fn total_with_sire(
  pedigree: Pedigree,
  calf: Int,
  father: Int,
  others: [Size],
  places: Int,
) -> Int {
  decreases (places, others.size + 1)

  last = others.last() else return 0
  total_with_sire(pedigree, calf, father, others[..others.size - 1], places)
    + with_sire(pedigree, calf, father, last, places)
}

// Two animals' kinship once each one's own sire is settled. One animal has only one sire.
pub spec fn with_sires(
  pedigree: Pedigree,
  one: Int,
  ones_sire: Int,
  other: Int,
  others_sire: Int,
  places: Int,
) -> Int {
  if one == other {
    with_sire(pedigree, other, others_sire, other, places)
  } else if generation(pedigree, one) >= generation(pedigree, other) {
    weight(pedigree, one) * (
      with_sire(pedigree, other, others_sire, ones_sire, places - 1)
        + with_sire(pedigree, other, others_sire, dam(pedigree, one), places - 1)
    )
  } else {
    weight(pedigree, other) * (
      with_sire(pedigree, one, ones_sire, others_sire, places - 1)
        + with_sire(pedigree, one, ones_sire, dam(pedigree, other), places - 1)
    )
  }
}

// Whether the figure is exactly the two animals' kinship at worst: no choice of their own sires
// gives more, and one gives as much.
pub spec fn is_worst(figure: Fraction, pedigree: Pedigree, one: Int, other: Int) -> Bool {
  places = enough_places(pedigree, one, other)
  is_highest(
    figure.numerator.value() * unit(pedigree, places),
    figure.denominator.value(),
    pedigree,
    one,
    other,
    places,
  )
}

// The same for top/bottom, in the definition's units.
pub spec fn is_highest(
  top: Int,
  bottom: Int,
  pedigree: Pedigree,
  one: Int,
  other: Int,
  places: Int,
) -> Bool {
  (every hers in possible_sires(pedigree, one) {
    every his in possible_sires(pedigree, other) {
      with_sires(pedigree, one, or_unknown(hers), other, or_unknown(his), places) * bottom <= top
    }
  })
    and any hers in possible_sires(pedigree, one) {
      any his in possible_sires(pedigree, other) {
        with_sires(pedigree, one, or_unknown(hers), other, or_unknown(his), places) * bottom == top
      }
    }
}

// **Kinship is exact.** Counting in finer units gives the same fraction.
pub proof fn is_exact(pedigree: Pedigree, one: Int, other: Int, places: Int, more: Int) {
  require places >= enough_places(pedigree, one, other), more >= 0
  claim kinship(pedigree, one, other, places + more)
    == kinship(pedigree, one, other, places) * unit(pedigree, more)

  if more > 0 {
    is_exact(pedigree, one, other, places, more - 1)
    one_more_place(pedigree, one, other, places + more - 1)
  }
}

// **Kinship is the same in both directions.**
pub proof fn is_symmetric(pedigree: Pedigree, one: Int, other: Int, places: Int) {
  decreases (places, 0)
  claim kinship(pedigree, one, other, places) == kinship(pedigree, other, one, places)

  is_pair = one != other and is_known(pedigree, one) and is_known(pedigree, other)
  if places > 0 and is_pair and generation(pedigree, one) == generation(pedigree, other) {
    // Each direction goes back from its own first entry, and then from the other.
    by_younger(pedigree, one, other, places)
    by_younger(pedigree, other, one, places)
    by_each_parent(pedigree, one, other, places - 1)
    by_each_parent(pedigree, other, one, places - 1)
    either_goes_first(pedigree, one, other, places - 2)
  }
}
