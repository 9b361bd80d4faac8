// What follows from the textbook's definition, for the other proofs to use.
part of textbook

// The mean of an entry's parents' kinships with another. It has one place more than they do.
pub spec fn through_parents(pedigree: Pedigree, one: Int, other: Int, places: Int) -> Int {
  weight(pedigree, one)
    * parents(pedigree, one).sum(parent => kinship(pedigree, parent, other, places))
}

proof fn total_is_sum(pedigree: Pedigree, entries: [Size], other: Int, places: Int) {
  claim total(pedigree, entries, other, places)
    == entries.sum(entry => kinship(pedigree, entry, other, places))

  if entries.size > 0 {
    total_is_sum(pedigree, entries[..entries.size - 1], other, places)
  }
}

// The definition's rule for two entries, which also holds with no places, or if `other` is unknown.
pub proof fn by_younger(pedigree: Pedigree, one: Int, other: Int, places: Int) {
  require is_known(pedigree, one), generation(pedigree, one) >= generation(pedigree, other)
  require one != other or is_group(pedigree, one)
  claim kinship(pedigree, one, other, places) == through_parents(pedigree, one, other, places - 1)
  claim if generation(pedigree, one) > generation(pedigree, other) {
    kinship(pedigree, other, one, places) == through_parents(pedigree, one, other, places - 1)
  }

  total_is_sum(pedigree, parents(pedigree, one), other, places - 1)
}

// The same rule, between each parent of `one` and an entry that's no older than `one`.
pub proof fn by_each_parent(pedigree: Pedigree, one: Int, other: Int, places: Int) {
  require is_known(pedigree, other), generation(pedigree, other) >= generation(pedigree, one)
  claim through_parents(pedigree, one, other, places)
    == weight(pedigree, one)
      * parents(pedigree, one).sum(parent => through_parents(pedigree, other, parent, places - 1))

  prove every parent in parents(pedigree, one) {
    kinship(pedigree, parent, other, places) == through_parents(pedigree, other, parent, places - 1)
  } by {
    by_younger(pedigree, other, parent, places)
  }
}

// Going back a generation on both sides gives the same, whichever side goes first.
pub proof fn either_goes_first(pedigree: Pedigree, one: Int, other: Int, places: Int) {
  decreases (places + 1, 1)
  claim weight(pedigree, one)
      * parents(pedigree, one).sum(parent => through_parents(pedigree, other, parent, places))
    == weight(pedigree, other)
      * parents(pedigree, other).sum(parent => through_parents(pedigree, one, parent, places))

  ones = parents(pedigree, one)
  others = parents(pedigree, other)
  prove every row in ones {
    through_parents(pedigree, other, row, places)
      == weight(pedigree, other) * others.sum(column => kinship(pedigree, row, column, places))
  } by {
    prove every column in others {
      kinship(pedigree, column, row, places) == kinship(pedigree, row, column, places)
    } by {
      if places > 0 { is_symmetric(pedigree, row, column, places) }
    }
  }

  sums.means_swap(
    ones,
    weight(pedigree, one),
    row => through_parents(pedigree, other, row, places),
    others,
    weight(pedigree, other),
    column => through_parents(pedigree, one, column, places),
    (row, column) => kinship(pedigree, row, column, places),
  )
}

pub proof fn any_units_will_do(
  figure: Fraction,
  pedigree: Pedigree,
  one: Int,
  other: Int,
  places: Int,
) {
  require places >= enough_places(pedigree, one, other)
  claim is_kinship(figure, pedigree, one, other)
    == (figure.numerator.value() * unit(pedigree, places)
      == kinship(pedigree, one, other, places) * figure.denominator.value())

  enough = enough_places(pedigree, one, other)
  is_exact(pedigree, one, other, enough, places - enough)
  units_multiply(pedigree, enough, places - enough)
}

pub proof fn one_more_place(pedigree: Pedigree, one: Int, other: Int, places: Int) {
  require places >= enough_places(pedigree, one, other)
  decreases (places, 0)
  claim kinship(pedigree, one, other, places + 1)
    == pedigree.base.value() * kinship(pedigree, one, other, places)

  if is_known(pedigree, one) and is_known(pedigree, other) {
    parents_are_older(pedigree, one)
    if one == other and is_animal(pedigree, one) {
      one_more_place(pedigree, sire(pedigree, one), dam(pedigree, one), places - 1)
    } else if generation(pedigree, one) >= generation(pedigree, other) {
      by_younger(pedigree, one, other, places)
      parents_divide_exactly(pedigree, one, other, places - 1)
    } else {
      // The same, from the other side.
      by_younger(pedigree, other, one, places)
      parents_divide_exactly(pedigree, other, one, places - 1)
    }
  }
}

// So nothing is lost in dividing the parents' total to get their mean.
pub proof fn parents_divide_exactly(pedigree: Pedigree, one: Int, other: Int, places: Int) {
  require is_known(pedigree, one), places + 1 >= enough_places(pedigree, one, other)
  decreases (places, 1)
  claim parents(pedigree, one).sum(parent => kinship(pedigree, parent, other, places + 1))
    == branches(pedigree, one) * through_parents(pedigree, one, other, places)
  claim through_parents(pedigree, one, other, places + 1)
    == pedigree.base.value() * through_parents(pedigree, one, other, places)

  prove every parent in parents(pedigree, one) {
    kinship(pedigree, parent, other, places + 1)
      == pedigree.base.value() * kinship(pedigree, parent, other, places)
  } by {
    one_more_place(pedigree, parent, other, places)
  }

  sum_scaled(
    parents(pedigree, one),
    pedigree.base.value(),
    parent => kinship(pedigree, parent, other, places),
    parent => kinship(pedigree, parent, other, places + 1),
  )
}

pub proof fn parents_are_older(pedigree: Pedigree, entry: Int) {
  claim every parent in parents(pedigree, entry) {
    is_known(pedigree, parent) and generation(pedigree, parent) < generation(pedigree, entry)
  }

  claim if is_known(pedigree, entry) {
    0 <= generation(pedigree, sire(pedigree, entry)) < generation(pedigree, entry)
      and 0 <= generation(pedigree, dam(pedigree, entry)) < generation(pedigree, entry)
  }
}

// An animal's parents are its sire and its dam.
pub proof fn by_sire_and_dam(pedigree: Pedigree, animal: Int, other: Int, places: Int) {
  require is_animal(pedigree, animal)
  claim through_parents(pedigree, animal, other, places)
    == weight(pedigree, animal) * (
      kinship(pedigree, sire(pedigree, animal), other, places)
        + kinship(pedigree, dam(pedigree, animal), other, places)
    )
}

pub proof fn units_multiply(pedigree: Pedigree, places: Int, more: Int) {
  require places >= 0, more >= 0
  claim unit(pedigree, places + more) == unit(pedigree, places) * unit(pedigree, more)

  if more > 0 { units_multiply(pedigree, places, more - 1) }
}

// An animal's kinship with itself, with all of its terms in the same units.
pub proof fn with_itself_by_halving(pedigree: Pedigree, animal: Int, places: Int) {
  require is_animal(pedigree, animal), places >= 2 * generation(pedigree, animal)
  claim 2 * kinship(pedigree, animal, animal, places)
    == unit(pedigree, places)
      + kinship(pedigree, sire(pedigree, animal), dam(pedigree, animal), places)

  one_more_place(pedigree, sire(pedigree, animal), dam(pedigree, animal), places - 1)
}
