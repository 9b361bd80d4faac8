// The terms of Colleau's method, and why it gives the textbook's figures.
part of colleau

// The chance that a gene of the animal's came from the ancestor, by a line that only passes through
// the entries in `through`. It's in units of 1/base^places.
spec fn descent(
  pedigree: Pedigree,
  through: [Size],
  animal: Int,
  ancestor: Int,
  places: Int,
) -> Int {
  decreases (places + 1, 0)

  if places < 0 or not is_known(pedigree, animal) { return 0 }
  if animal == ancestor { return unit(pedigree, places) }
  if not is_among(through, animal) { return 0 }
  weight(pedigree, animal)
    * total_descent(pedigree, through, parents(pedigree, animal), ancestor, places - 1)
}

spec fn total_descent(
  pedigree: Pedigree,
  through: [Size],
  entries: [Size],
  ancestor: Int,
  places: Int,
) -> Int {
  decreases (places + 1, entries.size + 1)

  last = entries.last() else return 0
  total_descent(pedigree, through, entries[..entries.size - 1], ancestor, places)
    + descent(pedigree, through, last, ancestor, places)
}

proof fn total_descent_is_sum(
  pedigree: Pedigree,
  through: [Size],
  entries: [Size],
  ancestor: Int,
  places: Int,
) {
  claim total_descent(pedigree, through, entries, ancestor, places)
    == entries.sum(entry => descent(pedigree, through, entry, ancestor, places))

  if entries.size > 0 {
    total_descent_is_sum(pedigree, through, entries[..entries.size - 1], ancestor, places)
  }
}

spec fn is_among(animals: [Size], animal: Int) -> Bool {
  any other in animals { other == animal }
}

// The part of an animal's kinship with itself that its parents don't account for. A group has none.
spec fn novelty(pedigree: Pedigree, animal: Int, places: Int) -> Int {
  if not is_animal(pedigree, animal) { return 0 }
  half = weight(pedigree, animal)
  half * unit(pedigree, places - 1) - half * half * inherited(pedigree, animal, places - 2)
}

spec fn inherited(pedigree: Pedigree, animal: Int, places: Int) -> Int {
  kinship(pedigree, sire(pedigree, animal), sire(pedigree, animal), places)
    + kinship(pedigree, dam(pedigree, animal), dam(pedigree, animal), places)
}

proof fn only_from_older(
  pedigree: Pedigree,
  through: [Size],
  animal: Int,
  ancestor: Int,
  places: Int,
) {
  require animal != ancestor, generation(pedigree, animal) <= generation(pedigree, ancestor)
  decreases places + 1
  claim descent(pedigree, through, animal, ancestor, places) == 0

  if places >= 0 {
    known = parents(pedigree, animal)
    prove every parent in known {
      descent(pedigree, through, parent, ancestor, places - 1) == 0
    } by {
      only_from_older(pedigree, through, parent, ancestor, places - 1)
    }
  }
}

// A step of the pass up: letting lines through one more calf shares its chance among its parents.
proof fn step_up(
  pedigree: Pedigree,
  through: [Size],
  calf: Size,
  animal: Int,
  ancestor: Size,
  places: Int,
) {
  require is_known(pedigree, calf),
    is_known(pedigree, ancestor),
    places >= generation(pedigree, animal)
  require every done in through {
    done != calf and generation(pedigree, done) >= generation(pedigree, calf)
  }

  decreases places

  spec lines = parents(pedigree, calf).count_of(ancestor) * weight(pedigree, calf)
  claim descent(pedigree, through + [calf], animal, ancestor, places)
    == descent(pedigree, through, animal, ancestor, places)
      + lines * descent(pedigree, through, animal, calf, places - 1)

  known = parents(pedigree, animal)
  parents_are_older(pedigree, calf)
  total_descent_is_sum(pedigree, through + [calf], known, ancestor, places - 1)
  if animal == ancestor {
    if parents(pedigree, calf).has(ancestor) {
      only_from_older(pedigree, through, animal, calf, places - 1)
    }
  } else if animal == calf {
    sums.counts(
      known,
      ancestor,
      unit(pedigree, places - 1),
      parent => descent(pedigree, through + [calf], parent, ancestor, places - 1),
    )
  } else if is_known(pedigree, animal) and is_among(through, animal) {
    prove every parent in known {
      descent(pedigree, through + [calf], parent, ancestor, places - 1)
        == descent(pedigree, through, parent, ancestor, places - 1)
          + lines * descent(pedigree, through, parent, calf, places - 2)
    } by {
      step_up(pedigree, through, calf, parent, ancestor, places - 1)
    }

    total_descent_is_sum(pedigree, through, known, ancestor, places - 1)
    total_descent_is_sum(pedigree, through, known, calf, places - 2)
    sums.is_linear(
      known,
      parent => descent(pedigree, through + [calf], parent, ancestor, places - 1),
      1,
      parent => descent(pedigree, through, parent, ancestor, places - 1),
      lines,
      parent => descent(pedigree, through, parent, calf, places - 2),
    )
  }
}

proof fn divides_exactly(
  pedigree: Pedigree,
  through: [Size],
  animal: Int,
  ancestor: Int,
  places: Int,
) {
  require places >= generation(pedigree, animal)
  decreases places
  claim descent(pedigree, through, animal, ancestor, places)
    == pedigree.base.value() * descent(pedigree, through, animal, ancestor, places - 1)

  if is_known(pedigree, animal) and animal != ancestor {
    known = parents(pedigree, animal)
    prove every parent in known {
      descent(pedigree, through, parent, ancestor, places - 1)
        == pedigree.base.value() * descent(pedigree, through, parent, ancestor, places - 2)
    } by {
      divides_exactly(pedigree, through, parent, ancestor, places - 1)
    }

    total_descent_is_sum(pedigree, through, known, ancestor, places - 2)
    sum_scaled(
      known,
      pedigree.base.value(),
      parent => descent(pedigree, through, parent, ancestor, places - 2),
      parent => descent(pedigree, through, parent, ancestor, places - 1),
    )
  }
}

// A step of the pass down: one animal's kinship with another is the mean of its parents', plus as
// much of its novelty as the other inherits.
proof fn step_down(
  pedigree: Pedigree,
  line: [Size],
  one: Int,
  other: Int,
  novelty_places: Int,
  descent_places: Int,
) {
  require has_all_parents(pedigree, line), if is_known(pedigree, other) { is_among(line, other) }
  require is_known(pedigree, one)
  require novelty_places >= 2 * generation(pedigree, one)
  require descent_places >= generation(pedigree, other)
  decreases descent_places

  spec places = novelty_places + descent_places
  spec own = novelty(pedigree, one, novelty_places)
  claim kinship(pedigree, one, other, places)
    == through_parents(pedigree, one, other, places - 1)
      + own * descent(pedigree, line, other, one, descent_places)

  if one == other and is_animal(pedigree, one) {
    kinship_with_itself(pedigree, one, places)
    novelty_is_exact(pedigree, one, novelty_places, descent_places)
  } else if generation(pedigree, other) > generation(pedigree, one) {
    known = parents(pedigree, other)
    parents_are_older(pedigree, other)
    prove every parent in known {
      kinship(pedigree, parent, one, places - 1)
        == through_parents(pedigree, one, parent, places - 2)
          + own * descent(pedigree, line, parent, one, descent_places - 1)
    } by {
      step_down(pedigree, line, one, parent, novelty_places, descent_places - 1)
      is_symmetric(pedigree, one, parent, places - 1)
    }

    sums.is_linear(
      known,
      parent => kinship(pedigree, parent, one, places - 1),
      1,
      parent => through_parents(pedigree, one, parent, places - 2),
      own,
      parent => descent(pedigree, line, parent, one, descent_places - 1),
    )
    total_descent_is_sum(pedigree, line, known, one, descent_places - 1)
    by_younger(pedigree, other, one, places)
    textbook.by_each_parent(pedigree, one, other, places - 1)
    textbook.either_goes_first(pedigree, one, other, places - 2)
  } else {
    by_younger(pedigree, one, other, places)
    if one != other { only_from_older(pedigree, line, other, one, descent_places) }
  }
}

proof fn kinship_with_itself(pedigree: Pedigree, animal: Int, places: Int) {
  require is_animal(pedigree, animal), places >= 2 * generation(pedigree, animal)
  claim kinship(pedigree, animal, animal, places)
    == through_parents(pedigree, animal, animal, places - 1) + novelty(pedigree, animal, places)

  father = sire(pedigree, animal)
  mother = dam(pedigree, animal)
  parents_are_older(pedigree, animal)
  by_sire_and_dam(pedigree, animal, animal, places - 1)
  by_younger(pedigree, animal, father, places - 1)
  by_younger(pedigree, animal, mother, places - 1)
  by_sire_and_dam(pedigree, animal, father, places - 2)
  by_sire_and_dam(pedigree, animal, mother, places - 2)
  is_symmetric(pedigree, father, mother, places - 2)
  one_more_place(pedigree, father, mother, places - 2)
}

proof fn novelty_is_exact(pedigree: Pedigree, animal: Int, places: Int, more: Int) {
  require is_animal(pedigree, animal), places >= 2 * generation(pedigree, animal), more >= 0
  claim novelty(pedigree, animal, places + more)
    == novelty(pedigree, animal, places) * unit(pedigree, more)

  is_exact(pedigree, sire(pedigree, animal), sire(pedigree, animal), places - 2, more)
  is_exact(pedigree, dam(pedigree, animal), dam(pedigree, animal), places - 2, more)
  textbook.units_multiply(pedigree, places - 1, more)
}

// The same figure, with all of its terms in the same units.
proof fn novelty_by_halving(pedigree: Pedigree, animal: Int, places: Int) {
  require is_animal(pedigree, animal), places >= 2 * generation(pedigree, animal)
  claim novelty(pedigree, animal, places)
    == unit(pedigree, places) / 2 - inherited(pedigree, animal, places) / 4

  half = weight(pedigree, animal)
  parents_are_older(pedigree, animal)
  is_exact(pedigree, sire(pedigree, animal), sire(pedigree, animal), places - 2, 2)
  is_exact(pedigree, dam(pedigree, animal), dam(pedigree, animal), places - 2, 2)
  prove unit(pedigree, 2) == 4 * half * half
  prove inherited(pedigree, animal, places)
    == 4 * (half * half * inherited(pedigree, animal, places - 2))
}
