// What follows from the definition of kinship with settled sires.
part of textbook

pub proof fn total_with_sire_is_sum(
  pedigree: Pedigree,
  calf: Int,
  father: Int,
  others: [Size],
  places: Int,
) {
  claim total_with_sire(pedigree, calf, father, others, places)
    == others.sum(other => with_sire(pedigree, calf, father, other, places))

  if others.size > 0 {
    total_with_sire_is_sum(pedigree, calf, father, others[..others.size - 1], places)
  }
}

pub proof fn sires_are_older(pedigree: Pedigree, calf: Int) {
  require is_animal(pedigree, calf)
  claim every father in possible_sires(pedigree, calf) {
    generation(pedigree, or_unknown(father)) < generation(pedigree, calf)
  }
}

// The definition's rules, with all of their terms in the same units.
pub proof fn with_sire_by_dividing(
  pedigree: Pedigree,
  calf: Int,
  father: Int,
  other: Int,
  places: Int,
) {
  require is_animal(pedigree, calf), generation(pedigree, father) < generation(pedigree, calf)
  require is_known(pedigree, other), places >= enough_places(pedigree, calf, other)
  decreases (places, 0)

  spec mother = dam(pedigree, calf)
  spec figure = with_sire(pedigree, calf, father, other, places)
  claim if other == calf {
    2 * figure == unit(pedigree, places) + kinship(pedigree, mother, father, places)
  } else if generation(pedigree, calf) >= generation(pedigree, other) {
    2 * figure
      == kinship(pedigree, other, father, places) + kinship(pedigree, other, mother, places)
  } else {
    branches(pedigree, other) * figure
      == parents(pedigree, other).sum(parent => with_sire(pedigree, calf, father, parent, places))
  }

  if other == calf {
    one_more_place(pedigree, mother, father, places - 1)
  } else if generation(pedigree, calf) >= generation(pedigree, other) {
    one_more_place(pedigree, other, father, places - 1)
    one_more_place(pedigree, other, mother, places - 1)
  } else {
    known = parents(pedigree, other)
    prove every parent in known {
      with_sire(pedigree, calf, father, parent, places)
        == pedigree.base.value() * with_sire(pedigree, calf, father, parent, places - 1)
    } by {
      one_more_with_sire(pedigree, calf, father, parent, places - 1)
    }

    total_with_sire_is_sum(pedigree, calf, father, known, places - 1)
    sum_scaled(
      known,
      pedigree.base.value(),
      parent => with_sire(pedigree, calf, father, parent, places - 1),
      parent => with_sire(pedigree, calf, father, parent, places),
    )
  }
}

pub proof fn one_more_with_sire(
  pedigree: Pedigree,
  calf: Int,
  father: Int,
  other: Int,
  places: Int,
) {
  require is_animal(pedigree, calf), generation(pedigree, father) < generation(pedigree, calf)
  require places >= enough_places(pedigree, calf, other)
  decreases (places, 1)
  claim with_sire(pedigree, calf, father, other, places + 1)
    == pedigree.base.value() * with_sire(pedigree, calf, father, other, places)

  if is_known(pedigree, other) {
    with_sire_by_dividing(pedigree, calf, father, other, places)
    total_with_sire_is_sum(pedigree, calf, father, parents(pedigree, other), places)
  }
}

// **A kinship with settled sires is exact.** Counting in finer units gives the same fraction.
pub proof fn with_sires_is_exact(
  pedigree: Pedigree,
  one: Int,
  ones_sire: Int,
  other: Int,
  others_sire: Int,
  places: Int,
  more: Int,
) {
  require is_animal(pedigree, one), generation(pedigree, ones_sire) < generation(pedigree, one)
  require is_animal(pedigree, other),
    generation(pedigree, others_sire) < generation(pedigree, other)
  require places >= enough_places(pedigree, one, other), more >= 0
  decreases more
  claim with_sires(pedigree, one, ones_sire, other, others_sire, places + more)
    == with_sires(pedigree, one, ones_sire, other, others_sire, places) * unit(pedigree, more)

  if more > 0 {
    with_sires_is_exact(pedigree, one, ones_sire, other, others_sire, places, more - 1)
    one_more_with_sires(pedigree, one, ones_sire, other, others_sire, places + more - 1)
  }
}

proof fn one_more_with_sires(
  pedigree: Pedigree,
  one: Int,
  ones_sire: Int,
  other: Int,
  others_sire: Int,
  places: Int,
) {
  require is_animal(pedigree, one), generation(pedigree, ones_sire) < generation(pedigree, one)
  require is_animal(pedigree, other),
    generation(pedigree, others_sire) < generation(pedigree, other)
  require places >= enough_places(pedigree, one, other)
  claim with_sires(pedigree, one, ones_sire, other, others_sire, places + 1)
    == pedigree.base.value() * with_sires(pedigree, one, ones_sire, other, others_sire, places)

  if one == other {
    // Each case scales as its terms do.
    one_more_with_sire(pedigree, other, others_sire, other, places)
  } else if generation(pedigree, one) >= generation(pedigree, other) {
    one_more_with_sire(pedigree, other, others_sire, ones_sire, places - 1)
    one_more_with_sire(pedigree, other, others_sire, dam(pedigree, one), places - 1)
  } else {
    one_more_with_sire(pedigree, one, ones_sire, others_sire, places - 1)
    one_more_with_sire(pedigree, one, ones_sire, dam(pedigree, other), places - 1)
  }
}

// An entry that doesn't descend from the calf is related to it only through the calf's parents.
// `line` holds the entry and its ancestors.
pub proof fn not_descended(
  pedigree: Pedigree,
  line: [Size],
  calf: Size,
  father: Int,
  other: Size?,
  places: Int,
) {
  require is_animal(pedigree, calf), generation(pedigree, father) < generation(pedigree, calf)
  require lineage.has_all_parents(pedigree, line), not line.has(calf)
  require if other is some(entry) { line.has(entry) }
  decreases places
  claim with_sire(pedigree, calf, father, or_unknown(other), places)
    == weight(pedigree, calf) * (
      kinship(pedigree, or_unknown(other), father, places - 1)
        + kinship(pedigree, or_unknown(other), dam(pedigree, calf), places - 1)
    )

  if other is some(entry)
      and places > 0
      and generation(pedigree, entry) > generation(pedigree, calf) {
    known = parents(pedigree, entry)
    half = weight(pedigree, calf)
    mother = dam(pedigree, calf)
    prove every parent in known {
      with_sire(pedigree, calf, father, parent, places - 1)
        == half * kinship(pedigree, parent, father, places - 2)
          + half * kinship(pedigree, parent, mother, places - 2)
    } by {
      not_descended(pedigree, line, calf, father, parent, places - 1)
    }

    sums.is_linear(
      known,
      parent => with_sire(pedigree, calf, father, parent, places - 1),
      half,
      parent => kinship(pedigree, parent, father, places - 2),
      half,
      parent => kinship(pedigree, parent, mother, places - 2),
    )
    total_with_sire_is_sum(pedigree, calf, father, known, places - 1)
    parents_are_older(pedigree, calf)
    by_younger(pedigree, entry, father, places - 1)
    by_younger(pedigree, entry, mother, places - 1)
  }
}
