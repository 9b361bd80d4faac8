// The steps of the proofs about naming sires.
part of naming

proof fn keeps_the_rest(named: Pedigree, pedigree: Pedigree, one: Int, other: Int, entry: Int) {
  require names_sires_of(named, pedigree, one, other)
  claim is_known(named, entry) == is_known(pedigree, entry)
  claim weight(named, entry) == weight(pedigree, entry)
    and dam(named, entry) == dam(pedigree, entry)
  claim if entry != one and entry != other {
    parents(named, entry) == parents(pedigree, entry)
      and sire(named, entry) == sire(pedigree, entry)
  }
}

// Such an entry can't descend from either of the two.
spec fn comes_before(pedigree: Pedigree, entry: Int, one: Int, other: Int) -> Bool {
  entry != one
    and entry != other
    and generation(pedigree, entry) <= min(generation(pedigree, one), generation(pedigree, other))
}

proof fn keeps_older_kinships(
  named: Pedigree,
  pedigree: Pedigree,
  one: Int,
  other: Int,
  first: Int,
  second: Int,
  places: Int,
) {
  require names_sires_of(named, pedigree, one, other)
  require comes_before(pedigree, first, one, other), comes_before(pedigree, second, one, other)
  decreases places
  claim kinship(named, first, second, places) == kinship(pedigree, first, second, places)

  if places > 0 and is_known(pedigree, first) and is_known(pedigree, second) {
    is_first = generation(pedigree, first) >= generation(pedigree, second)
    younger = if is_first { first } else { second }
    older = if is_first { second } else { first }
    keeps_the_rest(named, pedigree, one, other, younger)
    if first == second and is_animal(pedigree, first) {
      keeps_older_kinships(
        named,
        pedigree,
        one,
        other,
        sire(pedigree, first),
        dam(pedigree, first),
        places - 1,
      )
    } else {
      prove every parent in parents(pedigree, younger) {
        kinship(named, parent, older, places - 1) == kinship(pedigree, parent, older, places - 1)
      } by {
        keeps_older_kinships(named, pedigree, one, other, parent, older, places - 1)
      }

      by_younger(named, younger, older, places)
      by_younger(pedigree, younger, older, places)
    }
  }
}

proof fn with_the_older(
  named: Pedigree,
  pedigree: Pedigree,
  younger: Int,
  older: Int,
  entry: Int,
  places: Int,
) {
  require names_sires_of(named, pedigree, younger, older)
  require generation(pedigree, older) <= generation(pedigree, younger)
  require generation(pedigree, entry) <= generation(pedigree, younger),
    entry != younger or entry == older
  decreases places
  claim kinship(named, entry, older, places)
    == with_sire(pedigree, older, sire(named, older), entry, places)

  father = sire(named, older)
  mother = dam(named, older)
  keeps_the_rest(named, pedigree, younger, older, older)
  keeps_the_rest(named, pedigree, younger, older, entry)
  parents_are_older(named, older)
  if places > 0 and is_known(pedigree, entry) {
    if entry == older {
      keeps_older_kinships(named, pedigree, younger, older, mother, father, places - 1)
    } else if generation(pedigree, older) >= generation(pedigree, entry) {
      by_younger(named, older, entry, places)
      by_sire_and_dam(named, older, entry, places - 1)
      is_symmetric(named, father, entry, places - 1)
      is_symmetric(named, mother, entry, places - 1)
      keeps_older_kinships(named, pedigree, younger, older, entry, father, places - 1)
      keeps_older_kinships(named, pedigree, younger, older, entry, mother, places - 1)
    } else {
      known = parents(pedigree, entry)
      prove every parent in known {
        kinship(named, parent, older, places - 1)
          == with_sire(pedigree, older, father, parent, places - 1)
      } by {
        with_the_older(named, pedigree, younger, older, parent, places - 1)
      }

      sum_same(
        known,
        parent => kinship(named, parent, older, places - 1),
        parent => with_sire(pedigree, older, father, parent, places - 1),
      )
      textbook.total_with_sire_is_sum(pedigree, older, father, known, places - 1)
    }
  }
}

proof fn by_the_younger(
  named: Pedigree,
  pedigree: Pedigree,
  younger: Int,
  older: Int,
  places: Int,
) {
  require names_sires_of(named, pedigree, younger, older), younger != older
  require generation(pedigree, older) <= generation(pedigree, younger)
  claim kinship(named, younger, older, places)
    == weight(pedigree, younger) * (
      with_sire(pedigree, older, sire(named, older), sire(named, younger), places - 1)
        + with_sire(pedigree, older, sire(named, older), dam(pedigree, younger), places - 1)
    )

  parents_are_older(named, younger)
  by_younger(named, younger, older, places)
  by_sire_and_dam(named, younger, older, places - 1)
  with_the_older(named, pedigree, younger, older, sire(named, younger), places - 1)
  with_the_older(named, pedigree, younger, older, dam(named, younger), places - 1)
}

// A group's kinship is the mean of its bulls', even with an entry that's younger.
proof fn by_bulls(pedigree: Pedigree, group: Int, other: Int, places: Int) {
  require is_group(pedigree, group)
  decreases generation(pedigree, other)
  claim kinship(pedigree, group, other, places)
    == through_parents(pedigree, group, other, places - 1)

  if generation(pedigree, group) >= generation(pedigree, other) {
    // This case is the definition.
    by_younger(pedigree, group, other, places)
  } else {
    parents_are_older(pedigree, other)
    prove every parent in parents(pedigree, other) {
      kinship(pedigree, parent, group, places - 1)
        == through_parents(pedigree, group, parent, places - 2)
    } by {
      by_bulls(pedigree, group, parent, places - 1)
      is_symmetric(pedigree, group, parent, places - 1)
    }

    by_younger(pedigree, other, group, places)
    textbook.by_each_parent(pedigree, group, other, places - 1)
    textbook.either_goes_first(pedigree, group, other, places - 2)
  }
}

// A figure that's half of a constant and of a bull's kinship averages to the same with his group's.
proof fn average_of_halves(
  pedigree: Pedigree,
  group: Int,
  other: Int,
  half: Int,
  constant: Int,
  figure: fn(Size) -> Int,
  places: Int,
) {
  spec bulls = parents(pedigree, group)

  require is_group(pedigree, group), places >= enough_places(pedigree, group, other)
  require every bull in bulls {
    figure(bull) == half * (constant + kinship(pedigree, bull, other, places))
  }

  claim bulls.sum(figure)
    == bulls.size * (half * (constant + kinship(pedigree, group, other, places)))

  by_bulls(pedigree, group, other, places)
  textbook.parents_divide_exactly(pedigree, group, other, places - 1)
  sums.is_affine(
    bulls,
    figure,
    half,
    constant,
    bull => kinship(pedigree, bull, other, places),
    kinship(pedigree, group, other, places),
  )
}

proof fn average_for_calf(
  named: fn(Size) -> Pedigree,
  pedigree: Pedigree,
  calf: Int,
  other: Int,
  places: Int,
) {
  spec bulls = parents(pedigree, sire(pedigree, calf))

  require names_each_bull(named, pedigree, calf), places >= enough_places(pedigree, calf, other)
  require is_known(pedigree, other), generation(pedigree, calf) >= generation(pedigree, other)

  claim bulls.sum(bull => kinship(named(bull), calf, other, places))
    == bulls.size * kinship(pedigree, calf, other, places)

  half = weight(pedigree, calf)
  mother = dam(pedigree, calf)
  partner = if other == calf { mother } else { other }
  constant = if other == calf {
    unit(pedigree, places - 1)
  } else {
    kinship(pedigree, other, mother, places - 1)
  }

  prove every bull in bulls {
    kinship(named(bull), calf, other, places)
      == half * (constant + kinship(pedigree, bull, partner, places - 1))
  } by {
    is_symmetric(named(bull), calf, other, places)
    with_the_older(named(bull), pedigree, calf, calf, other, places)
  }

  parents_are_older(pedigree, calf)
  average_of_halves(
    pedigree,
    sire(pedigree, calf),
    partner,
    half,
    constant,
    bull => kinship(named(bull), calf, other, places),
    places - 1,
  )
  if other != calf {
    by_younger(pedigree, calf, other, places)
    by_sire_and_dam(pedigree, calf, other, places - 1)
  }
}

proof fn average_from_younger(
  named: fn(Size) -> Pedigree,
  pedigree: Pedigree,
  calf: Int,
  one: Int,
  other: Int,
  places: Int,
) {
  spec bulls = parents(pedigree, sire(pedigree, calf))

  require names_each_bull(named, pedigree, calf), places >= enough_places(pedigree, one, other)
  require is_known(pedigree, one), is_known(pedigree, other)
  require generation(pedigree, one) >= generation(pedigree, other)
  decreases (places, 0)

  claim bulls.sum(bull => kinship(named(bull), one, other, places))
    == bulls.size * kinship(pedigree, one, other, places)

  parents_are_older(pedigree, one)
  if one == calf {
    average_for_calf(named, pedigree, calf, other, places)
  } else if one == other and is_animal(pedigree, one) {
    father = sire(pedigree, one)
    mother = dam(pedigree, one)
    prove every bull in bulls {
      kinship(named(bull), one, other, places)
        == weight(pedigree, one)
          * (unit(pedigree, places - 1) + kinship(named(bull), father, mother, places - 1))
    } by {
      keeps_the_rest(named(bull), pedigree, calf, calf, one)
    }

    is_the_average(named, pedigree, calf, father, mother, places - 1)
    sums.is_affine(
      bulls,
      bull => kinship(named(bull), one, other, places),
      weight(pedigree, one),
      unit(pedigree, places - 1),
      bull => kinship(named(bull), father, mother, places - 1),
      kinship(pedigree, father, mother, places - 1),
    )
  } else {
    known = parents(pedigree, one)
    prove every bull in bulls {
      kinship(named(bull), one, other, places)
        == weight(pedigree, one)
          * known.sum(parent => kinship(named(bull), parent, other, places - 1))
    } by {
      keeps_the_rest(named(bull), pedigree, calf, calf, one)
      by_younger(named(bull), one, other, places)
    }

    prove every parent in known {
      bulls.size * kinship(pedigree, parent, other, places - 1)
        == bulls.sum(bull => kinship(named(bull), parent, other, places - 1))
    } by {
      is_the_average(named, pedigree, calf, parent, other, places - 1)
    }

    sums.means_swap(
      bulls,
      1,
      bull => kinship(named(bull), one, other, places),
      known,
      weight(pedigree, one),
      parent => bulls.size * kinship(pedigree, parent, other, places - 1),
      (bull, parent) => kinship(named(bull), parent, other, places - 1),
    )
    sum_scaled(
      known,
      bulls.size,
      parent => kinship(pedigree, parent, other, places - 1),
      parent => bulls.size * kinship(pedigree, parent, other, places - 1),
    )
  }
}
