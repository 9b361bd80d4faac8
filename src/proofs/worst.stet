// Why working a pair out from one animal's side gives the textbook's figure.
part of worst

// A pair's kinship with both sires settled, by going back to the parents of `one` first.
spec fn by_parents_of(
  pedigree: Pedigree,
  one: Int,
  ones_sire: Size?,
  calf: Int,
  father: Size?,
  places: Int,
) -> Int {
  if one == calf {
    return with_sire(pedigree, calf, or_unknown(father), calf, places)
  }

  weight(pedigree, one) * (
    with_sire(pedigree, calf, or_unknown(father), or_unknown(ones_sire), places - 1)
      + with_sire(pedigree, calf, or_unknown(father), dam(pedigree, one), places - 1)
  )
}

// Whether the figure is the highest of those for one sire of the calf's.
spec fn is_top_with(
  figure: Int,
  pedigree: Pedigree,
  one: Int,
  calf: Int,
  father: Size?,
  places: Int,
) -> Bool {
  (every ones_sire in possible_sires(pedigree, one) {
    by_parents_of(pedigree, one, ones_sire, calf, father, places) <= figure
  })
    and any ones_sire in possible_sires(pedigree, one) {
      by_parents_of(pedigree, one, ones_sire, calf, father, places) == figure
    }
}

// Whether it's the highest of them all.
spec fn is_top(figure: Int, pedigree: Pedigree, one: Int, calf: Int, places: Int) -> Bool {
  is_animal(pedigree, one)
    and is_animal(pedigree, calf)
    and (every father in possible_sires(pedigree, calf) {
      every ones_sire in possible_sires(pedigree, one) {
        by_parents_of(pedigree, one, ones_sire, calf, father, places) <= figure
      }
    })
    and any father in possible_sires(pedigree, calf) {
      any ones_sire in possible_sires(pedigree, one) {
        by_parents_of(pedigree, one, ones_sire, calf, father, places) == figure
      }
    }
}

// The textbook goes back from the younger one, but the older will do if it's no ancestor of the
// other.
proof fn older_goes_first(
  pedigree: Pedigree,
  line: [Size],
  one: Size,
  ones_sire: Size?,
  calf: Size,
  father: Size?,
  places: Int,
) {
  require is_animal(pedigree, one), possible_sires(pedigree, one).has(ones_sire)
  require is_animal(pedigree, calf), possible_sires(pedigree, calf).has(father)
  require lineage.has_all_parents(pedigree, line), line.has(calf), not line.has(one)
  require generation(pedigree, one) < generation(pedigree, calf)
  claim by_parents_of(pedigree, one, ones_sire, calf, father, places)
    == with_sires(pedigree, one, or_unknown(ones_sire), calf, or_unknown(father), places)

  textbook.parents_are_older(pedigree, one)
  prove if pedigree.animals[calf].dam is some(cow) { line.has(cow) }
  textbook.not_descended(pedigree, line, one, or_unknown(ones_sire), father, places - 1)
  textbook.not_descended(
    pedigree,
    line,
    one,
    or_unknown(ones_sire),
    pedigree.animals[calf].dam,
    places - 1,
  )
  is_symmetric(pedigree, or_unknown(ones_sire), or_unknown(father), places - 2)
  is_symmetric(pedigree, or_unknown(ones_sire), dam(pedigree, calf), places - 2)
  is_symmetric(pedigree, dam(pedigree, one), or_unknown(father), places - 2)
  is_symmetric(pedigree, dam(pedigree, one), dam(pedigree, calf), places - 2)
}

proof fn by_column_is_worst(
  figure: Fraction,
  pedigree: Pedigree,
  line: [Size],
  one: Size,
  calf: Size,
  places: Int,
) {
  require is_top(figure.numerator.value(), pedigree, one, calf, places)
  require figure.denominator.value() == unit(pedigree, places),
    places >= enough_places(pedigree, one, calf)
  require lineage.has_all_parents(pedigree, line), line.has(calf)
  require generation(pedigree, one) >= generation(pedigree, calf) or not line.has(one)
  claim is_worst(figure, pedigree, one, calf)

  prove every hers in possible_sires(pedigree, one) {
    every his in possible_sires(pedigree, calf) {
      by_parents_of(pedigree, one, hers, calf, his, places)
        == with_sires(pedigree, one, or_unknown(hers), calf, or_unknown(his), places)
    }
  } by {
    if generation(pedigree, one) < generation(pedigree, calf) {
      older_goes_first(pedigree, line, one, hers, calf, his, places)
    }
  }

  in_fewest_places(figure, pedigree, one, calf, places)
}

proof fn by_row_is_worst(
  figure: Fraction,
  pedigree: Pedigree,
  calf: Size,
  other: Size,
  places: Int,
) {
  require is_top(figure.numerator.value(), pedigree, other, calf, places)
  require figure.denominator.value() == unit(pedigree, places),
    places >= enough_places(pedigree, calf, other)
  require generation(pedigree, other) > generation(pedigree, calf)
  claim is_worst(figure, pedigree, calf, other)

  prove every hers in possible_sires(pedigree, calf) {
    every his in possible_sires(pedigree, other) {
      by_parents_of(pedigree, other, his, calf, hers, places)
        == with_sires(pedigree, calf, or_unknown(hers), other, or_unknown(his), places)
    }
  }

  in_fewest_places(figure, pedigree, calf, other, places)
}

proof fn in_fewest_places(
  figure: Fraction,
  pedigree: Pedigree,
  one: Size,
  other: Size,
  places: Int,
) {
  require is_animal(pedigree, one), is_animal(pedigree, other)
  require figure.denominator.value() == unit(pedigree, places),
    places >= enough_places(pedigree, one, other)
  require textbook.is_highest(figure.numerator.value(), 1, pedigree, one, other, places)
  claim is_worst(figure, pedigree, one, other)

  enough = enough_places(pedigree, one, other)
  textbook.sires_are_older(pedigree, one)
  textbook.units_multiply(pedigree, enough, places - enough)
  prove every hers in possible_sires(pedigree, one) {
    every his in possible_sires(pedigree, other) {
      with_sires(pedigree, one, or_unknown(hers), other, or_unknown(his), enough)
          * figure.denominator.value()
        == with_sires(pedigree, one, or_unknown(hers), other, or_unknown(his), places)
          * unit(pedigree, enough)
    }
  } by {
    textbook.with_sires_is_exact(
      pedigree,
      one,
      or_unknown(hers),
      other,
      or_unknown(his),
      enough,
      places - enough,
    )
  }
}
