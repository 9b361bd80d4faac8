import ./kinship { table_of }
import ./models { as_exact, model_worst, namings }
import ./samples { everyone, grouped_pedigree }

test "a kinship at worst is the highest average that settling the two sires gives" (seed: u32) {
  pedigree = grouped_pedigree(seed)
  ways = namings(pedigree.animals, pedigree.groups)
  animals = everyone(pedigree)
  worst = worst_table(pedigree, animals, animals)
  averages = table_of(pedigree, animals, animals)
  for one in animals {
    for other in animals {
      expect worst.at(one, other).exact() == as_exact(model_worst(ways, one, other))
      expect worst.at(one, other) == worst.at(other, one)
      expect averages.at(one, other).is_at_most(worst.at(one, other))
    }
  }
}

// Here most rows are no column's ancestor, and the reckoner knows only part of the herd.
test "a table of part of the herd has the same kinships at worst" (seed: u32, split: u8) {
  pedigree = grouped_pedigree(seed)
  ways = namings(pedigree.animals, pedigree.groups)
  animals = everyone(pedigree)
  cut = Int(split) % (animals.size + 1)
  worst = worst_table(pedigree, animals[..cut], animals[cut..])
  expect worst.numerators.size == cut
  for row, one in animals[..cut] {
    for column, other in animals[cut..] {
      expect worst.at(row, column).exact() == as_exact(model_worst(ways, one, other))
    }
  }
}
