// These tests call the real Python.
import big { Nat }
import ./models { as_exact, average, model_inbreeding, model_kinship, model_share, namings }
import ./samples { everyone, grouped_pedigree, tangled_pedigree }

// Each generation is a brother and a sister, out of the pair before.
fn full_sibling_line(generations: Size) -> Pedigree {
  animals = List.filled_by(2 * generations, i => {
    sire = Size.of(i / 2 * 2 - 2)
    Animal {
      name: "",
      sex: if i % 2 == 0 { :male } else { :female },
      sire,
      dam: sire.map(s => s + 1),
    }
  })

  Pedigree(animals) catch _ { panic("parents come first") }
}

test "mating full siblings gives Wright's published series" {
  var calculator = Calculator.of(full_sibling_line(7))
  expect calculator.inbreeding([0, 2, 4, 6, 8, 10, 12]).map(f => f.exact())
    == ["0", "0", "1/4", "3/8", "1/2", "19/32", "43/64"]
}

// In that series, what's left to lose is a Fibonacci number over a power of two.
test "inbreeding stays exact far beyond 64 bits" {
  var previous = Nat.from_u64(1), fibonacci = Nat.from_u64(2)
  for _ in 2..200 { previous = replace(edit fibonacci, fibonacci.add(previous)) }
  denominator = Nat.from_u64(1).shl(199)
  numerator = denominator.checked_sub(fibonacci) else panic("it's under 1")

  var calculator = Calculator.of(full_sibling_line(200))
  expect calculator.inbreeding([398])[0].exact() == Fraction { numerator, denominator }.exact()
}

test "inbreeding matches the textbook's, asked for together or one at a time" (seed: u32) {
  pedigree = tangled_pedigree(seed)
  expected = everyone(pedigree).map(animal => as_exact(model_inbreeding(pedigree.animals, animal)))
  var together = Calculator.of(pedigree), singly = Calculator.of(pedigree)
  expect together.inbreeding(everyone(pedigree)).map(f => f.exact()) == expected
  expect everyone(pedigree).map(animal => singly.inbreeding([animal])[0].exact()) == expected
}

test "every kinship matches the textbook's, and is the same in both directions" (seed: u32) {
  pedigree = tangled_pedigree(seed)
  animals = everyone(pedigree)
  var calculator = Calculator.of(pedigree)
  kinships = calculator.table(animals, animals)
  for one in animals {
    for other in animals {
      expect kinships.at(one, other).exact()
        == as_exact(model_kinship(pedigree.animals, one, other))
      expect kinships.at(one, other) == kinships.at(other, one)
    }
  }
}

test "a table of part of the herd has the same kinships" (seed: u32, split: u8) {
  pedigree = tangled_pedigree(seed)
  animals = everyone(pedigree)
  cut = Int(split) % (animals.size + 1)
  var calculator = Calculator.of(pedigree)
  kinships = calculator.table(animals[..cut], animals[cut..])
  expect kinships.numerators.size == cut
  for row, one in animals[..cut] {
    for column, other in animals[cut..] {
      expect kinships.at(row, column).exact()
        == as_exact(model_kinship(pedigree.animals, one, other))
    }
  }
}

// These figures are Python's, and have passed the check. So both calculations are compared.
test "each kinship and inbreeding is the average over all ways of naming the sires" (seed: u32) {
  pedigree = grouped_pedigree(seed)
  ways = namings(pedigree.animals, pedigree.groups)
  animals = everyone(pedigree)
  kinships = table_of(pedigree, animals, animals)
  for one in animals {
    expect inbreeding_of(pedigree, [one])[0].exact()
      == as_exact(average(ways, way => model_inbreeding(way, one)))
    for other in animals {
      expect kinships.at(one, other).exact()
        == as_exact(average(ways, way => model_kinship(way, one, other)))
    }
  }
}

// A pedigree with no groups has just one way of naming its sires.
test "each share is what counting Wright's paths gives, on average over all namings" (
  seed: u32,
  a: u8,
  b: u8,
) {
  pedigree = if each(false, true) { grouped_pedigree(seed) } else { tangled_pedigree(seed) }
  ways = namings(pedigree.animals, pedigree.groups)
  one = Int(a) % pedigree.animals.size
  other = Int(b) % pedigree.animals.size
  expected = everyone(pedigree)
    .map(ancestor => (ancestor, average(ways, way => model_share(way, one, other, ancestor))))
    .filter(((_, share)) => share > 0)
    .sorted_by(((_, share)) => -share)
    .map(((ancestor, share)) => (ancestor, as_exact(share)))

  found = relationship(pedigree, one, other)
  expect found.shares.map(share => (share.ancestor, share.kinship.exact())) == expected
  expect relationship(pedigree, other, one) == found
}

// Their least common multiple needs more than 64 bits.
test "groups of every size up to 50 give exact figures" {
  bulls = List.filled(50, Animal { name: "", sex: :male })
  calves = List.filled_by(50, i => Animal { name: "", sex: :female, sire: 100 + i })
  groups = List.filled_by(50, i => Group { name: "", bulls: List.filled_by(i + 1, b => Size(b)) })
  pedigree = Pedigree(bulls + calves, groups)
  kinships = table_of(pedigree, everyone(pedigree)[50..], [0, 99])
  for row in 0..49 {
    expect kinships.at(row, 0).exact() == "1/{4 * (row + 1)}"
    expect kinships.at(row, 1).exact() == "1/400"
  }
}

test "figures that disagree are noticed" {
  shares = [0, 1].map(ancestor => Share { ancestor, kinship: Fraction(1, 8) })
  quarter = Fraction(1, 4)
  expect Relationship { kinship: quarter, shares }.agrees_with(Fraction(2, 8))
  expect not Relationship { kinship: quarter, shares }.agrees_with(Fraction(1, 8))
  expect not Relationship { kinship: quarter, shares: shares[..1] }.agrees_with(quarter)
}

test "a share that goes to the wrong ancestor is noticed" {
  pedigree = full_sibling_line(2)
  var found = relationship(pedigree, 2, 3)
  expect found.shares.map(share => share.ancestor) == [0, 1]
  found.shares[1].ancestor = each(0, 2)
  expect not found.names_those_behind(pedigree, 2, 3)
}

fn plus_one(number: Nat) -> Nat { number.add(Nat.from_u64(1)) }

test "a table passes its check, unless any one cell is too high or too low" (
  seed: u32,
  a: u8,
  b: u8,
) {
  pedigree = tangled_pedigree(seed)
  animals = everyone(pedigree)
  var kinships = table_of(pedigree, animals, animals)
  row = Int(a) % animals.size
  column = Int(b) % animals.size
  right = kinships.numerators[row][column]
  for wrong in [some(plus_one(right)), right.checked_sub(Nat.from_u64(1))] {
    kinships.numerators[row][column] = wrong else continue
    expect not kinships.check(pedigree, animals, animals)
  }
}

test "a table for other animals, or of another shape, fails its check" {
  pedigree = full_sibling_line(3)
  kinships = table_of(pedigree, [1, 5], [0, 4])
  expect kinships.check(pedigree, [1, 5], [0, 4])
  expect not kinships.check(pedigree, [5, 1], [0, 4])
  expect not kinships.check(pedigree, [1, 5], [4, 0])
  expect not kinships.check(pedigree, [1], [0, 4]) and not kinships.check(pedigree, [1, 5], [0])
  expect not kinships.check(pedigree, [1, 5, 3], [0, 4])
}

test "a table is checked to its last bit, far beyond 64" {
  pedigree = full_sibling_line(200)
  var kinships = table_of(pedigree, [399, 1], [398])
  kinships.numerators[0][0] = plus_one(kinships.numerators[0][0])
  expect not kinships.check(pedigree, [399, 1], [398])
}

test "inbreeding that's wrong or missing fails its check" {
  pedigree = full_sibling_line(200)
  var figures = inbreeding_of(pedigree, [4, 398])
  expect not check_inbreeding(figures[..1], pedigree, [4, 398])
  expect not check_inbreeding(figures, pedigree, [398, 4])
  figures[1].numerator = plus_one(figures[1].numerator)
  expect not check_inbreeding(figures, pedigree, [4, 398])
}
