// These tests call the real Python.
import big { Nat }
import ./samples { as_exact, everyone, model_inbreeding, tangled_pedigree }

// Each generation is a brother and a sister, out of the pair before.
fn full_sibling_line(generations: Size) -> Pedigree {
  animals = List.filled_by(2 * generations, i => {
    sire = Size.of(i / 2 * 2 - 2)
    Animal {
      name: "",
      sex: if i % 2 == 0 { :male } else { :female },
      sire,
      dam: sire.map(s => s + 1),
    }
  })

  Pedigree(animals) catch _ { panic("parents come first") }
}

test "mating full siblings gives Wright's published series" {
  var calculator = Calculator.of(full_sibling_line(7))
  expect calculator.inbreeding([0, 2, 4, 6, 8, 10, 12]).map(f => f.exact())
    == ["0", "0", "1/4", "3/8", "1/2", "19/32", "43/64"]
}

// In that series, what's left to lose is a Fibonacci number over a power of two.
test "inbreeding stays exact far beyond 64 bits" {
  var previous = Nat.from_u64(1), fibonacci = Nat.from_u64(2)
  for _ in 2..200 { previous = replace(edit fibonacci, fibonacci.add(previous)) }
  denominator = Nat.from_u64(1).shl(199)
  numerator = denominator.checked_sub(fibonacci) else panic("it's under 1")

  var calculator = Calculator.of(full_sibling_line(200))
  expect calculator.inbreeding([398])[0].exact() == Fraction { numerator, denominator }.exact()
}

test "inbreeding matches the textbook's, asked for together or one at a time" (seed: u32) {
  pedigree = tangled_pedigree(seed)
  expected = everyone(pedigree).map(animal => as_exact(model_inbreeding(pedigree.animals, animal)))
  var together = Calculator.of(pedigree), singly = Calculator.of(pedigree)
  expect together.inbreeding(everyone(pedigree)).map(f => f.exact()) == expected
  expect everyone(pedigree).map(animal => singly.inbreeding([animal])[0].exact()) == expected
}
