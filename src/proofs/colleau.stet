// The terms of Colleau's method, and why it gives the textbook's figures.
part of colleau

// The chance that a gene of the animal's came from the ancestor, by a line that only passes through
// the animals in `through`. It's in units of 1/2^bits.
spec fn descent(pedigree: Pedigree, through: [Size], animal: Int, ancestor: Int, bits: Int) -> Int {
  decreases bits + 1

  if bits < 0 or not is_known(pedigree, animal) { return 0 }
  if animal == ancestor { return power(2, bits) }
  if not is_among(through, animal) { return 0 }
  descent(pedigree, through, sire(pedigree, animal), ancestor, bits - 1)
    + descent(pedigree, through, dam(pedigree, animal), ancestor, bits - 1)
}

spec fn is_among(animals: [Size], animal: Int) -> Bool {
  any other in animals { other == animal }
}

// The part of an animal's kinship with itself that its parents don't account for.
spec fn novelty(pedigree: Pedigree, animal: Int, bits: Int) -> Int {
  power(2, bits - 1)
    - kinship(pedigree, sire(pedigree, animal), sire(pedigree, animal), bits - 2)
    - kinship(pedigree, dam(pedigree, animal), dam(pedigree, animal), bits - 2)
}

// A step of the pass up: letting lines through one more calf gives half its chance to each parent.
proof fn step_up(
  pedigree: Pedigree,
  through: [Size],
  calf: Size,
  animal: Int,
  ancestor: Int,
  bits: Int,
) {
  require is_known(pedigree, calf),
    is_known(pedigree, ancestor),
    bits >= generation(pedigree, animal)
  require every done in through {
    done != calf and generation(pedigree, done) >= generation(pedigree, calf)
  }

  decreases bits

  spec half = descent(pedigree, through, animal, calf, bits - 1)
  claim descent(pedigree, through + [calf], animal, ancestor, bits)
    == descent(pedigree, through, animal, ancestor, bits)
      + (if sire(pedigree, calf) == ancestor { half } else { 0 })
      + (if dam(pedigree, calf) == ancestor { half } else { 0 })

  parents_are_older(pedigree, calf)
  if animal != calf and is_known(pedigree, animal) {
    step_up(pedigree, through, calf, sire(pedigree, animal), ancestor, bits - 1)
    step_up(pedigree, through, calf, dam(pedigree, animal), ancestor, bits - 1)
  }
}

proof fn halves_exactly(
  pedigree: Pedigree,
  through: [Size],
  animal: Int,
  ancestor: Int,
  bits: Int,
) {
  require bits >= generation(pedigree, animal)
  decreases bits
  claim descent(pedigree, through, animal, ancestor, bits)
    == 2 * descent(pedigree, through, animal, ancestor, bits - 1)

  if is_known(pedigree, animal) {
    halves_exactly(pedigree, through, sire(pedigree, animal), ancestor, bits - 1)
    halves_exactly(pedigree, through, dam(pedigree, animal), ancestor, bits - 1)
  }
}

// A step of the pass down: one animal's kinship with another is the mean of its parents', plus as
// much of its novelty as the other inherits.
proof fn step_down(
  pedigree: Pedigree,
  line: [Size],
  one: Int,
  other: Int,
  novelty_bits: Int,
  descent_bits: Int,
) {
  require has_all_parents(pedigree, line), if is_known(pedigree, other) { is_among(line, other) }
  require is_known(pedigree, one)
  require novelty_bits >= 2 * generation(pedigree, one), descent_bits >= generation(pedigree, other)
  decreases descent_bits

  spec bits = novelty_bits + descent_bits
  claim kinship(pedigree, one, other, bits)
    == kinship(pedigree, sire(pedigree, one), other, bits - 1)
      + kinship(pedigree, dam(pedigree, one), other, bits - 1)
      + novelty(pedigree, one, novelty_bits) * descent(pedigree, line, other, one, descent_bits)

  parents_are_older(pedigree, one)
  if one == other {
    kinship_with_itself(pedigree, one, bits)
    novelty_is_exact(pedigree, one, novelty_bits, descent_bits)
  } else if generation(pedigree, other) > generation(pedigree, one) {
    step_down(pedigree, line, one, sire(pedigree, other), novelty_bits, descent_bits - 1)
    step_down(pedigree, line, one, dam(pedigree, other), novelty_bits, descent_bits - 1)
  }
}

proof fn kinship_with_itself(pedigree: Pedigree, animal: Int, bits: Int) {
  require is_known(pedigree, animal), bits >= 2 * generation(pedigree, animal)
  claim kinship(pedigree, animal, animal, bits)
    == kinship(pedigree, sire(pedigree, animal), animal, bits - 1)
      + kinship(pedigree, dam(pedigree, animal), animal, bits - 1)
      + novelty(pedigree, animal, bits)

  father = sire(pedigree, animal)
  mother = dam(pedigree, animal)
  is_symmetric(pedigree, father, mother, bits - 2)
  one_more_bit_doubles(pedigree, father, mother, bits - 2)
}

proof fn novelty_is_exact(pedigree: Pedigree, animal: Int, bits: Int, more: Int) {
  require is_known(pedigree, animal), bits >= 2 * generation(pedigree, animal), more >= 0
  claim novelty(pedigree, animal, bits + more) == novelty(pedigree, animal, bits) * power(2, more)

  is_exact(pedigree, sire(pedigree, animal), sire(pedigree, animal), bits - 2, more)
  is_exact(pedigree, dam(pedigree, animal), dam(pedigree, animal), bits - 2, more)
  textbook.powers_multiply(bits - 1, more)
}
