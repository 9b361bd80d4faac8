// What kinship is, as the textbooks define it. Only claims use this module, and none of it runs.
//
// Every kinship is a whole number over a power of two. So the definition counts in units of
// 1/2^bits, where taking the mean of two figures is adding them up with one bit less.
import big
import ./fraction { Fraction }
import ./pedigree { Pedigree }

// An unknown parent is -1 here, and is of generation 0.
pub spec fn sire(pedigree: Pedigree, animal: Int) -> Int {
  if is_animal(pedigree, animal) and pedigree.animals[animal].sire is some(him) { him } else { -1 }
}

pub spec fn dam(pedigree: Pedigree, animal: Int) -> Int {
  if is_animal(pedigree, animal) and pedigree.animals[animal].dam is some(her) { her } else { -1 }
}

// An animal's known parents, or a group's bulls.
pub spec fn parents(pedigree: Pedigree, entry: Int) -> [Size] {
  if is_known(pedigree, entry) { pedigree.parents[entry] } else { [] }
}

pub spec fn generation(pedigree: Pedigree, entry: Int) -> Int {
  if is_known(pedigree, entry) { pedigree.generations[entry] } else { 0 }
}

pub spec fn is_known(pedigree: Pedigree, entry: Int) -> Bool { 0 <= entry < pedigree.parents.size }

pub spec fn is_animal(pedigree: Pedigree, entry: Int) -> Bool { 0 <= entry < pedigree.animals.size }

pub spec fn is_group(pedigree: Pedigree, entry: Int) -> Bool {
  is_known(pedigree, entry) and not is_animal(pedigree, entry)
}

// An animal's kinship with itself is the mean of 1 and its parents' kinship. Two animals' kinship
// is the mean of the older one's kinships with the younger one's parents.
pub spec fn kinship(pedigree: Pedigree, one: Int, other: Int, bits: Int) -> Int {
  decreases bits

  if bits <= 0 or not is_known(pedigree, one) or not is_known(pedigree, other) { return 0 }
  if one == other {
    big.power(2, bits - 1) + kinship(pedigree, sire(pedigree, one), dam(pedigree, one), bits - 1)
  } else if generation(pedigree, one) >= generation(pedigree, other) {
    kinship(pedigree, sire(pedigree, one), other, bits - 1)
      + kinship(pedigree, dam(pedigree, one), other, bits - 1)
  } else {
    kinship(pedigree, one, sire(pedigree, other), bits - 1)
      + kinship(pedigree, one, dam(pedigree, other), bits - 1)
  }
}

// With this many bits, nothing is rounded.
pub spec fn enough_bits(pedigree: Pedigree, one: Int, other: Int) -> Int {
  generation(pedigree, one) + generation(pedigree, other)
}

// Whether the figure is exactly the two animals' kinship.
pub spec fn is_kinship(figure: Fraction, pedigree: Pedigree, one: Int, other: Int) -> Bool {
  bits = enough_bits(pedigree, one, other)
  figure.numerator.value() * big.power(2, bits)
    == kinship(pedigree, one, other, bits) * figure.denominator.value()
}

// Whether the figure is exactly the animal's inbreeding.
pub spec fn is_inbreeding(figure: Fraction, pedigree: Pedigree, animal: Int) -> Bool {
  is_kinship(figure, pedigree, sire(pedigree, animal), dam(pedigree, animal))
}

// **Kinship is exact.** Counting in finer units gives the same fraction.
pub proof fn is_exact(pedigree: Pedigree, one: Int, other: Int, bits: Int, more: Int) {
  require bits >= enough_bits(pedigree, one, other), more >= 0
  claim kinship(pedigree, one, other, bits + more)
    == kinship(pedigree, one, other, bits) * big.power(2, more)

  if more > 0 {
    is_exact(pedigree, one, other, bits, more - 1)
    one_more_bit_doubles(pedigree, one, other, bits + more - 1)
  }
}

// **Kinship is the same in both directions.**
pub proof fn is_symmetric(pedigree: Pedigree, one: Int, other: Int, bits: Int) {
  decreases bits
  claim kinship(pedigree, one, other, bits) == kinship(pedigree, other, one, bits)

  if bits > 0 and one != other and is_known(pedigree, one) and is_known(pedigree, other) {
    is_symmetric(pedigree, sire(pedigree, one), other, bits - 1)
    is_symmetric(pedigree, dam(pedigree, one), other, bits - 1)
    is_symmetric(pedigree, one, sire(pedigree, other), bits - 1)
    is_symmetric(pedigree, one, dam(pedigree, other), bits - 1)
  }
}

pub proof fn any_units_will_do(
  figure: Fraction,
  pedigree: Pedigree,
  one: Int,
  other: Int,
  bits: Int,
) {
  require bits >= enough_bits(pedigree, one, other)
  claim is_kinship(figure, pedigree, one, other)
    == (figure.numerator.value() * big.power(2, bits)
      == kinship(pedigree, one, other, bits) * figure.denominator.value())

  enough = enough_bits(pedigree, one, other)
  is_exact(pedigree, one, other, enough, bits - enough)
  powers_multiply(enough, bits - enough)
}

pub proof fn one_more_bit_doubles(pedigree: Pedigree, one: Int, other: Int, bits: Int) {
  require bits >= enough_bits(pedigree, one, other)
  decreases bits
  claim kinship(pedigree, one, other, bits + 1) == 2 * kinship(pedigree, one, other, bits)

  if is_known(pedigree, one) and is_known(pedigree, other) {
    one_more_bit_doubles(pedigree, sire(pedigree, one), dam(pedigree, other), bits - 1)
    one_more_bit_doubles(pedigree, sire(pedigree, one), other, bits - 1)
    one_more_bit_doubles(pedigree, dam(pedigree, one), other, bits - 1)
    one_more_bit_doubles(pedigree, one, sire(pedigree, other), bits - 1)
    one_more_bit_doubles(pedigree, one, dam(pedigree, other), bits - 1)
  }
}

pub proof fn parents_are_older(pedigree: Pedigree, animal: Int) {
  claim if is_known(pedigree, animal) {
    0 <= generation(pedigree, sire(pedigree, animal)) < generation(pedigree, animal)
      and 0 <= generation(pedigree, dam(pedigree, animal)) < generation(pedigree, animal)
  }
}

pub proof fn powers_multiply(bits: Int, more: Int) {
  require bits >= 0, more >= 0
  claim big.power(2, bits + more) == big.power(2, bits) * big.power(2, more)

  if more > 0 { powers_multiply(bits, more - 1) }
}
