// Works out kinships a second time, with a proof, to check Python's figures by.
//
// Colleau's method gives one animal's kinships with a whole lineage, by one pass up its ancestors
// and one down the lineage. It needs the inbreeding of those ancestors, so that's worked out first.
part proofs/colleau

import big { Nat, power }
import ./fraction { Fraction }
import ./lineage { has_all_parents }
import ./pedigree { Pedigree }
import ./textbook {
  dam, generation, is_exact, is_kinship, is_known, is_symmetric, kinship, one_more_bit_doubles,
  parents_are_older, sire,
}

// Figures are whole numbers, in units of 1/2^bits. With `span` generations, the chance of descent
// needs `span` bits and a novelty `2 * span + 2`, and a kinship has as many as their product.
pub type Reckoner {
  pub readonly pedigree: read Pedigree,
  span: Size,
  pub readonly bits: Size,
  inbreeding: Map<Size, Nat>,
}
  claim every number in @pedigree.generations { number <= @span }
  claim @bits == 3 * @span + 2
  claim every animal, figure in @inbreeding {
    figure.value() == kinship(@pedigree, sire(@pedigree, animal), dam(@pedigree, animal), @bits)
  }

// Works out the inbreeding of these animals and their ancestors, for all of a sire's calves at
// once.
pub fn Reckoner.new(pedigree: Pedigree, animals: [Size]) -> Reckoner {
  claim result.pedigree == pedigree

  span = pedigree.generations.max() else 0
  var reckoner = Reckoner { pedigree, span, bits: 3 * span + 2, inbreeding: Map() }
  var calves_by_sire = Map<Size, List<Size>>()
  for animal in lineage.youngest_first(pedigree, animals) {
    invariant every father, calves in calves_by_sire {
      every calf in calves { sire(pedigree, calf) == father }
    }

    if pedigree.animals[animal].sire is some(father) {
      calves_by_sire.get_or_insert(father, []).push(animal)
    }
  }

  // A sire's ancestors all have older sires, so their inbreeding is known by his turn.
  for father in calves_by_sire.keys().sorted_by(father => pedigree.generations[father]) {
    reckoner.learn(father, calves_by_sire.get(father) else never)
  }

  reckoner
}

fn Reckoner.learn(edit self, father: Size, calves: [Size]) {
  proved require every calf in calves { sire(@pedigree, calf) == father }
  claim @pedigree == old @pedigree

  dams = calves.filter_map(calf => @pedigree.animals[calf].dam)
  if dams.is_empty() { return }
  kinships = @kinships(father, lineage.youngest_first(@pedigree, dams))
  for calf in calves {
    mother = @pedigree.animals[calf].dam else continue
    proof is_symmetric(@pedigree, father, mother, @bits)
    @inbreeding[calf] = kinships.get(mother) else panic("the dams are in their own lineage")
  }
}

// The animal has to be one that the reckoner was made for, or an ancestor of one.
pub fn Reckoner.inbreeding_of(self, animal: Size) -> Nat {
  claim result.value() == kinship(@pedigree, sire(@pedigree, animal), dam(@pedigree, animal), @bits)

  record = @pedigree.animals[animal]
  if record.sire is none or record.dam is none { return Nat.zero() }
  @inbreeding.get(animal) else panic("its inbreeding has been worked out")
}

// The kinship of each animal in a lineage with `other`, whose parents' inbreeding has to be known.
pub fn Reckoner.kinships(self, other: Size, youngest_first: [Size]) -> Map<Size, Nat> {
  claim every one, figure in result { figure.value() == kinship(@pedigree, one, other, @bits) }

  ancestors = lineage.youngest_first(@pedigree, [other])
  chances = chances_of_descent(@pedigree, other, ancestors, @span)
  var kinships = Map<Size, Nat>()
  for one in reverse youngest_first {
    invariant every done, figure in kinships {
      figure.value() == kinship(@pedigree, done, other, @bits)
    }

    record = @pedigree.animals[one]
    var figure = mean_of_parents(kinships, record.sire, record.dam)

    // The parents' figures are even, so nothing is lost in halving them.
    prove figure.value()
        == kinship(@pedigree, sire(@pedigree, one), other, @bits - 1)
          + kinship(@pedigree, dam(@pedigree, one), other, @bits - 1) by {
      parents_are_older(@pedigree, one)
      one_more_bit_doubles(@pedigree, sire(@pedigree, one), other, @bits - 1)
      one_more_bit_doubles(@pedigree, dam(@pedigree, one), other, @bits - 1)
    }

    if chances.get(one) is some(chance) { figure = figure.add(@novelty_of(one).mul(chance)) }
    proof step_down(@pedigree, ancestors, one, other, 2 * @span + 2, @span)
    kinships[one] = figure
  }

  kinships
}

// Whether a fraction equals a figure of the reckoner's. So it tells whether that's a pair's
// kinship.
pub fn Reckoner.is_same(self, figure: Nat, fraction: Fraction) -> Bool {
  claim every one in -1..@pedigree.animals.size {
    every other in -1..@pedigree.animals.size {
      if figure.value() == kinship(@pedigree, one, other, @bits) {
        result == is_kinship(fraction, @pedigree, one, other)
      }
    }
  }

  prove every one in -1..@pedigree.animals.size {
    every other in -1..@pedigree.animals.size {
      is_kinship(fraction, @pedigree, one, other)
        == (fraction.numerator.value() * power(2, @bits)
          == kinship(@pedigree, one, other, @bits) * fraction.denominator.value())
    }
  } by {
    textbook.any_units_will_do(fraction, @pedigree, one, other, @bits)
  }

  fraction.numerator.shl(@bits).compare(figure.mul(fraction.denominator)) == 0
}

fn mean_of_parents(figures: Map<Size, Nat>, father: Size?, mother: Size?) -> Nat {
  match (father, mother) {
    (some(him), some(her)) => of_parent(figures, him).add(of_parent(figures, her)).shr(1)
    (some(only), none) | (none, some(only)) => of_parent(figures, only).shr(1)
    (none, none) => Nat.zero()
  }
}

fn of_parent(figures: Map<Size, Nat>, parent: Size) -> read Nat {
  figures.get(parent) else panic("parents come before their calves")
}

fn Reckoner.novelty_of(self, animal: Size) -> Nat {
  claim result.value() == novelty(@pedigree, animal, 2 * @span + 2)

  record = @pedigree.animals[animal]
  inherited = @with_itself(record.sire).add(@with_itself(record.dam))
  Nat.from_u64(1).shl(2 * @span + 1).checked_sub(inherited) else panic("no kinship is above 1")
}

// A parent's kinship with itself, with `2 * span` bits.
fn Reckoner.with_itself(self, parent: Size?) -> Nat {
  claim result.value() == if parent is some(it) { kinship(@pedigree, it, it, 2 * @span) } else { 0 }

  animal = parent else return Nat.zero()
  doubled = Nat.from_u64(1).shl(@bits).add(@inbreeding_of(animal))
  proof is_exact(@pedigree, animal, animal, 2 * @span, @span + 3)
  doubled.shr(@span + 3)
}

// For the animal and each of its ancestors, the chance that a gene of the animal's came from it.
fn chances_of_descent(
  pedigree: Pedigree,
  animal: Size,
  ancestors: [Size],
  bits: Size,
) -> Map<Size, Nat> {
  require animal < pedigree.animals.size
  proved require bits >= generation(pedigree, animal)
  proved require every j in 0..ancestors.size {
    every i in 0..j {
      ancestors[i] != ancestors[j]
        and generation(pedigree, ancestors[i]) >= generation(pedigree, ancestors[j])
    }
  }

  claim holds_descent(result, pedigree, ancestors, animal, bits)

  var chances = Map<Size, Nat>()
  chances[animal] = Nat.from_u64(1).shl(bits)
  for at, calf in ancestors {
    // The chances so far are those by lines through the calves that are done.
    invariant holds_descent(chances, pedigree, ancestors[..at], animal, bits)

    half = (chances.get(calf) else panic("calves come before their parents")).shr(1)
    record = pedigree.animals[calf]
    if record.sire is some(parent) { add_chance(edit chances, parent, half) }
    if record.dam is some(parent) { add_chance(edit chances, parent, half) }

    proof halves_exactly(pedigree, ancestors[..at], animal, calf, bits)
    prove ancestors[..at + 1] == ancestors[..at] + [calf]
    prove every ancestor in 0..pedigree.animals.size {
      chance_in(chances, ancestor) == descent(pedigree, ancestors[..at + 1], animal, ancestor, bits)
    } by {
      step_up(pedigree, ancestors[..at], calf, animal, ancestor, bits)
    }
  }

  chances
}

fn add_chance(edit chances: Map<Size, Nat>, ancestor: Size, more: Nat) {
  claim every animal: Size {
    chance_in(chances, animal)
      == chance_in(old chances, animal) + if animal == ancestor { more.value() } else { 0 }
  }

  chances[ancestor] = if chances.get(ancestor) is some(known) { known.add(more) } else { copy more }
}

spec fn chance_in(chances: Map<Size, Nat>, ancestor: Size) -> Int {
  if chances.get(ancestor) is some(chance) { chance.value() } else { 0 }
}

spec fn holds_descent(
  chances: Map<Size, Nat>,
  pedigree: Pedigree,
  through: [Size],
  animal: Int,
  bits: Int,
) -> Bool {
  every ancestor in 0..pedigree.animals.size {
    chance_in(chances, ancestor) == descent(pedigree, through, animal, ancestor, bits)
  }
}
