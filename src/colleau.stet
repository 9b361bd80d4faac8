// Works out kinships a second time, with a proof, to check Python's figures by.
//
// Colleau's method gives one animal's kinships with a whole lineage, by one pass up its ancestors
// and one down the lineage. It needs the inbreeding of those ancestors, so that's worked out first.
// A group is one more step in each pass, however many calves it has.
part proofs/colleau

import big { Nat }
import ./fraction { Fraction }
import ./lineage { has_all_parents }
import ./pedigree { Pedigree }
import ./sums
import ./textbook {
  branches, by_sire_and_dam, by_younger, dam, generation, is_animal, is_exact, is_kinship, is_known,
  is_symmetric, kinship, one_more_place, parents, parents_are_older, sire, through_parents, unit,
  weight,
}

// Figures are whole numbers, in units of 1/base^places. With `span` generations, the chance of
// descent needs `span` places and a novelty `2 * span + 2`, and a kinship has as many as their
// product.
pub type Reckoner {
  pub readonly pedigree: read Pedigree,
  span: Size,
  pub readonly places: Size,
  pub readonly unit: Nat,
  descent_unit: Nat,
  novelty_half: Nat,
  inbreeding: Map<Size, Nat>,
  with_themselves: Map<Size, Nat>,
}
  claim every number in @pedigree.generations { number <= @span }
  claim @places == 3 * @span + 2
  claim @unit.value() == unit(@pedigree, @places)
  claim @descent_unit.value() == unit(@pedigree, @span)
  claim 2 * @novelty_half.value() == unit(@pedigree, 2 * @span + 2)
  claim every animal, figure in @inbreeding {
    figure.value() == kinship(@pedigree, sire(@pedigree, animal), dam(@pedigree, animal), @places)
  }
  claim every entry, figure in @with_themselves {
    figure.value() == kinship(@pedigree, entry, entry, 2 * @span + 2)
  }

// Works out the inbreeding of these animals and their ancestors, for all of a sire's calves at
// once.
pub fn Reckoner.new(pedigree: Pedigree, animals: [Size]) -> Reckoner {
  claim result.pedigree == pedigree

  span = pedigree.generations.max() else 0
  var reckoner = Reckoner {
    pedigree,
    span,
    places: 3 * span + 2,
    unit: pedigree.base.pow(3 * span + 2),
    descent_unit: pedigree.base.pow(span),
    novelty_half: pedigree.base.pow(2 * span + 2).shr(1),
    inbreeding: Map(),
    with_themselves: Map(),
  }

  var calves_by_sire = Map<Size, List<Size>>()
  for animal in lineage.youngest_first(pedigree, animals) {
    invariant every father, calves in calves_by_sire {
      every calf in calves { sire(pedigree, calf) == father }
    }

    if not pedigree.is_group(animal) and pedigree.animals[animal].sire is some(father) {
      calves_by_sire.get_or_insert(father, []).push(animal)
    }
  }

  // A sire's ancestors all have older sires, so their inbreeding is known by his turn.
  for father in calves_by_sire.keys().sorted_by(father => pedigree.generations[father]) {
    reckoner.learn(father, calves_by_sire.get(father) else never)
  }

  reckoner
}

fn Reckoner.learn(edit self, father: Size, calves: [Size]) {
  proved require every calf in calves { sire(@pedigree, calf) == father }
  claim @pedigree == old @pedigree

  var mates = calves.filter_map(calf => @pedigree.animals[calf].dam)
  if @pedigree.is_group(father) { mates.push(father) }
  if mates.is_empty() { return }
  kinships = @kinships(father, lineage.youngest_first(@pedigree, mates))
  if @pedigree.is_group(father) {
    @learn_with_itself(father, kinships.get(father) else panic("it's in its own lineage"))
  }

  for calf in calves {
    mother = @pedigree.animals[calf].dam else continue
    figure = kinships.get(mother) else panic("the dams are in their own lineage")
    proof is_symmetric(@pedigree, father, mother, @places)
    proof textbook.with_itself_by_halving(@pedigree, calf, @places)
    @learn_with_itself(calf, @unit.add(figure).shr(1))
    @inbreeding[calf] = figure
  }
}

fn Reckoner.learn_with_itself(edit self, entry: Size, figure: Nat) {
  proved require figure.value() == kinship(@pedigree, entry, entry, @places)
  claim @pedigree == old @pedigree and @places == old @places

  proof is_exact(@pedigree, entry, entry, 2 * @span + 2, @span)
  @with_themselves[entry] = quotient(figure, @descent_unit)
}

// The animal has to be one that the reckoner was made for, or an ancestor of one.
pub fn Reckoner.inbreeding_of(self, animal: Size) -> Nat {
  claim result.value()
    == kinship(@pedigree, sire(@pedigree, animal), dam(@pedigree, animal), @places)

  record = @pedigree.animals[animal]
  if record.sire is none or record.dam is none { return Nat.zero() }
  @inbreeding.get(animal) else panic("its inbreeding has been worked out")
}

// The kinship of each animal in a lineage with `other`, whose parents' inbreeding has to be known.
pub fn Reckoner.kinships(self, other: Size, youngest_first: [Size]) -> Map<Size, Nat> {
  claim every one, figure in result { figure.value() == kinship(@pedigree, one, other, @places) }

  ancestors = lineage.youngest_first(@pedigree, [other])
  chances = chances_of_descent(@pedigree, other, ancestors, @span)
  var kinships = Map<Size, Nat>()
  for one in reverse youngest_first {
    invariant every done, figure in kinships {
      figure.value() == kinship(@pedigree, done, other, @places)
    }

    var figure = mean_of_parents(@pedigree, kinships, one)
    prove figure.value() == through_parents(@pedigree, one, other, @places - 1) by {
      sum_same(
        parents(@pedigree, one),
        parent => figure_in(kinships, parent),
        parent => kinship(@pedigree, parent, other, @places),
      )
      textbook.parents_divide_exactly(@pedigree, one, other, @places - 1)
    }

    if chances.get(one) is some(chance) { figure = figure.add(@novelty_of(one).mul(chance)) }
    proof step_down(@pedigree, ancestors, one, other, 2 * @span + 2, @span)
    kinships[one] = figure
  }

  kinships
}

// Whether a fraction equals a figure of the reckoner's. So it tells whether that's a pair's
// kinship.
pub fn Reckoner.is_same(self, figure: Nat, fraction: Fraction) -> Bool {
  claim every one in -1..@pedigree.parents.size {
    every other in -1..@pedigree.parents.size {
      if figure.value() == kinship(@pedigree, one, other, @places) {
        result == is_kinship(fraction, @pedigree, one, other)
      }
    }
  }

  prove every one in -1..@pedigree.parents.size {
    every other in -1..@pedigree.parents.size {
      is_kinship(fraction, @pedigree, one, other)
        == (fraction.numerator.value() * unit(@pedigree, @places)
          == kinship(@pedigree, one, other, @places) * fraction.denominator.value())
    }
  } by {
    textbook.any_units_will_do(fraction, @pedigree, one, other, @places)
  }

  fraction.numerator.mul(@unit).compare(figure.mul(fraction.denominator)) == 0
}

// An unknown parent's figure is 0.
pub fn mean_of_parents(pedigree: Pedigree, figures: Map<Size, Nat>, entry: Size) -> Nat {
  claim result.value()
    == parents(pedigree, entry).sum(parent => figure_in(figures, parent))
      / branches(pedigree, entry)
  claim is_known(pedigree, entry)
    and every parent in parents(pedigree, entry) { figures.has(parent) }

  // Reading the record is quicker than following it to the list of parents.
  record = pedigree.animals.get(entry) else return mean_of_bulls(figures, pedigree.parents[entry])
  match (record.sire, record.dam) {
    (some(him), some(her)) => of_parent(figures, him).add(of_parent(figures, her)).shr(1)
    (some(only), none) | (none, some(only)) => of_parent(figures, only).shr(1)
    (none, none) => Nat.zero()
  }
}

fn mean_of_bulls(figures: Map<Size, Nat>, bulls: [Size]) -> Nat {
  claim bulls.size > 0
    and result.value() == bulls.sum(bull => figure_in(figures, bull)) / bulls.size
  claim every bull in bulls { figures.has(bull) }

  var total = Nat.zero()
  for at, bull in bulls {
    invariant total.value() == bulls[..at].sum(done => figure_in(figures, done))

    total = total.add(of_parent(figures, bull))
  }

  quotient(total, Nat.from_u64(u64(bulls.size)))
}

fn of_parent(figures: Map<Size, Nat>, parent: Size) -> read Nat {
  figures.get(parent) else panic("parents come before their calves")
}

fn per_branch(pedigree: Pedigree, total: Nat, entry: Size) -> Nat {
  claim result.value() == total.value() / branches(pedigree, entry)

  if not pedigree.is_group(entry) { return total.shr(1) }
  quotient(total, Nat.from_u64(u64(pedigree.parents[entry].size)))
}

fn quotient(dividend: Nat, divisor: Nat) -> Nat {
  claim divisor.value() > 0 and result.value() == dividend.value() / divisor.value()

  (dividend.div_rem(divisor) else panic("it's a unit or a group's size")).quotient
}

fn Reckoner.novelty_of(self, entry: Size) -> Nat {
  claim result.value() == novelty(@pedigree, entry, 2 * @span + 2)

  if @pedigree.is_group(entry) { return Nat.zero() }
  record = @pedigree.animals[entry]
  from_parents = @with_itself(record.sire).add(@with_itself(record.dam))
  proof novelty_by_halving(@pedigree, entry, 2 * @span + 2)
  @novelty_half.checked_sub(from_parents.shr(2)) else panic("no kinship is above 1")
}

// A parent's kinship with itself, with as many places as a novelty.
fn Reckoner.with_itself(self, parent: Size?) -> Nat {
  claim result.value()
    == if parent is some(it) { kinship(@pedigree, it, it, 2 * @span + 2) } else { 0 }

  entry = parent else return Nat.zero()
  if @pedigree.animals.get(entry) is some(record) and (record.sire is none or record.dam is none) {
    return @novelty_half
  }

  @with_themselves.get(entry) else panic("its sire has had his turn")
}

// For the animal and each of its ancestors, the chance that a gene of the animal's came from it.
fn chances_of_descent(
  pedigree: Pedigree,
  animal: Size,
  ancestors: [Size],
  places: Size,
) -> Map<Size, Nat> {
  require animal < pedigree.parents.size
  proved require places >= generation(pedigree, animal)
  proved require every j in 0..ancestors.size {
    every i in 0..j {
      ancestors[i] != ancestors[j]
        and generation(pedigree, ancestors[i]) >= generation(pedigree, ancestors[j])
    }
  }

  claim holds_descent(result, pedigree, ancestors, animal, places)

  var chances = Map<Size, Nat>()
  chances[animal] = pedigree.base.pow(places)
  for at, calf in ancestors {
    // The chances so far are those by lines through the calves that are done.
    invariant holds_descent(chances, pedigree, ancestors[..at], animal, places)

    chance = chances.get(calf) else panic("calves come before their parents")
    share = per_branch(pedigree, chance, calf)
    prove share.value()
        == weight(pedigree, calf)
          * descent(pedigree, ancestors[..at], animal, calf, places - 1) by {
      divides_exactly(pedigree, ancestors[..at], animal, calf, places)
      prove chance.value() == descent(pedigree, ancestors[..at], animal, calf, places)
      sums.divides_back(
        chance.value(),
        branches(pedigree, calf),
        weight(pedigree, calf) * descent(pedigree, ancestors[..at], animal, calf, places - 1),
      )
    }

    add_chances(edit chances, pedigree.parents[calf], share)
    prove ancestors[..at + 1] == ancestors[..at] + [calf]
    prove every ancestor in 0..pedigree.parents.size {
      figure_in(chances, ancestor)
        == descent(pedigree, ancestors[..at + 1], animal, ancestor, places)
    } by {
      step_up(pedigree, ancestors[..at], calf, animal, ancestor, places)
    }
  }

  chances
}

fn add_chances(edit chances: Map<Size, Nat>, ancestors: [Size], more: Nat) {
  claim every animal: Size {
    figure_in(chances, animal)
      == figure_in(old chances, animal) + ancestors.count_of(animal) * more.value()
  }

  for ancestor in ancestors {
    chances[ancestor] = if chances.get(ancestor) is some(known) {
      known.add(more)
    } else {
      copy more
    }
  }
}

pub spec fn figure_in(figures: Map<Size, Nat>, entry: Size) -> Int {
  if figures.get(entry) is some(figure) { figure.value() } else { 0 }
}

spec fn holds_descent(
  chances: Map<Size, Nat>,
  pedigree: Pedigree,
  through: [Size],
  animal: Int,
  places: Int,
) -> Bool {
  every ancestor in 0..pedigree.parents.size {
    figure_in(chances, ancestor) == descent(pedigree, through, animal, ancestor, places)
  }
}
