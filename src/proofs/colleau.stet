// The terms of Colleau's method, and why it gives the textbook's figures.
part of colleau

// The chance that a gene of the animal's came from the ancestor, by a line that only passes through
// the entries in `through`. It's in units of 1/base^places.
spec fn descent(
  pedigree: Pedigree,
  through: [Size],
  animal: Int,
  ancestor: Int,
  places: Int,
) -> Int {
  decreases places + 1

  if places < 0 or not is_known(pedigree, animal) { return 0 }
  if animal == ancestor { return unit(pedigree, places) }
  if not is_among(through, animal) { return 0 }
  weight(pedigree, animal) * parents(pedigree, animal)
    .sum(parent => descent(pedigree, through, parent, ancestor, places - 1))
}

spec fn is_among(animals: [Size], animal: Int) -> Bool {
  any other in animals { other == animal }
}

// The part of an animal's kinship with itself that its parents don't account for. A group has none.
spec fn novelty(pedigree: Pedigree, animal: Int, places: Int) -> Int {
  if not is_animal(pedigree, animal) { return 0 }
  half = weight(pedigree, animal)
  inherited = kinship(pedigree, sire(pedigree, animal), sire(pedigree, animal), places - 2)
    + kinship(pedigree, dam(pedigree, animal), dam(pedigree, animal), places - 2)
  half * unit(pedigree, places - 1) - half * half * inherited
}

// A step of the pass up: letting lines through one more calf shares its chance among its parents.
proof fn step_up(
  pedigree: Pedigree,
  through: [Size],
  calf: Size,
  animal: Int,
  ancestor: Size,
  places: Int,
) {
  require is_known(pedigree, calf),
    is_known(pedigree, ancestor),
    places >= generation(pedigree, animal)
  require every done in through {
    done != calf and generation(pedigree, done) >= generation(pedigree, calf)
  }

  decreases places

  spec share = weight(pedigree, calf) * descent(pedigree, through, animal, calf, places - 1)
  claim descent(pedigree, through + [calf], animal, ancestor, places)
    == descent(pedigree, through, animal, ancestor, places)
      + parents(pedigree, calf).count_of(ancestor) * share
}

// A step of the pass down: one animal's kinship with another is the mean of its parents', plus as
// much of its novelty as the other inherits.
proof fn step_down(
  pedigree: Pedigree,
  line: [Size],
  one: Int,
  other: Int,
  novelty_places: Int,
  descent_places: Int,
) {
  require has_all_parents(pedigree, line), if is_known(pedigree, other) { is_among(line, other) }
  require is_known(pedigree, one)
  require novelty_places >= 2 * generation(pedigree, one)
  require descent_places >= generation(pedigree, other)
  decreases descent_places

  spec places = novelty_places + descent_places
  claim kinship(pedigree, one, other, places)
    == weight(pedigree, one) * parents(pedigree, one)
        .sum(parent => kinship(pedigree, parent, other, places - 1))
      + novelty(pedigree, one, novelty_places) * descent(pedigree, line, other, one, descent_places)
}
