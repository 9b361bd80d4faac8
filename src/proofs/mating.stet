// The breeder's main rules for a plan, in terms of the animals themselves.
part of mating

// **No calf is more inbred than the limit,** by the pedigree itself and not by Python's table.
pub proof fn keeps_the_limit(mating: Mating, cow: Size, bull: Size, calf: Fraction) {
  require cow < mating.plan.mates.size, mating.plan.mates[cow] == bull
  require textbook.is_kinship(
    calf,
    mating.herd.pedigree,
    mating.bulls[bull].animal,
    mating.cows[cow].animal,
  )

  spec limit = mating.plan.season.limit
  claim calf.numerator.value() * limit.denominator.value()
    <= limit.numerator.value() * calf.denominator.value()

  pedigree = mating.herd.pedigree
  sire = mating.bulls[bull].animal
  dam = mating.cows[cow].animal
  table = mating.plan.season.kinships
  prove mating.plan.season.is_within_limit(cow, bull)
  prove table.has_kinship(cow, bull, pedigree, dam, sire)
  textbook.is_symmetric(pedigree, sire, dam, textbook.enough_places(pedigree, sire, dam))
  prove calf.numerator.value() * table.denominator.value()
    == table.numerators[cow][bull].value() * calf.denominator.value()
}

// **That holds whichever of the cow's possible sires and of the bull's are the true ones.** `named`
// is the pedigree with those two written in.
pub proof fn keeps_the_limit_at_worst(
  mating: Mating,
  cow: Size,
  bull: Size,
  named: Pedigree,
  calf: Fraction,
) {
  require cow < mating.plan.mates.size, mating.plan.mates[cow] == bull, mating.herd.has_groups_file

  spec sire = mating.bulls[bull].animal
  spec dam = mating.cows[cow].animal

  require naming.names_sires_of(named, mating.herd.pedigree, dam, sire)
  require textbook.is_kinship(calf, named, dam, sire)

  spec limit = mating.plan.season.limit
  claim calf.numerator.value() * limit.denominator.value()
    <= limit.numerator.value() * calf.denominator.value()

  pedigree = mating.herd.pedigree
  if mating.plan.season.worst is some(table) {
    prove mating.plan.season.is_within_limit(cow, bull)
    highest = Fraction { numerator: table.numerators[cow][bull], denominator: table.denominator }
    naming.is_at_most_worst(named, pedigree, dam, sire, calf, highest)
  }
}

// **No bull has more cows than he can serve,** counted by the animal and not by his place in the
// list.
pub proof fn keeps_the_capacity(mating: Mating, bull: Size) {
  require bull < mating.bulls.size
  claim mating.plan.mates.count(
    mate => mate is some(chosen) and mating.bulls.get(chosen)?.animal == mating.bulls[bull].animal
  ) <= mating.bulls[bull].capacity
}

// **A cow whose bull was chosen has him,** and so she never has a different one.
pub proof fn keeps_the_choice(mating: Mating, cow: Size) {
  require cow < mating.cows.size
  claim if mating.cows[cow].choice is some(choice) { mating.plan.mates[cow] == choice.bull }
}
