// The claims cover the calls that return. These show that calls do, and that the claims' definition
// of kinship agrees with the tests' own.
import ./fraction { Fraction }
import ./models { as_exact, model_inbreeding, model_kinship }
import ./samples { everyone, tangled_pedigree }

fn Reckoner.exact(self, figure: Nat) -> Text {
  Fraction { numerator: figure, denominator: @unit }.exact()
}

test "one animal's inbreeding and kinships match the model's" (seed: u32) {
  pedigree = tangled_pedigree(seed)
  herd = lineage.youngest_first(pedigree, everyone(pedigree))
  for animal in everyone(pedigree) {
    reckoner = Reckoner(pedigree, [animal])
    expect reckoner.exact(reckoner.inbreeding_of(animal))
      == as_exact(model_inbreeding(pedigree.animals, animal))

    kinships = reckoner.kinships(animal, herd)
    expect kinships.size == herd.size
    for other, figure in kinships {
      expect reckoner.exact(figure) == as_exact(model_kinship(pedigree.animals, other, animal))
    }
  }
}
