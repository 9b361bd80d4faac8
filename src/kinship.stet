// The kinship calculation, which kinship.py does with Python's fractions module.
//
// Two animals' kinship is the chance that a gene drawn from each is a copy of one ancestor's gene.
// An animal's inbreeding is its parents' kinship. Unknown parents are taken to be unrelated.
import ./fraction { Fraction }
import ./pedigree { Animal, Pedigree }

// Holds a pedigree, and remembers the inbreeding that has been worked out so far.
pub foreign type Calculator

// The calls have no time limit, since the program has nothing else to do while it waits.
pub port Kinship {
  Calculator.load(animals: [Animal], generations: [Size]) -> Calculator
  Calculator.inbreeding(edit self, animals: [Size]) -> List<Fraction>
}

pub fn Calculator.of(pedigree: Pedigree) -> Calculator {
  Calculator.load(pedigree.animals, pedigree.generations)
}
