// The kinship calculation, which kinship.py does with Python's fractions module.
//
// Two animals' kinship is the chance that a gene drawn from each is a copy of one ancestor's gene.
// An animal's inbreeding is its parents' kinship. Unknown parents are taken to be unrelated.
import big { Nat }
import ./fraction { Fraction }
import ./pedigree { Animal, Pedigree }

// Kinships by row and then by column. They share a denominator, so they add up as whole numbers.
pub data Table { numerators: List<List<Nat>>, denominator: Nat } where not denominator.is_zero()

pub fn Table.at(self, row: Size, column: Size) -> Fraction {
  Fraction { numerator: @numerators[row][column], denominator: @denominator }
}

// The part of a kinship that's due to one shared ancestor.
pub data Share { ancestor: Size, kinship: Fraction }

// Holds a pedigree, and remembers the inbreeding that has been worked out so far.
pub foreign type Calculator

// The calls have no time limit, since the program has nothing else to do while it waits.
pub port Kinship {
  Calculator.load(animals: [Animal], generations: [Size]) -> Calculator
  Calculator.inbreeding(edit self, animals: [Size]) -> List<Fraction>

  // It takes a pass over the pedigree for each column, so make the shorter list the columns.
  Calculator.table(edit self, rows: [Size], columns: [Size]) -> Table

  // The largest share comes first. If one animal descends from the other, that one has a share too.
  Calculator.shares(edit self, one: Size, other: Size) -> List<Share>
}

pub fn Calculator.of(pedigree: Pedigree) -> Calculator {
  Calculator.load(pedigree.animals, pedigree.generations)
}

pub data Relationship { kinship: Fraction, shares: List<Share> }

pub fn Calculator.relationship(edit self, one: Size, other: Size) -> Relationship {
  both_ways = @table([one, other], [one, other])
  found = Relationship { kinship: both_ways.at(0, 1), shares: @shares(one, other) }
  if not found.agrees_with(both_ways.at(1, 0)) { panic("Python's figures for one pair disagree") }
  found
}

// Nothing is proved about the Python, so its three ways to the same figure are compared: from one
// animal, from the other, and by adding up the shares.
fn Relationship.agrees_with(self, other_direction: Fraction) -> Bool {
  var total = Fraction(0, 1)
  for share in @shares { total = total.plus(share.kinship) }
  @kinship.equals(other_direction) and @kinship.equals(total)
}
