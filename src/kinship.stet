// The kinship calculation, which kinship.py does with Python's fractions module.
//
// Two animals' kinship is the chance that a gene drawn from each is a copy of one ancestor's gene.
// An animal's inbreeding is its parents' kinship. Unknown parents are taken to be unrelated. Where
// a sire is a group, each figure is the average over all the ways of naming the sires.
//
// Nothing is proved about the Python, so each figure is checked before another module gets it.
import big { Nat }
import ./ancestry
import ./colleau { Reckoner }
import ./fraction { Fraction }
import ./lineage
import ./pedigree { Animal, Group, Pedigree }
import ./textbook

// Kinships by row and then by column. They share a denominator, so they add up as whole numbers.
pub data Table { numerators: List<List<Nat>>, denominator: Nat } where not denominator.is_zero()

pub fn Table.at(self, row: Size, column: Size) -> Fraction {
  Fraction { numerator: @numerators[row][column], denominator: @denominator }
}

// Whether each cell is exactly the kinship of its own row's animal and its own column's.
pub spec fn Table.is_for(self, pedigree: Pedigree, rows: [Size], columns: [Size]) -> Bool {
  @numerators.size == rows.size and every row in 0..rows.size {
    @numerators[row].size == columns.size and every column in 0..columns.size {
      @has_kinship(row, column, pedigree, rows[row], columns[column])
    }
  }
}

pub spec fn Table.has_kinship(
  self,
  row: Int,
  column: Int,
  pedigree: Pedigree,
  one: Int,
  other: Int,
) -> Bool {
  0 <= row < @numerators.size
    and 0 <= column < @numerators[row].size
    and textbook.is_kinship(
      Fraction { numerator: @numerators[row][column], denominator: @denominator },
      pedigree,
      one,
      other,
    )
}

// The part of a kinship that's due to one shared ancestor.
pub data Share { ancestor: Size, kinship: Fraction }

// Holds a pedigree, and remembers the inbreeding that has been worked out so far.
pub foreign type Calculator

// The calls have no time limit, since the program has nothing else to do while it waits.
pub port Kinship {
  Calculator.load(animals: [Animal], groups: [Group], generations: [Size]) -> Calculator
  Calculator.inbreeding(edit self, animals: [Size]) -> List<Fraction>

  // It takes a pass over the pedigree for each column, so make the shorter list the columns.
  Calculator.table(edit self, rows: [Size], columns: [Size]) -> Table

  // The largest share comes first. If one animal descends from the other, that one has a share too.
  Calculator.shares(edit self, one: Size, other: Size) -> List<Share>
}

fn Calculator.of(pedigree: Pedigree) -> Calculator {
  Calculator.load(pedigree.animals, pedigree.groups, pedigree.generations)
}

pub fn inbreeding_of(pedigree: Pedigree, animals: [Size]) -> List<Fraction> {
  claim are_inbreeding(result, pedigree, animals)

  var calculator = Calculator.of(pedigree)
  figures = calculator.inbreeding(animals)
  if not check_inbreeding(figures, pedigree, animals) { panic("Python's inbreeding is wrong") }
  figures
}

// Make the shorter list the columns.
pub fn table_of(pedigree: Pedigree, rows: [Size], columns: [Size]) -> Table {
  claim result.is_for(pedigree, rows, columns)

  var calculator = Calculator.of(pedigree)
  calculator.checked_table(pedigree, rows, columns)
}

fn Calculator.checked_table(edit self, pedigree: Pedigree, rows: [Size], columns: [Size]) -> Table {
  claim result.is_for(pedigree, rows, columns)

  kinships = @table(rows, columns)
  if not kinships.check(pedigree, rows, columns) { panic("Python's kinships are wrong") }
  kinships
}

pub data Relationship { kinship: Fraction, shares: List<Share> }

pub fn relationship(pedigree: Pedigree, one: Size, other: Size) -> Relationship {
  claim textbook.is_kinship(result.kinship, pedigree, one, other)

  var calculator = Calculator.of(pedigree)
  both_ways = calculator.checked_table(pedigree, [one, other], [one, other])
  found = Relationship { kinship: both_ways.at(0, 1), shares: calculator.shares(one, other) }
  if not found.agrees_with(both_ways.at(1, 0)) { panic("Python's figures for one pair disagree") }
  if not found.names_those_behind(pedigree, one, other) {
    panic("Python's shares aren't for the ancestors that a list's row would name")
  }

  found
}

// Compares three ways to the same figure: from one animal, from the other, and by adding up the
// shares.
fn Relationship.agrees_with(self, other_direction: Fraction) -> Bool {
  var total = Fraction(0, 1)
  for share in @shares { total = total.plus(share.kinship) }
  @kinship.equals(other_direction) and @kinship.equals(total)
}

// A share that went to the wrong ancestor would still add up, so the names are found a second way.
fn Relationship.names_those_behind(self, pedigree: Pedigree, one: Size, other: Size) -> Bool {
  behind = ancestry.nearest_shared(pedigree, one, other).map(link => link.ancestor)
  @shares.map(share => share.ancestor).sorted() == behind.sorted()
}

pub spec fn are_inbreeding(figures: [Fraction], pedigree: Pedigree, animals: [Size]) -> Bool {
  figures.size == animals.size
    and every at, figure in figures { textbook.is_inbreeding(figure, pedigree, animals[at]) }
}

fn check_inbreeding(figures: [Fraction], pedigree: Pedigree, animals: [Size]) -> Bool {
  claim result == are_inbreeding(figures, pedigree, animals)

  if figures.size != animals.size { return false }
  reckoner = Reckoner(pedigree, animals)
  for at, figure in figures {
    if not reckoner.is_same(reckoner.inbreeding_of(animals[at]), figure) { return false }
  }

  true
}

fn Table.check(self, pedigree: Pedigree, rows: [Size], columns: [Size]) -> Bool {
  claim result == @is_for(pedigree, rows, columns)

  if @numerators.size != rows.size { return false }
  if @numerators.any(cells => cells.size != columns.size) { return false }

  reckoner = Reckoner(pedigree, columns)
  rows_lineage = lineage.youngest_first(pedigree, rows)
  for column, other in columns {
    invariant every row in 0..rows.size {
      every done in 0..column { @has_kinship(row, done, pedigree, rows[row], columns[done]) }
    }

    figures = reckoner.kinships(other, rows_lineage)
    for row, one in rows {
      invariant every done in 0..row { @has_kinship(done, column, pedigree, rows[done], other) }

      figure = figures.get(one) else panic("an animal is in its own lineage")
      if not reckoner.is_same(figure, @at(row, column)) { return false }
    }
  }

  true
}
