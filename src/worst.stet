// Kinships at worst, which are the highest that each animal's own possible sires give.
//
// They're put together from the average kinships of those sires and of the dams. That takes a pass
// over the pedigree for each possible sire, so it uses the reckoner, which is far quicker than
// Python.
part proofs/worst

import big { Nat }
import ./colleau { Reckoner, figure_in, mean_of_parents }
import ./fraction { Fraction }
import ./kinship { Table }
import ./lineage
import ./pedigree { Pedigree }
import ./textbook {
  dam, enough_places, generation, is_animal, is_symmetric, is_worst, or_unknown, parents,
  possible_sires, unit, weight, with_sire, with_sires,
}

// Whether each cell is exactly the kinship at worst of its own row's animal and its own column's.
pub spec fn are_worst(worst: Table, pedigree: Pedigree, rows: [Size], columns: [Size]) -> Bool {
  worst.numerators.size == rows.size and every row, cells in worst.numerators {
    is_worst_row(cells, worst.denominator, pedigree, rows[row], columns)
  }
}

pub spec fn is_worst_row(
  cells: [Nat],
  denominator: Nat,
  pedigree: Pedigree,
  one: Int,
  columns: [Size],
) -> Bool {
  not denominator.is_zero() and cells.size == columns.size and every column, numerator in cells {
    is_worst(Fraction { numerator, denominator }, pedigree, one, columns[column])
  }
}

// Make the shorter list the columns.
pub fn worst_table(pedigree: Pedigree, rows: [Size], columns: [Size]) -> Table {
  claim are_worst(result, pedigree, rows, columns)

  reckoner = Reckoner(pedigree, columns)
  behind_rows = lineage.youngest_first(pedigree, rows)
  behind_columns = lineage.youngest_first(pedigree, columns)
  by_column = columns.map(column => against(reckoner, column, rows, behind_rows))

  ancestors = Set.of(behind_columns)
  var numerators = List<List<Nat>>()
  for row, one in rows {
    invariant numerators.size == row and every done, cells in numerators {
      is_worst_row(cells, reckoner.unit, pedigree, rows[done], columns)
    }

    figures: List<Nat> = by_column.map(column => copy column[row])
    numerators.push(row_of(reckoner, one, figures, columns, behind_columns, ancestors.has(one)))
  }

  Table { numerators, denominator: reckoner.unit }
}

// Settling an ancestor's sire changes its descendants too. So where the row's animal may be a
// column's ancestor, the figure from the column's side is replaced with one from its own.
fn row_of(
  reckoner: Reckoner,
  one: Size,
  take cells: List<Nat>,
  columns: [Size],
  behind_columns: [Size],
  is_behind: Bool,
) -> List<Nat> {
  proved require cells.size == columns.size and every column, cell in cells {
    is_top(cell.value(), reckoner.pedigree, one, columns[column], reckoner.places)
  }

  proved require lineage.has_all_parents(reckoner.pedigree, behind_columns)
  proved require every other in columns { behind_columns.has(other) }
  proved require is_behind == behind_columns.has(one)
  claim is_worst_row(result, reckoner.unit, reckoner.pedigree, one, columns)

  pedigree = reckoner.pedigree
  if is_behind and columns.any(other => is_younger(pedigree, other, one)) {
    own = against(reckoner, one, columns, behind_columns)
    for column, other in columns {
      if is_younger(pedigree, other, one) { cells[column] = own[column] }
    }
  }

  prove every column, numerator in cells {
    is_worst(Fraction { numerator, denominator: reckoner.unit }, pedigree, one, columns[column])
  } by {
    figure = Fraction { numerator, denominator: reckoner.unit }
    if is_behind and is_younger(pedigree, columns[column], one) {
      by_row_is_worst(figure, pedigree, one, columns[column], reckoner.places)
    } else {
      by_column_is_worst(figure, pedigree, behind_columns, one, columns[column], reckoner.places)
    }
  }

  cells
}

fn is_younger(pedigree: Pedigree, one: Size, other: Size) -> Bool {
  pedigree.generations[one] > pedigree.generations[other]
}

// The calf's kinship at worst with each of the others, which is only right for one that isn't its
// ancestor.
fn against(reckoner: Reckoner, calf: Size, others: [Size], behind_others: [Size]) -> List<Nat> {
  require calf < reckoner.pedigree.animals.size
  claim result.size == others.size and every at, figure in result {
    is_top(figure.value(), reckoner.pedigree, others[at], calf, reckoner.places)
  }

  pedigree = reckoner.pedigree
  no_younger = behind_others.filter(other => not is_younger(pedigree, other, calf))
  of_dam = kinships_of(reckoner, pedigree.animals[calf].dam, no_younger)
  proof textbook.sires_are_older(pedigree, calf)
  by_sire = sires_of(pedigree, calf).map(father => {
    of_sire = kinships_of(reckoner, father, no_younger)
    settled(reckoner, calf, father, of_sire, of_dam, behind_others)
  })

  others.map(other => with_worst_sires(reckoner, calf, by_sire, other))
}

fn sires_of(pedigree: Pedigree, animal: Size) -> List<Size?> {
  claim is_animal(pedigree, animal) and result == possible_sires(pedigree, animal)

  sire = pedigree.animals[animal].sire
  if sire is some(group) and pedigree.is_group(group) {
    pedigree.parents[group].map(bull => some(bull))
  } else {
    [sire]
  }
}

spec fn are_kinships(figures: Map<Size, Nat>, reckoner: Reckoner, parent: Int) -> Bool {
  every other, figure in figures {
    figure.value() == textbook.kinship(reckoner.pedigree, other, parent, reckoner.places)
  }
}

fn kinships_of(reckoner: Reckoner, parent: Size?, line: [Size]) -> Map<Size, Nat> {
  claim are_kinships(result, reckoner, or_unknown(parent))

  if parent is some(known) { return reckoner.kinships(known, line) }
  Map.of(line, other => (other, Nat.zero()))
}

// A calf's kinship with each entry of a lineage, if `father` is its sire.
type Settled { father: Size?, figures: Map<Size, Nat> }

spec fn Settled.is_for(self, reckoner: Reckoner, calf: Size) -> Bool {
  generation(reckoner.pedigree, or_unknown(@father)) < generation(reckoner.pedigree, calf)
    and every other, figure in @figures {
      figure.value()
        == with_sire(reckoner.pedigree, calf, or_unknown(@father), other, reckoner.places)
    }
}

fn settled(
  reckoner: Reckoner,
  calf: Size,
  father: Size?,
  of_sire: Map<Size, Nat>,
  of_dam: Map<Size, Nat>,
  youngest_first: [Size],
) -> Settled {
  require calf < reckoner.pedigree.animals.size
  proved require generation(reckoner.pedigree, or_unknown(father))
    < generation(reckoner.pedigree, calf)
  proved require are_kinships(of_sire, reckoner, or_unknown(father))
  proved require are_kinships(of_dam, reckoner, dam(reckoner.pedigree, calf))
  claim result.father == father and result.is_for(reckoner, calf)

  pedigree = reckoner.pedigree
  var figures = Map<Size, Nat>()
  for other in reverse youngest_first {
    invariant every done, figure in figures {
      figure.value() == with_sire(pedigree, calf, or_unknown(father), done, reckoner.places)
    }

    figure = if is_younger(pedigree, other, calf) {
      mean = mean_of_parents(pedigree, figures, other)
      proof sum_same(
        parents(pedigree, other),
        parent => figure_in(figures, parent),
        parent => with_sire(pedigree, calf, or_unknown(father), parent, reckoner.places),
      )
      mean
    } else if other == calf {
      reckoner.unit.add(figure_of(of_sire, pedigree.animals[calf].dam)).shr(1)
    } else {
      figure_of(of_sire, other).add(figure_of(of_dam, other)).shr(1)
    }

    proof textbook.with_sire_by_dividing(pedigree, calf, or_unknown(father), other, reckoner.places)
    figures[other] = figure
  }

  Settled { father, figures }
}

fn with_worst_sires(reckoner: Reckoner, calf: Size, by_sire: [Settled], other: Size) -> Nat {
  require calf < reckoner.pedigree.animals.size, other < reckoner.pedigree.animals.size
  proved require by_sire.map(his => his.father) == possible_sires(reckoner.pedigree, calf)
  proved require every his in by_sire { his.is_for(reckoner, calf) }
  claim is_top(result.value(), reckoner.pedigree, other, calf, reckoner.places)

  highest(by_sire.map(his => his.with_worst_sire(reckoner, calf, other)))
}

// The highest kinship that the other's possible sires give, with the calf's own already settled.
fn Settled.with_worst_sire(self, reckoner: Reckoner, calf: Size, other: Size) -> Nat {
  require calf < reckoner.pedigree.animals.size, other < reckoner.pedigree.animals.size
  proved require @is_for(reckoner, calf)
  claim is_top_with(result.value(), reckoner.pedigree, other, calf, @father, reckoner.places)

  if other == calf { return figure_of(@figures, calf) }
  pedigree = reckoner.pedigree
  prove every his in possible_sires(pedigree, other) {
    2 * by_parents_of(pedigree, other, his, calf, @father, reckoner.places)
      == with_sire(pedigree, calf, or_unknown(@father), or_unknown(his), reckoner.places)
        + with_sire(pedigree, calf, or_unknown(@father), dam(pedigree, other), reckoner.places)
  } by {
    // Both terms are even, the sire's and the dam's, so nothing is lost in halving.
    textbook.sires_are_older(pedigree, other)
    textbook.one_more_with_sire(
      pedigree,
      calf,
      or_unknown(@father),
      or_unknown(his),
      reckoner.places - 1,
    )
    textbook.one_more_with_sire(
      pedigree,
      calf,
      or_unknown(@father),
      dam(pedigree, other),
      reckoner.places - 1,
    )
  }

  through_sire = highest(sires_of(pedigree, other).map(his => figure_of(@figures, his)))
  through_sire.add(figure_of(@figures, pedigree.animals[other].dam)).shr(1)
}

// An unknown parent's figure is 0.
fn figure_of(figures: Map<Size, Nat>, entry: Size?) -> Nat {
  figures.get(entry else return Nat.zero()) else panic("it's in the lineage")
}

fn highest(figures: [Nat]) -> Nat {
  claim figures.has(result) and every figure in figures { figure.value() <= result.value() }

  var best = 0
  for at, figure in figures {
    if figure.compare(figures[best]) > 0 { best = at }
  }

  figures[best]
}
