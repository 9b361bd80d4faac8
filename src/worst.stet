// Kinships at worst, which are the highest that each animal's own possible sires give.
//
// They're put together from the average kinships of those sires and of the dams. That takes a pass
// over the pedigree for each possible sire, so it uses the reckoner, which is far quicker than
// Python.
import big { Nat }
import ./colleau { Reckoner, figure_in, mean_of_parents }
import ./fraction { Fraction }
import ./kinship { Table }
import ./lineage
import ./pedigree { Pedigree }
import ./textbook { is_worst, possible_sires }

// Whether each cell is exactly the kinship at worst of its own row's animal and its own column's.
pub spec fn are_worst(worst: Table, pedigree: Pedigree, rows: [Size], columns: [Size]) -> Bool {
  worst.numerators.size == rows.size and every row, cells in worst.numerators {
    cells.size == columns.size and every column, numerator in cells {
      is_worst(
        Fraction { numerator, denominator: worst.denominator },
        pedigree,
        rows[row],
        columns[column],
      )
    }
  }
}

// Make the shorter list the columns.
pub fn worst_table(pedigree: Pedigree, rows: [Size], columns: [Size]) -> Table {
  claim are_worst(result, pedigree, rows, columns)

  reckoner = Reckoner(pedigree, columns)
  behind_rows = lineage.youngest_first(pedigree, rows)
  behind_columns = lineage.youngest_first(pedigree, columns)
  by_column = columns.map(column => against(reckoner, column, rows, behind_rows))

  // Settling an ancestor's sire changes its descendants too, so such a pair has to be worked out
  // from the ancestor's side. Few rows are ancestors of any column.
  ancestors = Set.of(behind_columns)
  var numerators = List<List<Nat>>()
  for row, one in rows {
    var cells: List<Nat> = by_column.map(figures => copy figures[row])
    if ancestors.has(one)
        and columns.any(other => pedigree.generations[other] > pedigree.generations[one]) {
      for column, figure in against(reckoner, one, columns, behind_columns) {
        if pedigree.generations[columns[column]] > pedigree.generations[one] {
          cells[column] = figure
        }
      }
    }

    numerators.push(cells)
  }

  Table { numerators, denominator: reckoner.unit }
}

// The calf's kinship at worst with each of the others, which is only right for one that isn't its
// ancestor.
fn against(reckoner: Reckoner, calf: Size, others: [Size], behind_others: [Size]) -> List<Nat> {
  pedigree = reckoner.pedigree
  no_younger =
    behind_others.filter(other => pedigree.generations[other] <= pedigree.generations[calf])
  of_dam = kinships_of(reckoner, pedigree.animals[calf].dam, no_younger)
  by_sire = sires_of(pedigree, calf).map(father => {
    settled(reckoner, calf, kinships_of(reckoner, father, no_younger), of_dam, behind_others)
  })

  others.map(
    other => highest(by_sire.map(figures => with_worst_sire(pedigree, calf, figures, other)))
  )
}

fn sires_of(pedigree: Pedigree, animal: Size) -> List<Size?> {
  claim result == possible_sires(pedigree, animal)

  sire = pedigree.animals[animal].sire
  if sire is some(group) and pedigree.is_group(group) {
    pedigree.parents[group].map(bull => some(bull))
  } else {
    [sire]
  }
}

fn kinships_of(reckoner: Reckoner, parent: Size?, line: [Size]) -> Map<Size, Nat> {
  if parent is some(known) { return reckoner.kinships(known, line) }
  Map.of(line, other => (other, Nat.zero()))
}

// The calf's kinship with each animal in a lineage, given those of one possible sire and of its
// dam.
fn settled(
  reckoner: Reckoner,
  calf: Size,
  of_sire: Map<Size, Nat>,
  of_dam: Map<Size, Nat>,
  youngest_first: [Size],
) -> Map<Size, Nat> {
  pedigree = reckoner.pedigree
  var figures = Map<Size, Nat>()
  for other in reverse youngest_first {
    figures[other] = if other == calf {
      reckoner.unit.add(figure_of(of_sire, pedigree.animals[calf].dam)).shr(1)
    } else if pedigree.generations[other] <= pedigree.generations[calf] {
      figure_of(of_sire, other).add(figure_of(of_dam, other)).shr(1)
    } else {
      mean_of_parents(pedigree, figures, other)
    }
  }

  figures
}

// The highest kinship that the other's possible sires give, with the calf's own already settled.
fn with_worst_sire(pedigree: Pedigree, calf: Size, figures: Map<Size, Nat>, other: Size) -> Nat {
  if other == calf { return figure_of(figures, calf) }
  through_sire = highest(sires_of(pedigree, other).map(father => figure_of(figures, father)))
  through_sire.add(figure_of(figures, pedigree.animals[other].dam)).shr(1)
}

fn figure_of(figures: Map<Size, Nat>, entry: Size?) -> Nat {
  figures.get(entry else return Nat.zero()) else panic("it's in the lineage")
}

fn highest(figures: [Nat]) -> Nat {
  var best = 0
  for at, figure in figures {
    if figure.compare(figures[best]) > 0 { best = at }
  }

  figures[best]
}
