// Reads the breeder's lists of this season's bulls and cows.
import ./herd { Herd }
import ./pedigree { Sex }
import ./sheet { Mistake, Row, Sheet }
import ./spelling { names_nobody }

pub data Bull { animal: Size, capacity: Size }

pub data Cow { animal: Size, choice: Choice? = none }

// The bull that the breeder has chosen for a cow, as a position in the list of bulls, and the line
// of the cows' file that says so.
pub data Choice { bull: Size, line: Int }

pub data CowList { cows: List<Cow>, ignored_columns: List<Text> = [] }

// Whether these are males, with none listed twice. A bull with two rows could be given twice his
// capacity.
pub spec fn are_bulls(herd: Herd, bulls: [Bull]) -> Bool {
  every j in 0..bulls.size {
    has_sex(herd, bulls[j].animal, :male) and every i in 0..j { bulls[i].animal != bulls[j].animal }
  }
}

// Whether these are females, with none listed twice.
pub spec fn are_cows(herd: Herd, cows: [Cow]) -> Bool {
  every j in 0..cows.size {
    has_sex(herd, cows[j].animal, :female) and every i in 0..j { cows[i].animal != cows[j].animal }
  }
}

spec fn has_sex(herd: Herd, animal: Size, sex: Sex) -> Bool {
  animal < herd.pedigree.animals.size and herd.pedigree.animals[animal].sex == sex
}

pub fn read_bulls(herd: Herd, text: Str) -> List<Bull> {
  claim if succeeds { are_bulls(herd, result) }

  bulls_of(herd, sheet.read(text, ["id", "capacity"]).rows)
}

fn bulls_of(herd: Herd, rows: [Row]) -> List<Bull> {
  claim if succeeds { are_bulls(herd, result) }

  // Each row gives one bull, with the capacity that's written beside his name.
  claim if succeeds {
    result.size == rows.size and every at, bull in result { is_row_of(herd, rows[at], bull) }
  }

  var bulls = List<Bull>(), listed = Set<Size>()
  for at, row in rows {
    invariant are_bulls(herd, bulls) and every bull in bulls { listed.has(bull.animal) }
    invariant bulls.size == at and every done, bull in bulls { is_row_of(herd, rows[done], bull) }

    animal = enlist(herd, row, :male, edit listed)
    capacity = parse_count(row.cells[1]) else fail Mistake {
      line: row.line,
      message: "the capacity of {row.cells[0]} has to be a whole number of cows",
    }

    bulls.push(Bull { animal, capacity })
  }

  bulls
}

spec fn is_row_of(herd: Herd, row: Row, bull: Bull) -> Bool {
  row.cells.size >= 2
    and herd.find(row.cells[0]) == bull.animal
    and parsed_int(row.cells[1]) is some(typed)
    and typed == bull.capacity
}

pub fn read_cows(herd: Herd, bulls: [Bull], text: Str) -> CowList {
  claim if succeeds { are_cows(herd, result.cows) }

  Sheet { rows, ignored_columns } = sheet.read(text, ["id"], optional: ["bull"])
  CowList { cows: cows_of(herd, bulls, rows), ignored_columns }
}

fn cows_of(herd: Herd, bulls: [Bull], rows: [Row]) -> List<Cow> {
  claim if succeeds { are_cows(herd, result) }

  // Each row gives one cow, with the bull that's written beside her name.
  claim if succeeds {
    result.size == rows.size and every at, cow in result { is_cows_row(herd, bulls, rows[at], cow) }
  }

  var cows = List<Cow>(), listed = Set<Size>()
  for at, row in rows {
    invariant are_cows(herd, cows) and every cow in cows { listed.has(cow.animal) }
    invariant cows.size == at
      and every done, cow in cows { is_cows_row(herd, bulls, rows[done], cow) }

    animal = enlist(herd, row, :female, edit listed)
    cows.push(Cow { animal, choice: choice_in(herd, bulls, row) })
  }

  cows
}

spec fn is_cows_row(herd: Herd, bulls: [Bull], row: Row, cow: Cow) -> Bool {
  row.cells.size >= 2
    and herd.find(row.cells[0]) == cow.animal
    and (cow.choice is none) == names_nobody(row.cells[1])
    and if cow.choice is some(choice) {
      choice.bull < bulls.size and herd.find(row.cells[1]) == bulls[choice.bull].animal
    }
}

fn choice_in(herd: Herd, bulls: [Bull], row: Row) -> Choice? {
  line = row.line
  name = row.cells[1]
  if names_nobody(name) { return none }
  animal = herd.find(name)
  bull = bulls.find_where(listed => listed.animal == animal)
    else fail Mistake { line, message: "{name} isn't in the list of bulls" }

  Choice { bull, line }
}

// A dam that has no row is only an ancestor.
pub fn every_cow(herd: Herd) -> List<Cow> {
  claim are_cows(herd, result)
  claim every animal in 0..herd.row_count {
    result.has(Cow { animal }) == has_sex(herd, animal, :female)
  }

  List
    .filled_by(herd.row_count, i => Size(i))
    .filter(animal => herd.pedigree.animals[animal].sex == :female)
    .map(animal => Cow { animal })
}

fn parse_count(text: Str) -> Size? { Size.of(try text.to_int()) }

fn enlist(herd: Herd, row: Row, sex: Sex, edit listed: Set<Size>) -> Size {
  line = row.line
  name = row.cells[0]
  if name.is_empty() { fail Mistake { line, message: "the id is blank" } }
  animal = herd.find(name) else fail Mistake { line, message: "{name} isn't in the pedigree" }
  if herd.pedigree.animals[animal].sex != sex {
    fail Mistake { line, message: "{name} isn't a {sex.name}" }
  }

  if not listed.add(animal) { fail Mistake { line, message: "{name} is listed twice" } }
  animal
}
