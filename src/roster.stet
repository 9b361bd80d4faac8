// Reads the breeder's lists of this season's bulls and cows.
import ./herd { Herd }
import ./pedigree { Sex }
import ./sheet { Mistake, Row }

pub data Bull { animal: Size, capacity: Size }

// Nobody is listed twice, since a bull with two rows could be given twice his capacity.
pub fn read_bulls(herd: Herd, text: Str) -> List<Bull> {
  var bulls = List<Bull>(), listed = Set<Size>()
  for row in sheet.read(text, ["id", "capacity"]) {
    animal = enlist(herd, row, :male, edit listed)
    capacity = parse_count(row.cells[1]) else fail Mistake {
      line: row.line,
      message: "the capacity of {row.cells[0]} has to be a whole number of cows",
    }

    bulls.push(Bull { animal, capacity })
  }

  bulls
}

pub fn read_cows(herd: Herd, text: Str) -> List<Size> {
  var cows = List<Size>(), listed = Set<Size>()
  for row in sheet.read(text, ["id"]) { cows.push(enlist(herd, row, :female, edit listed)) }
  cows
}

// A dam that has no row is only an ancestor.
pub fn every_cow(herd: Herd) -> List<Size> {
  List
    .filled_by(herd.row_count, i => Size(i))
    .filter(animal => herd.pedigree.animals[animal].sex == :female)
}

fn parse_count(text: Str) -> Size? { Size.of(try text.to_int()) }

fn enlist(herd: Herd, row: Row, sex: Sex, edit listed: Set<Size>) -> Size {
  line = row.line
  name = row.cells[0]
  if name.is_empty() { fail Mistake { line, message: "the id is blank" } }
  animal = herd.find(name) else fail Mistake { line, message: "{name} isn't in the pedigree" }
  if herd.pedigree.animals[animal].sex != sex {
    fail Mistake { line, message: "{name} isn't a {sex.name}" }
  }

  if not listed.add(animal) { fail Mistake { line, message: "{name} is listed twice" } }
  animal
}
