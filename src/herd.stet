// Turns the breeder's parent records into a pedigree, and finds its animals by name.
import unicode
import ./pedigree { Animal, Loop, Pedigree, Sex }
import ./sheet { Mistake, Row }

// The animals that have rows come first, in the file's order. After them come the parents that
// have no row of their own.
pub type Herd {
  pub readonly pedigree: Pedigree,
  pub readonly row_count: Size,
  positions: Map<Text, Size>,
}

// How herd books write "not recorded". Reading one as a name would make all founders siblings.
fn is_unknown_mark(key: Str) -> Bool {
  unknown_words.has(key) or key.bytes.all(byte => byte is '-' | '?')  // That includes a blank.
}

const unknown_words: List<Text> = [
  "0", "na", "n/a", "unknown", "desconocido", "desconocida", "s/d", "sin dato", "sin datos", "nn",
]

table sex_named(word: Str) -> Sex? {
  "m" or "male"   => :male
  "f" or "female" => :female
  else            => none
}

pub fn Herd.read(text: Str) -> Herd {
  rows = sheet.read(text, ["id", "sex", "sire", "dam"])
  var roll = Roll {}
  for row in rows { roll.add_row(row) }
  for child, row in rows {
    sire = roll.parent_named(row.cells[2], :male)
    dam = roll.parent_named(row.cells[3], :female)
    roll.animals[child].sire = sire
    roll.animals[child].dam = dam
  }

  // Loops are looked for first, so that a wrong sex along one can't keep it from being shown.
  sound = Pedigree(roll.animals) catch Loop(found) {
    fail Mistake { line: rows[found.line[0]].line, message: describe_loop(roll.animals, found) }
  }

  for child, row in rows { check_parents(sound.animals, child, row.line) }
  Herd { pedigree: sound, row_count: rows.size, positions: roll.positions }
}

pub fn Herd.find(self, name: Str) -> Size? { @positions.get(unicode.name_key(name)) }

pub fn Herd.name(self, animal: Size) -> Str { @pedigree.animals[animal].name }

// The animals that have been read so far.
type Roll { animals: List<Animal> = [], positions: Map<Text, Size> = Map() }

fn Roll.add_row(edit self, row: Row) {
  line = row.line
  name = row.cells[0]
  key = unicode.name_key(name)
  if is_unknown_mark(key) {
    fail Mistake { line, message: "\"{name}\" can't be an animal's id" }
  }

  if @positions.has(key) { fail Mistake { line, message: "{name} already has a row" } }
  sex = sex_named(row.cells[1].lower_ascii())
    else fail Mistake { line, message: "the sex of {name} has to be M or F" }

  @positions[key] = @animals.size
  @animals.push(Animal { name, sex })
}

// Adds the parent as a founder if it has no row.
fn Roll.parent_named(edit self, name: Str, sex: Sex) -> Size? {
  key = unicode.name_key(name)
  if is_unknown_mark(key) { return none }
  if @positions.get(key) is some(position) { return position }

  position = @animals.size
  @positions[key] = position
  @animals.push(Animal { name, sex })
  position
}

fn check_parents(animals: [Animal], child: Size, line: Int) {
  Animal { name, sire, dam, .. } = animals[child]
  if sire is some(parent) and animals[parent].sex != :male {
    fail Mistake { line, message: "the sire of {name}, {animals[parent].name}, is a female" }
  }

  if dam is some(parent) and animals[parent].sex != :female {
    fail Mistake { line, message: "the dam of {name}, {animals[parent].name}, is a male" }
  }
}

fn describe_loop(animals: [Animal], found: Loop) -> Text {
  first = animals[found.line[0]].name
  var text = "{first} is its own ancestor: {first}"
  for step in 1..found.line.size {
    parent = found.line[step]
    role = if animals[found.line[step - 1]].sire == parent { "sire" } else { "dam" }
    text.add(" -> {role} {animals[parent].name}")
  }

  text
}
