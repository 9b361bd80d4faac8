// Turns the breeder's parent records into a pedigree, and finds its animals by name.
import unicode
import ./pedigree { Animal, Loop, Pedigree, Sex }
import ./sheet { Mistake, Row }

// The animals that have rows come first, in the file's order. After them come the parents that
// have no row of their own.
pub type Herd {
  pub readonly pedigree: Pedigree,
  pub readonly row_count: Size,
  positions: Map<Text, Size>,
}

// How herd books write "not recorded". Reading one as a name would make all founders siblings.
fn is_unknown_mark(key: Str) -> Bool {
  unknown_words.has(key) or key.bytes.all(byte => byte is '-' | '?')  // That includes a blank.
}

const unknown_words: List<Text> = [
  "0", "na", "n/a", "unknown", "desconocido", "desconocida", "s/d", "sin dato", "sin datos", "nn",
]

// A name needs a letter or a digit, so that a ditto mark can't become an animal. Unicode's modifier
// letters don't count, since some are just quotes.
fn is_name(cell: Str) -> Bool {
  for char in cell.chars {
    is_letter = unicode.is_letter(char) and unicode.category(char) != :modifier_letter
    if is_letter or unicode.is_digit(char) { return true }
  }

  false
}

table sex_named(word: Str) -> Sex? {
  "m" or "male"   => :male
  "f" or "female" => :female
  else            => none
}

pub fn Herd.read(text: Str) -> Herd {
  rows = sheet.read(text, ["id", "sex", "sire", "dam"])
  var roll = Roll {}
  for row in rows { roll.add_row(row) }
  for child, row in rows {
    sire = roll.parent_named(row.cells[2], :male)
    dam = roll.parent_named(row.cells[3], :female)
    roll.animals[child].sire = sire
    roll.animals[child].dam = dam
  }

  // Loops are looked for first, so that a mistake in a parent can't keep one from being shown.
  sound = Pedigree(roll.animals) catch Loop(found) {
    fail Mistake { line: rows[found.line[0]].line, message: describe_loop(roll.animals, found) }
  }

  for child, row in rows { check_parents(sound.animals, child, row.line) }
  Herd { pedigree: sound, row_count: rows.size, positions: roll.positions }
}

pub fn Herd.find(self, name: Str) -> Size? { @positions.get(unicode.name_key(name)) }

pub fn Herd.name(self, animal: Size) -> Str { @pedigree.animals[animal].name }

// The animals that have been read so far.
type Roll { animals: List<Animal> = [], positions: Map<Text, Size> = Map() }

fn Roll.add_row(edit self, row: Row) {
  line = row.line
  name = row.cells[0]
  key = unicode.name_key(name)
  if is_unknown_mark(key) or not is_name(name) {
    fail Mistake { line, message: "\"{name}\" can't be an animal's id" }
  }

  if @positions.has(key) { fail Mistake { line, message: "{name} already has a row" } }
  sex = sex_named(row.cells[1].lower_ascii())
    else fail Mistake { line, message: "the sex of {name} has to be M or F" }

  @positions[key] = @animals.size
  @animals.push(Animal { name, sex })
}

// Adds the parent as a founder if it has no row.
fn Roll.parent_named(edit self, name: Str, sex: Sex) -> Size? {
  key = unicode.name_key(name)
  if is_unknown_mark(key) { return none }
  if @positions.get(key) is some(position) { return position }

  position = @animals.size
  @positions[key] = position
  @animals.push(Animal { name, sex })
  position
}

fn check_parents(animals: [Animal], child: Size, line: Int) {
  Animal { name, sire, dam, .. } = animals[child]
  if sire is some(parent) { check_parent(animals[parent], :male, name, line) }
  if dam is some(parent) { check_parent(animals[parent], :female, name, line) }
}

fn check_parent(parent: Animal, sex: Sex, child: Str, line: Int) {
  role = if sex == :male { "sire" } else { "dam" }
  if not is_name(parent.name) {
    fail Mistake { line, message: "the {role} of {child} isn't a name" }
  }

  if parent.sex != sex {
    fail Mistake { line, message: "the {role} of {child}, {parent.name}, is a {parent.sex.name}" }
  }
}

fn describe_loop(animals: [Animal], found: Loop) -> Text {
  first = animals[found.line[0]].name
  var text = "{first} is its own ancestor: {first}"
  for step in 1..found.line.size {
    parent = found.line[step]
    role = if animals[found.line[step - 1]].sire == parent { "sire" } else { "dam" }
    text.add(" -> {role} {animals[parent].name}")
  }

  text
}
