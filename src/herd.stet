// Turns the breeder's parent records into a pedigree, and finds its animals by name.
import ./pedigree { Animal, Group, Loop, Pedigree, Sex }
import ./sheet { Mistake, Row, Sheet }
import ./spelling

// The animals that have rows come first, in the file's order. After them come the parents that
// have no row of their own. A group isn't an animal, so it can't be found by name.
pub type Herd {
  pub readonly pedigree: Pedigree,
  pub readonly row_count: Size,
  pub readonly has_groups_file: Bool,
  pub readonly ignored_group_columns: List<Text>,
  positions: Map<Text, Size>,
}
  claim @has_groups_file or @pedigree.groups.is_empty()

// A mistake in the groups' file, which can only be checked along with the pedigree.
pub data InGroups { mistake: Mistake }

table sex_named(word: Str) -> Sex? {
  "m" or "male"   => :male
  "f" or "female" => :female
  else            => none
}

pub fn read_groups(text: Str) -> Sheet { sheet.read(text, ["group", "bull"]) }

pub fn Herd.read(text: Str, groups: Sheet? = none) -> Herd {
  rows = sheet.read(text, ["id", "sex", "sire", "dam"]).rows
  var roll = Roll {}
  for row in rows { roll.add_row(row) }

  members = groups?.rows else []
  group_keys = Set.of(members.map(row => spelling.key(row.cells[0])))
  for child, row in rows {
    sire = roll.parent_named(row.cells[2], :male, group_keys)
    dam = roll.parent_named(row.cells[3], :female, group_keys)
    roll.animals[child].sire = sire
    roll.animals[child].dam = dam
  }

  // Groups are numbered on from the animals, so their calves have to wait until those are all
  // known.
  for row in members {
    roll.add_member(row) catch mistake { fail InGroups { mistake } }
  }

  for child, row in rows {
    if roll.group_named(row.cells[2]) is some(group) { roll.animals[child].sire = group }
  }

  // Loops are looked for first, so that a mistake in a parent can't keep one from being shown.
  sound = Pedigree(roll.animals, roll.groups) catch Loop(found) {
    fail loop_mistake(roll.animals, rows, found)
  }

  for child, row in rows {
    roll.check_parents(child, row.line)
    if roll.group_named(row.cells[3]) is not none {
      fail Mistake {
        line: row.line,
        message: "the dam of {row.cells[0]}, {row.cells[3]}, is a group of bulls",
      }
    }
  }

  Herd {
    pedigree: sound,
    row_count: rows.size,
    has_groups_file: groups is not none,
    ignored_group_columns: groups?.ignored_columns else [],
    positions: roll.positions,
  }
}

pub fn Herd.find(self, name: Str) -> Size? { @positions.get(spelling.key(name)) }

pub fn Herd.name(self, animal: Size) -> Str { @pedigree.animals[animal].name }

// The animals and groups that have been read so far, and where each is in its list.
type Roll {
  animals: List<Animal> = [],
  positions: Map<Text, Size> = Map(),
  row_count: Size = 0,
  ids_by_number: Map<Text, Text> = Map(),  // The first row's id, by its digits after any zeros.
  groups: List<Group> = [],
  group_positions: Map<Text, Size> = Map(),
}

fn Roll.add_row(edit self, row: Row) {
  line = row.line
  name = row.cells[0]
  key = spelling.key_if_name(name)
    else fail Mistake { line, message: "\"{name}\" can't be an animal's id" }
  if @positions.has(key) { fail Mistake { line, message: "{name} already has a row" } }
  sex = sex_named(row.cells[1].lower_ascii())
    else fail Mistake { line, message: "the sex of {name} has to be M or F" }

  @positions[key] = @animals.size
  @animals.push(Animal { name, sex })
  @row_count += 1
  if spelling.without_leading_zeros(name) is some(number) and not @ids_by_number.has(number) {
    @ids_by_number[number] = name
  }
}

// Adds the parent as a founder if it has no row. Returns none if it's unknown or a group.
fn Roll.parent_named(edit self, name: Str, sex: Sex, group_keys: Set<Text>) -> Size? {
  key = try spelling.key_if_known(name)
  if @positions.get(key) is some(position) { return position }
  if group_keys.has(key) { return none }

  position = @animals.size
  @positions[key] = position
  @animals.push(Animal { name, sex })
  position
}

// Adds a row of the groups' file, once all the animals are known.
fn Roll.add_member(edit self, row: Row) {
  line = row.line
  name = row.cells[0]
  key = spelling.key_if_name(name)
    else fail Mistake { line, message: "\"{name}\" can't be a group's name" }
  if @positions.has(key) {
    fail Mistake { line, message: "{name} has a row in the pedigree, so it can't be a group" }
  }

  bull_name = row.cells[1]
  if bull_name.is_empty() { fail Mistake { line, message: "the bull is blank" } }
  bull = @positions.get(spelling.key(bull_name))
    else fail Mistake { line, message: "{bull_name} isn't an animal in the pedigree" }
  if @animals[bull].sex != :male { fail Mistake { line, message: "{bull_name} isn't a male" } }

  if @group_positions.get(key) is some(group) {
    edit bulls = @groups[group].bulls
    if bulls.has(bull) {
      fail Mistake { line, message: "{bull_name} is listed twice in {name}" }
    }

    bulls.push(bull)
  } else {
    @group_positions[key] = @groups.size
    @groups.push(Group { name, bulls: [bull] })
  }
}

// The group's position in the pedigree.
fn Roll.group_named(self, name: Str) -> Size? {
  if @groups.is_empty() { return none }
  @animals.size + try @group_positions.get(spelling.key(name))
}

fn Roll.check_parents(self, child: Size, line: Int) {
  Animal { name, sire, dam, .. } = @animals[child]
  if sire is some(parent) and parent < @animals.size { @check_parent(parent, :male, name, line) }
  if dam is some(parent) { @check_parent(parent, :female, name, line) }
}

fn Roll.check_parent(self, position: Size, sex: Sex, child: Str, line: Int) {
  parent = @animals[position]
  role = if sex == :male { "sire" } else { "dam" }
  if not spelling.has_letter_or_digit(parent.name) {
    fail Mistake { line, message: "the {role} of {child} isn't a name" }
  }

  if parent.sex != sex {
    fail Mistake { line, message: "the {role} of {child}, {parent.name}, is a {parent.sex.name}" }
  }

  // A spreadsheet drops a tag's leading zeros, which would make one animal into two.
  if position >= @row_count
      and spelling.without_leading_zeros(parent.name) is some(number)
      and @ids_by_number.get(number) is some(id) {
    fail Mistake { line, message: "the {role} of {child}, {parent.name}, has no row, but {id} has" }
  }
}

// A group isn't shown, and makes the step to its bull a "possible sire".
fn loop_mistake(animals: [Animal], rows: [Row], found: Loop) -> Mistake {
  around = found.line[..found.line.size - 1].filter(entry => entry < animals.size)
  first = animals[around[0]].name
  var message = "{first} is its own ancestor: {first}"
  for step, child in around {
    parent = around[(step + 1) % around.size]
    Animal { sire, dam, .. } = animals[child]
    role = if sire == parent { "sire" } else if dam == parent { "dam" } else { "possible sire" }
    message.add(" -> {role} {animals[parent].name}")
  }

  Mistake { line: rows[around[0]].line, message }
}
