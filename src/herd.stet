// Turns the breeder's parent records into a pedigree, and finds its animals by name.
import ./pedigree { Animal, Group, Loop, Pedigree, Sex }
import ./sheet { Mistake, Row, Sheet }
import ./spelling

// The animals that have rows come first, in the file's order. After them come the parents that
// have no row of their own. A group isn't an animal, so it can't be found by name.
pub type Herd {
  pub readonly pedigree: Pedigree,
  pub readonly row_count: Size,
  pub readonly has_groups_file: Bool,
  positions: Map<Text, Size>,
}
  claim @has_groups_file or @pedigree.groups.is_empty()

// A mistake in the groups' file, which can only be checked along with the pedigree.
pub data InGroups { mistake: Mistake }

table sex_named(word: Str) -> Sex? {
  "m" or "male"   => :male
  "f" or "female" => :female
  else            => none
}

pub fn read_groups(text: Str) -> Sheet { sheet.read(text, ["group", "bull"]) }

pub fn Herd.read(text: Str, groups: Sheet? = none) -> Herd {
  rows = sheet.read(text, ["id", "sex", "sire", "dam"]).rows
  members = groups?.rows else []
  var roll = Roll { group_keys: Set.of(members.map(row => spelling.key(row.cells[0]))) }

  // A parent's row may come after its calf's, and a group's bull may be a parent that has no row.
  for row in rows { roll.add_id(row) }
  for calf, row in rows { roll.add_parents(calf, row) }
  for row in members {
    roll.add_member(row) catch mistake { fail InGroups { mistake } }
  }

  // Loops are looked for first, so that a mistake in a parent can't keep one from being shown.
  pedigree = Pedigree(roll.animals(), roll.groups) catch Loop(found) {
    fail loop_mistake(roll.animals(), rows, found)
  }

  if roll.first_bad_parent is some(mistake) { fail mistake }
  Herd {
    pedigree,
    row_count: rows.size,
    has_groups_file: groups is not none,
    positions: roll.positions,
  }
}

pub fn Herd.find(self, name: Str) -> Size? { @positions.get(spelling.key(name)) }

pub fn Herd.name(self, animal: Size) -> Str { @pedigree.animals[animal].name }

// What a parent's cell names. A group is known by its key until all the animals have been read,
// since the pedigree numbers the groups on from them.
type Parent = unknown | animal(position: Size) | group(key: Text)

table Role | sex: Sex {
  sire     | :male
  dam      | :female
}

type Record { name: Text, sex: Sex, sire: Parent = :unknown, dam: Parent = :unknown }

// The animals and groups that have been read so far, and where each is in its list.
type Roll {
  records: List<Record> = [],
  positions: Map<Text, Size> = Map(),
  row_count: Size = 0,
  ids_by_number: Map<Text, Text> = Map(),  // The first row's id, by its digits after any zeros.
  first_bad_parent: Mistake? = none,
  group_keys: Set<Text>,  // Those of the whole groups' file, even before its rows are added.
  groups: List<Group> = [],
  group_positions: Map<Text, Size> = Map(),
}

fn Roll.add_id(edit self, row: Row) {
  line = row.line
  name = row.cells[0]
  key = spelling.key_if_name(name)
    else fail Mistake { line, message: "\"{name}\" can't be an animal's id" }
  if @positions.has(key) { fail Mistake { line, message: "{name} already has a row" } }
  sex = sex_named(row.cells[1].lower_ascii())
    else fail Mistake { line, message: "the sex of {name} has to be M or F" }

  @positions[key] = @records.size
  @records.push(Record { name, sex })
  @row_count += 1
  if spelling.without_leading_zeros(name) is some(number) and not @ids_by_number.has(number) {
    @ids_by_number[number] = name
  }
}

// Reads a row's sire and dam, once all the ids are known.
fn Roll.add_parents(edit self, calf: Size, row: Row) {
  sire = @parent_named(row.cells[2], :sire)
  dam = @parent_named(row.cells[3], :dam)
  if @first_bad_parent is none {
    problem = @problem_with(sire, :sire, row) else @problem_with(dam, :dam, row)
    @first_bad_parent = problem.map(message => Mistake { line: row.line, message })
  }

  @records[calf].sire = sire
  @records[calf].dam = dam
}

// Adds the parent as a founder if it's neither a known animal nor a group.
fn Roll.parent_named(edit self, name: Str, role: Role) -> Parent {
  key = spelling.key_if_known(name) else return :unknown
  if @positions.get(key) is some(position) { return :animal(position) }
  if @group_keys.has(key) { return :group(key) }

  position = @records.size
  @positions[key] = position
  @records.push(Record { name, sex: role.sex })
  :animal(position)
}

// Why this can't be the sire or the dam in that row, if it can't.
fn Roll.problem_with(self, parent: Parent, role: Role, row: Row) -> Text? {
  calf = row.cells[0]
  if parent is :group(_) and role is :dam {
    return "the dam of {calf}, {row.cells[3]}, is a group of bulls"
  }

  :animal(position) = parent else return none
  Record { name, sex, .. } = @records[position]
  if not spelling.has_letter_or_digit(name) { return "the {role.name} of {calf} isn't a name" }
  if sex != role.sex { return "the {role.name} of {calf}, {name}, is a {sex.name}" }
  if position < @row_count { return none }

  // A spreadsheet drops a tag's leading zeros, which would make one animal into two.
  id = try @ids_by_number.get(try spelling.without_leading_zeros(name))
  "the {role.name} of {calf}, {name}, has no row, but {id} has"
}

// Adds a row of the groups' file, once all the animals are known.
fn Roll.add_member(edit self, row: Row) {
  line = row.line
  name = row.cells[0]
  key = spelling.key_if_name(name)
    else fail Mistake { line, message: "\"{name}\" can't be a group's name" }
  if @positions.has(key) {
    fail Mistake { line, message: "{name} has a row in the pedigree, so it can't be a group" }
  }

  bull_name = row.cells[1]
  if bull_name.is_empty() { fail Mistake { line, message: "the bull is blank" } }
  bull = @positions.get(spelling.key(bull_name))
    else fail Mistake { line, message: "{bull_name} isn't an animal in the pedigree" }
  if @records[bull].sex != :male { fail Mistake { line, message: "{bull_name} isn't a male" } }

  if @group_positions.get(key) is some(group) {
    edit bulls = @groups[group].bulls
    if bulls.has(bull) {
      fail Mistake { line, message: "{bull_name} is listed twice in {name}" }
    }

    bulls.push(bull)
  } else {
    @group_positions[key] = @groups.size
    @groups.push(Group { name, bulls: [bull] })
  }
}

// The records as a pedigree has them, once the groups have been added.
fn Roll.animals(self) -> List<Animal> {
  @records.map(record => Animal {
    name: record.name,
    sex: record.sex,
    sire: @entry_of(record.sire, :sire),
    dam: @entry_of(record.dam, :dam),
  })
}

fn Roll.entry_of(self, parent: Parent, role: Role) -> Size? {
  match parent {
    :unknown => none
    :animal(position) => position
    :group(_) if role is :dam => none  // That's a mistake of its own, and no step in a loop.
    :group(key) => @records.size + (@group_positions.get(key) else panic("its rows were added"))
  }
}

// A group isn't shown, and makes the step to its bull a "possible sire".
fn loop_mistake(animals: [Animal], rows: [Row], found: Loop) -> Mistake {
  around = found.line[..found.line.size - 1].filter(entry => entry < animals.size)
  first = animals[around[0]].name
  var message = "{first} is its own ancestor: {first}"
  for step, child in around {
    parent = around[(step + 1) % around.size]
    Animal { sire, dam, .. } = animals[child]
    role = if sire == parent { "sire" } else if dam == parent { "dam" } else { "possible sire" }
    message.add(" -> {role} {animals[parent].name}")
  }

  Mistake { line: rows[around[0]].line, message }
}
