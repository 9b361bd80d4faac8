// What the reports should say of a drawn pedigree, worked out from the models alone.
import ./models { average, certain, lines_up, model_depth, model_kinship, model_share, model_worst }
import ./pedigree { Animal, Group }

pub type Cells = List<Text>

// A report's sections, each with its lines cut into cells.
pub fn sections_of(report: Str) -> List<List<Cells>> {
  report.split_text("\n\n").map(section => section.lines().map(line => {
    line.split_text("  ").map(cell => Text(cell.trim())).filter(cell => not cell.is_empty())
  }))
}

// The percentage and the exact figure, for `units` shared among `count` calves.
pub fn figure_cells(units: Int, count: Int = 1) -> Cells {
  whole = certain * count
  thousandths = (units * 100_000 + whole / 2) / whole
  common = units.gcd(whole)
  [
    "{thousandths / 1000}.{(thousandths % 1000).zero_pad(3)}%",
    if common == whole { "{units / whole}" } else { "{units / common}/{whole / common}" },
  ]
}

pub fn in_full(units: Int, count: Int = 1) -> Text {
  cells = figure_cells(units, count)
  "{cells[0]} ({cells[1]})"
}

// A pedigree, every way of naming its sires, and the options --groups, --generations and --close.
pub data Setting {
  animals: List<Animal>,
  ways: List<List<Animal>>,
  groups: List<Group>?,
  needed: Int,
  close: Int,
}

pub fn Setting.options(self) -> Text {
  groups = if @groups is none { "" } else { " --groups groups.csv" }
  "--generations {@needed} --close {@close}/{certain}{groups}"
}

// Nothing, unless --groups is given.
pub fn Setting.if_grouped<T: Copy>(self, item: T) -> List<T> {
  if @groups is none { [] } else { [copy item] }
}

pub fn Setting.name(self, animal: Size) -> Text { @animals[animal].name }

pub fn Setting.kinship(self, one: Size?, other: Size?) -> Int {
  average(@ways, way => model_kinship(way, one, other))
}

pub fn Setting.inbreeding(self, animal: Size) -> Int {
  average(@ways, way => model_kinship(way, way[animal].sire, way[animal].dam))
}

pub fn Setting.share(self, one: Size, other: Size, ancestor: Size) -> Int {
  average(@ways, way => model_share(way, one, other, ancestor))
}

pub fn Setting.worst(self, one: Size, other: Size) -> Int { model_worst(@ways, one, other) }

fn Setting.depth(self, animal: Size) -> Int {
  @ways.map(way => model_depth(way, animal)).min() else panic("there's always a way")
}

pub fn Setting.depth_cell(self, animal: Size) -> Text {
  depth = @depth(animal)
  if depth < @needed { "{depth} shallow" } else { "{depth}" }
}

// What follows a figure that rests on these animals' pedigrees.
pub fn Setting.mark(self, animals: [Size]) -> Text {
  if animals.any(animal => @depth(animal) < @needed) { " shallow" } else { "" }
}

// The last sections, if a report shows these animals.
pub fn Setting.foot(self, shown: [Size]) -> List<List<Cells>> {
  note: List<Cells> = [["Figures are averages over the possible sires."]]
  @warning(shown) + @childless_groups() + @if_grouped(note)
}

fn Setting.childless_groups(self) -> List<List<Cells>> {
  var names = List<Text>()
  for at, group in @groups else [] {
    if not @animals.any(calf => calf.sire == @animals.size + at) { names.push(group.name) }
  }

  if names.is_empty() { [] } else { [[["These groups are no calf's sire: {names.join(", ")}"]]] }
}

fn Setting.warning(self, shown: [Size]) -> List<List<Cells>> {
  if shown.all(animal => @depth(animal) >= @needed) { return [] }
  needed = if @needed == 1 { "1 complete generation" } else { "{@needed} complete generations" }
  [[["shallow: fewer than {needed} on record, so the true figure may be higher."]]]
}

// The ancestors that have a share, in the pedigree's order.
pub fn Setting.behind(self, ones: [Size], other: Size) -> List<Size> {
  List
    .filled_by(@animals.size, i => Size(i))
    .filter(ancestor => ones.any(one => @share(one, other, ancestor) > 0))
}

pub fn Setting.possible_sires(self, calf: Size) -> List<Size> {
  Set.of(@ways.filter_map(way => way[calf].sire)).keys()
}

// For a calf of any of these sires. A row has no last cell if there's nobody to name.
pub fn Setting.ancestors_cell(self, sires: [Size], dam: Size) -> Cells {
  nearest = @behind(sires, dam)
    .map(ancestor => (ancestor, @behind_calf(sires, ancestor), @behind_calf([dam], ancestor)))
    .sorted_by(((_, by_sire, by_dam)) => by_sire + by_dam)
    .map(((ancestor, by_sire, by_dam)) => "{@name(ancestor)} {by_sire}x{by_dam}")
  match nearest.size {
    0 => []
    1..=3 => [nearest.join(", ")]
    else => ["{nearest[..3].join(", ")} and {nearest.size - 3} more"]
  }
}

fn Setting.behind_calf(self, parents: [Size], ancestor: Size) -> Int {
  lines = @ways.flat_map(way => parents.flat_map(parent => lines_up(way, parent, ancestor)))
  1 + (lines.map(line => line.size).min() else panic("it's shared"))
}

// Some of the herd's cows and bulls, in an order that isn't the pedigree's.
pub data Drawn {
  setting: Setting,
  cows: List<Size>,
  bulls: List<Size>,
  capacities: List<Int>,
  limit: Int,
}

fn Drawn.pairing_cells(self, cow: Size, bull: Size) -> Cells {
  figure = @setting.kinship(cow, bull)
  worst = @setting.worst(cow, bull)
  var cells =
    [@setting.name(bull)] + figure_cells(figure) + @setting.if_grouped(figure_cells(worst)[0])
  cells += [@setting.depth_cell(cow), @setting.depth_cell(bull)]
  if figure >= @setting.close or worst > @limit { cells += @setting.ancestors_cell([bull], cow) }
  cells
}

// The whole report of a plan that has these mates.
pub fn Drawn.report(self, mates: [Size?]) -> List<List<Cells>> {
  var figures: Cells = ["Calf inbreeding", "Exactly"]
  figures += @setting.if_grouped(Text("At worst"))
  figures += ["Cow depth", "Bull depth", "Close through"]
  var served: List<Cells> = [["Cow", "Bull"] + figures]
  var left_out: List<Cells> = [["Left out", "Why", "Least related"] + figures]
  var bulls: List<Cells> = [["Bull", "Cows", "Capacity"]]
  var shown = List<Size>(), mated = List<Size>(), available = List<Size>(), total = 0
  for at, bull in @bulls {
    bulls.push([@setting.name(bull), "{mates.count(mate => mate == bull)}", "{@capacities[at]}"])
    if @capacities[at] > 0 { available.push(bull) }
  }

  for at, cow in @cows {
    if mates[at] is some(bull) {
      served.push([@setting.name(cow)] + @pairing_cells(cow, bull))
      mated += [cow, bull]
      shown += [cow, bull]
      total += @setting.kinship(cow, bull)
    } else if available.min_by(bull => @setting.worst(cow, bull)) is some(bull) {
      why: Text = if @setting.worst(cow, bull) > @limit {
        "over the limit"
      } else {
        "her bulls are full"
      }

      left_out.push([@setting.name(cow), why] + @pairing_cells(cow, bull))
      shown += [cow, bull]
    } else {
      left_out.push([@setting.name(cow), "no bull is available"])
    }
  }

  calves = served.size - 1
  var summary: List<Cells> = [
    ["Cows with a bull: {calves} of {@cows.size}"],
    ["Kinship limit: {in_full(@limit)}"],
  ]
  if calves > 0 {
    summary.push(["Mean calf inbreeding: {in_full(total, calves)}{@setting.mark(mated)}"])
  }

  [summary] + [served, left_out, bulls].filter(rows => rows.size > 1) + @setting.foot(shown)
}

// What's wrong with the last of these choices for the first cows, if anything.
pub fn Drawn.clash(self, choices: [Size?]) -> Text? {
  cow = @cows[choices.size - 1]
  bull = try choices[choices.size - 1]
  if @setting.worst(cow, bull) > @limit {
    at_worst = if @setting.groups is none { "" } else { " at worst" }
    return "the kinship of A{cow} and A{bull} is over the limit{at_worst}"
  }

  capacity = @capacities[@bulls.find(bull) else panic("he's listed")]
  if choices.count(choice => choice == bull) <= capacity { return none }
  "A{bull} is chosen for more cows than his capacity of {capacity}"
}
