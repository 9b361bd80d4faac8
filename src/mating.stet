// Plans a season for the breeder's own animals, and writes the plan out.
import big { Nat }
import unicode
import ./depth { Depth, are_depths }
import ./fraction { Fraction }
import ./herd { Herd }
import ./kinship { table_of }
import ./naming
import ./pedigree { Pedigree }
import ./plan { Plan }
import ./report {
  Standards, ancestors_cell, depth_cell, line, shows_depth, shows_kinship, shows_name,
}
import ./roster { Bull, Cow }
import ./season { Reason, Season, count_cows }
import ./sheet { Mistake }
import ./textbook
import ./worst { are_worst, worst_table }

// The plan's cows and bulls are positions in these two lists. The claims tie it to the animals.
pub type Mating { herd: read Herd, cows: [Cow], bulls: [Bull], plan: Plan }
  claim roster.are_cows(@herd, @cows) and roster.are_bulls(@herd, @bulls)
  claim @plan.season.kinships.is_for(
    @herd.pedigree,
    @cows.map(cow => cow.animal),
    @bulls.map(bull => bull.animal),
  )
  claim @plan.season.capacities == @bulls.map(bull => bull.capacity)
  claim @plan.season.choices == @cows.map(cow => cow.choice?.bull)
  claim (@plan.season.worst is not none) == @herd.has_groups_file
  claim if @plan.season.worst is some(table) {
    are_worst(table, @herd.pedigree, @cows.map(cow => cow.animal), @bulls.map(bull => bull.animal))
  }

// Fails with a mistake in the cows' file if a choice breaks the limit or a bull's capacity.
pub fn Mating.new(herd: Herd, cows: [Cow], bulls: [Bull], limit: Fraction) -> Mating {
  proved require roster.are_cows(herd, cows) and roster.are_bulls(herd, bulls)

  // The plan is made for the breeder's own animals, choices, limit and capacities.
  claim if succeeds {
    identical(result.herd, herd)
      and result.cows == cows
      and result.bulls == bulls
      and result.plan.season.limit == limit
      and result.plan.season.capacities == bulls.map(bull => bull.capacity)
  }

  // Only a choice can keep a plan from being made.
  claim if fails {
    any cow in cows { cow.choice is not none }
  }

  dams = cows.map(cow => cow.animal)
  sires = bulls.map(bull => bull.animal)
  kinships = table_of(herd.pedigree, dams, sires)
  at_worst = if herd.has_groups_file { some(worst_table(herd.pedigree, dams, sires)) } else { none }
  choices = cows.map(cow => cow.choice?.bull)
  season = Season(kinships, bulls.map(bull => bull.capacity), choices, limit, at_worst)
  if season.first_clash() is some(clash) {
    fail clash_mistake(herd, cows[clash.cow], bulls[clash.bull], clash.reason)
  }

  Mating { herd, cows, bulls, plan: Plan.best(season) }
}

fn clash_mistake(herd: Herd, cow: Cow, bull: Bull, reason: Reason) -> Mistake {
  choice = cow.choice else panic("only a choice can clash")
  dam = herd.name(cow.animal)
  sire = herd.name(bull.animal)
  at_worst = if herd.has_groups_file { " at worst" } else { "" }
  message = match reason {
    :over_limit => "the kinship of {dam} and {sire} is over the limit{at_worst}"
    :over_capacity => "{sire} is chosen for more cows than his capacity of {bull.capacity}"
  }

  Mistake { line: choice.line, message }
}

// **No calf is more inbred than the limit,** by the pedigree itself and not by Python's table.
pub proof fn keeps_the_limit(mating: Mating, cow: Size, bull: Size, calf: Fraction) {
  require cow < mating.plan.mates.size, mating.plan.mates[cow] == bull
  require textbook.is_kinship(
    calf,
    mating.herd.pedigree,
    mating.bulls[bull].animal,
    mating.cows[cow].animal,
  )

  spec limit = mating.plan.season.limit
  claim calf.numerator.value() * limit.denominator.value()
    <= limit.numerator.value() * calf.denominator.value()

  pedigree = mating.herd.pedigree
  sire = mating.bulls[bull].animal
  dam = mating.cows[cow].animal
  table = mating.plan.season.kinships
  prove mating.plan.season.is_within_limit(cow, bull)
  prove table.has_kinship(cow, bull, pedigree, dam, sire)
  textbook.is_symmetric(pedigree, sire, dam, textbook.enough_places(pedigree, sire, dam))
  prove calf.numerator.value() * table.denominator.value()
    == table.numerators[cow][bull].value() * calf.denominator.value()
}

// **That holds whichever of the cow's possible sires and of the bull's are the true ones.** `named`
// is the pedigree with those two written in.
pub proof fn keeps_the_limit_at_worst(
  mating: Mating,
  cow: Size,
  bull: Size,
  named: Pedigree,
  calf: Fraction,
) {
  require cow < mating.plan.mates.size, mating.plan.mates[cow] == bull, mating.herd.has_groups_file

  spec sire = mating.bulls[bull].animal
  spec dam = mating.cows[cow].animal

  require naming.names_sires_of(named, mating.herd.pedigree, dam, sire)
  require textbook.is_kinship(calf, named, dam, sire)

  spec limit = mating.plan.season.limit
  claim calf.numerator.value() * limit.denominator.value()
    <= limit.numerator.value() * calf.denominator.value()

  pedigree = mating.herd.pedigree
  if mating.plan.season.worst is some(table) {
    prove mating.plan.season.is_within_limit(cow, bull)
    highest = Fraction { numerator: table.numerators[cow][bull], denominator: table.denominator }
    naming.is_at_most_worst(named, pedigree, dam, sire, calf, highest)
  }
}

// **No bull has more cows than he can serve,** counted by the animal and not by his place in the
// list.
pub proof fn keeps_the_capacity(mating: Mating, bull: Size) {
  require bull < mating.bulls.size
  claim mating.plan.mates.count(
    mate => mate is some(chosen) and mating.bulls.get(chosen)?.animal == mating.bulls[bull].animal
  ) <= mating.bulls[bull].capacity
}

// **A cow whose bull was chosen has him,** and so she never has a different one.
pub proof fn keeps_the_choice(mating: Mating, cow: Size) {
  require cow < mating.cows.size
  claim if mating.cows[cow].choice is some(choice) { mating.plan.mates[cow] == choice.bull }
}

pub fn Mating.serves_every_cow(self) -> Bool { @plan.mates.all(mate => mate is not none) }

pub fn Mating.report(self, standards: Standards, ignored_cow_columns: [Text]) -> Text {
  depths = depth.depths(@herd.pedigree, standards.generations)
  var figures: List<Text> = [
    "Calf inbreeding", "Exactly", "Cow depth", "Bull depth", "Close through",
  ]
  var alignments: List<unicode.Align> = [:left, :left, :right]
  if @herd.has_groups_file {
    figures.insert(2, "At worst")
    alignments.extend([:left, :right])
  }

  var served: List<List<Text>> = [["Cow", "Bull"] + figures]
  var left_out: List<List<Text>> = [["Left out", "Why", "Least related"] + figures]
  var shown = List<Depth>()
  for cow, mate in @plan.mates {
    if mate is some(bull) {
      served.push(@served_row(cow, bull, depths, standards))
    } else {
      left_out.push(@left_out_row(cow, depths, standards))
    }

    bull = mate else @least_related(cow) else continue
    shown.extend([depths[@cows[cow].animal], depths[@bulls[bull].animal]])
  }

  report.sections([
    @summary(depths),
    table_unless_empty(served, alignments),
    table_unless_empty(left_out, [unicode.Align.left] + alignments),
    table_unless_empty(@bull_rows(), [:left, :right, :right]),
    report.shallow_warning(shown, standards),
    report.foot(@herd, ignored_cow_columns),
  ])
}

// Whether the cells name the bull, and give his kinship with the cow, the same at worst if there
// are groups, her mark and then his.
spec fn Mating.shows_pairing(self, cells: [Text], cow: Int, bull: Int, needed: Size) -> Bool {
  depths_at = if @herd.has_groups_file { 4 } else { 3 }
  if not (cells.size == depths_at + 3 and 0 <= cow < @cows.size and 0 <= bull < @bulls.size) {
    return false
  }

  sire = @bulls[bull].animal
  dam = @cows[cow].animal
  shows_name(cells[0], @herd, sire)
    and shows_kinship(cells[1], cells[2], @herd, dam, sire)
    and (if @herd.has_groups_file { shows_worst(cells[3], @herd, dam, sire) })
    and shows_depth(cells[depths_at], @herd, dam, needed)
    and shows_depth(cells[depths_at + 1], @herd, sire, needed)
}

spec fn shows_worst(percent: [u8], herd: Herd, cow: Int, bull: Int) -> Bool {
  any figure: Fraction {
    textbook.is_worst(figure, herd.pedigree, cow, bull) and figure.is_rounded_as(percent)
  }
}

fn Mating.served_row(
  self,
  cow: Size,
  bull: Size,
  depths: [Depth],
  standards: Standards,
) -> List<Text> {
  require cow < @cows.size
  proved require @plan.mates[cow] == bull
  proved require are_depths(depths, @herd.pedigree, standards.generations)
  claim result.size == (if @herd.has_groups_file { 8 } else { 7 })
    and shows_name(result[0], @herd, @cows[cow].animal)
  claim @shows_pairing(result[1..], cow, bull, standards.generations)

  name: Text = @herd.name(@cows[cow].animal)
  [name] + @pairing_cells(cow, bull, depths, standards)
}

fn Mating.left_out_row(self, cow: Size, depths: [Depth], standards: Standards) -> List<Text> {
  require cow < @cows.size
  proved require @plan.mates[cow] is none
  proved require are_depths(depths, @herd.pedigree, standards.generations)
  claim result.size >= 2 and shows_name(result[0], @herd, @cows[cow].animal)
  claim result.size == 2 or any bull in 0..@bulls.size {
    @shows_pairing(result[2..], cow, bull, standards.generations)
  }

  name: Text = @herd.name(@cows[cow].animal)
  bull = @least_related(cow) else return [name, "no bull is available"]
  why: Text = if @plan.season.allows(cow, bull) { "her bulls are full" } else { "over the limit" }
  [name, why] + @pairing_cells(cow, bull, depths, standards)
}

// The cow's least related bull at worst, of those that can serve any cows.
fn Mating.least_related(self, cow: Size) -> Size? {
  row = @plan.season.at_worst().numerators[cow]
  var best: Size? = none
  for bull, kinship in row {
    if @bulls[bull].capacity == 0 { continue }
    if best is some(known) and row[known].compare(kinship) <= 0 { continue }
    best = bull
  }

  best
}

fn Mating.pairing_cells(
  self,
  cow: Size,
  bull: Size,
  depths: [Depth],
  standards: Standards,
) -> List<Text> {
  proved require are_depths(depths, @herd.pedigree, standards.generations)
  claim @shows_pairing(result, cow, bull, standards.generations)

  sire = @bulls[bull].animal
  dam = @cows[cow].animal
  kinship = @plan.season.kinships.at(cow, bull)
  is_close = standards.is_close(kinship) or not @plan.season.allows(cow, bull)
  var cells: List<Text> = [
    @herd.name(sire),
    kinship.percent(),
    kinship.exact(),
    depth_cell(depths[dam]),
    depth_cell(depths[sire]),
    if is_close { ancestors_cell(@herd, sire, dam) } else { "" },
  ]
  if @plan.season.worst is some(table) { cells.insert(3, table.at(cow, bull).percent()) }
  cells
}

fn Mating.summary(self, depths: [Depth]) -> Text {
  Season { kinships, limit, .. } = @plan.season
  var total = Nat.zero(), served = 0, rests_on = List<Depth>()
  for cow, mate in @plan.mates {
    bull = mate else continue
    total = total.add(kinships.numerators[cow][bull])
    served += 1
    rests_on.extend([depths[@cows[cow].animal], depths[@bulls[bull].animal]])
  }

  var text = line("Cows with a bull: {served} of {@cows.size}")
  text += line("Kinship limit: {limit.in_full()}")
  if served > 0 {
    mean = Fraction { numerator: total, denominator: kinships.denominator }.divided_by(served)
    text += line("Mean calf inbreeding: {report.marked_figure(mean, rests_on)}")
  }

  text
}

fn Mating.bull_rows(self) -> List<List<Text>> {
  var rows: List<List<Text>> = [["Bull", "Cows", "Capacity"]]
  for at, bull in @bulls {
    rows.push([@herd.name(bull.animal), "{count_cows(@plan.mates, at)}", "{bull.capacity}"])
  }

  rows
}

// The first row is the headings.
fn table_unless_empty(rows: [List<Text>], alignments: [unicode.Align]) -> Text {
  if rows.size > 1 { unicode.format_table(rows, alignments) } else { "" }
}
