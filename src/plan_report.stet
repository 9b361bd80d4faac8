// What the plan command prints.
import big { Nat }
import unicode
import ./depth { Depth, are_depths }
import ./fraction { Fraction }
import ./herd { Herd }
import ./mating { Mating }
import ./report {
  IgnoredColumns, Standards, ancestors_cell, depth_cell, line, shows_depth, shows_kinship,
  shows_name,
}
import ./season { Season, count_cows }
import ./textbook

// The columns about a pairing, which follow the bull's name in both tables of cows.
table Column | heading: Str      | alignment: unicode.Align {
  inbreeding | "Calf inbreeding" | :right
  exactly    | "Exactly"         | :left
  at_worst   | "At worst"        | :right
  cow_depth  | "Cow depth"       | :left
  bull_depth | "Bull depth"      | :left
  through    | "Close through"   | :left
}

fn columns_for(herd: Herd) -> List<Column> {
  if herd.has_groups_file {
    [:inbreeding, :exactly, :at_worst, :cow_depth, :bull_depth, :through]
  } else {
    [:inbreeding, :exactly, :cow_depth, :bull_depth, :through]
  }
}

pub fn text(mating: Mating, standards: Standards, ignored: IgnoredColumns) -> Text {
  depths = depth.depths(mating.herd.pedigree, standards.generations)
  var served = List<List<Text>>(), left_out = List<List<Text>>(), shown = List<Depth>()
  for cow, mate in mating.plan.mates {
    bull = mate else least_related(mating, cow)
    if mate is some(hers) {
      served.push(served_row(mating, cow, hers, depths, standards))
    } else {
      left_out.push(left_out_row(mating, cow, bull, depths, standards))
    }

    if bull is some(named) {
      shown.extend([depths[mating.cows[cow].animal], depths[mating.bulls[named].animal]])
    }
  }

  report.sections([
    summary(mating, depths),
    cow_table(mating.herd, ["Cow", "Bull"], served),
    cow_table(mating.herd, ["Left out", "Why", "Least related"], left_out),
    bull_table(mating),
    report.shallow_warning(shown, standards),
    report.foot(mating.herd, ignored),
  ])
}

fn cow_table(herd: Herd, first_headings: [Text], rows: [List<Text>]) -> Text {
  if rows.is_empty() { return "" }
  columns = columns_for(herd)
  unicode.format_table(
    [first_headings + columns.map(column => Text(column.heading))] + rows,
    first_headings.map(_ => unicode.Align.left) + columns.map(column => column.alignment),
  )
}

// Whether the cells name the bull, and give his kinship with the cow, the same at worst if there
// are groups, her mark and then his.
spec fn shows_pairing(mating: Mating, cells: [Text], cow: Int, bull: Int, needed: Size) -> Bool {
  depths_at = if mating.herd.has_groups_file { 4 } else { 3 }
  if not (cells.size == depths_at + 3
      and 0 <= cow < mating.cows.size
      and 0 <= bull < mating.bulls.size) {
    return false
  }

  sire = mating.bulls[bull].animal
  dam = mating.cows[cow].animal
  shows_name(cells[0], mating.herd, sire)
    and shows_kinship(cells[1], cells[2], mating.herd, dam, sire)
    and (if mating.herd.has_groups_file { shows_worst(cells[3], mating.herd, dam, sire) })
    and shows_depth(cells[depths_at], mating.herd, dam, needed)
    and shows_depth(cells[depths_at + 1], mating.herd, sire, needed)
}

spec fn shows_worst(percent: [u8], herd: Herd, cow: Int, bull: Int) -> Bool {
  any figure: Fraction {
    textbook.is_worst(figure, herd.pedigree, cow, bull) and figure.is_rounded_as(percent)
  }
}

fn served_row(
  mating: Mating,
  cow: Size,
  bull: Size,
  depths: [Depth],
  standards: Standards,
) -> List<Text> {
  require cow < mating.cows.size
  proved require mating.plan.mates[cow] == bull
  proved require are_depths(depths, mating.herd.pedigree, standards.generations)
  claim result.size == (if mating.herd.has_groups_file { 8 } else { 7 })
    and shows_name(result[0], mating.herd, mating.cows[cow].animal)
  claim shows_pairing(mating, result[1..], cow, bull, standards.generations)

  name: Text = mating.herd.name(mating.cows[cow].animal)
  [name] + pairing_cells(mating, cow, bull, depths, standards)
}

fn left_out_row(
  mating: Mating,
  cow: Size,
  least_related_bull: Size?,
  depths: [Depth],
  standards: Standards,
) -> List<Text> {
  require cow < mating.cows.size
  proved require mating.plan.mates[cow] is none
  proved require are_depths(depths, mating.herd.pedigree, standards.generations)
  claim result.size >= 2 and shows_name(result[0], mating.herd, mating.cows[cow].animal)
  claim result.size == 2 or any bull in 0..mating.bulls.size {
    shows_pairing(mating, result[2..], cow, bull, standards.generations)
  }

  name: Text = mating.herd.name(mating.cows[cow].animal)
  bull = least_related_bull else return [name, "no bull is available"]
  why: Text = if mating.plan.season.allows(cow, bull) {
    "her bulls are full"
  } else {
    "over the limit"
  }

  [name, why] + pairing_cells(mating, cow, bull, depths, standards)
}

// The cow's least related bull at worst, of those that can serve any cows.
fn least_related(mating: Mating, cow: Size) -> Size? {
  row = mating.plan.season.at_worst().numerators[cow]
  var best: Size? = none
  for bull, kinship in row {
    if mating.bulls[bull].capacity == 0 { continue }
    if best is some(known) and row[known].compare(kinship) <= 0 { continue }
    best = bull
  }

  best
}

fn pairing_cells(
  mating: Mating,
  cow: Size,
  bull: Size,
  depths: [Depth],
  standards: Standards,
) -> List<Text> {
  proved require are_depths(depths, mating.herd.pedigree, standards.generations)
  claim shows_pairing(mating, result, cow, bull, standards.generations)

  sire = mating.bulls[bull].animal
  dam = mating.cows[cow].animal
  season = mating.plan.season
  kinship = season.kinships.at(cow, bull)
  is_close = standards.is_close(kinship) or not season.allows(cow, bull)
  name: Text = mating.herd.name(sire)
  [name] + columns_for(mating.herd).map(column => match column {
    :inbreeding => kinship.percent()
    :exactly => kinship.exact()
    :at_worst => season.at_worst().at(cow, bull).percent()
    :cow_depth => depth_cell(depths[dam])
    :bull_depth => depth_cell(depths[sire])
    :through => if is_close { ancestors_cell(mating.herd, sire, dam) } else { "" }
  })
}

fn summary(mating: Mating, depths: [Depth]) -> Text {
  Season { kinships, limit, .. } = mating.plan.season
  var total = Nat.zero(), served = 0, rests_on = List<Depth>()
  for cow, mate in mating.plan.mates {
    bull = mate else continue
    total = total.add(kinships.numerators[cow][bull])
    served += 1
    rests_on.extend([depths[mating.cows[cow].animal], depths[mating.bulls[bull].animal]])
  }

  var text = line("Cows with a bull: {served} of {mating.cows.size}")
  text += line("Kinship limit: {limit.in_full()}")
  if served > 0 {
    mean = Fraction { numerator: total, denominator: kinships.denominator }.divided_by(served)
    text += line("Mean calf inbreeding: {report.marked_figure(mean, rests_on)}")
  }

  text
}

fn bull_table(mating: Mating) -> Text {
  if mating.bulls.is_empty() { return "" }
  var rows: List<List<Text>> = [["Bull", "Cows", "Capacity"]]
  for at, bull in mating.bulls {
    rows.push([
      mating.herd.name(bull.animal),
      "{count_cows(mating.plan.mates, at)}",
      "{bull.capacity}",
    ])
  }

  unicode.format_table(rows, [:left, :right, :right])
}
