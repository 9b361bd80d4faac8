// What the reports should say of a drawn pedigree, worked out from the models alone.
import ./pedigree { Animal }
import ./samples { certain, lines_up, model_depth, model_kinship, model_share }

pub type Cells = List<Text>

// A report's sections, each with its lines cut into cells.
pub fn sections_of(report: Str) -> List<List<Cells>> {
  report.split_text("\n\n").map(section => section.lines().map(line => {
    line.split_text("  ").map(cell => Text(cell.trim())).filter(cell => not cell.is_empty())
  }))
}

// The percentage and the exact figure, for `units` shared among `count` calves.
pub fn figure_cells(units: Int, count: Int = 1) -> Cells {
  whole = certain * count
  thousandths = (units * 100_000 + whole / 2) / whole
  common = units.gcd(whole)
  [
    "{thousandths / 1000}.{(thousandths % 1000).zero_pad(3)}%",
    if common == whole { "{units / whole}" } else { "{units / common}/{whole / common}" },
  ]
}

pub fn in_full(units: Int, count: Int = 1) -> Text {
  cells = figure_cells(units, count)
  "{cells[0]} ({cells[1]})"
}

// A pedigree, and the options --generations and --close.
pub data Setting { animals: List<Animal>, needed: Int, close: Int }

pub fn Setting.options(self) -> Text { "--generations {@needed} --close {@close}/{certain}" }

pub fn Setting.name(self, animal: Size) -> Text { @animals[animal].name }

pub fn Setting.kinship(self, one: Size?, other: Size?) -> Int {
  model_kinship(@animals, one, other)
}

pub fn Setting.depth_cell(self, animal: Size) -> Text {
  depth = model_depth(@animals, animal)
  if depth < @needed { "{depth} shallow" } else { "{depth}" }
}

// What follows a figure that rests on these animals' pedigrees.
pub fn Setting.mark(self, animals: [Size]) -> Text {
  if animals.any(animal => model_depth(@animals, animal) < @needed) { " shallow" } else { "" }
}

// The last section, if a report shows these animals.
pub fn Setting.warning(self, shown: [Size]) -> List<List<Cells>> {
  if shown.all(animal => model_depth(@animals, animal) >= @needed) { return [] }
  needed = if @needed == 1 { "1 complete generation" } else { "{@needed} complete generations" }
  [[["shallow: fewer than {needed} on record, so the true figure may be higher."]]]
}

// The ancestors that have a share, in the pedigree's order.
pub fn Setting.behind(self, one: Size, other: Size) -> List<Size> {
  List
    .filled_by(@animals.size, i => Size(i))
    .filter(ancestor => model_share(@animals, one, other, ancestor) > 0)
}

// A row has no last cell if there's nobody to name.
pub fn Setting.ancestors_cell(self, sire: Size, dam: Size) -> Cells {
  nearest = @behind(sire, dam)
    .sorted_by(ancestor => @behind_calf(sire, ancestor) + @behind_calf(dam, ancestor))
    .map(
      ancestor => "{@name(ancestor)} {@behind_calf(sire, ancestor)}x{@behind_calf(dam, ancestor)}"
    )
  match nearest.size {
    0 => []
    1..=3 => [nearest.join(", ")]
    else => ["{nearest[..3].join(", ")} and {nearest.size - 3} more"]
  }
}

fn Setting.behind_calf(self, parent: Size, ancestor: Size) -> Int {
  1 + (lines_up(@animals, parent, ancestor).map(line => line.size).min() else panic("it's shared"))
}
