// What the inbreeding and kinship commands print, and the parts that a plan's report shares.
import printf
import unicode
import ./ancestry
import ./depth { Depth, are_depths }
import ./fraction { Fraction }
import ./herd { Herd }
import ./kinship { inbreeding_of, relationship }
import ./pedigree { Animal, Pedigree }
import ./textbook
import ./worst { worst_table }

// The breeder's choice of what to point out.
pub data Standards { close: Fraction, generations: Size }

// The columns of the groups' and the cows' files that have something in them, but weren't read.
pub data IgnoredColumns { of_groups: List<Text>, of_cows: List<Text> = [] }

// How many ancestors a row of a list names.
const max_named = 3

// Whether two cells give the animals' kinship, as a percentage and exactly.
pub spec fn shows_kinship(percent: [u8], exactly: [u8], herd: Herd, one: Int, other: Int) -> Bool {
  any figure: Fraction {
    textbook.is_kinship(figure, herd.pedigree, one, other)
      and figure.is_rounded_as(percent)
      and figure.is_written_as(exactly)
  }
}

// Whether a cell gives the animal's depth, with the mark exactly if an ancestor is missing from the
// generations that are needed.
pub spec fn shows_depth(cell: [u8], herd: Herd, animal: Int, needed: Size) -> Bool {
  any generations: Size {
    depth.has_depth(herd.pedigree, animal, generations)
      and if depth.is_complete(herd.pedigree, animal, needed) {
        cell == decimal(generations)
      } else {
        cell == decimal(generations) + " shallow"
      }
  }
}

pub spec fn shows_name(cell: [u8], herd: Herd, animal: Int) -> Bool {
  0 <= animal < herd.pedigree.animals.size and cell == herd.pedigree.animals[animal].name
}

pub fn inbreeding(herd: Herd, standards: Standards, ignored: IgnoredColumns) -> Text {
  depths = depth.depths(herd.pedigree, standards.generations)
  headings: List<Text> = ["Animal", "Inbreeding", "Exactly", "Depth", "Close through"]
  sections([
    unicode.format_table([headings] + inbreeding_rows(herd, depths, standards), [:left, :right]),
    shallow_warning(depths[..herd.row_count], standards),
    foot(herd, ignored),
  ])
}

fn inbreeding_rows(herd: Herd, depths: [Depth], standards: Standards) -> List<List<Text>> {
  proved require are_depths(depths, herd.pedigree, standards.generations)

  // Each animal has a row, with its own inbreeding and its own mark.
  claim result.size == herd.row_count
  claim every animal, row in result { shows_animal(row, herd, animal, standards.generations) }

  figures = inbreeding_of(herd.pedigree, List.filled_by(herd.row_count, i => Size(i)))
  var rows = List<List<Text>>()
  for animal, figure in figures {
    invariant rows.size == animal

    Animal { name, sire, dam, .. } = herd.pedigree.animals[animal]
    var through = ""
    if sire is some(father) and dam is some(mother) and standards.is_close(figure) {
      through = ancestors_cell(herd, father, mother)
    }

    rows.push([name, figure.percent(), figure.exact(), depth_cell(depths[animal]), through])
  }

  rows
}

spec fn shows_animal(row: [Text], herd: Herd, animal: Int, needed: Size) -> Bool {
  sire = textbook.sire(herd.pedigree, animal)
  dam = textbook.dam(herd.pedigree, animal)
  row.size == 5
    and shows_name(row[0], herd, animal)
    and shows_kinship(row[1], row[2], herd, sire, dam)
    and shows_depth(row[3], herd, animal, needed)
}

pub fn kinship(
  herd: Herd,
  one: Size,
  other: Size,
  standards: Standards,
  ignored: IgnoredColumns,
) -> Text {
  found = relationship(herd.pedigree, one, other)
  depths = depth.depths(herd.pedigree, standards.generations)

  var shares: List<List<Text>> = [["Shared ancestor", "Share", "Exactly"]]
  for share in found.shares {
    shares.push([herd.name(share.ancestor), share.kinship.percent(), share.kinship.exact()])
  }

  headings: List<Text> = ["Animal", "Depth"]
  sections([
    headline(herd, one, other, found.kinship, depths) + worst_line(herd, one, other, depths),
    if found.shares.is_empty() {
      line("They have no shared ancestor on record.")
    } else {
      unicode.format_table(shares, [:left, :right])
    },
    unicode.format_table([headings] + depth_rows(herd, [one, other], depths, standards), []),
    shallow_warning([depths[one], depths[other]], standards),
    foot(herd, ignored),
  ])
}

fn headline(herd: Herd, one: Size, other: Size, figure: Fraction, depths: [Depth]) -> Text {
  proved require textbook.is_kinship(figure, herd.pedigree, one, other)

  shown = marked_figure(figure, [depths[one], depths[other]])
  line("Kinship of {herd.name(one)} and {herd.name(other)}: {shown}")
}

fn worst_line(herd: Herd, one: Size, other: Size, depths: [Depth]) -> Text {
  if not herd.has_groups_file { return "" }
  figure = worst_table(herd.pedigree, [one], [other]).at(0, 0)
  line("At worst: {marked_figure(figure, [depths[one], depths[other]])}")
}

fn depth_rows(
  herd: Herd,
  animals: [Size],
  depths: [Depth],
  standards: Standards,
) -> List<List<Text>> {
  proved require are_depths(depths, herd.pedigree, standards.generations)
  claim result.size == animals.size
  claim every at, row in result {
    row.size == 2
      and shows_name(row[0], herd, animals[at])
      and shows_depth(row[1], herd, animals[at], standards.generations)
  }

  var rows = List<List<Text>>()
  for animal in animals { rows.push([herd.name(animal), depth_cell(depths[animal])]) }
  rows
}

pub fn Standards.is_close(self, figure: Fraction) -> Bool { @close.is_at_most(figure) }

// Breeders write "Viejo 2x3" for an ancestor that's two generations behind a calf on its sire's
// side, and three on its dam's.
pub fn ancestors_cell(herd: Herd, sire: Size, dam: Size) -> Text {
  links = ancestry.nearest_shared(herd.pedigree, sire, dam)
  named = links.first_items(max_named)
    .map(link => "{herd.name(link.ancestor)} {link.from_one + 1}x{link.from_other + 1}")
    .join(", ")
  if links.size > max_named { "{named} and {links.size - max_named} more" } else { named }
}

pub fn depth_cell(found: Depth) -> Text {
  if found.is_shallow { "{found.generations} shallow" } else { "{found.generations}" }
}

// A figure that has no depth beside it, so it's marked itself if any that it rests on is shallow.
pub fn marked_figure(figure: Fraction, rests_on: [Depth]) -> Text {
  figure.in_full() + if rests_on.any(found => found.is_shallow) { " shallow" } else { "" }
}

pub fn shallow_warning(shown: [Depth], standards: Standards) -> Text {
  claim result.is_empty() == not shown.any(found => found.is_shallow)

  if not shown.any(found => found.is_shallow) { return "" }
  needed = standards.generations.with_noun("complete generation", "complete generations")
  line("shallow: fewer than {needed} on record, so the true figure may be higher.")
}

// How every report ends. A slip in a file could hide a relationship, so the breeder gets to see
// whatever may be one.
pub fn foot(herd: Herd, ignored: IgnoredColumns) -> Text {
  Pedigree { animals, groups, .. } = herd.pedigree
  founders = animals[herd.row_count..].map(animal => copy animal.name)
  childless = herd.pedigree.childless_groups().map(group => copy groups[group].name)
  sections([
    listing("These parents have no row, and are taken as founders", founders),
    listing("These groups are no calf's sire", childless),
    listing("These columns of the groups' file were ignored", ignored.of_groups),
    listing("These columns of the cows' file were ignored", ignored.of_cows),
    if herd.has_groups_file { line("Figures are averages over the possible sires.") } else { "" },
  ])
}

fn listing(title: Str, names: [Text]) -> Text {
  if names.is_empty() { "" } else { line("{title}: {names.join(", ")}") }
}

pub fn sections(parts: [Text]) -> Text { parts.filter(part => not part.is_empty()).join("\n") }

// Names come from files, so they mustn't be able to control the terminal.
pub fn line(text: Str) -> Text { printf.replace_control_chars(text) + "\n" }
