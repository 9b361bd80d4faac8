// What the inbreeding and kinship commands print, and the parts that a plan's report shares.
import printf
import unicode
import ./ancestry
import ./depth { Depth }
import ./fraction { Fraction }
import ./herd { Herd }
import ./kinship { inbreeding_of, relationship }
import ./pedigree { Animal }

// The breeder's choice of what to point out.
pub data Standards { close: Fraction, generations: Size }

// How many ancestors a row of a list names.
const max_named = 3

pub fn inbreeding(herd: Herd, standards: Standards) -> Text {
  animals = List.filled_by(herd.row_count, i => Size(i))
  figures = inbreeding_of(herd.pedigree, animals)
  depths = depth.depths(herd.pedigree, standards.generations)

  var rows: List<List<Text>> = [["Animal", "Inbreeding", "Exactly", "Depth", "Close through"]]
  for animal, figure in figures {
    Animal { name, sire, dam, .. } = herd.pedigree.animals[animal]
    var through = ""
    if sire is some(father) and dam is some(mother) and standards.is_close(figure) {
      through = ancestors_cell(herd, father, mother)
    }

    rows.push([name, figure.percent(), figure.exact(), depth_cell(depths[animal]), through])
  }

  sections([
    unicode.format_table(rows, [:left, :right]),
    shallow_warning(depths[..herd.row_count], standards),
    unrecorded_parents(herd),
  ])
}

pub fn kinship(herd: Herd, one: Size, other: Size, standards: Standards) -> Text {
  found = relationship(herd.pedigree, one, other)
  depths = depth.depths(herd.pedigree, standards.generations)

  var shares: List<List<Text>> = [["Shared ancestor", "Share", "Exactly"]]
  for share in found.shares {
    shares.push([herd.name(share.ancestor), share.kinship.percent(), share.kinship.exact()])
  }

  var animals: List<List<Text>> = [["Animal", "Depth"]]
  for animal in [one, other] {
    animals.push([herd.name(animal), depth_cell(depths[animal])])
  }

  sections([
    line("Kinship of {herd.name(one)} and {herd.name(other)}: {found.kinship.in_full()}"),
    if found.shares.is_empty() {
      line("They have no shared ancestor on record.")
    } else {
      unicode.format_table(shares, [:left, :right])
    },
    unicode.format_table(animals, []),
    shallow_warning([depths[one], depths[other]], standards),
    unrecorded_parents(herd),
  ])
}

pub fn Standards.is_close(self, figure: Fraction) -> Bool { @close.is_at_most(figure) }

// Breeders write "Viejo 2x3" for an ancestor that's two generations behind a calf on its sire's
// side, and three on its dam's.
pub fn ancestors_cell(herd: Herd, sire: Size, dam: Size) -> Text {
  links = ancestry.nearest_shared(herd.pedigree, sire, dam)
  named = links.first_items(max_named)
    .map(link => "{herd.name(link.ancestor)} {link.from_one + 1}x{link.from_other + 1}")
    .join(", ")
  if links.size > max_named { "{named} and {links.size - max_named} more" } else { named }
}

pub fn depth_cell(found: Depth) -> Text {
  if found.is_shallow { "{found.generations} shallow" } else { "{found.generations}" }
}

pub fn shallow_warning(shown: [Depth], standards: Standards) -> Text {
  if not shown.any(found => found.is_shallow) { return "" }
  needed = standards.generations.with_noun("complete generation", "complete generations")
  line("shallow: fewer than {needed} on record, so the true figure may be higher.")
}

// A misspelled parent would hide a relationship, so the breeder gets to see these names.
pub fn unrecorded_parents(herd: Herd) -> Text {
  names = herd.pedigree.animals[herd.row_count..].map(animal => copy animal.name)
  if names.is_empty() { return "" }
  line("These parents have no row, and are taken as founders: {names.join(", ")}")
}

pub fn sections(parts: [Text]) -> Text { parts.filter(part => not part.is_empty()).join("\n") }

// Names come from files, so they mustn't be able to control the terminal.
pub fn line(text: Str) -> Text { printf.replace_control_chars(text) + "\n" }
