import ./herd { Herd }
import ./models { lines_up, model_kinship, model_share, namings }
import ./samples { everyone, grouped_pedigree, tangled_pedigree }

const family = """
  id,sex,sire,dam
  Viejo,M,Abuelo,
  Tia,F,Abuelo,
  Toro,M,Viejo,
  Luna,F,Viejo,
  Sol,F,Viejo,Tia
  Pampa,M,Toro,Luna
  Alba,F,Toro,Luna
  """

fn named(one: Str, other: Str) -> List<Text> {
  herd = Herd.read(family)
  [some(first), some(second)] = [herd.find(one), herd.find(other)] else panic("they have rows")
  nearest_shared(herd.pedigree, first, second)
    .map(link => "{herd.name(link.ancestor)} {link.from_one} {link.from_other}")
}

test "half siblings are related by their sire, and not by his" {
  expect named("Toro", "Luna") == ["Viejo 1 1"]
}

test "his sire is named too if another line leads there" {
  expect named("Toro", "Sol") == ["Viejo 1 1", "Abuelo 2 2"]
}

test "a sire is what relates him to his daughter" { expect named("Viejo", "Luna") == ["Viejo 0 1"] }

// One line reaches Viejo through Toro, and the other through Luna.
test "full siblings are also related by the sire that their parents share" {
  expect named("Pampa", "Alba") == ["Toro 1 1", "Luna 1 1", "Viejo 2 2"]
}

test "the ancestors named are exactly those with a share, and their shares add up" (seed: u32) {
  pedigree = tangled_pedigree(seed)
  animals = pedigree.animals
  for one in everyone(pedigree) {
    for other in everyone(pedigree) {
      links = nearest_shared(pedigree, one, other)
      kinship = model_kinship(animals, one, other)
      expect links.is_empty() == (kinship == 0)
      expect links.map(link => link.ancestor).sorted()
        == everyone(pedigree).filter(ancestor => model_share(animals, one, other, ancestor) > 0)
      expect links.sum(link => model_share(animals, one, other, link.ancestor)) == kinship
      expect links.map(link => link.from_one + link.from_other).is_sorted()
      for link in links {
        expect lines_up(animals, one, link.ancestor).map(line => line.size).min() == link.from_one
        expect lines_up(animals, other, link.ancestor).map(line => line.size).min()
          == link.from_other
      }
    }
  }
}

test "an ancestor is named if it has a share in any naming, with its shortest lines" (seed: u32) {
  pedigree = grouped_pedigree(seed)
  ways = namings(pedigree.animals, pedigree.groups)
  other = Int(seed) % pedigree.animals.size
  for one in everyone(pedigree) {
    links = nearest_shared(pedigree, one, other)
    expect links.map(link => link.ancestor).sorted() == everyone(pedigree)
      .filter(ancestor => ways.any(way => model_share(way, one, other, ancestor) > 0))
    for link in links {
      for (from, steps) in [(one, link.from_one), (other, link.from_other)] {
        expect ways.flat_map(way => lines_up(way, from, link.ancestor)).map(line => line.size).min()
          == steps
      }
    }
  }
}
