import ./herd { Herd }
import ./samples { lines_up, model_kinship, model_share, tangled_pedigree }

const family = """
  id,sex,sire,dam
  Viejo,M,Abuelo,
  Tia,F,Abuelo,
  Toro,M,Viejo,
  Luna,F,Viejo,
  Sol,F,Viejo,Tia
  """

fn named(one: Str, other: Str) -> List<Text> {
  herd = Herd.read(family)
  [some(first), some(second)] = [herd.find(one), herd.find(other)] else panic("they have rows")
  nearest_shared(herd.pedigree, first, second)
    .map(link => "{herd.name(link.ancestor)} {link.from_one} {link.from_other}")
}

test "half siblings are related by their sire, and not by his" {
  expect named("Toro", "Luna") == ["Viejo 1 1"]
}

test "his sire is named too if another line leads there" {
  expect named("Toro", "Sol") == ["Viejo 1 1", "Abuelo 2 2"]
}

test "a sire is what relates him to his daughter" { expect named("Viejo", "Luna") == ["Viejo 0 1"] }

test "related animals have an ancestor named, and each has a share" (seed: u32, a: u8, b: u8) {
  pedigree = tangled_pedigree(seed)
  animals = pedigree.animals
  one = Int(a) % animals.size
  other = Int(b) % animals.size
  links = nearest_shared(pedigree, one, other)
  expect links.is_empty() == (model_kinship(animals, one, other) == 0)
  expect links.map(link => link.from_one + link.from_other).is_sorted()
  for link in links {
    expect model_share(animals, one, other, link.ancestor) > 0
    expect lines_up(animals, one, link.ancestor).map(line => line.size).min() == link.from_one
    expect lines_up(animals, other, link.ancestor).map(line => line.size).min() == link.from_other
  }
}
