import ./herd { Herd }
import ./models { model_depth, namings }
import ./samples { everyone, grouped_pedigree }

// The cow's sire has two complete generations, but her dam has only one.
const lopsided = """
  id,sex,sire,dam
  Cow,F,Sire,Dam
  Sire,M,Grandsire,Granddam
  Grandsire,M,A,B
  Granddam,F,C,D
  Dam,F,Grandsire,E
  Foundling,F,Sire,
  """

test "the shortest branch decides the depth" {
  found = depths(Herd.read(lopsided).pedigree, 2)[..6].map(d => (d.generations, d.is_shallow))
  expect found == [(2, false), (2, false), (1, true), (1, true), (1, true), (0, true)]
}

test "nothing is shallow if no generations are needed" {
  expect depths(Herd.read(lopsided).pedigree, 0).all(found => not found.is_shallow)
}

test "an animal's depth is its least in any way of naming the sires" (seed: u32) {
  pedigree = grouped_pedigree(seed)
  ways = namings(pedigree.animals, pedigree.groups)
  found = depths(pedigree, 2)
  for animal in everyone(pedigree) {
    expect ways.map(way => model_depth(way, animal)).min() == found[animal].generations
    expect found[animal].is_shallow == ways.any(way => model_depth(way, animal) < 2)
  }
}
