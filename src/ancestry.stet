// Names the ancestors behind a relationship. The lists use this for every close pair, since working
// out each ancestor's share can take a second for one pair in a closed herd.
import ./lineage
import ./pedigree { Pedigree }

// An ancestor, and how many generations back it is from each animal. An animal is 0 from itself.
pub data Link { ancestor: Size, from_one: Size, from_other: Size }

// Every ancestor that has a share in the two animals' kinship, in any way of naming the sires,
// with the nearest first. `one` may be a group, which stands for any of its bulls.
pub fn nearest_shared(pedigree: Pedigree, one: Size, other: Size) -> List<Link> {
  from_one = climb(pedigree, one)
  from_other = climb(pedigree, other)
  links = meeting_points(pedigree, one, other).map(ancestor => Link {
    ancestor,
    from_one: from_one.get(ancestor) else panic("a line from each animal leads there"),
    from_other: from_other.get(ancestor) else panic("a line from each animal leads there"),
  })

  links.sorted_by(link => (link.from_one + link.from_other, link.ancestor))
}

// The ancestors where a line of descent from one entry first meets a line from the other.
//
// An ancestor's *gate* is the youngest entry that all of those lines pass through on their way to
// it, as half siblings' lines pass through their sire on the way to his parents. By Menger's
// theorem, two lines can reach an ancestor without touching exactly when it's its own gate. That's
// so when it's reached from two different gates. Lines don't touch in a group, so if one is reached
// from two gates, then so is each of its bulls.
fn meeting_points(pedigree: Pedigree, one: Size, other: Size) -> List<Size> {
  if one == other { return [one] }

  var gates = Map.of_pairs([(one, one), (other, other)]), found = Set<Size>()
  for entry in lineage.youngest_first(pedigree, [one, other]) {
    gate = gates.get(entry) else panic("a child comes before its parents")
    is_shared_group = pedigree.is_group(entry) and found.has(entry)
    for parent in pedigree.parents[entry] {
      if gates.get_or_insert(parent, gate) != gate or is_shared_group {
        gates[parent] = parent
        found.add(parent)
      }
    }
  }

  found.keys().filter(entry => not pedigree.is_group(entry))
}

// The fewest generations from an entry to each ancestor. From a group to its bulls is no step.
fn climb(pedigree: Pedigree, start: Size) -> Map<Size, Size> {
  var steps = Map<Size, Size>(), waiting = Deque<(Size, Size)>()
  waiting.push_back((start, 0))
  while waiting.pop_front() is some((entry, distance)) {
    if steps.has(entry) { continue }
    steps[entry] = distance
    for parent in pedigree.parents[entry] {
      if pedigree.is_group(entry) {
        waiting.push_front((parent, distance))
      } else {
        waiting.push_back((parent, distance + 1))
      }
    }
  }

  steps
}
