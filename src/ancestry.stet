// Names the nearest ancestors that two animals share. The lists use this for every close pair,
// since working out each ancestor's share can take a second for one pair in a closed herd.
import ./pedigree { Pedigree }

// An ancestor, and how many generations back it is from each animal. An animal is 0 from itself.
pub data Link { ancestor: Size, from_one: Size, from_other: Size }

// The nearest come first. An ancestor is left out if both animals descend from it only through
// other shared ancestors, as half siblings do from their sire's parents.
pub fn nearest_shared(pedigree: Pedigree, one: Size, other: Size) -> List<Link> {
  from_one = climb(pedigree, one, _ => false)
  from_other = climb(pedigree, other, _ => false)
  direct_from_one = climb(pedigree, one, ancestor => from_other.has(ancestor))
  direct_from_other = climb(pedigree, other, ancestor => from_one.has(ancestor))

  var links = List<Link>()
  for ancestor, steps in from_one {
    other_steps = from_other.get(ancestor) else continue
    if direct_from_one.has(ancestor) or direct_from_other.has(ancestor) {
      links.push(Link { ancestor, from_one: steps, from_other: other_steps })
    }
  }

  links.sorted_by(link => (link.from_one + link.from_other, link.ancestor))
}

// The fewest generations from an animal to each ancestor, without going past any that `is_last`.
fn climb(pedigree: Pedigree, start: Size, is_last: fn(Size) -> Bool) -> Map<Size, Size> {
  var steps = Map<Size, Size>(), waiting = Deque<(Size, Size)>()
  waiting.push_back((start, 0))
  while waiting.pop_front() is some((animal, distance)) {
    if steps.has(animal) { continue }
    steps[animal] = distance
    if is_last(animal) { continue }
    if pedigree.animals[animal].sire is some(sire) { waiting.push_back((sire, distance + 1)) }
    if pedigree.animals[animal].dam is some(dam) { waiting.push_back((dam, distance + 1)) }
  }

  steps
}
