// Who is descended from whom. An *entry* is an animal or a group, and is known by its position. The
// animals come first, and the groups are numbered on from them.
import big { Nat }

pub type Sex = male | female

// A parent is none if it's unknown. A sire may be a group.
pub data Animal { name: Text, sex: Sex, sire: Size? = none, dam: Size? = none }

// Bulls that ran together. Each is as likely as the others to be the sire of any one of its calves.
pub data Group { name: Text, bulls: List<Size> } where not bulls.is_empty()

// A line of descent goes from a calf to its group, and on to any of the bulls. So those are the
// group's parents here.
pub spec fn parents_of(animals: [Animal], groups: [Group], entry: Int) -> [Size] {
  if 0 <= entry < animals.size {
    return known(animals[entry].sire) + known(animals[entry].dam)
  }

  if 0 <= entry - animals.size < groups.size { groups[entry - animals.size].bulls } else { [] }
}

spec fn known(parent: Size?) -> [Size] {
  if parent is some(entry) { [entry] } else { [] }
}

// Whether each entry in `line` is a child of the next.
pub spec fn is_line_of_descent(animals: [Animal], groups: [Group], line: [Size]) -> Bool {
  every i in 1..line.size { parents_of(animals, groups, line[i - 1]).has(line[i]) }
}

// Whether `line` leads from an entry, through its ancestors, back to itself.
pub spec fn is_loop(animals: [Animal], groups: [Group], line: [Size]) -> Bool {
  line.size >= 2 and line[0] == line[line.size - 1] and is_line_of_descent(animals, groups, line)
}

// A line of descent that begins and ends with the same entry.
pub data Loop { line: List<Size> }

// Each entry has its known parents and its generation. A founder's generation is 1, and any other
// entry's is above all of its parents'. `base` is a multiple of 2 and of each group's size, so
// every kinship is a whole number over some power of it.
pub type Pedigree {
  pub readonly animals: List<Animal>,
  pub readonly groups: List<Group>,
  pub readonly parents: List<List<Size>>,
  pub readonly generations: List<Size>,
  pub readonly base: Nat,
}
  claim is_base(@base.value(), @groups)
  claim are_parents(@animals, @groups, @parents)
  claim @generations.size == @parents.size
  claim every generation in @generations { generation >= 1 }
  claim every child in 0..@parents.size { follows_parents(@parents, @generations, child) }

spec fn is_base(base: Int, groups: [Group]) -> Bool {
  base > 0 and base % 2 == 0 and every group in groups { base % group.bulls.size == 0 }
}

spec fn are_parents(animals: [Animal], groups: [Group], parents: [List<Size>]) -> Bool {
  parents.size == animals.size + groups.size
    and every entry in 0..parents.size { parents[entry] == parents_of(animals, groups, entry) }
}

spec fn follows_parents(parents: [List<Size>], generations: [Size], child: Int) -> Bool {
  every parent in parents[child] {
    parent < generations.size and 0 < generations[parent] < generations[child]
  }
}

pub fn Pedigree.new(take animals: List<Animal>, take groups: List<Group> = []) -> Pedigree {
  claim if succeeds {
    result.animals == old animals and result.groups == old groups
  }

  // The loop that's shown is really in the records, so a sound pedigree is never refused.
  claim if fails Loop(found) { is_loop(old animals, old groups, found.line) }

  parents = animals.map(animal => known_parents(animal)) + groups.map(group => copy group.bulls)
  generations = number_generations(parents)
  base = base_for(groups)
  Pedigree { animals, groups, parents, generations, base }
}

pub fn Pedigree.is_group(self, entry: Size) -> Bool { entry >= @animals.size }

// The groups that are no animal's sire, in order, as positions in `groups`.
pub fn Pedigree.childless_groups(self) -> List<Size> {
  claim every group in 0..@groups.size {
    result.has(group)
      == not any calf in @animals { calf.sire is some(sire) and sire == @animals.size + group }
  }

  sires = Set.of(@animals.filter_map(calf => calf.sire))
  List.filled_by(@groups.size, i => Size(i)).filter(group => not sires.has(@animals.size + group))
}

fn known_parents(animal: Animal) -> List<Size> {
  claim result == known(animal.sire) + known(animal.dam)

  match (animal.sire, animal.dam) {
    (some(sire), some(dam)) => [sire, dam]
    (some(only), none) | (none, some(only)) => [only]
    (none, none) => []
  }
}

// The least one, which keeps the figures short.
fn base_for(groups: [Group]) -> Nat {
  claim is_base(result.value(), groups)

  var base = Nat.from_u64(2)
  for group in groups {
    step = copy base
    while not divides(group.bulls.size, base) { base = base.add(step) }
  }

  base
}

fn divides(size: Size, number: Nat) -> Bool {
  claim result == (size > 0 and number.value() % size == 0)

  number.div_rem(Nat.from_u64(u64(size))) is some(division) and division.remainder.is_zero()
}

// Climbs from each entry to its ancestors, and numbers each once its parents have their numbers.
// It keeps its own stack, since the records decide how deep it goes.
fn number_generations(parents: [List<Size>]) -> List<Size> {
  claim if succeeds {
    result.size == parents.size
      and (every generation in result { generation >= 1 })
      and every child in 0..parents.size { follows_parents(parents, result, child) }
  }

  claim if fails Loop(Loop { line }) {
    line.size >= 2 and line[0] == line[line.size - 1] and climbs(parents, line)
  }

  var generations = List.filled(parents.size, Size(0))  // 0 stands for "not numbered yet".
  for start in 0..parents.size {
    var line: List<Size> = [start]
    while generations[start] == 0 {
      invariant is_numbered_so_far(parents, generations)
      invariant climbs(parents, line)

      child = line[line.size - 1]
      if parents[child].first_where(parent => generations[parent] == 0) is some(parent) {
        if line.find(parent) is some(first) { fail Loop { line: line[first..] + [parent] } }
        line.push(parent)
      } else {
        generations[child] = 1 + (parents[child].map(parent => generations[parent]).max() else 0)
        _ = line.pop()
      }
    }
  }

  generations
}

spec fn climbs(parents: [List<Size>], line: [Size]) -> Bool {
  every i in 1..line.size {
    line[i - 1] < parents.size and parents[line[i - 1]].has(line[i])
  }
}

spec fn is_numbered_so_far(parents: [List<Size>], generations: [Size]) -> Bool {
  generations.size == parents.size and every child in 0..parents.size {
    if generations[child] > 0 { follows_parents(parents, generations, child) }
  }
}

// **Nobody is their own ancestor** in a Pedigree, whichever bulls are the sires, since the
// generation falls at each step of a line.
pub proof fn has_no_loop(pedigree: Pedigree, line: [Size]) {
  claim not is_loop(pedigree.animals, pedigree.groups, line)
}
