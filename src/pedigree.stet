// Who is descended from whom. An animal is known by its position in the pedigree's list.

pub type Sex = male | female

// A parent is none if it's unknown.
pub data Animal { name: Text, sex: Sex, sire: Size? = none, dam: Size? = none }

pub spec fn is_parent(animals: [Animal], parent: Int, child: Int) -> Bool {
  0 <= child < animals.size
    and ((animals[child].sire is some(sire) and sire == parent)
      or (animals[child].dam is some(dam) and dam == parent))
}

// Whether each animal in `line` is a child of the next.
pub spec fn is_line_of_descent(animals: [Animal], line: [Size]) -> Bool {
  every i in 1..line.size { is_parent(animals, line[i], line[i - 1]) }
}

// Whether `line` leads from an animal, through its ancestors, back to itself.
pub spec fn is_loop(animals: [Animal], line: [Size]) -> Bool {
  line.size >= 2 and line[0] == line[line.size - 1] and is_line_of_descent(animals, line)
}

// A line of descent that begins and ends with the same animal.
pub data Loop { line: List<Size> }

// A founder's generation is 1, and any other animal's is above both of its parents'.
pub type Pedigree { pub readonly animals: List<Animal>, pub readonly generations: List<Size> }
  claim @generations.size == @animals.size
  claim every generation in @generations { generation >= 1 }
  claim every child in 0..@animals.size { follows_parents(@animals, @generations, child) }

spec fn follows_parents(animals: [Animal], generations: [Size], child: Int) -> Bool {
  is_placed_before(generations, animals[child].sire, generations[child])
    and is_placed_before(generations, animals[child].dam, generations[child])
}

spec fn is_placed_before(generations: [Size], parent: Size?, generation: Int) -> Bool {
  if parent is some(known) {
    known < generations.size and 0 < generations[known] < generation
  }
}

pub fn Pedigree.new(take animals: List<Animal>) -> Pedigree {
  claim if succeeds { result.animals == old animals }

  // The loop that's shown is really in the records, so a sound pedigree is never refused.
  claim if fails Loop(found) { is_loop(old animals, found.line) }

  generations = number_generations(animals)
  Pedigree { animals, generations }
}

// Climbs from each animal to its ancestors, and numbers each once its parents have their numbers.
// It keeps its own stack, since the records decide how deep it goes.
fn number_generations(animals: [Animal]) -> List<Size> {
  claim if succeeds {
    result.size == animals.size
      and (every generation in result { generation >= 1 })
      and every child in 0..animals.size { follows_parents(animals, result, child) }
  }

  claim if fails Loop(found) { is_loop(animals, found.line) }

  var generations = List.filled(animals.size, Size(0))  // 0 stands for "not numbered yet".
  for start in 0..animals.size {
    var line: List<Size> = [start]
    while generations[start] == 0 {
      invariant is_numbered_so_far(animals, generations)
      invariant is_line_of_descent(animals, line)

      child = line[line.size - 1]
      Animal { sire, dam, .. } = animals[child]
      waiting_for = unnumbered(generations, sire) else unnumbered(generations, dam)
      if waiting_for is some(parent) {
        if line.find(parent) is some(first) { fail Loop { line: line[first..] + [parent] } }
        line.push(parent)
      } else {
        generations[child] = 1 + max(number_of(generations, sire), number_of(generations, dam))
        _ = line.pop()
      }
    }
  }

  generations
}

spec fn is_numbered_so_far(animals: [Animal], generations: [Size]) -> Bool {
  generations.size == animals.size and every child in 0..animals.size {
    if generations[child] > 0 { follows_parents(animals, generations, child) }
  }
}

fn unnumbered(generations: [Size], parent: Size?) -> Size? {
  if parent is some(known) and generations[known] == 0 { known } else { none }
}

fn number_of(numbers: [Size], parent: Size?) -> Size {
  if parent is some(known) { numbers[known] } else { 0 }
}

// **Nobody is their own ancestor** in a Pedigree, since the generation falls at each step of a
// line.
pub proof fn has_no_loop(pedigree: Pedigree, line: [Size]) {
  claim not is_loop(pedigree.animals, line)
}
