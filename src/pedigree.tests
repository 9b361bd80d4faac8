fn animal(sire: Size? = none, dam: Size? = none) -> Animal {
  Animal { name: "", sex: :female, sire, dam }
}

test "parents may be listed after their calves" {
  expect Pedigree([animal(1, 2), animal(), animal(1)]).generations == [3, 1, 2]
}

test "a pedigree may be empty" { expect Pedigree([]).generations.is_empty() }

test "an animal that's its own parent is a loop" {
  expect Pedigree([animal(dam: 0)]) fails Loop { line: [0, 0] }
}

test "a loop leaves out the animals that only descend from it" {
  animals = [animal(1), animal(4, 2), animal(3), animal(4, 1), animal()]
  expect Pedigree(animals) fails Loop { line: [1, 2, 3, 1] }
}

test "a very long line doesn't overflow the stack" {
  animals = List.filled_by(20_000, i => animal(dam: if i < 19_999 { i + 1 } else { none }))
  expect Pedigree(animals).generations[0] == 20_000
}

test "a group comes after all of its bulls, and before its calves" {
  animals = [animal(4), animal(), animal(1), animal()]
  expect Pedigree(animals, [Group { name: "", bulls: [1, 2, 3] }]).generations == [4, 1, 2, 1, 3]
}

test "a loop may go through any one of a group's bulls" {
  animals = [animal(3), animal(), animal(1, 0)]
  expect Pedigree(animals, [Group { name: "", bulls: [1, 2] }]) fails Loop { line: [0, 3, 2, 0] }
}
