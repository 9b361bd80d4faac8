fn herd() -> Herd {
  Herd.read("id,sex,sire,dam\nLuna,F,Viejo,Mora\nToro,M,,\nSol,F,,\n")
}

fn refusal(rows: Str) -> Text {
  _ = read_bulls(herd(), "id,capacity\n{rows}") catch Mistake(e) { return "{e.line}: {e.message}" }
  "accepted"
}

test "bulls keep the breeder's order, and may be known only as sires" {
  expect read_bulls(herd(), "id,capacity\nviejo,0\nToro,25\n")
    == [Bull { animal: 3, capacity: 0 }, Bull { animal: 1, capacity: 25 }]
}

test "a bull has to be a male in the pedigree, listed once" {
  expect refusal("Pampa,1\n") == "2: Pampa isn't in the pedigree"
  expect refusal(",1\n") == "2: the id is blank"
  expect refusal("Luna,1\n") == "2: Luna isn't a male"
  expect refusal("Toro,1\nTORO,1\n") == "3: TORO is listed twice"
}

test "a capacity is a whole number" {
  capacity = each("", "-1", "2.5", "many", "99999999999999999999")
  expect refusal("Toro,{capacity}\n") == "2: the capacity of Toro has to be a whole number of cows"
}

test "the cows are those listed, or else every female that has a row" {
  expect read_cows(herd(), [], "id\nSol\nMora\n").cows == [Cow { animal: 2 }, Cow { animal: 4 }]
  expect read_cows(herd(), [], "id\nToro\n") fails Mistake {
    line: 2,
    message: "Toro isn't a female",
  }

  expect read_cows(herd(), [], "id\nSol\nLuna\nsol\n") fails Mistake {
    line: 4,
    message: "sol is listed twice",
  }

  expect every_cow(herd()) == [Cow { animal: 0 }, Cow { animal: 2 }]
}

// Viejo is a male in the pedigree, but isn't listed.
const only_toro: List<Bull> = [Bull { animal: 1, capacity: 1 }]

test "a chosen bull is matched like any id, and may be known only as a sire" {
  bulls = read_bulls(herd(), "id,capacity\nViejo,1\nToro,1\n")
  expect read_cows(herd(), bulls, "id,bull\nSol, TORO \n\nLuna,viejo\nMora,\n").cows == [
    Cow { animal: 2, choice: Choice { bull: 1, line: 2 } },
    Cow { animal: 0, choice: Choice { bull: 0, line: 4 } },
    Cow { animal: 4 },
  ]
}

test "a chosen bull has to be in the list of bulls" {
  name = each("Viejo", "Luna", "Tor0", "NN-12", "*")
  expect read_cows(herd(), only_toro, "id,bull\nLuna,Toro\nSol,{name}\n") fails Mistake {
    line: 3,
    message: "{name} isn't in the list of bulls",
  }
}

test "a mistake in a cow comes before one in her bull" {
  expect read_cows(herd(), only_toro, "id,bull\n,Viejo\n") fails Mistake {
    line: 2,
    message: "the id is blank",
  }
}
