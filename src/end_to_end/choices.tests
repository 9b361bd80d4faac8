// The breeder's choice of a bull for a cow is kept, or else refused.
import random
import server/scenarios { CommandResult }
import /src/disguises { unknown_mark }
import /src/expected { figure_cells }
import /src/main { Files, printed, refused }
import ./ranches { drawn_season, expect_best_plan, norte, sample_ranch, season_files }

// Luna is Toro's daughter, and Alba his granddaughter.
const small_ranch = """
  id,sex,sire,dam
  Toro,M,,
  Indio,M,,
  Bayo,M,,
  Mora,F,,
  Negra,F,,
  Overa,F,,
  Luna,F,Toro,Mora
  Alba,F,Bayo,Luna
  Perla,F,Indio,Negra
  """

// Rayo is Luna's half brother if Toro, of the three bulls in Norte, is her sire.
const grouped_ranch = """
  id,sex,sire,dam
  Toro,M,,
  Pampa,M,,
  Indio,M,,
  Bayo,M,,
  Mora,F,,
  Negra,F,,
  Luna,F,Norte,Mora
  Rayo,M,Toro,Negra
  """

test "a cow goes to her chosen bull, though another is less related" with scenarios {
  expected = """
    Cows with a bull: 3 of 3
    Kinship limit: 12.500% (1/8)
    Mean calf inbreeding: 4.167% (1/24) shallow

    Cow   Bull   Calf inbreeding  Exactly  Cow depth  Bull depth  Close through
    Luna  Indio           0.000%  0        1          0 shallow
    Mora  Indio           0.000%  0        0 shallow  0 shallow
    Alba  Toro           12.500%  1/8      1          0 shallow   Toro 1x3

    Bull   Cows  Capacity
    Toro      1         1
    Indio     2         2

    shallow: fewer than 1 complete generation on record, so the true figure may be higher.
    """
  cows = "id,bull\nLuna,\nMora,\nAlba,Toro\n"
  files = Files { herd: small_ranch, bulls: "id,capacity\nToro,1\nIndio,2\n", cows }
  expect files.plan("--limit 1/8 --generations 1") == printed(expected)
}

test "a choice may leave another cow without a bull" with scenarios {
  expected = """
    Cows with a bull: 1 of 2
    Kinship limit: 6.250% (1/16)
    Mean calf inbreeding: 0.000% (0)

    Cow    Bull   Calf inbreeding  Exactly  Cow depth  Bull depth  Close through
    Overa  Indio           0.000%  0        0          0

    Left out  Why                 Least related  Calf inbreeding  Exactly  Cow depth  Bull depth  Close through
    Luna      her bulls are full  Indio                   0.000%  0        1          0

    Bull   Cows  Capacity
    Toro      0         1
    Indio     1         1
    """
  cows = "id,bull\nLuna,\nOvera,Indio\n"
  files = Files { herd: small_ranch, bulls: "id,capacity\nToro,1\nIndio,1\n", cows }
  expect files.plan("--limit 1/16 --generations 0")
    == CommandResult { ..printed(expected), exit_code: 3 }
}

test "a bull can be chosen when there are groups" with scenarios {
  expected = """
    Cows with a bull: 2 of 2
    Kinship limit: 12.500% (1/8)
    Mean calf inbreeding: 2.083% (1/48) shallow

    Cow   Bull  Calf inbreeding  Exactly  At worst  Cow depth  Bull depth  Close through
    Mora  Bayo           0.000%  0          0.000%  0 shallow  0 shallow
    Luna  Rayo           4.167%  1/24      12.500%  1          1           Toro 2x2

    Bull  Cows  Capacity
    Rayo     1         1
    Bayo     1         1

    shallow: fewer than 1 complete generation on record, so the true figure may be higher.

    Figures are averages over the possible sires.
    """
  cows = "id,bull\nMora,\nLuna,Rayo\n"
  files = Files { herd: grouped_ranch, groups: norte, bulls: "id,capacity\nRayo,1\nBayo,1\n", cows }
  expect files.plan("--limit 1/8 --generations 1 --groups groups.csv") == printed(expected)
}

test "the column is found by name, and a mark for unknown leaves the choice to the plan"
    with scenarios {
  expected = """
    Cows with a bull: 4 of 4
    Kinship limit: 25.000% (1/4)
    Mean calf inbreeding: 12.500% (1/8) shallow

    Cow     Bull    Calf inbreeding  Exactly  Cow depth  Bull depth  Close through
    Alba    Trueno          18.750%  3/16     2          2           Toro 2x2, Viejo 3x3, Negra 3x3
    Brisa   Trueno          15.625%  5/32     2          2           Perla 2x2, Indio 3x3
    Canela  Pampa           12.500%  1/8      1 shallow  2           Zaino 2x2
    Dalia   Pampa            3.125%  1/32     0 shallow  2           Viejo 3x3

    Bull    Cows  Capacity
    Pampa      2         2
    Trueno     2         2

    shallow: fewer than 2 complete generations on record, so the true figure may be higher.

    These columns of the cows' file were ignored: paddock
    """
  cows = "Bull;id;paddock\r\n TRUENO ;Alba;north\r\n-;Brisa;north\r\npampa;Canela;south\r\ns/d;Dalia;south\r\n"
  files = Files { herd: sample_ranch, bulls: "id,capacity\nPampa,2\nTrueno,2\n", cows }
  expect files.plan("--limit 1/4 --generations 2") == printed(expected)
}

test "a column with no name in it chooses nothing" with scenarios {
  expected = """
    Cows with a bull: 2 of 2
    Kinship limit: 6.250% (1/16)
    Mean calf inbreeding: 0.000% (0)

    Cow    Bull   Calf inbreeding  Exactly  Cow depth  Bull depth  Close through
    Luna   Indio           0.000%  0        1          0
    Overa  Toro            0.000%  0        0          0

    Bull   Cows  Capacity
    Toro      1         1
    Indio     1         1
    """
  cows = "id,bull\nLuna,?\nOvera,\n"
  files = Files { herd: small_ranch, bulls: "id,capacity\nToro,1\nIndio,1\n", cows }
  expect files.plan("--limit 1/16 --generations 0") == printed(expected)
}

test "a column bull with no name in it gives exactly the report without it" (seed: u32)
    with scenarios {
  drawn = drawn_season(seed, each(false, true))
  var rng = random.new(seed), marked = "id,bull\n"
  for cow in drawn.cows { marked.add("A{cow},{unknown_mark(edit rng)}\n") }

  plain = season_files(drawn)
  options = "--limit 1/8 {drawn.setting.options()}"
  expected = plain.plan(options)
  expect expected.exit_code is 0 | 3 and Files { ..plain, cows: marked }.plan(options) == expected
}

test "a chosen bull has to be in the bulls' file, and there's one column for him" with scenarios {
  (cows, message) = each(
    ("id,bull\nLuna,Indio\nMora,Bayo\n", "line 3: Bayo isn't in the list of bulls"),
    ("id,bull,Bull\nMora,Toro,Indio\n", "line 1: two columns are named bull"),
  )
  files = Files { herd: small_ranch, bulls: "id,capacity\nToro,2\nIndio,2\n", cows }
  expect files.plan("--limit 1/4 --generations 0") == refused("cows.csv, {message}")
}

test "a group can't be chosen" with scenarios {
  files = Files {
    herd: grouped_ranch,
    groups: norte,
    bulls: "id,capacity\nToro,2\nPampa,2\nIndio,2\n",
    cows: "id,bull\nMora,Norte\n",
  }

  expect files.plan("--limit 1/4 --generations 0 --groups groups.csv")
    == refused("cows.csv, line 2: Norte isn't in the list of bulls")
}

test "a choice that breaks the limit or a capacity is refused at its line" with scenarios {
  (rows, message) = each(
    ("Mora,\n\nluna,TORO\n", "line 4: the kinship of Luna and Toro is over the limit"),
    (
      "Mora,Toro\nLuna,\nAlba,Toro\n",
      "line 4: Toro is chosen for more cows than his capacity of 1",
    ),
    ("Mora,Bayo\n", "line 2: Bayo is chosen for more cows than his capacity of 0"),
    ("Luna,Toro\nMora,Pampa\n", "line 3: Pampa isn't in the list of bulls"),
  )
  files = Files {
    herd: small_ranch,
    bulls: "id,capacity\nToro,1\nIndio,9\nBayo,0\n",
    cows: "id,bull\n{rows}",
  }

  expect files.plan("--limit 1/8") == refused("cows.csv, {message}")
}

// Their average is 1/24.
test "a choice is held to the limit at worst" with scenarios {
  files = Files {
    herd: grouped_ranch,
    groups: norte,
    bulls: "id,capacity\nRayo,1\nBayo,1\n",
    cows: "id,bull\nLuna,Rayo\n",
  }

  expect files.plan("--limit 1/16 --groups groups.csv")
    == refused("cows.csv, line 2: the kinship of Luna and Rayo is over the limit at worst")
}

test "a choice that breaks both is refused for the limit, and else for the capacity"
    with scenarios {
  (rows, limit, message) = each(
    ("Luna,Rayo\n", "1/16", "line 3: the kinship of Luna and Rayo is over the limit at worst"),
    ("\nLuna,rayo\n", "1/8", "line 4: Rayo is chosen for more cows than his capacity of 1"),
  )
  files = Files {
    herd: grouped_ranch.replace("Bayo,M,,\n", ""),
    groups: norte,
    bulls: "id,capacity\nRayo,1\n",
    cows: "id,bull\nMora,Rayo\n{rows}",
  }

  expect files.plan("--groups groups.csv --limit {limit}") == refused("cows.csv, {message}")
}

test "the plan is the best around the choices, or the first that clashes is refused" (seed: u32)
    with scenarios {
  drawn = drawn_season(seed, each(false, true))
  var rng = random.new(seed ^ 0xb011), choices = List<Size?>(), clashes = List<Text>()
  var cows_file = "id,bull\n"
  for at, cow in drawn.cows {
    choices.push(if rng.chance(0.6) { rng.choice(drawn.bulls) } else { none })

    // Most clashes are taken back, or few files would get a plan.
    if drawn.clash(choices) is some(message) {
      if rng.chance(0.8) { choices[at] = none } else { clashes.push("line {at + 2}: {message}") }
    }

    cell = if choices[at] is some(bull) { "a{bull}" } else { unknown_mark(edit rng) }
    cows_file.add("A{cow},{cell}\n")
  }

  files = Files { ..season_files(drawn), cows: cows_file }
  limit = figure_cells(drawn.limit)[1]
  ended = files.plan("--limit {limit} {drawn.setting.options()}")
  if clashes.first() is some(first) {
    expect ended == refused("cows.csv, {first}")
  } else {
    expect_best_plan(drawn, ended, choices)
  }
}
