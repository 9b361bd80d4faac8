// A plan is the best within the limit and the capacities, and says why any cow is left out.
import server/scenarios { CommandResult }
import /src/expected { figure_cells }
import /src/main { Files, printed }
import ./ranches { drawn_season, expect_best_plan, season_files }

// Cria is Toro's daughter, so she needs Pampa's one place more than Luna does.
test "plan assigns the cows that are listed" with scenarios {
  expected = """
    Cows with a bull: 3 of 3
    Kinship limit: 12.500% (1/8)
    Mean calf inbreeding: 4.167% (1/24) shallow

    Cow    Bull   Calf inbreeding  Exactly  Cow depth  Bull depth  Close through
    Luna   Toro           12.500%  1/8      1          1           Viejo 2x2
    Cria   Pampa           0.000%  0        2          0 shallow
    Negra  Toro            0.000%  0        0 shallow  1

    Bull   Cows  Capacity
    Toro      2         5
    Pampa     1         1

    shallow: fewer than 1 complete generation on record, so the true figure may be higher.
    """
  files = Files { bulls: "id,capacity\nToro,5\nPampa,1\n", cows: "id\nLuna\nCria\nNegra\n" }
  expect files.plan("--limit 1/8 --generations 1") == printed(expected)
}

// A pairing that's over the limit has its ancestors named, even if it doesn't count as close.
test "plan says why cows are left out, and ends with 3" with scenarios {
  expected = """
    Cows with a bull: 1 of 4
    Kinship limit: 12.500% (1/8)
    Mean calf inbreeding: 0.000% (0)

    Cow    Bull  Calf inbreeding  Exactly  Cow depth  Bull depth  Close through
    Negra  Toro           0.000%  0        0          1

    Left out  Why                 Least related  Calf inbreeding  Exactly  Cow depth  Bull depth  Close through
    Mora      over the limit      Toro                   25.000%  1/4      0          1           Mora 2x1
    Luna      her bulls are full  Toro                   12.500%  1/8      1          1
    Cria      over the limit      Toro                   31.250%  5/16     2          1           Toro 1x2, Viejo 2x3

    Bull   Cows  Capacity
    Toro      1         1
    Pampa     0         0
    """
  files = Files { bulls: "id,capacity\nToro,1\nPampa,0\n" }
  expect files.plan("--limit 12.5% --generations 0 --close 1/2")
    == CommandResult { ..printed(expected), exit_code: 3 }
}

test "a left-out cow's row counts her other ancestors, and may alone bring the warning"
    with scenarios {
  herd = """
    id,sex,sire,dam
    Toro,M,AB1,CD1
    Luna,F,CD2,AB2
    AB1,M,A,B
    AB2,F,A,B
    CD1,F,C,D
    CD2,M,C,D
    Overa,F,E,F
    Sol,F,Toro,
    """
  expected = """
    Cows with a bull: 1 of 3
    Kinship limit: 6.250% (1/16)
    Mean calf inbreeding: 0.000% (0)

    Cow    Bull  Calf inbreeding  Exactly  Cow depth  Bull depth  Close through
    Overa  Toro           0.000%  0        1          2

    Left out  Why             Least related  Calf inbreeding  Exactly  Cow depth  Bull depth  Close through
    Luna      over the limit  Toro                   12.500%  1/8      2          2           A 3x3, B 3x3, C 3x3 and 1 more
    Sol       over the limit  Toro                   25.000%  1/4      0 shallow  2           Toro 1x2

    Bull  Cows  Capacity
    Toro     1         3

    shallow: fewer than 1 complete generation on record, so the true figure may be higher.

    These parents have no row, and are taken as founders: A, B, C, D, E, F
    """
  files = Files { herd, bulls: "id|capacity\nToro|3\n", cows: "id\nLuna\nOvera\nSol\n" }
  expect files.plan("--limit 0.0625 --close 1/2 --generations 1")
    == CommandResult { ..printed(expected), exit_code: 3 }
}

test "plan copes with no bulls, and with no cows" with scenarios {
  no_bulls = """
    Cows with a bull: 0 of 1
    Kinship limit: 0.000% (0)

    Left out  Why                   Least related  Calf inbreeding  Exactly  Cow depth  Bull depth  Close through
    Luna      no bull is available
    """
  expect Files { bulls: "id,capacity\n", cows: "id\nLuna\n" }.plan("--limit 0")
    == CommandResult { ..printed(no_bulls), exit_code: 3 }
  expect Files { bulls: "id,capacity\n", cows: "id\n" }.plan("--limit 0")
    == printed("Cows with a bull: 0 of 0\nKinship limit: 0.000% (0)")
}

test "the plan that's printed is the best within the limits, and the rest matches the models" (
  seed: u32,
) with scenarios {
  drawn = drawn_season(seed, each(false, true))
  limit = figure_cells(drawn.limit)[Int(seed) % 2]
  ended = season_files(drawn).plan("--limit {limit} {drawn.setting.options()}")
  expect_best_plan(drawn, ended, List<Size?>.filled(drawn.cows.size, none))
}
