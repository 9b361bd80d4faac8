// Where a sire is one of several bulls, figures are averages and the limit applies at worst.
import random
import server/scenarios { CommandResult }
import /src/expected { Cells, Drawn, Setting, sections_of }
import /src/main { Files, printed, refused }
import /src/pedigree { Group }
import ./ranches { drawn_season, herd_files, norte }

test "inbreeding is averaged over a group's bulls" with scenarios {
  pedigree = """
    id,sex,sire,dam
    Toro,M,,
    Indio,M,,
    Mora,F,,
    Negra,F,,
    Pampa,M,Toro,Negra
    Luna,F,Toro,Mora
    Alba,F,Norte,Luna
    Brisa,F,Sur,Luna
    """
  expected = """
    Animal  Inbreeding  Exactly  Depth      Close through
    Toro        0.000%  0        0 shallow
    Indio       0.000%  0        0 shallow
    Mora        0.000%  0        0 shallow
    Negra       0.000%  0        0 shallow
    Pampa       0.000%  0        1 shallow
    Luna        0.000%  0        1 shallow
    Alba       12.500%  1/8      1 shallow  Toro 1x2
    Brisa      12.500%  1/8      2          Toro 2x2

    shallow: fewer than 2 complete generations on record, so the true figure may be higher.

    Figures are averages over the possible sires.
    """
  files = Files {
    herd: pedigree,
    groups: "group,bull\nNorte,Toro\nNorte,Pampa\nNorte,Indio\nSur,Pampa\n",
  }

  expect files.run("inbreeding herd.csv --groups groups.csv --generations 2") == printed(expected)
}

test "a daughter of one of three bulls has a kinship of 1/12 with each, and 1/4 at worst"
    with scenarios {
  pedigree = """
    id,sex,sire,dam
    Toro,M,,
    Pampa,M,,
    Indio,M,,
    Luna,F,Norte,Mora
    """
  expected = """
    Kinship of Luna and Toro: 8.333% (1/12) shallow
    At worst: 25.000% (1/4) shallow

    Shared ancestor   Share  Exactly
    Toro             8.333%  1/12

    Animal  Depth
    Luna    1
    Toro    0 shallow

    shallow: fewer than 1 complete generation on record, so the true figure may be higher.

    These parents have no row, and are taken as founders: Mora

    Figures are averages over the possible sires.
    """
  files = Files { herd: pedigree, groups: norte }
  expect files.run("kinship herd.csv Luna Toro --groups groups.csv --generations 1")
    == printed(expected)
}

test "two calves of one group have their sires drawn separately" with scenarios {
  pedigree = """
    id,sex,sire,dam
    Toro,M,,
    Pampa,M,,
    Indio,M,,
    Mora,F,,
    Negra,F,,
    Luna,F,Norte,Mora
    Rayo,M,Norte,Negra
    """
  expected = """
    Kinship of Rayo and Luna: 6.250% (1/16)
    At worst: 12.500% (1/8)

    Shared ancestor   Share  Exactly
    Toro             3.125%  1/32
    Pampa            3.125%  1/32

    Animal  Depth
    Rayo    1
    Luna    1

    These groups are no calf's sire: Sur

    Figures are averages over the possible sires.
    """
  files = Files {
    herd: pedigree,
    groups: "group,bull\nNorte,Toro\nNorte,Pampa\nSur,Pampa\nSur,Indio\n",
  }

  expect files.run("kinship herd.csv Rayo Luna --groups groups.csv --generations 1")
    == printed(expected)
}

test "a dam's settled sire is also behind her son" with scenarios {
  pedigree = """
    id,sex,sire,dam
    Toro,M,,
    Pampa,M,,
    Indio,M,,
    Mora,F,,
    Luna,F,Norte,Mora
    Rayo,M,Sur,Luna
    """
  expected = """
    Kinship of Luna and Rayo: 28.125% (9/32)
    At worst: 37.500% (3/8)

    Shared ancestor    Share  Exactly
    Luna             25.000%  1/4
    Pampa             3.125%  1/32

    Animal  Depth
    Luna    1
    Rayo    1

    Figures are averages over the possible sires.
    """
  files = Files {
    herd: pedigree,
    groups: "group,bull\nNorte,Toro\nNorte,Pampa\nSur,Pampa\nSur,Indio\n",
  }

  expect files.run("kinship herd.csv Luna Rayo --groups groups.csv --generations 1")
    == printed(expected)
}

// Luna's average with either bull is within the limit, but each may be her sire.
test "the limit applies to the kinship at worst" with scenarios {
  pedigree = """
    id,sex,sire,dam
    Toro,M,,
    Pampa,M,,
    Indio,M,,
    Bayo,M,,
    Moro,M,,
    Mora,F,,
    Negra,F,,
    Luna,F,Norte,Mora
    Perla,F,Toro,Negra
    Alba,F,Pampa,Luna
    """
  expected = """
    Cows with a bull: 2 of 3
    Kinship limit: 6.250% (1/16)
    Mean calf inbreeding: 1.250% (1/80)

    Cow    Bull   Calf inbreeding  Exactly  At worst  Cow depth  Bull depth  Close through
    Perla  Pampa           0.000%  0          0.000%  1          0
    Alba   Toro            2.500%  1/40       2.500%  1          0

    Left out  Why             Least related  Calf inbreeding  Exactly  At worst  Cow depth  Bull depth  Close through
    Luna      over the limit  Toro                    5.000%  1/20      25.000%  1          0           Toro 1x2

    Bull   Cows  Capacity
    Toro      1         3
    Pampa     1         3

    Figures are averages over the possible sires.
    """
  files = Files {
    herd: pedigree,
    groups: "group,bull\nNorte,Toro\nNorte,Pampa\nNorte,Indio\nNorte,Bayo\nNorte,Moro\n",
    bulls: "id,capacity\nToro,3\nPampa,3\n",
    cows: "id\nLuna\nPerla\nAlba\n",
  }

  expect files.plan("--limit 1/16 --groups groups.csv --generations 0")
    == CommandResult { ..printed(expected), exit_code: 3 }
}

test "doubts further back stay averaged in a plan" with scenarios {
  pedigree = """
    id,sex,sire,dam
    Toro,M,,
    Pampa,M,,
    Indio,M,,
    Bayo,M,,
    Moro,M,,
    Gaucho,M,,
    Zaino,M,,
    Mora,F,,
    Negra,F,,
    Luna,F,Norte,Mora
    Alba,F,Bayo,Luna
    Rayo,M,Sur,Negra
    Perla,F,Rayo,Luna
    """
  expected = """
    Cows with a bull: 2 of 2
    Kinship limit: 12.500% (1/8)
    Mean calf inbreeding: 3.646% (7/192) shallow

    Cow    Bull  Calf inbreeding  Exactly  At worst  Cow depth  Bull depth  Close through
    Alba   Rayo           3.125%  1/32      12.500%  1          1           Bayo 2x2
    Perla  Toro           4.167%  1/24       4.167%  2          0 shallow   Toro 1x3

    Bull  Cows  Capacity
    Toro     1         2
    Rayo     1         2

    shallow: fewer than 1 complete generation on record, so the true figure may be higher.

    Figures are averages over the possible sires.
    """
  files = Files {
    herd: pedigree,
    groups: "group,bull\nNorte,Toro\nNorte,Pampa\nNorte,Indio\nSur,Moro\nSur,Bayo\nSur,Gaucho\nSur,Zaino\n",
    bulls: "id,capacity\nToro,2\nRayo,2\n",
    cows: "id\nAlba\nPerla\n",
  }

  expect files.plan("--limit 1/8 --groups groups.csv --generations 1") == printed(expected)
}

// Luna's average is lower with Toro, who may be her sire, than with her two half brothers.
test "the least related bull is the lowest at worst, and then the first listed" with scenarios {
  pedigree = """
    id,sex,sire,dam
    Toro,M,,
    Pampa,M,,
    Indio,M,,
    Luna,F,Norte,Mora
    Rayo,M,,Mora
    Bayo,M,,Mora
    """
  files = Files { herd: pedigree, groups: norte, bulls: "id,capacity\nToro,1\nBayo,1\nRayo,1\n" }
  ended = files.plan("--limit 1/10 --groups groups.csv")
  expect sections_of(ended.stdout)[1][1][..6]
    == ["Luna", "over the limit", "Bayo", "12.500%", "1/8", "12.500%"]
}

// What's left of a report without the lines and the column that --groups adds.
fn without_additions(report: Str) -> List<List<Cells>> {
  sections = sections_of(report)
  sections[..sections.size - 1].map(section => {
    column = section[0].find_where(heading => heading == "At worst")
    section
      .filter(row => not row[0].starts_with("At worst: "))
      .map(row => if column is some(at) and at < row.size {
        row[..at] + row[at + 1..]
      } else {
        copy row
      })
  })
}

test "a group of one bull gives the same figures and pairings as naming him" (seed: u32)
    with scenarios {
  Drawn { setting, bulls, .. } = drawn_season(seed, false)
  var rng = random.new(seed), animals = copy setting.animals, groups = List<Group>()
  for edit animal in animals {
    if animal.sire is some(sire) and rng.chance(0.7) {
      animal.sire = setting.animals.size + groups.size
      groups.push(Group { name: "G{groups.size}", bulls: [sire] })
    }
  }

  command = each(
    "inbreeding herd.csv",
    "kinship herd.csv A0 A{animals.size - 1}",
    "plan herd.csv --bulls bulls.csv --limit 1/8",
  )
  bulls_file = "id,capacity\n" + bulls.map(bull => "A{bull},2\n").join("")
  in_groups = Setting { ..setting, animals, groups }
  named = Files { ..herd_files(setting), bulls: bulls_file }.run("{command} {setting.options()}")
  grouped =
    Files { ..herd_files(in_groups), bulls: bulls_file }.run("{command} {in_groups.options()}")
  expect named.exit_code is 0 | 3 and grouped.exit_code == named.exit_code
  expect without_additions(grouped.stdout) == sections_of(named.stdout)
}

test "a groups' file with no rows still adds to the report" with scenarios {
  expected = """
    Cows with a bull: 0 of 1
    Kinship limit: 6.250% (1/16)

    Left out  Why                   Least related  Calf inbreeding  Exactly  At worst  Cow depth  Bull depth  Close through
    Luna      no bull is available

    Bull  Cows  Capacity
    Toro     0         0

    Figures are averages over the possible sires.
    """
  files = Files {
    herd: "id,sex,sire,dam\nToro,M,,\nLuna,F,Toro,\n",
    groups: "group,bull\n",
    bulls: "id,capacity\nToro,0\n",
  }

  expect files.plan("--groups groups.csv --limit 6.25%")
    == CommandResult { ..printed(expected), exit_code: 3 }
}

test "a mistake in the groups names their file" with scenarios {
  pedigree = """
    id,sex,sire,dam
    Toro,M,,
    Pampa,M,,
    Luna,F,Norte,Mora
    """
  files = Files {
    herd: pedigree,
    groups: "group,bull\nNorte,Toro\nSur,Toro\nNorte,Pampa\n NORTE ,toro\n",
  }

  expect files.run("inbreeding herd.csv --groups groups.csv")
    == refused("groups.csv, line 5: toro is listed twice in NORTE")
}
