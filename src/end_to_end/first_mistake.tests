// Of several mistakes in the pedigree and the groups, only the first is reported.
import server/scenarios
import /src/main { Files, refused }

test "a loop comes before a tag that has lost its zeros, and a parent's wrong sex" with scenarios {
  herd = """
    id,sex,sire,dam
    007,M,,
    Alba,F,7,
    Brisa,F,Alba,
    Toro,M,007,Luna
    Luna,F,Toro,
    """
  expect Files { herd }.run("inbreeding herd.csv")
    == refused("herd.csv, line 5: Toro is its own ancestor: Toro -> dam Luna -> sire Toro")
}

test "a mistake in the groups comes before a loop" with scenarios {
  files = Files {
    herd: "id,sex,sire,dam\nToro,M,Norte,Mora\n",
    groups: "group,bull\nNorte,Toro\nSur,Mora\n",
  }

  expect files.run("inbreeding herd.csv --groups groups.csv")
    == refused("groups.csv, line 3: Mora isn't a male")
}

test "a group as a dam comes before a later row's parent of the wrong sex" with scenarios {
  herd = """
    id,sex,sire,dam
    Toro,M,,
    Luna,F,Toro,norte
    Alba,F,Luna,
    """
  files = Files { herd, groups: "group,bull\nNorte,Toro\n" }
  expect files.run("inbreeding herd.csv --groups groups.csv")
    == refused("herd.csv, line 3: the dam of Luna, norte, is a group of bulls")
}
