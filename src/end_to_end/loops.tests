// A pedigree that makes an animal its own ancestor is refused, and the loop is shown.
import server/scenarios
import /src/main { Files, records, refused }

test "a loop is refused and shown" with scenarios {
  files = Files {
    herd: records.replace("Viejo,M,,", "Viejo,M,,Cria"),
    bulls: "id,capacity\nPampa,5\n",
  }

  command = each(
    "inbreeding herd.csv",
    "kinship herd.csv Pampa Mora",
    "plan herd.csv --bulls bulls.csv --limit 1",
  )
  expect files.run(command) == refused(
    "herd.csv, line 2: Viejo is its own ancestor: Viejo -> dam Cria -> sire Toro -> sire Viejo"
  )
}

test "a loop through a possible sire is refused and shown" with scenarios {
  pedigree = """
    id,sex,sire,dam
    Toro,M,,
    Luna,F,Norte,Mora
    Rayo,M,Toro,Luna
    """
  files = Files { herd: pedigree, groups: "group,bull\nNorte,Toro\nNorte,Rayo\n" }
  expect files.run("inbreeding herd.csv --groups groups.csv")
    == refused("herd.csv, line 3: Luna is its own ancestor: Luna -> possible sire Rayo -> dam Luna")
}
