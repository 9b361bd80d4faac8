// A figure that rests on a shallow pedigree is always marked.
import server/scenarios
import /src/main { Files }

test "three complete generations are needed unless the breeder says otherwise" with scenarios {
  expect Files {}.run("inbreeding herd.csv").stdout.contains("1/8      2 shallow ")
  expect not Files {}.run("inbreeding herd.csv --generations 0").stdout.contains("shallow")
}

// Toro has one complete generation, Cria two and Mora none. A limit of 0 leaves either cow out.
test "the warning is given if just the bull is shallow, or just the cow" with scenarios {
  (cow, generations) = each(("Cria", 2), ("Mora", 1))
  files = Files { bulls: "id,capacity\nToro,1\n", cows: "id\n{cow}\n" }
  expect files.plan("--limit {each(0, 1)} --generations {generations}").stdout
    .ends_with("on record, so the true figure may be higher.\n")
}

// Nothing is known of Pampa's parents, so he may be a close relative of Cria's.
test "the figure at the top of a report is marked if it rests on a shallow pedigree"
    with scenarios {
  files = Files { bulls: "id,capacity\nPampa,1\n", cows: "id\nCria\n" }
  (command, line) = each(
    ("kinship herd.csv Cria Pampa", "Kinship of Cria and Pampa"),
    ("plan herd.csv --bulls bulls.csv --cows cows.csv --limit 0", "Mean calf inbreeding"),
  )
  expect files.run("{command} --generations 2").stdout.contains("{line}: 0.000% (0) shallow\n")
}
