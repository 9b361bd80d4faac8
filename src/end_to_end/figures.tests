// What `inbreeding` and `kinship` print, and which ancestors a row names.
import server/scenarios
import /src/expected { Cells, figure_cells, in_full, sections_of }
import /src/main { Files, printed }
import ./ranches { drawn_setting, herd_files }

test "inbreeding lists every animal" with scenarios {
  expected = """
    Animal  Inbreeding  Exactly  Depth      Close through
    Viejo       0.000%  0        0 shallow
    Mora        0.000%  0        0 shallow
    Negra       0.000%  0        0 shallow
    Toro        0.000%  0        1 shallow
    Luna        0.000%  0        1 shallow
    Cria       12.500%  1/8      2          Viejo 2x2
    Pampa       0.000%  0        0 shallow

    shallow: fewer than 2 complete generations on record, so the true figure may be higher.
    """
  expect Files {}.run("inbreeding herd.csv --generations 2") == printed(expected)
}

test "all that inbreeding prints matches the models" (seed: u32) with scenarios {
  setting = drawn_setting(seed, each(false, true))
  var rows: List<Cells> = [["Animal", "Inbreeding", "Exactly", "Depth", "Close through"]]
  var shown = List<Size>()
  for at, animal in setting.animals {
    figure = setting.inbreeding(at)
    var row = [setting.name(at)] + figure_cells(figure) + [setting.depth_cell(at)]
    if animal.dam is some(dam) and figure >= setting.close {
      row += setting.ancestors_cell(setting.possible_sires(at), dam)
    }

    rows.push(row)
    shown.push(at)
  }

  ended = herd_files(setting).run("inbreeding herd.csv {setting.options()}")
  expect ended.exit_code == 0 and sections_of(ended.stdout) == [rows] + setting.foot(shown)
}

test "ancestors are named from the breeder's threshold up" with scenarios {
  expect Files {}.run("inbreeding herd.csv --close 12.5%").stdout.contains("Viejo 2x2")
  expect not Files {}.run("inbreeding herd.csv --close 12.51%").stdout.contains("Viejo 2x2")
  expect Files {}.run("inbreeding herd.csv --close 12.5").exit_code == 2
}

test "a row names three ancestors, and counts the rest" with scenarios {
  double_cousins = """
    id,sex,sire,dam
    Cria,F,Toro,Luna
    Toro,M,AB1,CD1
    Luna,F,CD2,AB2
    AB1,M,A,B
    AB2,F,A,B
    CD1,F,C,D
    CD2,M,C,D
    """
  expect Files { herd: double_cousins }.run("inbreeding herd.csv").stdout.lines()[1]
    == "Cria       12.500%  1/8      3          A 3x3, B 3x3, C 3x3 and 1 more"
}

// The shares are 1/8 each for Toro and Luna, and 1/16 for Viejo.
test "a row names an ancestor that's behind two other shared ancestors" with scenarios {
  full_siblings = """
    id,sex,sire,dam
    Cria,F,Pampa,Alba
    Toro,M,Viejo,
    Luna,F,Viejo,
    Pampa,M,Toro,Luna
    Alba,F,Toro,Luna
    """
  expect Files { herd: full_siblings }.run("inbreeding herd.csv --generations 2").stdout.lines()[1]
    == "Cria       31.250%  5/16     2          Toro 2x2, Luna 2x2, Viejo 3x3"
}

test "kinship names the shared ancestors, with the largest share first" with scenarios {
  expected = """
    Kinship of Cria and Toro: 31.250% (5/16) shallow

    Shared ancestor    Share  Exactly
    Toro             25.000%  1/4
    Viejo             6.250%  1/16

    Animal  Depth
    Cria    2
    Toro    1 shallow

    shallow: fewer than 2 complete generations on record, so the true figure may be higher.
    """
  expect Files {}.run("kinship herd.csv cria TORO --generations 2") == printed(expected)
  expect Files {}.run("kinship herd.csv Toro Cria").stdout
    .starts_with("Kinship of Toro and Cria: 31.250% (5/16) shallow\n")
}

test "kinship says when no ancestor is shared" with scenarios {
  expected = """
    Kinship of Pampa and Luna: 0.000% (0)

    They have no shared ancestor on record.

    Animal  Depth
    Pampa   0
    Luna    1
    """
  expect Files {}.run("kinship herd.csv Pampa Luna --generations 0") == printed(expected)
}

test "all that kinship prints matches the models" (seed: u32, a: u8, b: u8) with scenarios {
  setting = drawn_setting(seed, each(false, true))
  one = Int(a) % setting.animals.size
  other = Int(b) % setting.animals.size
  var shares: List<Cells> = [["Shared ancestor", "Share", "Exactly"]]
  for ancestor in setting.behind([one], other)
      .sorted_by(ancestor => -setting.share(one, other, ancestor)) {
    shares.push([setting.name(ancestor)] + figure_cells(setting.share(one, other, ancestor)))
  }

  figure = in_full(setting.kinship(one, other)) + setting.mark([one, other])
  headline: Cells = ["Kinship of A{one} and A{other}: {figure}"]
  worst: Cells = ["At worst: {in_full(setting.worst(one, other))}{setting.mark([one, other])}"]
  sections: List<List<Cells>> = [
    [headline] + setting.if_grouped(worst),
    if shares.size > 1 { shares } else { [["They have no shared ancestor on record."]] },
    [
      ["Animal", "Depth"],
      ["A{one}", setting.depth_cell(one)],
      ["A{other}", setting.depth_cell(other)],
    ],
  ]
  ended = herd_files(setting).run("kinship herd.csv A{one} A{other} {setting.options()}")
  expect ended.exit_code == 0 and sections_of(ended.stdout) == sections + setting.foot([one, other])
}
