test "columns are found by name, whatever their case and order" {
  expect read("Notes, SIRE ,Id\r\nlame, Toro ,Luna\r\n", ["id", "sire"])
    == [Row { line: 2, cells: ["Luna", "Toro"] }]
}

test "a spreadsheet's semicolons, byte-order mark and blank rows are accepted" {
  expect read("\u{feff}id;sire\n;\n\nLuna;Toro, hijo\n", ["id", "sire"])
    == [Row { line: 4, cells: ["Luna", "Toro, hijo"] }]
}

test "a missing column is named" {
  expect read("id\nLuna\n", ["id", "sire"]) fails Mistake {
    line: 1,
    message: "there's no column named sire",
  }

  expect read("", ["id"]) fails Mistake { line: 1, .. }
}

test "a row with too few cells is refused" {
  expect read("id,sire\nLuna,Toro\nSol\n", ["id", "sire"]) fails Mistake { line: 3, .. }
}

test "columns that aren't read may have the same name" {
  others = each("Date,Weight,Date,Weight", "Notes,notes,a,b", " , ,a,b")
  expect read("id,sire,{others}\nLuna,Toro,1,2,3,4\n", ["id", "sire"])
    == [Row { line: 2, cells: ["Luna", "Toro"] }]
}
