const header = "Insurer, Code, Coverage, Applies_To\n"

test "a code belongs to its insurer, whatever its case" {
  codes = CodeTable.read(header + "Acme, FL, Flood, building\nBest, FL, Fleet liability, Vehicle\n")
  expect codes.meanings_of("ACME", "fl")
    == [Meaning { coverage: :mapped("Flood"), kind: :building }]
  expect codes.meanings_of("Best", "FL")
    == [Meaning { coverage: :mapped("Fleet liability"), kind: :vehicle }]
  expect codes.meanings_of("Other", "FL").is_empty()
}

test "a code may mean several coverages, and a repeated row adds nothing" {
  rows = "Acme,BB,Building,building\nAcme,BB,Contents,building\nAcme,BB,building,building\n"
  expect CodeTable.read(header + rows).meanings_of("Acme", "BB").map(it => "{it.coverage}")
    == ["Building", "Contents"]
}

test "a bad row is refused with its line" {
  expect CodeTable.read(header + "Acme,FL,Flood,building\nAcme,X,Boat,boat\n") fails InvalidRow {
    line: 3,
    message: "applies_to must be building, vehicle or policy",
  }

  expect CodeTable.read(header + "Acme, ,Flood,building\n") fails InvalidRow {
    line: 2,
    message: "the code is blank",
  }

  expect CodeTable.read("insurer,code,coverage\nAcme,FL,Flood\n") fails InvalidRow {
    line: 1,
    message: "there's no column named applies_to",
  }

  expect CodeTable.read(header + "Acme,FL\n") fails csv.ParseError { line: 2, .. }
}
