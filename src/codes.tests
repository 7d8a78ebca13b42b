import server/scenarios { run_command }
import ./main { with_files }
import ./printout { Printout }
import ./samples { fleet, policy_xml, table_csv }

const header = "Insurer, Code, Coverage, Applies_To\n"

test "a code belongs to its insurer, whatever its case" {
  codes = CodeTable.read(header + "Acme, FL, Flood, building\nBest, FL, Fleet liability, Vehicle\n")
  expect codes.meanings_of("ACME", "fl")
    == [Meaning { coverage: :mapped("Flood"), kind: :building }]
  expect codes.meanings_of("Best", "FL")
    == [Meaning { coverage: :mapped("Fleet liability"), kind: :vehicle }]
  expect codes.meanings_of("Other", "FL").is_empty()
}

test "a code may mean several coverages, and a repeated row adds nothing" {
  rows = "Acme,BB,Building,building\nAcme,BB,Contents,building\nAcme,BB,building,building\n"
  expect CodeTable.read(header + rows).meanings_of("Acme", "BB").map(it => "{it.coverage}")
    == ["Building", "Contents"]
}

test "a bad row is refused with its line" {
  expect CodeTable.read(header + "Acme,FL,Flood,building\nAcme,X,Boat,boat\n") fails InvalidRow {
    line: 3,
    message: "applies_to must be building, vehicle or policy",
  }

  expect CodeTable.read(header + "Acme, ,Flood,building\n") fails InvalidRow {
    line: 2,
    message: "the code is blank",
  }

  expect CodeTable.read("insurer,code,coverage\nAcme,FL,Flood\n") fails InvalidRow {
    line: 1,
    message: "there's no column named applies_to",
  }

  expect CodeTable.read(header + "Acme,FL\n") fails csv.ParseError { line: 2, .. }
}

// Returns the summary's counts for exports of the same three items. Each is an insurer and its
// clauses.
fn tallies(exports: [(Str, Text)]) -> List<Text> {
  texts = exports.map(((insurer, clauses)) => policy_xml(fleet + clauses, insurer))
  var cells = List<Text>()
  with_files([("codes", table_csv), ("0", texts[0]), ("1", texts[1]), ("2", texts[2])], () => {
    cells = Printout.read(run_command("--codes codes 0 1 2").stdout, 3).cells("", "", "Coverages")
  })

  cells
}

const quake = `<Coverage code="EQ"><Limit amount="500" applies="each"/></Coverage>`

fn quake_on(id: Str) -> Text { quake.replace("code=", "items='{id}' code=") }

test "a code that the table lacks goes to every kind that its policy-wide exports name"
    with scenarios {
  cut = quake.replace("500", "50")
  expect tallies([("Acme", quake), ("ACME", cut + quake_on("a")), ("Acme", quake + quake_on("v"))])
    == ["3 in force", "2 NARROWER 1 same", "3 same"]
}

test "an export names no kind for others unless it's that insurer's and has the code policy-wide"
    with scenarios {
  expect tallies([("Acme", quake), ("Acme", quake_on("a")), ("Best", quake + quake_on("v"))])
    == ["1 in force", "1 MISSING 1 INCOMPARABLE", "1 MISSING 1 INCOMPARABLE"]
}
