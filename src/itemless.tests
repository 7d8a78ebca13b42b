import ./samples { change_lines, endorsement, fleet, sheet_lines }

const van = `<Vehicle id="v" vin="V"/>`
const truck = `<Vehicle id="v" vin="T"/>`
const collision = "\n<Coverage code='COLL'>\n<Limit amount='900'/></Coverage>"

// Returns the lines of the rows under the policy as a whole, without their sources.
fn whole_rows(sheet: [Text]) -> List<Text> {
  at = sheet.find("The policy as a whole") else return []
  sheet[at + 4..].filter(line => not line.has('[') and not line.has(']'))
}

test "a first van leaves an unchanged clause the same, and one that's gone missing" {
  removed = van + collision + endorsement("<Remove code='COLL'/>")
  expect whole_rows(sheet_lines(collision, [van + collision, van, removed]))
    == ["Collision covered same MISSING MISSING", "Limit per occurrence 900 900 - -"]
}

test "a quote has a dash in a row that only compares another's policy-wide terms" {
  sheet = sheet_lines(van + collision, [truck + collision, van + collision, van, truck])
  expect whole_rows(sheet) == ["Collision covered same - - -", "Limit per occurrence 900 900 - - -"]
  expect sheet.has("Collision covered MISSING same MISSING MISSING")
}

test "policy-wide terms are compared after policy-wide endorsements, and without any item's own" {
  cut = "<Change code='COLL'><Limit amount='90'/></Change>"
  quotes =
    [cut, cut.replace("code=", "items='v' code=")].map(it => truck + collision + endorsement(it))
  expect whole_rows(sheet_lines(van + collision, [quotes[0], quotes[1]])) == [
    "Collision covered NARROWER same",
    "Limit per occurrence 900 90 900",
    "NARROWER: lower limit",
  ]
}

test "a coverage of two kinds is compared by itself only if neither has an item in common" {
  (rows, building) = ("\nAcme,COLL,Collision,building", "<Building address='A'/>")
  quotes = [truck + collision, building + truck + collision]
  sheet = sheet_lines(building + van + collision, [quotes[0], quotes[1]], rows)
  expect whole_rows(sheet)[0] == "Collision covered same -"
}

test "two kinds' clauses that clash only without their items are in doubt, and aren't refused" {
  expiring = "<Building address='A'/>" + van + collision + collision.replace("COLL", "CRASH")
  quote = expiring.replace("'A'", "'B'").replace(van, truck)
  rows = whole_rows(sheet_lines(expiring, [quote], "\nAcme,CRASH,Collision,building"))
  expect rows[0] == "Collision covered INCOMPARABLE" and rows.has("In doubt yes yes")
}

test "a coverage of the policy itself is still missing if a quote has it only for vehicles" {
  expiring = van + collision + collision.replace("COLL", "HIRED").replace("900", "5")
  expect whole_rows(sheet_lines(expiring, [truck + collision], "\nAcme,HIRED,Collision,policy"))
    == ["Collision covered MISSING", "Limit per occurrence 5 -"]
}

test "a policy-wide cut is listed when no item of its kind is in both policies" {
  (code, item) = each(("COLL", "<Vehicle vin='1'/>"), ("FLOOD", "<Building address='1'/>"))
  (before, after) = each((item, ""), (item, item.replace("1", "2")), ("", item))
  clause = "\n<Coverage code='{code}'>\n<Limit amount='900'/></Coverage>"
  expect change_lines(before + clause, [after + clause.replace("900", "90")]).last_items(4) == [
    "Changes of coverage",
    "NARROWER: {if code == "COLL" { "Collision" } else { "Flood" }}, "
      + "Limit per occurrence (lower limit)",
    "  900 [line 4, policy-wide] -> 90 [line 4, policy-wide]",
    "    The policy as a whole",
  ]
}

test "without its vehicles, a limit is still shared with the buildings" {
  quote = fleet.replace(`"V"`, `"T"`) + "<Building address='C'/>" + collision
  list = change_lines(fleet + collision, [quote], "\nAcme,COLL,Building,building")
  expect list.has("None.")
    and list.last_items(6)[..3] == [
      "NARROWER: Collision, Limit per occurrence (shared more widely)",
      "  900 SHARED by Building and Collision of 2 buildings and the policy [line 4, policy-wide] -> "
        + "900 SHARED by Building and Collision of 3 buildings and the policy [line 4, policy-wide]",
      "    The policy as a whole",
    ]
}

// Which of two buildings and two vehicles a policy lists.
data Listed { buildings: [Bool; 2], vehicles: [Bool; 2] }

fn Listed.xml(self) -> Text {
  var xml = ""
  for at in 0..2 {
    if @buildings[at] { xml.add("<Building address='{at}'/>") }
    if @vehicles[at] { xml.add("<Vehicle vin='{at}'/>") }
  }

  xml
}

test "whatever items come and go, a policy-wide limit is listed just if it changes" (
  before: Listed,
  after: Listed,
) {
  code = each("FLOOD", "BLANKET", "COLL", "GL")
  clause = "<Coverage code='{code}'><Limit amount='900' applies='each'/></Coverage>"
  expect change_lines(before.xml() + clause, [after.xml() + clause]).last() == "None."

  cut = change_lines(before.xml() + clause, [after.xml() + clause.replace("900", "90")])
  headings = cut[(try cut.find("Changes of coverage")) + 1..].filter(it => not it.starts_with(" "))
  expect headings.size == if code == "BLANKET" { 2 } else { 1 }
  expect headings.all(it => it.starts_with("NARROWER") and it.ends_with("(lower limit)"))
}
