import ./samples { endorsement, fleet, sheet_lines }

const shared_flood = `<Coverage code="FLOOD"><Limit amount="100"/></Coverage>`

test "a quote with nothing in it shows every coverage as missing" {
  sheet = sheet_lines(fleet + shared_flood + `<Coverage code="GL"/>`, [""])
  expect sheet.has("Coverages 3 in force 3 MISSING")
  expect sheet.count(line => line == "Flood covered MISSING") == 2
  expect sheet.has("Liability covered MISSING") and sheet.has("Value 1,000 building NOT LISTED")
  expect sheet.has("Vehicle V")
}

test "a removal names its endorsement" {
  removal = endorsement(`<Remove code="FLOOD" items="b"/>`, form: "X 1")
  sheet = sheet_lines(fleet + shared_flood, ["{fleet}{shared_flood}\n{removal}"])
  at = try sheet.find("Flood covered MISSING (removed)")
  expect sheet[at + 1].contains("[line 3, column 25, endorsement")
}

test "a coverage that one quote adds is missing from another" {
  expect sheet_lines(fleet, [fleet + shared_flood, fleet])
    .has("Flood not covered added missing, as it is now")
}

test "those who share a limit are listed, and so are the notes" {
  sheet = sheet_lines(fleet, [
    "{fleet}\n<Coverage code='FLOOD'>\n<Limit amount='1'/></Coverage>\n<Agent/>",
  ])
  expect sheet.last_items(9) == [
    "Shared limits",
    "=============",
    "Quote 1: the limit at line 4 is one amount for all of",
    "Building 1 at A",
    "Building 1 at B",
    "",
    "To check by hand",
    "================",
    "Quote 1, line 5: <Agent> wasn't read.",
  ]
}

test "a shared limit doesn't vanish when its buildings state their own" {
  own = ["A", "B"]
    .map(address => "<Building address='{address}'>{shared_flood}</Building>")
    .join("")
  sheet = sheet_lines(own, ["{own}\n<Coverage code='FLOOD'>\n<Limit amount='60'/></Coverage>"])
  expect sheet.last_items(1) == [
    "Quote 1, line 4: This shared limit isn't shown for 2 buildings, where another is stated. "
      + "It may apply there too.",
  ]
}

// Building A has a flood limit, and B has whatever the other clauses give it.
const only_a = fleet + `<Coverage code="FLOOD" items="a"><Limit amount="100"/></Coverage>`
const deductible = `<Coverage code="FLOOD"><Deductible amount="5"/></Coverage>`
const both = only_a + deductible + `<Coverage code="FLOOD" items="b"><Limit amount="9"/></Coverage>`

test "a building that's left with policy-wide terms and no limit is missing" {
  sheet = sheet_lines(both, ["{only_a}\n{deductible}"])
  at = try sheet.find("Flood covered MISSING (no limit)")
  expect sheet[at + 1].ends_with("[line 3, policy-wide]")
  expect sheet.has("Limit per occurrence 9 -") and sheet.has("Deductible 5 -")
  expect sheet.has("Coverages 2 in force 1 MISSING")
}

test "a building with no limit is missing unless a clause that's in force names it" {
  change = `<Change code="FLOOD" items="b"><Deductible amount="5"/></Change>`
  (clauses, verdict) = each(
    (`<Coverage code="FLOOD" items="b"/>`, "INCOMPARABLE"),
    (endorsement(change), "INCOMPARABLE"),
    (endorsement(change.replace(` items="b"`, "")), "MISSING (no limit)"),
    (endorsement(change, "2027-03-01"), "MISSING (no limit)"),
    (
      endorsement(change + `<Remove code="FLOOD" items="b"/><Add code="FLOOD"/>`),
      "MISSING (no limit)",
    ),
  )
  sheet = sheet_lines(both, [only_a + deductible + clauses])
  expect sheet.last_where(line => line.starts_with("Flood ")) == "Flood covered {verdict}"
}

const for_each = `<Coverage code="FLOOD"><Limit amount="100" applies="each"/></Coverage>`
const cut_b = `<Change code="FLOOD" items="b"><Limit amount="1"/></Change>`
const reset = `<Change code="FLOOD"><Limit amount="100" applies="each"/></Change>`
const blank = `<Change code="FLOOD"/>`

// Returns the verdicts on the flood coverage of A and B.
fn flood_verdicts(expiring: Str, quote: Str) -> List<Text> {
  sheet_lines(expiring, [quote])
    .filter_map(line => line.strip_prefix("Flood covered ").map(it => copy it))
}

test "a coverage that either export leaves open isn't called the same" {
  own = `<Coverage code="FLOOD" items="a b"><Limit amount="100" applies="each"/></Coverage>`
  open = fleet + each(
    for_each + endorsement(cut_b) + endorsement(reset),
    for_each + endorsement(`<Change code="FLOOD" items="b"/>`),
    for_each + endorsement(`<Add code="FLOOD" items="b"/>`),
    own + shared_flood,
  )
  expect flood_verdicts(fleet + for_each, open)[1] == "INCOMPARABLE"
  expect flood_verdicts(open, fleet + for_each)[1] == "INCOMPARABLE"
}

test "a doubt is shown, and not judged, unless both policies have the coverage" {
  open = fleet + for_each + endorsement(blank)
  expect sheet_lines(fleet, [open]).has("In doubt - yes")
    and sheet_lines(open, [fleet]).has("In doubt yes -")
  expect not (sheet_lines(fleet, [open]) + sheet_lines(open, [fleet])).any(
    it => it.contains("INCOMPARABLE")
  )
}

test "a building with no limit is missing, and not in doubt" {
  sheet = sheet_lines(both, [only_a + deductible + endorsement(blank)])
  expect sheet.has("Flood covered MISSING (no limit)")
  expect sheet.filter(line => line.starts_with("In doubt")) == ["In doubt no yes"]
}
