import ./samples { change_lines, fleet }

test "dropped items come before new ones, each with the coverages that it has there" {
  coverages = "\n<Coverage code='FLOOD'/><Coverage code='BLDG'/>"
  expect change_lines("<Vehicle vin='V'/>{coverages}", [
    "\n<Building address='A'/>{coverages}",
  ])[..5]
    == [
      "Items added or dropped",
      "MISSING: Vehicle V [line 2]",
      "  no coverage",
      "new: Building 1 at A [line 3]",
      "  Building; Flood",
    ]
}

test "items that two quotes add are named and ordered as on the sheet, with their own sources" {
  first = "<Vehicle vin='V'><Coverage code='COLL'/></Vehicle>\n<Vehicle vin='W'/>"
  expect change_lines("", [first, "<Vehicle vin='w'/>\n<Vehicle vin='v'/>"])[1..5]
    == ["new: Vehicle V [line 3]", "  no coverage", "new: Vehicle W [line 2]", "  no coverage"]
}

test "a coverage that only another quote has is no change" {
  expect change_lines(fleet, [fleet + "<Coverage code='FLOOD'/>", fleet])
    == ["Changes of coverage", "None."]
}

test "one line stands for all of a kind, unless there's only one" {
  expect change_lines("{fleet}\n<Coverage code='FLOOD'/>\n<Coverage code='COLL'/>", [fleet]) == [
    "Changes of coverage",
    "MISSING: Collision",
    "  covered [line 4, policy-wide] -> MISSING",
    "    Vehicle V",
    "MISSING: Flood",
    "  covered [line 3, policy-wide] -> MISSING",
    "    all 2 buildings in both policies",
  ]
}

test "a limit that neither policy states is listed" {
  expect change_lines("<Coverage code='GL'/>", ["<Coverage code='GL'/>"])[1..] == [
    "INCOMPARABLE: Liability, Limit per occurrence (not stated in both)",
    "  not stated -> not stated",
    "    The policy as a whole",
  ]
}

test "a policy-wide cut is listed when no item of its kind is in both policies" {
  (code, item) = each(("COLL", "<Vehicle vin='1'/>"), ("FLOOD", "<Building address='1'/>"))
  (before, after) = each((item, ""), (item, item.replace("1", "2")), ("", item))
  clause = "\n<Coverage code='{code}'>\n<Limit amount='900'/></Coverage>"
  expect change_lines(before + clause, [after + clause.replace("900", "90")]).last_items(4) == [
    "Changes of coverage",
    "NARROWER: {if code == "COLL" { "Collision" } else { "Flood" }}, "
      + "Limit per occurrence (lower limit)",
    "  900 [line 4, policy-wide] -> 90 [line 4, policy-wide]",
    "    The policy as a whole",
  ]
}

test "without its vehicles, a limit is still shared with the buildings" {
  clause = "\n<Coverage code='COLL'>\n<Limit amount='900'/></Coverage>"
  quote = fleet.replace(`"V"`, `"T"`) + "<Building address='C'/>" + clause
  list = change_lines(fleet + clause, [quote], "\nAcme,COLL,Building,building")
  expect list.has("None.")
    and list.last_items(6)[..3] == [
      "NARROWER: Collision, Limit per occurrence (shared more widely)",
      "  900 SHARED by Building and Collision of 2 buildings and the policy [line 4, policy-wide] -> "
        + "900 SHARED by Building and Collision of 3 buildings and the policy [line 4, policy-wide]",
      "    The policy as a whole",
    ]
}

// Which of two buildings and two vehicles a policy lists.
data Listed { buildings: [Bool; 2], vehicles: [Bool; 2] }

fn Listed.xml(self) -> Text {
  var xml = ""
  for at in 0..2 {
    if @buildings[at] { xml.add("<Building address='{at}'/>") }
    if @vehicles[at] { xml.add("<Vehicle vin='{at}'/>") }
  }

  xml
}

test "whatever items come and go, a policy-wide limit is listed just if it changes" (
  before: Listed,
  after: Listed,
) {
  code = each("FLOOD", "BLANKET", "COLL", "GL")
  clause = "<Coverage code='{code}'><Limit amount='900' applies='each'/></Coverage>"
  expect change_lines(before.xml() + clause, [after.xml() + clause]).last() == "None."

  cut = change_lines(before.xml() + clause, [after.xml() + clause.replace("900", "90")])
  headings = cut[(try cut.find("Changes of coverage")) + 1..].filter(it => not it.starts_with(" "))
  expect headings.size == if code == "BLANKET" { 2 } else { 1 }
  expect headings.all(it => it.starts_with("NARROWER") and it.ends_with("(lower limit)"))
}
