import ./samples { change_lines, fleet }

test "dropped items come before new ones, each with the coverages that it has there" {
  coverages = "\n<Coverage code='FLOOD'/><Coverage code='BLDG'/>"
  expect change_lines("<Vehicle vin='V'/>{coverages}", [
    "\n<Building address='A'/>{coverages}",
  ])[..5]
    == [
      "Items added or dropped",
      "MISSING: Vehicle V [line 2]",
      "  no coverage",
      "new: Building 1 at A [line 3]",
      "  Building; Flood",
    ]
}

test "items that two quotes add are named and ordered as on the sheet, with their own sources" {
  first = "<Vehicle vin='V'><Coverage code='COLL'/></Vehicle>\n<Vehicle vin='W'/>"
  expect change_lines("", [first, "<Vehicle vin='w'/>\n<Vehicle vin='v'/>"])[1..5]
    == ["new: Vehicle V [line 3]", "  no coverage", "new: Vehicle W [line 2]", "  no coverage"]
}

test "a coverage that only another quote has is no change" {
  expect change_lines(fleet, [fleet + "<Coverage code='FLOOD'/>", fleet])
    == ["Changes of coverage", "None."]
}

test "one line stands for all of a kind, unless there's only one" {
  expect change_lines("{fleet}\n<Coverage code='FLOOD'/>\n<Coverage code='COLL'/>", [fleet]) == [
    "Changes of coverage",
    "MISSING: Collision",
    "  covered [line 4, policy-wide] -> MISSING",
    "    Vehicle V",
    "MISSING: Flood",
    "  covered [line 3, policy-wide] -> MISSING",
    "    all 2 buildings in both policies",
  ]
}

test "a limit that neither policy states is listed" {
  expect change_lines("<Coverage code='GL'/>", ["<Coverage code='GL'/>"])[1..] == [
    "INCOMPARABLE: Liability, Limit per occurrence (not stated in both)",
    "  not stated -> not stated",
    "    The policy as a whole",
  ]
}
