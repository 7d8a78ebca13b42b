import ./samples { codes_of, fleet, parsed, policy_xml }

// Returns the slots of the first clause that applies.
fn first_slots(body: Str) -> Set<Slot> {
  policy = parsed(policy_xml(body))
  slots_of(policy.clauses[0], policy, codes_of(policy))
}

fn reached(body: Str) -> List<Text> {
  first_slots(body).map(slot => "{slot.item.identity} {slot.coverage}")
}

test "a policy-wide clause reaches every item of the table's kind" {
  expect reached(fleet + `<Coverage code="flood"/>`) == ["a#1 Flood", "b#1 Flood"]
  expect reached(fleet + `<Coverage code="COLL"/>`) == ["v Collision"]
  expect reached(fleet + `<Coverage code="GL"/>`) == [" Liability"]
}

test "a clause that names items reaches only those, in each of its code's meanings" {
  expect reached(fleet + `<Coverage code="BLANKET" items="b b"/>`)
    == ["b#1 Building", "b#1 Contents"]
}

test "a code with a meaning for each kind gives an item only its own kind's" {
  policy = parsed(policy_xml(fleet + "<Coverage code='ALL' {each("", "items='a b v'")}/>"))
  rows = "\nAcme,ALL,Flood,building\nAcme,ALL,Collision,vehicle"
  slots = slots_of(policy.clauses[0], policy, codes_of(policy, rows))
  expect slots.map(slot => "{slot.item.identity} {slot.coverage}")
    == ["a#1 Flood", "b#1 Flood", "v Collision"]
}

test "a coverage with no item to go to stays with the policy" {
  expect reached(`<Building address="A"/><Coverage code="COLL"/>`) == [" Collision"]
}

test "a code on the wrong kind of item is refused" {
  expect reached(fleet + `<Coverage code="FLOOD" items="a v"/>`) fails Invalid {
    message: "the table doesn't say what the code FLOOD means for a vehicle",
    ..,
  }
}

test "a code that the table lacks is kept, and noted once" {
  name = "Code EQ of ACME (not in the table)"
  expect reached(fleet + `<Coverage code="eq"/>`) == [" {name}"]
  body = fleet + `<Coverage code="eq"/><Coverage code="EQ" items="b"/>`
  expect reached(body) == ["a#1 {name}", "b#1 {name}"]
  expect codes_of(parsed(policy_xml(body))).notes.map(note => note.message)
    == ["The table has no row for Acme's code eq."]
}

test "a code that the table has, and then lacks with a dotless i, has both meanings" {
  policy =
    parsed(policy_xml(fleet + "<Coverage code='ICE'/><Coverage code='\u{131}ce' items='v'/>"))
  slots = slots_of(policy.clauses[0], policy, codes_of(policy, "\nAcme,ICE,Ice,building"))
  expect slots.map(slot => "{slot.item.identity} {slot.coverage}")
    == ["a#1 Ice", "b#1 Ice", "v Code ICE of ACME (not in the table)"]
}

test "slots are described by their items and coverages" {
  expect describe(first_slots(fleet + `<Coverage code="FLOOD"/>`)) == "2 buildings"
  expect describe(first_slots(fleet + `<Coverage code="BLANKET" items="a"/>`))
    == "Building and Contents of 1 building"
  expect describe(first_slots(fleet + `<Coverage code="X" items="v a"/>`))
    == "1 building and 1 vehicle"
}

test "a description doesn't depend on the order of the slots" {
  slots = first_slots(fleet + `<Coverage code="BLANKET"/>`).keys()
  expect describe(Set.of(slots.reversed())) == "Building and Contents of 2 buildings"
}
