import ./elements { Invalid }
import ./samples { endorsement, fleet, parsed, policy_xml }

fn complaint(xml: Str) -> Text {
  _ = parsed(xml) catch Invalid(invalid) { return "{invalid.position}: {invalid.message}" }
  "accepted"
}

test "items are read with their labels and values" {
  policy = parsed(
    policy_xml(`<Building address="1 Elm St" value="900"/><Vehicle vin="V1" description="Van"/>`)
  )
  expect policy.insurer == "Acme" and policy.premium is none and policy.notes.is_empty()
  expect policy.items.values().map(item => "{item.label} {item.value else 0}")
    == ["Building 1 at 1 Elm St 900.00", "Vehicle V1, Van 0.00"]
}

test "clauses go from the general to the particular, and then endorsements by date" {
  body = """
    <Endorsement form="C" effective="2027-09-01"><Remove code="7"/></Endorsement>
    <Endorsement form="A"><Add code="5"/><Change code="6" items="b"/></Endorsement>
    <Endorsement form="B" effective="2020-01-01"><Add code="4"/></Endorsement>
    <Coverage code="2" items="b"/>
    <Building id="b" address="1 Elm St"><Coverage code="3"/></Building>
    <Coverage code="1"/>
    """
  expect parsed(policy_xml(body)).clauses.map(clause => clause.code).join("") == "1234567"
}

test "what isn't understood is noted" {
  body = `<Building address="x" roof="tin"><Alarm/></Building><Agent/>`
    + endorsement("", form: "F")
    + endorsement("<Text>No roofs</Text>")
  expect parsed(policy_xml(body)).notes.map(note => note.message) == [
    "The attribute roof of <Building> wasn't read.",
    "<Alarm> wasn't read.",
    "<Agent> wasn't read.",
    "Endorsement F doesn't say what it changes.",
    "<Text> wasn't read.",
  ]
}

test "an attribute of the other kind of item is noted" {
  body = `<Building address="x" vin="1"/><Vehicle vin="1" address="x" number="2"/>`
  expect parsed(policy_xml(body)).notes.map(note => note.message) == [
    "The attribute vin of <Building> wasn't read.",
    "The attribute address of <Vehicle> wasn't read.",
    "The attribute number of <Vehicle> wasn't read.",
  ]
}

test "an export that could be misread is refused" {
  (body, message) = each(
    (`<Vehicle vin="a1"/><Vehicle vin="A-1"/>`, "<Vehicle> repeats the one at line 2"),
    (`<Vehicle id="v" vin="1"/><Vehicle id="v" vin="2"/>`, "<Vehicle> repeats the id v"),
    (`<Vehicle vin=" "/>`, "<Vehicle> needs the attribute vin"),
    (`<Vehicle vin="1"><Coverage code="A" items="v"/></Vehicle>`, "can't have the attribute items"),
    (`<Coverage code="A" items="b"/>`, "<Coverage> names b, which is no item's id"),
    (`<Coverage code="A" items=""/>`, "<Coverage> needs the attribute items"),
    (`<Coverage code="A" item="b"/>`, "<Coverage> can't have the attribute item"),
    (`<Coverage code="A">Excluded</Coverage>`, "<Coverage> can't hold text"),
    (`<Coverage code="A"><X/>Excluded</Coverage>`, "<Coverage> can't hold text"),
    ("<Forms>{endorsement("")}</Forms>", "<Endorsement> doesn't belong here"),
    (`<Deductible amount="1"/>`, "<Deductible> doesn't belong here"),
    (endorsement("", "2028-02-01"), "takes effect after the policy has ended"),
    (endorsement("", "2027-02-30"), "isn't a date like 2027-02-01"),
    (`<Endorsement form="F" expires="2027-03-01"/>`, "can't have the attribute expires"),
    (endorsement(`<Remove code="A"><X/></Remove>`), "can't hold other elements"),
    (endorsement("No roofs"), "<Endorsement> can't hold text"),
  )
  expect complaint(policy_xml(body)).starts_with("line 2")
    and complaint(policy_xml(body)).ends_with(message)
}

test "a shared limit that's stated for one building is refused" {
  limit = `<Limit amount="9" applies="shared"/>`
  body = each(
    "<Building address='A'><Coverage code='X'>{limit}</Coverage></Building>",
    "{fleet}<Coverage code='X' items='a'>{limit}</Coverage>",
    fleet + endorsement("<Add code='X' items='a'>{limit}</Add>"),
  )
  expect complaint(policy_xml(body)).ends_with("stated once for all the items that share it")
}

expect complaint("<ACORD/>") == "line 1: <ACORD> is at the top, where <Policy> should be"

expect complaint(policy_xml("").replace("2028", "2027"))
  == "line 1: <Policy> must expire after it takes effect"

test "a building's blank number is 1, and is shown so" {
  building = "<Building address='A' number='{each("", " ")}'/>"
  expect parsed(policy_xml(building)).items.map((key, item) => (copy key, copy item.label))
    == [(ItemKey.of_building("A", "1"), "Building 1 at A")]
  expect parsed(policy_xml("{building}<Building address='A'/>")) fails Invalid { .. }
}
