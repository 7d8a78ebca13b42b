import ./samples { endorsement, fleet, schedule_of }
import ./slots { describe }

fn funds(body: Str) -> List<Text> {
  find_sharers(schedule_of(fleet + body).covers).values().map(slots => describe(slots))
}

const blanket = `<Coverage code="FLOOD"><Limit amount="9"/></Coverage>`

test "a policy-wide limit is one fund, unless it's for each" {
  expect funds(blanket) == ["2 buildings"]
  expect funds(`<Coverage code="FLOOD"><Limit amount="9" applies="each"/></Coverage>`)
    == ["1 building", "1 building"]
}

test "a limit for each building is still shared by the coverages of its code" {
  expect funds(`<Coverage code="BLANKET" items="a"><Limit amount="9" applies="each"/></Coverage>`)
    == ["Building and Contents of 1 building"]
}

test "a shared aggregate stays shared beside a limit for each" {
  limits = `<Limit amount="9" applies="each"/><Limit amount="9" per="aggregate"/>`
  expect funds("<Coverage code='FLOOD'>{limits}</Coverage>").sorted()
    == ["1 building", "1 building", "2 buildings"]
}

test "an endorsement can take a building out of a shared limit" {
  change = `<Change code="FLOOD" items="a"><Limit amount="9"/></Change>`
  expect funds(blanket + endorsement(change)) == ["1 building", "1 building"]
}

test "an endorsement can make separate limits shared" {
  separate = `<Coverage code="FLOOD"><Limit amount="9" applies="each"/></Coverage>`
  change = `<Change code="FLOOD" items="a b"><Limit amount="9"/></Change>`
  expect funds(separate + endorsement(change)) == ["2 buildings"]
}
