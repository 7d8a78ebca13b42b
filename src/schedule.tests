import ./elements { Invalid }
import ./money { Money }
import ./samples { codes_of, endorsement, fleet, flood_at, parsed, policy_xml, schedule_of }

const base_flood = `<Coverage code="FLOOD"><Limit amount="100"/><Deductible amount="5"/></Coverage>`

// Returns a building's flood limit and deductible, or none if it isn't covered.
fn Schedule.flood_figures(self, address: Str) -> (Money?, Money?)? {
  terms = (try @covers.get(flood_at(address))).terms
  limit: Money? = if terms.limits.get(:occurrence)?.cap is some(:up_to(amount)) {
    amount
  } else {
    none
  }

  deductible: Money? = if terms.deductible?.formula is some(:flat(amount)) { amount } else { none }
  (limit, deductible)
}

fn Schedule.stated(self) -> List<(Slot, Terms, Source)> {
  @covers.map((slot, cover) => (copy slot, copy cover.terms, copy cover.source))
}

test "an item's own term overrides the policy's, and the others are carried down" {
  own = `<Building address="C"><Coverage code="FLOOD"><Limit amount="7"/></Coverage></Building>`
  schedule = schedule_of(own + fleet + base_flood)
  expect schedule.flood_figures("A") == (100, 5) and schedule.flood_figures("C") == (7, 5)
  expect schedule.covers[flood_at("C")].terms.limits[:occurrence].source.origin == :own
  expect schedule.covers[flood_at("C")].terms.deductible?.source.origin == :policy_wide
}

test "a coverage that's removed and added again starts afresh" {
  clauses = `<Remove code="FLOOD"/><Add code="FLOOD" items="a"><Limit amount="9"/></Add>`
  schedule = schedule_of(fleet + base_flood + endorsement(clauses))
  expect schedule.flood_figures("A") == (9, none) and schedule.flood_figures("B") is none
  expect schedule.removals[flood_at("B")].origin == :endorsement("E") and schedule.notes.is_empty()
}

test "two clauses that disagree with no order between them are refused" {
  term = each(`<Limit amount="1"/>`, `<Deductible amount="1"/>`, `<Valuation>x</Valuation>`)
  expect schedule_of(
    "{fleet}<Coverage code='BLDG'>{term}</Coverage>\n<Coverage code='BLANKET'>{term}</Coverage>"
  ) fails Invalid { .. }
}

test "of two endorsements dated before the policy starts, the later one wins" {
  newer = endorsement(`<Change code="FLOOD"><Limit amount="10"/></Change>`, "2026-12-01")
  older = endorsement(`<Change code="FLOOD"><Limit amount="500"/></Change>`, "2026-03-01")
  schedule = schedule_of(fleet + base_flood + each(older + newer, newer + older))
  expect schedule.flood_figures("A") == (10, 5)
}

test "an endorsement with nothing to act on gives no coverage, and is noted" {
  clauses = `<Change code="FLOOD" items="a"><Limit amount="1"/></Change><Remove code="BPP"/>`
  schedule = schedule_of(fleet + endorsement(clauses))
  expect schedule.covers.is_empty()
  expect schedule.notes.map(note => note.message) == [
    "An endorsement changes FLOOD for 1 building, where no such coverage is listed.",
    "An endorsement removes BPP for 2 buildings, where no such coverage is listed.",
  ]
}

test "an endorsement that states no terms for a coverage in force is noted" {
  (tag, verb) = each(("Change", "changes"), ("Add", "adds"))
  items = each("", "items='a'")
  schedule = schedule_of(fleet + base_flood + "\n" + endorsement("\n<{tag} code='FLOOD' {items}/>"))
  expect schedule.stated() == schedule_of(fleet + base_flood).stated()
  expect schedule.notes.map(note => "{note.position}: {note.message}")
    == ["line 4: An endorsement {verb} FLOOD, and doesn't say what that changes."]
}

test "an endorsement that gives a coverage or states any term isn't noted" {
  term = each(`<Limit amount="1"/>`, `<Deductible amount="1"/>`, `<Valuation>x</Valuation>`, "<X/>")
  clauses = "<Change code='FLOOD'>{term}</Change><Add code='BLDG' items='a'/><Add code='BLDG'/>"
  expect schedule_of(fleet + base_flood + endorsement(clauses)).notes.is_empty()
}

test "an endorsement that comes later is announced and not applied" {
  schedule =
    schedule_of(fleet + base_flood + endorsement(`<Remove code="FLOOD" items="a"/>`, "2027-02-02"))
  expect schedule.flood_figures("A") == (100, 5) and schedule.notes.size == 1
  expect schedule.covers[flood_at("A")].terms.wordings.map(wording => wording.text)
    == ["removes FLOOD on 2027-02-02"]
  expect schedule.covers[flood_at("B")].terms.wordings.is_empty()
}

// Returns the lines that put a building's flood coverage in doubt.
fn Schedule.doubts(self, address: Str) -> List<Int> {
  @covers[flood_at(address)].doubts.map(source => source.position.line)
}

const change_a = `<Change code="FLOOD" items="a"><Limit amount="1"/></Change>`
const change_all = `<Change code="FLOOD"><Deductible amount="2"/></Change>`

// The first clause is on line 3, and each has a line and an endorsement of its own.
fn one_by_one(clauses: [Str]) -> Schedule {
  endorsements = clauses.map(clause => endorsement("\n{clause}"))
  schedule_of(fleet + base_flood + endorsements.join(""))
}

test "a policy-wide clause gets one note, for the first clause that it may undo" {
  schedule = one_by_one([change_a.replace(`"a"`, `"b"`), change_a, change_all, change_all])
  expect schedule.notes.map(note => "{note.position}: {note.message}")
    == [5, 6].map(line => "line {line}: This clause may undo the one at line 3, of the same date.")
  expect schedule.doubts("A") == [5, 6] and schedule.doubts("B") == [5, 6]
}

test "a clause undoes none that's after it, in its endorsement, or of another date or coverage" {
  endorsements = each(
    endorsement(change_all) + endorsement(change_a),
    endorsement(change_a + change_all),
    endorsement(change_a, "2027-01-31") + endorsement(change_all),
    endorsement(`<Add code="BLDG" items="a"/>`) + endorsement(change_all),
  )
  schedule = schedule_of(fleet + base_flood + endorsements)
  expect schedule.notes.is_empty() and schedule.doubts("A").is_empty()
}

test "a removal clears a coverage's doubts, and their notes stay" {
  schedule = one_by_one([change_a, change_all, `<Remove code="FLOOD"/>`, `<Add code="FLOOD"/>`])
  expect schedule.notes.map(note => note.position.line) == [4, 5, 6]
  expect schedule.doubts("A") == [6] and schedule.doubts("B").is_empty()
}

test "a clause that raises two doubts is cited once" {
  schedule = one_by_one([change_a, `<Change code="FLOOD"/>`])
  expect schedule.notes.size == 2 and schedule.doubts("A") == [4]
}

test "a shared limit raises no doubt if it's left for some coverage before the endorsements" {
  blanket = `<Coverage code="BLANKET"><Limit amount="9"/></Coverage>`
  own = `<Coverage code="FLOOD" items="b"><Limit amount="1"/></Coverage>`
  schedule = schedule_of(
    fleet + each(
      blanket + `<Coverage code="BLDG" items="a b"><Limit amount="1" applies="each"/></Coverage>`,
      base_flood + own + endorsement(change_a),
    )
  )
  expect schedule.notes.size == 1 and schedule.covers.all((_, cover) => cover.doubts.is_empty())
}

// Returns the notes, and the coverages that are in doubt, when a blanket meets other limits.
fn under_blanket(limit: Str, others: Str) -> (List<Text>, List<Text>) {
  schedule = schedule_of("{fleet}<Coverage code='BLANKET'><Limit {limit}/></Coverage>{others}")
  doubted = schedule.covers.filter((_, cover) => not cover.doubts.is_empty()).keys()
  (
    schedule.notes.map(note => copy note.message),
    doubted.map(slot => "{slot.item.identity} {slot.coverage}"),
  )
}

const own_shell = `<Coverage code="BLDG" items="a"><Limit amount="1"/></Coverage>`
const own_contents = `<Coverage code="BPP" items="a"><Limit amount="1"/></Coverage>`

test "a blanket for each is a cap on just the buildings that have nothing left to draw on it" {
  (others, hidden, doubted) = each<(Str, Str, List<Text>)>(
    (own_shell + own_contents, "Building and Contents of 1", ["a#1 Building", "a#1 Contents"]),
    (own_shell + own_contents.replace(`"a"`, `"b"`), "Building and Contents of 2", []),
    (own_shell, "1", []),
  )
  ([note], found) =
    under_blanket("amount='9' applies='each'", others) else panic("there's one note")
  expect note.starts_with("This shared limit isn't shown for {hidden} building")
  expect found == doubted
}

test "an unlimited blanket is simply overridden" {
  limit = "amount='unlimited' applies='{each("each", "shared")}'"
  expect under_blanket(limit, own_shell + own_contents) == ([], [])
}

test "unknown terms add up" {
  policy_wide = `<Coverage code="FLOOD"><Except>mud</Except><Sublimit>50</Sublimit></Coverage>`
  schedule = schedule_of(
    fleet + policy_wide + `<Coverage code="FLOOD" items="a"><Except>9</Except></Coverage>`
  )
  expect schedule.covers[flood_at("A")].terms.wordings.map(wording => wording.text)
    == ["mud", "50", "9"]
}

table Verb | tag: Str {
  add      | "Add"
  change   | "Change"
  remove   | "Remove"
}

table Reach | attribute: Str {
  both      | ""
  a         | "items='a'"
  b         | "items='b'"
}

// The policy starts in February.
table Month | date: Str {
  november  | "2026-11-01"
  january   | "2027-01-01"
  february  | "2027-02-01"
  march     | "2027-03-01"
  april     | "2027-04-01"
  may       | "2027-05-01"
}

data Amendment { verb: Verb, reach: Reach, month: Month, limit: u8?, deductible: u8? }

fn Amendment.xml(self) -> Text {
  limit = @limit.map(amount => "<Limit amount='{amount}'/>") else ""
  deductible = @deductible.map(amount => "<Deductible amount='{amount}'/>") else ""
  terms = if @verb is :remove { "" } else { limit + deductible }
  clause = "<{@verb.tag} code='FLOOD' {@reach.attribute}>{terms}</{@verb.tag}>"
  endorsement(clause, @month.date)
}

fn in_april(amendments: [Amendment]) -> Schedule {
  policy = parsed(policy_xml(amendments.map(it => it.xml()).join("") + fleet + base_flood))
  Schedule.on(Date.of(2027, 4, 1) else panic("it's a date"), policy, codes_of(policy))
}

// Follows one building through the months up to April.
fn modeled(building: Reach, amendments: [Amendment]) -> (Money?, Money?)? {
  var is_covered = true, limit: Money? = 100, deductible: Money? = 5
  for month in Month.all.filter(month => month is not :may) {
    for amendment in amendments {
      if amendment.month != month or not [:both, building].has(amendment.reach) { continue }
      if amendment.verb is :remove {
        is_covered = false
        limit = none
        deductible = none
      } else if is_covered or amendment.verb is :add {
        is_covered = true
        if amendment.limit is some(amount) { limit = Money.units(Int(amount) * 100) }
        if amendment.deductible is some(amount) { deductible = Money.units(Int(amount) * 100) }
      }
    }
  }

  if is_covered { (limit, deductible) } else { none }
}

test "endorsements in any order match a plain model" (amendments: List<Amendment>) {
  schedule = in_april(amendments)
  expect schedule.flood_figures("A") == modeled(:a, amendments)
  expect schedule.flood_figures("B") == modeled(:b, amendments)
}

test "figures that hang on the order of an item's endorsement and a policy-wide one are in doubt" (
  earlier: List<Amendment>,
  one: Amendment,
  other: Amendment,
) {
  named = Amendment { ..one, reach: :a, month: :april }
  policy_wide = Amendment { ..other, reach: :both, month: :april }
  schedule = in_april(earlier + [named, policy_wide])
  figures = schedule.flood_figures("A")
  if figures is not none and figures != modeled(:a, earlier + [policy_wide, named]) {
    expect not schedule.doubts("A").is_empty()
  }
}
