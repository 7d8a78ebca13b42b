import ./samples { endorsement, fleet, flood_at, offer_of }

fn findings(expiring: Str, quote: Str, insurer: Str = "Acme") -> Map<Slot, Finding> {
  compare(offer_of(expiring, :expiring), offer_of(quote, :quote, insurer))
}

fn fleet_with_flood(terms: Str) -> Text { "{fleet}<Coverage code='FLOOD'>{terms}</Coverage>" }

const limit = `<Limit amount="100"/>`

fn verdict(expiring_terms: Str, quote_terms: Str) -> Verdict {
  findings(fleet_with_flood(expiring_terms), fleet_with_flood(quote_terms))[flood_at("A")].verdict
}

test "two insurers' codes meet through the table" {
  quote = "{fleet}<Coverage code='F1'>{limit}</Coverage>"
  expect findings(fleet_with_flood(limit), quote, "Best").values().map(it => it.verdict)
    == [:same, :same]
}

test "a coverage is missing however the quote came to lack it" {
  quote = each(
    fleet,
    "<Building address='B'/><Coverage code='FLOOD'>{limit}</Coverage>",
    "<Building address='A' number='2'/><Coverage code='FLOOD'>{limit}</Coverage>",
    "{fleet}<Coverage code='FLOOD' items='b'>{limit}</Coverage>",
    "{fleet}<Coverage code='FLD' items='a'>{limit}</Coverage>",
    fleet_with_flood(limit) + endorsement(`<Remove code="FLOOD" items="a"/>`),
    fleet + endorsement(`<Add code="FLOOD"/>`, "2027-03-01"),
  )
  expect findings(fleet_with_flood(limit), quote)[flood_at("A")].verdict == :missing
}

test "a code that isn't in the table can be missing, and is never a gain" {
  quake = "<Coverage code='EQ'>{limit}</Coverage>"
  expect findings(quake, quake, "Best").values().map(it => it.verdict) == [:incomparable, :missing]
  expect findings(quake, quake).values().map(it => it.verdict) == [:same]
  expect findings(fleet, fleet_with_flood(limit))[flood_at("A")].verdict == :added
}

test "an item's unknown code doesn't match another insurer's" {
  quake = "{fleet}<Coverage code='EQ' items='a'>{limit}</Coverage>"
  expect findings(quake, quake, "Best").values().map(it => it.verdict) == [:incomparable, :missing]
}

test "a limit of the policy as a whole is narrower once it's no longer for each" {
  // These are a liability, a code that the table lacks, and vehicles that aren't listed.
  code = each("GL", "EQ", "COLL")
  buildings = "<Building address='A'/><Building address='B'/>"
  separate = "{buildings}<Coverage code='{code}'><Limit amount='100' applies='each'/></Coverage>"
  pooled = separate.replace("each", "shared")
  expect findings(separate, pooled).values().map(it => it.verdict) == [:narrower]
  expect findings(pooled, separate).values().map(it => it.verdict) == [:broader]
  expect findings(separate, pooled.replace("100", "150")).values().map(it => it.verdict)
    == [:incomparable]
}

test "a late endorsement counts in the expiring policy, and is a doubt in a quote" {
  raised = fleet_with_flood(limit)
    + endorsement(`<Change code="FLOOD"><Limit amount="200"/></Change>`, "2028-01-31")
  expect findings(raised, fleet_with_flood(limit))[flood_at("A")].verdict == :narrower
  expect findings(fleet_with_flood(limit), raised)[flood_at("A")].verdict == :incomparable
}

test "a higher limit doesn't make up for a higher deductible" {
  expect verdict(
    limit + `<Deductible amount="1"/>`,
    `<Limit amount="900"/><Deductible amount="2"/>`,
  ) == :narrower
}

test "a term that only one side states isn't compared" {
  term = each(
    `<Deductible amount="0"/>`,
    `<Limit amount="100" per="aggregate"/>`,
    `<Valuation>replacement cost</Valuation>`,
    `<Exclusion/>`,
  )
  expect verdict(limit, limit + term) == :incomparable
    and verdict(limit + term, limit) == :incomparable
  expect verdict(limit + term, term + limit) == :same
}

expect verdict("", "") == :incomparable
expect verdict(limit + "<Except>mud</Except>", limit + "<Except>silt</Except>") == :incomparable

test "an unknown term whose parts have moved isn't the same" {
  (before, after) = each(
    ("<Excluded><Mud/></Excluded><Wind/>", "<Excluded><Mud/><Wind/></Excluded>"),
    ("<P>fire</P><P>wind</P> but not <P>mud</P>", "<P>fire</P> but not <P>wind</P><P>mud</P>"),
  )
  expect verdict("{limit}<Perils>{before}</Perils>", "{limit}<Perils>{after}</Perils>")
    == :incomparable
}

test "an unknown term's text isn't taken for part of an attribute" {
  expect verdict(
    limit + `<Covered perils="fire wind"/>`,
    limit + `<Covered perils="fire">wind</Covered>`,
  ) == :incomparable
}

test "a sublimit that has a new sharer isn't the same, even if their count is" {
  items = fleet + "<Building id='c' address='C'/>"
  terms = "<Limit amount='100' applies='each'/><Sublimit>50</Sublimit>"
  a_and_b = "{items}<Coverage code='FLOOD' items='a b'>{terms}</Coverage>"
  sold = endorsement("<Remove code='FLOOD' items='b'/>")
  (expiring, quote) = each((a_and_b + sold, a_and_b), (a_and_b, a_and_b.replace("a b", "a c")))
  expect findings(expiring, quote)[flood_at("A")].verdict == :incomparable
}

test "replacement cost is broader than actual cash value" {
  new = limit + "<Valuation>Replacement Cost</Valuation>"
  used = limit + "<Valuation>actual cash value</Valuation>"
  expect verdict(new, used) == :narrower and verdict(used, new) == :broader
  expect verdict(new, limit + "<Valuation>agreed value</Valuation>") == :incomparable
}

test "a percentage uses only its own export's value" {
  policy = fleet_with_flood(limit + `<Deductible percent="2" of="value"/>`)
  expect findings(policy, policy)[flood_at("A")].verdict == :same
  expect findings(policy, policy)[flood_at("B")].verdict == :incomparable
  unvalued = policy.replace(` value="1000"`, "")
  expect findings(policy, unvalued)[flood_at("A")].judgments[:deductible] == :unknown_base
}

test "a percentage of a value of 0 isn't compared, in either policy" {
  flat = fleet_with_flood(limit + `<Deductible amount="10"/>`)
  percent = fleet_with_flood(limit + `<Deductible percent="5" of="value"/>`)
  placeholder = percent.replace("1000", each("0", "0.00"))
  expect findings(flat, placeholder)[flood_at("A")].judgments[:deductible] == :unknown_base
  expect findings(placeholder, flat)[flood_at("A")].judgments[:deductible] == :unknown_base
  expect findings(flat, percent.replace("1000", "0.01"))[flood_at("A")].verdict == :broader
}

test "a percentage of the limit is known only if the limit isn't shared" {
  percent = `<Deductible percent="2" of="limit"/>`
  own = `<Limit amount="100" applies="each"/>`
  expect verdict(limit + percent, limit + percent) == :incomparable
  expect verdict(own + percent, own + `<Deductible amount="2"/>`) == :same
}

// Three buildings, each in one of two blankets or uncovered. A loss may be larger than any limit.
type Blanket = first | second
type Amount = Int where 0 <= it <= 3
data Plan { blankets: [Blanket?; 3], amounts: [Amount; 2], is_for_each: [Bool; 2] }

fn Plan.xml(self) -> Text {
  var xml = [0, 1, 2].map(at => "<Building id='{at}' address='{at}'/>").join("")
  for blanket in Blanket.all {
    ids = [0, 1, 2].filter(at => @blankets[at] == blanket).map(at => "{at}").join(" ")
    if ids.is_empty() { continue }
    applies = if @is_for_each[Int(blanket)] { "applies='each'" } else { "" }
    xml.add("<Coverage code='FLOOD' items='{ids}'>")
    xml.add("<Limit amount='{@amounts[Int(blanket)]}' {applies}/></Coverage>")
  }

  xml
}

// What a building is paid for a total loss, once the others have been paid for theirs.
fn Plan.payout(self, building: Int, losses: [Amount; 3]) -> Int {
  blanket = @blankets[building] else return 0
  var left: Int = @amounts[Int(blanket)]
  for other in 0..3 {
    if other != building and @blankets[other] == blanket and not @is_for_each[Int(blanket)] {
      left -= losses[other]
    }
  }

  max(left, 0)
}

test "what's called the same or broader never pays less" (
  before: Plan,
  after: Plan,
  losses: [Amount; 3],
) {
  found = findings(before.xml(), after.xml())
  for at in 0..3 {
    outcome = found.get(flood_at("{at}"))?.verdict
    expect (outcome == :missing) == (before.blankets[at] is not none and after.blankets[at] is none)
    if outcome is some(:same | :broader) {
      expect after.payout(at, losses) >= before.payout(at, losses)
    }

    if outcome is some(:same | :narrower) {
      expect after.payout(at, losses) <= before.payout(at, losses)
    }
  }
}
