import ./samples { endorsement, fleet, offer_of }

fn clause(code: Str, limit: Str, items: Str = "") -> Text {
  named = if items.is_empty() { "" } else { " items='{items}'" }
  "\n<Coverage code='{code}'{named}>\n<Limit {limit}/></Coverage>"
}

// Returns each coverage's name, its total in cents and its count of buildings.
fn summed(clauses: Str) -> List<(Text, i128?, Int)> {
  totals_of(offer_of(fleet + clauses, :quote))
    .map((coverage, total) => ("{coverage}", total.cents(), Int(total.buildings.size)))
}

test "a limit for each building counts for each, and a shared one counts once" {
  expect summed(clause("FLOOD", "amount='1.25' applies='each'")) == [("Flood", 250, 2)]
  expect summed(clause("FLOOD", "amount='1.25'", each("", "a b"))) == [("Flood", 125, 2)]
}

test "two limits of one amount both count" {
  limits = clause("FLOOD", "amount='1'", "a") + clause("FLOOD", "amount='1'", "b")
  expect summed(limits) == [("Flood", 200, 2)]
}

test "a blanket is in the total of each of its coverages" {
  expect summed(clause("BLANKET", "amount='1'")) == [("Building", 100, 2), ("Contents", 100, 2)]
}

test "a shared limit counts only while a building is left to draw on it" {
  (items, cents) = each(("a", 1100), ("a b", 200))
  change = "<Change code='FLOOD' items='{items}'><Limit amount='1' applies='each'/></Change>"
  expect summed(clause("FLOOD", "amount='10'") + endorsement(change)) == [("Flood", cents, 2)]
}

test "one unlimited limit makes the total unlimited" {
  limits = clause("FLOOD", "amount='1'") + clause("FLOOD", "amount='unlimited'", each("a", "b"))
  expect summed(limits) == [("Flood", none, 2)]
}

test "other limits, vehicles and the policy as a whole have no total" {
  expect summed(clause("FLOOD", "amount='1' per='{each("person", "day", "aggregate")}'")) == []
  expect summed(clause(each("COLL", "GL"), "amount='1'")) == []
}

test "the largest limits add up exactly" {
  expect summed(clause("FLOOD", "amount='92233720368547758.07' applies='each'"))
    == [("Flood", i128(Int.max_value()) * 2, 2)]
}

fn quote_cell(coverage: Str, expiring: Str, quote: Str) -> Cell {
  total_cell(
    :mapped(coverage),
    totals_of(offer_of(fleet + quote, :quote)),
    totals_of(offer_of(fleet + expiring, :expiring)),
  )
}

test "a quote that pools the buildings' limits has less, and says that it's shared" {
  apart = clause("FLOOD", "amount='5000' applies='each'")
  expect quote_cell("Flood", apart, clause("FLOOD", "amount='6000'"))
    == ["6,000 (2 buildings)", "[line 4, policy-wide] SHARED", "4,000 less"]
}

const outside = "shared outside this total"

test "a limit that a building shares with its contents says so" {
  limits = clause("BLANKET", "amount='5' applies='each'") + clause("BLDG", "amount='2'", "b")
  expect quote_cell("Building", "", limits)
    == ["7 (2 buildings)", "[line 4, policy-wide] SHARED", "[line 6]", outside]
  expect quote_cell("Contents", "", limits)
    == ["10 (2 buildings)", "[line 4, policy-wide] SHARED", outside]
}

test "a shared limit that's unlimited has no mark" {
  expect quote_cell("Flood", clause("FLOOD", "amount='1'"), clause("FLOOD", "amount='unlimited'"))
    == ["unlimited (2 buildings)", "[line 4, policy-wide]"]
}

test "a blanket that pays for contents too is never more, and may be less" {
  (amount, gap) = each<(Str, List<Text>)>(("12", []), ("10", []), ("8", ["2 less"]))
  cell =
    quote_cell("Building", clause("BLDG", "amount='10'"), clause("BLANKET", "amount='{amount}'"))
  expect cell[2..] == [outside] + gap
}

test "a total is in doubt only for a coverage that's in it" {
  (items, ending) = each(("a", "in doubt"), ("b", "1 more"))
  quote = clause("FLOOD", "amount='2'", "a")
    + "<Coverage code='FLOOD' items='b'/>"
    + endorsement("<Change code='FLOOD' items='{items}'/>")
  expect quote_cell("Flood", clause("FLOOD", "amount='1'"), quote)[2..] == [ending]
}

test "a quote may have more than an expiring total that's shared outside its row" {
  expect quote_cell("Building", clause("BLANKET", "amount='1'"), clause("BLDG", "amount='3'"))[2..]
    == ["2 more"]
}
