import ./comparison { compare }
import ./samples { flood_at, offer_of }

fn buildings(ids: Str) -> Text {
  ids.words().map(id => "<Building id='{id}' address='{id}'/>").join("")
}

// Asks about a term that differs in a coverage of building a.
fn is_explained(before: Str, after: Str, topic: Topic, coverage: Str = "Flood") -> Bool {
  expiring = offer_of(before, :expiring)
  quote = offer_of(after, :quote)
  slot = Slot { ..flood_at("a"), coverage: :mapped(coverage) }
  expect compare(expiring, quote)[slot].judgments[topic] != :equal
  var turnover = Turnover(expiring, quote)
  turnover.explains(slot, topic)
}

const blanket = `<Coverage code="FLOOD"><Limit amount="100"/></Coverage>`
const limit = Topic.limit(:occurrence)

test "a blanket that gains, loses or swaps a building is explained, unless its amount changes" {
  expiring = buildings("a b c") + blanket
  quote = buildings(each("a b c d", "a b", "a b d", "a d")) + blanket
  expect is_explained(expiring, quote, limit)
  amount = each("99.99", "100.01", "unlimited")
  expect not is_explained(expiring, quote.replace("100", amount), limit)
}

test "a limit that one building has to itself, in either policy, isn't explained" {
  (alone, together) = (buildings("a") + blanket, buildings("a b") + blanket)
  expect not is_explained(alone, together, limit) and not is_explained(together, alone, limit)
}

test "one building's two coverages aren't several sharers" {
  both = blanket.replace("FLOOD", "BLANKET")
  expect not is_explained(buildings("a") + both, buildings("a b") + both, limit, "Building")
  expect is_explained(buildings("a b") + both, buildings("a b c") + both, limit, "Building")
}

test "a building and a vehicle are several sharers, and the policy as a whole isn't one" {
  building = flood_at("a")
  expect has_several_items(Set.of([building, Slot { ..building, item: ItemKey.of_vehicle("V") }]))
  expect not has_several_items(Set.of([building, Slot { ..building, item: ItemKey.of_policy() }]))
}

test "a sharer that both policies list can't join or leave" {
  partial = buildings("a b c") + blanket.replace("code=", "items='a b' code=")
  whole = buildings("a b c d") + blanket
  expect not is_explained(partial, whole, limit) and not is_explained(whole, partial, limit)

  shells = buildings("a b c") + blanket.replace("FLOOD", "BLDG")
  expect not is_explained(shells, whole.replace("FLOOD", "BLANKET"), limit, "Building")
}

fn sublimit(text: Str, items: Str) -> Text {
  "<Coverage code='FLOOD' items='{items}'><Sublimit>{text}</Sublimit></Coverage>"
}

test "of several unknown terms, each that differs has to be explained" {
  (was, now, expected) = each(
    (sublimit("5", "a"), sublimit("5", "a"), true),
    (sublimit("5", "a b"), sublimit("5", "a b"), true),
    (sublimit("5", "a b"), sublimit("5", "a b d"), true),
    (sublimit("mud", "a"), sublimit("mud", "a b"), true),
    (sublimit("5", "a"), sublimit("5", "a d"), false),
    (sublimit("5", "a b"), sublimit("5", "a b c"), false),
    (sublimit("5", "a b"), sublimit("6", "a b d"), false),
    (sublimit("mud", "a"), sublimit("silt", "a"), false),
    (sublimit("5", "a b"), "", false),
    ("", sublimit("5", "a b"), false),
  )
  expiring = buildings("a b c") + sublimit("9", "a b c") + was
  quote = buildings("a b c d") + sublimit("9", "a b c d") + now
  expect is_explained(expiring, quote, :wording("Sublimit")) == expected
}
