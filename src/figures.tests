import ./samples { endorsement, fleet, flood_at, offer_of }

// The items are on line 2, and the terms start on line 4.
fn shown(terms: Str, topic: Topic, address: Str = "A") -> Text? {
  figures = Figures(offer_of("{fleet}\n<Coverage code='FLOOD'>\n{terms}</Coverage>", :quote))
  slot = flood_at(address)
  (try figures.cell(slot, figures.offer.schedule.covers[slot], topic)).join(" ")
}

test "a shared limit says so beside its amount, for every building" {
  expect shown(`<Limit amount="5000"/>`, :limit(:occurrence), each("A", "B"))
    == "5,000 SHARED by 2 buildings [line 4, policy-wide]"
  expect shown(`<Limit amount="5000" applies="each"/>`, :limit(:occurrence))
    == "5,000 for each [line 4, policy-wide]"
  expect shown(`<Limit amount="5000"/>`, :limit(:aggregate)) is none
}

test "a percentage shows its working, and where its base came from" {
  of_value = `<Deductible percent="2.5" of="value" minimum="10"/>`
  expect shown(of_value, :deductible)
    == "25 (2.5% of 1,000, at least 10) [line 4, policy-wide] [value: line 2]"
  expect shown(of_value, :deductible, "B")
    == "2.5% of a value that isn't stated, at least 10 [line 4, policy-wide]"

  of_limit = "<Deductible percent='1' of='limit'/>\n<Limit amount='300' applies='each'/>"
  expect shown(of_limit, :deductible) == "3 (1% of 300) [line 4, policy-wide] [limit: line 5]"
  expect shown(of_limit.replace("each", "shared"), :deductible)
    == "1% of a limit that's shared or not a stated amount [line 4, policy-wide]"
}

test "each unknown term has its own source" {
  expect shown("<Except>mud</Except>\n<Except/>\n<Other/>", :wording("Except"))
    == "mud [line 4, policy-wide] stated [line 5, policy-wide]"
}

test "an unknown term with a number says which of the items that it names still have it" {
  sublimit = "<Sublimit>50</Sublimit>"
  change = endorsement("<Change code='FLOOD'>{sublimit}</Change>")
  removal = endorsement("<Remove code='FLOOD' items='b'/>")
  (clauses, text) = each(
    ("<Coverage code='FLOOD'>{sublimit}</Coverage>", "50 (stated once for 3 buildings)"),
    ("<Coverage code='FLOOD' items='a'/>{change}", "50"),
    ("<Coverage code='FLOOD' items='a b'/>{change}", "50 (stated once for 2 buildings)"),
    ("<Coverage code='FLOOD' items='a b'>{sublimit}</Coverage>{removal}", "50"),
  )
  figures = Figures(offer_of("{fleet}<Building address='C'/>{clauses}", :quote))
  cover = figures.offer.schedule.covers[flood_at("A")]
  expect (try figures.cell(flood_at("A"), cover, :wording("Sublimit")))[0] == text
}
