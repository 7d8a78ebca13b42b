// Which coverages of which items a clause is about.
import ./codes { Codes, Coverage, Meaning }
import ./elements { Invalid }
import ./items { ItemKey, Kind }
import ./policy { Clause, Policy }

// One coverage of one item. Slots are what's compared between two policies.
pub data Slot { item: ItemKey, coverage: Coverage }

pub fn slots_of(clause: Clause, policy: Policy, codes: Codes) -> Set<Slot> {
  meanings = codes.meanings_of(clause)
  named = clause.items else return policy_wide_slots(meanings, policy)
  var slots = Set<Slot>()
  for item in named {
    if not meanings.any(meaning => meaning.kind == item.kind) {
      message = "the table doesn't say what the code {clause.code} means for a {item.kind.name}"
      fail Invalid { position: clause.source.position, message }
    }

    for meaning in meanings {
      if meaning.kind == item.kind { slots.add(Slot { item, coverage: meaning.coverage }) }
    }
  }

  slots
}

fn policy_wide_slots(meanings: [Meaning], policy: Policy) -> Set<Slot> {
  var slots = Set<Slot>()
  for meaning in meanings {
    for item, _ in policy.items {
      if item.kind == meaning.kind { slots.add(Slot { item, coverage: meaning.coverage }) }
    }
  }

  // A coverage with no item to go to, such as one for hired cars, mustn't drop out of the sheet.
  for meaning in meanings {
    if meaning.kind is :policy or not slots.any(slot => slot.coverage == meaning.coverage) {
      slots.add(Slot { item: ItemKey.of_policy(), coverage: meaning.coverage })
    }
  }

  slots
}

// Returns words such as "3 buildings", or "Building and Contents of 1 building".
pub fn describe(slots: Set<Slot>) -> Text {
  items = Set.of(slots.map(slot => copy slot.item))
  var counts = List<Text>()
  for kind in Kind.all {
    count = items.count(item => item.kind == kind)
    if count == 0 { continue }
    counts.push(
      if kind is :policy { "the policy" } else { count.with_noun(kind.name, "{kind.name}s") }
    )
  }

  // They're sorted so that the same sharers read the same in every column.
  coverages = Set.of(slots.map(slot => "{slot.coverage}")).keys().sorted()
  prefix = if coverages.size > 1 { coverages.join(" and ") + " of " } else { "" }
  prefix + counts.join(" and ")
}
