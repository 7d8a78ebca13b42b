// Compares policy-wide terms by themselves. Otherwise they'd only be compared on the items that
// both policies list, and there may be none. It's done on an *itemless version* of each policy,
// which is the policy as it would be if it listed no item of some kinds.
import ./codes { Codes, Coverage }
import ./comparison { Finding, compare }
import ./items { ItemKey, Kind }
import ./offer { Offer, Role }
import ./policy { Clause, Policy }
import ./schedule { Schedule }
import ./slots { Slot }

// `offer` lists no item of these kinds. `slots` has its policy-wide coverages of those kinds, which
// are then under the policy as a whole. Its other coverages may be incomplete.
pub type Itemless { kinds: List<Kind>, pub readonly slots: Set<Slot>, pub readonly offer: Offer }
  claim every slot in @slots {
    slot.item.kind is :policy and @offer.schedule.covers.has(slot)
  }

pub fn itemless_versions(listed: Offer, role: Role, codes: Codes) -> List<Itemless> {
  var by_kinds = Map<List<Kind>, Set<Coverage>>()
  listed_kinds = Set.of(listed.policy.items.map((item, _) => item.kind))
  for coverage, kinds in policy_wide_kinds(listed.policy, codes) {
    // Terms that are already under the policy as a whole mustn't give way to those of its items.
    if kinds.has_any(listed_kinds) and listed.schedule.covers.has(whole(coverage)) { continue }
    by_kinds.get_or_insert(Kind.all.filter(kind => kinds.has(kind)), Set()).add(coverage)
  }

  by_kinds.map((kinds, coverages) => {
    policy = without_items(listed.policy, kinds, coverages, codes)

    // Two kinds of item may each have their own clause, which only clash here.
    schedule = Schedule.on(role.day_in(policy), policy, codes, on_tie: :doubt)
    offer = Offer(policy, schedule)
    slots = Set.of(offer.schedule.covers.keys())
      .filter(slot => slot.item.kind is :policy and coverages.has(slot.coverage))
    Itemless { kinds, slots, offer }
  })
}

fn whole(coverage: Coverage) -> Slot { Slot { item: ItemKey.of_policy(), coverage } }

// Returns the kinds of item that each coverage is given to by policy-wide clauses.
fn policy_wide_kinds(policy: Policy, codes: Codes) -> Map<Coverage, Set<Kind>> {
  var kinds = Map<Coverage, Set<Kind>>()
  for clause in policy.clauses {
    if clause.items is not none or clause.action is not :add { continue }
    for meaning in codes.meanings_of(clause) {
      kinds.get_or_insert(meaning.coverage, Set()).add(meaning.kind)
    }
  }

  kinds
}

// Returns the policy without its items of these kinds. So that it isn't all worked out again, this
// keeps only the clauses on these coverages, and on any that may share a term with them.
fn without_items(policy: Policy, kinds: [Kind], coverages: Set<Coverage>, codes: Codes) -> Policy {
  var related = Set<Coverage>()
  for clause in policy.clauses {
    meanings = codes.meanings_of(clause)
    if meanings.any(meaning => coverages.has(meaning.coverage)) {
      for meaning in meanings { related.add(meaning.coverage) }
    }
  }

  clauses = policy.clauses.filter_map(clause => {
    if not codes.meanings_of(clause).any(meaning => related.has(meaning.coverage)) { return none }
    items = clause.items.map(named => named.filter(item => not kinds.has(item.kind)))
    if items?.size == 0 { none } else { Clause { ..clause, items } }
  })

  Policy { ..policy, items: policy.items.filter((item, _) => not kinds.has(item.kind)), clauses }
}

// Returns a finding for each coverage that both have policy-wide, with no item of its kind in
// common. It's in place of any that `compare` gives for the policies as they are.
pub fn compare_itemless(
  expiring: [Itemless],
  before: Policy,
  quote: [Itemless],
  after: Policy,
) -> Map<Slot, Finding> {
  claim every slot: Slot {
    result.has(slot)
      == (is_apart(expiring, slot, before, after) and is_apart(quote, slot, before, after))
  }

  claim every slot, finding in result {
    slot.item.kind is :policy and finding.verdict is not :missing
  }

  var findings = Map<Slot, Finding>()
  for at, was in expiring {
    invariant every slot: Slot {
      findings.has(slot)
        == (is_apart(expiring[..at], slot, before, after) and is_apart(quote, slot, before, after))
    }

    if was.has_item_in_both(before, after) { continue }
    spec earlier = findings
    for its, now in quote {
      invariant every slot: Slot {
        findings.has(slot)
          == (earlier.has(slot)
            or (was.slots.has(slot) and is_apart(quote[..its], slot, before, after)))
      }

      if now.has_item_in_both(before, after) { continue }
      found = compare(was.offer, now.offer)
      for slot in was.slots.intersection(now.slots) { findings[slot] = found[slot] }
    }
  }

  findings
}

fn Itemless.has_item_in_both(self, before: Policy, after: Policy) -> Bool {
  before.items.any((item, _) => @kinds.has(item.kind) and after.items.has(item))
}

pub spec fn is_apart(versions: [Itemless], slot: Slot, before: Policy, after: Policy) -> Bool {
  any version in versions {
    version.slots.has(slot) and every item, _ in before.items {
      not (version.kinds.has(item.kind) and after.items.has(item))
    }
  }
}
