// Works out each version of an export's policy, and compares a quote's with the expiring policy's.
import ./codes { Codes }
import ./comparison { Finding, compare, is_missing }
import ./itemless { Itemless, compare_itemless, is_apart, itemless_versions }
import ./offer { Offer, Role }
import ./policy { Policy }
import ./schedule { Schedule }
import ./slots { Slot }

// `listed` is the policy with the items that it lists.
pub data Export { file: Text, listed: Offer, itemless: List<Itemless> }

pub fn Export.new(file: Str, take policy: Policy, role: Role, codes: Codes) -> Export {
  schedule = Schedule.on(role.day_in(policy), policy, codes)
  listed = Offer(policy, schedule)
  Export { file, itemless: itemless_versions(listed, role, codes), listed }
}

// The findings for `itemless_rows` are on the itemless versions, and the rest on the listed ones.
pub data Comparison { findings: Map<Slot, Finding>, itemless_rows: Set<Slot> }

pub fn compare_exports(expiring: Export, quote: Export) -> Comparison {
  claim marks_the_missing(result.findings, expiring, quote)

  var findings = compare(expiring.listed, quote.listed)
  itemless_findings =
    compare_itemless(expiring.itemless, expiring.listed.policy, quote.itemless, quote.listed.policy)
  spec listed = findings
  for slot, finding in itemless_findings {
    invariant every other: Slot {
      is_done = itemless_findings.has(other) and not _rest.has(other)
      identical(
        findings.get(other),
        if is_done { itemless_findings.get(other) } else { listed.get(other) },
      )
    }

    findings[slot] = finding
  }

  Comparison { findings, itemless_rows: Set.of(itemless_findings.keys()) }
}

// The findings say missing for just the coverages that the quote lacks, and never in an itemless
// row.
pub spec fn marks_the_missing(
  findings: Map<Slot, Finding>,
  expiring: Export,
  quote: Export,
) -> Bool {
  every slot: Slot {
    (findings.get(slot) is some(finding) and finding.verdict is :missing)
      == (is_missing(slot, expiring.listed, quote.listed)
        and not is_itemless_row(slot, expiring, quote))
  }
}

// Both have the coverage policy-wide, and list no item of its kind in common. An item's own row is
// never such a row.
spec fn is_itemless_row(slot: Slot, expiring: Export, quote: Export) -> Bool {
  slot.item.kind is :policy
    and is_apart(expiring.itemless, slot, expiring.listed.policy, quote.listed.policy)
    and is_apart(quote.itemless, slot, expiring.listed.policy, quote.listed.policy)
}
