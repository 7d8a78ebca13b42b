// Adds up the buildings' limits per occurrence, for each coverage of one policy.
import ./codes { Coverage }
import ./figures { source_text }
import ./funds { FundId, fund_of }
import ./grid { Cell }
import ./items { ItemKey }
import ./money { cents_text }
import ./offer { Offer }
import ./slots { Slot }
import ./terms { Limit }

// It's funds that are added up, so a limit counts once however many of the buildings share it.
// `shared` has the limits that the sheet marks as SHARED.
pub data Total {
  buildings: Set<ItemKey> = Set(),
  funds: Set<FundId> = Set(),
  shared: Set<Limit> = Set(),
  is_shared_outside: Bool = false,
  is_in_doubt: Bool = false,
}

// A coverage has no total unless some building has a limit per occurrence for it.
pub type Totals = Map<Coverage, Total>

spec fn counted_limit(offer: Offer, slot: Slot) -> Limit? {
  if slot.item.kind is not :building { return none }
  (try offer.schedule.covers.get(slot)).terms.limits.get(:occurrence)
}

spec fn has_building(totals: Totals, slot: Slot) -> Bool {
  totals.get(slot.coverage) is some(total) and total.buildings.has(slot.item)
}

spec fn has_fund(totals: Totals, coverage: Coverage, fund: FundId) -> Bool {
  totals.get(coverage) is some(total) and total.funds.has(fund)
}

spec fn is_paid_from(offer: Offer, slot: Slot, fund: FundId) -> Bool {
  counted_limit(offer, slot) == fund.limit
    and if fund.limit.is_for_each { fund.item == slot.item } else { fund.item is none }
}

spec fn is_marked(totals: Totals, offer: Offer, slot: Slot) -> Bool {
  some(limit) = counted_limit(offer, slot) else return true
  totals.get(slot.coverage) is some(total)
    and (total.is_in_doubt or not is_in_doubt(offer, slot))
    and (total.is_shared_outside or not is_shared_outside(offer, slot, limit))
}

pub fn totals_of(offer: Offer) -> Totals {
  // A total has just the buildings with a limit that counts, and just the funds that pay those.
  claim every slot: Slot {
    has_building(result, slot) == (counted_limit(offer, slot) is not none)
  }

  claim every coverage: Coverage, fund: FundId {
    has_fund(result, coverage, fund) == any slot: Slot {
      slot.coverage == coverage and is_paid_from(offer, slot, fund)
    }
  }

  // Its figure is marked if any of those is in doubt, or pays for anything else too.
  claim every slot: Slot { is_marked(result, offer, slot) }

  var totals = Totals()
  for slot, cover in offer.schedule.covers {
    invariant every done: Slot {
      has_building(totals, done) == (counted_limit(offer, done) is not none and not _rest.has(done))
    }

    invariant every coverage: Coverage, fund: FundId {
      has_fund(totals, coverage, fund) == any done: Slot {
        done.coverage == coverage and is_paid_from(offer, done, fund) and not _rest.has(done)
      }
    }

    invariant every done: Slot { _rest.has(done) or is_marked(totals, offer, done) }

    if slot.item.kind is :building and cover.terms.limits.get(:occurrence) is some(limit) {
      edit total = totals.get_or_insert(slot.coverage, Total {})
      total.buildings.add(slot.item)
      if not cover.doubts.is_empty() { total.is_in_doubt = true }

      // A blanket's sharers are visited once, and not again for each of its buildings.
      if not total.funds.add(fund_of(slot, limit)) or limit.cap is :unlimited { continue }
      sharers = offer.allowance(slot, limit).sharers
      if sharers.size > 1 { total.shared.add(limit) }
      if sharers.any(other => other.coverage != slot.coverage or other.item.kind is not :building) {
        total.is_shared_outside = true
      }
    }
  }

  totals
}

spec fn cents_in(limit: Limit) -> Int {
  if limit.cap is :up_to(amount) { amount.units } else { 0 }
}

// Returns none if the total is unlimited. It may be more than a Money can hold.
fn Total.cents(self) -> i128? {
  claim (result is none) == any fund in @funds { fund.limit.cap is :unlimited }
  claim if result is some(sum) { sum == @funds.keys().sum(fund => cents_in(fund.limit)) }

  var cents: i128 = 0
  for fund in @funds {
    :up_to(amount) = fund.limit.cap else return none
    cents += amount.units
  }

  cents
}

// In the expiring policy's own column, `totals` is `expiring`.
pub fn total_cell(coverage: Coverage, totals: Totals, expiring: Totals) -> Cell {
  claim if totals.get(coverage) is some(total) and (total.is_shared_outside or total.is_in_doubt) {
    result.last() is some(line) and not line.ends_with("more")
  }

  total = totals.get(coverage) else return ["-"]
  cents = total.cents()
  amount = cents.map(sum => cents_text(sum)) else "unlimited"
  var cell: Cell = ["{amount} ({total.buildings.size.with_noun("building", "buildings")})"]
  cell += total.source_lines()
  if total.is_shared_outside { cell.push("shared outside this total") }
  if total.is_in_doubt { cell.push("in doubt") }
  may_overstate = total.is_shared_outside or total.is_in_doubt
  if gap_text(expiring.get(coverage)?.cents(), cents, may_overstate) is some(gap) { cell.push(gap) }
  cell
}

fn Total.source_lines(self) -> List<Text> {
  limits = Set.of(@funds.map(fund => copy fund.limit)).keys()
  limits.sorted_by(limit => limit.source.position.order()).map(limit => {
    source_text(limit.source) + if @shared.has(limit) { " SHARED" } else { "" }
  })
}

fn gap_text(expiring: i128?, quote: i128?, may_overstate: Bool) -> Text? {
  claim if may_overstate and result is some(text) { not text.ends_with("more") }

  (was, now) = (try expiring, try quote)
  if now < was { return "{cents_text(was - now)} less" }
  if now == was or may_overstate { none } else { "{cents_text(now - was)} more" }
}

// The harm that mustn't happen: a blanket is totaled as if each building had it to itself.
pub proof fn a_blanket_counts_once(offer: Offer, totals: Totals, first: Slot, blanket: Limit) {
  require identical(totals, totals_of(offer))
  require not blanket.is_for_each and counted_limit(offer, first) == blanket
  require every slot: Slot {
    if slot.coverage == first.coverage and counted_limit(offer, slot) is some(limit) {
      limit == blanket
    }
  }

  claim if blanket.cap is :up_to(amount) {
    totals.get(first.coverage)?.cents() is some(cents) and cents == amount.units
  }

  spec fund = FundId { limit: blanket, item: none }
  prove is_paid_from(offer, first, fund)
  prove has_fund(totals, first.coverage, fund)
  spec funds = totals[first.coverage].funds
  prove every other in funds { has_fund(totals, first.coverage, other) and other == fund }
  prove funds.size == 1
  prove funds.keys() == [fund]
}

// Nor may a total say "more" if one of its coverages is in doubt, or its money pays for other
// things.
pub proof fn no_false_gain(
  offer: Offer,
  totals: Totals,
  expiring: Totals,
  slot: Slot,
  limit: Limit,
) {
  require identical(totals, totals_of(offer)) and counted_limit(offer, slot) == limit
  require is_in_doubt(offer, slot) or is_shared_outside(offer, slot, limit)

  claim total_cell(slot.coverage, totals, expiring).last() is some(line)
    and not line.ends_with("more")
}

spec fn is_in_doubt(offer: Offer, slot: Slot) -> Bool {
  offer.schedule.covers.get(slot) is some(cover) and not cover.doubts.is_empty()
}

spec fn is_shared_outside(offer: Offer, slot: Slot, limit: Limit) -> Bool {
  limit.cap is :up_to(_) and any other: Slot {
    offer.shares(slot, limit, other)
      and (other.coverage != slot.coverage or other.item.kind is not :building)
  }
}
