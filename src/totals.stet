// Adds up the buildings' limits per occurrence, for each coverage of one policy.
import ./figures { source_text }
import ./grid { Cell }
import ./items { ItemKey }
import ./money { cents_text }
import ./offer { Offer }
import ./sharing { FundId, fund_of }
import ./slots { Coverage }
import ./terms { Limit }

// It's funds that are added up, so a limit counts once however many of the buildings share it.
// `shared` has the limits that the sheet marks as SHARED.
pub data Total {
  buildings: Set<ItemKey> = Set(),
  funds: Set<FundId> = Set(),
  shared: Set<Limit> = Set(),
}

// A coverage has no total unless some building has a limit per occurrence for it.
pub type Totals = Map<Coverage, Total>

pub fn totals_of(offer: Offer) -> Totals {
  var totals = Totals()
  for slot, cover in offer.schedule.covers {
    if slot.item.kind is :building and cover.terms.limits.get(:occurrence) is some(limit) {
      edit total = totals.get_or_insert(slot.coverage, Total {})
      total.buildings.add(slot.item)
      total.funds.add(fund_of(slot, limit))
      if limit.cap is :up_to(_) and offer.allowance(slot, limit).sharers.size > 1 {
        total.shared.add(limit)
      }
    }
  }

  totals
}

// Returns none if the total is unlimited. It may be more than a Money can hold.
fn Total.cents(self) -> i128? {
  var cents: i128 = 0
  for fund in @funds {
    :up_to(amount) = fund.limit.cap else return none
    cents += amount.units
  }

  cents
}

// In the expiring policy's own column, `totals` is `expiring`.
pub fn total_cell(coverage: Coverage, totals: Totals, expiring: Totals) -> Cell {
  total = totals.get(coverage) else return ["-"]
  cents = total.cents()
  amount = cents.map(sum => cents_text(sum)) else "unlimited"
  var cell: Cell = ["{amount} ({total.buildings.size.with_noun("building", "buildings")})"]
  cell += total.source_lines()
  if gap_text(expiring.get(coverage)?.cents(), cents) is some(gap) { cell.push(gap) }
  cell
}

fn Total.source_lines(self) -> List<Text> {
  limits = Set.of(@funds.map(fund => copy fund.limit)).keys()
  limits.sorted_by(limit => limit.source.position.order()).map(limit => {
    source_text(limit.source) + if @shared.has(limit) { " SHARED" } else { "" }
  })
}

fn gap_text(expiring: i128?, quote: i128?) -> Text? {
  (was, now) = (try expiring, try quote)
  if now == was { return none }
  if now < was { "{cents_text(was - now)} less" } else { "{cents_text(now - was)} more" }
}
