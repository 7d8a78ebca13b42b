// One policy with its coverage worked out, ready to be compared and shown.
import ./codes { CodeTable }
import ./deductibles { Known }
import ./money { Money }
import ./policy { Policy }
import ./schedule { Schedule }
import ./sharing { Sharers, find_sharers, fund_of }
import ./slots { Slot }
import ./terms { Limit, Terms }
import ./verdicts { Allowance }

pub type Offer {
  pub readonly policy: Policy,
  pub readonly schedule: Schedule,
  pub readonly sharers: Sharers,
}

// The expiring policy counts as it stands at its end, and a quote as it would at its start.
pub type Role = expiring | quote

pub fn Offer.new(take policy: Policy, role: Role, code_table: CodeTable) -> Offer {
  day = match role {
    :expiring => policy.expires
    :quote => policy.effective
  }

  schedule = Schedule.on(day, policy, code_table)
  sharers = find_sharers(schedule.covers)
  Offer { policy, schedule, sharers }
}

// `limit` has to be one of the slot's.
pub fn Offer.allowance(self, slot: Slot, limit: Limit) -> Allowance {
  Allowance { cap: limit.cap, sharers: @sharers[fund_of(slot, limit)] }
}

pub fn Offer.known(self, slot: Slot, terms: Terms) -> Known {
  Known { value: @policy.items.get(slot.item)?.value, own_limit: @own_limit(slot, terms) }
}

// A percentage of a shared limit might be of all of it or of this item's part, so it isn't known.
fn Offer.own_limit(self, slot: Slot, terms: Terms) -> Money? {
  allowance = @allowance(slot, try terms.limits.get(:occurrence))
  if allowance.cap is :up_to(amount) and allowance.sharers.size == 1 { amount } else { none }
}
