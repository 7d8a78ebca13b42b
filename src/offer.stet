// One policy with its coverage worked out, ready to be compared and shown.
import time { Date }
import ./deductibles { Known }
import ./funds { FundId, fund_of }
import ./money { Money }
import ./policy { Policy }
import ./schedule { Schedule }
import ./sharing {
  Holders, Sharers, draws_on, find_holders, find_sharers, holds, is_among, is_holder,
}
import ./slots { Slot }
import ./terms { Limit, Wording }
import ./verdicts { Allowance }

pub type Offer {
  pub readonly policy: Policy,
  pub readonly schedule: Schedule,
  pub readonly sharers: Sharers,
  pub readonly holders: Holders,
}
  claim every fund: FundId, slot: Slot {
    is_among(@sharers, fund, slot) == draws_on(@schedule.covers, fund, slot)
  }
  claim every wording: Wording, slot: Slot {
    is_holder(@holders, wording, slot) == holds(@schedule.covers, wording, slot)
  }

// The expiring policy counts as it stands at its end, and a quote as it would at its start.
pub type Role = expiring | quote

pub fn Role.day_in(self, policy: Policy) -> Date {
  match self {
    :expiring => policy.expires
    :quote => policy.effective
  }
}

pub fn Offer.new(take policy: Policy, take schedule: Schedule) -> Offer {
  sharers = find_sharers(schedule.covers)
  holders = find_holders(schedule.covers)
  Offer { policy, schedule, sharers, holders }
}

// Whether a claim under `other` is paid from the same money as `slot`'s limit. This is what sharing
// means, so it's stated on the terms in force, and not on funds or on `sharers`.
pub spec fn Offer.shares(self, slot: Slot, limit: Limit, other: Slot) -> Bool {
  @schedule.covers.get(other) is some(cover)
    and (other.item == slot.item or not limit.is_for_each)
    and any _, its in cover.terms.limits { its == limit }
}

pub spec fn Offer.is_shared(self, slot: Slot, limit: Limit) -> Bool {
  any other: Slot { other != slot and @shares(slot, limit, other) }
}

pub spec fn Offer.has_wording(self, slot: Slot, wording: Wording) -> Bool {
  holds(@schedule.covers, wording, slot)
}

// `limit` has to be one of the slot's.
pub fn Offer.allowance(self, slot: Slot, limit: Limit) -> Allowance {
  claim result.cap == limit.cap
  claim result.is_pooled == (slot.item.kind is :policy and not limit.is_for_each)
  claim every other: Slot { result.sharers.has(other) == @shares(slot, limit, other) }

  Allowance {
    cap: limit.cap,
    sharers: @sharers[fund_of(slot, limit)],
    is_pooled: slot.item.kind is :policy and not limit.is_for_each,
  }
}

// All that a percentage may be taken of: the item's value in this export unless that's 0, and a
// limit per occurrence that nothing else is paid from.
pub spec fn Offer.knowable(self, slot: Slot) -> Known {
  stated = @policy.items.get(slot.item)?.value
  value: Money? = if stated is some(worth) and worth > 0 { worth } else { none }
  if @schedule.covers.get(slot) is some(cover)
      and cover.terms.limits.get(:occurrence) is some(limit)
      and limit.cap is :up_to(amount)
      and not @is_shared(slot, limit) {
    Known { value, own_limit: amount }
  } else {
    Known { value, own_limit: none }
  }
}

pub fn Offer.known(self, slot: Slot) -> Known {
  claim result == @knowable(slot)

  // An export may give 0 as a placeholder.
  value = @policy.items.get(slot.item)?.value
  Known { value: if value == 0 { none } else { value }, own_limit: @own_limit(slot) }
}

// A percentage of a shared limit might be of all of it or of this item's part, so it isn't known.
fn Offer.own_limit(self, slot: Slot) -> Money? {
  claim result == @knowable(slot).own_limit

  cover = try @schedule.covers.get(slot)
  allowance = @allowance(slot, try cover.terms.limits.get(:occurrence))
  if allowance.cap is :up_to(amount) and allowance.sharers.size == 1 { amount } else { none }
}
