// When a difference is put down to added or dropped items, for the claims in turnover.stet.
part of turnover

// Its amount or text is unchanged, several items share it in each policy, and its sharers differ
// only by items that are added or dropped.
pub spec fn is_due_to_turnover(slot: Slot, topic: Topic, expiring: Offer, quote: Offer) -> Bool {
  some(before) = expiring.schedule.covers.get(slot) else return false
  some(after) = quote.schedule.covers.get(slot) else return false
  match topic {
    :limit(basis) => before.terms.limits.get(basis) is some(was)
      and after.terms.limits.get(basis) is some(now)
      and was.cap == now.cap
      and expiring.sharers.get(fund_of(slot, was)) is some(earlier)
      and quote.sharers.get(fund_of(slot, now)) is some(later)
      and is_reshared(earlier, later, expiring, quote)
    :wording(name) => {
      was = before.terms.wordings.filter(wording => wording.name == name)
      now = after.terms.wordings.filter(wording => wording.name == name)
      was.size == now.size
        and every at in 0..was.size { is_at_most_reshared(was[at], now[at], expiring, quote) }
    }
    :deductible | :valuation | :doubt => false
  }
}

spec fn is_at_most_reshared(was: Wording, now: Wording, expiring: Offer, quote: Offer) -> Bool {
  was.text == now.text
    and (not was.may_be_limit()
      or (expiring.holders.get(was) is some(earlier)
        and quote.holders.get(now) is some(later)
        and (have_same_slots(earlier, later) or is_reshared(earlier, later, expiring, quote))))
}

spec fn is_reshared(earlier: Set<Slot>, later: Set<Slot>, expiring: Offer, quote: Offer) -> Bool {
  are_several(earlier) and are_several(later) and every slot: Slot {
    if stays(slot.item, expiring, quote) { earlier.has(slot) == later.has(slot) }
  }
}

spec fn stays(item: ItemKey, expiring: Offer, quote: Offer) -> Bool {
  expiring.policy.items.has(item) == quote.policy.items.has(item)
}

spec fn are_several(slots: Set<Slot>) -> Bool {
  any one in slots {
    any other in slots {
      one.item != other.item and one.item.kind is not :policy and other.item.kind is not :policy
    }
  }
}

spec fn are_kept<Term: Key>(
  kept: Map<Term, Set<Slot>>,
  sharers: Map<Term, Set<Slot>>,
  expiring: Offer,
  quote: Offer,
) -> Bool {
  every term: Term {
    kept.has(term) == (sharers.get(term) is some(slots) and are_several(slots))
  }
    and every term, remaining in kept {
      sharers.get(term) is some(slots) and is_left_of(remaining, slots, expiring, quote)
    }
}

spec fn is_left_of(remaining: Set<Slot>, slots: Set<Slot>, expiring: Offer, quote: Offer) -> Bool {
  every slot: Slot {
    remaining.has(slot) == (slots.has(slot) and stays(slot.item, expiring, quote))
  }
}

spec fn have_same_slots(slots: Set<Slot>, others: Set<Slot>) -> Bool {
  every slot: Slot { slots.has(slot) == others.has(slot) }
}

// Both policies give the limit the same amount, or neither has an unknown term that the other
// lacks.
pub spec fn reads_the_same(slot: Slot, topic: Topic, expiring: Offer, quote: Offer) -> Bool {
  some(was) = expiring.schedule.covers.get(slot) else return false
  some(now) = quote.schedule.covers.get(slot) else return false
  match topic {
    :limit(basis) => was.terms.limits.get(basis)?.cap == now.terms.limits.get(basis)?.cap
    :wording(name) =>
      has_texts_of(now.terms, was.terms, name) and has_texts_of(was.terms, now.terms, name)
    :deductible | :valuation | :doubt => false
  }
}

spec fn has_texts_of(terms: Terms, others: Terms, name: Str) -> Bool {
  every other in others.wordings {
    other.name != name
      or any wording in terms.wordings { wording.name == name and wording.text == other.text }
  }
}
