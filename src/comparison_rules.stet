// What a verdict means, for the claims in comparison.stet. It's stated on the terms in force, and
// leaves out the cache and the list of sharers, so that a slip in either breaks a proof.
part of comparison

// The expiring policy has the coverage, and the quote doesn't. Or the quote leaves a building that
// had a limit with policy-wide terms alone, while another building has one.
pub spec fn is_missing(slot: Slot, expiring: Offer, quote: Offer) -> Bool {
  some(was) = expiring.schedule.covers.get(slot) else return false
  some(now) = quote.schedule.covers.get(slot) else return true
  slot.item.kind is :building
    and not was.terms.limits.is_empty()
    and now.terms.limits.is_empty()
    and not now.is_item_named
    and limits_a_building(quote, slot.coverage)
}

spec fn limits_a_building(offer: Offer, coverage: Coverage) -> Bool {
  any slot, cover in offer.schedule.covers {
    slot.item.kind is :building and slot.coverage == coverage and not cover.terms.limits.is_empty()
  }
}

spec fn states(cover: Cover, topic: Topic) -> Bool {
  terms = cover.terms
  match topic {
    :limit(basis) => terms.limits.has(basis)
    :deductible => terms.deductible is not none
    :valuation => terms.valuation is not none
    :wording(name) => any wording in terms.wordings { wording.name == name }
    :doubt => not cover.doubts.is_empty()
  }
}

// A coverage that states no limit has left one out, so that's judged too.
spec fn calls_for(cover: Cover, topic: Topic) -> Bool {
  states(cover, topic) or (topic == :limit(:occurrence) and cover.terms.limits.is_empty())
}

// There's no less money, and nobody new can use it up, even among those that have no row.
spec fn is_limit_as_good(slot: Slot, offer: Offer, limit: Limit, other: Offer, its: Limit) -> Bool {
  limit.cap is :unlimited
    or (is_at_least(limit.cap, its.cap)
      and not (slot.item.kind is :policy and its.is_for_each and not limit.is_for_each)
      and every sharer: Slot {
        not offer.shares(slot, limit, sharer) or other.shares(slot, its, sharer)
      })
}

// It's none if there's no deductible, or if it's a percentage of an unknown amount.
spec fn deducted(offer: Offer, slot: Slot, terms: Terms) -> Money? {
  amount_of((try terms.deductible).formula, offer.knowable(slot))
}

// Whether `offer` is known to be at least as good as `other`, in one term of a coverage.
spec fn is_as_good(topic: Topic, slot: Slot, offer: Offer, other: Offer) -> Bool {
  some(cover) = offer.schedule.covers.get(slot) else return false
  some(other_cover) = other.schedule.covers.get(slot) else return false
  (terms, others) = (cover.terms, other_cover.terms)
  match topic {
    :limit(basis) => terms.limits.get(basis) is some(limit)
      and others.limits.get(basis) is some(its)
      and is_limit_as_good(slot, offer, limit, other, its)
    :deductible => deducted(offer, slot, terms) is some(amount)
      and deducted(other, slot, others) is some(its)
      and amount <= its
    :valuation => terms.valuation is some(valuation)
      and others.valuation is some(its)
      and (valuation.method == its.method
        or (valuation.method == "replacement cost" and its.method == "actual cash value"))
    :wording(name) => are_alike(offer, named(terms, name), other, named(others, name))
    :doubt => false
  }
}

spec fn named(terms: Terms, name: Str) -> [Wording] {
  terms.wordings.filter(wording => wording.name == name)
}

spec fn are_alike(offer: Offer, wordings: [Wording], other: Offer, its: [Wording]) -> Bool {
  wordings.size == its.size
    and every at in 0..its.size { is_alike(offer, wordings[at], other, its[at]) }
}

// Two unknown terms have the same text, and if that may be a limit, the same coverages have it.
spec fn is_alike(offer: Offer, wording: Wording, other: Offer, its: Wording) -> Bool {
  wording.text == its.text
    and (not (wording.may_be_limit() or its.may_be_limit())
      or has_same_holders(offer, wording, other, its))
}

spec fn has_same_holders(offer: Offer, wording: Wording, other: Offer, its: Wording) -> Bool {
  every slot: Slot {
    offer.has_wording(slot, wording) == other.has_wording(slot, its)
  }
}

spec fn verdict_for(is_quote_as_good: Bool, is_expiring_as_good: Bool) -> Verdict {
  match (is_quote_as_good, is_expiring_as_good) {
    (true, true) => :same
    (true, false) => :broader
    (false, true) => :narrower
    (false, false) => :incomparable
  }
}

spec fn term_verdict(topic: Topic, slot: Slot, expiring: Offer, quote: Offer) -> Verdict {
  verdict_for(is_as_good(topic, slot, quote, expiring), is_as_good(topic, slot, expiring, quote))
}

spec fn limit_verdict(
  slot: Slot,
  expiring: Offer,
  was: Limit,
  quote: Offer,
  now: Limit,
) -> Verdict {
  verdict_for(
    is_limit_as_good(slot, quote, now, expiring, was),
    is_limit_as_good(slot, expiring, was, quote, now),
  )
}

// Whichever slot asks the cache gets the verdict that's right for it.
spec fn is_sound(cache: Cache, expiring: Offer, quote: Offer) -> Bool {
  are_holders_sound(cache.has_same_holders, expiring, quote)
    and every slot: Slot, was: Limit, now: Limit {
      if cache.limits.get((fund_of(slot, was), fund_of(slot, now))) is some(judgment) {
        judgment.verdict == limit_verdict(slot, expiring, was, quote, now)
      }
    }
}

spec fn are_holders_sound(
  cache: Map<(Wording, Wording), Bool>,
  expiring: Offer,
  quote: Offer,
) -> Bool {
  every pair, is_same in cache { is_same == has_same_holders(expiring, pair.0, quote, pair.1) }
}

// Every term that either side states is judged, and judged rightly, and nothing else is.
spec fn judges_all(
  judgments: Map<Topic, Judgment>,
  slot: Slot,
  expiring: Offer,
  quote: Offer,
) -> Bool {
  expiring.schedule.covers.get(slot) is some(before)
    and quote.schedule.covers.get(slot) is some(after)
    and every topic: Topic {
      judgments.has(topic) == (calls_for(before, topic) or calls_for(after, topic))
    }
    and every topic, judgment in judgments {
      judgment.verdict == term_verdict(topic, slot, expiring, quote)
    }
}

spec fn worst_of(judgments: Map<Topic, Judgment>) -> Verdict {
  if any _, judgment in judgments { judgment.verdict is :narrower } { return :narrower }
  if any _, judgment in judgments { judgment.verdict is :incomparable } { return :incomparable }
  if any _, judgment in judgments { judgment.verdict is :broader } { :broader } else { :same }
}

proof fn each_is_as_good(
  judgments: Map<Topic, Judgment>,
  slot: Slot,
  expiring: Offer,
  quote: Offer,
  was: Cover,
  now: Cover,
) {
  require identical(expiring.schedule.covers.get(slot), some(was))
  require identical(quote.schedule.covers.get(slot), some(now))
  require judges_all(judgments, slot, expiring, quote), worst_of(judgments) is :same | :broader
  claim every topic: Topic {
    if calls_for(was, topic) or calls_for(now, topic) { is_as_good(topic, slot, quote, expiring) }
  }
}
