// Tells which differences come only from the items that a quote adds or drops.
part turnover_rules

import ./comparison { Topic }
import ./funds { FundId, fund_of }
import ./items { ItemKey }
import ./offer { Offer }
import ./slots { Slot }
import ./terms { Terms, Wording }

pub type Turnover {
  pub readonly expiring: read Offer,
  pub readonly quote: read Offer,
  limits: KeptSharers<FundId>,
  wordings: KeptSharers<Wording>,
}
  claim are_kept(@limits.before, @expiring.sharers, @expiring, @quote)
  claim are_kept(@limits.after, @quote.sharers, @expiring, @quote)
  claim are_kept(@wordings.before, @expiring.holders, @expiring, @quote)
  claim are_kept(@wordings.after, @quote.holders, @expiring, @quote)

pub fn Turnover.new(expiring: Offer, quote: Offer) -> Turnover {
  claim identical(result.expiring, expiring) and identical(result.quote, quote)

  Turnover {
    expiring,
    quote,
    limits: KeptSharers {
      before: kept_sharers(expiring.sharers, expiring, quote),
      after: kept_sharers(quote.sharers, expiring, quote),
    },
    wordings: KeptSharers {
      before: kept_sharers(expiring.holders, expiring, quote),
      after: kept_sharers(quote.holders, expiring, quote),
    },
  }
}

pub fn is_added_or_dropped(item: ItemKey, expiring: Offer, quote: Offer) -> Bool {
  expiring.policy.items.has(item) != quote.policy.items.has(item)
}

// This is for a term that differs, in a coverage that both policies have.
pub fn Turnover.explains(edit self, slot: Slot, topic: Topic) -> Bool {
  claim identical(@expiring, old @expiring) and identical(@quote, old @quote)
  claim result == is_due_to_turnover(slot, topic, @expiring, @quote)

  // The harm that mustn't happen: a changed amount or wording passes for a change of items.
  claim if result { reads_the_same(slot, topic, @expiring, @quote) }

  (before, after) = (@expiring.schedule.covers[slot].terms, @quote.schedule.covers[slot].terms)
  match topic {
    :limit(basis) => before.limits.get(basis) is some(was)
      and after.limits.get(basis) is some(now)
      and was.cap == now.cap
      and @limits.are_same(fund_of(slot, was), fund_of(slot, now))
    :wording(name) => @explains_wordings(before.wordings_named(name), after.wordings_named(name))
    :deductible | :valuation | :doubt => false
  }
}

// They're paired off in order, as they are for their verdict.
fn Turnover.explains_wordings(edit self, was: [Wording], now: [Wording]) -> Bool {
  claim identical(@expiring, old @expiring) and identical(@quote, old @quote)
  claim result
    == (was.size == now.size
      and every at in 0..was.size { is_at_most_reshared(was[at], now[at], @expiring, @quote) })

  if was.size != now.size { return false }
  for at in 0..was.size {
    if not @is_alike_or_explained(was[at], now[at]) { return false }
  }

  true
}

fn Turnover.is_alike_or_explained(edit self, was: Wording, now: Wording) -> Bool {
  claim identical(@expiring, old @expiring) and identical(@quote, old @quote)
  claim result == is_at_most_reshared(was, now, @expiring, @quote)

  if was.text != now.text { return false }
  if not was.may_be_limit() { return true }
  if @wordings.before.has(was) { return @wordings.are_same(was, now) }
  @expiring.holders[was] == @quote.holders[now]
}

// For each term that several buildings or vehicles share, the sharers that aren't added or dropped.
// Comparing two blankets visits every building in them, so `answers` has those that are done.
type KeptSharers<Term: Key + Copy + Owned> {
  before: Map<Term, Set<Slot>>,
  after: Map<Term, Set<Slot>>,
  answers: Map<(Term, Term), Bool> = Map(),
}
  claim every pair, answer in @answers {
    @before.get(pair.0) is some(was)
      and @after.get(pair.1) is some(now)
      and answer == have_same_slots(was, now)
  }

fn kept_sharers<Term: Key + Copy>(
  sharers: Map<Term, Set<Slot>>,
  expiring: Offer,
  quote: Offer,
) -> Map<Term, Set<Slot>> {
  claim are_kept(result, sharers, expiring, quote)

  var kept = Map<Term, Set<Slot>>()
  for term, slots in sharers {
    invariant every done: Term {
      kept.has(done)
        == (sharers.get(done) is some(its) and are_several(its) and not _rest.has(done))
    }

    invariant every done, remaining in kept {
      sharers.get(done) is some(its) and is_left_of(remaining, its, expiring, quote)
    }

    if has_several_items(slots) { kept[term] = staying(slots, expiring, quote) }
  }

  kept
}

fn staying(slots: Set<Slot>, expiring: Offer, quote: Offer) -> Set<Slot> {
  claim is_left_of(result, slots, expiring, quote)

  slots.filter(slot => not is_added_or_dropped(slot.item, expiring, quote))
}

fn has_several_items(slots: Set<Slot>) -> Bool {
  claim result == are_several(slots)

  items = slots.keys().map(slot => copy slot.item).filter(item => item.kind is not :policy)
  items.any(item => item != items[0])
}

// Returns false unless several items share the term in each policy.
fn KeptSharers.are_same(edit self, was: Term, now: Term) -> Bool {
  claim identical(@before, old @before) and identical(@after, old @after)
  claim result
    == (@before.get(was) is some(earlier)
      and @after.get(now) is some(later)
      and have_same_slots(earlier, later))

  if not @before.has(was) or not @after.has(now) { return false }
  @answers.get_or_insert_by((was, now), () => @before[was] == @after[now])
}
