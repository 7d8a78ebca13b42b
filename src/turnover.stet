// Tells which differences come only from the items that a quote adds or drops.
import ./comparison { Topic }
import ./items { ItemKey }
import ./offer { Offer }
import ./sharing { FundId, fund_of }
import ./slots { Slot }
import ./terms { Wording }

pub type Turnover {
  pub readonly expiring: read Offer,
  pub readonly quote: read Offer,
  limits: KeptSharers<FundId>,
  wordings: KeptSharers<Wording>,
}

pub fn Turnover.new(expiring: Offer, quote: Offer) -> Turnover {
  Turnover {
    expiring,
    quote,
    limits: KeptSharers {
      before: kept_sharers(expiring.sharers, expiring, quote),
      after: kept_sharers(quote.sharers, expiring, quote),
    },
    wordings: KeptSharers {
      before: kept_sharers(expiring.holders, expiring, quote),
      after: kept_sharers(quote.holders, expiring, quote),
    },
  }
}

pub fn is_added_or_dropped(item: ItemKey, expiring: Offer, quote: Offer) -> Bool {
  expiring.policy.items.has(item) != quote.policy.items.has(item)
}

// This is for a term that differs, in a coverage that both policies have.
pub fn Turnover.explains(edit self, slot: Slot, topic: Topic) -> Bool {
  (before, after) = (@expiring.schedule.covers[slot].terms, @quote.schedule.covers[slot].terms)
  match topic {
    :limit(basis) => before.limits.get(basis) is some(was)
      and after.limits.get(basis) is some(now)
      and was.cap == now.cap
      and @limits.are_same(fund_of(slot, was), fund_of(slot, now))
    :wording(name) => @explains_wordings(before.wordings_named(name), after.wordings_named(name))
    :deductible | :valuation | :doubt => false
  }
}

// They're paired off in order, as they are for their verdict.
fn Turnover.explains_wordings(edit self, was: [Wording], now: [Wording]) -> Bool {
  if was.size != now.size { return false }
  for at in 0..was.size {
    if not @is_alike_or_explained(was[at], now[at]) { return false }
  }

  true
}

fn Turnover.is_alike_or_explained(edit self, was: Wording, now: Wording) -> Bool {
  if was.text != now.text { return false }
  if not was.may_be_limit() { return true }
  if @wordings.before.has(was) { return @wordings.are_same(was, now) }
  @expiring.holders[was] == @quote.holders[now]
}

// For each term that several buildings or vehicles share, the sharers that aren't added or dropped.
// Comparing two blankets visits every building in them, so `answers` has those that are done.
type KeptSharers<Term: Key + Copy + Owned> {
  before: Map<Term, Set<Slot>>,
  after: Map<Term, Set<Slot>>,
  answers: Map<(Term, Term), Bool> = Map(),
}

fn kept_sharers<Term: Key + Copy>(
  sharers: Map<Term, Set<Slot>>,
  expiring: Offer,
  quote: Offer,
) -> Map<Term, Set<Slot>> {
  var kept = Map<Term, Set<Slot>>()
  for term, slots in sharers {
    if has_several_items(slots) {
      kept[term] = slots.filter(slot => not is_added_or_dropped(slot.item, expiring, quote))
    }
  }

  kept
}

fn has_several_items(slots: Set<Slot>) -> Bool {
  items = slots.keys().map(slot => copy slot.item).filter(item => item.kind is not :policy)
  items.any(item => item != items[0])
}

// Returns false unless several items share the term in each policy.
fn KeptSharers.are_same(edit self, was: Term, now: Term) -> Bool {
  if not @before.has(was) or not @after.has(now) { return false }
  @answers.get_or_insert_by((was, now), () => @before[was] == @after[now])
}
