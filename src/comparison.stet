// Compares every coverage of the expiring policy with a quote's.
part comparison_rules

import ./codes { Coverage }
import ./covers { Cover }
import ./deductibles { amount_of, judge_deductibles }
import ./funds { FundId, fund_of }
import ./money { Money }
import ./offer { Offer }
import ./slots { Slot }
import ./terms { Basis, Limit, Terms, Wording }
import ./verdicts { Judgment, Verdict, is_at_least, judge_limits }

// A term that's compared. Each is a row of the sheet.
pub type Topic = limit(Basis) | deductible | valuation | wording(name: Text) | doubt

// `judgments` is empty unless both policies have the coverage.
pub data Finding { verdict: Verdict, judgments: Map<Topic, Judgment> = Map() }

pub fn topics_of(cover: Cover) -> List<Topic> {
  claim every topic: Topic { result.has(topic) == calls_for(cover, topic) }

  terms = cover.terms
  var topics = terms.limits.keys().map(basis => Topic.limit(basis))

  // Every coverage has some limit, so one that states none has left it out.
  if topics.is_empty() { topics.push(:limit(:occurrence)) }
  if terms.deductible is not none { topics.push(:deductible) }
  if terms.valuation is not none { topics.push(:valuation) }
  if not cover.doubts.is_empty() { topics.push(:doubt) }
  topics + terms.wordings.map(wording => Topic.wording(wording.name))
}

// Comparing two blankets visits every building in them, so it's done once and not for each one.
type Cache {
  limits: Map<(FundId, FundId), Judgment> = Map(),
  has_same_holders: Map<(Wording, Wording), Bool> = Map(),
}

pub fn compare(expiring: Offer, quote: Offer) -> Map<Slot, Finding> {
  // Every coverage that's in force gets a finding, which says missing exactly if the quote lacks
  // it.
  claim every slot, _ in expiring.schedule.covers {
    result.get(slot) is some(finding)
      and (finding.verdict is :missing) == is_missing(slot, expiring, quote)
  }

  // One that both have is judged on every term, and the worst judgment is its verdict.
  claim every slot, finding in result {
    if expiring.schedule.covers.has(slot) and not is_missing(slot, expiring, quote) {
      judges_all(finding.judgments, slot, expiring, quote)
        and finding.verdict == worst_of(finding.judgments)
    }
  }

  // Any other finding is for a coverage that only the quote has. It's a gain only if it's known.
  claim every slot: Slot {
    if not expiring.schedule.covers.has(slot) {
      result.has(slot) == quote.schedule.covers.has(slot)
        and if result.get(slot) is some(finding) {
          finding.verdict == if slot.coverage is :mapped(_) { :added } else { :incomparable }
        }
    }
  }

  var findings = Map<Slot, Finding>(), cache = Cache {}
  for slot, _ in quote.schedule.covers {
    // A code that isn't in the table may be one of the missing coverages, so it's no gain yet.
    findings[slot] = Finding {
      verdict: if slot.coverage is :mapped(_) { :added } else { :incomparable },
    }
  }

  limited = limited_on_buildings(quote)
  for slot, before in expiring.schedule.covers {
    invariant every done, finding in findings {
      if expiring.schedule.covers.has(done)
          and not is_missing(done, expiring, quote)
          and not _rest.has(done) {
        judges_all(finding.judgments, done, expiring, quote)
          and finding.verdict == worst_of(finding.judgments)
      }
    }

    findings[slot] = if quote.schedule.covers.get(slot) is some(after)
        and not is_dropped(slot, before, after, limited) {
      judgments = judge_terms(
        Side { offer: expiring, slot, cover: before },
        Side { offer: quote, slot, cover: after },
        edit cache,
      )
      Finding { verdict: overall(judgments.values()), judgments }
    } else {
      Finding { verdict: :missing }
    }
  }

  findings
}

// Returns the coverages for which some building has a limit.
fn limited_on_buildings(offer: Offer) -> Set<Coverage> {
  claim every coverage: Coverage { result.has(coverage) == limits_a_building(offer, coverage) }

  var limited = Set<Coverage>()
  for slot, cover in offer.schedule.covers {
    if slot.item.kind is :building and not cover.terms.limits.is_empty() {
      limited.add(slot.coverage)
    }
  }

  limited
}

// A policy-wide clause with no limit may give only terms, for the buildings that have a limit. This
// is a guess, since an export doesn't say.
fn is_dropped(slot: Slot, before: Cover, after: Cover, limited: Set<Coverage>) -> Bool {
  slot.item.kind is :building
    and not before.terms.limits.is_empty()
    and after.terms.limits.is_empty()
    and not after.is_item_named
    and limited.has(slot.coverage)
}

// A gain in one term doesn't make up for a loss in another, so the worst one decides.
fn overall(judgments: [Judgment]) -> Verdict {
  claim result is :narrower | :incomparable | :broader | :same
  claim (result is :narrower) == any judgment in judgments { judgment.verdict is :narrower }
  claim (result is :same | :broader)
    == every judgment in judgments { judgment.verdict is :same | :broader }
  claim (result is :same) == every judgment in judgments { judgment.verdict is :same }

  if judgments.any(judgment => judgment.verdict is :narrower) { return :narrower }
  if judgments.any(judgment => judgment.verdict is :incomparable) { return :incomparable }
  if judgments.any(judgment => judgment.verdict is :broader) { :broader } else { :same }
}

type Side { offer: read Offer, slot: read Slot, cover: read Cover }
  claim @offer.schedule.covers.get(@slot) is some(cover) and identical(cover, @cover)

fn judge_terms(before: Side, after: Side, edit cache: Cache) -> Map<Topic, Judgment> {
  proved require before.slot == after.slot and is_sound(cache, before.offer, after.offer)
  claim is_sound(cache, before.offer, after.offer)
  claim judges_all(result, before.slot, before.offer, after.offer)

  var judgments = Map<Topic, Judgment>()
  topics = Set.of(topics_of(before.cover) + topics_of(after.cover))
  for topic in topics {
    invariant is_sound(cache, before.offer, after.offer)
    invariant every done: Topic {
      judgments.has(done) == (topics.has(done) and not _rest.has(done))
    }

    invariant every done, judgment in judgments {
      judgment.verdict == term_verdict(done, before.slot, before.offer, after.offer)
    }

    // A term that isn't stated is never taken to be zero, or to be the other policy's.
    judgments[topic] = judge_topic(topic, before, after, edit cache) else :unstated
  }

  judgments
}

// Returns none unless both sides state the term.
fn judge_topic(topic: Topic, before: Side, after: Side, edit cache: Cache) -> Judgment? {
  proved require before.slot == after.slot and is_sound(cache, before.offer, after.offer)
  claim is_sound(cache, before.offer, after.offer)
  claim (result?.verdict else :incomparable)
    == term_verdict(topic, before.slot, before.offer, after.offer)

  (was_terms, now_terms) = (before.cover.terms, after.cover.terms)
  match topic {
    :limit(basis) => {
      was = try was_terms.limits.get(basis)
      now = try now_terms.limits.get(basis)
      cache.limits.get_or_insert_by(
        (fund_of(before.slot, was), fund_of(after.slot, now)),
        () => judge_limits(
          before.offer.allowance(before.slot, was),
          after.offer.allowance(after.slot, now),
        ),
      )
    }
    :deductible => judge_deductibles(
      (try was_terms.deductible).formula,
      before.offer.known(before.slot),
      (try now_terms.deductible).formula,
      after.offer.known(after.slot),
    )
    :valuation =>
      judge_valuations((try was_terms.valuation).method, (try now_terms.valuation).method)
    :wording(name) => judge_wordings(
      before.offer,
      was_terms.wordings_named(name),
      after.offer,
      now_terms.wordings_named(name),
      edit cache.has_same_holders,
    )
    :doubt => :in_doubt
  }
}

// Unknown terms of one name are paired off in the order in which they apply.
fn judge_wordings(
  expiring: Offer,
  was: [Wording],
  quote: Offer,
  now: [Wording],
  edit cache: Map<(Wording, Wording), Bool>,
) -> Judgment {
  proved require are_holders_sound(cache, expiring, quote)
  claim are_holders_sound(cache, expiring, quote)
  claim result.verdict == if are_alike(expiring, was, quote, now) { :same } else { :incomparable }

  if was.size != now.size { return :other_wording }
  for at in 0..was.size {
    if was[at].text != now[at].text { return :other_wording }
  }

  for at in 0..was.size {
    invariant are_holders_sound(cache, expiring, quote)
    invariant every done in 0..at { is_alike(expiring, was[done], quote, now[done]) }

    if not was[at].may_be_limit() and not now[at].may_be_limit() { continue }
    is_same = cache.get_or_insert_by(
      (was[at], now[at]),
      () => expiring.holders[was[at]] == quote.holders[now[at]],
    )
    if not is_same { return :shared_differently }
  }

  :equal
}

table judge_valuations(expiring: Str, quote: Str) -> Judgment {
  "replacement cost"  | "actual cash value" => :depreciated
  "actual cash value" | "replacement cost"  => :undepreciated
  _                   | _                   => if expiring == quote { :equal } else { :other_wording }
}

// The harm that mustn't happen: a broker reads "same" or "broader", and the client is worse off.
// These claims are worded on the terms alone, and use none of the rules above.
pub proof fn no_false_comfort(expiring: Offer, quote: Offer, slot: Slot, was: Cover, now: Cover) {
  require identical(expiring.schedule.covers.get(slot), some(was))
  require identical(quote.schedule.covers.get(slot), some(now))
  require compare(expiring, quote).get(slot)?.verdict is some(:same | :broader)

  // Neither export leaves it open which terms apply.
  claim was.doubts.is_empty() and now.doubts.is_empty()

  // There's a limit, and none has been dropped, lowered or brought in.
  claim not now.terms.limits.is_empty()
  claim every basis: Basis { now.terms.limits.has(basis) == was.terms.limits.has(basis) }
  claim every basis, limit in now.terms.limits {
    if limit.cap is :up_to(amount) {
      was.terms.limits.get(basis)?.cap is some(:up_to(earlier)) and earlier <= amount
    }
  }

  // Whoever can use up one of its limits could use up the expiring one.
  claim every basis, limit in now.terms.limits {
    every other: Slot {
      if limit.cap is :up_to(_) and quote.shares(slot, limit, other) {
        was.terms.limits.get(basis) is some(earlier) and expiring.shares(slot, earlier, other)
      }
    }
  }

  // What was for each is still for just one building or vehicle.
  claim every basis, limit in now.terms.limits {
    if limit.cap is :up_to(_)
        and not limit.is_for_each
        and was.terms.limits.get(basis)?.is_for_each == true {
      slot.item.kind is :building | :vehicle and every other: Slot {
        not quote.shares(slot, limit, other) or other.item == slot.item
      }
    }
  }

  // No deductible has been brought in or raised, or is a percentage of who knows what.
  claim (now.terms.deductible is none) == (was.terms.deductible is none)
  claim if now.terms.deductible?.formula is some(:flat(amount))
      and was.terms.deductible?.formula is some(:flat(earlier)) {
    amount <= earlier
  }

  claim if now.terms.deductible?.formula is some(:percentage(_, base, _)) {
    match base {
      :loss | :unstated => false
      :value => quote.policy.items.get(slot.item)?.value is some(value) and value > 0
      :limit =>
        now.terms.limits.get(:occurrence) is some(limit) and not quote.is_shared(slot, limit)
      :stated(amount) => amount > 0
    }
  }

  // Nor is the one that it was compared with a percentage of a placeholder.
  claim if was.terms.deductible?.formula is some(:percentage(_, :value, _)) {
    expiring.policy.items.get(slot.item)?.value is some(value) and value > 0
  }

  claim if was.terms.deductible?.formula is some(:percentage(_, :stated(amount), _)) { amount > 0 }

  // Replacement cost is kept, and no exclusion or other unknown term has been slipped in.
  claim if was.terms.valuation?.method == "replacement cost" {
    now.terms.valuation?.method == "replacement cost"
  }

  claim every wording in now.terms.wordings {
    any earlier in was.terms.wordings {
      earlier.name == wording.name and earlier.text == wording.text
    }
  }

  // Nobody new can use up a sublimit, or any other unknown term that may be a limit.
  claim every wording in now.terms.wordings {
    not wording.may_be_limit() or any earlier in was.terms.wordings {
      earlier.name == wording.name and earlier.text == wording.text and every other: Slot {
        not quote.has_wording(other, wording) or expiring.has_wording(other, earlier)
      }
    }
  }

  spec finding = compare(expiring, quote)[slot]
  each_is_as_good(finding.judgments, slot, expiring, quote, was, now)
  prove every basis: Basis {
    if was.terms.limits.has(basis) or now.terms.limits.has(basis) {
      is_as_good(:limit(basis), slot, quote, expiring)
    }
  }

  prove if now.terms.limits.is_empty() { is_as_good(:limit(:occurrence), slot, quote, expiring) }
  prove if was.terms.deductible is not none or now.terms.deductible is not none {
    is_as_good(:deductible, slot, quote, expiring)
  }

  prove not calls_for(was, :doubt) and not calls_for(now, :doubt)
  prove if was.terms.valuation is not none { is_as_good(:valuation, slot, quote, expiring) }
  prove every wording in now.terms.wordings {
    is_as_good(:wording(wording.name), slot, quote, expiring)
  }
}
