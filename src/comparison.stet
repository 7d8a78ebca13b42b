// Compares every coverage of the expiring policy with a quote's.
import ./deductibles { judge_deductibles }
import ./offer { Offer }
import ./sharing { FundId, fund_of }
import ./slots { Slot }
import ./terms { Basis, Limit, Terms }
import ./verdicts { Judgment, Verdict, judge_limits }

// A term that's compared. Each is a row of the sheet.
pub type Topic = limit(Basis) | deductible | valuation | wording(name: Text)

// `judgments` is empty unless both policies have the coverage.
pub data Finding { verdict: Verdict, judgments: Map<Topic, Judgment> = Map() }

pub fn topics_of(terms: Terms) -> List<Topic> {
  var topics = terms.limits.keys().map(basis => Topic.limit(basis))

  // Every coverage has some limit, so one that states none has left it out.
  if topics.is_empty() { topics.push(:limit(:occurrence)) }
  if terms.deductible is not none { topics.push(:deductible) }
  if terms.valuation is not none { topics.push(:valuation) }
  topics + terms.wordings.map(wording => Topic.wording(wording.name))
}

// Comparing two blankets visits every building in them, so it's done once and not for each one.
type LimitCache = Map<(FundId, FundId), Judgment>

pub fn compare(expiring: Offer, quote: Offer) -> Map<Slot, Finding> {
  // Every coverage that's in force gets a finding, which says missing exactly if the quote lacks
  // it.
  claim every slot, _ in expiring.schedule.covers {
    result.get(slot) is some(finding)
      and (finding.verdict is :missing) == not quote.schedule.covers.has(slot)
  }

  var findings = Map<Slot, Finding>(), cache = LimitCache()
  for slot, _ in quote.schedule.covers {
    // A code that isn't in the table may be one of the missing coverages, so it's no gain yet.
    findings[slot] = Finding {
      verdict: if slot.coverage is :named(_) { :added } else { :incomparable },
    }
  }

  for slot, before in expiring.schedule.covers {
    findings[slot] = if quote.schedule.covers.get(slot) is some(after) {
      judgments = judge_terms(
        Side { offer: expiring, slot, terms: before.terms },
        Side { offer: quote, slot, terms: after.terms },
        edit cache,
      )
      Finding { verdict: overall(judgments.values()), judgments }
    } else {
      Finding { verdict: :missing }
    }
  }

  findings
}

// A gain in one term doesn't make up for a loss in another, so the worst one decides.
fn overall(judgments: [Judgment]) -> Verdict {
  claim result is :narrower | :incomparable | :broader | :same
  claim (result is :narrower) == any judgment in judgments { judgment.verdict is :narrower }
  claim (result is :same | :broader)
    == every judgment in judgments { judgment.verdict is :same | :broader }
  claim (result is :same) == every judgment in judgments { judgment.verdict is :same }

  if judgments.any(judgment => judgment.verdict is :narrower) { return :narrower }
  if judgments.any(judgment => judgment.verdict is :incomparable) { return :incomparable }
  if judgments.any(judgment => judgment.verdict is :broader) { :broader } else { :same }
}

type Side { offer: read Offer, slot: read Slot, terms: read Terms }

fn judge_terms(before: Side, after: Side, edit cache: LimitCache) -> Map<Topic, Judgment> {
  var judgments = Map<Topic, Judgment>()
  for topic in Set.of(topics_of(before.terms) + topics_of(after.terms)) {
    // A term that isn't stated is never taken to be zero, or to be the other policy's.
    judgments[topic] = judge_topic(topic, before, after, edit cache) else :unstated
  }

  judgments
}

// Returns none unless both sides state the term.
fn judge_topic(topic: Topic, before: Side, after: Side, edit cache: LimitCache) -> Judgment? {
  match topic {
    :limit(basis) => {
      was = try before.terms.limits.get(basis)
      now = try after.terms.limits.get(basis)
      cache.get_or_insert_by(
        (fund_of(before.slot, was), fund_of(after.slot, now)),
        () => judge_limits(
          before.offer.allowance(before.slot, was),
          after.offer.allowance(after.slot, now),
        ),
      )
    }
    :deductible => judge_deductibles(
      (try before.terms.deductible).formula,
      before.offer.known(before.slot),
      (try after.terms.deductible).formula,
      after.offer.known(after.slot),
    )
    :valuation =>
      judge_valuations((try before.terms.valuation).method, (try after.terms.valuation).method)
    :wording(name) => if wording_of(before.terms, name) == wording_of(after.terms, name) {
      :equal
    } else {
      :other_wording
    }
  }
}

fn wording_of(terms: Terms, name: Str) -> List<Text> {
  terms.wordings.filter(wording => wording.name == name).map(wording => copy wording.text)
}

table judge_valuations(expiring: Str, quote: Str) -> Judgment {
  "replacement cost"  | "actual cash value" => :depreciated
  "actual cash value" | "replacement cost"  => :undepreciated
  _                   | _                   => if expiring == quote { :equal } else { :other_wording }
}
