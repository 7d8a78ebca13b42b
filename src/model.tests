// A slow, plain model of what the sheet should say about a draft. It follows README.md and
// NOTES.md, one coverage of one item at a time, and uses none of the program's code.
import ./drafts { Clause, Code, Draft, Insurer, Item, Kind, Rank, Stated, Term }

pub data Slot { item: Item, coverage: Text }

pub fn all_slots() -> List<Slot> {
  names = Insurer.all.flat_map(insurer => Code.all.flat_map(code => code.coverages(insurer)))
  Item.all.flat_map(item => Set.of(names).map(coverage => Slot { item, coverage }))
}

pub fn reaches(draft: Draft, clause: Clause, slot: Slot) -> Bool {
  if not clause.code.coverages(draft.insurer).has(slot.coverage) { return false }
  if not clause.items.is_empty() { return clause.items.has(slot.item) }
  kinds = draft.kinds_of(clause.code)
  of_kind = draft.listings.map(it => it.item).filter(item => kinds.has(item.kind))
  if of_kind.is_empty() { slot.item is :whole } else { of_kind.has(slot.item) }
}

fn is_later(draft: Draft, clause: Clause) -> Bool { draft.is_quote and clause.month > 2 }

// Returns the clauses that are in force, with those that override others last.
fn in_force(draft: Draft) -> List<Clause> {
  var ordered = List<Clause>()
  for rank in Rank.all {
    for month in 2..=12 {
      ordered += draft.clauses.filter(it => it.rank == rank and it.month == month)
    }
  }

  ordered.filter(clause => not is_later(draft, clause))
}

// Returns those of the clauses that make up a coverage, which is none if it isn't covered.
fn history(draft: Draft, clauses: [Clause], slot: Slot) -> List<Clause> {
  var kept = List<Clause>()
  for clause in clauses.filter(clause => reaches(draft, clause, slot)) {
    if clause.verb is :remove {
      kept.clear()
    } else if clause.verb is :add or not kept.is_empty() {
      kept.push(clause)
    }
  }

  kept
}

pub fn is_covered(draft: Draft, slot: Slot) -> Bool {
  not history(draft, in_force(draft), slot).is_empty()
}

fn has_limit(draft: Draft, slot: Slot) -> Bool {
  figures(draft, slot).any(figure => figure.stated.term is :limit(_, _, _))
}

// Whether a quote gives a building nothing but policy-wide terms, where it should have a limit.
fn is_dropped(before: Draft, after: Draft, slot: Slot) -> Bool {
  buildings = Item.all.filter(item => item.kind is :building)
  buildings.has(slot.item)
    and is_covered(after, slot)
    and has_limit(before, slot)
    and not has_limit(after, slot)
    and history(after, in_force(after), slot).all(clause => clause.items.is_empty())
    and buildings.any(item => has_limit(after, Slot { ..slot, item }))
}

// `after` may be the expiring policy itself, here and below.
pub fn has_coverage(before: Draft, after: Draft, slot: Slot) -> Bool {
  is_covered(after, slot) and not is_dropped(before, after, slot)
}

// A term, with the clause that states it.
pub data Figure { clause: Clause, stated: Stated }

pub fn figures(draft: Draft, slot: Slot) -> List<Figure> {
  var kept = List<Figure>()
  for clause in history(draft, in_force(draft), slot) {
    for stated in clause.terms {
      kept.retain(
        it => it.stated.term is :exception(_) or it.stated.term.row() != stated.term.row()
      )
      kept.push(Figure { clause, stated })
    }
  }

  kept
}

pub fn figures_in(draft: Draft, slot: Slot, row: Str) -> List<Figure> {
  figures(draft, slot).filter(figure => figure.stated.term.row() == row)
}

// Returns the coverages that are paid from the same money as this one's limit, itself included.
pub fn sharers(draft: Draft, slot: Slot, limit: Figure) -> List<Slot> {
  is_for_each = limit.stated.term is :limit(_, _, true)
  all_slots().filter(other => {
    (other.item == slot.item or not is_for_each)
      and reaches(draft, limit.clause, other)
      and figures(draft, other).has(limit)
  })
}

pub fn source(clause: Clause, position: Str) -> Text {
  match clause.rank {
    :policy_wide => "[{position}, policy-wide]"
    :listed | :own => "[{position}]"
    :endorsement => "[{position}, endorsement F{clause.month}]"
  }
}

// Returns the amount that a percentage is of, if that's known, and the source that's given for it.
fn base(draft: Draft, slot: Slot, of: Text?) -> (Int, Text)? {
  match try of {
    "loss" | "0" => none
    "value" => {
      listing = try draft.listings.first_where(listing => listing.item == slot.item)
      if listing.value == 0 { return none }
      (try listing.value, " [value: {listing.position}]")
    }
    "limit" => {
      [limit] = figures_in(draft, slot, "Limit per occurrence") else return none
      :limit(_, some(amount), _) = limit.stated.term else return none
      if sharers(draft, slot, limit) != [slot] { return none }
      (amount, " [limit: {limit.stated.position}]")
    }
    else => (try of?.to_int(), "")
  }
}

fn deductible(draft: Draft, slot: Slot, term: Term) -> Int? {
  if term is :flat(amount) { return amount }
  :percentage(percent, of, minimum) = term else return none
  max((try base(draft, slot, of)).0 * percent / 100, minimum else 0)
}

fn described(slots: [Slot]) -> Text {
  items = Set.of(slots.map(slot => slot.item)).keys()
  counts = [Kind.building, :vehicle].filter_map(kind => {
    count = items.count(item => item.kind == kind)
    if count > 0 { count.with_noun(kind.name, "{kind.name}s") } else { none }
  })

  who = if items == [:whole] { "the policy" } else { counts.join(" and ") }
  if slots.size > items.size { "Building and Contents of {who}" } else { who }
}

// Returns the coverages that may share an exception, which is none unless it has a number.
pub fn spread(draft: Draft, figure: Figure) -> List<Slot> {
  if figure.stated.term != :exception("over 50") { return [] }
  all_slots().filter(slot => figures(draft, slot).has(figure))
}

fn exception_text(draft: Draft, figure: Figure, text: Str) -> Text {
  given = spread(draft, figure)
  if given.size > 1 { "{text} (stated once for {described(given)})" } else { text }
}

table unknown_base(of: Str) -> Str {
  "value" => "a value that isn't stated"
  "limit" => "a limit that's shared or not a stated amount"
  "loss"  => "the loss"
  else    => "an amount that isn't stated"
}

fn figure_text(draft: Draft, slot: Slot, figure: Figure) -> Text {
  cited = source(figure.clause, figure.stated.position)
  match figure.stated.term {
    :limit(_, none, _) => "unlimited {cited}"
    :limit(_, some(amount), is_for_each) => {
      all = sharers(draft, slot, figure)
      if all.size > 1 {
        return "{amount.with_commas()} SHARED by {described(all)} {cited}"
      }

      amount.with_commas() + if is_for_each { " for each {cited}" } else { " {cited}" }
    }
    :flat(amount) => "{amount} {cited}"
    :percentage(percent, of, minimum) => {
      floor = minimum.map(least => ", at least {least}") else ""
      (whole, whole_cited) =
        base(draft, slot, of) else return "{percent}% of {unknown_base(of else "")}{floor} {cited}"
      amount = deductible(draft, slot, figure.stated.term) else panic("its base is known")
      "{amount} ({percent}% of {whole.with_commas()}{floor}) {cited}{whole_cited}"
    }
    :valuation(method) => "{method} {cited}"
    :exception(text) => "{exception_text(draft, figure, text)} {cited}"
  }
}

const later_row = "Later endorsement"
pub const doubt_row = "In doubt"

fn later_clauses(draft: Draft, slot: Slot) -> List<Clause> {
  later = draft.clauses.filter(clause => is_later(draft, clause) and reaches(draft, clause, slot))
  later.sorted_by(clause => clause.month)
}

// Returns the labels of the rows that a policy needs under a coverage.
pub fn rows(before: Draft, draft: Draft, slot: Slot) -> List<Text> {
  if not is_covered(draft, slot) { return [] }
  terms = figures(draft, slot).map(figure => copy figure.stated.term)
  var labels = terms.map(term => term.row())
  if not terms.any(term => term is :limit(_, _, _)) { labels.push("Limit per occurrence") }
  if not later_clauses(draft, slot).is_empty() { labels.push(later_row) }
  if not doubts(before, draft, slot).is_empty() { labels.push(doubt_row) }
  labels
}

// Returns what a cell says ahead of any verdict.
pub fn term_text(before: Draft, draft: Draft, slot: Slot, row: Str) -> Text {
  if not has_coverage(before, draft, slot) { return "-" }
  if row == doubt_row { return doubt_text(before, draft, slot) }
  texts = if row == later_row {
    later_clauses(draft, slot).map(it => {
      "{it.verb.name}s {it.code.spelling(draft.insurer)} on 2027-0{it.month}-01 "
        + source(it, it.position)
    })
  } else {
    figures_in(draft, slot, row).map(figure => figure_text(draft, slot, figure))
  }

  if texts.is_empty() { "not stated" } else { texts.join(" ") }
}

// Returns the source that's given under a coverage's verdict, if there's one.
pub fn coverage_source(before: Draft, draft: Draft, slot: Slot) -> Text {
  clauses = in_force(draft)
  if history(draft, clauses, slot).first() is some(it) {
    reason = if is_dropped(before, draft, slot) { " (no limit) " } else { " " }
    return reason + source(it, it.position)
  }

  removal = clauses.last_where(it => it.verb is :remove and reaches(draft, it, slot)) else return ""
  " (removed) " + source(removal, removal.position)
}

pub fn value_text(draft: Draft, item: Item) -> Text {
  listing =
    draft.listings.first_where(it => it.item == item) else return "{item.kind.name} NOT LISTED"
  "{listing.value.map(value => value.with_commas()) else "not stated"} [{listing.position}]"
}

fn limit_verdict(before: Draft, after: Draft, slot: Slot, was: Figure, now: Figure) -> Text {
  (:limit(_, was_cap, was_for_each), :limit(_, now_cap, is_for_each)) =
    (was.stated.term, now.stated.term) else panic("a limit's row has only limits")
  (some(was_amount), some(now_amount)) = (was_cap, now_cap) else {
    if was_cap == now_cap { return "" }
    return if now_cap is none { "broader: higher limit" } else { "NARROWER: lower limit" }
  }

  is_regrouped = slot.item is :whole and was_for_each != is_for_each
  (was_sharers, now_sharers) = (sharers(before, slot, was), sharers(after, slot, now))
  weighed(
    (now_amount - was_amount).sign(),
    now_sharers.any(other => not was_sharers.has(other)) or (is_regrouped and was_for_each),
    was_sharers.any(other => not now_sharers.has(other)) or (is_regrouped and is_for_each),
  )
}

table weighed(change: Int, has_newcomers: Bool, has_leavers: Bool) -> Str {
  0 | true  | true  => "INCOMPARABLE: shared with different items"
  1 | true  | true  => "INCOMPARABLE: higher, and shared with different items"
  _ | true  | true  => "INCOMPARABLE: lower, and shared with different items"
  0 | false | false => ""
  0 | true  | false => "NARROWER: shared more widely"
  0 | false | true  => "broader: shared less widely"
  1 | false | false => "broader: higher limit"
  1 | true  | false => "INCOMPARABLE: higher, but shared more widely"
  1 | false | true  => "broader: higher, and shared less widely"
  _ | false | false => "NARROWER: lower limit"
  _ | true  | false => "NARROWER: lower, and shared more widely"
  _ | false | true  => "INCOMPARABLE: lower, but shared less widely"
}

fn deductible_verdict(was: Int?, now: Int?) -> Str {
  (some(before), some(after)) =
    (was, now) else return "INCOMPARABLE: a percentage of an unknown amount"
  if before == after { return "" }
  if after > before { "NARROWER: higher deductible" } else { "broader: lower deductible" }
}

const differs = "INCOMPARABLE: the wording differs"

table valuation_verdict(was: Str, now: Str) -> Str {
  "replacement cost"  | "actual cash value" => "NARROWER: deducts depreciation"
  "actual cash value" | "replacement cost"  => "broader: no depreciation"
  _                   | _                   => if was == now { "" } else { differs }
}

fn exceptions_verdict(before: Draft, after: Draft, slot: Slot) -> Str {
  (was, now) = (figures_in(before, slot, "Except"), figures_in(after, slot, "Except"))
  if was.map(it => it.stated.term) != now.map(it => it.stated.term) { return differs }
  is_alike = was.map(it => spread(before, it)) == now.map(it => spread(after, it))
  if is_alike { "" } else { "INCOMPARABLE: shared with different items" }
}

// Returns what's printed under a quote's term, which is nothing if it's the same or isn't compared.
pub fn term_verdict(before: Draft, after: Draft, slot: Slot, row: Str) -> Text {
  if not is_covered(before, slot) or not has_coverage(before, after, slot) { return "" }
  if not (rows(before, before, slot) + rows(before, after, slot)).has(row) { return "" }
  if row == doubt_row { return "INCOMPARABLE: check by hand" }
  if row == later_row { return differs }
  if row == "Except" { return exceptions_verdict(before, after, slot) }
  ([was], [now]) = (figures_in(before, slot, row), figures_in(after, slot, row))
    else return "INCOMPARABLE: not stated in both"
  match (was.stated.term, now.stated.term) {
    (:limit(_, _, _), _) => limit_verdict(before, after, slot, was, now)
    (:valuation(was_method), :valuation(now_method)) => valuation_verdict(was_method, now_method)
    else => deductible_verdict(
      deductible(before, slot, was.stated.term),
      deductible(after, slot, now.stated.term),
    )
  }
}

pub fn verdict(before: Draft, after: Draft, slot: Slot) -> Text {
  if not after.is_quote {
    return if is_covered(after, slot) { "covered" } else { "not covered" }
  }

  match (is_covered(before, slot), has_coverage(before, after, slot)) {
    (false, false) => "missing, as it is now"
    (true, false) => "MISSING"
    (false, true) => if slot.coverage.starts_with("Code ") { "INCOMPARABLE" } else { "added" }
    (true, true) => {
      labels = rows(before, before, slot) + rows(before, after, slot)
      terms = labels.map(row => term_verdict(before, after, slot, row))
      for worst in ["NARROWER", "INCOMPARABLE", "broader"] {
        if terms.any(term => term.starts_with(worst)) { return worst }
      }

      "same"
    }
  }
}

// The expiring policy and a column's own, as they count in one row.
pub data Pair { before: Draft, after: Draft }

// Returns the two as if neither listed an item of the coverage's kind, if they're compared so.
fn unlisted_pair(before: Draft, after: Draft, slot: Slot) -> Pair? {
  if slot.item is not :whole or not after.is_quote { return none }
  code = try Code.all.first_where(code => code.coverages(before.insurer).has(slot.coverage))
  items = Item.all.filter(item => before.kinds_of(code).has(item.kind))
  if items.any(item => before.lists(item) and after.lists(item)) { return none }
  pair = Pair { before: without(before, items), after: without(after, items) }
  if is_covered(pair.before, slot) and is_covered(pair.after, slot) { pair } else { none }
}

// A drawn clause names items of just one kind.
fn without(draft: Draft, items: [Item]) -> Draft {
  Draft {
    ..draft,
    listings: draft.listings.filter(listing => not items.has(listing.item)),
    clauses: draft.clauses.filter(clause => not clause.items.any(item => items.has(item))),
  }
}

fn pair_for(before: Draft, after: Draft, slot: Slot) -> Pair {
  unlisted_pair(before, after, slot) else Pair { before, after }
}

// Returns what each column of a row is worked out from. The drafts start with the expiring policy.
pub fn pairs(drafts: [Draft], slot: Slot) -> List<Pair> {
  unlisted = drafts.filter_map(draft => unlisted_pair(drafts[0], draft, slot))
  shown = unlisted.first()?.before else drafts[0]
  drafts.map(draft => {
    if draft.is_quote {
      pair_for(drafts[0], draft, slot)
    } else {
      Pair { before: shown, after: shown }
    }
  })
}

// Returns the cells beside a coverage's name, or no cells if it has no row.
pub fn coverage_cells(drafts: [Draft], slot: Slot) -> List<Text> {
  columns = pairs(drafts, slot)
  if not columns.any(it => is_covered(it.after, slot)) { return [] }
  columns.map(it => {
    label = verdict(it.before, it.after, slot)
    has_nothing_to_judge = label.starts_with("missing") and is_covered(columns[0].after, slot)
    if has_nothing_to_judge { "-" } else { label + coverage_source(it.before, it.after, slot) }
  })
}

pub fn tally(before: Draft, after: Draft) -> Text {
  verdicts = all_slots().map(slot => {
    pair = pair_for(before, after, slot)
    verdict(pair.before, pair.after, slot)
  })

  if not after.is_quote { return "{verdicts.count(it => it == "covered")} in force" }
  ["MISSING", "NARROWER", "INCOMPARABLE", "broader", "added", "same"]
    .filter(label => verdicts.has(label))
    .map(label => "{verdicts.count(it => it == label)} {label}")
    .join(" ")
}

// Returns the position of each thing that has to be checked by hand, once for each reason.
pub fn to_check(draft: Draft) -> List<Text> {
  clauses = in_force(draft)
  later = draft.clauses.filter(clause => is_later(draft, clause)).sorted_by(clause => clause.month)
  var listed = copy later
  if (clauses + later).first_where(clause => clause.code is :odd) is some(first) {
    listed.push(first)
  }

  for clause in clauses.filter(clause => clause.rank is :endorsement) {
    (reached, found) = (reached_by(draft, clause), found_by(draft, clause))
    is_idle = if clause.items.is_empty() {
      reached.any(slot => not found.any(other => other.coverage == slot.coverage))
    } else {
      found != reached
    }

    if is_idle and clause.verb is not :add { listed.push(clause) }
    if is_blank(draft, clause) { listed.push(clause) }
    if not undone_by(draft, clause, reached).is_empty() { listed.push(clause) }
  }

  var positions = listed.map(clause => copy clause.position)
  for clause in clauses {
    for stated in clause.terms {
      if not displaced(draft, clause, stated).is_empty() { positions.push(stated.position) }
    }
  }

  positions
}

fn reached_by(draft: Draft, clause: Clause) -> List<Slot> {
  all_slots().filter(slot => reaches(draft, clause, slot))
}

fn applied_before(draft: Draft, clause: Clause) -> List<Clause> {
  clauses = in_force(draft)
  copy clauses[..(clauses.find(clause) else panic("the clause is in force"))]
}

// Returns the coverages that a clause reaches and that are there when its turn comes.
fn found_by(draft: Draft, clause: Clause) -> List<Slot> {
  earlier = applied_before(draft, clause)
  reached_by(draft, clause).filter(slot => not history(draft, earlier, slot).is_empty())
}

fn is_blank(draft: Draft, clause: Clause) -> Bool {
  clause.rank is :endorsement and clause.terms.is_empty() and match clause.verb {
    :add => found_by(draft, clause) == reached_by(draft, clause)
    :change => not found_by(draft, clause).is_empty()
    :remove => false
  }
}

// Returns the clauses that a policy-wide one may undo, for any of these coverages.
fn undone_by(draft: Draft, clause: Clause, slots: [Slot]) -> List<Clause> {
  if clause.rank is not :endorsement or not clause.items.is_empty() { return [] }
  applied_before(draft, clause).filter(it => {
    it.rank is :endorsement
      and it.month == clause.month
      and it.endorsement != clause.endorsement
      and not it.items.is_empty()
      and slots.any(slot => reaches(draft, it, slot))
  })
}

pub fn undoing_notes(draft: Draft) -> List<Text> {
  in_force(draft).filter_map(clause => {
    first = try undone_by(draft, clause, reached_by(draft, clause)).first()
    "{clause.position}: This clause may undo the one at {first.position}, of the same date."
  })
}

// Returns the coverages that would be paid from the same limited amount as this one, if nothing
// overrode the term.
fn would_share(draft: Draft, clause: Clause, stated: Stated, slot: Slot) -> List<Slot> {
  :limit(_, some(_), is_for_each) = stated.term else return []
  reached_by(draft, clause).filter(other => other.item == slot.item or not is_for_each)
}

// Returns the coverages that would share a limit, and for which a clause of a later rank replaces
// it, other than an endorsement.
fn displaced(draft: Draft, clause: Clause, stated: Stated) -> List<Slot> {
  rivals = draft.clauses.filter(it => {
    Int(clause.rank) < Int(it.rank) < Int(Rank.endorsement)
      and it.terms.any(its => its.term.row() == stated.term.row())
  })

  reached_by(draft, clause).filter(slot => {
    rivals.any(rival => reaches(draft, rival, slot))
      and would_share(draft, clause, stated, slot).size > 1
  })
}

pub type Cause = undoing | blank | cap

pub data Doubt { cause: Cause, clause: Clause, position: Text }

pub fn doubts(before: Draft, draft: Draft, slot: Slot) -> List<Doubt> {
  if not has_coverage(before, draft, slot) { return [] }
  var found = List<Doubt>()
  for clause in history(draft, in_force(draft), slot) {
    if not undone_by(draft, clause, [slot]).is_empty() {
      found.push(Doubt { cause: :undoing, clause, position: clause.position })
    } else if is_blank(draft, clause) {
      found.push(Doubt { cause: :blank, clause, position: clause.position })
    }

    for stated in clause.terms {
      replaced = displaced(draft, clause, stated)
      if replaced.has(slot)
          and would_share(draft, clause, stated, slot).all(it => replaced.has(it)) {
        found.push(Doubt { cause: :cap, clause, position: stated.position })
      }
    }
  }

  // That's by line, and then by column.
  found.sorted_by(it => it.position.replace(",", "").words().filter_map(word => word.to_int()))
}

fn doubt_text(before: Draft, draft: Draft, slot: Slot) -> Text {
  sources = doubts(before, draft, slot).map(it => source(it.clause, it.position))
  if sources.is_empty() { "no" } else { "yes " + sources.join(" ") }
}
