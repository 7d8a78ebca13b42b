// A slow, plain model of what the sheet should say about a draft. It follows README.md and
// NOTES.md, one coverage of one item at a time, and uses none of the program's code.
import ./drafts { Clause, Code, Draft, Insurer, Item, Rank }

pub data Slot { item: Item, coverage: Text }

pub fn all_slots() -> List<Slot> {
  names = Insurer.all.flat_map(insurer => Code.all.flat_map(code => code.coverages(insurer)))
  Item.all.flat_map(item => Set.of(names).map(coverage => Slot { item, coverage }))
}

fn reaches(draft: Draft, clause: Clause, slot: Slot) -> Bool {
  if not clause.code.coverages(draft.insurer).has(slot.coverage) { return false }
  if not clause.items.is_empty() { return clause.items.has(slot.item) }
  of_kind = draft.listings.map(it => it.item).filter(item => item.kind == clause.code.kind)
  if of_kind.is_empty() { slot.item is :whole } else { of_kind.has(slot.item) }
}

fn is_later(draft: Draft, clause: Clause) -> Bool { draft.is_quote and clause.month > 2 }

// Returns the clauses that are in force, with those that override others last.
fn in_force(draft: Draft) -> List<Clause> {
  var ordered = List<Clause>()
  for rank in Rank.all {
    for month in 2..=12 {
      ordered += draft.clauses.filter(it => it.rank == rank and it.month == month)
    }
  }

  ordered.filter(clause => not is_later(draft, clause))
}

// Returns those of the clauses that make up a coverage, which is none if it isn't covered.
fn history(draft: Draft, clauses: [Clause], slot: Slot) -> List<Clause> {
  var kept = List<Clause>()
  for clause in clauses.filter(clause => reaches(draft, clause, slot)) {
    if clause.verb is :remove {
      kept.clear()
    } else if clause.verb is :add or not kept.is_empty() {
      kept.push(clause)
    }
  }

  kept
}

pub fn is_covered(draft: Draft, slot: Slot) -> Bool {
  not history(draft, in_force(draft), slot).is_empty()
}
