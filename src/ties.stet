// Finds the terms that two clauses of one rank both state for one coverage. Endorsements have an
// order, but nothing says which of two other clauses should win.
import ./covers { Covers }
import ./elements { Invalid }
import ./policy { Clause }
import ./slots { Slot }
import ./terms { Source }

pub data Tie { slot: Slot, earlier: Source, later: Source }

// `covers` are as they stand before the clause is applied.
pub fn find_ties(covers: Covers, clause: Clause, reached: Set<Slot>) -> List<Tie> {
  var ties = List<Tie>()
  for slot in reached {
    cover = covers.get(slot) else continue
    (held, stated) = (cover.terms, clause.terms)
    for basis, limit in stated.limits {
      add_if_tied(edit ties, slot, held.limits.get(basis)?.source, limit.source)
    }

    add_if_tied(edit ties, slot, held.deductible?.source, stated.deductible?.source)
    add_if_tied(edit ties, slot, held.valuation?.source, stated.valuation?.source)
  }

  ties
}

fn add_if_tied(edit ties: List<Tie>, slot: Slot, held: Source?, stated: Source?) {
  (some(earlier), some(later)) = (held, stated) else return
  if earlier.origin == later.origin { ties.push(Tie { slot, earlier, later }) }
}

pub fn Tie.refusal(self) -> Invalid {
  message =
    "this term and the one at {@earlier.position} both apply, and neither overrides the other"
  Invalid { position: @later.position, message }
}
