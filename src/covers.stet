// One coverage of one item, as the clauses that reach it have left it.
import ./policy { Clause }
import ./slots { Slot }
import ./terms { Basis, Source, Terms }

// `source` is the clause that first gave the coverage. `is_item_named` is false while only
// policy-wide clauses have given or changed it. `doubts` has each clause or limit that leaves it
// open whether `terms` are the ones that apply.
pub data Cover {
  terms: Terms,
  source: Source,
  is_item_named: Bool = false,
  doubts: Set<Source> = Set(),
}

pub type Covers = Map<Slot, Cover>

pub spec fn is_overridden(terms: Terms, earlier: Terms, later: Terms) -> Bool {
  terms.deductible == (later.deductible else earlier.deductible)
    and terms.valuation == (later.valuation else earlier.valuation)
    and terms.wordings == earlier.wordings + later.wordings
    and every basis: Basis {
      terms.limits.get(basis) == (later.limits.get(basis) else earlier.limits.get(basis))
    }
}

pub fn Cover.amend(edit self, clause: Clause) {
  claim is_overridden(@terms, old @terms, clause.terms)
  claim @is_item_named == (old @is_item_named or clause.items is not none)

  @terms.override_with(clause.terms)
  if clause.items is not none { @is_item_named = true }
}
