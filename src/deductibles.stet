// Turns deductibles into amounts, where that can be done, and compares them.
import ./money { Money, Percent }
import ./terms { Formula }
import ./verdicts { Judgment }

// What one export says about one item. A figure from another export is never borrowed, since each
// insurer applies its percentage to its own. `own_limit` is none if the limit is shared.
pub data Known { value: Money?, own_limit: Money? }

pub fn base_of(formula: Formula, known: Known) -> Money? {
  :percentage(_, base, _) = formula else return none
  match base {
    :value => known.value
    :limit => known.own_limit
    :stated(amount) => amount
    :loss | :unstated => none
  }
}

spec fn has_unknown_base(formula: Formula, known: Known) -> Bool {
  formula is :percentage(_, base, _)
    and (base is :loss | :unstated
      or (base is :value and known.value is none)
      or (base is :limit and known.own_limit is none))
}

// Returns what the insured pays of a large loss.
pub fn amount_of(formula: Formula, known: Known) -> Money? {
  claim (result is none) == has_unknown_base(formula, known)
  claim if formula is :flat(amount) { result == amount }
  claim if formula is :percentage(_, _, some(minimum)) and result is some(amount) {
    amount >= minimum
  }

  // It's the percentage of the amount that the export names, to the nearest cent, or the minimum.
  claim if formula is :percentage(percent, base, minimum) and result is some(amount) {
    named: Money? = match base {
      :value => known.value
      :limit => known.own_limit
      :stated(stated) => stated
      :loss | :unstated => none
    }

    excess = amount.units * 1_000_000 - (named else 0).units * percent.units
    excess > -500_000 and (excess <= 500_000 or minimum == amount)
  }

  match formula {
    :flat(amount) => amount
    :percentage(percent, _, minimum) => {
      share = share_of(try base_of(formula, known), percent)
      max(share, minimum else 0)
    }
  }
}

// A percent has four decimal places, so 100% is this many of its units.
const whole = 1_000_000

fn share_of(base: Money, percent: Percent) -> Money {
  // It's right to the nearest cent.
  claim -500_000 < result.units * 1_000_000 - base.units * percent.units <= 500_000

  base.mul_div(percent.units, whole, :half_up) else never
}

pub fn judge_deductibles(
  expiring: Formula,
  expiring_known: Known,
  quote: Formula,
  quote_known: Known,
) -> Judgment {
  // There's a verdict exactly when both amounts are known, even if the percentages are equal.
  claim (result.verdict is :incomparable)
    == (has_unknown_base(expiring, expiring_known) or has_unknown_base(quote, quote_known))
  claim if amount_of(expiring, expiring_known) is some(before)
      and amount_of(quote, quote_known) is some(after) {
    (result.verdict is :narrower) == (after > before)
      and (result.verdict is :broader) == (after < before)
  }

  before = amount_of(expiring, expiring_known) else return :unknown_base
  after = amount_of(quote, quote_known) else return :unknown_base
  if after > before {
    :higher_deductible
  } else if after < before {
    :lower_deductible
  } else {
    :equal
  }
}
