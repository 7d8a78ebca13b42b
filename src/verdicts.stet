// How one term of a quote compares with the same term of the expiring policy.
import ./money { Money }
import ./slots { Slot }
import ./terms { Cap }

// These are in the order in which a broker should look at them. Only a whole coverage can be
// `missing` or `added`.
pub table Verdict | label: Str {
  missing         | "MISSING"
  narrower        | "NARROWER"
  incomparable    | "INCOMPARABLE"
  broader         | "broader"
  added           | "added"
  same            | "same"
}

pub table Judgment          | verdict: Verdict | reason: Str {
  equal                     | :same            | ""
  lower_limit               | :narrower        | "lower limit"
  more_shared               | :narrower        | "shared more widely"
  lower_more_shared         | :narrower        | "lower, and shared more widely"
  higher_limit              | :broader         | "higher limit"
  less_shared               | :broader         | "shared less widely"
  higher_less_shared        | :broader         | "higher, and shared less widely"
  higher_more_shared        | :incomparable    | "higher, but shared more widely"
  lower_less_shared         | :incomparable    | "lower, but shared less widely"
  shared_differently        | :incomparable    | "shared with different items"
  lower_shared_differently  | :incomparable    | "lower, and shared with different items"
  higher_shared_differently | :incomparable    | "higher, and shared with different items"
  higher_deductible         | :narrower        | "higher deductible"
  lower_deductible          | :broader         | "lower deductible"
  unknown_base              | :incomparable    | "a percentage of an unknown amount"
  depreciated               | :narrower        | "deducts depreciation"
  undepreciated             | :broader         | "no depreciation"
  unstated                  | :incomparable    | "not stated in both"
  other_wording             | :incomparable    | "the wording differs"
  in_doubt                  | :incomparable    | "check by hand"
}

// A limit's amount, and everything that draws on it. The policy as a whole is one slot that stands
// for many things, such as locations or hired cars. `is_pooled` says that those share the amount.
pub data Allowance { cap: Cap, sharers: read Set<Slot>, is_pooled: Bool }

pub spec fn is_at_least(cap: Cap, other: Cap) -> Bool {
  match cap {
    :unlimited => true
    :up_to(amount) => other is :up_to(other_amount) and amount >= other_amount
  }
}

// Nobody new can use up the money, and there's no less of it.
spec fn is_as_good(allowance: Allowance, other: Allowance) -> Bool {
  allowance.cap is :unlimited
    or (is_at_least(allowance.cap, other.cap)
      and (other.is_pooled or not allowance.is_pooled)
      and every slot in allowance.sharers { other.sharers.has(slot) })
}

pub fn judge_limits(expiring: Allowance, quote: Allowance) -> Judgment {
  claim (result.verdict is :same | :broader) == is_as_good(quote, expiring)
  claim (result.verdict is :same | :narrower) == is_as_good(expiring, quote)

  // However large it is, an amount that has to be shared with someone new isn't called as good.
  claim if quote.cap is :up_to(_) and any slot in quote.sharers { not expiring.sharers.has(slot) } {
    result.verdict is :narrower | :incomparable
  }

  match (expiring.cap, quote.cap) {
    (:unlimited, :unlimited) => :equal
    (:unlimited, :up_to(_)) => :lower_limit
    (:up_to(_), :unlimited) => :higher_limit
    (:up_to(before), :up_to(after)) => weigh(
      direction(before, after),
      sharing(
        has_newcomers: quote.has_sharers_beyond(expiring),
        has_leavers: expiring.has_sharers_beyond(quote),
      ),
    )
  }
}

fn Allowance.has_sharers_beyond(self, other: Allowance) -> Bool {
  (@is_pooled and not other.is_pooled) or not other.sharers.has_all(@sharers)
}

type Direction = down | level | up

fn direction(before: Money, after: Money) -> Direction {
  if after < before { :down } else if after > before { :up } else { :level }
}

type Sharing = unchanged | more | less | different

table sharing(has_newcomers: Bool, has_leavers: Bool) -> Sharing {
  false | false => :unchanged
  true  | false => :more
  false | true  => :less
  true  | true  => :different
}

table weigh(amount: Direction, spread: Sharing) -> Judgment {
  :level | :unchanged => :equal
  :level | :more      => :more_shared
  :level | :less      => :less_shared
  :level | :different => :shared_differently
  :down  | :unchanged => :lower_limit
  :down  | :more      => :lower_more_shared
  :down  | :less      => :lower_less_shared
  :down  | :different => :lower_shared_differently
  :up    | :unchanged => :higher_limit
  :up    | :more      => :higher_more_shared
  :up    | :less      => :higher_less_shared
  :up    | :different => :higher_shared_differently
}
