// Finds what an export leaves open, for the broker to check by hand. Nothing here changes a
// schedule.
import time { Date }
import ./covers { Covers }
import ./elements { Position }
import ./funds { FundId, fund_of }
import ./policy { Clause }
import ./slots { Slot, describe }
import ./terms { Basis, Limit, Source }

// A note on a clause or a limit, and the coverages that it puts in doubt if they're in force.
pub data Concern { source: Source, message: Text, doubted: Set<Slot> = Set() }

// An item's own limit is shown in place of a shared one, but the insurer may mean it to be inside
// it. `covers` are as they stand before the endorsements, which do override.
pub fn displaced_limit(covers: Covers, basis: Basis, limit: Limit, reached: Set<Slot>) -> Concern? {
  claim if is_hidden(covers, basis, limit, reached) { result?.source == limit.source }

  replaced = reached.filter(slot => covers[slot].terms.limits[basis] != limit)
  if replaced.is_empty() or limit.cap is :unlimited { return none }
  shared = shared_funds(limit, reached)
  displaced = replaced.filter(slot => shared.has(fund_of(slot, limit)))
  if displaced.is_empty() { return none }
  message = "This shared limit isn't shown for {describe(displaced)}, where another is stated. "
    + "It may apply there too."

  // If nothing is left to draw on a fund, it can only be a cap on all that would share it.
  drawn_on = Set.of(reached.difference(replaced).map(slot => fund_of(slot, limit)))
  doubted = displaced.filter(slot => not drawn_on.has(fund_of(slot, limit)))
  Concern { source: limit.source, message, doubted }
}

// Two coverages would share the amount, and one of them has another limit in its place.
pub spec fn is_hidden(covers: Covers, basis: Basis, limit: Limit, reached: Set<Slot>) -> Bool {
  limit.cap is :up_to(_) and any slot in reached {
    would_share(slot, limit, reached)
      and covers.get(slot) is some(cover)
      and cover.terms.limits.get(basis) is some(other)
      and other != limit
  }
}

// Returns the limit's funds that several of the slots would draw on, if nothing overrode it.
fn shared_funds(limit: Limit, slots: Set<Slot>) -> Set<FundId> {
  claim every slot in slots {
    result.has(fund_of(slot, limit)) == would_share(slot, limit, slots)
  }

  var seen = Set<FundId>(), shared = Set<FundId>()
  for slot in slots {
    invariant every its: FundId {
      seen.has(its) == any done in slots { not _rest.has(done) and fund_of(done, limit) == its }
    }

    invariant every its: FundId {
      shared.has(its) == any one in slots {
        any other in slots {
          one != other
            and not _rest.has(one)
            and not _rest.has(other)
            and fund_of(one, limit) == its
            and fund_of(other, limit) == its
        }
      }
    }

    fund = fund_of(slot, limit)
    if not seen.add(fund) { shared.add(fund) }
  }

  shared
}

spec fn would_share(slot: Slot, limit: Limit, reached: Set<Slot>) -> Bool {
  any other in reached {
    other != slot and (other.item == slot.item or not limit.is_for_each)
  }
}

// An endorsement may exclude a peril that's part of some other coverage, such as wind. It then has
// nothing here to act on, and still matters. `covers` are as they stand before it's applied.
pub fn idle_clause(covers: Covers, clause: Clause, reached: Set<Slot>) -> Concern? {
  claim if clause.action is not :add
      and not reached.is_empty()
      and every slot in reached { not covers.has(slot) } {
    result?.source == clause.source
  }

  if clause.action is :add { return none }
  absent = reached.filter(slot => not covers.has(slot))
  in_force = Set.of(reached.difference(absent).map(slot => copy slot.coverage))
  idle = absent.filter(slot => clause.items is not none or not in_force.has(slot.coverage))
  if idle.is_empty() { return none }
  message = "An endorsement {clause.action.name}s {clause.code} for {describe(idle)}, "
    + "where no such coverage is listed."
  Concern { source: clause.source, message }
}

// An endorsement that states no terms for a coverage that's in force leaves no trace in its
// figures. What it does is on a form that the export left out. `covers` are as they stand before
// it's applied.
pub fn blank_clause(covers: Covers, clause: Clause, reached: Set<Slot>) -> Concern? {
  is_blank = clause.terms.is_empty() and match clause.action {
    :add => reached.all(slot => covers.has(slot))
    :change => reached.any(slot => covers.has(slot))
    :remove => false
  }

  if not is_blank { return none }
  message = "An endorsement {clause.action.name}s {clause.code}, and doesn't say what that changes."
  Concern { source: clause.source, message, doubted: reached }
}

// The first endorsement clause of each date that names the item of each coverage.
pub type Namings { first: Map<(Slot, Date), Naming> }
type Naming { clause: Position, endorsement: Position? }

pub fn Namings.new() -> Namings { Namings { first: Map() } }

pub fn Namings.record(edit self, clause: Clause, reached: Set<Slot>) {
  if clause.items is none { return }
  naming = Naming { clause: clause.source.position, endorsement: clause.endorsement }
  for slot in reached { _ = @first.get_or_insert((slot, clause.effective), naming) }
}

// Endorsements of one date apply in the order of the file, but the insurer may mean one that names
// an item to be an exception to a policy-wide one.
pub fn undoing_clause(namings: Namings, clause: Clause, reached: Set<Slot>) -> Concern? {
  if clause.items is not none { return none }
  var undone = Map<Slot, Position>()
  for slot in reached {
    naming = namings.first.get((slot, clause.effective)) else continue
    if naming.endorsement != clause.endorsement { undone[slot] = naming.clause }
  }

  first = try undone.values().min_by(position => position.order())
  message = "This clause may undo the one at {first}, of the same date."
  Concern { source: clause.source, message, doubted: Set.of(undone.keys()) }
}
