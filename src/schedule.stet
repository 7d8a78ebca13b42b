// Works out the terms that really apply to each item, by applying a policy's clauses in order.
import time { Date }
import ./covers { Cover, Covers, is_overridden }
import ./elements { Position }
import ./funds { FundId, fund_of }
import ./policy { Clause, Note, Policy }
import ./slots { Codes, Slot, describe }
import ./terms { Basis, Limit, Source, Terms, Wording, later_endorsement }
import ./ties { find_ties }

// `removals` has the endorsement that last took each coverage away.
pub data Schedule {
  covers: Covers = Map(),
  removals: Map<Slot, Source> = Map(),
  notes: List<Note> = [],
}

// What to do if two clauses of one rank state the same term for one coverage.
pub type OnTie = refuse | doubt

// Returns the coverage that's in force on `day`.
pub fn Schedule.on(day: Date, policy: Policy, codes: Codes, on_tie: OnTie = :refuse) -> Schedule {
  var schedule = Schedule { notes: policy.notes + codes.notes }
  coverages = policy.clauses.filter(clause => clause.source.origin is not :endorsement(_))
  for clause in coverages {
    reached = codes.slots_of(clause, policy)
    for tie in find_ties(schedule.covers, clause, reached) {
      if on_tie is :refuse { fail tie.refusal() }
      schedule.covers[tie.slot].doubts.add(tie.earlier)
    }

    schedule.apply(clause, reached)
  }

  for clause in coverages {
    reached = codes.slots_of(clause, policy)
    for basis, limit in clause.terms.limits { schedule.note_if_displaced(basis, limit, reached) }
  }

  var namings = Namings()
  for clause in policy.clauses.filter(clause => clause.source.origin is :endorsement(_)) {
    reached = codes.slots_of(clause, policy)
    if clause.effective > day {
      schedule.announce(clause, reached)
    } else {
      schedule.apply(clause, reached)
      schedule.note_if_undoing(clause, reached, edit namings)
    }
  }

  schedule.notes.sort_by(note => note.position.order())
  schedule
}

spec fn Schedule.lists(self, clause: Clause) -> Bool {
  @notes.last() is some(note) and note.position == clause.source.position
}

fn Schedule.apply(edit self, clause: Clause, reached: Set<Slot>) {
  // Only an Add gives coverage, only a Remove takes it away, and what isn't reached is left alone.
  claim every slot: Slot {
    if not reached.has(slot) {
      identical(@covers.get(slot), (old @covers).get(slot))
    } else if clause.action is :change {
      @covers.has(slot) == (old @covers).has(slot)
    } else {
      @covers.has(slot) == (clause.action is :add)
    }
  }

  // Its terms are laid over those of every coverage that it reaches. A new one starts with none.
  claim every slot in reached {
    if @covers.get(slot) is some(cover) {
      is_overridden(cover.terms, (old @covers).get(slot)?.terms else Terms {}, clause.terms)
    }
  }

  // An endorsement with no terms is listed, unless it gave coverage or took it away.
  claim if clause.source.origin is :endorsement(_)
      and clause.terms == Terms {}
      and not reached.is_empty()
      and every slot in reached { @covers.has(slot) == (old @covers).has(slot) } {
    @lists(clause)
  }

  // If it reaches coverages that are in force, and leaves them so, they're in doubt.
  claim if clause.source.origin is :endorsement(_)
      and clause.terms == Terms {}
      and every slot in reached { @covers.has(slot) == (old @covers).has(slot) } {
    every slot in reached {
      if @covers.get(slot) is some(cover) { cover.doubts.has(clause.source) }
    }
  }

  if clause.action is not :add { @note_if_idle(clause, reached) }
  is_blank = @is_blank(clause, reached)
  spec notes = @notes
  for slot in reached {
    invariant identical(@notes, notes)
    invariant every other: Slot {
      if not reached.has(other) or _rest.has(other) {
        identical(@covers.get(other), (old @covers).get(other))
      } else if @covers.get(other) is some(cover) {
        (clause.action is :add or (clause.action is :change and (old @covers).has(other)))
          and is_overridden(
            cover.terms,
            (old @covers).get(other)?.terms else Terms {},
            clause.terms,
          )
      } else {
        clause.action is :remove or (clause.action is :change and not (old @covers).has(other))
      }
    }

    match clause.action {
      :add => {
        edit cover = @covers.get_or_insert(slot, Cover { terms: Terms {}, source: clause.source })
        cover.amend(clause)
      }
      :change => if edit @covers.get(slot) is some(cover) { cover.amend(clause) }
      :remove => {
        _ = @covers.swap_remove(slot)
        @removals[slot] = clause.source
      }
    }
  }

  if not is_blank { return }
  message = "An endorsement {clause.action.name}s {clause.code}, and doesn't say what that changes."
  @notes.push(Note { position: clause.source.position, message })
  @put_in_doubt(reached, clause.source)
}

// An item's own limit is shown in place of a shared one, but the insurer may mean it to be inside
// it. This comes before the endorsements, which do override.
fn Schedule.note_if_displaced(edit self, basis: Basis, limit: Limit, reached: Set<Slot>) {
  // The harm that mustn't happen: an amount that two coverages would share is neither the limit of
  // each nor listed.
  claim every slot in reached {
    if limit.cap is :up_to(_)
        and would_share(slot, limit, reached)
        and (old @covers).get(slot) is some(cover)
        and cover.terms.limits.get(basis) is some(other)
        and other != limit {
      @notes.last()?.position == limit.source.position
    }
  }

  replaced = reached.filter(slot => @covers[slot].terms.limits[basis] != limit)
  if replaced.is_empty() or limit.cap is :unlimited { return }
  shared = shared_funds(limit, reached)
  displaced = replaced.filter(slot => shared.has(fund_of(slot, limit)))
  if displaced.is_empty() { return }
  message = "This shared limit isn't shown for {describe(displaced)}, where another is stated. "
    + "It may apply there too."
  @notes.push(Note { position: limit.source.position, message })

  // If nothing is left to draw on a fund, it can only be a cap on all that would share it.
  drawn_on = Set.of(reached.difference(replaced).map(slot => fund_of(slot, limit)))
  @put_in_doubt(displaced.filter(slot => not drawn_on.has(fund_of(slot, limit))), limit.source)
}

// Returns the limit's funds that several of the slots would draw on, if nothing overrode it.
fn shared_funds(limit: Limit, slots: Set<Slot>) -> Set<FundId> {
  claim every slot in slots {
    result.has(fund_of(slot, limit)) == would_share(slot, limit, slots)
  }

  var seen = Set<FundId>(), shared = Set<FundId>()
  for slot in slots {
    invariant every its: FundId {
      seen.has(its) == any done in slots { not _rest.has(done) and fund_of(done, limit) == its }
    }

    invariant every its: FundId {
      shared.has(its) == any one in slots {
        any other in slots {
          one != other
            and not _rest.has(one)
            and not _rest.has(other)
            and fund_of(one, limit) == its
            and fund_of(other, limit) == its
        }
      }
    }

    fund = fund_of(slot, limit)
    if not seen.add(fund) { shared.add(fund) }
  }

  shared
}

spec fn would_share(slot: Slot, limit: Limit, reached: Set<Slot>) -> Bool {
  any other in reached {
    other != slot and (other.item == slot.item or not limit.is_for_each)
  }
}

// An endorsement may exclude a peril that's part of some other coverage, such as wind. It then has
// nothing here to act on, and still matters.
fn Schedule.note_if_idle(edit self, clause: Clause, reached: Set<Slot>) {
  claim if not reached.is_empty() and every slot in reached { not @covers.has(slot) } {
    @lists(clause)
  }

  absent = reached.filter(slot => not @covers.has(slot))
  in_force = Set.of(reached.difference(absent).map(slot => copy slot.coverage))
  idle = absent.filter(slot => clause.items is not none or not in_force.has(slot.coverage))
  if idle.is_empty() { return }
  message = "An endorsement {clause.action.name}s {clause.code} for {describe(idle)}, "
    + "where no such coverage is listed."
  @notes.push(Note { position: clause.source.position, message })
}

// An endorsement that states no terms for a coverage that's in force leaves no trace in its
// figures. What it does is on a form that the export left out.
fn Schedule.is_blank(self, clause: Clause, reached: Set<Slot>) -> Bool {
  clause.source.origin is :endorsement(_) and clause.terms.is_empty() and match clause.action {
    :add => reached.all(slot => @covers.has(slot))
    :change => reached.any(slot => @covers.has(slot))
    :remove => false
  }
}

// The first endorsement clause of each date that names the item of each coverage.
type Namings = Map<(Slot, Date), Naming>
type Naming { clause: Position, endorsement: Position? }

// Endorsements of one date apply in the order of the file, but the insurer may mean one that names
// an item to be an exception to a policy-wide one.
fn Schedule.note_if_undoing(edit self, clause: Clause, reached: Set<Slot>, edit namings: Namings) {
  if clause.items is not none {
    naming = Naming { clause: clause.source.position, endorsement: clause.endorsement }
    for slot in reached { _ = namings.get_or_insert((slot, clause.effective), naming) }
    return
  }

  var undone = Map<Slot, Position>()
  for slot in reached {
    naming = namings.get((slot, clause.effective)) else continue
    if naming.endorsement != clause.endorsement { undone[slot] = naming.clause }
  }

  first = undone.values().min_by(position => position.order()) else return
  message = "This clause may undo the one at {first}, of the same date."
  @notes.push(Note { position: clause.source.position, message })
  @put_in_doubt(Set.of(undone.keys()), clause.source)
}

fn Schedule.put_in_doubt(edit self, slots: Set<Slot>, source: Source) {
  // Each of these coverages that's in force gains the doubt, and nothing else changes.
  claim every slot: Slot {
    if slots.has(slot) and (old @covers).get(slot) is some(was) {
      @covers.get(slot) is some(cover)
        and cover.doubts.has(source)
        and cover.doubts.has_all(was.doubts)
        and identical(cover, Cover { ..was, doubts: cover.doubts })
    } else {
      identical(@covers.get(slot), (old @covers).get(slot))
    }
  }

  for slot in slots {
    if edit @covers.get(slot) is some(cover) { cover.doubts.add(source) }
  }
}

// An endorsement that isn't in force yet becomes an unknown term of what it will touch, so that a
// coverage that ends in a month isn't called the same.
fn Schedule.announce(edit self, clause: Clause, reached: Set<Slot>) {
  claim @lists(clause)
  claim every slot: Slot { @covers.has(slot) == (old @covers).has(slot) }
  claim every slot in reached {
    if @covers.get(slot) is some(cover) {
      any wording in cover.terms.wordings { wording.source == clause.source }
    }
  }

  text = "{clause.action.name}s {clause.code} on {clause.effective}"
  message = "An endorsement {text}. The sheet shows the terms before that."
  @notes.push(Note { position: clause.source.position, message })
  for slot in reached {
    if edit @covers.get(slot) is some(cover) {
      cover.terms.wordings.push(Wording { name: later_endorsement, text, source: clause.source })
    }
  }
}
