// Works out the terms that really apply to each item, by applying a policy's clauses in order. On
// the way, it raises the concerns that concerns.stet finds.
import time { Date }
import ./codes { Codes }
import ./concerns {
  Concern, Namings, blank_clause, displaced_limit, idle_clause, is_hidden, undoing_clause,
}
import ./covers { Cover, Covers, is_overridden }
import ./policy { Clause, Note, Policy }
import ./slots { Slot, slots_of }
import ./terms { Basis, Limit, Source, Terms, Wording, later_endorsement }
import ./ties { find_ties }

// `removals` has the endorsement that last took each coverage away.
pub data Schedule {
  covers: Covers = Map(),
  removals: Map<Slot, Source> = Map(),
  notes: List<Note> = [],
}

// What to do if two clauses of one rank state the same term for one coverage.
pub type OnTie = refuse | doubt

// Returns the coverage that's in force on `day`.
pub fn Schedule.on(day: Date, policy: Policy, codes: Codes, on_tie: OnTie = :refuse) -> Schedule {
  var schedule = Schedule { notes: policy.notes + codes.notes }
  coverages = policy.clauses.filter(clause => clause.source.origin is not :endorsement(_))
  for clause in coverages {
    reached = slots_of(clause, policy, codes)
    for tie in find_ties(schedule.covers, clause, reached) {
      if on_tie is :refuse { fail tie.refusal() }
      schedule.covers[tie.slot].doubts.add(tie.earlier)
    }

    schedule.apply(clause, reached)
  }

  for clause in coverages {
    reached = slots_of(clause, policy, codes)
    for basis, limit in clause.terms.limits { schedule.check_limit(basis, limit, reached) }
  }

  var namings = Namings()
  for clause in policy.clauses.filter(clause => clause.source.origin is :endorsement(_)) {
    reached = slots_of(clause, policy, codes)
    if clause.effective > day {
      schedule.announce(clause, reached)
    } else {
      schedule.endorse(clause, reached)
      schedule.raise(undoing_clause(namings, clause, reached))
      namings.record(clause, reached)
    }
  }

  schedule.notes.sort_by(note => note.position.order())
  schedule
}

// Only an Add gives coverage, only a Remove takes it away, and what isn't reached is left alone.
// The clause's terms are laid over those of every coverage that it reaches. A new one starts with
// none.
spec fn is_applied(clause: Clause, reached: Set<Slot>, before: Covers, after: Covers) -> Bool {
  every slot: Slot {
    if not reached.has(slot) {
      identical(after.get(slot), before.get(slot))
    } else if clause.action is :change {
      after.has(slot) == before.has(slot)
    } else {
      after.has(slot) == (clause.action is :add)
    }
  }
    and every slot in reached {
      if after.get(slot) is some(cover) {
        is_overridden(cover.terms, before.get(slot)?.terms else Terms {}, clause.terms)
      }
    }
}

fn Schedule.apply(edit self, clause: Clause, reached: Set<Slot>) {
  claim is_applied(clause, reached, old @covers, @covers)

  for slot in reached {
    invariant every other: Slot {
      if not reached.has(other) or _rest.has(other) {
        identical(@covers.get(other), (old @covers).get(other))
      } else if @covers.get(other) is some(cover) {
        (clause.action is :add or (clause.action is :change and (old @covers).has(other)))
          and is_overridden(
            cover.terms,
            (old @covers).get(other)?.terms else Terms {},
            clause.terms,
          )
      } else {
        clause.action is :remove or (clause.action is :change and not (old @covers).has(other))
      }
    }

    match clause.action {
      :add => {
        edit cover = @covers.get_or_insert(slot, Cover { terms: Terms {}, source: clause.source })
        cover.amend(clause)
      }
      :change => if edit @covers.get(slot) is some(cover) { cover.amend(clause) }
      :remove => {
        _ = @covers.swap_remove(slot)
        @removals[slot] = clause.source
      }
    }
  }
}

fn Schedule.check_limit(edit self, basis: Basis, limit: Limit, reached: Set<Slot>) {
  // The harm that mustn't happen: an amount that two coverages would share is neither the limit of
  // each nor listed.
  claim if is_hidden(old @covers, basis, limit, reached) { @lists(limit.source) }

  @raise(displaced_limit(@covers, basis, limit, reached))
}

// Applies a clause of an endorsement, and raises what that leaves open.
fn Schedule.endorse(edit self, clause: Clause, reached: Set<Slot>) {
  claim is_applied(clause, reached, old @covers, @covers)

  // One with no terms is listed, unless it gave coverage or took it away.
  claim if clause.terms == Terms {}
      and not reached.is_empty()
      and every slot in reached { @covers.has(slot) == (old @covers).has(slot) } {
    @lists(clause.source)
  }

  // If it reaches coverages that are in force, and leaves them so, they're in doubt.
  claim if clause.terms == Terms {}
      and every slot in reached { @covers.has(slot) == (old @covers).has(slot) } {
    every slot in reached {
      if @covers.get(slot) is some(cover) { cover.doubts.has(clause.source) }
    }
  }

  idle = idle_clause(@covers, clause, reached)
  blank = blank_clause(@covers, clause, reached)
  @apply(clause, reached)
  @raise(idle)
  @raise(blank)
}

// An endorsement that isn't in force yet becomes an unknown term of what it will touch, so that a
// coverage that ends in a month isn't called the same.
fn Schedule.announce(edit self, clause: Clause, reached: Set<Slot>) {
  claim @lists(clause.source)
  claim every slot: Slot { @covers.has(slot) == (old @covers).has(slot) }
  claim every slot in reached {
    if @covers.get(slot) is some(cover) {
      any wording in cover.terms.wordings { wording.source == clause.source }
    }
  }

  text = "{clause.action.name}s {clause.code} on {clause.effective}"
  message = "An endorsement {text}. The sheet shows the terms before that."
  @raise(Concern { source: clause.source, message })
  for slot in reached {
    if edit @covers.get(slot) is some(cover) {
      cover.terms.wordings.push(Wording { name: later_endorsement, text, source: clause.source })
    }
  }
}

spec fn Schedule.lists(self, source: Source) -> Bool { @notes.last()?.position == source.position }

fn Schedule.raise(edit self, found: Concern?) {
  concern = found else return
  @notes.push(Note { position: concern.source.position, message: concern.message })
  @put_in_doubt(concern.doubted, concern.source)
}

fn Schedule.put_in_doubt(edit self, slots: Set<Slot>, source: Source) {
  // Each of these coverages that's in force gains the doubt, and nothing else changes.
  claim every slot: Slot {
    if slots.has(slot) and (old @covers).get(slot) is some(was) {
      @covers.get(slot) is some(cover)
        and cover.doubts.has(source)
        and cover.doubts.has_all(was.doubts)
        and identical(cover, Cover { ..was, doubts: cover.doubts })
    } else {
      identical(@covers.get(slot), (old @covers).get(slot))
    }
  }

  for slot in slots {
    if edit @covers.get(slot) is some(cover) { cover.doubts.add(source) }
  }
}
