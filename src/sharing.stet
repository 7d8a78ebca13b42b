// Finds who shares each limit. This comes after the endorsements, since one can take an item out of
// a shared limit or put it in.
import ./covers { Covers }
import ./funds { FundId, fund_of }
import ./slots { Slot }
import ./terms { Basis, Limit, Wording }

// The slots that draw on each fund.
pub type Sharers = Map<FundId, Set<Slot>>

pub spec fn is_among(sharers: Sharers, fund: FundId, slot: Slot) -> Bool {
  sharers.get(fund) is some(slots) and slots.has(slot)
}

pub spec fn draws_on(covers: Covers, fund: FundId, slot: Slot) -> Bool {
  covers.get(slot) is some(cover)
    and any _, limit in cover.terms.limits { fund_of(slot, limit) == fund }
}

pub fn find_sharers(covers: Covers) -> Sharers {
  // A limit's sharers are all those that draw on it, and no others.
  claim every fund: FundId, slot: Slot {
    is_among(result, fund, slot) == draws_on(covers, fund, slot)
  }

  // If two items got one limit that isn't for each, neither is left thinking that it's alone.
  claim every slot, cover in covers {
    every other, other_cover in covers {
      every basis, limit in cover.terms.limits {
        if not limit.is_for_each and other_cover.terms.limits.get(basis) == limit {
          is_among(result, fund_of(slot, limit), other)
        }
      }
    }
  }

  var sharers = Sharers()
  for slot, cover in covers {
    invariant every fund: FundId, other: Slot {
      is_among(sharers, fund, other) == (draws_on(covers, fund, other) and not _rest.has(other))
    }

    add_draws(edit sharers, slot, cover.terms.limits)
  }

  sharers
}

fn add_draws(edit sharers: Sharers, slot: Slot, limits: Map<Basis, Limit>) {
  claim every fund: FundId, other: Slot {
    is_among(sharers, fund, other)
      == (is_among(old sharers, fund, other)
        or (other == slot and any _, limit in limits { fund_of(slot, limit) == fund }))
  }

  for _, limit in limits {
    invariant every fund: FundId, other: Slot {
      is_among(sharers, fund, other)
        == (is_among(old sharers, fund, other)
          or (other == slot
            and any basis, done in limits { not _rest.has(basis) and fund_of(slot, done) == fund }))
    }

    sharers.get_or_insert(fund_of(slot, limit), Set()).add(slot)
  }
}

// The slots that have each unknown term. If it's a limit, they may share it.
pub type Holders = Map<Wording, Set<Slot>>

pub spec fn is_holder(holders: Holders, wording: Wording, slot: Slot) -> Bool {
  holders.get(wording) is some(slots) and slots.has(slot)
}

pub spec fn holds(covers: Covers, wording: Wording, slot: Slot) -> Bool {
  covers.get(slot) is some(cover) and cover.terms.wordings.has(wording)
}

pub fn find_holders(covers: Covers) -> Holders {
  claim every wording: Wording, slot: Slot {
    is_holder(result, wording, slot) == holds(covers, wording, slot)
  }

  var holders = Holders()
  for slot, cover in covers {
    invariant every wording: Wording, other: Slot {
      is_holder(holders, wording, other) == (holds(covers, wording, other) and not _rest.has(other))
    }

    spec earlier = holders
    for at, held in cover.terms.wordings {
      invariant every wording: Wording, other: Slot {
        is_holder(holders, wording, other)
          == (is_holder(earlier, wording, other)
            or (other == slot and cover.terms.wordings[..at].has(wording)))
      }

      holders.get_or_insert(held, Set()).add(slot)
    }
  }

  holders
}
