// Tells apart the amounts of money that limits are paid from.
import ./items { ItemKey }
import ./slots { Slot }
import ./terms { Limit }

// A fund is one amount of money. A <Limit> makes one fund, or one for each item if it says so.
pub data FundId { limit: Limit, item: ItemKey? }

pub fn fund_of(slot: Slot, limit: Limit) -> FundId {
  FundId { limit, item: if limit.is_for_each { slot.item } else { none } }
}
