// A slow, plain model of the totals, which uses none of the program's code.
import ./drafts { Draft }
import ./model { Figure, Slot }

// Returns each row's label and cells. The drafts start with the expiring policy.
pub fn rows(drafts: [Draft]) -> List<(Text, List<Text>)> {
  names = Set.of(model.all_slots().map(slot => copy slot.coverage)).keys().sorted()
  names
    .filter(name => drafts.any(draft => not limits(draft, name).is_empty()))
    .map(name => (copy name, drafts.map(draft => cell(drafts[0], draft, name))))
}

// One building's limit per occurrence. With no amount, it's unlimited.
data Held { slot: Slot, figure: Figure, amount: Int?, sharers: List<Slot> }

fn limits(draft: Draft, coverage: Str) -> List<Held> {
  model.all_slots().filter_map(slot => {
    if slot.item.kind is not :building or slot.coverage != coverage { return none }
    [figure] = model.figures_in(draft, slot, "Limit per occurrence") else return none
    :limit(_, amount, _) = figure.stated.term else panic("a limit's row has only limits")
    Held { slot, figure, amount, sharers: model.sharers(draft, slot, figure) }
  })
}

// Each building gets an equal part of a limit that it shares. There are at most three buildings, so
// the parts are counted in sixths.
fn total(draft: Draft, coverage: Str) -> Int? {
  held = limits(draft, coverage)
  if held.is_empty() { return none }
  var sixths = 0
  for limit in held {
    sixths += (try limit.amount) * 6 / limit.sharers.count(slot => held.any(it => it.slot == slot))
  }

  sixths / 6
}

fn cell(before: Draft, draft: Draft, coverage: Str) -> Text {
  held = limits(draft, coverage)
  if held.is_empty() { return "-" }
  amount = total(draft, coverage).map(sum => sum.with_commas()) else "unlimited"
  var text = "{amount} ({held.size} building{if held.size == 1 { "" } else { "s" }})"

  // That's by line, and then by column.
  in_order = held.sorted_by(it => {
    it.figure.stated.position.replace(",", "").words().filter_map(word => word.to_int())
  })

  for limit in in_order {
    source = model.source(limit.figure.clause, limit.figure.stated.position)
    if text.contains(source) { continue }
    is_shared = held.any(it => it.figure == limit.figure and it.sharers.size > 1)
    text += if is_shared and limit.amount is not none { " {source} SHARED" } else { " {source}" }
  }

  in_row = held.map(it => copy it.slot)
  is_outside =
    held.any(it => it.amount is not none and it.sharers.any(slot => not in_row.has(slot)))
  is_in_doubt = in_row.any(slot => not model.doubts(before, draft, slot).is_empty())
  if is_outside { text += " shared outside this total" }
  if is_in_doubt { text += " in doubt" }

  (some(was), some(now)) = (total(before, coverage), total(draft, coverage)) else return text
  if now < was { text += " {(was - now).with_commas()} less" }
  if now > was and not is_outside and not is_in_doubt {
    text += " {(now - was).with_commas()} more"
  }

  text
}
