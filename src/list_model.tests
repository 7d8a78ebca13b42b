// A slow, plain model of the list of changes. It picks the differences out of a printed sheet, as a
// broker would, and uses none of the program's code.
import ./drafts { Draft, Item }
import ./model { Figure, Slot }
import ./printout { Printout, split_verdict }

data Found { heading: Text, slot: Slot, cells: Text, is_reshared: Bool }

// Returns the three parts for the quote in column `at`.
pub fn parts(sheet: Printout, drafts: [Draft], at: Int) -> Text {
  (before, after) = (drafts[0], drafts[at])
  items = only_in(sheet, before, after, "MISSING") + only_in(sheet, after, before, "new")
  found = differences(sheet, before, after, at)
  changed = entries(found.filter(it => not it.is_reshared), before, after)
  reshared = entries(found.filter(it => it.is_reshared), before, after)
  headed("Items added or dropped", items)
    + headed("Changes of coverage", if changed.is_empty() { ["None."] } else { changed })
    + headed("Shared differently because of those items", reshared)
}

fn headed(heading: Str, lines: [Text]) -> Text {
  if lines.is_empty() {
    ""
  } else {
    "\n{heading}\n{"-".repeat(heading.size)}\n{lines.join("\n")}\n"
  }
}

fn only_in(sheet: Printout, draft: Draft, other: Draft, label: Str) -> List<Text> {
  var lines = List<Text>()
  for row in sheet.rows.filter(row => row.label == "Value") {
    listing = draft.listings.first_where(it => it.item.heading == row.section) else continue
    if other.lists(listing.item) { continue }
    names = model.all_slots()
      .filter(slot => slot.item == listing.item and model.is_covered(draft, slot))
      .map(slot => copy slot.coverage)
    lines.push("{label}: {row.section} [{listing.position}]")
    lines.push("  " + if names.is_empty() { "no coverage" } else { names.sorted().join("; ") })
  }

  lines
}

fn differences(sheet: Printout, before: Draft, after: Draft, at: Int) -> List<Found> {
  var found = List<Found>()
  for row in sheet.rows.filter(row => not row.coverage.is_empty()) {
    item = Item.all.first_where(it => it.heading == row.section) else panic("it's under an item")
    if before.lists(item) != after.lists(item) { continue }
    slot = Slot { item, coverage: row.coverage }
    was = row.cells[0]
    (now, verdict) = split_verdict(row.cells[at])
    cells = "{was} -> {now}"
    if verdict.cut_text(": ") is (label, some(reason)) {
      heading = "{label}: {row.coverage}, {row.label} ({reason})"
      found.push(Found {
        heading,
        slot,
        cells,
        is_reshared: is_reshared(before, after, slot, row.label),
      })
    } else if now.starts_with("MISSING")
        or (was.starts_with("not covered") and not now.starts_with("missing")) {
      heading = "{now.cut(' ').0}: {row.coverage}"
      found.push(Found { heading, slot, cells, is_reshared: false })
    }
  }

  found
}

fn sharers(draft: Draft, slot: Slot, figure: Figure) -> List<Slot> {
  if figure.stated.term is :limit(_, _, _) {
    model.sharers(draft, slot, figure)
  } else {
    model.spread(draft, figure)
  }
}

fn are_several(slots: [Slot]) -> Bool {
  Item.all.count(item => item is not :whole and slots.any(slot => slot.item == item)) > 1
}

pub fn is_reshared(before: Draft, after: Draft, slot: Slot, row: Str) -> Bool {
  (was, now) = (model.figures_in(before, slot, row), model.figures_in(after, slot, row))
  if was.map(it => it.stated.term) != now.map(it => it.stated.term) { return false }
  var differs = false
  for at in 0..was.size {
    (earlier, later) = (sharers(before, slot, was[at]), sharers(after, slot, now[at]))
    moved = model.all_slots().filter(it => earlier.has(it) != later.has(it))
    if moved.is_empty() { continue }
    if not are_several(earlier) or not are_several(later) { return false }
    if moved.any(it => before.lists(it.item) == after.lists(it.item)) { return false }
    differs = true
  }

  differs
}

fn entries(found: [Found], before: Draft, after: Draft) -> List<Text> {
  by_name = found.sorted_by(it => copy it.slot.coverage)
  var lines = List<Text>()
  for verdict in ["MISSING", "NARROWER", "INCOMPARABLE", "broader", "added"] {
    for heading in Set.of(by_name.map(it => copy it.heading)) {
      if not heading.starts_with(verdict) { continue }
      lines.push(heading)
      entry = found.filter(it => it.heading == heading)
      for cells in Set.of(entry.map(it => copy it.cells)) {
        items = entry.filter(it => it.cells == cells).map(it => it.slot.item)
        lines.push("  {cells}")
        lines += Set.of(items.map(item => "    {item_line(item, items, before, after)}")).keys()
      }
    }
  }

  lines
}

fn item_line(item: Item, items: [Item], before: Draft, after: Draft) -> Text {
  in_both = Item.all.filter(it => it.kind == item.kind and before.lists(it) and after.lists(it))
  if in_both.size < 2 or in_both.any(it => not items.has(it)) { return item.heading }
  "all {in_both.size} {item.kind.name}s in both policies"
}
