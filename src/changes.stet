// The short list that --changes prints in place of the sheet. It's made from the sheet's own rows
// and cells, so that the two agree.
part of sheet

pub fn render_changes(take expiring: Export, take quotes: List<Export>) -> Text {
  columns = columns_of(expiring, quotes)
  by_item = coverages_by_item(columns)
  var grid = Grid()
  add_summary(edit grid, columns, :changes)
  for quote in columns[1..] {
    grid.add_heading("{quote.title}: {quote.file}")
    dropped = unmatched_items("MISSING", columns, by_item, columns[0].offer(), quote.offer())
    added = unmatched_items("new", columns, by_item, quote.offer(), columns[0].offer())
    add_list(edit grid, "Items added or dropped", dropped + added, rule: "-")
  }

  add_notes(edit grid, columns)
  grid.text
}

// Returns two lines for each item that `offer` lists and `other` doesn't.
fn unmatched_items(
  label: Str,
  columns: [Column],
  by_item: Map<ItemKey, Set<Coverage>>,
  offer: Offer,
  other: Offer,
) -> List<Text> {
  var lines = List<Text>()
  for item, coverages in by_item {
    listing = offer.policy.items.get(item) else continue
    if other.policy.items.has(item) { continue }
    names = by_name(coverages)
      .filter(coverage => offer.schedule.covers.has(Slot { item, coverage }))
      .map(coverage => "{coverage}")
    lines.push("{label}: {item_label(columns, item)} [{listing.position}]")
    lines.push(if names.is_empty() { "  no coverage" } else { "  {names.join("; ")}" })
  }

  lines
}
