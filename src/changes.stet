// The short list that --changes prints in place of the sheet. It's made from the sheet's own rows
// and cells, so that the two agree.
import ./cells { coverage_cell, figure_cell }
import ./codes { Coverage }
import ./columns {
  Block, Column, blocks_for, by_name, coverages_by_item, has_row, item_label, topics_under,
}
import ./comparison { Topic }
import ./figures { topic_label }
import ./grid { Grid }
import ./items { ItemKey, Kind }
import ./offer { Offer }
import ./slots { Slot }
import ./turnover { Turnover, is_added_or_dropped, is_due_to_turnover }
import ./verdicts { Judgment, Verdict }

pub fn add_changes(edit grid: Grid, columns: [Column]) {
  by_item = coverages_by_item(columns)
  rows = rows_of(columns, by_item)
  for quote in columns[1..] {
    grid.add_heading("{quote.title}: {quote.file}")
    dropped = unmatched_items("MISSING", columns, by_item, columns[0].listed(), quote.listed())
    added = unmatched_items("new", columns, by_item, quote.listed(), columns[0].listed())
    add_part(edit grid, "Items added or dropped", dropped + added)

    changes = changes_of(rows, columns[0], quote)
    changed = entry_lines(columns, quote, changes.of_coverage)
    add_part(edit grid, "Changes of coverage", if changed.is_empty() { ["None."] } else { changed })
    reshared = entry_lines(columns, quote, changes.of_sharers)
    add_part(edit grid, "Shared differently because of those items", reshared)
  }
}

fn add_part(edit grid: Grid, heading: Str, lines: [Text]) {
  grid.add_list(heading, lines, rule: "-")
}

// Returns two lines for each item that `offer` lists and `other` doesn't.
fn unmatched_items(
  label: Str,
  columns: [Column],
  by_item: Map<ItemKey, Set<Coverage>>,
  offer: Offer,
  other: Offer,
) -> List<Text> {
  var lines = List<Text>()
  for item, coverages in by_item {
    listing = offer.policy.items.get(item) else continue
    if other.policy.items.has(item) { continue }
    names = by_name(coverages)
      .filter(coverage => offer.schedule.covers.has(Slot { item, coverage }))
      .map(coverage => "{coverage}")
    lines.push("{label}: {item_label(columns, item)} [{listing.position}]")
    lines.push(if names.is_empty() { "  no coverage" } else { "  {names.join("; ")}" })
  }

  lines
}

// A row of the sheet. One with no topic is for the whole coverage.
data Row { slot: Slot, topic: Topic? }

fn rows_of(columns: [Column], by_item: Map<ItemKey, Set<Coverage>>) -> List<Row> {
  // No coverage is left out, and nor is any term that the sheet has under it.
  claim every slot: Slot {
    if has_row(by_item, slot) { has_rows_for(result, columns, slot) }
  }

  var rows = List<Row>()
  for item, coverages in by_item {
    invariant every done: Slot {
      if has_row(by_item, done) and not _rest.has(done.item) { has_rows_for(rows, columns, done) }
    }

    spec earlier = rows
    sorted = by_name(coverages)
    for at, coverage in sorted {
      invariant every row in earlier { rows.has(row) }
      invariant every done in sorted[..at] {
        has_rows_for(rows, columns, Slot { item, coverage: done })
      }

      slot = Slot { item, coverage }
      rows.push(Row { slot, topic: none })
      for topic in topics_under(blocks_for(columns, slot)) { rows.push(Row { slot, topic }) }
    }
  }

  rows
}

spec fn has_rows_for(rows: [Row], columns: [Column], slot: Slot) -> Bool {
  rows.has(Row { slot, topic: none })
    and every topic in topics_under(blocks_for(columns, slot)) { rows.has(Row { slot, topic }) }
}

// What a quote changes in a row, whichever item that's for.
data Difference { verdict: Verdict, coverage: Coverage, term: (Topic, Judgment)? }

fn difference_at(row: Row, quote: Column) -> Difference? {
  (block, coverage) = (quote.block(row.slot), row.slot.coverage)
  if row.topic is some(topic) {
    judgment = try block.difference_in(topic)
    return Difference { verdict: judgment.verdict, coverage, term: (topic, judgment) }
  }

  // If both policies have the coverage, its terms' rows have the differences.
  finding = try block.finding
  if not finding.judgments.is_empty() { return none }
  Difference { verdict: finding.verdict, coverage, term: none }
}

fn Difference.heading(self) -> Text {
  opening = "{@verdict.label}: {@coverage}"
  (topic, judgment) = @term else return opening
  "{opening}, {topic_label(topic)} ({judgment.reason})"
}

data CellPair { expiring: Text, quote: Text }

fn cell_pair(topic: Topic?, expiring: Block, quote: Block) -> CellPair {
  CellPair {
    expiring: cell_text(topic, expiring, expiring),
    quote: cell_text(topic, quote, expiring),
  }
}

fn cell_text(topic: Topic?, block: Block, expiring: Block) -> Text {
  term = topic else return coverage_cell(block, expiring).join(" ")
  figure_cell(block, term).join(" ")
}

// The items that have each difference, by their cells. Every level is in the sheet's order.
type Entries = Map<Difference, Map<CellPair, Set<ItemKey>>>

// `of_sharers` has the differences that are put down to added or dropped items.
data Changes { of_coverage: Entries = Map(), of_sharers: Entries = Map() }

// Making a Turnover visits every item, so there's one for each pair of versions that rows show.
type Turnovers = Map<(Int, Int), Turnover>

spec fn are_of(turnovers: Turnovers, expiring: Column, quote: Column) -> Bool {
  every versions, turnover in turnovers {
    expiring.has_version(versions.0, turnover.expiring)
      and quote.has_version(versions.1, turnover.quote)
  }
}

fn changes_of(rows: [Row], expiring: Column, quote: Column) -> Changes {
  // An item is under a difference exactly if one of its rows has it, and in the right part.
  claim lists_just(result.of_coverage, false, rows, expiring, quote)
  claim lists_just(result.of_sharers, true, rows, expiring, quote)

  var changes = Changes {}, turnovers = Turnovers()
  for at, row in rows {
    invariant are_of(turnovers, expiring, quote)
    invariant lists_just(changes.of_coverage, false, rows[..at], expiring, quote)
    invariant lists_just(changes.of_sharers, true, rows[..at], expiring, quote)

    difference = difference_at(row, quote) else continue
    if is_added_or_dropped(row.slot.item, expiring.listed(), quote.listed()) { continue }
    (was, now) = (expiring.block(row.slot), quote.block(row.slot))
    versions = (was.version, now.version)
    if not turnovers.has(versions) {
      turnovers.put(versions, Turnover(was.figures.offer, now.figures.offer))
    }

    is_explained = row.topic is some(topic) and turnovers[versions].explains(row.slot, topic)
    edit entries = if is_explained { changes.of_sharers } else { changes.of_coverage }
    enter(edit entries, difference, cell_pair(row.topic, was, now), row.slot.item)
  }

  changes
}

fn enter(edit entries: Entries, difference: Difference, pair: CellPair, item: ItemKey) {
  claim every other: Difference, its: ItemKey {
    lists(entries, other, its)
      == (lists(old entries, other, its) or (other == difference and its == item))
  }

  entries.get_or_insert(difference, Map()).get_or_insert(pair, Set()).add(item)
}

spec fn lists(entries: Entries, difference: Difference, item: ItemKey) -> Bool {
  entries.get(difference) is some(pairs) and any _, items in pairs { items.has(item) }
}

spec fn lists_just(
  entries: Entries,
  is_explained: Bool,
  rows: [Row],
  expiring: Column,
  quote: Column,
) -> Bool {
  every difference: Difference, item: ItemKey {
    lists(entries, difference, item) == any row in rows {
      row.slot.item == item
        and difference_at(row, quote) == difference
        and belongs(row, is_explained, expiring, quote)
    }
  }
}

spec fn belongs(row: Row, is_explained: Bool, expiring: Column, quote: Column) -> Bool {
  (slot, before, after) = (row.slot, expiring.listed(), quote.listed())
  if before.policy.items.has(slot.item) != after.policy.items.has(slot.item) { return false }
  some(topic) = row.topic else return not is_explained
  (was, now) = (expiring.block(slot), quote.block(slot))
  is_explained == is_due_to_turnover(slot, topic, was.figures.offer, now.figures.offer)
}

fn entry_lines(columns: [Column], quote: Column, entries: Entries) -> List<Text> {
  in_both = count_by_kind(
    columns[0].listed().policy.items.keys().filter(item => quote.listed().policy.items.has(item))
  )
  var lines = List<Text>()
  for difference in entries.keys().sorted_by(it => (Int(it.verdict), "{it.coverage}")) {
    lines.push(difference.heading())
    for pair, items in entries[difference] {
      lines.push("  {pair.expiring} -> {pair.quote}")
      lines += item_lines(columns, items.keys(), in_both).map(line => "    {line}")
    }
  }

  lines
}

fn count_by_kind(items: [ItemKey]) -> Map<Kind, Int> {
  var counts = Map<Kind, Int>()
  for item in items { counts.increment(item.kind) }
  counts
}

// An entry has no item that's added or dropped, so a count tells whether it has all of a kind.
fn item_lines(columns: [Column], items: [ItemKey], in_both: Map<Kind, Int>) -> List<Text> {
  counts = count_by_kind(items)
  var lines = List<Text>(), summed_up = Set<Kind>()
  for item in items {
    count = counts[item.kind]
    if count < 2 or count < in_both[item.kind] {
      lines.push(item_label(columns, item))
    } else if not summed_up.has(item.kind) {
      summed_up.add(item.kind)
      lines.push("all {count.with_commas()} {item.kind.name}s in both policies")
    }
  }

  lines
}
