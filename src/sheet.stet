// The side-by-side sheet: a summary, a section for each item, and what's left to check by hand.
part changes

import ./comparison { Finding, Topic, compare, is_missing, topics_of }
import ./exports { Comparison, Export, compare_exports, marks_the_missing }
import ./figures { Figures, source_text, topic_label }
import ./grid { Cell, Grid }
import ./items { ItemKey, Kind }
import ./money { money_text }
import ./offer { Offer, Role }
import ./periods { period_notes }
import ./policy { Note, Policy }
import ./schedule { Cover }
import ./slots { Codes, Coverage, Slot }
import ./totals { total_cell, totals_of }
import ./turnover { Turnover, is_added_or_dropped, meets_all_three }
import ./verdicts { Judgment, Verdict }
import ./itemless { Itemless, compare_itemless, is_apart, itemless_versions }

// The expiring policy's column has no findings. The first of `versions` is the policy as it's
// listed, and the rest are itemless. `itemless_rows` says which of those each such row shows.
type Column {
  title: Text,
  file: Text,
  notes: List<Note>,
  findings: Map<Slot, Finding>?,
  versions: List<Figures>,
  itemless_rows: Map<Slot, Int>,
}

// What one column has in the rows of one coverage. `figures` is the version of its policy that
// those rows show, and `version` is its place in the column.
data Block {
  slot: read Slot,
  role: Role,
  version: Int,
  figures: read Figures,
  finding: read Finding?,
}

pub fn render(take expiring: Export, take quotes: List<Export>, has_totals: Bool = false) -> Text {
  columns = columns_of(expiring, quotes)
  var grid = Grid()
  add_summary(edit grid, columns, :sheet)
  if has_totals { add_totals(edit grid, columns) }
  for item, coverages in coverages_by_item(columns) {
    add_item(edit grid, columns, item)
    for coverage in by_name(coverages) { add_coverage(edit grid, columns, Slot { item, coverage }) }
  }

  add_shared_limits(edit grid, columns)
  add_notes(edit grid, columns)
  grid.text
}

fn columns_of(take expiring: Export, take quotes: List<Export>) -> List<Column> {
  // Each quote has a column, in the order that they were given, with what's missing from that
  // quote.
  claim result.size == (old quotes).size + 1 and identical(result[0].listed(), old expiring.listed)
  claim every at, quote in old quotes { is_column_for(result[at + 1], quote, old expiring) }

  var columns = List<Column>()
  for at, quote in take quotes {
    invariant columns.size == at

    columns.push(quote_column("Quote {at + 1}", quote, expiring))
  }

  // The expiring policy shows an itemless version in any row where some quote is compared with it.
  itemless_rows = Set.of(columns.flat_map(column => column.itemless_rows.keys()))
  notes = copy expiring.listed.schedule.notes
  columns.insert(0, Column("Expiring", expiring, itemless_rows, notes, findings: none))
  columns
}

fn quote_column(title: Str, take quote: Export, expiring: Export) -> Column {
  claim is_column_for(result, old quote, expiring)

  Comparison { findings, itemless_rows } = compare_exports(expiring, quote)
  notes = quote.listed.schedule.notes + period_notes(expiring.listed.policy, quote.listed.policy)
  Column(title, quote, itemless_rows, notes, findings)
}

fn Column.new(
  title: Str,
  take export: Export,
  itemless_rows: Set<Slot>,
  take notes: List<Note>,
  take findings: Map<Slot, Finding>?,
) -> Column {
  claim result.file == old export.file and identical(result.listed(), old export.listed)
  claim identical(result.findings, old findings)

  export.itemless.retain(version => version.slots.has_any(itemless_rows))
  places = Map.of(itemless_rows.keys(), slot => {
    at = export.itemless.find_where(it => it.slots.has(slot)) else panic("a version has the row")
    (copy slot, at + 1)
  })

  var versions: List<Figures> = [Figures(take export.listed)]
  for version in take export.itemless { versions.push(Figures(version.offer)) }
  notes.sort_by(note => note.position.order())
  Column { title, file: export.file, notes, findings, versions, itemless_rows: places }
}

spec fn is_column_for(column: Column, quote: Export, expiring: Export) -> Bool {
  column.file == quote.file
    and identical(column.listed(), quote.listed)
    and column.findings is some(findings)
    and marks_the_missing(findings, expiring, quote)
}

// This is for what's said of a whole policy. A coverage's rows get all they show from a `block`.
fn Column.listed(self) -> read Offer { @versions[0].offer }

fn Column.block(self, slot: Slot) -> Block {
  version = @itemless_rows.get(slot) else 0
  figures = @versions[version]
  findings = @findings else return Block { slot, role: :expiring, version, figures, finding: none }
  Block { slot, role: :quote, version, figures, finding: findings.get(slot) }
}

fn blocks_for(columns: [Column], slot: Slot) -> List<Block> {
  columns.map(column => column.block(slot))
}

// A coverage that's missing may still have a cover, which has only policy-wide terms.
fn Block.cover(self) -> read Cover? { @figures.offer.schedule.covers.get(@slot) }

fn Block.is_missing(self) -> Bool { @finding is some(finding) and finding.verdict is :missing }

// Returns none if the term is the same, or isn't compared.
fn Block.difference_in(self, topic: Topic) -> Judgment? {
  judgment = try (try @finding).judgments.get(topic)
  if judgment is :equal { none } else { judgment }
}

fn add_titles(edit grid: Grid, columns: [Column]) {
  grid.add_row("", columns.map(column => [column.title]))
}

table View | legend: Str {
  sheet    | "Each [source] is in its column's file."
  changes  | "Each change reads expiring -> quote."
}

fn add_summary(edit grid: Grid, columns: [Column], view: View) {
  grid.add_line("RENEWAL COVERAGE COMPARISON")
  grid.add_line("Amounts are in {columns[0].listed().policy.currency}. {view.legend}")
  grid.add_line("")
  add_titles(edit grid, columns)
  grid.add_row("File", columns.map(column => [column.file]))
  grid.add_row("Insurer", columns.map(column => column.insurer_cell()))
  grid.add_row("Premium", columns.map(column => column.premium_cell()))
  if view is :sheet {
    grid.add_row("Coverages", columns.map(column => column.tally_cell()))
  }

  grid.add_row("To check by hand", columns.map(column => ["{column.notes.size}"]))
}

fn Column.insurer_cell(self) -> Cell {
  policy = @listed().policy
  [if policy.number is some(number) { "{policy.insurer}, {number}" } else { policy.insurer }]
}

fn Column.premium_cell(self) -> Cell {
  policy = @listed().policy
  amount = policy.premium.map(premium => money_text(premium)) else "not stated"
  [amount, "for {policy.effective} to {policy.expires}", "[{policy.position}]"]
}

fn Column.tally_cell(self) -> Cell {
  findings = @findings else return ["{@listed().schedule.covers.size} in force"]
  Verdict.all.filter_map(verdict => {
    count = findings.count((_, finding) => finding.verdict == verdict)
    if count > 0 { "{count} {verdict.label}" } else { none }
  })
}

fn add_totals(edit grid: Grid, columns: [Column]) {
  by_column = columns.map(column => totals_of(column.listed()))
  coverages = Set.of(by_column.flat_map(totals => totals.keys()))
  grid.add_heading("Total limits")
  if coverages.is_empty() { grid.add_line("None.") } else { add_titles(edit grid, columns) }
  for coverage in by_name(coverages) {
    grid.add_row("{coverage}", by_column.map(totals => total_cell(coverage, totals, by_column[0])))
  }
}

// Items are in the expiring policy's order, followed by any that a quote adds, and the policy
// itself.
fn coverages_by_item(columns: [Column]) -> Map<ItemKey, Set<Coverage>> {
  // Every coverage of every policy gets a row.
  claim every column in columns {
    every slot, _ in column.listed().schedule.covers { has_row(result, slot) }
  }

  // So do the policy-wide terms that any quote is compared on.
  claim every slot, _ in columns[0].itemless_rows { has_row(result, slot) }

  var by_item = Map<ItemKey, Set<Coverage>>()
  for column in columns {
    for item, _ in column.listed().policy.items { by_item[item] = Set() }
  }

  for slot, _ in columns[0].itemless_rows {
    by_item.get_or_insert(slot.item, Set()).add(slot.coverage)
  }

  for column in columns {
    spec earlier = by_item
    covers = column.listed().schedule.covers
    for slot, _ in covers {
      invariant every other: Slot {
        if has_row(earlier, other) or (covers.has(other) and not _rest.has(other)) {
          has_row(by_item, other)
        }
      }

      by_item.get_or_insert(slot.item, Set()).add(slot.coverage)
    }
  }

  by_item
}

spec fn has_row(by_item: Map<ItemKey, Set<Coverage>>, slot: Slot) -> Bool {
  by_item.get(slot.item) is some(coverages) and coverages.has(slot.coverage)
}

fn by_name(coverages: Set<Coverage>) -> List<Coverage> {
  coverages.keys().sorted_by(coverage => "{coverage}")
}

fn item_label(columns: [Column], key: ItemKey) -> Text {
  if key.kind is :policy { return "The policy as a whole" }
  columns.filter_map(
    column => column.listed().policy.items.get(key).map(item => copy item.label)
  )[0]
}

fn add_item(edit grid: Grid, columns: [Column], key: ItemKey) {
  grid.add_heading(item_label(columns, key))
  add_titles(edit grid, columns)
  if key.kind is not :policy {
    grid.add_row("Value", columns.map(column => column.value_cell(key)))
  }
}

fn Column.value_cell(self, key: ItemKey) -> Cell {
  item = @listed().policy.items.get(key) else return ["{key.kind.name} NOT LISTED"]
  [item.value.map(value => money_text(value)) else "not stated", "[{item.position}]"]
}

fn add_coverage(edit grid: Grid, columns: [Column], slot: Slot) {
  blocks = blocks_for(columns, slot)
  grid.add_line("")
  grid.add_row("{slot.coverage}", blocks.map(block => coverage_cell(block, blocks[0])))
  for topic in topics_under(blocks) {
    grid.add_row(topic_label(topic), blocks.map(block => term_cell(block, topic)), indent: "  ")
  }
}

fn topics_under(blocks: [Block]) -> List<Topic> {
  var topics = Set<Topic>()
  for block in blocks {
    cover = block.cover() else continue

    // A doubt isn't shown for a coverage that the quote lacks.
    topics.extend(topics_of(cover).filter(topic => not (block.is_missing() and topic is :doubt)))
  }

  topics.keys().sorted_by(topic => row_order(topic))
}

table row_order(topic: Topic) -> (Int, Int) {
  :limit(basis) => (0, Int(basis))
  :deductible   => (1, 0)
  :valuation    => (2, 0)
  :wording(_)   => (3, 0)
  :doubt        => (4, 0)
}

// In the expiring policy's own column, `block` is `expiring`.
fn coverage_cell(block: Block, expiring: Block) -> Cell {
  claim result.first() is some(first) and first.starts_with("MISSING") == block.is_missing()

  status = status_of(block, expiring) else return ["-"]
  if block.cover() is some(cover) {
    reason = if block.is_missing() { " (no limit)" } else { "" }
    return ["{status}{reason}", source_text(cover.source)]
  }

  removal = block.figures.offer.schedule.removals.get(block.slot) else return [status]
  ["{status} (removed)", source_text(removal)]
}

// Returns none if a quote has nothing to judge, since the row is there to compare another quote's
// policy-wide terms.
fn status_of(block: Block, expiring: Block) -> Text? {
  if block.finding is some(finding) { return finding.verdict.label }
  match (block.role, expiring.cover()) {
    (:expiring, some(_)) => "covered"
    (:expiring, none) => "not covered"
    (:quote, some(_)) => none
    (:quote, none) => "missing, as it is now"
  }
}

fn term_cell(block: Block, topic: Topic) -> Cell {
  var cell = figure_cell(block, topic)
  if block.difference_in(topic) is some(judgment) {
    cell.push("{judgment.verdict.label}: {judgment.reason}")
  }

  cell
}

fn figure_cell(block: Block, topic: Topic) -> Cell {
  if block.is_missing() { return ["-"] }
  cover = block.cover() else return ["-"]
  block.figures.cell(block.slot, cover, topic) else ["not stated"]
}

fn add_shared_limits(edit grid: Grid, columns: [Column]) {
  var lines = List<Text>()
  for column in columns {
    for fund, sharers in column.listed().sharers {
      items = Set.of(sharers.map(slot => copy slot.item))
      if items.size < 2 { continue }
      lines.push(
        "{column.title}: the limit at {fund.limit.source.position} is one amount for all of"
      )
      for item in items { lines.push("  {item_label(columns, item)}") }
    }
  }

  add_list(edit grid, "Shared limits", lines)
}

fn add_notes(edit grid: Grid, columns: [Column]) {
  lines = columns.flat_map(column => {
    column.notes.map(note => "{column.title}, {note.position}: {note.message}")
  })

  add_list(edit grid, "To check by hand", lines)
}

fn add_list(edit grid: Grid, heading: Str, lines: [Text], rule: Str = "=") {
  if not lines.is_empty() { grid.add_heading(heading, rule) }
  for line in lines { grid.add_line(line) }
}
