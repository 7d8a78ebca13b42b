// The side-by-side sheet: a summary, a section for each item, and what's left to check by hand.
part changes

import ./comparison { Finding, Topic, compare, is_missing, topics_of }
import ./exports { Comparison, Export, compare_exports, marks_the_missing }
import ./figures { Figures, source_text, topic_label }
import ./grid { Cell, Grid }
import ./items { ItemKey, Kind }
import ./money { money_text }
import ./offer { Offer, Role }
import ./periods { period_notes }
import ./policy { Note, Policy }
import ./schedule { Cover }
import ./slots { Codes, Coverage, Slot }
import ./totals { total_cell, totals_of }
import ./turnover { Turnover, is_added_or_dropped, meets_all_three }
import ./verdicts { Judgment, Verdict }
import ./itemless { Itemless, compare_itemless, is_apart, itemless_versions }

// The expiring policy's column has no findings. In `wide_rows`, the policy-wide terms are compared
// by themselves, and the figures come from `wide`.
type Column {
  title: Text,
  file: Text,
  figures: Figures,
  wide_rows: Set<Slot>,
  wide: List<WideFigures>,
  findings: Map<Slot, Finding>?,
  notes: List<Note>,
}

type WideFigures { slots: Set<Slot>, figures: Figures }

pub fn render(take expiring: Export, take quotes: List<Export>, has_totals: Bool = false) -> Text {
  columns = columns_of(expiring, quotes)
  var grid = Grid()
  add_summary(edit grid, columns, :sheet)
  if has_totals { add_totals(edit grid, columns) }
  for item, coverages in coverages_by_item(columns) {
    add_item(edit grid, columns, item)
    for coverage in by_name(coverages) { add_coverage(edit grid, columns, Slot { item, coverage }) }
  }

  add_shared_limits(edit grid, columns)
  add_notes(edit grid, columns)
  grid.text
}

fn columns_of(take expiring: Export, take quotes: List<Export>) -> List<Column> {
  // Each quote has a column, in the order that they were given, with what's missing from that
  // quote.
  claim result.size == (old quotes).size + 1
    and identical(result[0].figures.offer, old expiring.listed)
  claim every at, quote in old quotes { is_column_for(result[at + 1], quote, old expiring) }

  var columns = List<Column>()
  for at, quote in take quotes {
    invariant columns.size == at

    columns.push(quote_column("Quote {at + 1}", quote, expiring))
  }

  wide_rows = Set.of(columns.flat_map(column => column.wide_rows.keys()))
  columns.insert(0, Column {
    title: "Expiring",
    file: expiring.file,
    notes: expiring.listed.schedule.notes,
    wide_rows,
    wide: wide_figures(expiring.itemless, wide_rows),
    figures: Figures(expiring.listed),
    findings: none,
  })

  columns
}

fn quote_column(title: Str, take quote: Export, expiring: Export) -> Column {
  claim is_column_for(result, old quote, expiring)

  Comparison { findings, itemless_rows } = compare_exports(expiring, quote)
  var notes =
    quote.listed.schedule.notes + period_notes(expiring.listed.policy, quote.listed.policy)
  notes.sort_by(note => note.position.order())
  wide = wide_figures(quote.itemless, itemless_rows)
  Column {
    title,
    file: quote.file,
    figures: Figures(quote.listed),
    wide_rows: itemless_rows,
    wide,
    findings,
    notes,
  }
}

fn wide_figures(wide: [Itemless], compared: Set<Slot>) -> List<WideFigures> {
  wide.filter_map(terms => {
    slots = terms.slots.intersection(compared)
    if slots.is_empty() { none } else { WideFigures { slots, figures: Figures(terms.offer) } }
  })
}

fn Column.finds_missing(self, slot: Slot) -> Bool {
  @findings is some(findings)
    and findings.get(slot) is some(finding)
    and finding.verdict is :missing
}

spec fn is_column_for(column: Column, quote: Export, expiring: Export) -> Bool {
  column.file == quote.file
    and identical(column.figures.offer, quote.listed)
    and column.findings is some(findings)
    and marks_the_missing(findings, expiring, quote)
}

fn Column.offer(self) -> read Offer { @figures.offer }

fn Column.figures_for(self, slot: Slot) -> read Figures {
  if @wide.first_where(it => it.slots.has(slot)) is some(found) { found.figures } else { @figures }
}

fn Column.offer_for(self, slot: Slot) -> read Offer { @figures_for(slot).offer }

// Returns none if the policy lacks the coverage, even if it has policy-wide terms for it.
fn Column.cover(self, slot: Slot) -> read Cover? {
  if @finds_missing(slot) { none } else { @offer_for(slot).schedule.covers.get(slot) }
}

fn add_titles(edit grid: Grid, columns: [Column]) {
  grid.add_row("", columns.map(column => [column.title]))
}

table View | legend: Str {
  sheet    | "Each [source] is in its column's file."
  changes  | "Each change reads expiring -> quote."
}

fn add_summary(edit grid: Grid, columns: [Column], view: View) {
  grid.add_line("RENEWAL COVERAGE COMPARISON")
  grid.add_line("Amounts are in {columns[0].offer().policy.currency}. {view.legend}")
  grid.add_line("")
  add_titles(edit grid, columns)
  grid.add_row("File", columns.map(column => [column.file]))
  grid.add_row("Insurer", columns.map(column => column.insurer_cell()))
  grid.add_row("Premium", columns.map(column => column.premium_cell()))
  if view is :sheet {
    grid.add_row("Coverages", columns.map(column => column.tally_cell()))
  }

  grid.add_row("To check by hand", columns.map(column => ["{column.notes.size}"]))
}

fn Column.insurer_cell(self) -> Cell {
  policy = @offer().policy
  [if policy.number is some(number) { "{policy.insurer}, {number}" } else { policy.insurer }]
}

fn Column.premium_cell(self) -> Cell {
  policy = @offer().policy
  amount = policy.premium.map(premium => money_text(premium)) else "not stated"
  [amount, "for {policy.effective} to {policy.expires}", "[{policy.position}]"]
}

fn Column.tally_cell(self) -> Cell {
  findings = @findings else return ["{@offer().schedule.covers.size} in force"]
  Verdict.all.filter_map(verdict => {
    count = findings.count((_, finding) => finding.verdict == verdict)
    if count > 0 { "{count} {verdict.label}" } else { none }
  })
}

fn add_totals(edit grid: Grid, columns: [Column]) {
  by_column = columns.map(column => totals_of(column.offer()))
  coverages = Set.of(by_column.flat_map(totals => totals.keys()))
  grid.add_heading("Total limits")
  if coverages.is_empty() { grid.add_line("None.") } else { add_titles(edit grid, columns) }
  for coverage in by_name(coverages) {
    grid.add_row("{coverage}", by_column.map(totals => total_cell(coverage, totals, by_column[0])))
  }
}

// Items are in the expiring policy's order, followed by any that a quote adds, and the policy
// itself.
fn coverages_by_item(columns: [Column]) -> Map<ItemKey, Set<Coverage>> {
  // Every coverage of every policy gets a row.
  claim every column in columns {
    every slot, _ in column.figures.offer.schedule.covers { has_row(result, slot) }
  }

  // So do the policy-wide terms that any quote is compared on.
  claim every slot in columns[0].wide_rows { has_row(result, slot) }

  var by_item = Map<ItemKey, Set<Coverage>>()
  for column in columns {
    for item, _ in column.offer().policy.items { by_item[item] = Set() }
  }

  for slot in columns[0].wide_rows { by_item.get_or_insert(slot.item, Set()).add(slot.coverage) }

  for column in columns {
    spec earlier = by_item
    covers = column.figures.offer.schedule.covers
    for slot, _ in covers {
      invariant every other: Slot {
        if has_row(earlier, other) or (covers.has(other) and not _rest.has(other)) {
          has_row(by_item, other)
        }
      }

      by_item.get_or_insert(slot.item, Set()).add(slot.coverage)
    }
  }

  by_item
}

spec fn has_row(by_item: Map<ItemKey, Set<Coverage>>, slot: Slot) -> Bool {
  by_item.get(slot.item) is some(coverages) and coverages.has(slot.coverage)
}

fn by_name(coverages: Set<Coverage>) -> List<Coverage> {
  coverages.keys().sorted_by(coverage => "{coverage}")
}

fn item_label(columns: [Column], key: ItemKey) -> Text {
  if key.kind is :policy { return "The policy as a whole" }
  columns.filter_map(column => column.offer().policy.items.get(key).map(item => copy item.label))[0]
}

fn add_item(edit grid: Grid, columns: [Column], key: ItemKey) {
  grid.add_heading(item_label(columns, key))
  add_titles(edit grid, columns)
  if key.kind is not :policy {
    grid.add_row("Value", columns.map(column => column.value_cell(key)))
  }
}

fn Column.value_cell(self, key: ItemKey) -> Cell {
  item = @offer().policy.items.get(key) else return ["{key.kind.name} NOT LISTED"]
  [item.value.map(value => money_text(value)) else "not stated", "[{item.position}]"]
}

fn add_coverage(edit grid: Grid, columns: [Column], slot: Slot) {
  grid.add_line("")

  // Every quote is judged on what the expiring policy has, except in a row of policy-wide terms.
  is_covered = columns[0].cover(slot) is not none
  grid.add_row("{slot.coverage}", columns.map(column => {
    is_unjudged = column.findings is some(findings) and not findings.has(slot)
    if is_covered and is_unjudged { ["-"] } else { column.coverage_cell(slot) }
  }))

  for topic in topics_under(columns, slot) {
    cells = columns.map(column => column.term_cell(slot, topic))
    grid.add_row(topic_label(topic), cells, indent: "  ")
  }
}

fn topics_under(columns: [Column], slot: Slot) -> List<Topic> {
  var topics = Set<Topic>()
  for column in columns {
    if column.offer_for(slot).schedule.covers.get(slot) is some(cover) {
      // A doubt isn't shown for a coverage that the quote lacks.
      is_lacking = column.finds_missing(slot)
      topics.extend(topics_of(cover).filter(topic => not (is_lacking and topic is :doubt)))
    }
  }

  topics.keys().sorted_by(topic => row_order(topic))
}

table row_order(topic: Topic) -> (Int, Int) {
  :limit(basis) => (0, Int(basis))
  :deductible   => (1, 0)
  :valuation    => (2, 0)
  :wording(_)   => (3, 0)
  :doubt        => (4, 0)
}

fn Column.coverage_cell(self, slot: Slot) -> Cell {
  claim result.first() is some(first) and first.starts_with("MISSING") == @finds_missing(slot)

  schedule = @offer_for(slot).schedule
  status = @status(slot)
  if schedule.covers.get(slot) is some(cover) {
    reason = if @finds_missing(slot) { " (no limit)" } else { "" }
    return ["{status}{reason}", source_text(cover.source)]
  }

  removal = schedule.removals.get(slot) else return [status]
  ["{status} (removed)", source_text(removal)]
}

fn Column.status(self, slot: Slot) -> Text {
  findings = @findings else {
    return if @offer_for(slot).schedule.covers.has(slot) { "covered" } else { "not covered" }
  }

  // With no finding, it's only another quote that has the coverage.
  findings.get(slot)?.verdict.label else "missing, as it is now"
}

fn Column.term_cell(self, slot: Slot, topic: Topic) -> Cell {
  var cell = @figure_cell(slot, topic)
  if @shown_judgment(slot, topic) is some(judgment) {
    cell.push("{judgment.verdict.label}: {judgment.reason}")
  }

  cell
}

fn Column.figure_cell(self, slot: Slot, topic: Topic) -> Cell {
  cover = @cover(slot) else return ["-"]
  @figures_for(slot).cell(slot, cover, topic) else ["not stated"]
}

// Returns none if the term is the same, or isn't compared.
fn Column.shown_judgment(self, slot: Slot, topic: Topic) -> Judgment? {
  finding = try (try @findings).get(slot)
  judgment = try finding.judgments.get(topic)
  if judgment is :equal { none } else { judgment }
}

fn add_shared_limits(edit grid: Grid, columns: [Column]) {
  var lines = List<Text>()
  for column in columns {
    for fund, sharers in column.offer().sharers {
      items = Set.of(sharers.map(slot => copy slot.item))
      if items.size < 2 { continue }
      lines.push(
        "{column.title}: the limit at {fund.limit.source.position} is one amount for all of"
      )
      for item in items { lines.push("  {item_label(columns, item)}") }
    }
  }

  add_list(edit grid, "Shared limits", lines)
}

fn add_notes(edit grid: Grid, columns: [Column]) {
  lines = columns.flat_map(column => {
    column.notes.map(note => "{column.title}, {note.position}: {note.message}")
  })

  add_list(edit grid, "To check by hand", lines)
}

fn add_list(edit grid: Grid, heading: Str, lines: [Text], rule: Str = "=") {
  if not lines.is_empty() { grid.add_heading(heading, rule) }
  for line in lines { grid.add_line(line) }
}
