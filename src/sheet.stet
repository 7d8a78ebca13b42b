// The side-by-side sheet: a summary, a section for each item, and what's left to check by hand.
part changes

import ./cells {
  coverage_cell, figure_cell, insurer_cell, premium_cell, tally_cell, term_cell, value_cell,
}
import ./columns {
  Block, Column, blocks_for, by_name, columns_of, coverages_by_item, has_row, item_label,
  topics_under,
}
import ./comparison { Topic }
import ./exports { Export }
import ./figures { topic_label }
import ./grid { Grid }
import ./items { ItemKey, Kind }
import ./offer { Offer }
import ./slots { Coverage, Slot }
import ./totals { total_cell, totals_of }
import ./turnover { Turnover, is_added_or_dropped, meets_all_three }
import ./verdicts { Judgment, Verdict }

pub fn render(take expiring: Export, take quotes: List<Export>, has_totals: Bool = false) -> Text {
  columns = columns_of(expiring, quotes)
  var grid = Grid()
  add_summary(edit grid, columns, :sheet)
  if has_totals { add_totals(edit grid, columns) }
  for item, coverages in coverages_by_item(columns) {
    add_item(edit grid, columns, item)
    for coverage in by_name(coverages) { add_coverage(edit grid, columns, Slot { item, coverage }) }
  }

  add_shared_limits(edit grid, columns)
  add_notes(edit grid, columns)
  grid.text
}

fn add_titles(edit grid: Grid, columns: [Column]) {
  grid.add_row("", columns.map(column => [column.title]))
}

table View | legend: Str {
  sheet    | "Each [source] is in its column's file."
  changes  | "Each change reads expiring -> quote."
}

fn add_summary(edit grid: Grid, columns: [Column], view: View) {
  grid.add_line("RENEWAL COVERAGE COMPARISON")
  grid.add_line("Amounts are in {columns[0].listed().policy.currency}. {view.legend}")
  grid.add_line("")
  add_titles(edit grid, columns)
  grid.add_row("File", columns.map(column => [column.file]))
  grid.add_row("Insurer", columns.map(column => insurer_cell(column)))
  grid.add_row("Premium", columns.map(column => premium_cell(column)))
  if view is :sheet {
    grid.add_row("Coverages", columns.map(column => tally_cell(column)))
  }

  grid.add_row("To check by hand", columns.map(column => ["{column.notes.size}"]))
}

fn add_totals(edit grid: Grid, columns: [Column]) {
  by_column = columns.map(column => totals_of(column.listed()))
  coverages = Set.of(by_column.flat_map(totals => totals.keys()))
  grid.add_heading("Total limits")
  if coverages.is_empty() { grid.add_line("None.") } else { add_titles(edit grid, columns) }
  for coverage in by_name(coverages) {
    grid.add_row("{coverage}", by_column.map(totals => total_cell(coverage, totals, by_column[0])))
  }
}

fn add_item(edit grid: Grid, columns: [Column], key: ItemKey) {
  grid.add_heading(item_label(columns, key))
  add_titles(edit grid, columns)
  if key.kind is not :policy {
    grid.add_row("Value", columns.map(column => value_cell(column, key)))
  }
}

fn add_coverage(edit grid: Grid, columns: [Column], slot: Slot) {
  blocks = blocks_for(columns, slot)
  grid.add_line("")
  grid.add_row("{slot.coverage}", blocks.map(block => coverage_cell(block, blocks[0])))
  for topic in topics_under(blocks) {
    grid.add_row(topic_label(topic), blocks.map(block => term_cell(block, topic)), indent: "  ")
  }
}

fn add_shared_limits(edit grid: Grid, columns: [Column]) {
  var lines = List<Text>()
  for column in columns {
    for fund, sharers in column.listed().sharers {
      items = Set.of(sharers.map(slot => copy slot.item))
      if items.size < 2 { continue }
      lines.push(
        "{column.title}: the limit at {fund.limit.source.position} is one amount for all of"
      )
      for item in items { lines.push("  {item_label(columns, item)}") }
    }
  }

  add_list(edit grid, "Shared limits", lines)
}

fn add_notes(edit grid: Grid, columns: [Column]) {
  lines = columns.flat_map(column => {
    column.notes.map(note => "{column.title}, {note.position}: {note.message}")
  })

  add_list(edit grid, "To check by hand", lines)
}

fn add_list(edit grid: Grid, heading: Str, lines: [Text], rule: Str = "=") {
  if not lines.is_empty() { grid.add_heading(heading, rule) }
  for line in lines { grid.add_line(line) }
}
