// All that the command prints: a summary, any totals, the sheet or the list of changes, and what's
// left to check by hand.
import ./cells { insurer_cell, premium_cell, tally_cell }
import ./changes { add_changes }
import ./columns { Column, by_name, columns_of }
import ./exports { Export }
import ./grid { Grid }
import ./sheet { add_sheet, add_titles }
import ./totals { total_cell, totals_of }

pub table View | legend: Str {
  sheet        | "Each [source] is in its column's file."
  changes      | "Each change reads expiring -> quote."
}

pub fn render(
  take expiring: Export,
  take quotes: List<Export>,
  view: View,
  has_totals: Bool = false,
) -> Text {
  columns = columns_of(expiring, quotes)
  var grid = Grid()
  add_summary(edit grid, columns, view)
  if has_totals { add_totals(edit grid, columns) }
  match view {
    :sheet => add_sheet(edit grid, columns)
    :changes => add_changes(edit grid, columns)
  }

  add_notes(edit grid, columns)
  grid.text
}

fn add_summary(edit grid: Grid, columns: [Column], view: View) {
  grid.add_line("RENEWAL COVERAGE COMPARISON")
  grid.add_line("Amounts are in {columns[0].listed().policy.currency}. {view.legend}")
  grid.add_line("")
  add_titles(edit grid, columns)
  grid.add_row("File", columns.map(column => [column.file]))
  grid.add_row("Insurer", columns.map(column => insurer_cell(column)))
  grid.add_row("Premium", columns.map(column => premium_cell(column)))
  if view is :sheet {
    grid.add_row("Coverages", columns.map(column => tally_cell(column)))
  }

  grid.add_row("To check by hand", columns.map(column => ["{column.notes.size}"]))
}

fn add_totals(edit grid: Grid, columns: [Column]) {
  by_column = columns.map(column => totals_of(column.listed()))
  coverages = Set.of(by_column.flat_map(totals => totals.keys()))
  grid.add_heading("Total limits")
  if coverages.is_empty() { grid.add_line("None.") } else { add_titles(edit grid, columns) }
  for coverage in by_name(coverages) {
    grid.add_row("{coverage}", by_column.map(totals => total_cell(coverage, totals, by_column[0])))
  }
}

fn add_notes(edit grid: Grid, columns: [Column]) {
  lines = columns.flat_map(column => {
    column.notes.map(note => "{column.title}, {note.position}: {note.message}")
  })

  grid.add_list("To check by hand", lines)
}
