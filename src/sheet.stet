// The body of the side-by-side sheet: a section for each item, and who shares each shared limit.
import ./cells { coverage_cell, term_cell, value_cell }
import ./columns { Column, blocks_for, by_name, coverages_by_item, item_label, topics_under }
import ./figures { topic_label }
import ./grid { Grid }
import ./items { ItemKey }
import ./slots { Slot }

pub fn add_sheet(edit grid: Grid, columns: [Column]) {
  for item, coverages in coverages_by_item(columns) {
    add_item(edit grid, columns, item)
    for coverage in by_name(coverages) { add_coverage(edit grid, columns, Slot { item, coverage }) }
  }

  add_shared_limits(edit grid, columns)
}

pub fn add_titles(edit grid: Grid, columns: [Column]) {
  grid.add_row("", columns.map(column => [column.title]))
}

fn add_item(edit grid: Grid, columns: [Column], key: ItemKey) {
  grid.add_heading(item_label(columns, key))
  add_titles(edit grid, columns)
  if key.kind is not :policy {
    grid.add_row("Value", columns.map(column => value_cell(column, key)))
  }
}

fn add_coverage(edit grid: Grid, columns: [Column], slot: Slot) {
  blocks = blocks_for(columns, slot)
  grid.add_line("")
  grid.add_row("{slot.coverage}", blocks.map(block => coverage_cell(block, blocks[0])))
  for topic in topics_under(blocks) {
    grid.add_row(topic_label(topic), blocks.map(block => term_cell(block, topic)), indent: "  ")
  }
}

fn add_shared_limits(edit grid: Grid, columns: [Column]) {
  var lines = List<Text>()
  for column in columns {
    for fund, sharers in column.listed().sharers {
      items = Set.of(sharers.map(slot => copy slot.item))
      if items.size < 2 { continue }
      lines.push(
        "{column.title}: the limit at {fund.limit.source.position} is one amount for all of"
      )
      for item in items { lines.push("  {item_label(columns, item)}") }
    }
  }

  grid.add_list("Shared limits", lines)
}
