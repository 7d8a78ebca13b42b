// Reads a printed sheet back as a broker does, by its headings and by the column that text is in.
import unicode

// `section` is the heading above the row, and `coverage` the coverage that it's for or under.
// Either may be empty. The lines of a wrapped cell are joined by spaces.
pub data Row { section: Text, coverage: Text, label: Text, cells: List<Text> }

// `lists` has the lines under each of the headings that end the sheet.
pub data Printout { rows: List<Row> = [], lists: Map<Text, List<Text>> = Map() }

const label_width = 26
const cell_width = 34

pub fn Printout.read(sheet: Str, column_count: Int) -> Printout {
  var printout = Printout {}, section = ""
  for block in sheet.lines()[3..].split_where(line => line.is_empty()) {
    is_headed = block.size > 1 and block[1].starts_with("=")
    if is_headed { section = block[0] }
    lines = if is_headed { block[2..] } else { block }
    if section is "Shared limits" | "To check by hand" {
      printout.lists[section] = lines.map(line => copy line)
    } else {
      is_coverage = not is_headed and not section.is_empty()
      printout.rows += rows_of(section, is_coverage, lines, column_count)
    }
  }

  printout
}

fn rows_of(section: Str, is_coverage: Bool, lines: [Str], column_count: Int) -> List<Row> {
  var rows = List<Row>()
  for line in lines {
    padded = line.pad_end(label_width + column_count * cell_width)
    label = padded[..label_width]

    // A coverage's name may wrap, and its terms' labels are indented. Among the totals, only an
    // open parenthesis shows that a name goes on.
    may_wrap =
      is_coverage or (rows.last() is some(last) and last.label.has('(') and not last.label.has(')'))
    if rows.is_empty() or (not label.is_blank() and (label.starts_with(" ") or not may_wrap)) {
      rows.push(Row { section, coverage: "", label: "", cells: List.filled(column_count, "") })
    }

    edit row = rows[rows.size - 1]
    row.label = joined(row.label, label)
    for at, edit cell in row.cells {
      cell = joined(cell, padded[label_width + at * cell_width..][..cell_width])
    }
  }

  coverage = if is_coverage { copy rows[0].label } else { "" }
  rows.map(row => Row { ..row, coverage })
}

fn joined(start: Str, rest: Str) -> Text { unicode.words("{start} {rest}").join(" ") }

// Returns the cells of the one row that's there, or no cells if there's no such row.
pub fn Printout.cells(self, section: Str, coverage: Str, label: Str) -> List<Text> {
  @rows
    .filter(row => row.section == section and row.coverage == coverage and row.label == label)
    .flat_map(row => copy row.cells)
}

pub fn Printout.term_labels(self, section: Str, coverage: Str) -> List<Text> {
  @rows
    .filter(row => row.section == section and row.coverage == coverage and row.label != coverage)
    .map(row => copy row.label)
}

// Returns the items that are listed as sharing each limit, by the line that introduces them.
pub fn Printout.shared_limits(self) -> Map<Text, List<Text>> {
  var groups = Map<Text, List<Text>>(), opening = ""
  for line in @lists.get("Shared limits") else [] {
    if line.starts_with(" ") {
      groups.get_or_insert(opening, []).push(line.trim())
    } else {
      opening = line
    }
  }

  for _, edit items in groups { items.sort() }
  groups
}

// Splits a term's cell into what it states, and the verdict that follows.
pub fn split_verdict(cell: Str) -> (Text, Text) {
  for verdict in ["NARROWER", "INCOMPARABLE", "broader"] {
    if cell.cut_text(" {verdict}: ") is (stated, some(reason)) {
      return (stated, "{verdict}: {reason}")
    }
  }

  (cell, "")
}
