// Lays out text side by side, in columns of a fixed width.
import printf
import unicode
import unicode/wrapping

const label_width = 24
const cell_width = 32
const gap = "  "

// Each of a cell's paragraphs starts a new line, and wraps if it's too long.
pub type Cell = List<Text>

pub type Grid { pub readonly text: Text = "" }

pub fn Grid.new() -> Grid { Grid {} }

// All text goes through here, so nothing in an export can move the cursor or forge a row.
pub fn Grid.add_line(edit self, line: Str) {
  @text.add(printf.replace_control_chars(line).trim_end())
  @text.push('\n')
}

pub fn Grid.add_heading(edit self, heading: Str, rule: Str = "=") {
  @add_line("")
  @add_line(heading)
  @add_line(rule.repeat(unicode.display_width(heading)))
}

// A list with no lines gets no heading.
pub fn Grid.add_list(edit self, heading: Str, lines: [Text], rule: Str = "=") {
  if not lines.is_empty() { @add_heading(heading, rule) }
  for line in lines { @add_line(line) }
}

pub fn Grid.add_row(edit self, label: Str, cells: [Cell], indent: Str = "") {
  labels = wrapped(label, label_width - indent.size).map(line => "{indent}{line}")
  columns = cells.map(cell => cell.flat_map(paragraph => wrapped(paragraph, cell_width)))
  height = max(labels.size, columns.map(lines => lines.size).max() else 0)
  for at in 0..height {
    var line = unicode.pad_end(labels.get(at) else "", label_width)
    for lines in columns {
      line.add(gap + unicode.pad_end(lines.get(at) else "", cell_width))
    }

    @add_line(line)
  }
}

fn wrapped(paragraph: Str, width: Int) -> List<Text> {
  safe = printf.replace_control_chars(paragraph)
  lines = wrapping.at_spaces(safe, F64(width), word => F64(unicode.display_width(word)))
  lines.flat_map(line => broken(line, width))
}

// A word that's wider than its column, such as a path, would push the next column out of line.
fn broken(line: Str, width: Int) -> List<Text> {
  if unicode.display_width(line) <= width { return [line] }
  var pieces = List<Text>(), piece = ""
  for grapheme in unicode.graphemes(line) {
    if unicode.display_width(piece) + unicode.display_width(grapheme) > width {
      pieces.push(replace(edit piece, ""))
    }

    piece.add(grapheme)
  }

  pieces + [piece]
}
