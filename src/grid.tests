fn row(label: Str, cells: [Cell]) -> List<Text> {
  var grid = Grid()
  grid.add_row(label, cells)
  grid.text.lines().map(line => copy line)
}

test "cells wrap within their columns" {
  expect row("Flood", [["one two three four five six seven eight", "nine"], ["ten"]]) == [
    "Flood                     one two three four five six       ten",
    "                          seven eight",
    "                          nine",
  ]
}

test "long and wide words don't move the next column" {
  word = each("x", "倉").repeat(40)
  lines = row("", [[word], ["|"]])
  expect unicode.display_width(lines[0]) == 61
  expect lines.join("").replace(" ", "").replace("|", "") == word
}

test "control characters are replaced" {
  expect row("a\x1b[2J\nb", []) == ["a\u{fffd}[2J\u{fffd}b"]
}
