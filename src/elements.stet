// Reads XML with Python's xml.etree.ElementTree. elements.py answers the port.
import unicode

// Where an element's start tag is. The first tag on a line has no column, since the line is enough
// to find it.
pub data Position { line: Int, column: Int? }

// A key that sorts positions into the order of the file.
pub fn Position.order(self) -> (Int, Int) { (@line, @column else 0) }

pub Position is Shown {
  fn text(self) -> Text {
    if @column is some(column) { "line {@line}, column {column}" } else { "line {@line}" }
  }
}

// `text` stands before the element's first child, and `tail` between its end and the next tag.
pub data Element {
  name: Text,
  attributes: Map<Text, Text>,
  text: Text,
  tail: Text,
  position: Position,
  descendant_count: Size,
}

pub data Malformed { message: Text }

pub port ElementTree {
  // Returns the elements in document order. The list is flat, so no depth can overflow a stack.
  parse(document: [u8]) readonly -> List<Element> fails Malformed
}

// An element that's well-formed XML, and that an export can't have.
pub data Invalid { position: Position, message: Text }

// An element, followed by all of its descendants.
pub data Node { elements: [Element] } where elements.size > 0

pub fn Node.name(self) -> Str { @elements[0].name }

pub fn Node.position(self) -> Position { @elements[0].position }

// Returns what stands directly in the element, and not in its children.
pub fn Node.text(self) -> Text {
  tails = @children().map(child => copy child.elements[0].tail)
  single_spaced(@elements[0].text + " " + tails.join(" "))
}

pub fn Node.attribute(self, name: Str) -> Text? {
  single_spaced(try @elements[0].attributes.get(name))
}

pub fn Node.required(self, name: Str) -> Text {
  if @attribute(name) is some(value) and not value.is_empty() { return value }
  fail @invalid("needs the attribute {name}")
}

pub fn Node.children(self) -> List<Node> {
  var children = List<Node>(), start = 1
  while start < @elements.size {
    end = start + 1 + @elements[start].descendant_count
    children.push(Node { elements: @elements[start..end] })
    start = end
  }

  children
}

pub fn Node.invalid(self, complaint: Str) -> Invalid {
  Invalid { position: @position(), message: "<{@name()}> {complaint}" }
}

pub fn single_spaced(text: Str) -> Text { unicode.words(text).join(" ") }
