// Checks that every part of an export shares. Anything that might change what a figure means is
// refused, unless it can be shown to the broker.
import ./elements { Invalid, Node }

const known_names: List<Text> = [
  "Policy", "Building", "Vehicle", "Coverage", "Endorsement", "Add", "Change", "Remove", "Limit",
  "Deductible", "Valuation",
]

// Call this on an element that isn't expected where it stands, before treating it as unknown.
pub fn refuse_misplaced(node: Node) {
  for element in node.elements {
    if known_names.has(element.name) {
      fail Invalid { position: element.position, message: "<{element.name}> doesn't belong here" }
    }
  }
}

pub fn other_attributes(node: Node, known: [Str]) -> List<Text> {
  node.elements[0].attributes.keys().filter(name => not known.has(name))
}

pub fn refuse_other_attributes(node: Node, known: [Str]) {
  if other_attributes(node, known).first() is some(name) {
    fail node.invalid("can't have the attribute {name}")
  }
}

pub fn refuse_text(node: Node) {
  if not node.text().is_empty() { fail node.invalid("can't hold text") }
}

pub fn refuse_children(node: Node) {
  if node.elements.size > 1 { fail node.invalid("can't hold other elements") }
}
