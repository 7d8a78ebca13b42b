// The terms of a coverage, as one clause of an export states them.
import ./elements { Node, Position, single_spaced }
import ./layout
import ./money { Money, Percent, read_money, read_percent }

// The kind of clause that stated something. `listed` is a policy-level clause that names its items.
pub type Origin = policy_wide | listed | own | endorsement(form: Text)

pub data Source { origin: Origin, position: Position }

pub table Basis | label: Str {
  occurrence    | "Limit per occurrence"
  person        | "Limit per person"
  day           | "Limit per day"
  aggregate     | "Aggregate limit"
}

pub type Cap = up_to(Money) | unlimited

// Unless `is_for_each`, there's one amount for all the items that the limit reaches.
pub data Limit { cap: Cap, is_for_each: Bool, source: Source }

// What a percentage deductible is a percentage of.
pub type Base = value | limit | loss | stated(StatedBase) | unstated

pub type StatedBase = Money where it > 0

pub type Formula = flat(Money) | percentage(percent: Percent, base: Base, minimum: Money?)

pub data Deductible { formula: Formula, source: Source }

pub data Valuation { method: Text, source: Source }

// A term that this program doesn't understand, such as an exclusion. It's kept as it was written.
pub data Wording { name: Text, text: Text, source: Source }

// The name under which an endorsement that isn't in force yet is shown. No element can have it.
pub const later_endorsement = "Later endorsement"

// An unknown term with a number in it may be a limit, so it matters who else it's stated for.
pub fn Wording.may_be_limit(self) -> Bool {
  @name != later_endorsement and @text.bytes.any(byte => byte.is_digit())
}

pub data Terms {
  limits: Map<Basis, Limit> = Map(),
  deductible: Deductible? = none,
  valuation: Valuation? = none,
  wordings: List<Wording> = [],
}

pub fn Terms.is_empty(self) -> Bool {
  @limits.is_empty() and @deductible is none and @valuation is none and @wordings.is_empty()
}

pub fn Terms.wordings_named(self, name: Str) -> List<Wording> {
  @wordings.filter(wording => wording.name == name)
}

pub fn Terms.override_with(edit self, later: Terms) {
  // A term that's stated replaces the earlier one, with its source, and any other is carried down.
  claim every basis: Basis {
    @limits.get(basis) == (later.limits.get(basis) else (old @limits).get(basis))
  }

  claim @deductible == (later.deductible else old @deductible)
  claim @valuation == (later.valuation else old @valuation)

  // Two unknown terms may both apply, as two exclusions do, so none is ever dropped.
  claim @wordings == old @wordings + later.wordings

  for basis, limit in later.limits { @limits[basis] = limit }
  if later.deductible is not none { @deductible = later.deductible }
  if later.valuation is not none { @valuation = later.valuation }
  @wordings.extend(later.wordings)
}

pub fn Terms.read(clause: Node, origin: Origin) -> Terms {
  var terms = Terms {}
  for node in clause.children() {
    source = Source { origin, position: node.position() }
    match node.name() {
      "Limit" => {
        (basis, limit) = read_limit(node, source)
        if terms.limits.has(basis) { fail node.invalid("is stated twice") }
        terms.limits[basis] = limit
      }
      "Deductible" => {
        if terms.deductible is not none { fail node.invalid("is stated twice") }
        terms.deductible = Deductible { formula: read_formula(node), source }
      }
      "Valuation" => {
        if terms.valuation is not none { fail node.invalid("is stated twice") }
        terms.valuation = Valuation { method: read_method(node), source }
      }
      else => terms.wordings.push(read_wording(node, source))
    }
  }

  terms
}

pub fn money_attribute(node: Node, name: Str) -> Money? {
  if node.attribute(name) is none { none } else { required_money(node, name) }
}

fn required_money(node: Node, name: Str) -> Money {
  text = node.required(name)
  read_money(text)
    else fail node.invalid("has {name}=\"{text}\", which isn't an amount like 1500.00")
}

fn check_attributes_only(node: Node, known: [Str]) {
  layout.refuse_other_attributes(node, known)
  layout.refuse_text(node)
  layout.refuse_children(node)
}

fn read_limit(node: Node, source: Source) -> (Basis, Limit) {
  check_attributes_only(node, ["amount", "per", "applies"])
  basis = Basis.from_name(node.attribute("per") else "occurrence")
    else fail node.invalid("must be per occurrence, person, day or aggregate")
  cap: Cap = match node.required("amount") {
    "unlimited" => :unlimited
    else => :up_to(required_money(node, "amount"))
  }

  is_for_each = match node.attribute("applies") else "shared" {
    "each" => true
    "shared" => false
    else => fail node.invalid("must have applies=\"each\" or applies=\"shared\"")
  }

  (basis, Limit { cap, is_for_each, source })
}

fn read_formula(node: Node) -> Formula {
  percent_text = node.attribute("percent") else {
    check_attributes_only(node, ["amount"])
    return :flat(required_money(node, "amount"))
  }

  check_attributes_only(node, ["percent", "of", "minimum"])
  percent = read_percent(percent_text) else fail node.invalid("needs a percent from 0 to 100")
  :percentage(percent, read_base(node), money_attribute(node, "minimum"))
}

fn read_base(node: Node) -> Base {
  text = node.attribute("of") else return :unstated
  match text {
    "value" => :value
    "limit" => :limit
    "loss" => :loss
    else => {
      amount = read_money(text) else fail node.invalid("must be of value, limit, loss or an amount")

      // An export may give 0 as a placeholder.
      if amount > 0 { :stated(amount) } else { :unstated }
    }
  }
}

fn read_method(node: Node) -> Text {
  layout.refuse_other_attributes(node, [])
  layout.refuse_children(node)
  if node.text().is_empty() {
    fail node.invalid("needs a method, such as replacement cost")
  }

  node.text().lower_ascii()
}

// Wordings are compared by their text, so it has to keep the order of the words, and show which
// element is inside which, and where each attribute ends.
fn read_wording(node: Node, source: Source) -> Wording {
  layout.refuse_misplaced(node)
  var parts = List<Text>(), unclosed = List<Int>()
  for index, element in node.elements {
    if index > 0 {
      parts.push("<{element.name}>")
      unclosed.push(index)
    }

    for name in element.attributes.keys().sorted() {
      value = single_spaced(element.attributes[name]).replace(`"`, `""`)
      parts.push("{name}=\"{value}\"")
    }

    parts.push(element.text)
    while unclosed.last() is some(start)
        and start + node.elements[start].descendant_count == index {
      parts.push("</{node.elements[start].name}> {node.elements[start].tail}")
      _ = unclosed.pop()
    }
  }

  Wording { name: node.name(), text: single_spaced(parts.join(" ")), source }
}
