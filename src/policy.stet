// An insurer's export, as it's written: its items, and the clauses that give or amend coverage.
import time { Date }
import ./elements { Node, Position }
import ./items { ItemKey, building_label }
import ./layout
import ./money { Money }
import ./terms { Origin, Source, Terms, money_attribute }

pub data Item { label: Text, value: Money?, position: Position }

pub type Action = add | change | remove

// `items` is none if the clause is policy-wide. `endorsement` is the position of the one that it's
// in, since two may have the same form.
pub data Clause {
  action: Action,
  code: Text,
  items: Set<ItemKey>?,
  terms: Terms,
  effective: Date,
  source: Source,
  endorsement: Position? = none,
}

// Something that wasn't compared, and that the broker has to check by hand.
pub data Note { position: Position, message: Text }

// The clauses are in the order in which they apply, so a later one overrides an earlier one.
pub data Policy {
  insurer: Text,
  number: Text?,
  effective: Date,
  expires: Date,
  currency: Text,
  premium: Money?,
  position: Position,
  items: Map<ItemKey, Item> = Map(),
  clauses: List<Clause> = [],
  notes: List<Note> = [],
}

type ItemIds = Map<Text, ItemKey>

pub fn Policy.read(root: Node) -> Policy {
  // Whatever the order of the file, no clause comes after one that should override it.
  claim if succeeds {
    every later in 0..result.clauses.size {
      every earlier in 0..later {
        not overrides(result.clauses[earlier], result.clauses[later])
      }
    }
  }

  var policy = read_heading(root), ids = ItemIds()

  // Items come first, since a clause may name one that's further down.
  for node in root.children() {
    if node.name() is "Building" | "Vehicle" { policy.read_item(node, edit ids) }
  }

  for node in root.children() {
    match node.name() {
      "Building" | "Vehicle" => {}
      "Coverage" => {
        origin: Origin = if node.attribute("items") is none { :policy_wide } else { :listed }
        policy.clauses.push(read_clause(node, :add, origin, policy.effective, ids))
      }
      "Endorsement" => policy.read_endorsement(node, ids)
      else => policy.note_unknown(node)
    }
  }

  // The sort is stable, so endorsements of one date stay in the order of the file.
  policy.clauses.sort_by(clause => (precedence(clause.source.origin), clause.effective))
  policy
}

spec fn overrides(clause: Clause, other: Clause) -> Bool {
  match (clause.source.origin, other.source.origin) {
    (:endorsement(_), :endorsement(_)) => clause.effective > other.effective
    (:endorsement(_), _) | (:own, :listed | :policy_wide) | (:listed, :policy_wide) => true
    else => false
  }
}

table precedence(origin: Origin) -> Int {
  :policy_wide    => 0
  :listed         => 1
  :own            => 2
  :endorsement(_) => 3
}

fn read_heading(root: Node) -> Policy {
  if root.name() != "Policy" { fail root.invalid("is at the top, where <Policy> should be") }
  var policy = Policy {
    insurer: root.required("insurer"),
    number: root.attribute("number"),
    effective: read_date(root, "effective"),
    expires: read_date(root, "expires"),
    currency: root.required("currency").upper_ascii(),
    premium: money_attribute(root, "premium"),
    position: root.position(),
  }

  if policy.expires <= policy.effective { fail root.invalid("must expire after it takes effect") }
  policy.note_extras(root, ["insurer", "number", "effective", "expires", "currency", "premium"])
  policy
}

fn read_date(node: Node, name: Str) -> Date {
  text = node.required(name)
  Date.read(text)
    else fail node.invalid("has {name}=\"{text}\", which isn't a date like 2027-02-01")
}

fn Policy.read_item(edit self, node: Node, edit ids: ItemIds) {
  is_building = node.name() == "Building"
  (key, label) = if is_building { identify_building(node) } else { identify_vehicle(node) }
  if @items.get(key) is some(twin) { fail node.invalid("repeats the one at {twin.position}") }
  @items[key] = Item { label, value: money_attribute(node, "value"), position: node.position() }
  if is_building {
    @note_extras(node, ["id", "value", "address", "number"])
  } else {
    @note_extras(node, ["id", "value", "vin", "description"])
  }

  if node.attribute("id") is some(id) {
    if ids.has(id) { fail node.invalid("repeats the id {id}") }
    ids[id] = key
  }

  for child in node.children() {
    if child.name() != "Coverage" {
      @note_unknown(child)
      continue
    }

    layout.refuse_other_attributes(child, ["code"])
    clause = read_clause(child, :add, :own, @effective, ids)
    @clauses.push(Clause { ..clause, items: Set.of([key]) })
  }
}

fn identify_building(node: Node) -> (ItemKey, Text) {
  address = node.required("address")
  number = node.attribute("number") else ""
  (ItemKey.of_building(address, number), building_label(address, number))
}

fn identify_vehicle(node: Node) -> (ItemKey, Text) {
  vin = node.required("vin")
  suffix = node.attribute("description").map(description => ", {description}") else ""
  (ItemKey.of_vehicle(vin), "Vehicle {vin}{suffix}")
}

fn Policy.read_endorsement(edit self, node: Node, ids: ItemIds) {
  layout.refuse_other_attributes(node, ["form", "effective"])
  layout.refuse_text(node)
  form = node.required("form")
  effective = if node.attribute("effective") is none {
    @effective
  } else {
    read_date(node, "effective")
  }

  if effective >= @expires { fail node.invalid("takes effect after the policy has ended") }
  if node.children().is_empty() {
    @notes.push(Note {
      position: node.position(),
      message: "Endorsement {form} doesn't say what it changes.",
    })
  }

  for child in node.children() {
    action = action_of(child.name()) else {
      @note_unknown(child)
      continue
    }

    if action is :remove { layout.refuse_children(child) }
    clause = read_clause(child, action, :endorsement(form), effective, ids)
    @clauses.push(Clause { ..clause, endorsement: node.position() })
  }
}

table action_of(element_name: Str) -> Action? {
  "Add"    => :add
  "Change" => :change
  "Remove" => :remove
  else     => none
}

fn read_clause(
  node: Node,
  action: Action,
  origin: Origin,
  effective: Date,
  ids: ItemIds,
) -> Clause {
  layout.refuse_other_attributes(node, ["code", "items"])
  layout.refuse_text(node)
  named = named_items(node, ids)
  if origin is :own or named?.size == 1 { refuse_lone_sharer(node) }
  Clause {
    action,
    code: node.required("code"),
    items: named,
    terms: Terms.read(node, origin),
    effective,
    source: Source { origin, position: node.position() },
  }
}

// An export may repeat a blanket's amount under each building. That doesn't say who else shares it,
// and each building would be shown as having all of it.
fn refuse_lone_sharer(clause: Node) {
  for term in clause.children() {
    if term.name() == "Limit" and term.attribute("applies") == "shared" {
      fail term.invalid("is shared, so it must be stated once for all the items that share it")
    }
  }
}

fn named_items(node: Node, ids: ItemIds) -> Set<ItemKey>? {
  if node.attribute("items") is none { return none }
  var named = Set<ItemKey>()
  for id in node.required("items").words() {
    named.add(ids.get(id) else fail node.invalid("names {id}, which is no item's id"))
  }

  named
}

fn Policy.note_unknown(edit self, node: Node) {
  layout.refuse_misplaced(node)
  @notes.push(Note { position: node.position(), message: "<{node.name()}> wasn't read." })
}

fn Policy.note_extras(edit self, node: Node, known_attributes: [Str]) {
  layout.refuse_text(node)
  for name in layout.other_attributes(node, known_attributes) {
    message = "The attribute {name} of <{node.name()}> wasn't read."
    @notes.push(Note { position: node.position(), message })
  }
}
