// Which coverages of which items a clause is about.
import unicode
import ./codes { CodeTable }
import ./elements { Invalid }
import ./items { ItemKey, Kind }
import ./policy { Clause, Note, Policy }

// A code that the table lacks is kept as a coverage of its own. It only matches the same code from
// the same insurer.
pub type Coverage = named(Text) | unmapped(insurer: Text, code: Text)

pub Coverage is Shown {
  fn text(self) -> Text {
    match self {
      :named(name) => name
      :unmapped(insurer, code) => "Code {code} of {insurer} (not in the table)"
    }
  }
}

// One coverage of one item. Slots are what's compared between two policies.
pub data Slot { item: ItemKey, coverage: Coverage }

pub data Target { coverage: Coverage, kind: Kind }

// The meaning of each code that one policy uses. It has a note for each that the table lacks.
pub type Codes { targets: Map<Text, List<Target>>, pub readonly notes: List<Note> }

// For each insurer's code, the kinds of item that are named for it by the exports that also state
// it policy-wide. It only matters for a code that the table lacks.
pub type NamedKinds = Map<Coverage, Set<Kind>>

pub fn named_kinds(policies: [Policy]) -> NamedKinds {
  var kinds = NamedKinds()
  for policy in policies {
    policy_wide =
      Set.of(policy.clauses.filter(it => it.items is none).map(it => canonical(it.code)))
    for clause in policy.clauses {
      code = canonical(clause.code)
      if clause.items is some(items) and policy_wide.has(code) {
        coverage = Coverage.unmapped(canonical(policy.insurer), code)
        kinds.get_or_insert(coverage, Set()).extend(items.map(item => item.kind))
      }
    }
  }

  kinds
}

pub fn Codes.new(policy: Policy, code_table: CodeTable, named: NamedKinds) -> Codes {
  var codes = Codes { targets: Map(), notes: [] }
  for clause in policy.clauses {
    code = canonical(clause.code)
    meanings = code_table.meanings_of(policy.insurer, clause.code)
    if not meanings.is_empty() {
      codes.targets[code] =
        meanings.map(it => Target { coverage: :named(it.coverage), kind: it.kind })
      continue
    }

    if not codes.targets.has(code) {
      message = "The table has no row for {policy.insurer}'s code {clause.code}."
      codes.notes.push(Note { position: clause.source.position, message })
    }

    // All that's known of such a code is the kinds of item that the exports tie it to.
    coverage = Coverage.unmapped(canonical(policy.insurer), code)
    edit targets = codes.targets.get_or_insert(code, [])
    for item in clause.items else Set() {
      targets.push_unique(Target { coverage, kind: item.kind })
    }
  }

  for code, edit targets in codes.targets {
    if targets.any(target => target.coverage is :named(_)) { continue }
    coverage = Coverage.unmapped(canonical(policy.insurer), code)
    for kind in named.get(coverage) else Set() { targets.push_unique(Target { coverage, kind }) }
    if targets.is_empty() { targets.push(Target { coverage, kind: :policy }) }
  }

  codes
}

fn canonical(name: Str) -> Text { unicode.upper(unicode.name_key(name)) }

pub fn Codes.targets_of(self, clause: Clause) -> [Target] { @targets[canonical(clause.code)] }

pub fn Codes.slots_of(self, clause: Clause, policy: Policy) -> Set<Slot> {
  targets = @targets_of(clause)
  named = clause.items else return policy_wide_slots(targets, policy)
  var slots = Set<Slot>()
  for item in named {
    if not targets.any(target => target.kind == item.kind) {
      message = "the table doesn't say what the code {clause.code} means for a {item.kind.name}"
      fail Invalid { position: clause.source.position, message }
    }

    for target in targets {
      if target.kind == item.kind { slots.add(Slot { item, coverage: target.coverage }) }
    }
  }

  slots
}

fn policy_wide_slots(targets: [Target], policy: Policy) -> Set<Slot> {
  var slots = Set<Slot>()
  for target in targets {
    for item, _ in policy.items {
      if item.kind == target.kind { slots.add(Slot { item, coverage: target.coverage }) }
    }
  }

  // A coverage with no item to go to, such as one for hired cars, mustn't drop out of the sheet.
  for target in targets {
    if target.kind is :policy or not slots.any(slot => slot.coverage == target.coverage) {
      slots.add(Slot { item: ItemKey.of_policy(), coverage: target.coverage })
    }
  }

  slots
}

// Returns words such as "3 buildings", or "Building and Contents of 1 building".
pub fn describe(slots: Set<Slot>) -> Text {
  items = Set.of(slots.map(slot => copy slot.item))
  var counts = List<Text>()
  for kind in Kind.all {
    count = items.count(item => item.kind == kind)
    if count == 0 { continue }
    counts.push(
      if kind is :policy { "the policy" } else { count.with_noun(kind.name, "{kind.name}s") }
    )
  }

  // They're sorted so that the same sharers read the same in every column.
  coverages = Set.of(slots.map(slot => "{slot.coverage}")).keys().sorted()
  prefix = if coverages.size > 1 { coverages.join(" and ") + " of " } else { "" }
  prefix + counts.join(" and ")
}
