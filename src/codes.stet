// What each insurer's coverage codes mean. The broker's table gives them the broker's own names,
// and a code that it lacks gets a guess.
import csv
import unicode
import ./elements { single_spaced }
import ./items { Kind }
import ./policy { Clause, Note, Policy }

// A code that the table lacks is kept as a coverage of its own. It only matches the same code from
// the same insurer.
pub type Coverage = mapped(Text) | unmapped(insurer: Text, code: Text)

pub Coverage is Shown {
  fn text(self) -> Text {
    match self {
      :mapped(name) => name
      :unmapped(insurer, code) => "Code {code} of {insurer} (not in the table)"
    }
  }
}

// A code may have several meanings, as a blanket on buildings and their contents does.
pub data Meaning { coverage: Coverage, kind: Kind }

pub type CodeTable { meanings: Map<(Text, Text), List<Meaning>> }

pub data InvalidRow { line: Int, message: Text }

pub fn CodeTable.read(text: Str) -> CodeTable {
  var meanings = Map<(Text, Text), List<Meaning>>(), spellings = Map<Text, Text>()
  var reader = csv.named_reader(text, ',')
  reader.rename_columns(name => name.trim().lower_ascii())
  while reader.next() {
    key = code_key(cell(reader, "insurer"), cell(reader, "code"))
    kind = Kind.from_name(cell(reader, "applies_to").lower_ascii()) else fail InvalidRow {
      line: reader.line,
      message: "applies_to must be building, vehicle or policy",
    }

    // "Flood" and "flood" are one coverage, which is spelled as it first was.
    name = cell(reader, "coverage")
    coverage = Coverage.mapped(spellings.get_or_insert(unicode.name_key(name), name))
    meanings.get_or_insert(key, []).push_unique(Meaning { coverage, kind })
  }

  CodeTable { meanings }
}

// The result is empty if the table has no row for the code.
fn CodeTable.meanings_of(self, insurer: Str, code: Str) -> List<Meaning> {
  @meanings.get(code_key(insurer, code)) else []
}

fn code_key(insurer: Str, code: Str) -> (Text, Text) {
  (unicode.name_key(insurer), unicode.name_key(code))
}

fn cell(reader: csv.Reader, column: Str) -> Text {
  text = reader.get(column)
    else fail InvalidRow { line: 1, message: "there's no column named {column}" }
  value = single_spaced(text)
  if value.is_empty() {
    fail InvalidRow { line: reader.line, message: "the {column} is blank" }
  }

  value
}

// The meanings of each code that one policy uses. It has a note for each that the table lacks.
pub type Codes { meanings: Map<Text, List<Meaning>>, pub readonly notes: List<Note> }

pub fn Codes.meanings_of(self, clause: Clause) -> [Meaning] { @meanings[canonical(clause.code)] }

fn canonical(name: Str) -> Text { unicode.upper(unicode.name_key(name)) }

// Returns each policy's codes. They're worked out together, since what a code that the table lacks
// covers depends on the insurer's other exports.
pub fn codes_of_each(policies: [Policy], code_table: CodeTable) -> List<Codes> {
  usages = policies.map(policy => usages_in(policy))
  carried = carried_kinds(usages)
  List.filled_by(policies.size, at => Codes(policies[at], code_table, usages[at], carried))
}

fn Codes.new(
  policy: Policy,
  code_table: CodeTable,
  usages: Usages,
  carried: CarriedKinds,
) -> Codes {
  var codes = Codes { meanings: Map(), notes: [] }
  for clause in policy.clauses {
    code = canonical(clause.code)
    rows = code_table.meanings_of(policy.insurer, clause.code)
    if not rows.is_empty() {
      codes.meanings[code] = rows
      continue
    }

    usage = usages[code]
    if edit codes.meanings.get(code) is some(meanings) {
      // This only adds anything if the table has the code under another spelling, as it may with
      // a dotless i.
      for kind in kinds_named_by(clause) { meanings.push_unique(usage.meaning_for(kind)) }
    } else {
      codes.meanings[code] = guessed_meanings(usage, carried)
      message = "The table has no row for {policy.insurer}'s code {clause.code}."
      codes.notes.push(Note { position: clause.source.position, message })
    }
  }

  codes
}

// All that's known of a code that the table lacks is the kinds of item that the exports name for
// it.
fn guessed_meanings(usage: Usage, carried: CarriedKinds) -> List<Meaning> {
  var kinds = usage.kinds.union(carried.get(usage.coverage) else Set())
  if kinds.is_empty() { kinds.add(:policy) }
  kinds.map(kind => usage.meaning_for(kind))
}

// How one export uses a code. `coverage` is what the code stands for if the table lacks it.
data Usage { coverage: Coverage, is_policy_wide: Bool = false, kinds: Set<Kind> = Set() }
type Usages = Map<Text, Usage>

fn Usage.meaning_for(self, kind: Kind) -> Meaning { Meaning { coverage: @coverage, kind } }

fn usages_in(policy: Policy) -> Usages {
  var usages = Usages()
  for clause in policy.clauses {
    code = canonical(clause.code)
    edit usage = usages.get_or_insert_by(code, () => Usage {
      coverage: :unmapped(canonical(policy.insurer), code),
    })

    if clause.items is none { usage.is_policy_wide = true }
    usage.kinds.extend(kinds_named_by(clause))
  }

  usages
}

fn kinds_named_by(clause: Clause) -> List<Kind> {
  clause.items.map(items => items.map(item => item.kind)) else []
}

// The kinds that go to all of an insurer's exports. Only one that states the code policy-wide tells
// the others anything.
type CarriedKinds = Map<Coverage, Set<Kind>>

fn carried_kinds(by_export: [Usages]) -> CarriedKinds {
  var carried = CarriedKinds()
  for usages in by_export {
    for _, usage in usages {
      if usage.is_policy_wide {
        carried.get_or_insert(usage.coverage, Set()).add_all(usage.kinds)
      }
    }
  }

  carried
}
