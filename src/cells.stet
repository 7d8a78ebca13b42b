// Words the cells of the sheet and of the list of changes. figures.stet words the terms in them.
import ./columns { Block, Column }
import ./comparison { Topic }
import ./figures { source_text }
import ./grid { Cell }
import ./items { ItemKey }
import ./money { money_text }
import ./verdicts { Verdict }

pub fn insurer_cell(column: Column) -> Cell {
  policy = column.listed().policy
  [if policy.number is some(number) { "{policy.insurer}, {number}" } else { policy.insurer }]
}

pub fn premium_cell(column: Column) -> Cell {
  policy = column.listed().policy
  amount = policy.premium.map(premium => money_text(premium)) else "not stated"
  [amount, "for {policy.effective} to {policy.expires}", "[{policy.position}]"]
}

pub fn tally_cell(column: Column) -> Cell {
  findings = column.findings else return ["{column.listed().schedule.covers.size} in force"]
  Verdict.all.filter_map(verdict => {
    count = findings.count((_, finding) => finding.verdict == verdict)
    if count > 0 { "{count} {verdict.label}" } else { none }
  })
}

pub fn value_cell(column: Column, key: ItemKey) -> Cell {
  item = column.listed().policy.items.get(key) else return ["{key.kind.name} NOT LISTED"]
  [item.value.map(value => money_text(value)) else "not stated", "[{item.position}]"]
}

// In the expiring policy's own column, `block` is `expiring`.
pub fn coverage_cell(block: Block, expiring: Block) -> Cell {
  claim result.first() is some(first) and first.starts_with("MISSING") == block.is_missing()

  status = status_of(block, expiring) else return ["-"]
  if block.cover() is some(cover) {
    reason = if block.is_missing() { " (no limit)" } else { "" }
    return ["{status}{reason}", source_text(cover.source)]
  }

  removal = block.figures.offer.schedule.removals.get(block.slot) else return [status]
  ["{status} (removed)", source_text(removal)]
}

// Returns none if a quote has nothing to judge, since the row is there to compare another quote's
// policy-wide terms.
fn status_of(block: Block, expiring: Block) -> Text? {
  if block.finding is some(finding) { return finding.verdict.label }
  match (block.role, expiring.cover()) {
    (:expiring, some(_)) => "covered"
    (:expiring, none) => "not covered"
    (:quote, some(_)) => none
    (:quote, none) => "missing, as it is now"
  }
}

pub fn term_cell(block: Block, topic: Topic) -> Cell {
  var cell = figure_cell(block, topic)
  if block.difference_in(topic) is some(judgment) {
    cell.push("{judgment.verdict.label}: {judgment.reason}")
  }

  cell
}

pub fn figure_cell(block: Block, topic: Topic) -> Cell {
  if block.is_missing() { return ["-"] }
  cover = block.cover() else return ["-"]
  block.figures.cell(block.slot, cover, topic) else ["not stated"]
}
