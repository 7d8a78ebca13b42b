// The tests in against_models.tests would show little if the quotes that they draw seldom differed.
import ./drafts { drawn_drafts, drawn_policy_wide, drawn_turnover }
import ./list_model
import ./model
import ./totals_model
import ./verdicts { Judgment, Verdict }

test "the drawn quotes meet every verdict and every reason" {
  var seen = Set<Text>()
  for seed in 0..200 {
    drafts = drawn_drafts(u64(seed))
    for quote in drafts[1..] {
      for slot in model.all_slots() {
        seen.add(model.verdict(drafts[0], quote, slot))
        for row in model.rows(drafts[0], quote, slot) {
          seen.add(model.term_verdict(drafts[0], quote, slot, row))
        }
      }
    }
  }

  reasons = Judgment.all.filter(it => it is not :equal).map(it => "{it.verdict.label}: {it.reason}")
  expect (Verdict.all.map(it => "{it.label}") + reasons).filter(it => not seen.has(it)) == []
}

test "the drawn quotes often drop a building, and often have each cause of doubt" {
  var counts = Map<Text, Int>()
  for seed in 0..200 {
    drafts = drawn_drafts(u64(seed))
    var seen = Set<Text>()
    for quote in drafts[1..] {
      for slot in model.all_slots() {
        if model.coverage_source(drafts[0], quote, slot).contains("no limit") { seen.add("drop") }
        for doubt in model.doubts(drafts[0], quote, slot) { seen.add(doubt.cause.name) }
      }
    }

    for name in seen { counts.increment(name) }
  }

  expect counts.size == 4
  expect counts.entry_list().filter(entry => entry.value < 10) == []
}

test "the drawn exports often carry an unknown code to items that only another names" {
  seeds = List
    .filled_by(100, seed => drawn_policy_wide(u64(seed)))
    .count(drafts => drafts.any(draft => {
      clauses = draft.clauses.filter(clause => clause.code is :odd)
      not draft.odd_kinds.is_empty()
        and not clauses.is_empty()
        and clauses.all(it => it.items.is_empty())
    }))

  expect seeds >= 10
}

test "the drawn quotes often get each verdict on policy-wide terms alone, and often a dash" {
  var counts = Map<Text, Int>()
  for seed in 0..200 {
    drafts = drawn_policy_wide(u64(seed))
    for slot in model.all_slots().filter(slot => not model.is_covered(drafts[0], slot)) {
      cells = model.coverage_cells(drafts, slot)
      if cells.first() is some(first) and first.starts_with("covered") {
        for cell in cells[1..] { counts.increment(cell.cut(' ').0) }
      }
    }
  }

  expect counts.keys().sorted() == ["-", "INCOMPARABLE", "NARROWER", "broader", "same"]
  expect counts.entry_list().filter(entry => entry.value < 5) == []
}

test "a drawn turnover often changes who shares a term, and often doesn't explain that" {
  var counts = Map<(Bool, Bool), Int>()
  for seed in 0..100 {
    drafts = drawn_turnover(u64(seed))
    var seen = Set<(Bool, Bool)>()
    for quote in drafts[1..] {
      for slot in model.all_slots() {
        for row in model.rows(drafts[0], quote, slot) {
          if model.term_verdict(drafts[0], quote, slot, row).contains("shared") {
            seen.add((row == "Except", list_model.is_reshared(drafts[0], quote, slot, row)))
          }
        }
      }
    }

    for kind in seen { counts.increment(kind) }
  }

  expect counts.size == 4
  expect counts.entry_list().filter(entry => entry.value < 10) == []
}

test "the drawn totals often have each kind of cell" {
  cells = List
    .filled_by(100, seed => totals_model.rows(drawn_drafts(u64(seed))))
    .flat_map(rows => rows.flat_map(row => copy row.1))
  expect cells.count(cell => cell == "-") >= 10
  for word in ["SHARED", "unlimited", "endorsement", "less", "more", "outside", "doubt"] {
    expect cells.count(cell => cell.contains(word)) >= 10
  }
}
