// Runs the command on drawn policies and quotes, and compares what it prints with the plain models.
import server/scenarios { CommandResult, run_command }
import ./drafts { Draft, Item, codes_csv, drawn_drafts, drawn_policy_wide, drawn_turnover }
import ./list_model
import ./main { with_files }
import ./model
import ./printout { Printout, split_verdict }
import ./totals_model

// The drafts are an expiring policy and two quotes.
fn with_drafts(drafts: [Draft], scene: fn()) {
  files: List<(Str, Text)> = [
    ("codes", codes_csv()),
    ("old", drafts[0].xml),
    ("first", drafts[1].xml),
    ("second", drafts[2].xml),
  ]
  with_files(files, scene)
}

// Runs the command on the drafts, and reads back what it printed.
fn with_printout(drafts: [Draft], check: fn(Printout)) {
  with_drafts(drafts, () => {
    run = run_command("--codes codes old first second")
    expect run.stderr == "" and run.exit_code == 0
    check(Printout.read(run.stdout, drafts.size))
  })
}

test "a coverage is printed as missing under just the quotes that lack it" (seed: u64)
    with scenarios {
  drafts = each(drawn_drafts(seed), drawn_policy_wide(seed))
  with_printout(drafts, printout => {
    expect printout.cells("", "", "File") == ["old", "first", "second"]
    for slot in model.all_slots() {
      pairs = model.pairs(drafts, slot)
      is_covered = pairs.map(it => model.has_coverage(it.before, it.after, slot))
      cells = printout.cells(slot.item.heading, slot.coverage, slot.coverage)
      expect cells.size == if is_covered.has(true) { 3 } else { 0 }
      for at, cell in cells {
        was_covered = model.is_covered(pairs[at].before, slot)
        expect cell.starts_with("MISSING") == (was_covered and not is_covered[at])
        expect cell.starts_with("missing") == (at > 0 and not is_covered[0] and not is_covered[at])
      }
    }
  })
}

const titles: List<Text> = ["Expiring", "Quote 1", "Quote 2"]

test "a shared limit says so beside its amount, and its sharers are listed" (seed: u64)
    with scenarios {
  drafts = each(drawn_drafts(seed), drawn_policy_wide(seed))
  with_printout(drafts, printout => {
    var listed = Map<Text, List<Text>>()
    for at, draft in drafts {
      for slot in model.all_slots() {
        for figure in model.figures(draft, slot) {
          :limit(_, cap, _) = figure.stated.term else continue
          sharers = model.sharers(draft, slot, figure)
          cell = printout.cells(slot.item.heading, slot.coverage, figure.stated.term.row())[at]
          if cap is some(amount) {
            expect cell.starts_with("{amount.with_commas()} SHARED by ") == (sharers.size > 1)
          }

          items = Set.of(sharers.map(sharer => "{sharer.item.heading}")).keys().sorted()
          opening = "{titles[at]}: the limit at {figure.stated.position} is one amount for all of"
          if items.size > 1 { listed[opening] = items }
        }
      }
    }

    expect printout.shared_limits() == listed
  })
}

test "a limit that coverages would share is cited for each, or listed, unless it's endorsed" (
  seed: u64,
) with scenarios {
  drafts = each(drawn_drafts(seed), drawn_policy_wide(seed))
  with_printout(drafts, printout => {
    notes = printout.lists.get("To check by hand") else []
    for at, draft in drafts {
      for clause in draft.clauses {
        reached = model.all_slots().filter(slot => model.reaches(draft, clause, slot))
        for stated in clause.terms {
          :limit(_, some(_), is_for_each) = stated.term else continue
          if notes.any(note => note.starts_with("{titles[at]}, {stated.position}:")) { continue }
          row = stated.term.row()
          for slot in reached {
            is_endorsed = draft.clauses.any(it => {
              it.rank is :endorsement
                and model.reaches(draft, it, slot)
                and (it.verb is :remove or it.terms.any(its => its.term.row() == row))
            })

            is_alone = reached.count(other => other.item == slot.item or not is_for_each) == 1
            if is_alone or is_endorsed { continue }
            cell = printout.cells(slot.item.heading, slot.coverage, row)[at]
            expect cell.contains(model.source(clause, stated.position))
          }
        }
      }
    }
  })
}

test "every figure is the one that applies, with the place that states it" (seed: u64)
    with scenarios {
  drafts = each(drawn_drafts(seed), drawn_policy_wide(seed))
  with_printout(drafts, printout => {
    expect printout.cells("", "", "Premium").all(cell => cell.ends_with(" [line 1]"))
    for item in Item.all {
      is_listed = drafts.any(draft => draft.listings.any(listing => listing.item == item))
      expect printout.cells(item.heading, "", "Value")
        == if is_listed { drafts.map(draft => model.value_text(draft, item)) } else { [] }
    }

    for slot in model.all_slots() {
      expect printout.cells(slot.item.heading, slot.coverage, slot.coverage)
        == model.coverage_cells(drafts, slot)

      pairs = model.pairs(drafts, slot)
      labels = Set.of(pairs.flat_map(it => model.rows(it.before, it.after, slot))).keys()
      printed = printout.term_labels(slot.item.heading, slot.coverage)
      expect printed.sorted() == labels.sorted()
      if labels.has(model.doubt_row) { expect printed.last() == model.doubt_row }
      for label in labels {
        cells = printout.cells(slot.item.heading, slot.coverage, label)
        expect cells.map(cell => split_verdict(cell).0)
          == pairs.map(it => model.term_text(it.before, it.after, slot, label))
      }
    }
  })
}

test "every verdict and the summary's counts are a plain model's" (seed: u64) with scenarios {
  drafts = each(drawn_drafts(seed), drawn_policy_wide(seed))
  expiring = drafts[0]
  with_printout(drafts, printout => {
    expect printout.cells("", "", "Coverages") == drafts.map(draft => model.tally(expiring, draft))
    for slot in model.all_slots() {
      expect printout.cells(slot.item.heading, slot.coverage, slot.coverage)
        == model.coverage_cells(drafts, slot)

      quotes = model.pairs(drafts, slot)[1..]
      for label in printout.term_labels(slot.item.heading, slot.coverage) {
        cells = printout.cells(slot.item.heading, slot.coverage, label)
        expect cells.map(cell => split_verdict(cell).1)
          == [""] + quotes.map(it => model.term_verdict(it.before, it.after, slot, label))
      }
    }
  })
}

test "a clause that leaves no trace in the rows is listed to check by hand" (seed: u64)
    with scenarios {
  drafts = each(drawn_drafts(seed), drawn_policy_wide(seed))
  with_printout(drafts, printout => {
    var expected = List<Text>(), undoing = List<Text>()
    for at, draft in drafts {
      expected += model.to_check(draft).map(position => "{titles[at]}, {position}")
      undoing += model.undoing_notes(draft).map(note => "{titles[at]}, {note}")
    }

    notes = printout.lists.get("To check by hand") else []
    expect notes.map(note => copy note.cut(':').0).sorted() == expected.sorted()
    expect notes.filter(note => note.contains("may undo")).sorted() == undoing.sorted()
    expect printout.cells("", "", "To check by hand")
      == drafts.map(draft => "{model.to_check(draft).size}")
  })
}

fn check_list_against_sheet(drafts: [Draft]) {
  with_drafts(drafts, () => {
    sheet_text = run_command("--codes codes old first second").stdout
    printout = Printout.read(sheet_text, drafts.size)
    var expected = sheet_text.cut_text("Coverages  ").0
      .replace("Each [source] is in its column's file.", "Each change reads expiring -> quote.")
    expected += sheet_text.lines().filter(line => line.starts_with("To check by hand  "))[0] + "\n"
    expected += "\nQuote 1: first\n==============\n" + list_model.parts(printout, drafts, 1)
    expected += "\nQuote 2: second\n===============\n" + list_model.parts(printout, drafts, 2)
    notes_heading = "\nTo check by hand\n"
    if sheet_text.cut_text(notes_heading).1 is some(notes) { expected += notes_heading + notes }

    expect run_command("--changes --codes codes old first second")
      == CommandResult { exit_code: 0, stdout: expected }
  })
}

test "the list has the sheet's differences, and no others" (seed: u64) with scenarios {
  check_list_against_sheet(each(drawn_drafts(seed), drawn_policy_wide(seed)))
}

test "the list sets apart just what added and dropped items explain" (seed: u64) with scenarios {
  check_list_against_sheet(drawn_turnover(seed))
}

test "the totals are a plain model's, and change nothing else" (seed: u64, is_turnover: Bool)
    with scenarios {
  drafts = if is_turnover { drawn_turnover(seed) } else { drawn_drafts(seed) }
  expected = totals_model.rows(drafts)
  heading = "\n\nTotal limits\n============\n"
  with_drafts(drafts, () => {
    for option in ["", "--changes "] {
      run = run_command("--totals {option}--codes codes old first second")
      (summary, some(rest)) =
        run.stdout.cut_text(heading) else panic("there's no section of totals")
      expect summary.lines().last() is some(last) and last.starts_with("To check by hand  ")

      (section, after) = rest.cut_text("\n\n")
      stdout = if after is some(others) { "{summary}\n\n{others}" } else { "{summary}\n" }
      expect run.stderr == "" and run.exit_code == 0
      expect run_command("{option}--codes codes old first second").stdout == stdout

      if expected.is_empty() {
        expect section.lines() == ["None."]
      } else {
        printout = Printout.read(summary + heading + section, drafts.size)
        rows = printout.rows.filter(row => row.section == "Total limits")
        expect rows[0].cells == titles
        expect rows[1..].map(row => (copy row.label, copy row.cells)) == expected
      }
    }
  })
}
