// These tests run the real main on a simulated machine.
import server/scenarios { CommandResult, run_command, start_command }
import ./drafts { Draft, Item, codes_csv, drawn_drafts, drawn_turnover, drawn_policy_wide }
import ./list_model
import ./model
import ./printout { Printout, split_verdict }
import ./samples { export, fleet, table_csv }
import ./totals_model
import ./verdicts { Judgment, Verdict }

// Each file is a name and its text.
pub fn with_files(files: [(Str, Text)], scene: fn()) {
  var contents = List<(Str, [u8])>()
  for (name, text) in files { contents.push((name, text.bytes)) }
  scenarios.run(main, autostart: false, files: contents, scene)
}

fn with_samples(scene: fn()) {
  good = export("")
  wrong = export("<Vehicle vin='V'>\n<Coverage code='BLDG'/></Vehicle>")
  tied = export(
    "<Building address='A'/>\n<Coverage code='BLDG'><Limit amount='5'/></Coverage>"
      + "\n<Coverage code='BLANKET'>\n<Limit amount='7'/></Coverage>"
  )
  misnamed = export("{fleet}\n<Coverage code='BLDG' items='v'><Limit amount='5'/></Coverage>")
  euros = good.replace("USD", "eur")
  files: List<(Str, Text)> = [
    ("codes", table_csv),
    ("short", "insurer,code,coverage,applies_to\nAcme,X\n"),
    ("blank", "insurer,code,coverage,applies_to\nAcme,X,,policy\n"),
    ("good", good),
    ("euros", euros),
    ("cut", "<Policy>"),
    ("bare", "<Policy/>"),
    ("wrong", wrong),
    ("misnamed", misnamed),
    ("tied", tied),
  ]
  with_files(files, scene)
}

test "a sheet has a column for each quote" with scenarios {
  with_samples(() => {
    run = run_command("--codes codes good good good")
    expect run.exit_code == 0 and run.stderr == "" and run.stdout.contains("Quote 2")
  })
}

test "bad input is named, and no sheet is printed" with scenarios {
  (arguments, message) = each(
    ("codes good good gone", "gone: no such file or folder"),
    ("codes good cut", "cut: can't be read as XML: no element found: line 1, column 8"),
    ("codes bare good", "bare, line 1: <Policy> needs the attribute insurer"),
    (
      "codes wrong cut",
      "wrong, line 3: the table doesn't say what the code BLDG means for a vehicle",
    ),
    (
      "codes misnamed cut",
      "misnamed, line 3: the table doesn't say what the code BLDG means for a vehicle",
    ),
    (
      "codes good tied",
      "tied, line 5: this term and the one at line 3, column 23 both apply, "
        + "and neither overrides the other",
    ),
    ("codes good good euros", "euros is in EUR, and good is in USD"),
    ("gone good good", "gone: no such file or folder"),
    ("short good good", "short, line 2: a row has a different number of cells than the header"),
    ("blank good good", "blank, line 2: the coverage is blank"),
  )
  option = each("", "--changes ") + each("", "--totals ")
  with_samples(() => {
    expect run_command("{option}--codes {arguments}")
      == CommandResult { exit_code: 2, stderr: "renewal-compare: {message}\n" }
  })
}

test "a sheet that can't be written is a failure" with scenarios {
  option = each("", "--changes ") + each("", "--totals ")
  with_samples(() => {
    process = start_command("{option}--codes codes good good")
    process.close_output()
    expect process.wait_for_exit(1m) == 3
  })
}

// Returns the summary's counts for exports of the same three items. Each is an insurer and its
// clauses.
fn tallies(exports: [(Str, Text)]) -> List<Text> {
  texts = exports.map(((insurer, clauses)) => export(fleet + clauses, insurer))
  var cells = List<Text>()
  with_files([("codes", table_csv), ("0", texts[0]), ("1", texts[1]), ("2", texts[2])], () => {
    cells = Printout.read(run_command("--codes codes 0 1 2").stdout, 3).cells("", "", "Coverages")
  })

  cells
}

const quake = `<Coverage code="EQ"><Limit amount="500" applies="each"/></Coverage>`

fn quake_on(id: Str) -> Text { quake.replace("code=", "items='{id}' code=") }

test "a code that the table lacks goes to every kind that its policy-wide exports name"
    with scenarios {
  cut = quake.replace("500", "50")
  expect tallies([("Acme", quake), ("ACME", cut + quake_on("a")), ("Acme", quake + quake_on("v"))])
    == ["3 in force", "2 NARROWER 1 same", "3 same"]
}

test "an export names no kind for others unless it's that insurer's and has the code policy-wide"
    with scenarios {
  expect tallies([("Acme", quake), ("Acme", quake_on("a")), ("Best", quake + quake_on("v"))])
    == ["1 in force", "1 MISSING 1 INCOMPARABLE", "1 MISSING 1 INCOMPARABLE"]
}

const example: Str = embed "../examples/expiring.xml"
const example_codes: Str = embed "../examples/codes.csv"

// Most damage to a line's bytes isn't XML at all, so whole lines are dropped and copied instead.
data Damage { line: u8, copied_from: u8? }

test "a damaged export is compared or refused, and never crashes" (damages: [Damage; 2])
    with scenarios {
  original = example.lines()
  var lines = copy original
  for damage in damages {
    lines[Int(damage.line) % lines.size] = if damage.copied_from is some(other) {
      original[Int(other) % original.size]
    } else {
      ""
    }
  }

  damaged = lines.join("\n")
  with_files([("codes", example_codes), ("whole", example), ("damaged", damaged)], () => {
    run = run_command("--codes codes damaged whole damaged")
    if run.stdout.is_empty() {
      expect run.exit_code == 2 and run.stderr.starts_with("renewal-compare: damaged")
    } else {
      expect run.exit_code == 0 and run.stderr.is_empty()
    }
  })
}

// The drafts are an expiring policy and two quotes.
fn with_drafts(drafts: [Draft], scene: fn()) {
  files: List<(Str, Text)> = [
    ("codes", codes_csv()),
    ("old", drafts[0].xml),
    ("first", drafts[1].xml),
    ("second", drafts[2].xml),
  ]
  with_files(files, scene)
}

// Runs the command on the drafts, and reads back what it printed.
fn with_printout(drafts: [Draft], check: fn(Printout)) {
  with_drafts(drafts, () => {
    run = run_command("--codes codes old first second")
    expect run.stderr == "" and run.exit_code == 0
    check(Printout.read(run.stdout, drafts.size))
  })
}

test "a coverage is printed as missing under just the quotes that lack it" (seed: u64)
    with scenarios {
  drafts = each(drawn_drafts(seed), drawn_policy_wide(seed))
  with_printout(drafts, printout => {
    expect printout.cells("", "", "File") == ["old", "first", "second"]
    for slot in model.all_slots() {
      pairs = model.pairs(drafts, slot)
      is_covered = pairs.map(it => model.has_coverage(it.before, it.after, slot))
      cells = printout.cells(slot.item.heading, slot.coverage, slot.coverage)
      expect cells.size == if is_covered.has(true) { 3 } else { 0 }
      for at, cell in cells {
        was_covered = model.is_covered(pairs[at].before, slot)
        expect cell.starts_with("MISSING") == (was_covered and not is_covered[at])
        expect cell.starts_with("missing") == (at > 0 and not is_covered[0] and not is_covered[at])
      }
    }
  })
}

const titles: List<Text> = ["Expiring", "Quote 1", "Quote 2"]

test "a shared limit says so beside its amount, and its sharers are listed" (seed: u64)
    with scenarios {
  drafts = each(drawn_drafts(seed), drawn_policy_wide(seed))
  with_printout(drafts, printout => {
    var listed = Map<Text, List<Text>>()
    for at, draft in drafts {
      for slot in model.all_slots() {
        for figure in model.figures(draft, slot) {
          :limit(_, cap, _) = figure.stated.term else continue
          sharers = model.sharers(draft, slot, figure)
          cell = printout.cells(slot.item.heading, slot.coverage, figure.stated.term.row())[at]
          if cap is some(amount) {
            expect cell.starts_with("{amount.with_commas()} SHARED by ") == (sharers.size > 1)
          }

          items = Set.of(sharers.map(sharer => "{sharer.item.heading}")).keys().sorted()
          opening = "{titles[at]}: the limit at {figure.stated.position} is one amount for all of"
          if items.size > 1 { listed[opening] = items }
        }
      }
    }

    expect printout.shared_limits() == listed
  })
}

test "a limit that coverages would share is cited for each, or listed, unless it's endorsed" (
  seed: u64,
) with scenarios {
  drafts = each(drawn_drafts(seed), drawn_policy_wide(seed))
  with_printout(drafts, printout => {
    notes = printout.lists.get("To check by hand") else []
    for at, draft in drafts {
      for clause in draft.clauses {
        reached = model.all_slots().filter(slot => model.reaches(draft, clause, slot))
        for stated in clause.terms {
          :limit(_, some(_), is_for_each) = stated.term else continue
          if notes.any(note => note.starts_with("{titles[at]}, {stated.position}:")) { continue }
          row = stated.term.row()
          for slot in reached {
            is_endorsed = draft.clauses.any(it => {
              it.rank is :endorsement
                and model.reaches(draft, it, slot)
                and (it.verb is :remove or it.terms.any(its => its.term.row() == row))
            })

            is_alone = reached.count(other => other.item == slot.item or not is_for_each) == 1
            if is_alone or is_endorsed { continue }
            cell = printout.cells(slot.item.heading, slot.coverage, row)[at]
            expect cell.contains(model.source(clause, stated.position))
          }
        }
      }
    }
  })
}

test "every figure is the one that applies, with the place that states it" (seed: u64)
    with scenarios {
  drafts = each(drawn_drafts(seed), drawn_policy_wide(seed))
  with_printout(drafts, printout => {
    expect printout.cells("", "", "Premium").all(cell => cell.ends_with(" [line 1]"))
    for item in Item.all {
      is_listed = drafts.any(draft => draft.listings.any(listing => listing.item == item))
      expect printout.cells(item.heading, "", "Value")
        == if is_listed { drafts.map(draft => model.value_text(draft, item)) } else { [] }
    }

    for slot in model.all_slots() {
      expect printout.cells(slot.item.heading, slot.coverage, slot.coverage)
        == model.coverage_cells(drafts, slot)

      pairs = model.pairs(drafts, slot)
      labels = Set.of(pairs.flat_map(it => model.rows(it.before, it.after, slot))).keys()
      printed = printout.term_labels(slot.item.heading, slot.coverage)
      expect printed.sorted() == labels.sorted()
      if labels.has(model.doubt_row) { expect printed.last() == model.doubt_row }
      for label in labels {
        cells = printout.cells(slot.item.heading, slot.coverage, label)
        expect cells.map(cell => split_verdict(cell).0)
          == pairs.map(it => model.term_text(it.before, it.after, slot, label))
      }
    }
  })
}

test "every verdict and the summary's counts are a plain model's" (seed: u64) with scenarios {
  drafts = each(drawn_drafts(seed), drawn_policy_wide(seed))
  expiring = drafts[0]
  with_printout(drafts, printout => {
    expect printout.cells("", "", "Coverages") == drafts.map(draft => model.tally(expiring, draft))
    for slot in model.all_slots() {
      expect printout.cells(slot.item.heading, slot.coverage, slot.coverage)
        == model.coverage_cells(drafts, slot)

      quotes = model.pairs(drafts, slot)[1..]
      for label in printout.term_labels(slot.item.heading, slot.coverage) {
        cells = printout.cells(slot.item.heading, slot.coverage, label)
        expect cells.map(cell => split_verdict(cell).1)
          == [""] + quotes.map(it => model.term_verdict(it.before, it.after, slot, label))
      }
    }
  })
}

test "a clause that leaves no trace in the rows is listed to check by hand" (seed: u64)
    with scenarios {
  drafts = each(drawn_drafts(seed), drawn_policy_wide(seed))
  with_printout(drafts, printout => {
    var expected = List<Text>(), undoing = List<Text>()
    for at, draft in drafts {
      expected += model.to_check(draft).map(position => "{titles[at]}, {position}")
      undoing += model.undoing_notes(draft).map(note => "{titles[at]}, {note}")
    }

    notes = printout.lists.get("To check by hand") else []
    expect notes.map(note => copy note.cut(':').0).sorted() == expected.sorted()
    expect notes.filter(note => note.contains("may undo")).sorted() == undoing.sorted()
    expect printout.cells("", "", "To check by hand")
      == drafts.map(draft => "{model.to_check(draft).size}")
  })
}

fn check_list_against_sheet(drafts: [Draft]) {
  with_drafts(drafts, () => {
    sheet_text = run_command("--codes codes old first second").stdout
    printout = Printout.read(sheet_text, drafts.size)
    var expected = sheet_text.cut_text("Coverages  ").0
      .replace("Each [source] is in its column's file.", "Each change reads expiring -> quote.")
    expected += sheet_text.lines().filter(line => line.starts_with("To check by hand  "))[0] + "\n"
    expected += "\nQuote 1: first\n==============\n" + list_model.parts(printout, drafts, 1)
    expected += "\nQuote 2: second\n===============\n" + list_model.parts(printout, drafts, 2)
    notes_heading = "\nTo check by hand\n"
    if sheet_text.cut_text(notes_heading).1 is some(notes) { expected += notes_heading + notes }

    expect run_command("--changes --codes codes old first second")
      == CommandResult { exit_code: 0, stdout: expected }
  })
}

test "the list has the sheet's differences, and no others" (seed: u64) with scenarios {
  check_list_against_sheet(each(drawn_drafts(seed), drawn_policy_wide(seed)))
}

test "the list sets apart just what added and dropped items explain" (seed: u64) with scenarios {
  check_list_against_sheet(drawn_turnover(seed))
}

test "the totals are a plain model's, and change nothing else" (seed: u64, is_turnover: Bool)
    with scenarios {
  drafts = if is_turnover { drawn_turnover(seed) } else { drawn_drafts(seed) }
  expected = totals_model.rows(drafts)
  heading = "\n\nTotal limits\n============\n"
  with_drafts(drafts, () => {
    for option in ["", "--changes "] {
      run = run_command("--totals {option}--codes codes old first second")
      (summary, some(rest)) =
        run.stdout.cut_text(heading) else panic("there's no section of totals")
      expect summary.lines().last() is some(last) and last.starts_with("To check by hand  ")

      (section, after) = rest.cut_text("\n\n")
      stdout = if after is some(others) { "{summary}\n\n{others}" } else { "{summary}\n" }
      expect run.stderr == "" and run.exit_code == 0
      expect run_command("{option}--codes codes old first second").stdout == stdout

      if expected.is_empty() {
        expect section.lines() == ["None."]
      } else {
        printout = Printout.read(summary + heading + section, drafts.size)
        rows = printout.rows.filter(row => row.section == "Total limits")
        expect rows[0].cells == titles
        expect rows[1..].map(row => (copy row.label, copy row.cells)) == expected
      }
    }
  })
}

// The tests above would show little if the quotes that they draw seldom differed.
test "the drawn quotes meet every verdict and every reason" {
  var seen = Set<Text>()
  for seed in 0..200 {
    drafts = drawn_drafts(u64(seed))
    for quote in drafts[1..] {
      for slot in model.all_slots() {
        seen.add(model.verdict(drafts[0], quote, slot))
        for row in model.rows(drafts[0], quote, slot) {
          seen.add(model.term_verdict(drafts[0], quote, slot, row))
        }
      }
    }
  }

  reasons = Judgment.all.filter(it => it is not :equal).map(it => "{it.verdict.label}: {it.reason}")
  expect (Verdict.all.map(it => "{it.label}") + reasons).filter(it => not seen.has(it)) == []
}

test "the drawn quotes often drop a building, and often have each cause of doubt" {
  var counts = Map<Text, Int>()
  for seed in 0..200 {
    drafts = drawn_drafts(u64(seed))
    var seen = Set<Text>()
    for quote in drafts[1..] {
      for slot in model.all_slots() {
        if model.coverage_source(drafts[0], quote, slot).contains("no limit") { seen.add("drop") }
        for doubt in model.doubts(drafts[0], quote, slot) { seen.add(doubt.cause.name) }
      }
    }

    for name in seen { counts.increment(name) }
  }

  expect counts.size == 4
  expect counts.entry_list().filter(entry => entry.value < 10) == []
}

test "the drawn exports often carry an unknown code to items that only another names" {
  seeds = List
    .filled_by(100, seed => drawn_policy_wide(u64(seed)))
    .count(drafts => drafts.any(draft => {
      clauses = draft.clauses.filter(clause => clause.code is :odd)
      not draft.odd_kinds.is_empty()
        and not clauses.is_empty()
        and clauses.all(it => it.items.is_empty())
    }))

  expect seeds >= 10
}

test "the drawn quotes often get each verdict on policy-wide terms alone, and often a dash" {
  var counts = Map<Text, Int>()
  for seed in 0..200 {
    drafts = drawn_policy_wide(u64(seed))
    for slot in model.all_slots().filter(slot => not model.is_covered(drafts[0], slot)) {
      cells = model.coverage_cells(drafts, slot)
      if cells.first() is some(first) and first.starts_with("covered") {
        for cell in cells[1..] { counts.increment(cell.cut(' ').0) }
      }
    }
  }

  expect counts.keys().sorted() == ["-", "INCOMPARABLE", "NARROWER", "broader", "same"]
  expect counts.entry_list().filter(entry => entry.value < 5) == []
}

test "a drawn turnover often changes who shares a term, and often doesn't explain that" {
  var counts = Map<(Bool, Bool), Int>()
  for seed in 0..100 {
    drafts = drawn_turnover(u64(seed))
    var seen = Set<(Bool, Bool)>()
    for quote in drafts[1..] {
      for slot in model.all_slots() {
        for row in model.rows(drafts[0], quote, slot) {
          if model.term_verdict(drafts[0], quote, slot, row).contains("shared") {
            seen.add((row == "Except", list_model.is_reshared(drafts[0], quote, slot, row)))
          }
        }
      }
    }

    for kind in seen { counts.increment(kind) }
  }

  expect counts.size == 4
  expect counts.entry_list().filter(entry => entry.value < 10) == []
}

test "the drawn totals often have each kind of cell" {
  cells = List
    .filled_by(100, seed => totals_model.rows(drawn_drafts(u64(seed))))
    .flat_map(rows => rows.flat_map(row => copy row.1))
  expect cells.count(cell => cell == "-") >= 10
  for word in ["SHARED", "unlimited", "endorsement", "less", "more", "outside", "doubt"] {
    expect cells.count(cell => cell.contains(word)) >= 10
  }
}

// It has every kind of element, each with its start tag on a line of its own.
const every_element = """
  <Policy insurer="Acme" effective="2027-02-01" expires="2028-02-01" currency="USD">
  <Building id="a" address="A">
  <Coverage code="BLDG">
  <Limit amount="1">
  </Limit></Coverage></Building><Vehicle vin="V">
  </Vehicle><Coverage code="FLOOD">
  <Deductible amount="1">
  </Deductible><Valuation>
  agreed value</Valuation><Unknown>
  <Inner>
  </Inner></Unknown></Coverage><Endorsement form="E">
  <Add code="COLL">
  <Deductible percent="1">
  </Deductible></Add><Change code="BLDG" items="a">
  </Change><Remove code="BPP">
  </Remove></Endorsement></Policy>
  """

test "whatever is added to any element is printed or refused" with scenarios {
  var lines = every_element.lines().map(line => copy line)
  at = each(0..15)
  ending = each(` zebra="1">`, ">zebra", "><zebra/>")
  lines[at] = lines[at].trim_suffix(">") + ending
  added = lines.join("\n")
  with_files([("codes", table_csv), ("plain", every_element), ("added", added)], () => {
    run = run_command("--codes codes plain added")
    if run.stdout.is_empty() {
      expect run.exit_code == 2 and run.stderr.starts_with("renewal-compare: added, line {at + 1}:")
    } else {
      expect run.exit_code == 0 and run.stdout.contains("zebra")
    }
  })
}
