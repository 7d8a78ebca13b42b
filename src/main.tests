// These tests run the real main on a simulated machine, and try the ways that it can fail.
// against_models.tests checks what it prints when it doesn't.
import server/scenarios { CommandResult, run_command, start_command }
import ./samples { fleet, policy_xml, table_csv }

// Each file is a name and its text.
pub fn with_files(files: [(Str, Text)], scene: fn()) {
  var contents = List<(Str, [u8])>()
  for (name, text) in files { contents.push((name, text.bytes)) }
  scenarios.run(main, autostart: false, files: contents, scene)
}

fn with_samples(scene: fn()) {
  good = policy_xml("")
  wrong = policy_xml("<Vehicle vin='V'>\n<Coverage code='BLDG'/></Vehicle>")
  tied = policy_xml(
    "<Building address='A'/>\n<Coverage code='BLDG'><Limit amount='5'/></Coverage>"
      + "\n<Coverage code='BLANKET'>\n<Limit amount='7'/></Coverage>"
  )
  misnamed = policy_xml("{fleet}\n<Coverage code='BLDG' items='v'><Limit amount='5'/></Coverage>")
  euros = good.replace("USD", "eur")
  files: List<(Str, Text)> = [
    ("codes", table_csv),
    ("short", "insurer,code,coverage,applies_to\nAcme,X\n"),
    ("blank", "insurer,code,coverage,applies_to\nAcme,X,,policy\n"),
    ("good", good),
    ("euros", euros),
    ("cut", "<Policy>"),
    ("bare", "<Policy/>"),
    ("wrong", wrong),
    ("misnamed", misnamed),
    ("tied", tied),
  ]
  with_files(files, scene)
}

test "a sheet has a column for each quote" with scenarios {
  with_samples(() => {
    run = run_command("--codes codes good good good")
    expect run.exit_code == 0 and run.stderr == "" and run.stdout.contains("Quote 2")
  })
}

test "bad input is named, and no sheet is printed" with scenarios {
  (arguments, message) = each(
    ("codes good good gone", "gone: no such file or folder"),
    ("codes good cut", "cut: can't be read as XML: no element found: line 1, column 8"),
    ("codes bare good", "bare, line 1: <Policy> needs the attribute insurer"),
    (
      "codes wrong cut",
      "wrong, line 3: the table doesn't say what the code BLDG means for a vehicle",
    ),
    (
      "codes misnamed cut",
      "misnamed, line 3: the table doesn't say what the code BLDG means for a vehicle",
    ),
    (
      "codes good tied",
      "tied, line 5: this term and the one at line 3, column 23 both apply, "
        + "and neither overrides the other",
    ),
    ("codes good good euros", "euros is in EUR, and good is in USD"),
    ("gone good good", "gone: no such file or folder"),
    ("short good good", "short, line 2: a row has a different number of cells than the header"),
    ("blank good good", "blank, line 2: the coverage is blank"),
  )
  option = each("", "--changes ") + each("", "--totals ")
  with_samples(() => {
    expect run_command("{option}--codes {arguments}")
      == CommandResult { exit_code: 2, stderr: "renewal-compare: {message}\n" }
  })
}

test "a sheet that can't be written is a failure" with scenarios {
  option = each("", "--changes ") + each("", "--totals ")
  with_samples(() => {
    process = start_command("{option}--codes codes good good")
    process.close_output()
    expect process.wait_for_exit(1m) == 3
  })
}

const example: Str = embed "../examples/expiring.xml"
const example_codes: Str = embed "../examples/codes.csv"

// Most damage to a line's bytes isn't XML at all, so whole lines are dropped and copied instead.
data Damage { line: u8, copied_from: u8? }

test "a damaged export is compared or refused, and never crashes" (damages: [Damage; 2])
    with scenarios {
  original = example.lines()
  var lines = copy original
  for damage in damages {
    lines[Int(damage.line) % lines.size] = if damage.copied_from is some(other) {
      original[Int(other) % original.size]
    } else {
      ""
    }
  }

  damaged = lines.join("\n")
  with_files([("codes", example_codes), ("whole", example), ("damaged", damaged)], () => {
    run = run_command("--codes codes damaged whole damaged")
    if run.stdout.is_empty() {
      expect run.exit_code == 2 and run.stderr.starts_with("renewal-compare: damaged")
    } else {
      expect run.exit_code == 0 and run.stderr.is_empty()
    }
  })
}

// It has every kind of element, each with its start tag on a line of its own.
const every_element = """
  <Policy insurer="Acme" effective="2027-02-01" expires="2028-02-01" currency="USD">
  <Building id="a" address="A">
  <Coverage code="BLDG">
  <Limit amount="1">
  </Limit></Coverage></Building><Vehicle vin="V">
  </Vehicle><Coverage code="FLOOD">
  <Deductible amount="1">
  </Deductible><Valuation>
  agreed value</Valuation><Unknown>
  <Inner>
  </Inner></Unknown></Coverage><Endorsement form="E">
  <Add code="COLL">
  <Deductible percent="1">
  </Deductible></Add><Change code="BLDG" items="a">
  </Change><Remove code="BPP">
  </Remove></Endorsement></Policy>
  """

test "whatever is added to any element is printed or refused" with scenarios {
  var lines = every_element.lines().map(line => copy line)
  at = each(0..15)
  ending = each(` zebra="1">`, ">zebra", "><zebra/>")
  lines[at] = lines[at].trim_suffix(">") + ending
  added = lines.join("\n")
  with_files([("codes", table_csv), ("plain", every_element), ("added", added)], () => {
    run = run_command("--codes codes plain added")
    if run.stdout.is_empty() {
      expect run.exit_code == 2 and run.stderr.starts_with("renewal-compare: added, line {at + 1}:")
    } else {
      expect run.exit_code == 0 and run.stdout.contains("zebra")
    }
  })
}
