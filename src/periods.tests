import time { Date }
import ./elements { single_spaced }
import ./exports { Export }
import ./offer { Role }
import ./report { render }
import ./samples { codes_of, parsed }

// Its one coverage is on line 1, and an element that's listed to check by hand is on line 2.
fn dated(role: Role, effective: Date, expires: Date) -> Export {
  xml = "<Policy insurer='Acme' currency='USD' effective='{effective}' expires='{expires}'>"
    + "<Coverage code='GL'><Limit amount='1'/></Coverage>\n<Agent/></Policy>"
  policy = parsed(xml)
  Export(role.name, policy, role, codes_of(policy))
}

test "a late and short quote is listed, in the order of the file, and keeps its verdicts" {
  expiring = dated(:expiring, try Date.of(2026, 2, 1), try Date.of(2027, 2, 1))
  quote = dated(:quote, try Date.of(2027, 3, 1), try Date.of(2027, 9, 1))
  sheet = render(expiring, [quote], :sheet).lines().map(line => single_spaced(line))
  expect sheet.last_items(4) == [
    "Expiring, line 2: <Agent> wasn't read.",
    "Quote 1, line 1: It starts on 2027-03-01, after the expiring policy ends on 2027-02-01.",
    "Quote 1, line 1: It runs for 184 days, and the expiring policy for 365.",
    "Quote 1, line 2: <Agent> wasn't read.",
  ]
  expect sheet.has("To check by hand 1 3") and sheet.has("Coverages 1 in force 1 same")
}

type Shift = Int where -6 <= it <= 6
type Day = Int where 0 <= it <= 1500

// The model counts the days that each policy covers, one by one.
test "a quote is listed just if it leaves a day uninsured, or covers over three days fewer" (
  first_day: Day,
  length: Day,
  delay: Shift,
  extra: Shift,
) {
  start = try (try Date.of(2026, 1, 1)).plus_days(first_day)
  end = try start.plus_days(7 + length)
  quote_start = try end.plus_days(delay)
  quote_end = try quote_start.plus_days(7 + length + extra)
  before = start.through(end).filter(day => day != end)
  after = quote_start.through(quote_end).filter(day => day != quote_end)

  var expected = List<Text>()
  if start.through(quote_start).any(day => not before.has(day) and not after.has(day)) {
    expected.push("It starts on {quote_start}, after the expiring policy ends on {end}.")
  }

  if after.size + 3 < before.size {
    days = if after.size == 1 { "day" } else { "days" }
    expected.push("It runs for {after.size} {days}, and the expiring policy for {before.size}.")
  }

  sheet = render(dated(:expiring, start, end), [dated(:quote, quote_start, quote_end)], :sheet)
  expect sheet.lines().filter_map(line => line.strip_prefix("Quote 1, line 1: ").map(it => copy it))
    == expected
}
