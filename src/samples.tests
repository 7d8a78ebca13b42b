// Helpers that several modules' tests share.
import ./codes { CodeTable, Codes, codes_of_each }
import ./elements { ElementTree, Node, single_spaced }
import ./exports { Export }
import ./items { ItemKey }
import ./offer { Offer, Role }
import ./policy { Policy }
import ./report { View, render }
import ./schedule { Schedule }
import ./slots { Slot }

// The body starts on line 2.
pub fn policy_xml(body: Str, insurer: Str = "Acme") -> Text {
  period = `effective="2027-02-01" expires="2028-02-01"`
  "<Policy insurer='{insurer}' {period} currency='USD'>\n{body}\n</Policy>"
}

// With no date, it takes effect when the policy starts.
pub fn endorsement(clauses: Str, date: Str? = none, form: Str = "E") -> Text {
  effective = date.map(day => " effective='{day}'") else ""
  "<Endorsement form='{form}'{effective}>{clauses}</Endorsement>"
}

pub fn parsed(xml: Str) -> Policy {
  elements = ElementTree.parse(xml)
  Policy.read(Node { elements })
}

pub const table_csv = """
  insurer,code,coverage,applies_to
  Acme,BLDG,Building,building
  Acme,BPP,Contents,building
  Acme,BLANKET,Building,building
  Acme,BLANKET,Contents,building
  Acme,FLOOD,Flood,building
  Acme,COLL,Collision,vehicle
  Acme,GL,Liability,policy
  Best,F1,Flood,building
  """

// Three items on one line.
pub const fleet = `<Building id="a" address="A" value="1000"/><Building id="b" address="B"/>`
  + `<Vehicle id="v" vin="V"/>`

// `rows` are added to the table.
pub fn codes_of(policy: Policy, rows: Str = "") -> Codes {
  codes_of_each([policy], CodeTable.read(table_csv + rows))[0]
}

// Returns the coverage on the policy's first day.
pub fn schedule_of(body: Str) -> Schedule {
  policy = parsed(policy_xml(body))
  Schedule.on(policy.effective, policy, codes_of(policy))
}

pub fn flood_at(address: Str) -> Slot {
  Slot { item: ItemKey.of_building(address, "1"), coverage: :mapped("Flood") }
}

pub fn offer_of(body: Str, role: Role, insurer: Str = "Acme") -> Offer {
  policy = parsed(policy_xml(body, insurer))
  Offer(policy, Schedule.on(role.day_in(policy), policy, codes_of(policy)))
}

fn export_of(body: Str, role: Role, rows: Str = "") -> Export {
  policy = parsed(policy_xml(body))
  Export(if role is :expiring { "old" } else { "new" }, policy, role, codes_of(policy, rows))
}

fn report_of(view: View, expiring: Str, quotes: [Str], rows: Str) -> Text {
  render(
    export_of(expiring, :expiring, rows),
    quotes.map(quote => export_of(quote, :quote, rows)),
    view,
  )
}

// Returns the sheet's lines, without their padding.
pub fn sheet_lines(expiring: Str, quotes: [Str], rows: Str = "") -> List<Text> {
  report_of(:sheet, expiring, quotes, rows).lines().map(line => single_spaced(line))
}

// Returns the lines of the list of changes that are below the heading of the last quote.
pub fn change_lines(expiring: Str, quotes: [Str], rows: Str = "") -> List<Text> {
  lines = report_of(:changes, expiring, quotes, rows).lines().map(line => copy line)
  at = lines.find("Quote {quotes.size}: new") else panic("each quote has a heading")
  lines[at + 2..].filter(line => not line.is_empty() and not line.starts_with("--"))
}
