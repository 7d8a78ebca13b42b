// Helpers that several modules' tests share.
import ./elements { ElementTree, Node }
import ./policy { Policy }

// The body starts on line 2.
pub fn export(body: Str, insurer: Str = "Acme") -> Text {
  period = `effective="2027-02-01" expires="2028-02-01"`
  "<Policy insurer='{insurer}' {period} currency='USD'>\n{body}\n</Policy>"
}

pub fn parsed(xml: Str) -> Policy {
  elements = ElementTree.parse(xml)
  Policy.read(Node { elements })
}
