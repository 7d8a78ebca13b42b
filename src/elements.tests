// These tests call the real Python, in its sandbox.

fn positions(document: [u8]) -> List<Text> {
  ElementTree.parse(document).map(element => "{element.name} {element.position}")
}

test "a node has its attributes, its own text and its children" {
  elements = ElementTree.parse(`<a x=" 1  &amp; 2 ">one<b><c/>no</b> two <d/></a>`)
  root = Node { elements }
  expect root.attribute("x") == "1 & 2" and root.attribute("y") is none
  expect root.text() == "one two"
  expect root.children().map(child => (child.name(), child.elements.size)) == [("b", 2), ("d", 1)]
  expect root.required("y") fails Invalid { message: "<a> needs the attribute y", .. }
}

test "an element's position is where its tag starts" {
  document = "<a>\n<!-- <x>\n--><b\n y='>'/>\n<![CDATA[<z>]]>\n<c/>é<d/></a>"
  expect positions(document.replace("\n", each("\n", "\r\n", "\r")))
    == ["a line 1", "b line 3", "c line 6", "d line 6, column 6"]
}

test "namespaces and schema hints are dropped" {
  hint = `xmlns:i="http://www.w3.org/2001/XMLSchema-instance" i:schemaLocation="x"`
  elements = ElementTree.parse("<p:a xmlns:p='urn:p' {hint}/>")
  expect elements[0].name == "a" and elements[0].attributes.is_empty()
}

test "a document may be in another encoding" {
  latin = concat(["<?xml version='1.0' encoding='ISO-8859-1'?><a>", [0xe9], "</a>"])
  expect ElementTree.parse(latin)[0].text == "é"
  expect positions("\u{feff}<a/>") == ["a line 1"]
  expect positions([0xff, 0xfe, '\n', 0, '<', 0, 'a', 0, '/', 0, '>', 0]) == ["a line 2"]
}

test "UTF-16 with no byte-order mark has its lines counted rightly" {
  expect positions("<a>\r\n<b/></a>".bytes.flat_map(byte => [byte, 0])) == ["a line 1", "b line 2"]
}

// Writes each character in `width` bytes, as UTF-16 and UTF-32 do for these ones.
fn encoded(text: Str, width: Int, is_big_endian: Bool) -> List<u8> {
  text.char_list().flat_map(char => {
    bytes = u32(Int(char)).le_bytes()
    if is_big_endian { bytes[..width].reversed() } else { copy bytes[..width] }
  })
}

test "an element's position doesn't depend on the encoding, and UTF-32 is refused" {
  start = each("", "\u{feff}") + each("", " ", "\n", "<?xml version='1.0' encoding='NAME'?>")
  text = "{start}<a>\n<b/>{each("e", "é")}<c/></a>".replace("\n", each("\n", "\r\n"))
  is_big_endian = each(true, false)
  expect positions(encoded(text.replace("NAME", "UTF-16"), 2, is_big_endian))
    == positions(text.replace("NAME", "UTF-8"))
  expect positions(encoded(text.replace("NAME", "UTF-32"), 4, is_big_endian)) fails Malformed { .. }
}

test "what isn't XML is refused" {
  document = each("", "<a>", "<a/><b/>", "<a>&x;</a>", "<?xml version='1.0' encoding='x'?><a/>")
  expect ElementTree.parse(document) fails Malformed { .. }
  expect ElementTree.parse(concat(["<a>", [0xff], "</a>"])) fails Malformed { .. }
}

test "a DOCTYPE is refused, so no entity is expanded" {
  expect ElementTree.parse(`<!DOCTYPE a [<!ENTITY x SYSTEM "secret">]><a>&x;</a>`) fails Malformed {
    message: "a DOCTYPE isn't allowed",
  }
}

test "a very deep document is read" {
  expect ElementTree.parse("<a>".repeat(20_000) + "</a>".repeat(20_000))[0].descendant_count
    == 19_999
}
