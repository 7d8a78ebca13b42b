"""The Python side of elements.stet."""
import codecs
import re
from xml.etree import ElementTree

from stet import Element, Malformed, Position

DECLARED_ENCODING = re.compile(rb"""<\?xml[^>]*?\sencoding\s*=\s*["']([\w.-]+)["']""")

# A piece holds at most one tag, at its start.
PIECE = re.compile(r"<!--.*?(?:-->|\Z)|<!\[CDATA\[.*?(?:]]>|\Z)|<\?.*?(?:\?>|\Z)|<[^<]*|[^<]+", re.DOTALL)

SCHEMA_HINTS = {
    "{http://www.w3.org/2001/XMLSchema-instance}schemaLocation",
    "{http://www.w3.org/2001/XMLSchema-instance}noNamespaceSchemaLocation",
}


class Builder(ElementTree.TreeBuilder):
    """Builds the tree, and records the line and column of the piece that each element began in."""

    def __init__(self):
        super().__init__()
        self.line, self.column = 1, 1
        self.positions = {}
        self.line_of_last_tag = 0

    def start(self, tag, attributes):
        element = super().start(tag, attributes)
        self.positions[element] = Position(self.line, self.column if self.line == self.line_of_last_tag else None)
        self.line_of_last_tag = self.line
        return element

    def doctype(self, name, public_id, system_id):
        # Its entities and default attributes would be figures that aren't where the sheet says.
        raise Malformed("a DOCTYPE isn't allowed")

    def move_past(self, piece):
        _, line_break, last_line = piece.rpartition("\n")
        self.line += piece.count("\n")
        self.column = (1 if line_break else self.column) + len(last_line)


def encoding_of(document):
    if document.startswith((codecs.BOM_UTF16_LE, codecs.BOM_UTF16_BE)):
        return "utf-16"
    # XML starts with an ASCII character, which has a zero byte on one side of it in UTF-16.
    if 0 in document[:2]:
        return "utf-16-be" if document[0] == 0 else "utf-16-le"
    declared = DECLARED_ENCODING.match(document)
    return declared[1].decode() if declared else "utf-8-sig"


def build_tree(document):
    """ElementTree keeps no positions, so it's fed one tag at a time."""
    text = document.decode(encoding_of(document)).replace("\r\n", "\n").replace("\r", "\n")
    # Given zero bytes, expat would decode the text a second time, and no position would be right.
    if "\0" in text:
        raise Malformed("it has a null character, or is in UTF-32")
    builder = Builder()
    parser = ElementTree.XMLParser(target=builder)
    for piece in PIECE.findall(text):
        parser.feed(piece)
        # Newer versions of expat may put off a piece, unless they're flushed.
        if hasattr(parser, "flush"):
            parser.flush()
        builder.move_past(piece)
    return parser.close(), builder.positions


def parse(document: bytes) -> list[Element]:
    try:
        root, positions = build_tree(document)
    except (ElementTree.ParseError, UnicodeError, LookupError) as error:
        raise Malformed(str(error)) from error

    elements = list(root.iter())
    descendant_counts = {}
    for element in reversed(elements):
        descendant_counts[element] = sum(1 + descendant_counts[child] for child in element)

    return [
        Element(
            element.tag.rpartition("}")[2],
            {name: value for name, value in element.items() if name not in SCHEMA_HINTS},
            element.text or "",
            element.tail or "",
            positions[element],
            descendant_counts[element],
        )
        for element in elements
    ]
