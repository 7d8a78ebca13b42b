// The broker's table, which gives each insurer's coverage codes the broker's own names.
import csv
import unicode
import ./elements { single_spaced }
import ./items { Kind }

// A code may have several meanings, as a blanket on buildings and their contents does.
pub data Meaning { coverage: Text, kind: Kind }

pub type CodeTable { meanings: Map<(Text, Text), List<Meaning>> }

pub data InvalidRow { line: Int, message: Text }

pub fn CodeTable.read(text: Str) -> CodeTable {
  var meanings = Map<(Text, Text), List<Meaning>>(), spellings = Map<Text, Text>()
  var reader = csv.named_reader(text, ',')
  reader.rename_columns(name => name.trim().lower_ascii())
  while reader.next() {
    key = code_key(cell(reader, "insurer"), cell(reader, "code"))
    kind = Kind.from_name(cell(reader, "applies_to").lower_ascii()) else fail InvalidRow {
      line: reader.line,
      message: "applies_to must be building, vehicle or policy",
    }

    // "Flood" and "flood" are one coverage, which is spelled as it first was.
    name = cell(reader, "coverage")
    coverage = spellings.get_or_insert(unicode.name_key(name), name)
    meanings.get_or_insert(key, []).push_unique(Meaning { coverage, kind })
  }

  CodeTable { meanings }
}

// The result is empty if the table has no row for the code.
pub fn CodeTable.meanings_of(self, insurer: Str, code: Str) -> List<Meaning> {
  @meanings.get(code_key(insurer, code)) else []
}

fn code_key(insurer: Str, code: Str) -> (Text, Text) {
  (unicode.name_key(insurer), unicode.name_key(code))
}

fn cell(reader: csv.Reader, column: Str) -> Text {
  text = reader.get(column)
    else fail InvalidRow { line: 1, message: "there's no column named {column}" }
  value = single_spaced(text)
  if value.is_empty() {
    fail InvalidRow { line: reader.line, message: "the {column} is blank" }
  }

  value
}
