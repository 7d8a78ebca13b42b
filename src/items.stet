// What a policy insures, and how one item is recognized in two insurers' exports.
import unicode

// `policy` is the policy as a whole, which has the coverages that belong to no building or vehicle.
pub type Kind = building | vehicle | policy

// Items in two exports are the same item if their keys are equal. Nothing looser is tried, since a
// wrong match would hide an item that a quote has left out.
pub data ItemKey { kind: Kind, identity: Text }

pub fn ItemKey.of_policy() -> ItemKey { ItemKey { kind: :policy, identity: "" } }

// `number` tells apart the buildings at one address.
pub fn ItemKey.of_building(address: Str, number: Str) -> ItemKey {
  words = plain_words(number).map(word => without_leading_zeros(word))
  ItemKey { kind: :building, identity: "{plain_address(address)}#{or_first(words.join(" "))}" }
}

pub fn building_label(address: Str, number: Str) -> Text {
  "Building {or_first(number)} at {address}"
}

// A building with a blank number is the first at its address.
fn or_first(number: Str) -> Str {
  if number.is_empty() { "1" } else { number }
}

pub fn ItemKey.of_vehicle(vin: Str) -> ItemKey {
  ItemKey { kind: :vehicle, identity: plain_words(vin).join("") }
}

fn plain_words(text: Str) -> List<Text> {
  folded = unicode.name_key(text).replace(".", " ").replace(",", " ").replace("-", " ")
  unicode.words(folded.replace("#", " ")).map(word => copy word)
}

// Spaces and punctuation don't count, except that they keep two digits apart. An apostrophe doesn't
// end a word, so "West's" isn't abbreviated, and matches "Wests".
fn plain_address(address: Str) -> Text {
  var plain = ""
  for hyphenated in plain_words(address) {
    for word in unicode.split_where(hyphenated, is_dash) {
      short = abbreviated(unicode.trim_where(word, is_apostrophe))
      for piece in unicode.split_where(short, is_apostrophe) {
        if joins_digits(plain, piece) { plain.push(' ') }
        plain.add(piece)
      }
    }
  }

  plain
}

fn joins_digits(before: Str, after: Str) -> Bool {
  not unicode.split_prefix_where(after, unicode.is_digit).0.is_empty()
    and not unicode.split_suffix_where(before, unicode.is_digit).1.is_empty()
}

// The category leaves out the soft hyphen, the hyphen bullet, the swung dash and the minus signs.
fn is_dash(c: Char) -> Bool {
  unicode.category(c) is :dash_punctuation
    or c is '\u{ad}' | '\u{2043}' | '\u{2053}' | '\u{2d7}' | '\u{207b}' | '\u{208b}' | '\u{2212}'
}

// These include the accents, quotes and the prime that get typed for one.
fn is_apostrophe(c: Char) -> Bool {
  c is '\'' | '`' | '\u{b4}' | '\u{2bb}' | '\u{2bc}' | '\u{2018}' | '\u{2019}' | '\u{2032}'
    | '\u{ff07}'
}

fn without_leading_zeros(word: Str) -> Text {
  if word.parse_digits(10) is some(number) { "{number}" } else { word }
}

fn abbreviated(word: Str) -> Text {
  match word {
    "avenue" => "ave"
    "boulevard" => "blvd"
    "court" => "ct"
    "drive" => "dr"
    "highway" => "hwy"
    "lane" => "ln"
    "parkway" => "pkwy"
    "place" => "pl"
    "road" => "rd"
    "street" => "st"
    "suite" => "ste"
    "north" => "n"
    "south" => "s"
    "east" => "e"
    "west" => "w"
    else => word
  }
}
