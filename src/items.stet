// What a policy insures, and how one item is recognized in two insurers' exports.
import unicode

// `policy` is the policy as a whole, which has the coverages that belong to no building or vehicle.
pub type Kind = building | vehicle | policy

// Items in two exports are the same item if their keys are equal. Nothing looser is tried, since a
// wrong match would hide an item that a quote has left out.
pub data ItemKey { kind: Kind, identity: Text }

pub fn ItemKey.of_policy() -> ItemKey { ItemKey { kind: :policy, identity: "" } }

// `number` tells apart the buildings at one address.
pub fn ItemKey.of_building(address: Str, number: Str) -> ItemKey {
  street = plain_words(address).map(word => abbreviated(word)).join(" ")
  building = plain_words(number).map(word => without_leading_zeros(word)).join(" ")
  ItemKey { kind: :building, identity: "{street}#{building}" }
}

pub fn ItemKey.of_vehicle(vin: Str) -> ItemKey {
  ItemKey { kind: :vehicle, identity: plain_words(vin).join("") }
}

fn plain_words(text: Str) -> List<Text> {
  folded = unicode.name_key(text).replace(".", " ").replace(",", " ").replace("-", " ")
  unicode.words(folded.replace("#", " ")).map(word => copy word)
}

fn without_leading_zeros(word: Str) -> Text {
  if word.parse_digits(10) is some(number) { "{number}" } else { word }
}

fn abbreviated(word: Str) -> Text {
  match word {
    "avenue" => "ave"
    "boulevard" => "blvd"
    "court" => "ct"
    "drive" => "dr"
    "highway" => "hwy"
    "lane" => "ln"
    "parkway" => "pkwy"
    "place" => "pl"
    "road" => "rd"
    "street" => "st"
    "suite" => "ste"
    "north" => "n"
    "south" => "s"
    "east" => "e"
    "west" => "w"
    else => word
  }
}
