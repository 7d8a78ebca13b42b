fn mill_road() -> ItemKey { ItemKey.of_building("12 North Mill Road, Salem", "1") }

test "a building matches however its address is spelled" {
  address = each("12 N. Mill Rd., Salem", " 12  north MILL rd salem", "12 N Mill Road,Salem")
  expect ItemKey.of_building(address, each("1", "001", "#1")) == mill_road()
}

test "punctuation in an address doesn't count, except between digits" {
  (one, other, is_same) = each(
    ("100 N.W. 5th St", "100 NW 5th St", true),
    ("100 North West 5th Street", "100 NW 5th St", true),
    ("12-A Mill Rd", "12A Mill Road", true),
    ("20-22 Dock St", "20\u{2013}22 Dock St", true),
    ("3 O'Neil St", "3 O\u{2019}Neil St", true),
    ("3 West's Lane", "3 Wests Ln", true),
    ("12-14 High St", "1214 High St", false),
    ("12/A High St", "12A High St", false),
  )
  expect (ItemKey.of_building(one, "1") == ItemKey.of_building(other, "1")) == is_same
}

test "a number with nothing in it but punctuation is 1" {
  expect ItemKey.of_building("12 North Mill Road, Salem", each("", "-", "#")) == mill_road()
}

test "a building that's only similar doesn't match" {
  address = each("1 2 North Mill Road, Salem", "12 South Mill Road, Salem", "12 North Mill Road")
  expect ItemKey.of_building(address, "1") != mill_road()
  expect ItemKey.of_building("12 North Mill Road, Salem", "2") != mill_road()
  expect ItemKey.of_building("Lot 1", "2 3") != ItemKey.of_building("Lot 1 2", "3")
}

test "a word matches its own abbreviation, and no other" {
  words = "avenue boulevard court drive highway lane parkway place road street suite"
    + " north south east west"
  abbreviations = "ave blvd ct dr hwy ln pkwy pl rd st ste n s e w"
  for at, word in words.words().list() {
    for other, abbreviation in abbreviations.words().list() {
      expect (ItemKey.of_building(word, "1") == ItemKey.of_building(abbreviation, "1"))
        == (at == other)
    }
  }
}

expect ItemKey.of_building("Mill Road", "A") != ItemKey.of_building("Mill Road", "B")

test "a vehicle matches by its whole VIN" {
  van = ItemKey.of_vehicle("1FTBW3XM5HKA12345")
  expect ItemKey.of_vehicle("1ftbw3xm5-hka 12345") == van
  expect ItemKey.of_vehicle("1FTBW3XM5HKA12346") != van
}

// A word of an address: as it may be written, and as it counts.
table Word | written: Str | counted: Str {
  one      | "1"          | "1"
  twelve   | "12"         | "12"
  fifth    | "5th"        | "5th"
  letter   | "A"          | "a"
  initial  | "N"          | "n"
  name     | "Mill"       | "mill"
  short    | "Rd"         | "rd"
  road     | "Road"       | "rd"
  west     | "WEST"       | "w"
}

const breaks = " \u{a0}.,#-\u{ad}\u{2010}\u{2011}\u{2012}\u{2013}\u{2014}\u{2015}\u{2212}\u{ff0d}"
const apostrophes = "'`\u{b4}\u{2bc}\u{2018}\u{2019}"

// A word, and the marks that are written ahead of it.
data Spelling { marks: [u8?; 2], word: Word }

test "an address counts as just its abbreviated words, with its numbers kept apart" (
  spellings: List<Spelling>,
) {
  choices = (breaks + apostrophes).char_list()
  var address = "", expected = "", is_after_long_word = false
  for spelling in spellings {
    word = spelling.word
    marks = spelling.marks.filter_map(mark => choices[Int(try mark) % choices.size])
    for mark in marks { address.push_char(mark) }

    // A word that's abbreviated has to stand apart to be one.
    is_long = word.written.size > word.counted.size
    if (is_long or is_after_long_word) and not marks.any(mark => breaks.char_list().has(mark)) {
      address.push(' ')
    }

    is_after_digit = expected.bytes.last() is some('0'..='9')
    if is_after_digit and word.counted[0].is_digit() and not marks.is_empty() { expected.push(' ') }
    address.add(word.written)
    expected.add(word.counted)
    is_after_long_word = is_long
  }

  expect ItemKey.of_building(address, "1").identity == "{expected}#1"
}
