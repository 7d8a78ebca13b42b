fn mill_road() -> ItemKey { ItemKey.of_building("12 North Mill Road, Salem", "1") }

test "a building matches however its address is spelled" {
  address = each("12 N. Mill Rd., Salem", " 12  north MILL rd salem", "12 N Mill Road,Salem")
  expect ItemKey.of_building(address, each("1", "001", "#1")) == mill_road()
}

test "punctuation in an address doesn't count, except between digits" {
  (one, other, is_same) = each(
    ("100 N.W. 5th St", "100 NW 5th St", true),
    ("100 North West 5th Street", "100 NW 5th St", true),
    ("12-A Mill Rd", "12A Mill Road", true),
    ("20-22 Dock St", "20\u{2013}22 Dock St", true),
    ("3 O'Neil St", "3 O\u{2019}Neil St", true),
    ("3 West's Lane", "3 Wests Ln", true),
    ("12-14 High St", "1214 High St", false),
    ("12/A High St", "12A High St", false),
  )
  expect (ItemKey.of_building(one, "1") == ItemKey.of_building(other, "1")) == is_same
}

test "a number with nothing in it but punctuation is 1" {
  expect ItemKey.of_building("12 North Mill Road, Salem", each("", "-", "#")) == mill_road()
}

test "a building that's only similar doesn't match" {
  address = each("1 2 North Mill Road, Salem", "12 South Mill Road, Salem", "12 North Mill Road")
  expect ItemKey.of_building(address, "1") != mill_road()
  expect ItemKey.of_building("12 North Mill Road, Salem", "2") != mill_road()
  expect ItemKey.of_building("Lot 1", "2 3") != ItemKey.of_building("Lot 1 2", "3")
}

test "a word matches its own abbreviation, and no other" {
  words = "avenue boulevard court drive highway lane parkway place road street suite"
    + " north south east west"
  abbreviations = "ave blvd ct dr hwy ln pkwy pl rd st ste n s e w"
  for at, word in words.words().list() {
    for other, abbreviation in abbreviations.words().list() {
      expect (ItemKey.of_building(word, "1") == ItemKey.of_building(abbreviation, "1"))
        == (at == other)
    }
  }
}

expect ItemKey.of_building("Mill Road", "A") != ItemKey.of_building("Mill Road", "B")

test "a vehicle matches by its whole VIN" {
  van = ItemKey.of_vehicle("1FTBW3XM5HKA12345")
  expect ItemKey.of_vehicle("1ftbw3xm5-hka 12345") == van
  expect ItemKey.of_vehicle("1FTBW3XM5HKA12346") != van
}
