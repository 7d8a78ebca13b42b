fn mill_road() -> ItemKey { ItemKey.of_building("12 North Mill Road, Salem", "1") }

test "a building matches however its address is spelled" {
  address = each("12 N. Mill Rd., Salem", " 12  north MILL rd salem", "12 N Mill Road,Salem")
  expect ItemKey.of_building(address, each("1", "001", "#1")) == mill_road()
}

test "a building that's only similar doesn't match" {
  address = each("1 2 North Mill Road, Salem", "12 South Mill Road, Salem", "12 North Mill Road")
  expect ItemKey.of_building(address, "1") != mill_road()
  expect ItemKey.of_building("12 North Mill Road, Salem", "2") != mill_road()
  expect ItemKey.of_building("Lot 1", "2 3") != ItemKey.of_building("Lot 1 2", "3")
}

test "a word matches its own abbreviation, and no other" {
  words = "avenue boulevard court drive highway lane parkway place road street suite"
    + " north south east west"
  abbreviations = "ave blvd ct dr hwy ln pkwy pl rd st ste n s e w"
  for at, word in words.words().list() {
    for other, abbreviation in abbreviations.words().list() {
      expect (ItemKey.of_building(word, "1") == ItemKey.of_building(abbreviation, "1"))
        == (at == other)
    }
  }
}

expect ItemKey.of_building("Mill Road", "A") != ItemKey.of_building("Mill Road", "B")

test "a vehicle matches by its whole VIN" {
  van = ItemKey.of_vehicle("1FTBW3XM5HKA12345")
  expect ItemKey.of_vehicle("1ftbw3xm5-hka 12345") == van
  expect ItemKey.of_vehicle("1FTBW3XM5HKA12346") != van
}
