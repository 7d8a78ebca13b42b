fn mill_road() -> ItemKey { ItemKey.of_building("12 North Mill Road, Salem", "1") }

test "a building matches however its address is spelled" {
  address = each("12 N. Mill Rd., Salem", " 12  north MILL rd salem", "12 N Mill Road,Salem")
  expect ItemKey.of_building(address, each("1", "001", "#1")) == mill_road()
}

test "a building that's only similar doesn't match" {
  address = each("1 2 North Mill Road, Salem", "12 South Mill Road, Salem", "12 North Mill Road")
  expect ItemKey.of_building(address, "1") != mill_road()
  expect ItemKey.of_building("12 North Mill Road, Salem", "2") != mill_road()
  expect ItemKey.of_building("Lot 1", "2 3") != ItemKey.of_building("Lot 1 2", "3")
}

test "a vehicle matches by its whole VIN" {
  van = ItemKey.of_vehicle("1FTBW3XM5HKA12345")
  expect ItemKey.of_vehicle("1ftbw3xm5-hka 12345") == van
  expect ItemKey.of_vehicle("1FTBW3XM5HKA12346") != van
}
