test "amounts are read and shown exactly" {
  expect money_text(try read_money("1250000")) == "1,250,000"
  expect money_text(try read_money("1000.5")) == "1,000.50"
  expect percent_text(try read_percent("2.50")) == "2.5%"
  expect percent_text(try read_percent("100")) == "100%"
}

test "an amount that could be misread is refused" {
  expect read_money(each("", "1,500", "1.500", "-1", "+1", "1e3", ".5", "$5", "9".repeat(30)))
    is none
  expect read_percent(each("100.01", "-2", "2%", "0.00001")) is none
}

test "an amount is worded as the library words it, with commas and no zero cents" (amount: Money) {
  expect money_text(amount) == amount.text().with_commas().trim_suffix(".00")
}

test "a sum may be more than any amount" {
  expect cents_text(i128(Int.max_value()) * 1000) == "92,233,720,368,547,758,070"
  expect cents_text(i128(Int.max_value()) + 1) == "92,233,720,368,547,758.08"
}
