// Exact amounts and percentages.

pub type Cents = Decimal(2)
pub type Money = Cents where it >= 0

pub type Rate = Decimal(4)
pub type Percent = Rate where 0 <= it <= 100

// 1,500 and 1.500 mean different things in different countries, so neither is read.
pub fn read_money(text: Str) -> Money? {
  if not is_plain_number(text, 2) { return none }
  Money.of(try Cents.read(text))
}

pub fn read_percent(text: Str) -> Percent? {
  if not is_plain_number(text, 4) { return none }
  Percent.of(try Rate.read(text))
}

fn is_plain_number(text: Str, max_places: Int) -> Bool {
  (whole, fraction) = text.cut('.')
  is_digits(whole)
    and if fraction is some(places) {
      is_digits(places) and places.size <= max_places
    } else {
      true
    }
}

fn is_digits(text: Str) -> Bool {
  not text.is_empty() and text.bytes.all(byte => byte.is_digit())
}

pub fn money_text(amount: Money) -> Text { cents_text(amount.units) }

// This also takes a sum that's more than a Money can hold.
pub fn cents_text(cents: i128) -> Text {
  require cents >= 0

  "{cents / 100}.{Int(cents % 100).zero_pad(2)}".with_commas().trim_suffix(".00")
}

pub fn percent_text(percent: Percent) -> Text { percent.text().without_trailing_zeros() + "%" }
