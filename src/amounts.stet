// Volumes, prices and money, and how they're typed and shown.

// One region's demand in one month, in GB. The limit is an exabyte, far above any real demand, and
// keeps a year's totals from overflowing.
pub type Demand = Int where 0 <= it <= 1_000_000_000

pub type TenThousandths = Decimal(4)
pub type Hundredths = Decimal(2)

// The price of one GB.
pub type Price = TenThousandths where it >= 0

// A sum of money that's written in a deal.
pub type Payment = Hundredths where it >= 0

// A sum of money that's worked out. It's wide enough for any volume at any price.
pub type Cents = i128

pub table AmountError | message: Str {
  volume              | "A volume is a whole number of GB, such as 25000."
  demand              | "A month's demand is a whole number of GB, from 0 to 1000000000."
  split_demand        | "A figure can't have a space or a line break inside its cell."
  price               | "A price is a number with up to four decimals, such as 1.25."
  steps               | "Write each step as GB=price, in rising order, such as 1000=2.50 5000=1.75."
  payment             | "A payment is a number with up to two decimals, such as 50000."
}

pub fn parse_volume(typed: Str) -> Size {
  Size.of(typed.to_int() else fail AmountError.volume) else fail AmountError.volume
}

pub fn parse_demand(typed: Str) -> Demand {
  Demand.of(typed.to_int() else fail AmountError.demand) else fail AmountError.demand
}

pub fn parse_price(typed: Str) -> Price {
  Price.of(TenThousandths.read(typed) else fail AmountError.price) else fail AmountError.price
}

const digits = ascii_set("0123456789")

pub fn parse_payment(typed: Str) -> Payment {
  // `read` allows zeros after the cents, but much of Europe writes 345,000 as 345.000.
  if typed.cut('.') is (_, some(decimals)) and decimals.skip(0, digits) > 2 {
    fail AmountError.payment
  }

  Payment.of(Hundredths.read(typed) else fail AmountError.payment) else fail AmountError.payment
}

// Shows two decimals, or as many more as the price has.
pub fn price_text(price: Price) -> Text { price.text().trim_suffix("0").trim_suffix("0") }

// Whether the text is this sum, which isn't negative, with two decimals.
pub spec fn shows_cents(text: [u8], cents: Int) -> Bool {
  cents >= 0
    and text
      == signed_decimal(cents / 100)
        + (if cents % 100 < 10 { ".0" } else { "." })
        + signed_decimal(cents % 100)
}

pub fn plain_money(cents: Cents) -> Text {
  claim if cents >= 0 { shows_cents(result, cents) }

  sign = if cents < 0 { "-" } else { "" }
  "{sign}{cents.abs() / 100}.{Int(cents.abs() % 100).zero_pad(2)}"
}

pub fn money(cents: Cents) -> Text { plain_money(cents).with_commas() }

// Shows a rise or a fall in a bill, with its sign.
pub fn money_change(cents: Cents) -> Text {
  if cents > 0 { "+{money(cents)}" } else { money(cents) }
}

expect money(123_456_705) == "1,234,567.05"
expect [money_change(-5), money_change(0), money_change(100)] == ["-0.05", "0.00", "+1.00"]

expect [price_text(10), price_text(1.5), price_text(0.125), price_text(0.0001)]
  == ["10.00", "1.50", "0.125", "0.0001"]

expect parse_price("1.25") == 1.25 and parse_payment("7") == 7 and parse_demand("0") == 0
expect parse_demand("1000000001") fails AmountError.demand
expect parse_payment("0.001") fails AmountError.payment
expect parse_payment("3.450e5") fails AmountError.payment
expect parse_payment("3.45e5") == 345_000
expect parse_price("0.00001") fails AmountError.price

test "a number that could be misread is refused" {
  typed = each("", "-1", "2,50", "1 000", "99999999999999999999", "x")
  expect parse_volume(typed) fails AmountError.volume
  expect parse_demand(typed) fails AmountError.demand
  expect parse_price(typed) fails AmountError.price
  expect parse_payment(typed) fails AmountError.payment
}
