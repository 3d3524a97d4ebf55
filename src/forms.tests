test "a deal that's opened and accepted is unchanged" (terms: Terms) {
  deal = Deal { name: Name("Group"), terms }
  expect DealDraft(deal).parse() == deal
}

test "steps have to be pairs, in rising order" {
  expect parse_steps(each("10", "10=2 10=1", "20=2 10=1")) fails AmountError.steps
}

expect parse_steps(" 10=2  20=0.5 ")
  == [Step { above: 10, price: 2 }, Step { above: 20, price: 0.5 }]

// Zeros are drawn often, since a number's value doesn't show those at its end.
type Digit = zero | drawn(Int)
type Decimals = List<Digit> where it.size <= 6

test "a minimum is the sum that was typed, or is refused for having more than two decimals" (
  whole: u32,
  decimals: Decimals,
) {
  digits = decimals.map(digit => if digit is :drawn(n) { "{n.floor_mod(10)}" } else { "0" })
  draft = DealDraft { name: "Group", price: "1", minimum: "{whole}.{digits.join("")}" }
  if digits.size > 2 {
    expect draft.parse() fails AmountError.payment
  } else {
    expect draft.parse().terms.minimum.text() == "{whole}.{digits.join("").pad_end(2, '0')}"
  }
}
