test "a deal that's opened and accepted is unchanged" (terms: Terms) {
  deal = Deal { name: Name("Group"), terms }
  expect DealDraft(deal).parse() == deal
}

test "steps have to be pairs, in rising order" {
  expect parse_steps(each("10", "10=2 10=1", "20=2 10=1")) fails AmountError.steps
}

expect parse_steps(" 10=2  20=0.5 ")
  == [Step { above: 10, price: 2 }, Step { above: 20, price: 0.5 }]

test "a star repeats the last figure until December" {
  expect parse_figures("5 6 ", 8) == [5, 6]
  expect parse_figures(each("5 6*", "5 6 * ", "5\t6\t↵*"), 8) == [5, 6, 6, 6]
  expect parse_figures("5 6*", 11) fails Refusal.past_december
  expect parse_figures(each("", "*", "5* 6", "5**", "-1", "1,000"), 0) fails AmountError.demand
}

test "a space before the first figure is an empty cell, unless there are tabs" {
  expect parse_figures(" 5 6 ", 8) fails EmptyCell { month: 8 }
  expect parse_figures(" 5 \t 6 ", 8) == [5, 6]
  expect parse_figures("5\t \t6", 8) fails EmptyCell { month: 9 }
  expect parse_figures("5 200\t", 8) fails AmountError.split_demand
}

// Zeros are drawn often, since a number's value doesn't show those at its end.
type Digit = zero | drawn(Int)
type Decimals = List<Digit> where it.size <= 6

test "a minimum is the sum that was typed, or is refused for having more than two decimals" (
  whole: u32,
  decimals: Decimals,
) {
  digits = decimals.map(digit => if digit is :drawn(n) { "{n.floor_mod(10)}" } else { "0" })
  draft = DealDraft { name: "Group", price: "1", minimum: "{whole}.{digits.join("")}" }
  if digits.size > 2 {
    expect draft.parse() fails AmountError.payment
  } else {
    expect draft.parse().terms.minimum.text() == "{whole}.{digits.join("").pad_end(2, '0')}"
  }
}
