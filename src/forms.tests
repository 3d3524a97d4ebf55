test "a deal that's opened and accepted is unchanged" (terms: Terms) {
  deal = Deal { name: Name("Group"), terms }
  expect DealDraft(deal).parse() == deal
}

test "steps have to be pairs, in rising order" {
  expect parse_steps(each("10", "10=2 10=1", "20=2 10=1")) fails AmountError.steps
}

expect parse_steps(" 10=2  20=0.5 ")
  == [Step { above: 10, price: 2 }, Step { above: 20, price: 0.5 }]
