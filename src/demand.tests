fn parse_figures(text: Str, start: Month) -> List<Demand> {
  var draft = DemandDraft()
  _ = draft.insert(text)
  draft.parse(start)
}

test "a star repeats the last figure until December" {
  expect parse_figures("5 6 ", 8) == [5, 6]
  expect parse_figures(each("5 6*", "5 6 * ", "5\t6\t↵*"), 8) == [5, 6, 6, 6]
  expect parse_figures("5 6*", 11) fails Refusal.past_december
  expect parse_figures(each("", "*", "5* 6", "5**", "-1", "1,000"), 0) fails AmountError.demand
}

test "a space before the first figure is an empty cell, unless there are tabs" {
  expect parse_figures(" 5 6 ", 8) fails EmptyCell { month: 8 }
  expect parse_figures(" 5 \t 6 ", 8) == [5, 6]
  expect parse_figures("5\t \t6", 8) fails EmptyCell { month: 9 }
  expect parse_figures("5 200\t", 8) fails AmountError.split_demand
}
