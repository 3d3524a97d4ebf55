import ./deal { Deal, Terms }
import ./name { Name }
import ./samples { closed_for, two_countries }

const second_first = Swap { rising: 1, falling: 0 }

test "the best month just fills a minimum payment" {
  // Until July, moving Madrid to Group sends it more than its minimum has already paid for.
  advice = advise(two_countries(), 1, second_first)
  expect advice.choices[5..8] == [
    Choice { start: 5, bill: 3470_00, missed_promises: 0 },
    Choice { start: 6, bill: 3420_00, missed_promises: 0 },
    Choice { start: 7, bill: 3470_00, missed_promises: 1 },
  ]
  expect advice.best == 6 and advice.safest == 6
}

test "closed months aren't offered" {
  advice = advise(closed_for(9), 1, second_first)
  expect advice.choices.map(choice => choice.start) == [9, 10, 11] and advice.best == 0
  expect advise(closed_for(12), 1, second_first) fails Refusal.all_closed
}

test "a dearer month that keeps a promise is pointed out" {
  var plan = two_countries()
  plan.set_demand(1, 0, 0, [70; 12])
  advice = advise(plan, 1, second_first)
  expect advice.choices[advice.best] == Choice { start: 8, bill: 3680_00, missed_promises: 1 }
  expect advice.choices[advice.safest] == Choice { start: 7, bill: 3710_00, missed_promises: 0 }
}

test "of equal bills, the one that keeps a promise is best, even if it's later" {
  var plan = two_countries()
  plan.replace_deal(0, Deal { name: Name("Group"), terms: Terms { price: 1 } })
  plan.replace_deal(1, Deal { name: Name("Spot"), terms: Terms { price: 1, promise: 320 } })
  advice = advise(plan, 1, second_first)
  expect advice.choices.all(choice => choice.bill == 1920_00)
  expect advice.best == 4 and advice.safest == 4
}

test "the earliest of equal months is best" {
  var plan = closed_for(3)
  plan.set_coverage(1, 0, 3, 1, false)
  expect advise(plan, 1, second_first).best == 0
}
