import ./deal { Terms }
import ./samples { closed_for, two_countries }

test "names are unique within their own kind and country" {
  var plan = two_countries()
  expect plan.add_country(Name("FRANCE")) fails NameError.taken
  expect plan.add_region(0, Name("paris")) fails NameError.taken
  expect plan.add_network(0, Network { name: Name("alpha"), deal: 1 }) fails NameError.taken
  expect plan.add_deal(Deal { name: Name("spot"), terms: Terms { price: 1 } }) fails NameError.taken
  expect plan == two_countries()

  plan.add_network(1, Network { name: Name("Alpha"), deal: 0 })
  plan.add_region(1, Name("Paris"))
}

test "a closed month's demand and coverage can't be set" {
  var plan = closed_for(2)
  expect plan.set_demand(0, 0, 1, [7, 7]) fails Refusal.month_closed
  expect plan.set_coverage(0, 0, 1, 0, false) fails Refusal.month_closed
  expect plan == closed_for(2)

  plan.set_demand(0, 0, 2, [7, 8])
  plan.set_coverage(0, 0, 2, 0, false)
  paris = plan.countries[0].regions[0]
  expect paris.demand[..5] == [100, 100, 7, 8, 100]
  expect paris.covered_by[1] == [0, 1]
    and paris.covered_by[2] == [1]
    and paris.covered_by[11] == [1]
}

test "demand can't run past December" {
  var plan = two_countries()
  expect plan.set_demand(0, 0, 11, [1, 2]) fails Refusal.past_december
  plan.set_demand(0, 0, 11, [1])
}

test "a new network joins a closed month's list only if that month is reopened" {
  var plan = closed_for(2)
  plan.add_network(0, Network { name: Name("Omega"), deal: 1 })
  expect plan.countries[0].lists[..3] == [[0, 1], [0, 1], [0, 1, 2]]
  plan.reopen_month()
  expect plan.closed == 1 and plan.countries[0].lists[..3] == [[0, 1], [0, 1, 2], [0, 1, 2]]
}

test "there are twelve months to close and reopen" {
  var open = closed_for(0), closed = closed_for(12)
  expect open.reopen_month() fails Refusal.none_closed
  expect closed.close_month() fails Refusal.all_closed
}

test "a reorder applies from the chosen month, which has to be open" {
  var plan = closed_for(2)
  expect plan.reorder(0, Swap { rising: 1, falling: 0 }, 1) fails Refusal.month_closed
  plan.reorder(0, Swap { rising: 1, falling: 0 }, 3)
  expect plan.countries[0].lists.map(list => list[0]) == [0, 0, 0, 1, 1, 1, 1, 1, 1, 1, 1, 1]
  expect plan.countries[1] == two_countries().countries[1]
}

test "a reorder keeps the changes that are planned for later" {
  var plan = two_countries()
  plan.add_network(0, Network { name: Name("Omega"), deal: 1 })
  plan.reorder(0, Swap { rising: 1, falling: 0 }, 6)
  plan.reorder(0, Swap { rising: 2, falling: 0 }, 9)
  plan.reorder(0, Swap { rising: 1, falling: 0 }, 3)
  expect [2, 3, 6, 9].map(month => plan.countries[0].lists[month])
    == [[0, 1, 2], [1, 0, 2], [1, 0, 2], [1, 2, 0]]
}
