import ./deal { Terms }
import ./samples { closed_for, two_countries }

test "names are unique within their own kind and country" {
  var plan = two_countries()
  expect plan.add_country(Name("FRANCE")) fails NameError.taken
  expect plan.add_region(0, Name("paris")) fails NameError.taken
  expect plan.add_network(0, Network { name: Name("alpha"), deal: 1 }) fails NameError.taken
  expect plan.add_deal(Deal { name: Name("spot"), terms: Terms { price: 1 } }) fails NameError.taken
  expect plan == two_countries()

  plan.add_network(1, Network { name: Name("Alpha"), deal: 0 })
  plan.add_region(1, Name("Paris"))
}

test "a closed month's demand and coverage can't be set" {
  var plan = closed_for(2)
  expect plan.set_demand(0, 0, 1, [7, 7]) fails Refusal.month_closed
  expect plan.set_coverage(0, 0, 1, 0, false) fails Refusal.month_closed
  expect plan == closed_for(2)

  plan.set_demand(0, 0, 2, [7, 8])
  plan.set_coverage(0, 0, 2, 0, false)
  paris = plan.countries[0].regions[0]
  expect paris.demand[..5] == [100, 100, 7, 8, 100]
  expect paris.covered_by[1] == [0, 1]
    and paris.covered_by[2] == [1]
    and paris.covered_by[11] == [1]
}

test "demand can't run past December" {
  var plan = two_countries()
  expect plan.set_demand(0, 0, 11, [1, 2]) fails Refusal.past_december
  plan.set_demand(0, 0, 11, [1])
}

test "a new network joins a closed month's list only if that month is reopened" {
  var plan = closed_for(2)
  plan.add_network(0, Network { name: Name("Omega"), deal: 1 })
  expect plan.countries[0].lists[..3] == [[0, 1], [0, 1], [0, 1, 2]]
  plan.reopen_month()
  expect plan.closed == 1 and plan.countries[0].lists[..3] == [[0, 1], [0, 1, 2], [0, 1, 2]]
}

test "there are twelve months to close and reopen" {
  var open = closed_for(0), closed = closed_for(12)
  expect open.reopen_month() fails Refusal.none_closed
  expect closed.close_month() fails Refusal.all_closed
}

test "a reorder applies from the chosen month, which has to be open" {
  var plan = closed_for(2)
  expect plan.reorder(0, Swap { rising: 1, falling: 0 }, 1) fails Refusal.month_closed
  plan.reorder(0, Swap { rising: 1, falling: 0 }, 3)
  expect plan.countries[0].lists.map(list => list[0]) == [0, 0, 0, 1, 1, 1, 1, 1, 1, 1, 1, 1]
  expect plan.countries[1] == two_countries().countries[1]
}

test "a reorder leaves a later month alone if the rising network is already ahead there" {
  var plan = two_countries()
  plan.add_network(0, Network { name: Name("Omega"), deal: 1 })
  plan.reorder(0, Swap { rising: 1, falling: 0 }, 6)
  plan.reorder(0, Swap { rising: 2, falling: 0 }, 9)
  plan.reorder(0, Swap { rising: 1, falling: 0 }, 3)
  expect [2, 3, 6, 9].map(month => plan.countries[0].lists[month])
    == [[0, 1, 2], [1, 0, 2], [1, 0, 2], [1, 2, 0]]
}

test "a network between the two keeps its rank, even if that reverses a planned swap" {
  (a, b, c) = (0, 1, 2)
  var plan = two_countries()
  plan.add_network(0, Network { name: Name("Omega"), deal: 1 })
  plan.reorder(0, Swap { rising: c, falling: b }, 6)
  expect plan.countries[0].lists[6] == [a, c, b]

  plan.reorder(0, Swap { rising: b, falling: a }, 2)
  expect [1, 2, 5, 6, 11].map(month => plan.countries[0].lists[month])
    == [[a, b, c], [b, a, c], [b, a, c], [b, c, a], [b, c, a]]
}

test "putting a swap off leaves a spell that had ended, and closed months, alone" {
  (swap, back) = (Swap { rising: 1, falling: 0 }, Swap { rising: 0, falling: 1 })
  var plan = two_countries()
  plan.reorder(0, swap, 1)
  plan.reorder(0, back, 3)
  plan.reorder(0, swap, 5)
  plan.schedule(0, swap, 9)
  expect plan.countries[0].lists.map(list => list[0]) == [0, 1, 1, 0, 0, 0, 0, 0, 0, 1, 1, 1]

  for _ in 0..10 { plan.close_month() }
  expect plan.schedule(0, swap, 9) fails Refusal.month_closed
  plan.schedule(0, swap, 11)
  expect plan.countries[0].lists.map(list => list[0]) == [0, 1, 1, 0, 0, 0, 0, 0, 0, 1, 0, 1]
}

test "a name can be respelled, but not changed to another's" {
  var plan = two_countries()
  spot = Deal { name: Name("SPOT"), terms: Terms { price: 1 } }
  beta = Network { name: Name("BETA"), deal: 0 }
  expect plan.rename_country(0, Name("SPAIN")) fails NameError.taken
  expect plan.rename_region(0, 0, Name("ALPS")) fails NameError.taken
  expect plan.replace_network(0, 0, beta) fails NameError.taken
  expect plan.replace_deal(0, spot) fails NameError.taken
  expect plan == two_countries()

  plan.rename_country(1, Name("SPAIN"))
  plan.rename_region(0, 1, Name("ALPS"))
  plan.replace_network(0, 1, beta)
  plan.replace_deal(1, spot)
  expect plan.countries[1].name.text == "SPAIN" and plan.countries[0].regions[1].name.text == "ALPS"
  expect plan.countries[0].networks[1] == beta and plan.deals[1] == spot
}

test "what a closed month holds can't be removed" {
  var plan = closed_for(1)
  expect plan.remove_country(0) fails Refusal.in_closed_month
  expect plan.remove_network(0, 1) fails Refusal.in_closed_month
  expect plan.remove_region(1, 1) fails Refusal.in_closed_month

  plan.add_country(Name("Italy"))
  plan.add_network(0, Network { name: Name("Omega"), deal: 0 })
  plan.add_region(0, Name("Corsica"))
  plan.remove_country(2)
  plan.remove_network(0, 2)
  plan.remove_region(0, 2)
  expect plan == closed_for(1)
}

test "a closed month's coverage can't be removed, even where there was no demand" {
  var plan = two_countries()
  plan.set_demand(0, 1, 0, [0])
  plan.close_month()
  expect plan.remove_region(0, 1) fails Refusal.in_closed_month
  plan.reopen_month()
  plan.remove_region(0, 1)
}

test "the networks that remain keep their coverage and their deals" {
  var plan = two_countries()
  plan.remove_network(0, 0)
  expect plan.remove_deal(0) fails Refusal.deal_in_use
  plan.remove_network(1, 1)
  plan.remove_deal(0)

  france = plan.countries[0]
  expect france.networks == [Network { name: Name("Beta"), deal: 0 }]
  expect france.lists[0] == [0] and france.regions.all(region => region.covered_by[0] == [0])
  expect plan.deals.map(deal => deal.name.text) == ["Spot"]
}

test "a spell changes just its own months, and is refused if it starts in a closed one" {
  var plan = closed_for(2)
  spell = Spell { country: 1, swap: Swap { rising: 1, falling: 0 }, first: 2, last: 3 }
  expect plan.make_spell(Spell { ..spell, first: 1 }) fails Refusal.month_closed
  expect plan == closed_for(2)

  plan.make_spell(spell)
  leaders = plan.countries[1].lists.map(list => list[0])
  expect leaders == [0, 0, 1, 1, 0, 0, 0, 0, 0, 0, 0, 0]
  expect plan.countries[0] == closed_for(2).countries[0]
}
