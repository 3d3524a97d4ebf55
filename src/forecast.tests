import ./country { Swap }
import ./deal { Step, Terms }
import ./samples { CountrySketch, sketched_plan, steady_region, two_countries }

test "a missed promise is reported, and its minimum is paid" {
  year = Forecast(two_countries())
  expect year.deals == [
    Outcome { volume: 1200, bill: 3000_00, shortfall: 300 },
    Outcome { volume: 720, bill: 720_00, shortfall: 0 },
  ]
  expect year.bill() == 3720_00 and year.missed_promises() == 1 and year.uncovered() == 60
}

test "one country's traffic helps to keep a promise that spans two" {
  var plan = two_countries()
  plan.reorder(1, Swap { rising: 1, falling: 0 }, 6)
  year = Forecast(plan)
  expect year.deals[0] == Outcome { volume: 1500, bill: 3000_00, shortfall: 0 }
  expect year.bill() == 3420_00 and year.missed_promises() == 0 and year.uncovered() == 60
  expect year.months[..6] == Forecast(two_countries()).months[..6]
}

test "two countries pass a step together, and share one minimum" {
  terms = Terms { price: 2, steps: [Step { above: 100, price: 1 }], minimum: 200 }
  idle = CountrySketch { deals: [0], regions: [steady_region(0, [0])] }
  var plan = sketched_plan([terms], [idle, idle])
  expect Forecast(plan).bill() == 200_00
  for country in 0..2 { plan.set_demand(country, 0, 0, [80]) }
  expect Forecast(plan).bill() == 260_00
}

expect Forecast(Plan()).bill() == 0
