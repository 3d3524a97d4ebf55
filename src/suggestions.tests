// Compares the search with a slow model, which makes every spell and prices the whole year again.
import ./deal { Deal, Terms }
import ./name { Name }
import ./samples { closed_for, drawn_plan, january_country, sketched_plan, summer, two_countries }

fn every_spell(plan: Plan, country: Size) -> List<Spell> {
  var spells = List<Spell>()
  for first in plan.closed..12 {
    for rising in plan.countries[country].lists[first] {
      for falling in plan.countries[country].lists[first].filter(id => id != rising) {
        for last in first..12 {
          spells.push(Spell { country, swap: Swap { rising, falling }, first, last })
        }
      }
    }
  }

  spells
}

fn left_to_rescue(year: Forecast, goal: Goal) -> Int {
  if goal is :rescue(deal) { year.deals[deal].shortfall } else { 0 }
}

// Each row's spell, and the year that it gives.
fn model_rows(plan: Plan, goal: Goal) -> List<(Spell, Forecast)> {
  now = Forecast(plan)
  var rows = List<(Spell, Forecast)>()
  for country in 0..plan.countries.size {
    var helping = List<(Spell, Forecast)>()
    for spell in every_spell(plan, country) {
      var changed = copy plan
      changed.make_spell(spell)
      year = Forecast(changed)
      harms = List.filled_by(3, deal => year.deals[deal].shortfall > now.deals[deal].shortfall)
      saves = goal is :savings and year.bill() < now.bill()
      rescues = left_to_rescue(year, goal) < left_to_rescue(now, goal)
      if not harms.has(true) and (saves or rescues) { helping.push((spell, year)) }
    }

    best = helping.min_by(((spell, year)) => {
      list = plan.countries[country].lists[spell.first]
      ranks = List
        .filled_by(list.size, rank => rank)
        .filter(rank => list[rank] == spell.swap.rising or list[rank] == spell.swap.falling)
      ties = (spell.last - spell.first, spell.first, ranks[1] - ranks[0], ranks[0])
      (left_to_rescue(year, goal), year.bill(), year.missed_promises(), ties)
    })

    if best is some(row) { rows.push(row) }
  }

  // The sort is stable, so equal rows stay in the order of their countries.
  rows.sorted_by(((_, year)) => (left_to_rescue(year, goal), year.bill(), year.missed_promises()))
}

fn expect_model_rows(plan: Plan, goal: Goal) {
  now = Forecast(plan)
  (rows, wanted) = (suggest(plan, goal), model_rows(plan, goal))
  expect rows.map(row => row.spell) == wanted.map(row => row.0)
  for at, (_, year) in wanted {
    expect now.bill() + rows[at].bill_change() == year.bill()
    expect now.missed_promises() + rows[at].missed_change() == year.missed_promises()
  }
}

test "the rows are those that trying every spell gives" (seed: u64) {
  set_time_limit(120s)
  expect_model_rows(drawn_plan(seed), :savings)
}

test "a rescue's rows are those that trying every spell gives" (seed: u64, short_by: u8) {
  set_time_limit(120s)
  var plan = drawn_plan(seed)
  deal = plan.deals[0]
  promise = Forecast(plan).deals[0].volume + short_by % 16
  plan.replace_deal(0, Deal { ..deal, terms: Terms { ..deal.terms, promise } })
  expect_model_rows(plan, :rescue(0))
}

fn spells_for(plan: Plan) -> List<Spell> { suggest(plan, :savings).map(row => row.spell) }

test "of two pairs that cost the same, the closer one is suggested" {
  expect spells_for(summer())
    == [Spell { country: 0, swap: Swap { rising: 1, falling: 0 }, first: 8, last: 10 }]
}

test "of equal spells, the shortest and then the earliest is suggested" {
  // Group's minimum has paid for 300 GB more, which Madrid has in any six months.
  var plan = two_countries()
  plan.set_demand(1, 0, 0, [0, 50, 0, 50, 50, 50, 50, 50, 50, 50, 50, 50])
  expect spells_for(plan)
    == [Spell { country: 1, swap: Swap { rising: 1, falling: 0 }, first: 3, last: 8 }]
}

test "there's nothing to suggest with no open month, no country or no second network" {
  var lonely = Plan()
  lonely.add_country(Name("Atlantis"))
  expect spells_for(each(closed_for(12), Plan(), lonely)).is_empty()
}

// A dear deal that has a promise, a cheap one, and a cheap one that has a promise.
const three_deals = [
  Terms { price: 2, promise: 10 },
  Terms { price: 1 },
  Terms { price: 1, promise: 10 },
]

fn in_january(country: Size, rising: Size, falling: Size) -> Spell {
  Spell { country, swap: Swap { rising, falling }, first: 0, last: 0 }
}

test "of two pairs that are equally close, the higher one is suggested" {
  // The dear deal's promise can spare only one of the two regions.
  var plan = sketched_plan(three_deals, [january_country([0, 1, 0, 1], [[0, 1], [2, 3]])])
  expect spells_for(plan) == [in_january(0, 1, 0)]

  plan.reorder(0, Swap { rising: 2, falling: 0 }, 0)
  plan.reorder(0, Swap { rising: 3, falling: 1 }, 0)
  expect spells_for(plan) == [in_january(0, 3, 2)]
}

test "of equal bills, fewer missed promises come first, and then the earlier country" {
  two_networks = january_country([0, 1], [[0, 1]])
  three_networks = january_country([0, 1, 2], [[0, 1, 2]])
  plan = sketched_plan(three_deals, [two_networks, three_networks, two_networks])
  expect spells_for(plan) == [in_january(1, 2, 0), in_january(0, 1, 0), in_january(2, 1, 0)]
}
