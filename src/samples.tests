// Small plans that tests in several files start from.
import random
import ./amounts
import ./country { Network, Swap }
import ./deal { Deal, Step, Terms }
import ./name { Name }
import ./plan { Plan }
import ./saved

pub const summer_file: [u8] = embed "../examples/summer.json"

// README.md's example. Its bill is 645,370.00, and April is its first open month.
pub fn summer() -> Plan { saved.decode(summer_file) }

// The example, with copies of Portugal that are named Country 1, Country 2 and so on.
pub fn summer_with_copies(count: Size) -> Plan {
  (head, some(rest)) = summer_file.cut_bytes(`"name": "Portugal"`) else panic("it has Portugal")
  (portugal, _) = rest.cut_last(']')
  var file = concat([head, `"name": "Portugal"`, portugal])
  for number in 1..=count {
    file.append(concat([`, {"name": `, "\"Country {number}\"", portugal]))
  }

  saved.decode(concat([file, "]}"]))
}

// France lists Alpha and then Beta, and Spain lists Gamma and then Delta. Alpha and Delta are in
// the deal Group, and the other two are in Spot. Each month's demand, in GB, is:
//
//   Paris   100  covered by Alpha and Beta
//   Alps     10  covered by Beta
//   Madrid   50  covered by Gamma and Delta
//   Sierra    5  uncovered
pub fn two_countries() -> Plan {
  var plan = Plan()
  plan.add_deal(Deal {
    name: Name("Group"),
    terms: Terms { price: 2, promise: 1500, minimum: 3000 },
  })

  plan.add_deal(Deal { name: Name("Spot"), terms: Terms { price: 1 } })
  for country in ["France", "Spain"] { plan.add_country(Name(country)) }
  for (country, network, deal) in [
    (0, "Alpha", 0),
    (0, "Beta", 1),
    (1, "Gamma", 1),
    (1, "Delta", 0),
  ] {
    plan.add_network(country, Network { name: Name(network), deal })
  }

  add_region(edit plan, 0, "Paris", 100, [0, 1])
  add_region(edit plan, 0, "Alps", 10, [1])
  add_region(edit plan, 1, "Madrid", 50, [0, 1])
  add_region(edit plan, 1, "Sierra", 5, [])
  plan
}

fn add_region(edit plan: Plan, country: Size, name: Str, demand: Int, networks: [Size]) {
  region = plan.countries[country].regions.size
  plan.add_region(country, Name(name))
  plan.set_demand(country, region, 0, [demand; 12])
  for network in networks { plan.set_coverage(country, region, 0, network, true) }
}

pub fn closed_for(months: Int) -> Plan {
  var plan = two_countries()
  for _ in 0..months { plan.close_month() }
  plan
}

// Countries that share three deals. The figures are few and small, so that spells often tie.
pub fn drawn_plan(seed: u64, countries: Size = 3) -> Plan {
  var rng = random.new(seed), plan = Plan()
  for deal in 0..3 {
    terms = Terms {
      price: amounts.TenThousandths(1 + rng.below(3)),
      steps: [Step { above: rng.below(40), price: amounts.TenThousandths(1 + rng.below(3)) }],
      stepping: if rng.below(2) == 0 { :retroactive } else { :graduated },
      promise: rng.below(2) * rng.below(40),
      minimum: amounts.Hundredths(rng.below(2) * rng.below(60)),
    }

    plan.add_deal(Deal { name: Name("{deal}"), terms })
  }

  for country in 0..countries {
    add_drawn_country(edit plan, 2 + (country + 1) % 3, edit rng)
  }

  for _ in 0..rng.below(13) { plan.close_month() }
  plan
}

fn add_drawn_country(edit plan: Plan, count: Size, edit rng: random.Rng) {
  country = plan.countries.size
  plan.add_country(Name("{country}"))
  for id in 0..count {
    plan.add_network(country, Network { name: Name("{id}"), deal: rng.below(3) })
  }

  for region in 0..2 {
    plan.add_region(country, Name("{region}"))
    plan.set_demand(country, region, 0, List.filled_by(12, _ => rng.below(3)))
    for id in 0..count { plan.set_coverage(country, region, 0, id, rng.below(3) > 0) }
    plan.set_coverage(country, region, rng.below(12), rng.below(count), rng.below(2) == 0)
  }

  for _ in 0..4 {
    plan.reorder(
      country,
      Swap { rising: rng.below(count), falling: rng.below(count) },
      rng.below(12),
    )
  }
}

// The country has a network in each of these deals. Each region has 10 GB, in January alone.
pub fn add_country(edit plan: Plan, deals: [Size], coverage: [List<Size>]) {
  country = plan.countries.size
  plan.add_country(Name("{country}"))
  for id, deal in deals {
    plan.add_network(country, Network { name: Name("{id}"), deal })
  }

  for region, covering in coverage {
    plan.add_region(country, Name("{region}"))
    plan.set_demand(country, region, 0, [10])
    for id in covering { plan.set_coverage(country, region, 0, id, true) }
  }
}
