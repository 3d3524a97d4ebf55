// Small plans that tests in several files start from.
import ./country { Network }
import ./deal { Deal, Terms }
import ./name { Name }
import ./plan { Plan }
import ./saved

const summer_file: [u8] = embed "../examples/summer.json"

// README.md's example. Its bill is 645,370.00, and April is its first open month.
pub fn summer() -> Plan { saved.decode(summer_file) }

// France lists Alpha and then Beta, and Spain lists Gamma and then Delta. Alpha and Delta are in
// the deal Group, and the other two are in Spot. Each month's demand, in GB, is:
//
//   Paris   100  covered by Alpha and Beta
//   Alps     10  covered by Beta
//   Madrid   50  covered by Gamma and Delta
//   Sierra    5  uncovered
pub fn two_countries() -> Plan {
  var plan = Plan()
  plan.add_deal(Deal {
    name: Name("Group"),
    terms: Terms { price: 2, promise: 1500, minimum: 3000 },
  })

  plan.add_deal(Deal { name: Name("Spot"), terms: Terms { price: 1 } })
  for country in ["France", "Spain"] { plan.add_country(Name(country)) }
  for (country, network, deal) in [
    (0, "Alpha", 0),
    (0, "Beta", 1),
    (1, "Gamma", 1),
    (1, "Delta", 0),
  ] {
    plan.add_network(country, Network { name: Name(network), deal })
  }

  add_region(edit plan, 0, "Paris", 100, [0, 1])
  add_region(edit plan, 0, "Alps", 10, [1])
  add_region(edit plan, 1, "Madrid", 50, [0, 1])
  add_region(edit plan, 1, "Sierra", 5, [])
  plan
}

fn add_region(edit plan: Plan, country: Size, name: Str, demand: Int, networks: [Size]) {
  region = plan.countries[country].regions.size
  plan.add_region(country, Name(name))
  plan.set_demand(country, region, 0, [demand; 12])
  for network in networks { plan.set_coverage(country, region, 0, network, true) }
}

pub fn closed_for(months: Int) -> Plan {
  var plan = two_countries()
  for _ in 0..months { plan.close_month() }
  plan
}
