// The plans that tests start from, and the one way to assemble another.
import random
import ./amounts { Demand }
import ./country { Network, NetworkId, Swap }
import ./deal { Deal, Step, Terms }
import ./name { Name }
import ./plan { Plan }
import ./saved

// `demand` starts in January, and the networks in `covered_by` cover the region all year.
pub data RegionSketch { name: Text? = none, demand: List<Demand>, covered_by: List<NetworkId> }

// The country has a network in each of `deals`, and lists them in that order.
pub data CountrySketch {
  name: Text? = none,
  deals: List<Size>,
  network_names: List<Text> = [],
  regions: List<RegionSketch> = [],
}

// Whatever isn't given a name gets a letter and its position, as in D0, C0, N0 and R0.
pub fn sketched_plan(deals: [Terms], countries: [CountrySketch], deal_names: [Text] = []) -> Plan {
  var plan = Plan()
  for at, terms in deals {
    plan.add_deal(Deal { name: Name(deal_names.get(at) else "D{at}"), terms })
  }

  for country, sketch in countries {
    plan.add_country(Name(sketch.name else "C{country}"))
    for id, deal in sketch.deals {
      plan.add_network(country, Network {
        name: Name(sketch.network_names.get(id) else "N{id}"),
        deal,
      })
    }

    for at, region in sketch.regions {
      plan.add_region(country, Name(region.name else "R{at}"))
      plan.set_demand(country, at, 0, region.demand)
      for id in region.covered_by { plan.set_coverage(country, at, 0, id, true) }
    }
  }

  plan
}

// A region that has the same demand in every month.
pub fn steady_region(gb: Demand, covered_by: [NetworkId]) -> RegionSketch {
  RegionSketch { demand: List.filled(12, gb), covered_by }
}

// A country that has a region for each list of covering networks, with 10 GB in January alone.
pub fn january_country(deals: [Size], coverage: [List<NetworkId>]) -> CountrySketch {
  CountrySketch {
    deals,
    regions: coverage.map(covered_by => RegionSketch { demand: [10], covered_by }),
  }
}

// The plan with this added to each of its names.
pub fn with_name_ending(plan: Plan, ending: Str) -> Plan {
  var renamed = copy plan
  for at, deal in plan.deals {
    renamed.replace_deal(at, Deal { ..deal, name: Name(deal.name.text + ending) })
  }

  for at, country in plan.countries {
    renamed.rename_country(at, Name(country.name.text + ending))
    for id, network in country.networks {
      renamed.replace_network(at, id, Network { ..network, name: Name(network.name.text + ending) })
    }

    for position, region in country.regions {
      renamed.rename_region(at, position, Name(region.name.text + ending))
    }
  }

  renamed
}

// Tries the plan with each kind of name that's far too long for the screen. Words of about half a
// question's row waste the most room, or those of nearly a whole one.
pub fn with_long_names(plan: Plan) -> Plan {
  half_rows = List.filled_by(4, extra => " " + "w".repeat(30 + extra))
  words = half_rows + [" long", "長", " w " + "w".repeat(61)]
  with_name_ending(plan, words[each(0..words.size)].repeat(100))
}

pub const summer_file: [u8] = embed "../examples/summer.json"

// README.md's example. Its bill is 645,370.00, and April is its first open month.
pub fn summer() -> Plan { saved.decode(summer_file) }

// The example, with copies of Portugal that are named Country 1, Country 2 and so on.
pub fn summer_with_copies(count: Size) -> Plan {
  (head, some(rest)) = summer_file.cut_bytes(`"name": "Portugal"`) else panic("it has Portugal")
  (portugal, _) = rest.cut_last(']')
  var file = concat([head, `"name": "Portugal"`, portugal])
  for number in 1..=count {
    file.append(concat([`, {"name": `, "\"Country {number}\"", portugal]))
  }

  saved.decode(concat([file, "]}"]))
}

// France lists Alpha and then Beta, and Spain lists Gamma and then Delta. Alpha and Delta are in
// the deal Group, and the other two are in Spot. Each month's demand, in GB, is:
//
//   Paris   100  covered by Alpha and Beta
//   Alps     10  covered by Beta
//   Madrid   50  covered by Gamma and Delta
//   Sierra    5  uncovered
pub fn two_countries() -> Plan {
  france = CountrySketch {
    name: "France",
    deals: [0, 1],
    network_names: ["Alpha", "Beta"],
    regions: [
      RegionSketch { ..steady_region(100, [0, 1]), name: "Paris" },
      RegionSketch { ..steady_region(10, [1]), name: "Alps" },
    ],
  }

  spain = CountrySketch {
    name: "Spain",
    deals: [1, 0],
    network_names: ["Gamma", "Delta"],
    regions: [
      RegionSketch { ..steady_region(50, [0, 1]), name: "Madrid" },
      RegionSketch { ..steady_region(5, []), name: "Sierra" },
    ],
  }

  deals = [Terms { price: 2, promise: 1500, minimum: 3000 }, Terms { price: 1 }]
  sketched_plan(deals, [france, spain], deal_names: ["Group", "Spot"])
}

pub fn closed_for(months: Int) -> Plan {
  var plan = two_countries()
  for _ in 0..months { plan.close_month() }
  plan
}

// Countries that share three deals. The figures are few and small, so that spells often tie.
pub fn drawn_plan(seed: u64, countries: Size = 3) -> Plan {
  var rng = random.new(seed)
  deals = List.filled_by(3, _ => drawn_terms(edit rng))
  sketches = List.filled_by(countries, at => drawn_country(2 + (at + 1) % 3, edit rng))
  var plan = sketched_plan(deals, sketches)
  for country, sketch in sketches {
    count = sketch.deals.size
    for region in 0..2 {
      plan.set_coverage(country, region, rng.below(12), rng.below(count), rng.below(2) == 0)
    }

    for _ in 0..4 {
      swap = Swap { rising: rng.below(count), falling: rng.below(count) }
      plan.reorder(country, swap, rng.below(12))
    }
  }

  for _ in 0..rng.below(13) { plan.close_month() }
  plan
}

fn drawn_terms(edit rng: random.Rng) -> Terms {
  Terms {
    price: amounts.TenThousandths(1 + rng.below(3)),
    steps: [Step { above: rng.below(40), price: amounts.TenThousandths(1 + rng.below(3)) }],
    stepping: if rng.below(2) == 0 { :retroactive } else { :graduated },
    promise: rng.below(2) * rng.below(40),
    minimum: amounts.Hundredths(rng.below(2) * rng.below(60)),
  }
}

fn drawn_country(networks: Size, edit rng: random.Rng) -> CountrySketch {
  CountrySketch {
    deals: List.filled_by(networks, _ => rng.below(3)),
    regions: List.filled_by(2, _ => RegionSketch {
      demand: List.filled_by(12, _ => rng.below(3)),
      covered_by: List.filled_by(networks, id => Size(id)).filter(_ => rng.below(3) > 0),
    }),
  }
}
