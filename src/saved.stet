// A plan as JSON, with its expected bills. People read this file, so it refers to things by name.
import json { Json }
import ./amounts { Demand, Payment, Price, plain_money, shows_cents }
import ./country { Country, Lists, Network, NetworkId, Region, are_networks, has_all, periods }
import ./deal { Deal, Stepping, Steps, Terms }
import ./forecast { Forecast, deal_bill, year_bill, year_uncovered, year_volume }
import ./month { MonthCount, month_names }
import ./name { Name }
import ./plan { Plan }

data SavedPlan {
  // This is only for the reader. It's worked out afresh whenever a plan is opened or saved.
  expected: Expected?,
  closed_months: MonthCount,
  deals: List<SavedDeal>,
  countries: List<SavedCountry>,
}

SavedPlan is Json { is_saved = true }

// Bills are text, since other programs may round a long number.
data Expected { bill: Text, uncovered_gb: Size, deals: List<ExpectedDeal> }
data ExpectedDeal { name: Text, gb: Size, bill: Text, short_of_promise_gb: Size }

data SavedDeal {
  name: Text,
  price: Price,
  steps: Steps = [],
  stepping: Stepping = :graduated,
  promised_gb: Size = 0,
  minimum: Payment = 0,
}

data SavedCountry {
  name: Text,
  networks: List<SavedNetwork>,
  lists: List<SavedPeriod>,
  regions: List<SavedRegion>,
}

data SavedNetwork { name: Text, deal: Text }
data SavedRegion { name: Text, demand_gb: [Demand; 12], coverage: List<SavedPeriod> }

// These networks apply until the next period begins. January is month 1.
data SavedPeriod { from_month: MonthNumber, networks: List<Text> }
type MonthNumber = Int where 1 <= it <= 12

pub data Invalid { reason: Text }

pub fn encode(plan: Plan) -> Text {
  claim json.means_as_saved(result, saved_plan(plan))

  json.pretty(json.encode(saved_plan(plan))) + "\n"
}

// This makes its own forecast, so the bills are always those of the lists beside them.
fn saved_plan(plan: Plan) -> SavedPlan {
  claim result.expected == expected(plan)
  claim result.countries.size == plan.countries.size and every at, country in plan.countries {
    result.countries[at] == saved_country(country.value, plan.deals)
  }

  SavedPlan {
    expected: expected(plan),
    closed_months: plan.closed,
    deals: plan.deals.map(deal => SavedDeal {
      name: deal.name.text,
      price: deal.terms.price,
      steps: deal.terms.steps,
      stepping: deal.terms.stepping,
      promised_gb: deal.terms.promise,
      minimum: deal.terms.minimum,
    }),
    countries: plan.countries.map(country => saved_country(country.value, plan.deals)),
  }
}

fn expected(plan: Plan) -> Expected {
  claim shows_cents(result.bill, year_bill(plan)) and result.uncovered_gb == year_uncovered(plan)
  claim result.deals.size == plan.deals.size and every at, deal in result.deals {
    deal.name == plan.deals[at].name.text
      and deal.gb == year_volume(plan, at)
      and shows_cents(deal.bill, deal_bill(plan, at))
      and deal.short_of_promise_gb == max(plan.deals[at].terms.promise - deal.gb, 0)
  }

  year = Forecast(plan)
  deals = List.filled_by(plan.deals.size, at => ExpectedDeal {
    name: plan.deals[at].name.text,
    gb: year.deals[at].volume,
    bill: plain_money(year.deals[at].bill),
    short_of_promise_gb: year.deals[at].shortfall,
  })

  Expected { bill: plain_money(year.bill()), uncovered_gb: year.uncovered(), deals }
}

fn saved_country(country: Country, deals: [Deal]) -> SavedCountry {
  claim result.name == country.name.text and gives_each_month(result.lists, country, country.lists)

  SavedCountry {
    name: country.name.text,
    networks: country.networks.map(network => SavedNetwork {
      name: network.name.text,
      deal: deals[network.deal].name.text,
    }),
    lists: saved_periods(country, country.lists),
    regions: country.regions.map(region => SavedRegion {
      name: region.name.text,
      demand_gb: region.demand,
      coverage: saved_periods(country, region.covered_by),
    }),
  }
}

// Whether the periods run in order from January, and each names the networks of all of its months.
spec fn gives_each_month(saved: [SavedPeriod], country: Country, months: Lists) -> Bool {
  saved.size > 0 and saved[0].from_month == 1 and every at, period in saved {
    next = if at + 1 < saved.size { saved[at + 1].from_month } else { 13 }
    period.from_month < next and every month in period.from_month - 1..next - 1 {
      country.are_names_of(period.networks, months[month])
    }
  }
}

fn saved_periods(country: Country, months: Lists) -> List<SavedPeriod> {
  claim gives_each_month(result, country, months)

  periods(months).map(period => SavedPeriod {
    from_month: period.first + 1,
    networks: country.network_names(period.networks),
  })
}

pub fn decode(contents: [u8]) -> Plan {
  saved = json.decode_saved<SavedPlan>(contents) catch e { fail Invalid { reason: "{e}" } }
  var plan = Plan()
  for deal in saved.deals {
    terms = Terms {
      price: deal.price,
      steps: deal.steps,
      stepping: deal.stepping,
      promise: deal.promised_gb,
      minimum: deal.minimum,
    }

    name = read_name(deal.name)
    plan.add_deal(Deal { name, terms }) catch _ { fail twice(deal.name) }
  }

  // These close first, since only a closed month's list may leave out a network.
  for _ in 0..saved.closed_months {
    plan.close_month() catch _ { panic("twelve months at most are closed") }
  }

  for country in saved.countries {
    restored = read_country(country, plan, saved.closed_months) catch e {
      fail Invalid { reason: "in {country.name}, {e.reason}" }
    }

    plan.restore_country(restored) catch _ { fail twice(country.name) }
  }

  plan
}

fn twice(name: Str) -> Invalid { Invalid { reason: "{name} appears twice" } }

fn read_name(text: Str) -> Name {
  Name(text) catch _ {
    fail Invalid { reason: "{json.quote(text)} can't be a name" }
  }
}

fn read_country(saved: SavedCountry, plan: Plan, closed: MonthCount) -> Country {
  claim if succeeds {
    result.is_consistent(plan.deals.size, closed) and result.has_unique_names()
  }

  var country = Country { name: read_name(saved.name) }
  for network in saved.networks {
    invariant every added in country.networks { added.deal < plan.deals.size }
    invariant country.has_unique_names()

    name = read_name(network.name)
    deal = plan.find_deal(read_name(network.deal))
      else fail Invalid { reason: "there's no deal called {network.deal}" }
    country.add_network(Network { name, deal }, closed) catch _ { fail twice(network.name) }
  }

  country.lists = read_periods(saved.lists, country)
  for month in closed..12 {
    invariant every done in closed..month { has_all(country.lists[done], country.networks.size) }

    if country.lists[month].size != country.networks.size {
      fail Invalid { reason: "the list for {month_names[month]} leaves out a network" }
    }

    // A list of the right size that repeats no network has them all.
    proof pigeonhole_in_range(country.lists[month], id => id, 0, country.networks.size)
    prove has_all(country.lists[month], country.networks.size)
  }

  for region in saved.regions {
    name = read_name(region.name)
    if country.find_region(name) is not none { fail twice(region.name) }
    var covered_by = read_periods(region.coverage, country)
    for edit covering in covered_by { covering.sort() }
    country.regions.push(Region { name, demand: region.demand_gb, covered_by })
  }

  country
}

// The months before the first period have no networks.
fn read_periods(saved: [SavedPeriod], country: Country) -> Lists {
  claim if succeeds {
    every month in 0..12 { are_networks(result[month], country.networks.size) }
  }

  var months: Lists = [[]; 12]
  for at, period in saved {
    if at > 0 and period.from_month <= saved[at - 1].from_month {
      fail Invalid { reason: "month {period.from_month} is out of order" }
    }

    var ids = List<NetworkId>()
    for network in period.networks {
      id = country.find_network(read_name(network))
        else fail Invalid { reason: "there's no network called {network}" }
      if ids.has(id) { fail twice(network) }
      ids.push(id)
    }

    for month in period.from_month - 1..12 { months[month] = ids }
  }

  months
}
