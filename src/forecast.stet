// What a plan comes to over the year: each deal's volume and bill, and the demand that's uncovered.
import ./amounts { Cents }
import ./country { Country }
import ./deal { Terms, owed }
import ./month { Month }
import ./plan { Plan }
import ./traffic { landing_on, route, route_year }

// One month's GB in all countries. `by_deal` is in the order of the plan's deals.
pub data Volumes { by_deal: List<Size>, uncovered: Size }

// One deal's year. `shortfall` is the GB by which its promise is missed.
pub data Outcome { volume: Size, bill: Cents, shortfall: Size }

pub data Forecast { months: List<Volumes>, deals: List<Outcome> }

// What the first `count` networks of a country carry for a deal.
pub spec fn carried_for(deal: Int, country: Country, count: Int, month: Month) -> Int {
  if count <= 0 or count > country.networks.size { return 0 }
  carried_for(deal, country, count - 1, month)
    + if country.networks[count - 1].deal == deal {
      landing_on(count - 1, country.lists[month], country.regions, month)
    } else {
      0
    }
}

pub spec fn counted_for(deal: Int, countries: [Frozen<Country>], month: Month) -> Int {
  countries.sum(country => carried_for(deal, country.value, country.networks.size, month))
}

spec fn uncovered_in(countries: [Frozen<Country>], month: Month) -> Int {
  countries.sum(country => landing_on(none, country.lists[month], country.regions, month))
}

spec fn demand_in(countries: [Frozen<Country>], month: Month) -> Int {
  countries.sum(country => country.regions.sum(region => region.demand[month]))
}

// What a deal would cost, and how far short of its promise it would be, with this volume.
pub spec fn bill_for(plan: Plan, deal: Int, volume: Int) -> Int {
  found = plan.deals.get(deal) else return 0
  owed(found.terms, volume)
}

pub spec fn shortfall_for(plan: Plan, deal: Int, volume: Int) -> Int {
  found = plan.deals.get(deal) else return 0
  max(found.terms.promise - volume, 0)
}

// The year's figures, defined from the plan alone.
pub spec fn year_volume(plan: Plan, deal: Int) -> Int {
  range_list(0, 12).sum(month => counted_for(deal, plan.countries, month))
}

pub spec fn year_uncovered(plan: Plan) -> Int {
  range_list(0, 12).sum(month => uncovered_in(plan.countries, month))
}

pub spec fn deal_bill(plan: Plan, deal: Int) -> Int {
  bill_for(plan, deal, year_volume(plan, deal))
}

pub spec fn year_shortfall(plan: Plan, deal: Int) -> Int {
  shortfall_for(plan, deal, year_volume(plan, deal))
}

pub spec fn year_bill(plan: Plan) -> Int {
  range_list(0, plan.deals.size).sum(deal => deal_bill(plan, deal))
}

pub spec fn year_missed_promises(plan: Plan) -> Int {
  range_list(0, plan.deals.size)
    .count(deal => year_volume(plan, deal) < plan.deals[deal].terms.promise)
}

fn Volumes.add(edit self, country: Country, month: Month) {
  claim @by_deal.size == old @by_deal.size
  claim @by_deal.sum() + @uncovered
    == (old @by_deal).sum() + old @uncovered + country.regions.sum(region => region.demand[month])
  claim every deal in 0..@by_deal.size {
    @by_deal[deal]
      == (old @by_deal)[deal] + carried_for(deal, country, country.networks.size, month)
  }

  claim @uncovered
    == old @uncovered + landing_on(none, country.lists[month], country.regions, month)

  traffic = route(country, month)
  for id, network in country.networks { @by_deal[network.deal] += traffic.carried[id] }

  @uncovered += traffic.uncovered
}

spec fn is_counted(volumes: Volumes, plan: Plan, month: Month) -> Bool {
  volumes.by_deal.size == plan.deals.size
    and volumes.by_deal.sum() + volumes.uncovered == demand_in(plan.countries, month)
    and volumes.uncovered == uncovered_in(plan.countries, month)
    and every deal in 0..plan.deals.size {
      volumes.by_deal[deal] == counted_for(deal, plan.countries, month)
    }
}

fn month_volumes(plan: Plan, month: Month) -> Volumes {
  claim is_counted(result, plan, month)

  var volumes = Volumes { by_deal: List.filled(plan.deals.size, 0), uncovered: 0 }
  for at, country in plan.countries {
    invariant volumes.by_deal.sum() + volumes.uncovered == demand_in(plan.countries[..at], month)
    invariant volumes.uncovered == uncovered_in(plan.countries[..at], month)
    invariant every deal in 0..plan.deals.size {
      volumes.by_deal[deal] == counted_for(deal, plan.countries[..at], month)
    }

    volumes.add(country.value, month)
  }

  volumes
}

pub spec fn Outcome.is_for(self, terms: Terms, volume: Int) -> Bool {
  @volume == volume
    and @bill == owed(terms, volume)
    and @shortfall == max(terms.promise - volume, 0)
}

pub spec fn are_outcomes(deals: [Outcome], plan: Plan) -> Bool {
  deals.size == plan.deals.size
    and every at, outcome in deals { outcome.is_for(plan.deals[at].terms, year_volume(plan, at)) }
}

pub spec fn Forecast.is_for(self, plan: Plan) -> Bool { are_outcomes(@deals, plan) }

pub fn Outcome.new(terms: Terms, volume: Size) -> Outcome {
  claim result.is_for(terms, volume)

  Outcome { volume, bill: terms.bill(volume), shortfall: terms.shortfall(volume) }
}

pub fn Forecast.new(plan: Plan) -> Forecast {
  // In each month, every GB is counted for its own network's deal and no other, or as uncovered.
  claim result.months.size == 12
    and every month in 0..12 { is_counted(result.months[month], plan, month) }

  // A deal is priced once, on the whole year's traffic from all of its countries.
  claim result.is_for(plan)

  // The totals leave out no deal and no month.
  claim result.bill() == year_bill(plan)
  claim result.missed_promises() == year_missed_promises(plan)
  claim if result.uncovered() returns gb { gb == year_uncovered(plan) }

  months = List.filled_by(12, month => month_volumes(plan, month))
  deals = List.filled_by(plan.deals.size, at => {
    Outcome(plan.deals[at].terms, months.sum(month => month.by_deal[at]))
  })

  Forecast { months, deals }
}

pub fn Forecast.bill(self) -> Cents { @deals.sum(outcome => outcome.bill) }

pub fn Forecast.missed_promises(self) -> Size { @deals.count(outcome => outcome.shortfall > 0) }

pub fn Forecast.uncovered(self) -> Size { @months.sum(month => month.uncovered) }

// The position of each country that a deal spans, and the GB that it adds to the deal's year.
pub fn volumes_by_country(plan: Plan, deal: Size) -> List<(Size, Size)> {
  var shares = List<(Size, Size)>()
  for at, country in plan.countries {
    members = List
      .filled_by(country.networks.size, id => id)
      .filter(id => country.networks[id].deal == deal)
    if members.is_empty() { continue }
    shares.push((at, route_year(country.value).sum(month => members.sum(id => month.carried[id]))))
  }

  shares
}
