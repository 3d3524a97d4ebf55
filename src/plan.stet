// Everything that the manager has entered for one year, and the ways in which it can change. A
// change that's refused leaves the plan as it was.
//
// Countries, regions, networks and deals are given by their positions.
import ./amounts { Demand }
import ./country { Country, Network, NetworkId, Swap, is_pending }
import ./deal { Deal }
import ./month { Month, MonthCount }
import ./name { Name, NameError }

pub type Plan {
  // These are frozen so that copies of a plan share the countries that haven't changed.
  pub readonly countries: List<Frozen<Country>> = [],
  pub readonly deals: List<Deal> = [],
  // Months close in order, so this many are closed, starting with January.
  pub readonly closed: MonthCount = 0,
}

pub table Refusal | message: Str {
  month_closed    | "That month is closed."
  past_december   | "Those figures run past December."
  all_closed      | "Every month is closed."
  none_closed     | "No month is closed."
}

pub fn Plan.new() -> Plan { Plan {} }

pub fn Plan.is_closed(self, month: Month) -> Bool { month < @closed }

pub fn Plan.close_month(edit self) {
  @closed = MonthCount.of(@closed + 1) else fail Refusal.all_closed
}

pub fn Plan.reopen_month(edit self) {
  month = Month.of(@closed - 1) else fail Refusal.none_closed
  for edit country in @countries {
    country.edit_value(reopened => reopened.complete_list(month))
  }

  @closed = month
}

pub fn Plan.add_deal(edit self, deal: Deal) {
  if @deals.any(other => other.name.matches(deal.name)) { fail NameError.taken }
  @deals.push(deal)
}

pub fn Plan.add_country(edit self, name: Name) {
  if @countries.any(other => other.name.matches(name)) { fail NameError.taken }
  @countries.push(Frozen.of(Country { name }))
}

pub fn Plan.add_network(edit self, country: Size, network: Network) {
  require network.deal < @deals.size

  closed = @closed
  @countries[country].edit_value(changed => changed.add_network(network, closed))
}

pub fn Plan.add_region(edit self, country: Size, name: Name) {
  @countries[country].edit_value(changed => changed.add_region(name))
}

// Sets a region's demand in consecutive months.
pub fn Plan.set_demand(edit self, country: Size, region: Size, start: Month, demand: [Demand]) {
  if @is_closed(start) { fail Refusal.month_closed }
  if demand.size > 12 - start { fail Refusal.past_december }
  @countries[country].edit_value(changed => changed.regions[region].set_demand(start, demand))
}

// Sets whether a network covers a region, from `start` to the end of the year.
pub fn Plan.set_coverage(
  edit self,
  country: Size,
  region: Size,
  start: Month,
  network: NetworkId,
  is_covered: Bool,
) {
  require network < @countries[country].networks.size

  if @is_closed(start) { fail Refusal.month_closed }
  @countries[country].edit_value(changed => {
    changed.regions[region].set_coverage(start, network, is_covered)
  })
}

// Reorders a country's list from `start` to the end of the year.
pub fn Plan.reorder(edit self, country: Size, swap: Swap, start: Month) {
  claim fails == (start < old @closed)
  claim if fails { self == old self }
  claim @closed == old @closed and @deals == old @deals and @countries.size == old @countries.size
  claim every at, before in old @countries {
    after = @countries[at]
    if at == country {
      after.value == Country { ..before.value, lists: after.lists }
    } else {
      after == before
    }
  }

  // Closed months keep their lists, and so do the open ones before `start`.
  claim every at, before in old @countries {
    every month in 0..max(start, @closed) { @countries[at].lists[month] == before.lists[month] }
  }

  // No network is dropped from a list, so no traveler loses service.
  claim every at, before in old @countries {
    every month in 0..12 {
      is_permutation(@countries[at].lists[month], before.lists[month])
    }
  }

  claim if succeeds {
    every month in start..12 { not is_pending(swap, @countries[country].lists[month]) }
  }

  if @is_closed(start) { fail Refusal.month_closed }
  @countries[country].edit_value(changed => changed.reorder(swap, start))
}
