// Where one country's demand lands in one month.
import ./country { Country, NetworkId, Region }
import ./month { Month, MonthCount }

// `carried` has the GB of each of the country's networks, by its id.
pub data Traffic { carried: List<Size>, uncovered: Size }

// The network that a phone in this region connects to.
pub fn landing(list: [NetworkId], region: Region, month: Month) -> NetworkId? {
  spec covering = region.covered_by[month]
  claim (result is none) == every network in list { not covering.has(network) }
  claim if result is some(chosen) {
    covering.has(chosen) and any rank in 0..list.size {
      list[rank] == chosen and every better in 0..rank { not covering.has(list[better]) }
    }
  }

  rank = try list.find_where(network => region.covered_by[month].has(network))
  list[rank]
}

// The demand of those regions that land on a network, or with none, of those that are uncovered.
pub spec fn landing_on(
  network: NetworkId?,
  list: [NetworkId],
  regions: [Region],
  month: Month,
) -> Int {
  regions.sum(region => if landing(list, region, month) == network {
    region.demand[month]
  } else {
    0
  })
}

pub fn route(country: Country, month: Month) -> Traffic {
  spec list = country.lists[month]

  // No GB is lost, and none is counted twice.
  claim result.carried.sum() + result.uncovered == country.regions.sum(r => r.demand[month])
  claim result.carried.size == country.networks.size
  claim every network in 0..country.networks.size {
    result.carried[network] == landing_on(network, list, country.regions, month)
  }

  claim result.uncovered == landing_on(none, list, country.regions, month)

  route_by(country.lists[month], country, month)
}

// Where the demand would land if this were the month's list.
pub fn route_by(list: [NetworkId], country: Country, month: Month) -> Traffic {
  claim result.carried.sum() + result.uncovered == country.regions.sum(r => r.demand[month])
  claim result.carried.size == country.networks.size
  claim every network in 0..country.networks.size {
    result.carried[network] == landing_on(network, list, country.regions, month)
  }

  claim result.uncovered == landing_on(none, list, country.regions, month)

  var carried: List<Size> = List.filled(country.networks.size, 0), uncovered: Size = 0
  for at, region in country.regions {
    invariant carried.sum() + uncovered == country.regions[..at].sum(r => r.demand[month])
    invariant every network in 0..carried.size {
      carried[network] == landing_on(network, list, country.regions[..at], month)
    }

    match landing(list, region, month) {
      some(network) => carried[network] += region.demand[month]
      none => uncovered += region.demand[month]
    }
  }

  Traffic { carried, uncovered }
}

pub fn route_year(country: Country) -> List<Traffic> {
  List.filled_by(12, month => route(country, month))
}

// The GB that a network carried in the months that are closed.
pub fn carried_when_closed(country: Country, network: NetworkId, closed: MonthCount) -> Size {
  claim result == range_list(0, closed).sum(month => {
    landing_on(network, country.lists[month], country.regions, month)
  })

  List.filled_by(closed, month => route(country, month).carried[network]).sum()
}
