// What a plan records of one month, for the claims that a closed month stays as it was. It goes by
// names, since positions change when something is removed. Countries and regions that have nothing
// in the month are left out, since they can be added and removed after it has closed.
part proofs/history

import ./country { Country, Network, NetworkId, Region, are_networks, remaining }
import ./month { Month, MonthCount }
import ./name { Name }

pub spec data RegionRecord { name: Name, demand: Int, covered_by: List<Name?> }
pub spec data CountryRecord { name: Name, list: List<Name?>, regions: List<RegionRecord> }

spec fn name_of(id: NetworkId, networks: [Network]) -> Name? {
  if id < networks.size { networks[id].name } else { none }
}

spec fn names(ids: [NetworkId], networks: [Network]) -> [Name?] {
  ids.map(id => name_of(id, networks))
}

spec fn region_record(region: Region, networks: [Network], month: Month) -> RegionRecord {
  RegionRecord {
    name: region.name,
    demand: region.demand[month],
    covered_by: names(region.covered_by[month], networks),
  }
}

spec fn region_records(regions: [Region], networks: [Network], month: Month) -> [RegionRecord] {
  regions
    .map(region => region_record(region, networks, month))
    .filter(region => region.demand > 0 or region.covered_by.size > 0)
}

pub spec fn country_record(country: Country, month: Month) -> CountryRecord {
  CountryRecord {
    name: country.name,
    list: names(country.lists[month], country.networks),
    regions: region_records(country.regions, country.networks, month),
  }
}

pub spec fn month_record(countries: [Frozen<Country>], month: Month) -> [CountryRecord] {
  countries
    .map(country => country_record(country.value, month))
    .filter(country => country.list.size > 0 or country.regions.size > 0)
}

// Whether the first `closed` months have the same lists, demand and coverage in both.
pub spec fn keeps_months(
  now: [Frozen<Country>],
  was: [Frozen<Country>],
  closed: MonthCount,
) -> Bool {
  every month in 0..closed { month_record(now, month) == month_record(was, month) }
}
