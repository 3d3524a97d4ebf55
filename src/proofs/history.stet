// Why each kind of edit leaves the closed months' records alone.
part of history

// The month is the same position by position, though there may be more networks now.
pub spec fn is_kept_in_place(now: Country, was: Country, month: Month) -> Bool {
  now.name == was.name
    and now.lists[month] == was.lists[month]
    and now.networks.size >= was.networks.size
    and (every id, network in was.networks { now.networks[id].name == network.name })
    and now.regions.size == was.regions.size
    and every at, region in was.regions {
      now.regions[at].name == region.name
        and now.regions[at].demand[month] == region.demand[month]
        and now.regions[at].covered_by[month] == region.covered_by[month]
    }
}

proof fn same_names_without(ids: [NetworkId], networks: [Network], removed: NetworkId) {
  require removed < networks.size, not ids.has(removed)
  claim names(remaining(ids, removed), networks.without(removed)) == names(ids, networks)

  filter_all(ids, id => id != removed)
}

proof fn same_countries(now: [Frozen<Country>], was: [Frozen<Country>], month: Month) {
  require now.size == was.size
  require every at, country in was {
    country_record(now[at].value, month) == country_record(country.value, month)
  }

  claim month_record(now, month) == month_record(was, month)
}

proof fn country_kept_in_place(now: Country, was: Country, month: Month) {
  require is_kept_in_place(now, was, month), are_networks(was.lists[month], was.networks.size)
  require every region in was.regions { are_networks(region.covered_by[month], was.networks.size) }
  claim country_record(now, month) == country_record(was, month)

  prove every at, region in was.regions {
    region_record(now.regions[at], now.networks, month)
      == region_record(region, was.networks, month)
  }
}

pub proof fn edited_in_place(
  now: [Frozen<Country>],
  was: [Frozen<Country>],
  deal_count: Size,
  closed: MonthCount,
) {
  require now.size == was.size, every country in was { country.is_consistent(deal_count, 12) }
  require every at, country in was {
    every month in 0..closed { is_kept_in_place(now[at].value, country.value, month) }
  }

  claim keeps_months(now, was, closed)

  prove every month in 0..closed { month_record(now, month) == month_record(was, month) } by {
    prove every at, country in was {
      country_record(now[at].value, month) == country_record(country.value, month)
    } by {
      country_kept_in_place(now[at].value, country.value, month)
    }
  }
}

proof fn country_without_network(now: Country, was: Country, removed: NetworkId, month: Month) {
  require now.is_without(was, removed), not was.lists[month].has(removed)
  require every region in was.regions { not region.covered_by[month].has(removed) }
  claim country_record(now, month) == country_record(was, month)

  same_names_without(was.lists[month], was.networks, removed)
  prove every at, region in was.regions {
    region_record(now.regions[at], now.networks, month)
      == region_record(region, was.networks, month)
  } by {
    same_names_without(region.covered_by[month], was.networks, removed)
  }
}

pub proof fn network_removed(
  now: [Frozen<Country>],
  was: [Frozen<Country>],
  country: Size,
  removed: NetworkId,
  closed: MonthCount,
) {
  require country < was.size,
    now.size == was.size,
    every at, other in was { at == country or now[at] == other }
  require now[country].is_without(was[country].value, removed),
    not was[country].has_in_closed_month(removed, closed)
  claim keeps_months(now, was, closed)

  prove every month in 0..closed { month_record(now, month) == month_record(was, month) } by {
    country_without_network(now[country].value, was[country].value, removed, month)
    same_countries(now, was, month)
  }
}

// An item that a filter would drop may as well be removed first.
proof fn drop_early<T: Exact, U: Exact>(
  items: [T],
  at: Size,
  record: fn(T) -> U,
  is_kept: fn(U) -> Bool,
) {
  require at < items.size, not is_kept(record(items[at]))
  claim identical(items.without(at).map(record).filter(is_kept), items.map(record).filter(is_kept))
}

proof fn regions_without(regions: [Region], networks: [Network], at: Size, month: Month) {
  require at < regions.size, regions[at].demand[month] == 0, regions[at].covered_by[month].size == 0
  claim region_records(regions.without(at), networks, month)
    == region_records(regions, networks, month)

  drop_early(
    regions,
    at,
    region => region_record(region, networks, month),
    region => region.demand > 0 or region.covered_by.size > 0,
  )
}

pub proof fn region_removed(
  now: [Frozen<Country>],
  was: [Frozen<Country>],
  country: Size,
  removed: Size,
  closed: MonthCount,
) {
  require country < was.size,
    now.size == was.size,
    every at, other in was { at == country or now[at] == other }
  require removed < was[country].regions.size,
    not was[country].regions[removed].is_in_closed_month(closed)
  require now[country].value == Country { ..was[country].value, regions: now[country].regions }
  require now[country].regions == was[country].regions.without(removed)
  claim keeps_months(now, was, closed)

  prove every month in 0..closed { month_record(now, month) == month_record(was, month) } by {
    regions_without(was[country].regions, was[country].networks, removed, month)
  }
}

pub proof fn country_removed(was: [Frozen<Country>], removed: Size, closed: MonthCount) {
  require removed < was.size, not was[removed].is_in_closed_month(closed)
  claim keeps_months(was.without(removed), was, closed)

  prove every month in 0..closed {
    month_record(was.without(removed), month) == month_record(was, month)
  } by {
    prove was[removed].lists[..closed][month].size == 0
    prove region_records(was[removed].regions, was[removed].networks, month).size == 0
    drop_early(
      was,
      removed,
      country => country_record(country.value, month),
      country => country.list.size > 0 or country.regions.size > 0,
    )
  }
}
