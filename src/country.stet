// One country: its networks, its regions, and its preference list in each month.
part proofs/country

import ./amounts { Demand }
import ./month { Month, MonthCount }
import ./name { Name, NameError }

// A position in a country's `networks`. It isn't a rank, and doesn't change with the lists.
pub type NetworkId = Size

// A list of networks for each month: those that are preferred, or those that cover a region.
pub type Lists = [List<NetworkId>; 12]

// `deal` is a position in the plan's deals. There's just one, so no traffic is billed twice, and
// none is free for want of a deal.
pub data Network { name: Name, deal: Size }

// An area in which the same networks can be reached everywhere.
pub data Region {
  name: Name,
  demand: [Demand; 12] = [0; 12],
  // Each month's are sorted, so that the same coverage compares equal.
  covered_by: Lists = [[]; 12],
}

pub data Country {
  name: Name,
  networks: List<Network> = [],
  regions: List<Region> = [],
  // The most preferred network comes first. An open month lists each network once. A closed month
  // lacks those that were added after it closed.
  lists: Lists = [[]; 12],
}

// Whether each id is one of the first `count` networks, and none appears twice.
pub spec fn are_networks(ids: [NetworkId], count: Int) -> Bool {
  ids.all_distinct(id => id) and every id in ids { id < count }
}

pub spec fn has_all(list: [NetworkId], count: Int) -> Bool {
  every id in 0..count { list.has(id) }
}

// Whether every position in the country refers to something, and each open month lists each network
// exactly once.
pub spec fn Country.is_consistent(self, deal_count: Int, closed: MonthCount) -> Bool {
  (every network in @networks { network.deal < deal_count })
    and (every month in 0..12 { are_networks(@lists[month], @networks.size) })
    and (every month in closed..12 { has_all(@lists[month], @networks.size) })
    and every region in @regions {
      every month in 0..12 { are_networks(region.covered_by[month], @networks.size) }
    }
}

pub spec fn Country.has_unique_names(self) -> Bool {
  @networks.all_distinct(network => network.name.key)
    and @regions.all_distinct(region => region.name.key)
}

// A reorder that puts one network ahead of another.
pub data Swap { rising: NetworkId, falling: NetworkId }

pub fn Swap.reversed(self) -> Swap { Swap { rising: @falling, falling: @rising } }

pub fn Country.describe(self, swap: Swap) -> Text {
  "{@networks[swap.rising].name.text} over {@networks[swap.falling].name.text}"
}

pub fn Country.find_network(self, name: Name) -> NetworkId? {
  @networks.find_where(network => network.name.matches(name))
}

pub fn Country.find_region(self, name: Name) -> Size? {
  @regions.find_where(region => region.name.matches(name))
}

// The new network goes to the bottom of each open month's list, and covers nothing yet.
pub fn Country.add_network(edit self, network: Network, closed: MonthCount) {
  if @find_network(network.name) is not none { fail NameError.taken }
  for month in closed..12 { @lists[month].push(@networks.size) }
  @networks.push(network)
}

pub fn Country.replace_network(edit self, id: NetworkId, network: Network) {
  if @find_network(network.name) is some(other) and other != id { fail NameError.taken }
  @networks[id] = network
}

// What a position becomes when another item is removed from the same list.
pub spec fn shifted(position: Size, removed: Size) -> Size {
  if position > removed { position - 1 } else { position }
}

// The other networks, in the same order, by their new ids.
pub spec fn remaining(ids: [NetworkId], removed: NetworkId) -> [NetworkId] {
  ids.filter(id => id != removed).map(id => shifted(id, removed))
}

// Whether this is `was` without one network. The others keep their names, deals, order and
// coverage.
pub spec fn Country.is_without(self, was: Country, removed: NetworkId) -> Bool {
  @name == was.name
    and removed < was.networks.size
    and @networks == was.networks.without(removed)
    and (every month in 0..12 { @lists[month] == remaining(was.lists[month], removed) })
    and @regions.size == was.regions.size
    and every at, region in was.regions { @regions[at].is_without(region, removed) }
}

pub fn Country.remove_network(edit self, id: NetworkId) {
  claim @is_without(old self, id)
  claim every deal_count: Size {
    every closed: MonthCount {
      if (old self).is_consistent(deal_count, closed) { @is_consistent(deal_count, closed) }
    }
  }

  _ = @networks.remove(id)
  remove_from_months(edit @lists, id)
  for edit region in @regions { remove_from_months(edit region.covered_by, id) }
}

spec fn Region.is_without(self, was: Region, removed: NetworkId) -> Bool {
  @name == was.name and @demand == was.demand and every month in 0..12 {
    @covered_by[month] == remaining(was.covered_by[month], removed)
  }
}

fn remove_from_months(edit months: Lists, removed: NetworkId) {
  claim every month in 0..12 { months[month] == remaining((old months)[month], removed) }

  for edit ids in months { remove_id(edit ids, removed) }
}

// The networks after a removed one move down, so their ids do too.
fn remove_id(edit ids: List<NetworkId>, removed: NetworkId) {
  claim ids == remaining(old ids, removed)

  ids.retain(id => id != removed)
  for edit id in ids {
    if id > removed { id -= 1 }
  }
}

// Whether this is `was`, with the networks that one month's list lacked put after those that it
// had.
pub spec fn Country.is_completion_of(self, was: Country, month: Month) -> Bool {
  self == Country { ..was, lists: @lists }
    and (every other in 0..12 { other == month or @lists[other] == was.lists[other] })
    and was.lists[month].is_prefix_of(@lists[month])
    and has_all(@lists[month], @networks.size)
    and if are_networks(was.lists[month], @networks.size) {
      are_networks(@lists[month], @networks.size)
    }
}

// Puts the networks that a month's list lacks at its bottom.
pub fn Country.complete_list(edit self, month: Month) {
  claim @is_completion_of(old self, month)

  for network in 0..@networks.size { @lists[month].push_unique(network) }
}

pub fn Country.add_region(edit self, name: Name) {
  if @find_region(name) is not none { fail NameError.taken }
  @regions.push(Region { name })
}

pub fn Country.rename_region(edit self, region: Size, name: Name) {
  if @find_region(name) is some(other) and other != region { fail NameError.taken }
  @regions[region].name = name
}

// Whether both networks are listed, and the rising one is still behind.
pub fn is_pending(swap: Swap, list: [NetworkId]) -> Bool {
  list.find(swap.rising) is some(lower) and list.find(swap.falling) is some(upper) and upper < lower
}

// Whether `after` is all that a swap makes of a list. If it's pending, the two networks trade
// places. Every other network keeps its rank.
pub spec fn is_swapped(after: [NetworkId], before: [NetworkId], swap: Swap) -> Bool {
  if before.find(swap.rising) is some(lower)
      and before.find(swap.falling) is some(upper)
      and upper < lower {
    after == before.with_item_at(upper, swap.rising).with_item_at(lower, swap.falling)
  } else {
    after == before
  }
}

// Has the two networks trade places, unless the rising one is ahead already.
pub fn put_ahead(edit list: List<NetworkId>, swap: Swap) {
  claim is_swapped(list, old list, swap)

  // These follow, and stay as a plain check on `is_swapped`, which defines every kind of reorder.
  // The rising network ends up ahead, none is dropped, and no other moves.
  claim not is_pending(swap, list)
  claim is_permutation(list, old list)
  claim every rank, network in old list {
    network == swap.rising or network == swap.falling or list[rank] == network
  }

  lower = list.find(swap.rising) else return
  upper = list.find(swap.falling) else return
  if upper < lower { list.swap(upper, lower) }
}

// Makes a swap from `start` until just before `end`. Each month's own list is edited, so the other
// networks keep the ranks that were planned for them. But the two pass any network that's between
// them, and that can reverse an earlier swap.
pub fn Country.reorder(edit self, swap: Swap, start: Month, end: MonthCount = 12) {
  claim self == Country { ..old self, lists: @lists }
  claim every month in 0..12 { start <= month < end or @lists[month] == (old @lists)[month] }
  claim every month in start..end { is_swapped(@lists[month], (old @lists)[month], swap) }
  claim every deal_count: Size {
    every closed: MonthCount {
      if (old self).is_consistent(deal_count, closed) { @is_consistent(deal_count, closed) }
    }
  }

  for month in start..end { put_ahead(edit @lists[month], swap) }
}

// Whether the region has demand or coverage in a closed month.
pub fn Region.is_in_closed_month(self, closed: MonthCount) -> Bool {
  any month in 0..closed { @demand[month] > 0 or not @covered_by[month].is_empty() }
}

pub fn Country.is_in_closed_month(self, closed: MonthCount) -> Bool {
  @lists[..closed].any(list => not list.is_empty())
    or @regions.any(region => region.is_in_closed_month(closed))
}

// In a file that was written by hand, a network may cover a region in a month that doesn't list it.
pub fn Country.has_in_closed_month(self, network: NetworkId, closed: MonthCount) -> Bool {
  any month in 0..closed {
    @lists[month].has(network) or @regions.any(region => region.covered_by[month].has(network))
  }
}

// Whether this is `was`, with new demand in just the months that there are figures for.
pub spec fn Region.has_demand_set(self, was: Region, start: Month, demand: [Demand]) -> Bool {
  @name == was.name and @covered_by == was.covered_by and every month in 0..12 {
    @demand[month] == (demand.get(month - start) else was.demand[month])
  }
}

// Sets the demand of consecutive months.
pub fn Region.set_demand(edit self, start: Month, demand: [Demand]) {
  require start + demand.size <= 12
  claim @has_demand_set(old self, start, demand)

  for offset, volume in demand { @demand[start + offset] = volume }
}

// Whether this is `was`, with just one network's coverage set from `start` on.
pub spec fn Region.has_coverage_set(
  self,
  was: Region,
  start: Month,
  network: NetworkId,
  is_covered: Bool,
) -> Bool {
  @name == was.name
    and @demand == was.demand
    and (every month in 0..start { @covered_by[month] == was.covered_by[month] })
    and every month in start..12 {
      is_set(@covered_by[month], was.covered_by[month], network, is_covered)
    }
}

// Sets whether a network covers the region, from `start` to the end of the year.
pub fn Region.set_coverage(edit self, start: Month, network: NetworkId, is_covered: Bool) {
  claim @has_coverage_set(old self, start, network, is_covered)

  for month in start..12 { set_member(edit @covered_by[month], network, is_covered) }
}

pub spec fn Region.changes_coverage_in(self, month: Month, network: NetworkId) -> Bool {
  month > 0 and @covered_by[month].has(network) != @covered_by[month - 1].has(network)
}

// The first month after `start` in which a network's coverage starts or stops.
pub fn Region.next_coverage_change(self, start: Month, network: NetworkId) -> Month? {
  claim if result is some(first) { first > start and @changes_coverage_in(first, network) }
  claim every month in start + 1..(result else 12) { not @changes_coverage_in(month, network) }

  for month in start + 1..12 {
    if @covered_by[month].has(network) != @covered_by[start].has(network) { return month }
  }

  none
}

// Whether `after` is `before`, in any order, with just this network put in or left out.
spec fn is_set(after: [NetworkId], before: [NetworkId], network: NetworkId, is_in: Bool) -> Bool {
  after.has(network) == is_in
    and (every id in before { id == network or after.has(id) })
    and (every id in after { id == network or before.has(id) })
    and if before.all_distinct(id => id) { after.all_distinct(id => id) }
}

fn set_member(edit ids: List<NetworkId>, network: NetworkId, is_in: Bool) {
  claim is_set(ids, old ids, network, is_in)

  if is_in { ids.push_unique(network) } else { ids.retain(id => id != network) }
  ids.sort()
}

// A run of months that have the same list, or the same coverage.
pub data Period { first: Month, last: Month, networks: List<NetworkId> }

// Whether the runs go from January to just before `end`, with no gap or overlap, and each has the
// networks of all of its months.
pub spec fn describes(runs: [Period], months: Lists, end: Int) -> Bool {
  if runs.is_empty() { return end == 0 }
  runs[0].first == 0
    and runs[runs.size - 1].last == end - 1
    and (every at in 1..runs.size { runs[at].first == runs[at - 1].last + 1 })
    and every run in runs {
      run.first <= run.last
        and every month in run.first..run.last + 1 { months[month] == run.networks }
    }
}

pub fn periods(months: Lists) -> List<Period> {
  claim describes(result, months, 12)

  var runs = List<Period>()
  for month, networks in months {
    if month > 0 and networks == months[month - 1] {
      runs[runs.size - 1].last = month
    } else {
      runs.push(Period { first: month, last: month, networks })
    }
  }

  runs
}

pub spec fn Country.are_names_of(self, names: [Text], ids: [NetworkId]) -> Bool {
  names.size == ids.size
    and every at, id in ids { id < @networks.size and names[at] == @networks[id].name.text }
}

pub fn Country.network_names(self, ids: [NetworkId]) -> List<Text> {
  claim @are_names_of(result, ids)

  ids.map(id => @networks[id].name.text)
}
