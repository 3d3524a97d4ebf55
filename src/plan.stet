// Everything that the manager has entered for one year, and the ways in which it can change.
//
// Countries, regions, networks and deals are given by their positions.
import ./amounts { Demand }
import ./country { Country, Network, NetworkId, Region, Swap, is_pending, is_swapped, shifted }
import ./deal { Deal }
import ./history { keeps_months }
import ./month { Month, MonthCount }
import ./name { Name, NameError }

pub type Plan {
  // These are frozen so that copies of a plan share the countries that haven't changed.
  pub readonly countries: List<Frozen<Country>> = [],
  pub readonly deals: List<Deal> = [],
  // Months close in order, so this many are closed, starting with January.
  pub readonly closed: MonthCount = 0,
}
  // Every network is in a deal that exists, and is on each open month's list exactly once.
  claim every country in @countries { country.is_consistent(@deals.size, @closed) }
  // The file refers to things by name, so a plan that repeated one couldn't be opened again.
  claim @deals.all_distinct(deal => deal.name.key)
  claim @countries.all_distinct(country => country.name.key)
  claim every country in @countries { country.has_unique_names() }
  // A change that's refused leaves the plan as it was.
  claim every method {
    if fails { self == old self }
  }
  // A closed month keeps its lists, demand and coverage. The edits that change a name have claims
  // of their own, and `restore_country` is only for opening a file.
  claim every method except [rename_country, rename_region, replace_network, restore_country] {
    keeps_months(@countries, old @countries, @closed)
  }
  claim every method except [close_month, reopen_month] { @closed == old @closed }

pub table Refusal | message: Str {
  month_closed    | "That month is closed."
  in_closed_month | "That's part of a closed month, so it can't be removed."
  deal_in_use     | "That deal still has networks."
  past_december   | "Those figures run past December."
  all_closed      | "Every month is closed."
  none_closed     | "No month is closed."
}

// A swap in one country that lasts from one month to that or a later one.
pub data Spell { country: Size, swap: Swap, first: Month, last: Month } where first <= last

// Whether nothing differs from `before`, apart from one country.
spec fn Plan.differs_only_in(self, country: Size, before: Plan) -> Bool {
  @closed == before.closed
    and @deals == before.deals
    and @countries.size == before.countries.size
    and every at, was in before.countries { at == country or @countries[at] == was }
}

spec fn Plan.differs_only_in_region(self, country: Size, region: Size, before: Plan) -> Bool {
  if not @differs_only_in(country, before) or country >= @countries.size { return false }
  (now, was) = (@countries[country].value, before.countries[country].value)
  now == Country { ..was, regions: now.regions }
    and now.regions.size == was.regions.size
    and every at, other in was.regions { at == region or now.regions[at] == other }
}

pub fn Plan.new() -> Plan { Plan {} }

pub fn Plan.is_closed(self, month: Month) -> Bool { month < @closed }

pub fn Plan.close_month(edit self) {
  claim fails == (old @closed == 12)
  claim if succeeds { self == Plan { ..old self, closed: old @closed + 1 } }

  @closed = MonthCount.of(@closed + 1) else fail Refusal.all_closed
}

pub fn Plan.reopen_month(edit self) {
  claim fails == (old @closed == 0)
  claim if succeeds {
    @closed == old @closed - 1
      and @deals == old @deals
      and @countries.size == old @countries.size
      and every at, was in old @countries { @countries[at].is_completion_of(was.value, @closed) }
  }

  month = Month.of(@closed - 1) else fail Refusal.none_closed
  for edit country in @countries {
    country.edit_value(reopened => reopened.complete_list(month))
  }

  @closed = month
  proof history.edited_in_place(@countries, old @countries, old @deals.size, @closed)
}

pub fn Plan.find_deal(self, name: Name) -> Size? {
  @deals.find_where(deal => deal.name.matches(name))
}

pub fn Plan.add_deal(edit self, deal: Deal) {
  claim fails == any other in old @deals { other.name.matches(deal.name) }
  claim if succeeds {
    @deals == old @deals + [deal] and @countries == old @countries
  }

  if @find_deal(deal.name) is not none { fail NameError.taken }
  @deals.push(deal)
}

pub fn Plan.replace_deal(edit self, at: Size, deal: Deal) {
  claim if succeeds {
    @deals == (old @deals).with_item_at(at, deal) and @countries == old @countries
  }

  if @find_deal(deal.name) is some(other) and other != at { fail NameError.taken }
  @deals[at] = deal
}

pub fn Plan.remove_deal(edit self, deal: Size) {
  claim succeeds == every country in old @countries {
    every network in country.networks { network.deal != deal }
  }

  claim if succeeds { @deals == (old @deals).without(deal) }

  // Every network is still in the deal that it was in, and nothing else in a country changes.
  claim @countries.size == old @countries.size and every at, was in old @countries {
    now = @countries[at]
    now.value == Country { ..was.value, networks: now.networks }
      and now.networks.size == was.networks.size
      and every id, network in was.networks {
        now.networks[id].name == network.name
          and @deals[now.networks[id].deal] == (old @deals)[network.deal]
      }
  }

  if @countries.any(country => country.networks.any(network => network.deal == deal)) {
    fail Refusal.deal_in_use
  }

  _ = @deals.remove(deal)
  for edit country in @countries {
    country.edit_value(changed => {
      for edit network in changed.networks {
        if network.deal > deal { network.deal -= 1 }
      }
    })
  }

  proof history.edited_in_place(@countries, old @countries, old @deals.size, @closed)
}

fn Plan.find_country(self, name: Name) -> Size? {
  @countries.find_where(country => country.name.matches(name))
}

pub fn Plan.add_country(edit self, name: Name) { @restore_country(Country { name }) }

// Adds a country with all that it holds, as read from a file.
pub fn Plan.restore_country(edit self, take country: Country) {
  proved require country.is_consistent(@deals.size, @closed) and country.has_unique_names()

  if @find_country(country.name) is not none { fail NameError.taken }
  @countries.push(Frozen.of(country))
}

pub fn Plan.rename_country(edit self, country: Size, name: Name) {
  claim @differs_only_in(country, old self)
  claim if succeeds {
    @countries[country].value == Country { ..(old @countries)[country].value, name }
  }

  if @find_country(name) is some(other) and other != country { fail NameError.taken }
  @countries[country].edit_value(changed => changed.name = name)
}

pub fn Plan.remove_country(edit self, country: Size) {
  claim fails == (old @countries)[country].is_in_closed_month(@closed)
  claim if succeeds {
    @countries == (old @countries).without(country) and @deals == old @deals
  }

  if @countries[country].is_in_closed_month(@closed) { fail Refusal.in_closed_month }
  _ = @countries.remove(country)
  proof history.country_removed(old @countries, country, @closed)
}

pub fn Plan.add_network(edit self, country: Size, network: Network) {
  require network.deal < @deals.size
  claim fails
    == any other in (old @countries)[country].networks { other.name.matches(network.name) }
  claim @differs_only_in(country, old self)
  claim if succeeds {
    (now, was) = (@countries[country], (old @countries)[country])
    now.networks == was.networks + [network]
      and now.regions == was.regions
      and every month in @closed..12 { now.lists[month] == was.lists[month] + [was.networks.size] }
  }

  closed = @closed
  @countries[country].edit_value(changed => changed.add_network(network, closed))
  proof history.edited_in_place(@countries, old @countries, old @deals.size, @closed)
}

pub fn Plan.replace_network(edit self, country: Size, id: NetworkId, network: Network) {
  require network.deal < @deals.size
  claim @differs_only_in(country, old self)
  claim if succeeds {
    (now, was) = (@countries[country].value, (old @countries)[country].value)
    now == Country { ..was, networks: now.networks }
      and now.networks == was.networks.with_item_at(id, network)
  }

  @countries[country].edit_value(changed => changed.replace_network(id, network))
}

pub fn Plan.remove_network(edit self, country: Size, id: NetworkId) {
  claim fails == (old @countries)[country].has_in_closed_month(id, @closed)
  claim @differs_only_in(country, old self)
  claim if succeeds {
    @countries[country].is_without((old @countries)[country].value, id)
  }

  // This follows, and stays because it names the harm: no network takes over another's name, deal
  // or coverage.
  claim if succeeds {
    (now, was) = (@countries[country], (old @countries)[country])
    every other, network in was.networks {
      other == id
        or now.networks[shifted(other, id)] == network and every at, region in was.regions {
          every month in 0..12 {
            now.regions[at].covered_by[month].has(shifted(other, id))
              == region.covered_by[month].has(other)
          }
        }
    }
  }

  if @countries[country].has_in_closed_month(id, @closed) { fail Refusal.in_closed_month }
  @countries[country].edit_value(changed => changed.remove_network(id))
  proof history.network_removed(@countries, old @countries, country, id, @closed)
}

pub fn Plan.add_region(edit self, country: Size, name: Name) {
  @countries[country].edit_value(changed => changed.add_region(name))
}

pub fn Plan.rename_region(edit self, country: Size, region: Size, name: Name) {
  claim if succeeds {
    @differs_only_in_region(country, region, old self)
      and @countries[country].regions[region]
        == Region { ..(old @countries)[country].regions[region], name }
  }

  @countries[country].edit_value(changed => changed.rename_region(region, name))
}

pub fn Plan.remove_region(edit self, country: Size, region: Size) {
  if @countries[country].regions[region].is_in_closed_month(@closed) {
    fail Refusal.in_closed_month
  }

  @countries[country].edit_value(changed => { _ = changed.regions.remove(region) })
  proof history.region_removed(@countries, old @countries, country, region, @closed)
}

// Sets a region's demand in consecutive months.
pub fn Plan.set_demand(edit self, country: Size, region: Size, start: Month, demand: [Demand]) {
  claim fails == (start < @closed or start + demand.size > 12)
  claim if succeeds {
    (now, was) = (@countries[country].regions[region], (old @countries)[country].regions[region])
    @differs_only_in_region(country, region, old self) and now.has_demand_set(was, start, demand)
  }

  if @is_closed(start) { fail Refusal.month_closed }
  if demand.size > 12 - start { fail Refusal.past_december }
  @countries[country].edit_value(changed => changed.regions[region].set_demand(start, demand))
  proof history.edited_in_place(@countries, old @countries, old @deals.size, @closed)
}

// Sets whether a network covers a region, from `start` to the end of the year.
pub fn Plan.set_coverage(
  edit self,
  country: Size,
  region: Size,
  start: Month,
  network: NetworkId,
  is_covered: Bool,
) {
  require network < @countries[country].networks.size
  claim fails == (start < @closed)
  claim if succeeds {
    (now, was) = (@countries[country].regions[region], (old @countries)[country].regions[region])
    @differs_only_in_region(country, region, old self)
      and now.has_coverage_set(was, start, network, is_covered)
  }

  if @is_closed(start) { fail Refusal.month_closed }
  @countries[country].edit_value(changed => {
    changed.regions[region].set_coverage(start, network, is_covered)
  })

  proof history.edited_in_place(@countries, old @countries, old @deals.size, @closed)
}

// Whether this is `before` with a swap made from `start` on. Only one plan fits that description.
pub spec fn Plan.is_reorder_of(
  self,
  before: Plan,
  country: Size,
  swap: Swap,
  start: Month,
) -> Bool {
  @closed == before.closed
    and @deals == before.deals
    and @countries.size == before.countries.size
    and every at, was in before.countries {
      now = @countries[at]
      now.value == Country { ..was.value, lists: now.lists } and every month in 0..12 {
        if at == country and month >= start {
          is_swapped(now.lists[month], was.lists[month], swap)
        } else {
          now.lists[month] == was.lists[month]
        }
      }
    }
}

// Reorders a country's list from `start` to the end of the year.
pub fn Plan.reorder(edit self, country: Size, swap: Swap, start: Month) {
  claim fails == (start < old @closed)

  // The rule: the two trade places in each month where the rising one is behind, and that's all.
  claim if succeeds { @is_reorder_of(old self, country, swap, start) }

  // The next two follow from the rule, and stay because they say plainly what harm it can't do.
  // No network is dropped from a list, so no traveler loses service.
  claim every at, before in old @countries {
    every month in 0..12 {
      is_permutation(@countries[at].lists[month], before.lists[month])
    }
  }

  // No third network changes its rank.
  claim every at, before in old @countries {
    every month in 0..12 {
      every rank, network in before.lists[month] {
        network == swap.rising
          or network == swap.falling
          or @countries[at].lists[month][rank] == network
      }
    }
  }

  if @is_closed(start) { fail Refusal.month_closed }
  @countries[country].edit_value(changed => changed.reorder(swap, start))
}

// Whether a month is open, and the rising network is already ahead from then to December.
pub spec fn Plan.is_planned_from(self, country: Size, swap: Swap, month: Month) -> Bool {
  country < @countries.size and month >= @closed and every later in month..12 {
    is_pending(swap.reversed(), @countries[country].lists[later])
  }
}

// The first month that a swap is planned from, if there is one.
pub fn Plan.planned_start(self, country: Size, swap: Swap) -> Month? {
  claim every month in 0..12 {
    @is_planned_from(country, swap, month) == (result is some(first) and first <= month)
  }

  lists = @countries[country].lists
  var first: Month? = none
  for month in reverse @closed..12 {
    if not is_pending(swap.reversed(), lists[month]) { break }
    first = month
  }

  first
}

// Whether this is `before` with a swap made from `start` on, and taken back from any earlier month
// that it was planned from. Only one plan fits that description.
pub spec fn Plan.is_schedule_of(
  self,
  before: Plan,
  country: Size,
  swap: Swap,
  start: Month,
) -> Bool {
  if not @differs_only_in(country, before) or country >= @countries.size { return false }
  (now, was) = (@countries[country].value, before.countries[country].value)
  now == Country { ..was, lists: now.lists } and every month in 0..12 {
    if month >= start {
      is_swapped(now.lists[month], was.lists[month], swap)
    } else if before.is_planned_from(country, swap, month) {
      is_swapped(now.lists[month], was.lists[month], swap.reversed())
    } else {
      now.lists[month] == was.lists[month]
    }
  }
}

// Has a swap begin in `start`. Unlike `reorder`, this puts off one that was planned for earlier.
pub fn Plan.schedule(edit self, country: Size, swap: Swap, start: Month) {
  claim fails == (start < old @closed)
  claim if succeeds { @is_schedule_of(old self, country, swap, start) }

  // This follows, and stays because it says the point plainly: the swap is made from `start`, and
  // isn't left to begin in the month before.
  claim if succeeds {
    (every month in start..12 { not is_pending(swap, @countries[country].lists[month]) })
      and if start > 0 and (old self).is_planned_from(country, swap, start - 1) {
        not @is_planned_from(country, swap, start - 1)
      }
  }

  if @is_closed(start) { fail Refusal.month_closed }
  planned = @planned_start(country, swap)
  @countries[country].edit_value(changed => {
    if planned is some(first) { changed.reorder(swap.reversed(), first, end: start) }
    changed.reorder(swap, start)
  })
}

// Whether this is `before` with a swap made in just a spell's months. Only one plan fits that
// description.
pub spec fn Plan.is_spell_of(self, before: Plan, spell: Spell) -> Bool {
  if not @differs_only_in(spell.country, before) or spell.country >= @countries.size {
    return false
  }

  has_spell(@countries[spell.country].value, before.countries[spell.country].value, spell)
}

// The same, for the spell's own country.
pub spec fn has_spell(now: Country, was: Country, spell: Spell) -> Bool {
  now == Country { ..was, lists: now.lists } and every month in 0..12 {
    if spell.first <= month <= spell.last {
      is_swapped(now.lists[month], was.lists[month], spell.swap)
    } else {
      now.lists[month] == was.lists[month]
    }
  }
}

pub fn Plan.make_spell(edit self, spell: Spell) {
  claim fails == (spell.first < old @closed)
  claim if succeeds { @is_spell_of(old self, spell) }

  if @is_closed(spell.first) { fail Refusal.month_closed }
  @countries[spell.country].edit_value(changed => {
    changed.reorder(spell.swap, spell.first, end: spell.last + 1)
  })
}
