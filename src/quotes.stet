// Prices a spell without making it. A search prices hundreds of thousands of them, so this routes
// only the spell's country, once for each swap, and reprices only the deals whose GB would change.
part proofs/quotes

import ./amounts { Cents }
import ./country { Country, NetworkId, Swap, is_swapped, put_ahead }
import ./forecast {
  Outcome, are_outcomes, bill_for, carried_for, counted_for, shortfall_for, year_bill,
  year_missed_promises, year_shortfall, year_volume,
}
import ./month { Month }
import ./plan { Plan, Spell }
import ./traffic { landing_on, route, route_by }

// The GB that a swap would add to a deal in each month, or take from it.
pub data Shift { deal: Size, gb: List<Int> }

// A deal's year as it is, and as a spell would leave it.
pub data DealChange { deal: Size, before: Outcome, after: Outcome }

// What a spell would do: each deal whose GB would change, in the order of the plan's deals.
pub data Quote { spell: Spell, changes: List<DealChange> }

spec fn swapped(list: [NetworkId], swap: Swap) -> [NetworkId] {
  if list.find(swap.rising) is some(lower)
      and list.find(swap.falling) is some(upper)
      and upper < lower {
    list.with_item_at(upper, swap.rising).with_item_at(lower, swap.falling)
  } else {
    list
  }
}

spec fn network_gain(id: NetworkId, country: Country, swap: Swap, month: Month) -> Int {
  list = country.lists[month]
  landing_on(id, swapped(list, swap), country.regions, month)
    - landing_on(id, list, country.regions, month)
}

// What the first `count` networks of a country would gain for a deal.
spec fn gain_for(deal: Int, country: Country, count: Int, swap: Swap, month: Month) -> Int {
  if count <= 0 or count > country.networks.size { return 0 }
  gain_for(deal, country, count - 1, swap, month)
    + if country.networks[count - 1].deal == deal {
      network_gain(count - 1, country, swap, month)
    } else {
      0
    }
}

spec fn spell_gain(plan: Plan, spell: Spell, deal: Int) -> Int {
  country = plan.countries.get(spell.country) else return 0
  range_list(spell.first, spell.last + 1)
    .sum(month => gain_for(deal, country.value, country.networks.size, spell.swap, month))
}

// The year's figures with a spell. `made_as_priced` shows that making the spell gives them.
pub spec fn volume_with(plan: Plan, spell: Spell, deal: Int) -> Int {
  year_volume(plan, deal) + spell_gain(plan, spell, deal)
}

pub spec fn bill_with(plan: Plan, spell: Spell) -> Int {
  range_list(0, plan.deals.size).sum(deal => bill_for(plan, deal, volume_with(plan, spell, deal)))
}

pub spec fn missed_with(plan: Plan, spell: Spell) -> Int {
  range_list(0, plan.deals.size)
    .count(deal => volume_with(plan, spell, deal) < plan.deals[deal].terms.promise)
}

pub spec fn shortfall_with(plan: Plan, spell: Spell, deal: Int) -> Int {
  shortfall_for(plan, deal, volume_with(plan, spell, deal))
}

pub spec fn is_safe_spell(plan: Plan, spell: Spell) -> Bool {
  every deal in 0..plan.deals.size {
    shortfall_with(plan, spell, deal) <= year_shortfall(plan, deal)
  }
}

pub proof fn made_as_priced(plan: Plan, spell: Spell, after: Plan) {
  require after.is_spell_of(plan, spell)
  claim every deal in 0..plan.deals.size {
    year_volume(after, deal) == volume_with(plan, spell, deal)
  } by {
    volume_after(plan, spell, after, deal)
  }

  claim year_bill(after) == bill_with(plan, spell)
  claim year_missed_promises(after) == missed_with(plan, spell)
  claim every deal in 0..plan.deals.size {
    year_shortfall(after, deal) == shortfall_with(plan, spell, deal)
  }
}

// Whether there's a right shift for each deal that the country has a network in, in their order.
pub spec fn are_shifts(shifts: [Shift], country: Country, swap: Swap) -> Bool {
  (every at, shift in shifts {
    every earlier in shifts[..at] { earlier.deal < shift.deal }
  })
    and (every network in country.networks {
      any shift in shifts { shift.deal == network.deal }
    })
    and every shift in shifts {
      (any network in country.networks { network.deal == shift.deal })
        and shift.gb.size == 12
        and every month in 0..12 {
          shift.gb[month] == gain_for(shift.deal, country, country.networks.size, swap, month)
        }
    }
}

spec fn DealChange.is_for(self, plan: Plan, spell: Spell) -> Bool {
  @deal < plan.deals.size
    and @before.is_for(plan.deals[@deal].terms, year_volume(plan, @deal))
    and @after.is_for(plan.deals[@deal].terms, volume_with(plan, spell, @deal))
    and @after.volume != @before.volume
}

// Whether the quote has just the deals whose GB would change, once each, with the right figures.
pub spec fn Quote.is_for(self, plan: Plan) -> Bool {
  (every at, change in @changes {
    every earlier in @changes[..at] { earlier.deal < change.deal }
  })
    and (every change in @changes { change.is_for(plan, @spell) })
    and every deal in 0..plan.deals.size {
      spell_gain(plan, @spell, deal) == 0 or any change in @changes { change.deal == deal }
    }
}

// The GB that each of a country's deals would gain or lose if a swap were made in one month.
fn gains(deals: [Size], country: Country, swap: Swap, month: Month) -> List<Int> {
  proved require deals.all_distinct(deal => deal)
  claim result.size == deals.size
  claim every at, deal in deals {
    result[at] == gain_for(deal, country, country.networks.size, swap, month)
  }

  var list = copy country.lists[month]
  put_ahead(edit list, swap)
  (before, after) = (route(country, month), route_by(list, country, month))
  var gb = List.filled(deals.size, 0)
  for id, network in country.networks {
    invariant every at, deal in deals { gb[at] == gain_for(deal, country, id, swap, month) }

    at = deals.find(network.deal) else panic("the country's deals are all there")
    gb[at] += after.carried[id] - before.carried[id]
  }

  gb
}

// A shift for each deal that a country has a network in. The two networks pass any that's between
// them, so a swap can change more deals than their own.
pub fn shifts_of(country: Country, swap: Swap) -> List<Shift> {
  claim are_shifts(result, country, swap)

  var deals = List<Size>()
  for network in country.networks { deals.push_unique(network.deal) }
  prove deals.all_distinct(deal => deal)
  deals.sort()

  prove every at, deal in deals {
    every earlier in deals[..at] { earlier < deal }
  }

  prove every network in country.networks { deals.has(network.deal) }
  prove every deal in deals {
    any network in country.networks { network.deal == deal }
  }

  months = List.filled_by(12, month => gains(deals, country, swap, month))
  shifts =
    List.filled_by(deals.size, at => Shift { deal: deals[at], gb: months.map(month => month[at]) })
  prove every at, deal in deals { shifts[at].deal == deal }
  shifts
}

pub fn Quote.new(plan: Plan, outcomes: [Outcome], shifts: [Shift], spell: Spell) -> Quote {
  proved require are_outcomes(outcomes, plan) and spell.country < plan.countries.size
  proved require are_shifts(shifts, plan.countries[spell.country].value, spell.swap)
  claim result.spell == spell and result.is_for(plan)

  var changes = List<DealChange>()
  for at, shift in shifts {
    invariant every later in shifts[at..] {
      every change in changes { change.deal < later.deal }
    }

    gb = shift.gb[spell.first..spell.last + 1].sum()
    prove gb == spell_gain(plan, spell, shift.deal)
    if gb == 0 { continue }
    before = outcomes[shift.deal]
    after = Outcome(plan.deals[shift.deal].terms, before.volume + gb)
    changes.push(DealChange { deal: shift.deal, before, after })
  }

  prove every deal in 0..plan.deals.size {
    spell_gain(plan, spell, deal) == 0 or any shift in shifts { shift.deal == deal }
  } by {
    gains_need_a_network(plan, spell, deal)
  }

  Quote { spell, changes }
}

// Updates a plan's outcomes to those that the spell would give.
pub fn Quote.apply_to(self, edit outcomes: [Outcome]) {
  claim every plan: Plan {
    if @is_for(plan) and are_outcomes(old outcomes, plan) {
      every deal, outcome in outcomes {
        outcome.is_for(plan.deals[deal].terms, volume_with(plan, @spell, deal))
      }
    }
  }

  for at, change in @changes {
    invariant every deal, outcome in outcomes {
      if (any done in @changes[..at] { done.deal == deal }) {
        any done in @changes[..at] { done.deal == deal and outcome == done.after }
      } else {
        outcome == (old outcomes)[deal]
      }
    }

    outcomes[change.deal] = change.after
  }
}

pub fn Quote.bill_change(self) -> Cents {
  claim every plan: Plan {
    if @is_for(plan) { result == bill_with(plan, @spell) - year_bill(plan) }
  } by {
    bill_is_exact(self, plan)
  }

  @changes.sum(change => change.after.bill - change.before.bill)
}

// How many more promises would be missed. It's negative if fewer would.
pub fn Quote.missed_change(self) -> Int {
  claim every plan: Plan {
    if @is_for(plan) {
      result == missed_with(plan, @spell) - year_missed_promises(plan)
    }
  } by {
    missed_is_exact(self, plan)
  }

  @changes.sum(change => Int(change.after.shortfall > 0) - Int(change.before.shortfall > 0))
}

pub fn Quote.shortfall_change(self, deal: Size) -> Int {
  claim every plan: Plan {
    if @is_for(plan) {
      result == shortfall_with(plan, @spell, deal) - year_shortfall(plan, deal)
    }
  }

  change = @changes.first_where(change => change.deal == deal) else return 0
  change.after.shortfall - change.before.shortfall
}

// Whether no deal would be further short of its promise.
pub fn Quote.is_safe(self) -> Bool {
  claim every plan: Plan {
    if @is_for(plan) { result == is_safe_spell(plan, @spell) }
  }

  @changes.all(change => change.after.shortfall <= change.before.shortfall)
}
