// Prices a spell without making it. A search prices hundreds of thousands of them, so this routes
// only the spell's country, once for each swap, and reprices only the deals whose GB would change.
import ./amounts { Cents }
import ./country { Country, Swap, put_ahead }
import ./forecast { Forecast, Outcome }
import ./month { Month }
import ./plan { Plan, Spell }
import ./traffic { route, route_by }

// The GB that a swap would add to a deal in each month, or take from it.
pub data Shift { deal: Size, gb: List<Int> }

// A deal's year as it is, and as a spell would leave it.
pub data DealChange { deal: Size, before: Outcome, after: Outcome }

// What a spell would do: each deal whose GB would change, in the order of the plan's deals.
pub data Quote { spell: Spell, changes: List<DealChange> }

// The GB that each network would gain or lose if a swap were made in one month.
fn gains(country: Country, swap: Swap, month: Month) -> List<Int> {
  var list = copy country.lists[month]
  put_ahead(edit list, swap)
  (before, after) = (route(country, month), route_by(list, country, month))
  List.filled_by(country.networks.size, id => after.carried[id] - before.carried[id])
}

fn deal_gain(deal: Size, country: Country, gains: [Int]) -> Int {
  var total = 0
  for id, network in country.networks {
    if network.deal == deal { total += gains[id] }
  }

  total
}

// A shift for each deal that a country has a network in. The two networks pass any that's between
// them, so a swap can change more deals than their own.
pub fn shifts_of(country: Country, swap: Swap) -> List<Shift> {
  months = List.filled_by(12, month => gains(country, swap, month))
  var deals = List<Size>()
  for network in country.networks { deals.push_unique(network.deal) }
  deals.sort()
  deals.map(deal => Shift { deal, gb: months.map(month => deal_gain(deal, country, month)) })
}

// `year` is the plan's forecast, and `shifts` are those of the spell's country and swap.
pub fn Quote.new(plan: Plan, year: Forecast, shifts: [Shift], spell: Spell) -> Quote {
  var changes = List<DealChange>()
  for shift in shifts {
    gb = shift.gb[spell.first..spell.last + 1].sum()
    if gb == 0 { continue }
    before = year.deals[shift.deal]
    after = Outcome(plan.deals[shift.deal].terms, before.volume + gb)
    changes.push(DealChange { deal: shift.deal, before, after })
  }

  Quote { spell, changes }
}

pub fn Quote.bill_change(self) -> Cents {
  @changes.sum(change => change.after.bill - change.before.bill)
}

// How many more promises would be missed. It's negative if fewer would.
pub fn Quote.missed_change(self) -> Int {
  @changes.sum(change => Int(change.after.shortfall > 0) - Int(change.before.shortfall > 0))
}

pub fn Quote.shortfall_change(self, deal: Size) -> Int {
  change = @changes.first_where(change => change.deal == deal) else return 0
  change.after.shortfall - change.before.shortfall
}

// Whether no deal would be further short of its promise.
pub fn Quote.is_safe(self) -> Bool {
  @changes.all(change => change.after.shortfall <= change.before.shortfall)
}
