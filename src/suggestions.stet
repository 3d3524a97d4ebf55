// Searches every country for its best spell.
import ./amounts { Cents }
import ./country { NetworkId, Swap }
import ./forecast { Forecast }
import ./plan { Plan, Spell }
import ./quotes { Quote, shifts_of }

// What a spell has to do to help: lower the year's bill, or reduce one deal's shortfall.
pub type Goal = savings | rescue(deal: Size)

// What a spell achieves, in the order that it matters. Lower is better.
data Merit is Ordered { shortfall_change: Int, bill_change: Cents, missed_change: Int }

// Where a spell stands among those of its country. Lower is better.
data Standing is Ordered {
  merit: Merit,
  extra_months: Int,
  first: Int,
  ranks_apart: Int,
  upper_rank: Int,
}

data Candidate { quote: Quote, standing: Standing }

fn merit_of(quote: Quote, goal: Goal) -> Merit {
  shortfall_change = if goal is :rescue(deal) { quote.shortfall_change(deal) } else { 0 }
  Merit { shortfall_change, bill_change: quote.bill_change(), missed_change: quote.missed_change() }
}

fn Merit.helps(self, goal: Goal) -> Bool {
  match goal {
    :savings => @bill_change < 0
    :rescue(_) => @shortfall_change < 0
  }
}

fn rank_of(network: NetworkId, list: [NetworkId]) -> Size {
  list.find(network) else panic("an open month lists every network")
}

// A spell is a candidate if it's safe and it helps.
fn candidate(plan: Plan, goal: Goal, take quote: Quote) -> Candidate? {
  merit = merit_of(quote, goal)
  if not quote.is_safe() or not merit.helps(goal) { return none }

  spell = quote.spell
  list = plan.countries[spell.country].lists[spell.first]
  (rising, falling) = (rank_of(spell.swap.rising, list), rank_of(spell.swap.falling, list))
  standing = Standing {
    merit,
    extra_months: spell.last - spell.first,
    first: spell.first,
    ranks_apart: (rising - falling).abs(),
    upper_rank: min(rising, falling),
  }

  Candidate { quote, standing }
}

fn keep_better(edit best: Candidate?, take other: Candidate?) {
  found = other else return
  if best is some(kept) and kept.standing <= found.standing { return }
  best = found
}

fn best_for_swap(plan: Plan, year: Forecast, goal: Goal, country: Size, swap: Swap) -> Candidate? {
  shifts = shifts_of(plan.countries[country].value, swap)
  var best: Candidate? = none
  for first in plan.closed..12 {
    for last in first..12 {
      quote = Quote(plan, year, shifts, Spell { country, swap, first, last })
      keep_better(edit best, candidate(plan, goal, quote))
    }
  }

  best
}

fn best_in_country(plan: Plan, year: Forecast, goal: Goal, country: Size) -> Candidate? {
  count = plan.countries[country].networks.size
  var best: Candidate? = none
  for rising in 0..count {
    for falling in 0..count {
      if rising == falling { continue }
      keep_better(edit best, best_for_swap(plan, year, goal, country, Swap { rising, falling }))
    }
  }

  best
}

// The best spell of each country that has a safe one that helps. `year` is the plan's forecast.
pub fn suggest(plan: Plan, year: Forecast, goal: Goal) -> List<Quote> {
  var rows = List<Quote>()
  for country in 0..plan.countries.size {
    if best_in_country(plan, year, goal, country) is some(best) { rows.push(best.quote) }
  }

  rows.sort_by(row => (merit_of(row, goal), row.spell.country))
  rows
}
