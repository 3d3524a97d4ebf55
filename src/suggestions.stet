// Searches every country for its best spell.
import ./amounts { Cents }
import ./country { NetworkId, Swap }
import ./forecast { Forecast, year_bill, year_missed_promises, year_shortfall, year_volume }
import ./plan { Plan, Spell }
import ./quotes {
  Quote, bill_with, is_safe_spell, made_as_priced, missed_with, shifts_of, shortfall_with,
}

// What a spell has to do to help: lower the year's bill, or reduce one deal's shortfall.
pub type Goal = savings | rescue(deal: Size)

// What a spell achieves, in the order that it matters. Lower is better.
data Merit is Ordered { shortfall_change: Int, bill_change: Cents, missed_change: Int }

// Where a spell stands among those of its country. Lower is better.
data Standing is Ordered {
  merit: Merit,
  extra_months: Int,
  first: Int,
  ranks_apart: Int,
  upper_rank: Int,
}

data Candidate { quote: Quote, standing: Standing }

spec fn left_to_rescue(plan: Plan, goal: Goal, spell: Spell) -> Int {
  if goal is :rescue(deal) { shortfall_with(plan, spell, deal) } else { 0 }
}

spec fn short_now(plan: Plan, goal: Goal) -> Int {
  if goal is :rescue(deal) { year_shortfall(plan, deal) } else { 0 }
}

spec fn is_possible(plan: Plan, spell: Spell) -> Bool {
  country = plan.countries.get(spell.country) else return false
  spell.first >= plan.closed
    and spell.swap.rising < country.networks.size
    and spell.swap.falling < country.networks.size
    and spell.swap.rising != spell.swap.falling
}

// Whether a spell can be made, is safe, and helps.
spec fn counts(plan: Plan, goal: Goal, spell: Spell) -> Bool {
  is_possible(plan, spell) and is_safe_spell(plan, spell) and match goal {
    :savings => bill_with(plan, spell) < year_bill(plan)
    :rescue(deal) => shortfall_with(plan, spell, deal) < year_shortfall(plan, deal)
  }
}

// The upper and the lower rank of a spell's pair, on its first month's list.
spec fn ranks(plan: Plan, spell: Spell) -> (Int, Int) {
  country = plan.countries.get(spell.country) else return (0, 0)
  list = country.lists[spell.first]
  (rising, falling) = (list.find(spell.swap.rising) else 0, list.find(spell.swap.falling) else 0)
  (min(rising, falling), max(rising, falling))
}

// The smaller shortfall wins, then the lower bill, and then fewer missed promises.
spec fn achieves_more(plan: Plan, goal: Goal, spell: Spell, other: Spell) -> Bool {
  (short, other_short) = (left_to_rescue(plan, goal, spell), left_to_rescue(plan, goal, other))
  if short != other_short { return short < other_short }
  (bill, other_bill) = (bill_with(plan, spell), bill_with(plan, other))
  if bill != other_bill { return bill < other_bill }
  missed_with(plan, spell) < missed_with(plan, other)
}

// Further ties go to fewer months, the earlier start, the closer pair, and then the higher pair.
spec fn is_better(plan: Plan, goal: Goal, spell: Spell, other: Spell) -> Bool {
  if achieves_more(plan, goal, spell, other) { return true }
  if achieves_more(plan, goal, other, spell) { return false }
  (months, other_months) = (spell.last - spell.first, other.last - other.first)
  if months != other_months { return months < other_months }
  if spell.first != other.first { return spell.first < other.first }
  (upper, lower) = ranks(plan, spell)
  (other_upper, other_lower) = ranks(plan, other)
  if lower - upper != other_lower - other_upper { return lower - upper < other_lower - other_upper }
  upper < other_upper
}

spec fn Merit.is_for(self, plan: Plan, goal: Goal, spell: Spell) -> Bool {
  @shortfall_change == left_to_rescue(plan, goal, spell) - short_now(plan, goal)
    and @bill_change == bill_with(plan, spell) - year_bill(plan)
    and @missed_change == missed_with(plan, spell) - year_missed_promises(plan)
}

// Whether this is nothing, or a spell of this country that counts, with the right figures.
spec fn is_sound(best: Candidate?, plan: Plan, goal: Goal, country: Size) -> Bool {
  found = best else return true
  (spell, standing) = (found.quote.spell, found.standing)
  (upper, lower) = ranks(plan, spell)
  spell.country == country
    and found.quote.is_for(plan)
    and counts(plan, goal, spell)
    and standing.merit.is_for(plan, goal, spell)
    and standing.extra_months == spell.last - spell.first
    and standing.first == spell.first
    and standing.ranks_apart == lower - upper
    and standing.upper_rank == upper
}

// Whether the search has no need of this spell, given the best that it has found.
spec fn is_settled(spell: Spell, best: Candidate?, plan: Plan, goal: Goal) -> Bool {
  not counts(plan, goal, spell)
    or best is some(found) and not is_better(plan, goal, spell, found.quote.spell)
}

fn merit_of(quote: Quote, goal: Goal) -> Merit {
  claim every plan: Plan {
    if quote.is_for(plan) { result.is_for(plan, goal, quote.spell) }
  }

  shortfall_change = if goal is :rescue(deal) { quote.shortfall_change(deal) } else { 0 }
  Merit { shortfall_change, bill_change: quote.bill_change(), missed_change: quote.missed_change() }
}

fn Merit.helps(self, goal: Goal) -> Bool {
  match goal {
    :savings => @bill_change < 0
    :rescue(_) => @shortfall_change < 0
  }
}

fn rank_of(network: NetworkId, list: [NetworkId]) -> Size {
  list.find(network) else panic("an open month lists every network")
}

// A spell is a candidate if it's safe and it helps.
fn candidate(plan: Plan, goal: Goal, take quote: Quote) -> Candidate? {
  proved require quote.is_for(plan) and is_possible(plan, quote.spell)
  claim is_sound(result, plan, goal, (old quote).spell.country)
    and is_settled((old quote).spell, result, plan, goal)

  merit = merit_of(quote, goal)
  if not quote.is_safe() or not merit.helps(goal) { return none }

  spell = quote.spell
  list = plan.countries[spell.country].lists[spell.first]
  (rising, falling) = (rank_of(spell.swap.rising, list), rank_of(spell.swap.falling, list))
  standing = Standing {
    merit,
    extra_months: spell.last - spell.first,
    first: spell.first,
    ranks_apart: (rising - falling).abs(),
    upper_rank: min(rising, falling),
  }

  Candidate { quote, standing }
}

fn keep_better(edit best: Candidate?, take other: Candidate?) {
  claim best == old best or best == other
  claim every plan: Plan {
    every goal: Goal {
      every country: Size {
        if is_sound(old best, plan, goal, country) and is_sound(other, plan, goal, country) {
          every spell: Spell {
            if is_settled(spell, old best, plan, goal) or is_settled(spell, other, plan, goal) {
              is_settled(spell, best, plan, goal)
            }
          }
        }
      }
    }
  }

  found = other else return
  if best is some(kept) and kept.standing <= found.standing { return }
  best = found
}

fn best_for_swap(plan: Plan, year: Forecast, goal: Goal, country: Size, swap: Swap) -> Candidate? {
  proved require year.is_for(plan) and country < plan.countries.size
  proved require swap.rising != swap.falling
    and max(swap.rising, swap.falling) < plan.countries[country].networks.size
  claim is_sound(result, plan, goal, country)
  claim every spell: Spell {
    if spell.country == country and spell.swap == swap { is_settled(spell, result, plan, goal) }
  }

  shifts = shifts_of(plan.countries[country].value, swap)
  var best: Candidate? = none
  for first in plan.closed..12 {
    invariant is_sound(best, plan, goal, country)
    invariant every spell: Spell {
      if spell.country == country and spell.swap == swap and spell.first < first {
        is_settled(spell, best, plan, goal)
      }
    }

    for last in first..12 {
      invariant every spell: Spell {
        if spell.country == country
            and spell.swap == swap
            and (spell.first < first or spell.first == first and spell.last < last) {
          is_settled(spell, best, plan, goal)
        }
      }

      quote = Quote(plan, year.deals, shifts, Spell { country, swap, first, last })
      keep_better(edit best, candidate(plan, goal, quote))
    }
  }

  best
}

fn best_in_country(plan: Plan, year: Forecast, goal: Goal, country: Size) -> Candidate? {
  proved require year.is_for(plan) and country < plan.countries.size
  claim is_sound(result, plan, goal, country)
  claim every spell: Spell {
    if spell.country == country { is_settled(spell, result, plan, goal) }
  }

  count = plan.countries[country].networks.size
  var best: Candidate? = none
  for rising in 0..count {
    for falling in 0..count {
      invariant is_sound(best, plan, goal, country)
      invariant every spell: Spell {
        if spell.country == country
            and (spell.swap.rising < rising
              or spell.swap.rising == rising and spell.swap.falling < falling) {
          is_settled(spell, best, plan, goal)
        }
      }

      if rising == falling { continue }
      keep_better(edit best, best_for_swap(plan, year, goal, country, Swap { rising, falling }))
    }
  }

  best
}

// The best spell of each country that has a safe one that helps.
pub fn suggest(plan: Plan, goal: Goal) -> List<Quote> {
  claim every row in result { row.is_for(plan) and counts(plan, goal, row.spell) }

  // No country with a spell that counts is left out, and no such spell is better than its row.
  claim every spell: Spell {
    if counts(plan, goal, spell) {
      any row in result {
        row.spell.country == spell.country and not is_better(plan, goal, spell, row.spell)
      }
    }
  }

  // A country has one row at most, and rows that achieve the same are in their countries' order.
  claim result.all_distinct(row => row.spell.country)
  claim every at in 1..result.size {
    (above, below) = (result[at - 1].spell, result[at].spell)
    achieves_more(plan, goal, above, below)
      or not achieves_more(plan, goal, below, above) and above.country < below.country
  }

  year = Forecast(plan)
  var rows = List<Candidate>()
  for country in 0..plan.countries.size {
    invariant every row in rows {
      row.quote.spell.country < country and is_sound(row, plan, goal, row.quote.spell.country)
    }

    invariant rows.all_distinct(row => row.quote.spell.country)
    invariant every spell: Spell {
      if spell.country < country and counts(plan, goal, spell) {
        any row in rows {
          row.quote.spell.country == spell.country
            and not is_better(plan, goal, spell, row.quote.spell)
        }
      }
    }

    if best_in_country(plan, year, goal, country) is some(best) { rows.push(best) }
  }

  rows.sort_by(row => (row.standing.merit, row.quote.spell.country))
  rows.map(row => row.quote)
}

// Once a row's spell is made, the year is just as the row showed it, and no promise is worse off.
pub proof fn taking_a_row(plan: Plan, goal: Goal, at: Size, after: Plan) {
  spec rows = suggest(plan, goal)

  require at < rows.size and after.is_spell_of(plan, rows[at].spell)

  spec row = rows[at]
  claim if row.bill_change() returns change { year_bill(after) == year_bill(plan) + change }
  claim year_missed_promises(after) == year_missed_promises(plan) + row.missed_change()
  claim every change in row.changes {
    change.after.is_for(after.deals[change.deal].terms, year_volume(after, change.deal))
  }

  claim every deal in 0..plan.deals.size {
    (now, was) = (year_volume(after, deal), year_volume(plan, deal))
    (now != was) == (any change in row.changes { change.deal == deal })
      and year_shortfall(after, deal) == year_shortfall(plan, deal) + row.shortfall_change(deal)
      // A deal loses traffic only if it keeps its promise without it.
      and (now >= was or now >= plan.deals[deal].terms.promise)
  }

  claim if goal is :savings { year_bill(after) < year_bill(plan) }

  made_as_priced(plan, row.spell, after)
}
