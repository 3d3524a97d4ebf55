// Finds the best month in which to make a swap.
import ./amounts { Cents }
import ./country { Swap }
import ./forecast { Forecast, year_bill, year_missed_promises }
import ./month { Month }
import ./plan { Plan, Refusal }

// What the whole year comes to if the swap starts in this month.
pub data Choice { start: Month, bill: Cents, missed_promises: Size }

// There's a choice for each open month, and `best` and `safest` are positions among them. `safest`
// is the cheapest of those that miss the fewest promises, and is often the same as `best`.
// `unswapped` is the year without the swap, even if that's planned already.
pub data Advice { choices: List<Choice>, best: Size, safest: Size, unswapped: Forecast }

// This makes the same change that accepting the advice would, so the two can't disagree.
fn with_swap(plan: Plan, country: Size, swap: Swap, start: Month) -> Plan {
  var changed = copy plan
  changed.schedule(country, swap, start)
  changed
}

fn without_swap(plan: Plan, country: Size, swap: Swap) -> Plan {
  claim match plan.planned_start(country, swap) {
    some(first) => result.is_reorder_of(plan, country, swap.reversed(), first)
    none => result == plan
  }

  var changed = copy plan
  if plan.planned_start(country, swap) is some(first) {
    changed.reorder(country, swap.reversed(), first) catch _ { panic("a planned month is open") }
  }

  changed
}

fn try_swap(plan: Plan, country: Size, swap: Swap, start: Month) -> Choice {
  claim fails == (start < plan.closed)
  claim if succeeds { result.start == start }

  // The figures are those of the whole year and every deal, once the swap is made.
  claim if succeeds {
    changed = with_swap(plan, country, swap, start)
    changed.is_schedule_of(plan, country, swap, start)
      and result.bill == year_bill(changed)
      and result.missed_promises == year_missed_promises(changed)
  }

  year = Forecast(with_swap(plan, country, swap, start))
  Choice { start, bill: year.bill(), missed_promises: year.missed_promises() }
}

// The lower bill wins, then fewer missed promises, and then the earlier month.
spec fn is_better(choice: Choice, other: Choice) -> Bool {
  if choice.bill != other.bill { return choice.bill < other.bill }
  if choice.missed_promises == other.missed_promises { return choice.start < other.start }
  choice.missed_promises < other.missed_promises
}

pub fn advise(plan: Plan, country: Size, swap: Swap) -> Advice {
  claim fails == (plan.closed == 12)
  claim if succeeds {
    result.unswapped == Forecast(without_swap(plan, country, swap))
  }

  // Every open month is tried, and no closed one.
  claim if succeeds {
    result.choices.size == 12 - plan.closed and every at, choice in result.choices {
      choice.start == plan.closed + at and choice == try_swap(plan, country, swap, choice.start)
    }
  }

  // The best is better than every other.
  claim if succeeds {
    every at, other in result.choices {
      at == result.best or is_better(result.choices[result.best], other)
    }
  }

  // Of the months that miss the fewest promises, the safest is the cheapest, and then the earliest.
  claim if succeeds {
    safest = result.choices[result.safest]
    every at, other in result.choices {
      at == result.safest
        or safest.missed_promises < other.missed_promises
        or safest.missed_promises == other.missed_promises and is_better(safest, other)
    }
  }

  // This follows from those two, and stays because it's what the mark on the screen promises: a
  // second month is only pointed out if it really keeps more promises.
  claim if succeeds and result.safest != result.best {
    result.choices[result.safest].missed_promises < result.choices[result.best].missed_promises
  }

  var choices = List<Choice>()
  for start in plan.closed..12 { choices.push(try_swap(plan, country, swap, start)) }
  best = choices.find_min_by(choice => (choice.bill, choice.missed_promises))
    else fail Refusal.all_closed
  safest = choices.find_min_by(choice => (choice.missed_promises, choice.bill))
    else fail Refusal.all_closed
  Advice { choices, best, safest, unswapped: Forecast(without_swap(plan, country, swap)) }
}
