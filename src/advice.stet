// Finds the best month in which to make a swap.
import ./amounts { Cents }
import ./country { Swap }
import ./forecast { Forecast }
import ./month { Month }
import ./plan { Plan, Refusal }

// What the whole year comes to if the swap starts in this month.
pub data Choice { start: Month, bill: Cents, missed_promises: Size }

// There's a choice for each open month, and the other two fields are positions among them. `safest`
// is the cheapest of those that miss the fewest promises, and is often the same as `best`.
pub data Advice { choices: List<Choice>, best: Size, safest: Size }

// This makes the same change that accepting the advice would, so the two can't disagree.
fn try_swap(plan: Plan, country: Size, swap: Swap, start: Month) -> Choice {
  claim if succeeds { result.start == start }

  var changed = copy plan
  changed.reorder(country, swap, start)
  year = Forecast(changed)
  Choice { start, bill: year.bill(), missed_promises: year.missed_promises() }
}

pub fn advise(plan: Plan, country: Size, swap: Swap) -> Advice {
  claim fails == (plan.closed == 12)

  // Every open month is tried, and no closed one.
  claim if succeeds {
    result.choices.size == 12 - plan.closed and every at, choice in result.choices {
      choice.start == plan.closed + at and choice == try_swap(plan, country, swap, choice.start)
    }
  }

  claim if succeeds {
    every choice in result.choices {
      result.choices[result.best].bill <= choice.bill
        and result.choices[result.safest].missed_promises <= choice.missed_promises
    }
  }

  var choices = List<Choice>()
  for start in plan.closed..12 { choices.push(try_swap(plan, country, swap, start)) }
  best = choices.find_min_by(choice => (choice.bill, choice.missed_promises))
    else fail Refusal.all_closed
  safest = choices.find_min_by(choice => (choice.missed_promises, choice.bill))
    else fail Refusal.all_closed
  Advice { choices, best, safest }
}
