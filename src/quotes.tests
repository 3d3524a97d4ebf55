import ./forecast { Forecast }
import ./model { Change, Pick, plan_after }
import ./samples { summer }

fn quote_for(plan: Plan, spell: Spell) -> Quote {
  shifts = shifts_of(plan.countries[spell.country].value, spell.swap)
  Quote(plan, Forecast(plan).deals, shifts, spell)
}

// Makes the spell, and prices the whole year again.
fn expect_exact(plan: Plan, spell: Spell) {
  var changed = copy plan
  changed.make_spell(spell)
  (before, after, quote) = (Forecast(plan), Forecast(changed), quote_for(plan, spell))
  deals = List.filled_by(plan.deals.size, deal => {
    DealChange { deal, before: before.deals[deal], after: after.deals[deal] }
  })

  expect quote.changes == deals.filter(deal => deal.after != deal.before)
  expect quote.bill_change() == after.bill() - before.bill()
  expect quote.missed_change() == after.missed_promises() - before.missed_promises()
  expect quote.is_safe() == deals.all(deal => deal.after.shortfall <= deal.before.shortfall)
  for at, deal in deals {
    expect quote.shortfall_change(at) == deal.after.shortfall - deal.before.shortfall
  }
}

test "the example's autumn spell keeps both promises" {
  spell = Spell { country: 0, swap: Swap { rising: 1, falling: 0 }, first: 8, last: 10 }
  quote = quote_for(summer(), spell)
  expect quote.bill_change() == -36_000_00 and quote.missed_change() == -1 and quote.is_safe()
  expect quote.changes.map(change => change.after) == [
    Outcome { volume: 151_500, bill: 348_150_00, shortfall: 0 },
    Outcome { volume: 88_600, bill: 137_470_00, shortfall: 0 },
  ]
}

test "a network that's between the two can take the traffic" {
  // Cimes has neither Paris nor the Riviera, so both go to Aurora FR.
  spell = Spell { country: 0, swap: Swap { rising: 2, falling: 0 }, first: 8, last: 10 }
  expect quote_for(summer(), spell).changes.map(change => change.deal) == [0, 1]
  expect_exact(summer(), spell)
}

test "a quote is what making the spell would give" (
  changes: List<Change>,
  country: Pick,
  one: Month,
  other: Month,
) {
  plan = plan_after(changes)
  if plan.closed == 12 { return }
  (first, last) = (max(min(one, other), plan.closed), max(max(one, other), plan.closed))
  for rising in plan.countries[country].lists[first] {
    for falling in plan.countries[country].lists[first] {
      expect_exact(plan, Spell { country, swap: Swap { rising, falling }, first, last })
    }
  }
}
