// Takes a whole list of suggestions. Each row was priced alone, so those above it can spoil it.
import ./forecast { Forecast, are_outcomes, year_bill, year_shortfall }
import ./plan { Plan, has_spell }
import ./quotes { DealChange, Quote, bill_with, is_safe_spell, made_as_priced, shifts_of }

// The rows that were taken, from the top one down, and the plan that they give.
pub data Batch { taken: List<Quote>, plan: Plan }

// Whether `after` is `before` with just these rows' spells made.
pub spec fn has_taken(after: Plan, before: Plan, rows: [Quote]) -> Bool {
  after.closed == before.closed
    and after.deals == before.deals
    and after.countries.size == before.countries.size
    and (every row in rows {
      at = row.spell.country
      at < before.countries.size
        and has_spell(after.countries[at].value, before.countries[at].value, row.spell)
    })
    and every at, was in before.countries {
      after.countries[at] == was or any row in rows { row.spell.country == at }
    }
}

// The change in the bill that these rows show, each on its own.
pub spec fn shown_change(plan: Plan, rows: [Quote]) -> Int {
  rows.sum(row => bill_with(plan, row.spell) - year_bill(plan))
}

pub spec fn leaves_none_further_short(after: Plan, before: Plan) -> Bool {
  every deal in 0..before.deals.size { year_shortfall(after, deal) <= year_shortfall(before, deal) }
}

fn shows_same_promise(row: Quote, change: DealChange) -> Bool {
  row.changes.any(shown => {
    shown.deal == change.deal and (shown.after.shortfall == 0) == (change.after.shortfall == 0)
  })
}

// Whether a row's spell, as it's priced now, is safe and does what the row showed.
fn still_holds(row: Quote, now: Quote) -> Bool {
  claim every plan: Plan {
    if row.is_for(plan) and now.is_for(plan) and now.spell == row.spell {
      result == is_safe_spell(plan, row.spell)
    }
  }

  now.is_safe()
    and now.bill_change() == row.bill_change()
    and now.changes.all(change => shows_same_promise(row, change))
}

// Goes down the rows once, and makes the spell of each that still holds.
pub fn take_rows(plan: Plan, rows: [Quote]) -> Batch {
  proved require every row in rows { row.is_for(plan) and row.spell.country < plan.countries.size }
  proved require rows.all_distinct(row => row.spell.country)
  claim every row in result.taken { rows.has(row) }
  claim result.taken.all_distinct(row => row.spell.country)

  // Nothing has spoiled the top row.
  claim if rows.first() is some(top) and is_safe_spell(plan, top.spell) { result.taken.has(top) }

  // Just those spells are made, their savings add up exactly, and no promise is worse off.
  claim has_taken(result.plan, plan, result.taken)
  claim year_bill(result.plan) == year_bill(plan) + shown_change(plan, result.taken)
  claim leaves_none_further_short(result.plan, plan)

  var changed = copy plan, taken = List<Quote>()

  // These follow each spell, so that no row has to route the whole world again.
  var outcomes = Forecast(plan).deals
  for at, row in rows {
    invariant every done in taken { rows[..at].has(done) }
    invariant taken.all_distinct(done => done.spell.country)
    invariant if at == 0 { changed == plan }
    invariant if at > 0 and is_safe_spell(plan, rows[0].spell) { taken.has(rows[0]) }
    invariant has_taken(changed, plan, taken)

    // Each row is judged by the plan as it is in its turn.
    invariant are_outcomes(outcomes, changed)
    invariant year_bill(changed) == year_bill(plan) + shown_change(plan, taken)
    invariant leaves_none_further_short(changed, plan)

    spell = row.spell
    shifts = shifts_of(changed.countries[spell.country].value, spell.swap)
    now = Quote(changed, outcomes, shifts, spell)
    if not still_holds(row, now) { continue }

    spec before = changed
    changed.make_spell(spell) catch _ { panic("a suggestion's months are open") }
    proof made_as_priced(before, spell, changed)
    now.apply_to(edit outcomes)
    taken.push(row)
  }

  Batch { taken, plan: changed }
}
