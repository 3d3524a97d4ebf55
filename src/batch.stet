// Takes a whole list of suggestions. Each row was priced alone, so those above it can spoil it.
import ./forecast { Forecast }
import ./plan { Plan }
import ./quotes { Quote, shifts_of }

// The rows that were taken, from the top one down, and the plan that they give.
pub data Batch { taken: List<Quote>, plan: Plan }

// Each deal whose GB would change, and whether its promise would then be met.
fn promises(quote: Quote) -> List<(Size, Bool)> {
  quote.changes.map(change => (change.deal, change.after.shortfall == 0))
}

// Whether a row's spell, as it's priced now, is safe and does what the row showed.
fn still_holds(row: Quote, now: Quote) -> Bool {
  now.is_safe() and now.bill_change() == row.bill_change() and promises(now) == promises(row)
}

// Goes down the rows once, and makes the spell of each that still holds.
pub fn take_rows(plan: Plan, rows: [Quote]) -> Batch {
  var changed = copy plan, taken = List<Quote>()

  // These follow each spell, so that no row has to route the whole world again.
  var outcomes = Forecast(plan).deals
  for row in rows {
    spell = row.spell
    shifts = shifts_of(changed.countries[spell.country].value, spell.swap)
    now = Quote(changed, outcomes, shifts, spell)
    if not still_holds(row, now) { continue }

    changed.make_spell(spell) catch _ { panic("a suggestion's months are open") }
    for change in now.changes { outcomes[change.deal] = change.after }
    taken.push(row)
  }

  Batch { taken, plan: changed }
}
