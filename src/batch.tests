import ./deal { Step, Terms }
import ./samples { drawn_plan, january_country, sketched_plan }
import ./suggestions { suggest }

// Each country can move 10 GB, from the first of its two deals to the second.
fn plan_of_moves(deals: [Terms], moves: [(Size, Size)]) -> Plan {
  sketched_plan(deals, moves.map(((from, to)) => january_country([from, to], [[0, 1]])))
}

// Every country has a row. Returns those that are taken.
fn countries_taken(plan: Plan) -> List<Size> {
  rows = suggest(plan, :savings)
  expect rows.size == plan.countries.size
  take_rows(plan, rows).taken.map(row => row.spell.country)
}

const dear = Terms { price: 3 }
const cheap = Terms { price: 1 }

test "rows that share their deals are all taken if they add up" {
  expect countries_taken(plan_of_moves([dear, cheap], [(0, 1), (0, 1), (0, 1)])) == [0, 1, 2]
}

test "a row that would now break a promise is skipped, and those below it are still taken" {
  deals = [Terms { ..dear, promise: 10 }, cheap, Terms { price: 2 }]
  expect countries_taken(plan_of_moves(deals, [(0, 1), (0, 1), (2, 1)])) == [0, 2]
}

test "a row that would now cost money, or save nothing, or save another amount, is skipped" {
  steps = [Step { above: 10, price: each(9, 3, 2, 0.999) }]
  expect countries_taken(plan_of_moves([dear, Terms { ..cheap, steps }], [(0, 1), (0, 1)])) == [0]
}

test "a row is taken only if it leaves each promise met or missed as it showed" {
  // Either row meets a promise of 10 GB, and both together miss one of 30.
  (promise, wanted) = each((10, 2), (20, 1), (30, 2))
  plan = plan_of_moves([dear, Terms { ..cheap, promise }], [(0, 1), (0, 1)])
  expect countries_taken(plan).size == wanted
}

// Makes each spell alone and in its turn, and prices the whole year again for both.
fn model_batch(plan: Plan, rows: [Quote]) -> Batch {
  start = Forecast(plan)
  var batch = Batch { taken: [], plan }
  for row in rows {
    var alone = copy plan, in_turn = copy batch.plan
    alone.make_spell(row.spell)
    in_turn.make_spell(row.spell)
    (shown, before, after) = (Forecast(alone), Forecast(batch.plan), Forecast(in_turn))
    var holds = after.bill() - before.bill() == shown.bill() - start.bill()
    for deal, outcome in after.deals {
      if outcome.volume == before.deals[deal].volume { continue }
      if outcome.shortfall > before.deals[deal].shortfall { holds = false }
      if (outcome.shortfall > 0) != (shown.deals[deal].shortfall > 0) { holds = false }
    }

    if holds { batch = Batch { taken: batch.taken + [row], plan: in_turn } }
  }

  batch
}

test "the rows that are taken are those that still hold, and they do no harm" (seed: u64) {
  set_time_limit(120s)
  plan = drawn_plan(seed, countries: 7)
  rows = suggest(plan, :savings)
  batch = take_rows(plan, rows)
  expect batch == model_batch(plan, rows)
  expect batch.taken.first() == rows.first()

  (before, after) = (Forecast(plan), Forecast(batch.plan))
  expect after.bill() - before.bill() == batch.taken.sum(row => row.bill_change())
  for deal, outcome in after.deals { expect outcome.shortfall <= before.deals[deal].shortfall }
}
