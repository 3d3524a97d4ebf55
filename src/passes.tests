// Checks the question about planned passes against a slow model, which knows networks by name.
import ./country { Swap }
import ./deal { Deal, Terms }
import ./keyboard { Desk, down, escape, up }
import ./model { plan_after }
import ./month { Month, month_names }
import ./plan { Plan }

type Rank = Int where 0 <= it < 4

// The month, the network that passes and the one that's passed.
type NamedPass = (Int, Text, Text)

// Each time that a network of the first country passes another.
fn passes_by_name(plan: Plan) -> List<NamedPass> {
  lists = plan.countries[0].lists.map(list => plan.countries[0].network_names(list))
  var found = List<NamedPass>()
  for month in 1..12 {
    for rank, ahead in lists[month] {
      for behind in lists[month][rank + 1..] {
        order = lists[month - 1].filter(name => name == ahead or name == behind)
        if order == [behind, ahead] { found.push((month, ahead, behind)) }
      }
    }
  }

  found
}

// The first of the open months at the end of the year in which the rising network is ahead.
fn moved_from(plan: Plan, swap: Swap) -> Int {
  var first = 12
  while first > plan.closed {
    order = plan.countries[0].lists[first - 1].filter(id => id == swap.rising or id == swap.falling)
    if order[0] != swap.rising { break }
    first -= 1
  }

  first
}

// The passes with a third network that a swap's old month gains, if `start` is later than that.
fn added_by_move(before: Plan, after: Plan, swap: Swap, start: Month) -> List<NamedPass> {
  (from, planned) = (moved_from(before, swap), passes_by_name(before))
  pair = before.countries[0].network_names([swap.rising, swap.falling])
  passes_by_name(after).filter(pass => {
    has_third = not pair.has(pass.1) or not pair.has(pass.2)
    from < start and pass.0 == from and has_third and not planned.has(pass)
  })
}

// Whether the question names one of the earliest of these passes, or none if there are none.
fn names_one(desk: Desk, passes: [NamedPass], verb: Str) -> Bool {
  (earliest, _, _) = passes.first() else return not desk.shows(verb)
  passes.any(
    ((month, ahead, behind)) => month == earliest
      and desk.shows("{ahead} {verb} {behind} in {month_names[month]}.")
  )
}

// Presses the keys of an edit that's to give `wanted`, and answers any question both ways.
fn expect_asked_first(
  edit desk: Desk,
  keys: Str,
  wanted: Plan,
  uncounted: [Int],
  added: [NamedPass] = [],
) {
  (before, selected) = (copy desk.app.plan.value, desk.app.month)
  kept = passes_by_name(wanted)
  lost = passes_by_name(before).filter(pass => not kept.has(pass) and not uncounted.has(pass.0))

  desk.press(keys)
  if (lost.first() else added.first()) is some((earliest, _, _)) {
    expect desk.app.plan.value == before
    expect names_one(desk, lost, "is planned to pass") and names_one(desk, added, "would pass")

    desk.press(if earliest % 2 == 0 { "n" } else { escape })
    expect desk.app.plan.value == before and desk.app.month == selected
    desk.press(keys + "y")
  }

  expect desk.app.plan.value == wanted and desk.app.dialog is none
  if wanted != before {
    desk.press("u")
    expect desk.app.plan.value == before
  }
}

// Tries `+`, `-` and a choice of `start` in `b`, on two networks of the selected month's list.
fn try_reorders(plan: Plan, selected: Month, upper: Rank, lower: Rank, start: Month) {
  list = plan.countries[0].lists[selected]
  if lower >= list.size { return }
  var desk = Desk(plan)
  desk.app.month = selected
  desk.press("2")

  for (key, rank, rising) in [("+", lower, lower), ("-", upper, upper + 1)] {
    var wanted = copy plan
    wanted.reorder(0, Swap { rising: list[rising], falling: list[rising - 1] }, selected) catch _ {}
    desk.app.network = list[rank]
    expect_asked_first(edit desk, key, wanted, [selected])
  }

  swap = Swap { rising: list[lower], falling: list[upper] }
  chosen = max(start, plan.closed)
  var moved = copy plan
  moved.schedule(0, swap, chosen)
  desk.app.network = swap.rising
  partner = up.repeat(3) + down.repeat(upper)
  keys = "b{partner}\r{desk.month_keys(chosen)}"
  added = added_by_move(plan, moved, swap, chosen)
  expect_asked_first(edit desk, keys, moved, [chosen, moved_from(plan, swap)], added)
}

// A swap of neighbors: its month, and the rank of the one that falls.
type Move { start: Month, upper: Int } where 0 <= upper < 3
type Moves = List<Move> where 2 <= it.size <= 6

fn make_moves(edit plan: Plan, moves: Moves) {
  for move in moves {
    month = max(move.start, 1)
    list = copy plan.countries[0].lists[month]
    plan.reorder(0, Swap { rising: list[move.upper + 1], falling: list[move.upper] }, month)
  }
}

test "a reorder asks exactly when it would remove a planned pass, or b add a third network's" (
  moves: Moves,
  is_latecomer: Bool,
  selected: Month,
  start: Month,
) {
  set_time_limit(120s)

  // The fourth network may be missing from the closed month's list.
  var plan = plan_after(
    if is_latecomer {
      [:close, :replace_network(0, 3, 0)]
    } else {
      [:replace_network(0, 3, 0), :close]
    }
  )

  make_moves(edit plan, moves)
  for (upper, lower) in [(0, 1), (0, 3), (1, 2)] {
    try_reorders(plan, selected, upper, lower, start)
  }
}

test "moving a swap asks about the other passes that it would remove" {
  (rising, falling) = each((0, 1), (2, 0), (2, 1), (1, 2))
  plan = plan_after([:close, :reorder(0, 3, 1, 0), :reorder(0, 6, rising, falling)])
  (upper, lower) = each((0, 1), (0, 2), (1, 2))
  try_reorders(plan, each(0, 1), upper, lower, each(1, 3, 6, 8))
}

test "moving a swap asks about the passes that it would add, whatever its old month's order" {
  set_time_limit(120s)

  // The swap is from the first open month, or from a later one. Its order is any of the six.
  month = each(1, 4)
  var plan = plan_after([:close])
  for (rising, falling) in [(1, 0), (2, 0), (2, 1)] {
    if each(false, true) { plan.reorder(0, Swap { rising, falling }, month) }
  }

  (upper, lower) = each((0, 1), (0, 2), (1, 2))
  try_reorders(plan, 0, upper, lower, each(2, 8))
}

test "a suggestion asks exactly when it would remove a pass from any month but its first" (
  moves: Moves,
) {
  var plan = plan_after([:replace_network(0, 3, 0), :close])

  // With no promises to keep, nearly every plan has a saving.
  for deal, terms in [Terms { price: 3 }, Terms { price: 2 }, Terms { price: 1 }] {
    plan.replace_deal(deal, Deal { ..plan.deals[deal], terms })
  }

  make_moves(edit plan, moves)
  var desk = Desk(plan)
  desk.press("5")
  row = desk.app.suggestions.find_where(quote => quote.spell.country == 0) else return
  spell = desk.app.suggestions[row].spell
  var wanted = copy plan
  wanted.make_spell(spell)
  desk.press(down.repeat(row))
  expect_asked_first(edit desk, "\r", wanted, [spell.first])
}
