// The three ways to reorder a country's lists, and what one would do to the planned passes.
import ./country { Swap }
import ./month { Month, month_names }
import ./passes { Pass, added_third_pass, adds_no_third_pass, first_lost_pass, keeps_passes }
import ./plan { Plan, Spell }

pub type Reorder =
  // `+` and `-` make a swap from `start` to December.
  | onward(country: Size, swap: Swap, start: Month)
  // `b` does too, and puts the swap off if it was planned for earlier.
  | scheduled(country: Size, swap: Swap, start: Month)
  // A suggestion makes a swap in just a spell's months.
  | spell(Spell)

// What a reorder would do that has to be asked about. A pass is only added by putting off a swap.
pub type SideEffect = removes(lost: Pass) | adds(added: Pass) | both(added: Pass, lost: Pass)

pub fn Reorder.country(self) -> Size {
  match self {
    :onward(country, _, _) | :scheduled(country, _, _) => country
    :spell(spell) => spell.country
  }
}

pub fn Reorder.start(self) -> Month {
  match self {
    :onward(_, _, start) | :scheduled(_, _, start) => start
    :spell(spell) => spell.first
  }
}

pub fn Reorder.describe(self, plan: Plan) -> Text {
  country = plan.countries[@country()]
  start = month_names[@start()]
  match self {
    :onward(_, swap, _) | :scheduled(_, swap, _) => "{country.describe(swap)} from {start}"
    :spell(spell) if spell.first == spell.last => "{country.describe(spell.swap)} in {start}"
    :spell(spell) => "{country.describe(spell.swap)}, {start} to {month_names[spell.last]}"
  }
}

// Whether `after` is `before` with just this reorder made.
pub spec fn Reorder.is_made(self, before: Plan, after: Plan) -> Bool {
  match self {
    :onward(country, swap, start) => after.is_reorder_of(before, country, swap, start)
    :scheduled(country, swap, start) => after.is_schedule_of(before, country, swap, start)
    :spell(spell) => after.is_spell_of(before, spell)
  }
}

pub fn Reorder.apply(self, edit plan: Plan) {
  claim fails == (@start() < old plan.closed)
  claim if succeeds { @is_made(old plan, plan) }

  match self {
    :onward(country, swap, start) => plan.reorder(country, swap, start)
    :scheduled(country, swap, start) => plan.schedule(country, swap, start)
    :spell(spell) => plan.make_spell(spell)
  }
}

// Whether a country loses no pass, except in the `uncounted` months.
spec fn loses_no_pass(before: Plan, after: Plan, country: Size, uncounted: [Month]) -> Bool {
  country < before.countries.size and country < after.countries.size and every month in 0..12 {
    uncounted.has(month)
      or keeps_passes(before.countries[country].lists, after.countries[country].lists, month)
  }
}

// Whether the plan's passes are as this reorder may leave them without a yes. None is lost, except
// from its first month or the one that its swap is moved from. A month that the swap is put off
// from gains no third network's pass.
pub spec fn Reorder.spares_passes(self, before: Plan, after: Plan) -> Bool {
  match self {
    :onward(country, _, start) => loses_no_pass(before, after, country, [start])
    :spell(spell) => loses_no_pass(before, after, spell.country, [spell.first])
    :scheduled(country, swap, start) => {
      if country >= before.countries.size or country >= after.countries.size { return false }
      (was, now) = (before.countries[country].lists, after.countries[country].lists)
      from = before.planned_start(country, swap) else start
      loses_no_pass(before, after, country, [start, from])
        and if from < start { adds_no_third_pass(was, now, from, swap) }
    }
  }
}

// What has to be asked before this reorder turns one plan into the other.
pub fn Reorder.side_effect(self, before: Plan, after: Plan) -> SideEffect? {
  claim if result is none { @spares_passes(before, after) }

  (was, now) = (before.countries[@country()].lists, after.countries[@country()].lists)
  :scheduled(country, swap, start) =
    self else return :removes(try first_lost_pass(was, now, [@start()]))

  old_start = before.planned_start(country, swap) else start
  lost = first_lost_pass(was, now, [start, old_start])
  if old_start < start and added_third_pass(was, now, old_start, swap) is some(added) {
    return if lost is some(pass) { :both(added, pass) } else { :adds(added) }
  }

  :removes(try lost)
}
