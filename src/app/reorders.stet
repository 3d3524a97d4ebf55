// Reordering the lists: one reorder at a time, or all of the savings at once.
part of app

// Compares the months for a swap in the selected country, and changes nothing yet.
pub fn App.propose(edit self, swap: Swap) {
  found = advise(@plan.value, @country, swap) catch refusal { return @refuse(refusal.message) }
  @open(:best_month(swap, found, found.best))
}

// Makes a reorder, but asks first if it would remove a planned pass, or add a third network's.
pub fn App.request_reorder(edit self, reorder: Reorder) {
  require reorder.country() < @plan.countries.size
  spec was = old @plan.value
  claim reorder.spares_passes(was, @plan.value)

  // It's refused in a closed month, and is otherwise made or asked about.
  claim if reorder.start() < was.closed {
    @plan.value == was and @dialog == old @dialog
  } else {
    reorder.is_made(was, @plan.value) and @dialog == old @dialog
      or @plan.value == was and @dialog is some(:confirm(:reorder(asked, _))) and asked == reorder
  }

  changed = @attempt((edit plan) => reorder.apply(edit plan)) else return
  match reorder.side_effect(@plan.value, changed) {
    some(effect) => @open(:confirm(:reorder(reorder, effect)))
    none => @make_reorder(reorder)
  }
}

// Makes a reorder, and selects its country and its first month.
fn App.make_reorder(edit self, reorder: Reorder) {
  claim if reorder.start() < old @plan.closed {
    @plan == old @plan
  } else {
    reorder.is_made(old @plan.value, @plan.value)
  }

  @change(reorder.describe(@plan.value), (edit plan) => reorder.apply(edit plan))
  @country = reorder.country()
  @month = reorder.start()
}

// Whether the rows of `before` have been taken, as one change for undo.
spec fn App.has_taken_savings(self, before: App) -> Bool {
  @plan.value == take_rows(before.plan.value, before.suggestions.value).plan
    and (@plan == before.plan or @earlier_plans == before.earlier_plans + [before.plan])
}

// Takes the savings, but asks first if any that it takes would remove a pass, as Enter does.
pub fn App.request_savings(edit self) {
  spec was = old @plan.value

  // Until there's a yes, a country loses no pass, except in its row's first month.
  claim every at in 0..was.countries.size {
    every month in 0..12 {
      keeps_passes(was.countries[at].lists, @plan.countries[at].lists, month)
        or any row in old @suggestions.value {
          row.spell.country == at and row.spell.first == month
        }
    }
  }

  claim if old @rescued is not none {
    @plan.value == was and @dialog == old @dialog
  } else {
    @has_taken_savings(old self) and @dialog == old @dialog
      or @plan.value == was and @dialog is some(:confirm(:savings(_, _, _)))
  }

  if @rescued is not none {
    return @refuse("A rescue's rows are alternatives to each other. Take one with Enter.")
  }

  batch = take_rows(@plan.value, @suggestions.value)
  losses = batch.taken.filter_map(row => {
    at = row.spell.country
    (before, after) = (@plan.countries[at].lists, batch.plan.countries[at].lists)
    (at, try first_lost_pass(before, after, [row.spell.first]))
  })

  prove if losses.is_empty() {
    every row in batch.taken {
      at = row.spell.country
      every month in 0..12 {
        month == row.spell.first
          or keeps_passes(was.countries[at].lists, batch.plan.countries[at].lists, month)
      }
    }
  }

  match losses.first() {
    some((country, lost)) => @open(:confirm(:savings(losses.size, country, lost)))
    none => @take_savings()
  }
}

// Takes each row that still holds, all as one change.
fn App.take_savings(edit self) {
  claim @has_taken_savings(old self)
  claim leaves_none_further_short(@plan.value, old @plan.value)

  batch = take_rows(@plan.value, @suggestions.value)
  skipped = @suggestions.size - batch.taken.size
  var done = "Took {batch.taken.size.with_noun("suggestion", "suggestions")}"
  if skipped > 0 { done.add("; {skipped} no longer held") }
  @accept(batch.plan, Summary { done })
}
