// Why a spell can be priced from its own country and deals alone.
part of quotes

proof fn carried_after(
  deal: Int,
  now: Country,
  was: Country,
  count: Int,
  swap: Swap,
  month: Month,
) {
  require now.networks == was.networks, now.regions == was.regions
  claim if is_swapped(now.lists[month], was.lists[month], swap) {
    carried_for(deal, now, count, month)
      == carried_for(deal, was, count, month) + gain_for(deal, was, count, swap, month)
  }

  claim if now.lists[month] == was.lists[month] {
    carried_for(deal, now, count, month) == carried_for(deal, was, count, month)
  }

  if count > 0 { carried_after(deal, now, was, count - 1, swap, month) }
}

proof fn counted_after(plan: Plan, spell: Spell, after: Plan, deal: Int, month: Month) {
  require after.is_spell_of(plan, spell)

  spec was = plan.countries[spell.country].value
  claim counted_for(deal, after.countries, month)
    == counted_for(deal, plan.countries, month)
      + if spell.first <= month <= spell.last {
        gain_for(deal, was, was.networks.size, spell.swap, month)
      } else {
        0
      }

  now = after.countries[spell.country]
  carried_after(deal, now.value, was, was.networks.size, spell.swap, month)
}

proof fn sum_in_spell(
  spell: Spell,
  end: Int,
  now: fn(Int) -> Int,
  was: fn(Int) -> Int,
  gain: fn(Int) -> Int,
) {
  require end >= 0,
    every month in 0..end {
      now(month) == was(month) + if spell.first <= month <= spell.last { gain(month) } else { 0 }
    }

  claim range_list(0, end).sum(now)
    == range_list(0, end).sum(was)
      + range_list(spell.first, max(min(end, spell.last + 1), spell.first)).sum(gain)

  if end > 0 { sum_in_spell(spell, end - 1, now, was, gain) }
}

proof fn volume_after(plan: Plan, spell: Spell, after: Plan, deal: Int) {
  require after.is_spell_of(plan, spell)
  claim year_volume(after, deal) == volume_with(plan, spell, deal)

  was = plan.countries[spell.country].value
  prove every month in 0..12 {
    counted_for(deal, after.countries, month)
      == counted_for(deal, plan.countries, month)
        + if spell.first <= month <= spell.last {
          gain_for(deal, was, was.networks.size, spell.swap, month)
        } else {
          0
        }
  } by {
    counted_after(plan, spell, after, deal, month)
  }

  sum_in_spell(
    spell,
    12,
    month => if 0 <= month < 12 { counted_for(deal, after.countries, month) } else { 0 },
    month => if 0 <= month < 12 { counted_for(deal, plan.countries, month) } else { 0 },
    month => if 0 <= month < 12 {
      gain_for(deal, was, was.networks.size, spell.swap, month)
    } else {
      0
    },
  )
}

proof fn no_gain(deal: Int, country: Country, count: Int, swap: Swap) {
  require every network in country.networks { network.deal != deal }
  claim every month in 0..12 { gain_for(deal, country, count, swap, month) == 0 }

  if count > 0 { no_gain(deal, country, count - 1, swap) }
}

proof fn gains_need_a_network(plan: Plan, spell: Spell, deal: Int) {
  require spell.country < plan.countries.size

  spec country = plan.countries[spell.country].value
  claim spell_gain(plan, spell, deal) == 0
    or any network in country.networks { network.deal == deal }

  if every network in country.networks { network.deal != deal } {
    no_gain(deal, country, country.networks.size, spell.swap)
  }
}

// A sum over the deals may leave out those for which it has nothing.
proof fn sum_of_changed(changes: [DealChange], count: Int, term: fn(Int) -> Int) {
  require count >= 0, every change in changes { change.deal < count }
  require every at, change in changes {
    every earlier in changes[..at] { earlier.deal < change.deal }
  }

  require every deal in 0..count {
    term(deal) == 0 or any change in changes { change.deal == deal }
  }

  claim changes.sum(change => term(change.deal)) == range_list(0, count).sum(term)
  decreases count

  if count > 0 {
    if changes.last() is some(last) and last.deal == count - 1 {
      sum_of_changed(changes[..changes.size - 1], count - 1, term)
    } else {
      sum_of_changed(changes, count - 1, term)
    }
  }
}

proof fn bill_is_exact(quote: Quote, plan: Plan) {
  require quote.is_for(plan)
  claim quote.changes.sum(change => change.after.bill - change.before.bill)
    == bill_with(plan, quote.spell) - year_bill(plan)

  sum_of_changed(quote.changes, plan.deals.size, deal => {
    bill_for(plan, deal, volume_with(plan, quote.spell, deal))
      - bill_for(plan, deal, year_volume(plan, deal))
  })
}

proof fn missed_is_exact(quote: Quote, plan: Plan) {
  require quote.is_for(plan)
  claim quote.changes.sum(
    change => Int(change.after.shortfall > 0) - Int(change.before.shortfall > 0)
  ) == missed_with(plan, quote.spell) - year_missed_promises(plan)

  sum_of_changed(quote.changes, plan.deals.size, deal => {
    Int(shortfall_with(plan, quote.spell, deal) > 0) - Int(year_shortfall(plan, deal) > 0)
  })

  prove range_list(0, plan.deals.size).sum(deal => Int(shortfall_with(plan, quote.spell, deal) > 0))
    == missed_with(plan, quote.spell)
  prove range_list(0, plan.deals.size).sum(deal => Int(year_shortfall(plan, deal) > 0))
    == year_missed_promises(plan)
  prove quote.changes.sum(
    change => Int(change.after.shortfall > 0) - Int(change.before.shortfall > 0)
  )
    == quote.changes.sum(
      change => Int(shortfall_with(plan, quote.spell, change.deal) > 0)
        - Int(year_shortfall(plan, change.deal) > 0)
    )
}
