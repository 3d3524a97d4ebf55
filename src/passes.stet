// The passes that are planned in a country's lists, and those that an edit would remove or add.
import ./country { Lists, NetworkId, Swap, is_pending }
import ./month { Month }

// In this month, the swap's rising network passes its falling one.
pub data Pass { month: Month, swap: Swap }

spec fn is_ahead(network: NetworkId, other: NetworkId, list: [NetworkId]) -> Bool {
  list.find(network) is some(rank) and list.find(other) is some(other_rank) and rank < other_rank
}

// One network passes another in a month if it's ahead then, and was behind the month before.
pub fn has_pass(lists: Lists, month: Month, swap: Swap) -> Bool {
  claim result
    == (month > 0
      and is_ahead(swap.rising, swap.falling, lists[month])
      and is_ahead(swap.falling, swap.rising, lists[month - 1]))

  month > 0 and is_pending(swap, lists[month - 1]) and is_pending(swap.reversed(), lists[month])
}

// Whether every pass that `before` has in a month is still there in `after`.
pub spec fn keeps_passes(before: Lists, after: Lists, month: Month) -> Bool {
  every rising in before[month] {
    every falling in before[month] {
      swap = Swap { rising, falling }
      if has_pass(before, month, swap) { has_pass(after, month, swap) }
    }
  }
}

// Whether each pass that `after` has in a month was there in `before`, or is between the two
// networks of `pair`.
pub spec fn adds_no_third_pass(before: Lists, after: Lists, month: Month, pair: Swap) -> Bool {
  every rising in after[month] {
    every falling in after[month] {
      swap = Swap { rising, falling }
      if has_pass(after, month, swap) and swap != pair and swap != pair.reversed() {
        has_pass(before, month, swap)
      }
    }
  }
}

// Whether this pass is gone in `after`, and none is gone from an earlier month that counts.
pub spec fn Pass.is_first_lost(self, before: Lists, after: Lists, uncounted: [Month]) -> Bool {
  has_pass(before, @month, @swap)
    and not has_pass(after, @month, @swap)
    and not uncounted.has(@month)
    and every month in 0..@month { uncounted.has(month) or keeps_passes(before, after, month) }
}

// The earliest pass that `before` has and `after` doesn't, outside the uncounted months.
pub fn first_lost_pass(before: Lists, after: Lists, uncounted: [Month]) -> Pass? {
  claim match result {
    some(pass) => pass.is_first_lost(before, after, uncounted)
    none => every month in 0..12 { uncounted.has(month) or keeps_passes(before, after, month) }
  }

  for month in 1..12 {
    if uncounted.has(month) { continue }
    lost = find_pair(before, after, month, swap => {
      has_pass(before, month, swap) and not has_pass(after, month, swap)
    })

    if lost is some(swap) { return Pass { month, swap } }
  }

  none
}

// A pass that `after` has in a month and `before` doesn't, with a network that isn't in `pair`.
pub fn added_third_pass(before: Lists, after: Lists, month: Month, pair: Swap) -> Pass? {
  claim match result {
    some(pass) => pass.month == month
      and has_pass(after, month, pass.swap)
      and not has_pass(before, month, pass.swap)
      and pass.swap != pair
      and pass.swap != pair.reversed()
    none => adds_no_third_pass(before, after, month, pair)
  }

  if month == 0 { return none }
  added = find_pair(after, before, month, swap => {
    is_new = has_pass(after, month, swap) and not has_pass(before, month, swap)
    is_new and swap != pair and swap != pair.reversed()
  })

  Pass { month, swap: try added }
}

// The first wanted pair that could have a pass in `lists` and not in `others`. Two networks with
// the same ranks in both can't, so most pairs needn't be tried.
fn find_pair(lists: Lists, others: Lists, month: Month, is_wanted: fn(Swap) -> Bool) -> Swap? {
  require month > 0
  claim match result {
    some(swap) => is_wanted(swap)
    none => every swap: Swap {
      if has_pass(lists, month, swap) and is_wanted(swap) { has_pass(others, month, swap) }
    }
  }

  for rank, network in lists[month] {
    invariant every done in lists[month][..rank] {
      has_same_ranks(lists, others, month, done) or every partner in lists[month] {
        not is_wanted(Swap { rising: done, falling: partner })
          and not is_wanted(Swap { rising: partner, falling: done })
      }
    }

    if has_same_ranks(lists, others, month, network) { continue }
    for partner in lists[month] {
      swap = Swap { rising: network, falling: partner }
      if is_wanted(swap) { return swap }
      if is_wanted(swap.reversed()) { return swap.reversed() }
    }
  }

  none
}

// Whether a network has the same rank in both, in a month and in the one before.
fn has_same_ranks(lists: Lists, others: Lists, month: Month, network: NetworkId) -> Bool {
  lists[month].find(network) == others[month].find(network)
    and lists[month - 1].find(network) == others[month - 1].find(network)
}
