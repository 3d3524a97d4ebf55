// The passes that are planned in a country's lists, and those that an edit would remove or add.
import ./country { NetworkId, Swap, is_pending }
import ./month { Month }

pub type Lists = [List<NetworkId>; 12]

// In this month, the swap's rising network passes its falling one.
pub data Pass { month: Month, swap: Swap }

spec fn is_ahead(network: NetworkId, other: NetworkId, list: [NetworkId]) -> Bool {
  list.find(network) is some(rank) and list.find(other) is some(other_rank) and rank < other_rank
}

// One network passes another in a month if it's ahead then, and was behind the month before.
pub fn has_pass(lists: Lists, month: Month, swap: Swap) -> Bool {
  claim result
    == (month > 0
      and is_ahead(swap.rising, swap.falling, lists[month])
      and is_ahead(swap.falling, swap.rising, lists[month - 1]))

  month > 0 and is_pending(swap, lists[month - 1]) and is_pending(swap.reversed(), lists[month])
}

// Whether every pass that `before` has in a month is still there in `after`.
pub spec fn keeps_passes(before: Lists, after: Lists, month: Month) -> Bool {
  every rising in before[month] {
    every falling in before[month] {
      swap = Swap { rising, falling }
      if has_pass(before, month, swap) { has_pass(after, month, swap) }
    }
  }
}

// Whether each pass that `after` has in a month was there in `before`, or is between the two
// networks of `pair`.
pub spec fn adds_no_third_pass(before: Lists, after: Lists, month: Month, pair: Swap) -> Bool {
  every rising in after[month] {
    every falling in after[month] {
      swap = Swap { rising, falling }
      if has_pass(after, month, swap) and swap != pair and swap != pair.reversed() {
        has_pass(before, month, swap)
      }
    }
  }
}

// Whether this pass is gone in `after`, and none is gone from an earlier month that counts.
pub spec fn Pass.is_first_lost(self, before: Lists, after: Lists, uncounted: [Month]) -> Bool {
  has_pass(before, @month, @swap)
    and not has_pass(after, @month, @swap)
    and not uncounted.has(@month)
    and every month in 0..@month { uncounted.has(month) or keeps_passes(before, after, month) }
}

// The earliest pass that `before` has and `after` doesn't, outside the uncounted months.
pub fn first_lost_pass(before: Lists, after: Lists, uncounted: [Month]) -> Pass? {
  claim match result {
    some(pass) => pass.is_first_lost(before, after, uncounted)
    none => every month in 0..12 { uncounted.has(month) or keeps_passes(before, after, month) }
  }

  for month in 1..12 {
    if uncounted.has(month) { continue }
    if lost_in(before, after, month, []) is some(swap) { return Pass { month, swap } }
  }

  none
}

// A pass that `after` has in a month and `before` doesn't, with a network that isn't in `pair`.
pub fn added_third_pass(before: Lists, after: Lists, month: Month, pair: Swap) -> Pass? {
  claim match result {
    some(pass) => pass.month == month
      and has_pass(after, month, pass.swap)
      and not has_pass(before, month, pass.swap)
      and pass.swap != pair
      and pass.swap != pair.reversed()
    none => adds_no_third_pass(before, after, month, pair)
  }

  if month == 0 { return none }

  // What an edit adds is what its undoing would lose.
  Pass { month, swap: try lost_in(after, before, month, [pair, pair.reversed()]) }
}

fn lost_in(before: Lists, after: Lists, month: Month, ignored: [Swap]) -> Swap? {
  require month > 0
  claim match result {
    some(swap) => is_lost(before, after, month, swap, ignored)
    none => every rising in before[month] {
      every falling in before[month] {
        not is_lost(before, after, month, Swap { rising, falling }, ignored)
      }
    }
  }

  for rank, network in before[month] {
    invariant every done in before[month][..rank] {
      keeps_ranks(before, after, month, done) or every other in before[month] {
        not is_lost(before, after, month, Swap { rising: done, falling: other }, ignored)
          and not is_lost(before, after, month, Swap { rising: other, falling: done }, ignored)
      }
    }

    // Two networks that keep their ranks keep their pass, so most pairs needn't be tried.
    if keeps_ranks(before, after, month, network) { continue }
    for other in before[month] {
      swap = Swap { rising: network, falling: other }
      if is_lost(before, after, month, swap, ignored) { return swap }
      if is_lost(before, after, month, swap.reversed(), ignored) { return swap.reversed() }
    }
  }

  none
}

// Whether an edit leaves a network where it was, in a month and in the one before.
fn keeps_ranks(before: Lists, after: Lists, month: Month, network: NetworkId) -> Bool {
  before[month].find(network) == after[month].find(network)
    and before[month - 1].find(network) == after[month - 1].find(network)
}

fn is_lost(before: Lists, after: Lists, month: Month, swap: Swap, ignored: [Swap]) -> Bool {
  has_pass(before, month, swap) and not has_pass(after, month, swap) and not ignored.has(swap)
}
