// The passes that are planned in a country's lists, and those that an edit would remove.
import ./country { NetworkId, Swap, is_pending }
import ./month { Month }

pub type Lists = [List<NetworkId>; 12]

// In this month, the swap's rising network passes its falling one.
pub data Pass { month: Month, swap: Swap }

// One network passes another in a month if it's ahead then, and was behind the month before.
pub fn has_pass(lists: Lists, month: Month, swap: Swap) -> Bool {
  month > 0 and is_pending(swap, lists[month - 1]) and is_pending(swap.reversed(), lists[month])
}

// The earliest pass that `before` has and `after` doesn't, outside the uncounted months.
pub fn first_lost_pass(before: Lists, after: Lists, uncounted: [Month]) -> Pass? {
  for month in 1..12 {
    if uncounted.has(month) { continue }
    if lost_in(before, after, month) is some(swap) { return Pass { month, swap } }
  }

  none
}

fn lost_in(before: Lists, after: Lists, month: Month) -> Swap? {
  require month > 0

  for network in before[month] {
    // Two networks that keep their ranks keep their pass, so most pairs needn't be tried.
    if before[month].find(network) == after[month].find(network)
        and before[month - 1].find(network) == after[month - 1].find(network) {
      continue
    }

    for other in before[month] {
      swap = Swap { rising: network, falling: other }
      if is_lost(before, after, month, swap) { return swap }
      if is_lost(before, after, month, swap.reversed()) { return swap.reversed() }
    }
  }

  none
}

fn is_lost(before: Lists, after: Lists, month: Month, swap: Swap) -> Bool {
  has_pass(before, month, swap) and not has_pass(after, month, swap)
}
