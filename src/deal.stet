// A deal's terms, and what they make a year's traffic cost.
import ./amounts { Cents, Payment, Price }
import ./name { Name }

// The price that applies once the year's volume is above this many GB.
pub data Step { above: Size, price: Price }

pub type Steps = List<Step> where every at in 1..it.size { it[at - 1].above < it[at].above }

// With `graduated`, a step's price is for the GB above it. With `retroactive`, the last step that's
// passed sets the price of every GB in the year.
pub type Stepping = graduated | retroactive

pub data Terms {
  // The price before any step is passed.
  price: Price,
  steps: Steps = [],
  stepping: Stepping = :graduated,
  // The GB that the carrier has promised to send in the year, or 0 if it has promised nothing.
  promise: Size = 0,
  // The least that the carrier pays for the year.
  minimum: Payment = 0,
}

pub data Deal { name: Name, terms: Terms }

// The price of the year's nth GB, in ten-thousandths.
spec fn nth_price(first: Price, steps: [Step], nth: Int) -> Int {
  last = steps.last() else return first.units
  if nth > last.above { last.price.units } else { nth_price(first, steps[..steps.size - 1], nth) }
}

// What a volume costs if each GB is priced by itself.
spec fn one_by_one(first: Price, steps: [Step], volume: Int) -> Int {
  if volume <= 0 { return 0 }
  one_by_one(first, steps, volume - 1) + nth_price(first, steps, volume)
}

// What a volume costs before it's rounded, in ten-thousandths.
spec fn exact_charge(terms: Terms, volume: Int) -> Int {
  match terms.stepping {
    :graduated => one_by_one(terms.price, terms.steps, volume)
    :retroactive => volume * nth_price(terms.price, terms.steps, volume)
  }
}

// What's owed for a year with this volume, in cents.
pub spec fn owed(terms: Terms, volume: Int) -> Int {
  max((exact_charge(terms, volume) + 50).floor_div(100), terms.minimum.units)
}

proof fn without_steps(first: Price, volume: Int) {
  require volume >= 0
  claim one_by_one(first, [], volume) == volume * first.units

  if volume > 0 { without_steps(first, volume - 1) }
}

proof fn split_at_last_step(first: Price, steps: [Step], volume: Int) {
  require steps.size > 0, volume >= 0

  spec last = steps[steps.size - 1]
  claim one_by_one(first, steps, volume)
    == one_by_one(first, steps[..steps.size - 1], min(volume, last.above))
      + max(volume - last.above, 0) * last.price.units

  if volume > 0 { split_at_last_step(first, steps, volume - 1) }
}

fn Terms.graduated_charge(self, volume: Size) -> i128 {
  claim result == one_by_one(@price, @steps, volume)

  var total: i128 = 0, unpriced = volume
  for at, step in reverse @steps {
    invariant total + one_by_one(@price, @steps[..at], unpriced)
      == one_by_one(@price, @steps, volume)

    proof split_at_last_step(@price, @steps[..at + 1], unpriced)
    if unpriced > step.above {
      total += i128(unpriced - step.above) * step.price.units
      unpriced = step.above
    }
  }

  proof without_steps(@price, unpriced)
  total + i128(unpriced) * @price.units
}

fn Terms.price_reached(self, volume: Size) -> Price {
  claim result.units == nth_price(@price, @steps, volume)

  var price = @price
  for step in @steps {
    if volume > step.above { price = step.price }
  }

  price
}

// What the traffic itself costs, to the nearest cent. Half a cent is rounded up.
pub fn Terms.charge(self, volume: Size) -> Cents {
  claim -50 < result * 100 - exact_charge(self, volume) <= 50

  exact = match @stepping {
    :graduated => @graduated_charge(volume)
    :retroactive => i128(volume) * @price_reached(volume).units
  }

  (exact + 50).floor_div(100)
}

// What the carrier pays for a year with this volume.
pub fn Terms.bill(self, volume: Size) -> Cents {
  claim result == owed(self, volume)
  claim result >= @minimum.units and result >= @charge(volume)

  // The minimum is never paid on top of the traffic.
  claim result == @minimum.units or result == @charge(volume)

  // The partner never ends up paying the carrier.
  claim result >= 0

  max(@charge(volume), i128(@minimum.units))
}

// How many more GB it would take to keep the promise.
pub fn Terms.shortfall(self, volume: Size) -> Size {
  claim (result == 0) == (volume >= @promise)

  max(@promise - volume, 0)
}
