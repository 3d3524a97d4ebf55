// Compares the plan, its forecast and its advice with a slow model that's written from SPEC.md. The
// model knows everything by name, and follows each GB by itself.
import json { Json }
import ./advice
import ./amounts
import ./country { Network, Swap }
import ./deal { Deal, Step, Terms }
import ./forecast { Forecast }
import ./month { Month }
import ./name { Name }
import ./plan { Plan }
import ./saved

// With so few of each thing, random changes often meet.
type Pick = Int where 0 <= it < 3
type Few = Int where 0 <= it <= 9

type Tariff {
  first: Few,
  second: Few,
  above: Few,
  is_retroactive: Bool,
  promise: Few,
  minimum: Few,
}

pub type Change =
  | demand(country: Pick, region: Pick, start: Month, gb: Few)
  | cover(country: Pick, region: Pick, start: Month, network: Pick, is_covered: Bool)
  | reorder(country: Pick, start: Month, rising: Pick, falling: Pick)
  | replace_network(country: Pick, network: Pick, deal: Pick)
  | reprice(deal: Pick, tariff: Tariff)
  | close
  | reopen

// Each region, network and deal has a number for its name, which needn't be its position in a Plan.
type Model {
  closed: Int = 0,
  // By country and month.
  lists: Map<(Int, Int), List<Int>> = Map(),
  // By country, region and month.
  demand: Map<(Int, Int, Int), Int> = Map(),
  // By country, region, month and network.
  coverage: Set<(Int, Int, Int, Int)> = Set(),
  // By country and network.
  deal_of: Map<(Int, Int), Int> = Map(),
  tariffs: Map<Int, Tariff> = Map(),
}

fn Model.apply(edit self, change: Change) {
  match change {
    :demand(country, region, start, gb) => if start >= @closed {
      for month in start..12 { @demand[(country, region, month)] = gb }
    }
    :cover(country, region, start, network, is_covered) => if start >= @closed {
      for month in start..12 {
        key = (country, region, month, network)
        if is_covered { _ = @coverage.add(key) } else { _ = @coverage.swap_remove(key) }
      }
    }
    :reorder(country, start, rising, falling) => if start >= @closed {
      for month in start..12 {
        list = @lists[(country, month)]
        if list.filter(n => n == rising or n == falling) == [falling, rising] {
          @lists[(country, month)] =
            list.map(n => if n == rising { falling } else if n == falling { rising } else { n })
        }
      }
    }
    :replace_network(country, network, deal) => if @closed == 0 {
      @deal_of[(country, network)] = deal
      @coverage.retain(key => key.0 != country or key.3 != network)
      for month in 0..12 {
        edit list = @lists.get_or_insert((country, month), [])
        list.retain(n => n != network)
        list.push(network)
      }
    }
    :reprice(deal, tariff) => @tariffs[deal] = tariff
    :close => if @closed < 12 { @closed += 1 }
    :reopen => if @closed > 0 { @closed -= 1 }
  }
}

// The deal that each GB of the year goes to, or none if it's uncovered.
fn Model.destinations(self) -> List<Int?> {
  var all = List<Int?>()
  for (country, region, month), gb in @demand {
    covering = @lists[(country, month)].filter(n => @coverage.has((country, region, month, n)))
    for _ in 0..gb { all.push(covering.first().map(n => @deal_of[(country, n)])) }
  }

  all
}

// In whole units of money.
fn Tariff.bill(self, volume: Int) -> Int {
  var charge = 0
  for nth in 1..=volume {
    reached = if @is_retroactive { volume } else { nth }
    charge += if reached > @above * 10 { @second } else { @first }
  }

  max(charge, @minimum * 50)
}

// The year's bill in cents, and the number of promises that are missed.
fn Model.year(self) -> (Int, Int) {
  destinations = @destinations()
  var cents = 0, missed = 0
  for deal, tariff in @tariffs {
    volume = destinations.count(each => each == deal)
    cents += tariff.bill(volume) * 100
    if volume < tariff.promise * 10 { missed += 1 }
  }

  (cents, missed)
}

fn id_of(plan: Plan, country: Pick, network: Pick) -> Size {
  plan.countries[country].find_network(Name("{network}") catch _ { panic("that's a name") })
    else panic("a network that's removed is added again")
}

fn apply(edit plan: Plan, change: Change) {
  match change {
    :demand(country, region, start, gb) =>
      plan.set_demand(country, region, start, List.filled(12 - start, gb))
    :cover(country, region, start, network, is_covered) =>
      plan.set_coverage(country, region, start, id_of(plan, country, network), is_covered)
    :reorder(country, start, rising, falling) => {
      swap = Swap { rising: id_of(plan, country, rising), falling: id_of(plan, country, falling) }
      plan.reorder(country, swap, start)
    }
    :replace_network(country, network, deal) => {
      name = Name("{network}")
      if plan.countries[country].find_network(name) is some(id) { plan.remove_network(country, id) }
      plan.add_network(country, Network { name, deal })
    }
    :reprice(deal, tariff) => {
      terms = Terms {
        price: amounts.TenThousandths(tariff.first),
        steps: [Step { above: tariff.above * 10, price: amounts.TenThousandths(tariff.second) }],
        stepping: if tariff.is_retroactive { :retroactive } else { :graduated },
        promise: tariff.promise * 10,
        minimum: amounts.Hundredths(tariff.minimum * 50),
      }

      plan.replace_deal(deal, Deal { name: Name("{deal}"), terms })
    }
    :close => plan.close_month()
    :reopen => plan.reopen_month()
  }
}

// Changes that give every region some demand, and every deal networks in three countries.
fn opening_changes() -> List<Change> {
  var changes = List<Change>()
  for a in 0..3 {
    tariff = Tariff {
      first: 5 + a,
      second: 3,
      above: 8,
      is_retroactive: a == 1,
      promise: 9,
      minimum: 4 * a,
    }

    changes.push(:reprice(a, tariff))
    for b in 0..3 { changes.push(:replace_network(a, b, (a + b) % 3)) }
    for b in 0..3 {
      changes.push(:demand(a, b, 0, 1 + a + b))
      for network in b..3 { changes.push(:cover(a, b, 0, network, true)) }
    }
  }

  changes
}

pub fn plan_after(changes: [Change]) -> Plan {
  var plan = Plan()
  for at in 0..3 {
    plan.add_deal(Deal { name: Name("{at}"), terms: Terms { price: 0 } })
    plan.add_country(Name("{at}"))
    for region in 0..3 { plan.add_region(at, Name("{region}")) }
  }

  // The model has its own idea of what's refused.
  for change in opening_changes() + changes {
    apply(edit plan, change) catch _ {}
  }

  plan
}

fn model_after(changes: [Change]) -> Model {
  var model = Model {}
  for change in opening_changes() + changes { model.apply(change) }
  model
}

test "the forecast agrees with the model" (changes: List<Change>) {
  year = Forecast(plan_after(changes))
  model = model_after(changes)
  destinations = model.destinations()
  for deal, outcome in year.deals {
    expect outcome.volume == destinations.count(to => to == deal)
  }

  expect year.uncovered() == destinations.count(to => to is none)
  expect year.bill() == model.year().0 and year.missed_promises() == model.year().1
}

test "the best month agrees with the model" (
  changes: List<Change>,
  country: Pick,
  rising: Pick,
  falling: Pick,
) {
  plan = plan_after(changes)
  model = model_after(changes)
  swap = Swap { rising: id_of(plan, country, rising), falling: id_of(plan, country, falling) }
  var years = List<(Int, Int, Int)>()
  for start in model.closed..12 {
    var swapped = copy model
    swapped.apply(:reorder(country, start, rising, falling))
    (bill, missed) = swapped.year()
    years.push((bill, missed, start))
  }

  (bill, missed, start) = years.min() else {
    expect advice.advise(plan, country, swap) fails :all_closed
    return
  }

  found = advice.advise(plan, country, swap)
  expect found.choices[found.best] == advice.Choice { start, bill, missed_promises: missed }
  expect found.choices.map(
    choice => (Int(choice.bill), Int(choice.missed_promises), Int(choice.start))
  ) == years

  safest = years.filter(year => years.all(other => year.1 <= other.1))
  expect found.choices[found.safest].start == safest.sorted()[0].2
}

test "no change to the plan alters a closed month's volumes" (
  before: List<Change>,
  after: List<Change>,
) {
  earlier = plan_after(before + [:close])
  later = plan_after(before + [:close] + after.filter(change => change is not :reopen))
  expect Forecast(later).months[..earlier.closed] == Forecast(earlier).months[..earlier.closed]
}

// The part of a plan's file that another program would read the bills from.
data Report is Json { expected: Totals }
data Totals { bill: Text, uncovered_gb: Int, deals: List<DealLine> }
data DealLine { name: Text, gb: Int, bill: Text, short_of_promise_gb: Int }

test "the saved bills are the model's, and are saved with the plan that gives them" (
  changes: List<Change>,
) {
  plan = plan_after(changes)
  model = model_after(changes)
  contents = saved.encode(plan)
  expect saved.decode(contents) == plan

  totals = json.decode<Report>(contents).expected
  destinations = model.destinations()
  expect totals.bill == "{model.year().0 / 100}.00"
  expect totals.uncovered_gb == destinations.count(to => to is none)
  expect totals.deals.size == model.tariffs.size
  for deal, tariff in model.tariffs {
    gb = destinations.count(to => to == deal)
    short_of_promise_gb = max(tariff.promise * 10 - gb, 0)
    expect totals.deals.has(DealLine {
      name: "{deal}",
      gb,
      bill: "{tariff.bill(gb)}.00",
      short_of_promise_gb,
    })
  }
}
