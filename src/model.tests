// Compares the plan, its forecast and its advice with a slow model that's written from SPEC.md. The
// model knows everything by name, and follows each GB by itself.
import json { Json }
import ./advice
import ./amounts
import ./country { Network, Swap }
import ./deal { Deal, Step, Terms }
import ./forecast { Forecast, volumes_by_country }
import ./month { Month }
import ./name { Name }
import ./plan { Plan, Spell }
import ./saved

// With so few of each thing, random changes often meet.
pub type Pick = Int where 0 <= it < 3

// A country starts without its fourth network, which may join after months have closed.
type NetworkPick = Int where 0 <= it < 4
type Few = Int where 0 <= it <= 9

type Tariff {
  first: Few,
  second: Few,
  above: Few,
  is_retroactive: Bool,
  promise: Few,
  minimum: Few,
}

pub type Change =
  | demand(country: Pick, region: Pick, start: Month, gb: Few)
  | cover(country: Pick, region: Pick, start: Month, network: NetworkPick, is_covered: Bool)
  | reorder(country: Pick, start: Month, rising: NetworkPick, falling: NetworkPick)
  | schedule(country: Pick, start: Month, rising: NetworkPick, falling: NetworkPick)
  // Its months may come in either order.
  | spell(country: Pick, one: Month, other: Month, rising: NetworkPick, falling: NetworkPick)
  // These three remove something and add it again at the end, so the others' positions change.
  | replace_network(country: Pick, network: NetworkPick, deal: Pick)
  | replace_region(country: Pick, region: Pick)
  | replace_deal(deal: Pick, networks_go_to: Pick)
  | reprice(deal: Pick, tariff: Tariff)
  | close
  | reopen

// Each region, network and deal has a number for its name, which needn't be its position in a Plan.
type Model {
  closed: Int = 0,
  // By country and month.
  lists: Map<(Int, Int), List<Int>> = Map(),
  // By country, region and month.
  demand: Map<(Int, Int, Int), Int> = Map(),
  // By country, region, month and network.
  coverage: Set<(Int, Int, Int, Int)> = Set(),
  // By country and network.
  deal_of: Map<(Int, Int), Int> = Map(),
  tariffs: Map<Int, Tariff> = Map(),
}

fn Model.apply(edit self, change: Change) {
  match change {
    :demand(country, region, start, gb) => if start >= @closed {
      for month in start..12 { @demand[(country, region, month)] = gb }
    }
    :cover(country, region, start, network, is_covered) => if start >= @closed
        and @deal_of.has((country, network)) {
      for month in start..12 {
        key = (country, region, month, network)
        if is_covered { _ = @coverage.add(key) } else { _ = @coverage.swap_remove(key) }
      }
    }
    :reorder(country, start, rising, falling) => @apply(:spell(country, start, 11, rising, falling))
    :spell(country, one, other, rising, falling) => if min(one, other) >= @closed {
      for month in min(one, other)..=max(one, other) {
        list = @lists[(country, month)]
        if list.filter(n => n == rising or n == falling) == [falling, rising] {
          @lists[(country, month)] =
            list.map(n => if n == rising { falling } else if n == falling { rising } else { n })
        }
      }
    }
    :schedule(country, start, rising, falling) => if start >= @closed {
      @take_back(country, rising, falling)
      @apply(:reorder(country, start, rising, falling))
    }
    :replace_network(country, network, deal) => if @closed == 0
        or not @lists[(country, @closed - 1)].has(network) {
      @deal_of[(country, network)] = deal
      @coverage.retain(key => key.0 != country or key.3 != network)
      for month in @closed..12 {
        edit list = @lists.get_or_insert((country, month), [])
        list.retain(n => n != network)
        list.push(network)
      }
    }
    :replace_region(country, region) => {
      has_demand = @demand.any(
        (key, gb) => key.0 == country and key.1 == region and key.2 < @closed and gb > 0
      )
      has_coverage = @coverage.any(key => key.0 == country and key.1 == region and key.2 < @closed)
      if has_demand or has_coverage { return }
      @demand.retain((key, _) => key.0 != country or key.1 != region)
      @coverage.retain(key => key.0 != country or key.1 != region)
    }
    :replace_deal(deal, networks_go_to) => for network in @deal_of.keys() {
      if @deal_of[network] == deal { @deal_of[network] = networks_go_to }
    }
    :reprice(deal, tariff) => @tariffs[deal] = tariff
    :close => if @closed < 12 { @closed += 1 }
    :reopen => if @closed > 0 {
      @closed -= 1
      for (country, network), _ in @deal_of { @lists[(country, @closed)].push_unique(network) }
    }
  }
}

// Undoes a swap in the open months that it has at the end of the year.
fn Model.take_back(edit self, country: Pick, rising: NetworkPick, falling: NetworkPick) {
  for month in reverse @closed..12 {
    order = @lists[(country, month)].filter(n => n == rising or n == falling)
    if order != [rising, falling] { return }
    @apply(:reorder(country, month, falling, rising))
  }
}

// The deal that each GB of the year goes to, or none if it's uncovered.
fn Model.destinations(self) -> List<Int?> {
  var all = List<Int?>()
  for (country, region, month), gb in @demand {
    covering = @lists[(country, month)].filter(n => @coverage.has((country, region, month, n)))
    for _ in 0..gb { all.push(covering.first().map(n => @deal_of[(country, n)])) }
  }

  all
}

// In whole units of money.
fn Tariff.bill(self, volume: Int) -> Int {
  var charge = 0
  for nth in 1..=volume {
    reached = if @is_retroactive { volume } else { nth }
    charge += if reached > @above * 10 { @second } else { @first }
  }

  max(charge, @minimum * 50)
}

// The year's bill in cents, and the number of promises that are missed.
fn Model.year(self) -> (Int, Int) {
  destinations = @destinations()
  var cents = 0, missed = 0
  for deal, tariff in @tariffs {
    volume = destinations.count(each => each == deal)
    cents += tariff.bill(volume) * 100
    if volume < tariff.promise * 10 { missed += 1 }
  }

  (cents, missed)
}

fn name_of(number: Int) -> Name {
  Name("{number}") catch _ { panic("that's a name") }
}

fn number_of(name: Name) -> Int { name.text.to_int() else panic("every name is a number") }

fn find_network(plan: Plan, country: Pick, network: NetworkPick) -> Size? {
  plan.countries[country].find_network(name_of(network))
}

fn id_of(plan: Plan, country: Pick, network: Pick) -> Size {
  find_network(plan, country, network) else panic("a network that's removed is added again")
}

fn region_at(plan: Plan, country: Pick, region: Pick) -> Size {
  plan.countries[country].find_region(name_of(region)) else panic("a region is added again")
}

fn deal_at(plan: Plan, deal: Pick) -> Size {
  plan.find_deal(name_of(deal)) else panic("a deal is added again")
}

fn apply(edit plan: Plan, change: Change) {
  match change {
    :demand(country, region, start, gb) =>
      plan.set_demand(country, region_at(plan, country, region), start, List.filled(12 - start, gb))
    :cover(country, region, start, network, is_covered) => {
      id = find_network(plan, country, network) else return
      plan.set_coverage(country, region_at(plan, country, region), start, id, is_covered)
    }
    :reorder(country, start, rising, falling) | :schedule(country, start, rising, falling) => {
      swap = Swap {
        rising: find_network(plan, country, rising) else return,
        falling: find_network(plan, country, falling) else return,
      }

      if change is :reorder(_, _, _, _) {
        plan.reorder(country, swap, start)
      } else {
        plan.schedule(country, swap, start)
      }
    }
    :spell(country, one, other, rising, falling) => {
      swap = Swap {
        rising: find_network(plan, country, rising) else return,
        falling: find_network(plan, country, falling) else return,
      }

      plan.make_spell(Spell { country, swap, first: min(one, other), last: max(one, other) })
    }
    :replace_network(country, network, deal) => {
      if find_network(plan, country, network) is some(id) { plan.remove_network(country, id) }
      plan.add_network(country, Network { name: name_of(network), deal: deal_at(plan, deal) })
    }
    :replace_region(country, region) => {
      plan.remove_region(country, region_at(plan, country, region))
      plan.add_region(country, name_of(region))
    }
    :replace_deal(deal, networks_go_to) => {
      (from, to) = (deal_at(plan, deal), deal_at(plan, networks_go_to))
      for at, country in copy plan.countries {
        for id, network in country.networks {
          if network.deal == from {
            plan.replace_network(at, id, Network { ..network, deal: to })
          }
        }
      }

      removed = plan.deals[from]
      plan.remove_deal(from)
      plan.add_deal(removed)
    }
    :reprice(deal, tariff) => {
      terms = Terms {
        price: amounts.TenThousandths(tariff.first),
        steps: [Step { above: tariff.above * 10, price: amounts.TenThousandths(tariff.second) }],
        stepping: if tariff.is_retroactive { :retroactive } else { :graduated },
        promise: tariff.promise * 10,
        minimum: amounts.Hundredths(tariff.minimum * 50),
      }

      plan.replace_deal(deal_at(plan, deal), Deal { name: name_of(deal), terms })
    }
    :close => plan.close_month()
    :reopen => plan.reopen_month()
  }
}

// Changes that give every region some demand, and every deal networks in three countries.
fn opening_changes() -> List<Change> {
  var changes = List<Change>()
  for a in 0..3 {
    tariff = Tariff {
      first: 5 + a,
      second: 3,
      above: 8,
      is_retroactive: a == 1,
      promise: 9,
      minimum: 4 * a,
    }

    changes.push(:reprice(a, tariff))
    for b in 0..3 { changes.push(:replace_network(a, b, (a + b) % 3)) }
    for b in 0..3 {
      changes.push(:demand(a, b, 0, 1 + a + b))
      for network in b..3 { changes.push(:cover(a, b, 0, network, true)) }
    }
  }

  changes
}

pub fn plan_after(changes: [Change]) -> Plan {
  var plan = Plan()
  for at in 0..3 {
    plan.add_deal(Deal { name: Name("{at}"), terms: Terms { price: 0 } })
    plan.add_country(Name("{at}"))
    for region in 0..3 { plan.add_region(at, Name("{region}")) }
  }

  // The model has its own idea of what's refused.
  for change in opening_changes() + changes {
    apply(edit plan, change) catch _ {}
  }

  plan
}

fn model_after(changes: [Change]) -> Model {
  var model = Model {}
  for change in opening_changes() + changes { model.apply(change) }
  model
}

// The model of a plan as it stands, apart from its deals' terms.
fn read_model(plan: Plan) -> Model {
  var model = Model { closed: plan.closed }
  for at, country in plan.countries {
    numbers = country.networks.map(network => number_of(network.name))
    for id, network in country.networks {
      model.deal_of[(at, numbers[id])] = number_of(plan.deals[network.deal].name)
    }

    for month in 0..12 {
      model.lists[(at, month)] = country.lists[month].map(id => numbers[id])
      for region in country.regions {
        number = number_of(region.name)
        if region.demand[month] > 0 { model.demand[(at, number, month)] = region.demand[month] }
        for id in region.covered_by[month] {
          _ = model.coverage.add((at, number, month, numbers[id]))
        }
      }
    }
  }

  model
}

fn expect_agreement(changes: [Change]) {
  found = read_model(plan_after(changes))
  var model = model_after(changes)
  model.demand.retain((_, gb) => gb > 0)
  expect found.closed == model.closed
  expect found.deal_of == model.deal_of
  expect found.lists == model.lists
  expect found.demand == model.demand
  expect found.coverage == model.coverage
}

test "each month's lists, demand and coverage agree with the model" (changes: List<Change>) {
  expect_agreement(changes)
}

test "a network that joins late agrees with the model as months close and reopen" {
  changes: List<Change> = [
    :replace_deal(0, 2),
    :replace_network(0, 0, 0),
    :close,
    :close,
    :replace_network(0, 3, 0),
    :cover(0, 1, 2, 3, true),
    :reorder(0, 2, 3, 1),
    :reopen,
    :reorder(0, 1, 3, 2),
    :close,
    :replace_network(0, 3, 1),
    :reopen,
    :replace_network(0, 3, 1),
    :reopen,
  ]
  expect_agreement(changes[..each(0..changes.size + 1)])
}

test "the forecast agrees with the model" (changes: List<Change>) {
  plan = plan_after(changes)
  year = Forecast(plan)
  model = model_after(changes)
  destinations = model.destinations()
  for deal, outcome in year.deals {
    number = number_of(plan.deals[deal].name)
    expect outcome.volume == destinations.count(to => to == number)
    expect volumes_by_country(plan, deal).sum(((_, gb)) => gb) == outcome.volume
  }

  expect year.uncovered() == destinations.count(to => to is none)
  expect year.bill() == model.year().0 and year.missed_promises() == model.year().1
}

test "the best month agrees with the model" (
  changes: List<Change>,
  country: Pick,
  rising: Pick,
  falling: Pick,
) {
  plan = plan_after(changes)
  model = model_after(changes)
  swap = Swap { rising: id_of(plan, country, rising), falling: id_of(plan, country, falling) }
  var years = List<(Int, Int, Int)>()
  for start in model.closed..12 {
    var swapped = copy model
    swapped.apply(:schedule(country, start, rising, falling))
    (bill, missed) = swapped.year()
    years.push((bill, missed, start))
  }

  (bill, missed, start) = years.min() else {
    expect advice.advise(plan, country, swap) fails :all_closed
    return
  }

  found = advice.advise(plan, country, swap)
  expect found.choices[found.best] == advice.Choice { start, bill, missed_promises: missed }
  expect found.choices.map(
    choice => (Int(choice.bill), Int(choice.missed_promises), Int(choice.start))
  ) == years

  safest = years.filter(year => years.all(other => year.1 <= other.1))
  expect found.choices[found.safest].start == safest.sorted()[0].2

  var unswapped = copy model
  unswapped.take_back(country, rising, falling)
  expect (Int(found.unswapped.bill()), Int(found.unswapped.missed_promises())) == unswapped.year()
}

// Each month's GB for the deals 0, 1 and 2, and the GB that are uncovered.
fn volumes_by_name(plan: Plan) -> List<(List<Size>, Size)> {
  Forecast(plan).months.map(month => {
    (List.filled_by(3, deal => month.by_deal[deal_at(plan, deal)]), month.uncovered)
  })
}

test "no change to the plan alters a closed month's volumes" (
  before: List<Change>,
  after: List<Change>,
) {
  earlier = plan_after(before + [:close])

  // A network that moves to another deal takes its whole year's traffic there.
  others = after.filter(change => change is not :reopen | :replace_deal(_, _))
  later = plan_after(before + [:close] + others)
  expect volumes_by_name(later)[..earlier.closed] == volumes_by_name(earlier)[..earlier.closed]
}

// The part of a plan's file that another program would read the bills from.
data Report is Json { expected: Totals }
data Totals { bill: Text, uncovered_gb: Int, deals: List<DealLine> }
data DealLine { name: Text, gb: Int, bill: Text, short_of_promise_gb: Int }

test "the saved bills are the model's, and are saved with the plan that gives them" (
  changes: List<Change>,
) {
  plan = plan_after(changes)
  model = model_after(changes)
  contents = saved.encode(plan)
  expect saved.decode(contents) == plan

  totals = json.decode<Report>(contents).expected
  destinations = model.destinations()
  expect totals.bill == "{model.year().0 / 100}.00"
  expect totals.uncovered_gb == destinations.count(to => to is none)
  expect totals.deals.size == model.tariffs.size
  for deal, tariff in model.tariffs {
    gb = destinations.count(to => to == deal)
    short_of_promise_gb = max(tariff.promise * 10 - gb, 0)
    expect totals.deals.has(DealLine {
      name: "{deal}",
      gb,
      bill: "{tariff.bill(gb)}.00",
      short_of_promise_gb,
    })
  }
}
