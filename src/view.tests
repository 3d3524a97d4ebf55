import ./keyboard { Desk, clear, down, escape, left, pasted, right, up }
import ./advice { advise }
import ./forecast { Forecast }
import ./country { Swap }
import ./month { MonthCount }
import ./plan { Plan }
import ./quotes { Quote }
import ./samples { closed_for, summer, two_countries, with_long_names }
import ./saved
import ./suggestions as search
import ./traffic { route }

test "the first screen has the year's totals and each country's list" {
  desk = Desk(two_countries())
  expect desk.shows("Year's bill 3,720.00 Promises met 0/1 Uncovered 60 GB")
  expect desk.shows("France Alpha > Beta 110 1,320 0")
    and desk.shows("Spain Gamma > Delta 55 660 60")
}

test "a country is added, but not twice" {
  var desk = Desk(Plan())
  desk.press("aFrance\rafrance\r")
  expect desk.shows("That name is already in use.")
  desk.press("{clear}Spain\r")
  expect desk.app.plan.countries.map(country => country.name.text) == ["France", "Spain"]
  expect desk.app.country == 1 and desk.app.dialog is none
}

test "a zero-width space makes another name, though it looks the same" {
  var desk = Desk(Plan())
  desk.press("aFrance\ra" + pasted("France\u{200b}") + "\r")
  expect desk.app.plan.countries.size == 2
}

test "a country is removed only after y, and undo brings it back" {
  var desk = Desk(two_countries())
  desk.press("{down}dne{clear}Iberia{escape}")
  expect desk.app.plan.value == two_countries()
  desk.press("e{clear}Iberia\rd")
  expect desk.shows("Remove Iberia")
  desk.press("y")
  expect desk.shows("Removed. Year's bill -600.00.") and desk.shows("3,120.00 (-600.00)")
  desk.press("uu")
  expect desk.app.plan.value == two_countries() and desk.shows("3,720.00")
}

test "the months stop at each end of the year" {
  var desk = Desk(closed_for(1))
  expect desk.shows("February: open")
  desk.press(left.repeat(3))
  expect desk.shows("January: closed")
  desk.press(right.repeat(14))
  expect desk.shows("December: open")
}

test "undo can't reach back into a month that has been closed" {
  var desk = Desk(two_countries())
  desk.press("dycyu")
  expect desk.shows("There's nothing to undo.") and desk.shows("February: open")
  desk.press("oy")
  expect desk.shows("January: open")
  desk.press("o")
  expect desk.shows("No month is closed.")
  desk.press("cy".repeat(12) + "c")
  expect desk.shows("Every month is closed.") and desk.shows("December: closed")
}

// Single keys, and a few runs that get through a form.
const keystrokes: List<Text> = [
  "1",
  "2",
  "3",
  "4",
  "5",
  "[",
  "]",
  "a",
  "e",
  "d",
  "y",
  "n",
  "c",
  "o",
  "u",
  "+",
  "-",
  "b",
  "v",
  " ",
  "\r",
  "\t",
  up,
  down,
  left,
  right,
  escape,
  "dy",
  "cy",
  "oy",
  "b\r",
  "eX\r",
  "aNew\r",
  "aNew\t1\r",
  "\r7*\r",
  "b\r\r",
  "v \r",
  "5\r",
  "s",
  "4s",
  "t",
  "5t",
]

// The GB of each listed network in the first few months, by rank, and any that are uncovered.
fn closed_months(plan: Plan, closed: Int) -> List<Int> {
  var figures = List<Int>()
  for country in plan.countries {
    for month in 0..closed {
      traffic = route(country.value, month)
      for network in country.lists[month] { figures.push(traffic.carried[network]) }
      if traffic.uncovered > 0 { figures.push(traffic.uncovered) }
    }
  }

  figures
}

// A line for each list, demand and coverage in the first few months.
fn entries_by_name(plan: Plan, closed: Int) -> List<Text> {
  var lines = List<Text>()
  for country in plan.countries {
    for month in 0..closed {
      place = "{country.name.text} {month}"
      for name in country.network_names(country.lists[month]) { lines.push("{place} lists {name}") }
      for region in country.regions {
        (gb, covering) = (region.demand[month], country.network_names(region.covered_by[month]))
        if gb > 0 or not covering.is_empty() {
          lines.push("{place} {region.name.text} {gb} {covering}")
        }
      }
    }
  }

  lines
}

fn entries_by_position(plan: Plan, closed: Int) -> List<Text> {
  plan.countries.map(country => {
    entries =
      country.regions.map(region => "{region.demand[..closed]} {region.covered_by[..closed]}")
    "{country.lists[..closed]} {entries}"
  })
}

fn names(plan: Plan) -> List<Text> {
  plan.countries.flat_map(country => {
    [country.name.text]
      + country.networks.map(network => network.name.text)
      + country.regions.map(region => region.name.text)
  })
}

fn is_one_renamed(before: [Text], after: [Text]) -> Bool {
  before.size == after.size
    and List.filled_by(before.size, at => before[at] != after[at]).count(differs => differs) == 1
}

fn fresh_suggestions(app: App) -> List<Quote> {
  if app.screen is not :suggestions { return [] }
  goal: search.Goal = match app.rescued {
    some(name) => :rescue(app.plan.find_deal(name) else return [])
    none => :savings
  }

  search.suggest(app.plan.value, goal)
}

fn press_and_check(edit desk: Desk, keys: Str) {
  before = copy desk.app.plan.value
  desk.press(keys)
  after = desk.app.plan.value
  expect desk.app.year.value == Forecast(after)
  expect desk.app.suggestions.value == fresh_suggestions(desk.app)
  if desk.app.dialog is some(:best_month(swap, advice, _)) {
    expect advice == advise(after, desk.app.country, swap)
  }

  if keys == "n" or keys == escape { expect after == before }

  // A month closes or reopens only after a yes.
  expect (after.closed - before.closed).abs() <= keys.count("y")
  closed = min(before.closed, after.closed)
  expect closed_months(after, closed) == closed_months(before, closed)
  if is_one_renamed(names(before), names(after)) {
    expect entries_by_position(after, closed) == entries_by_position(before, closed)
  } else {
    expect entries_by_name(after, closed) == entries_by_name(before, closed)
  }
}

test "whatever is typed, the totals are current and closed months stay as they were" (
  choices: List<u8>,
  starts_empty: Bool,
  closed: MonthCount,
) {
  var desk = Desk(if starts_empty { Plan() } else { closed_for(closed) })
  for choice in choices {
    press_and_check(edit desk, keystrokes[choice % keystrokes.size])
  }

  expect saved.decode(saved.encode(desk.app.plan.value)) == desk.app.plan.value
}

test "no key changes a closed month or outdates the advice, in any screen or dialog" {
  var desk = Desk(closed_for(2))

  // A rename and two latecomers give undo and remove something to work on.
  desk.press("2eX\raLate\r3aNew\r")
  desk.press(
    each(
      "1",
      "2",
      "2{left}",
      "2d",
      "2b",
      "2b\r",
      "2{left}b",
      "2{left}b\r",
      "3",
      "3{left}",
      "3v",
      "3\r",
      "4",
      "5",
      "4s",
      "o",
    )
  )
  press_and_check(edit desk, keystrokes[each(0..keystrokes.size)])
}

test "no key changes a closed month while a question about planned work is open" {
  var desk = Desk(closed_for(2))

  // Beta leads in April alone, and Alpha stops covering Paris in May.
  desk.press("2{right}-{right}+3v \r{left}{left}")
  desk.press(each("2-", "2b\r{desk.month_keys(2)}", "3v ", "2e{down}\r"))
  expect desk.shows("Are you sure?")
  press_and_check(edit desk, keystrokes[each(0..keystrokes.size)])
}

test "a reopened month can be corrected, and undo stops at the reopening" {
  var desk = Desk(closed_for(2))
  desk.press("2aOmega\roy+")
  expect desk.shows("Jan-Jan Alpha > Beta") and desk.shows("Feb-Dec Alpha > Omega > Beta")
  desk.press("uu")
  expect desk.shows("There's nothing to undo.") and desk.shows("Feb-Dec Alpha > Beta > Omega")
}

test "every screen and dialog can be drawn at any size" (columns: u8, rows: u8, choice: u8) {
  keys = ["1", "1d", "2", "2a", "2b", "2b\r", "3", "3\r", "3v", "4", "4e", "5", "4s"]
  var desk = Desk(two_countries())
  desk.press(keys[choice % keys.size])
  desk.session.resize((Int(columns), Int(rows)))
  desk.draw()
}

test "the questions about planned work fit 80 by 24, however long the names are" {
  var plan = with_long_names(closed_for(1))
  plan.reorder(0, Swap { rising: 1, falling: 0 }, 6)
  plan.set_coverage(0, 0, 6, 0, false)

  (keys, fact) = each(("2-", "July."), ("3v ", "July."), ("2e{down}\r", "100"))
  var desk = Desk(plan)
  desk.press(keys)
  expect desk.shows("Are you sure?") and desk.shows(fact) and desk.shows("y yes n no")
}

test "a region or a network that's part of a closed month is asked about, and then stays" {
  (screen, question) =
    each(("3", "Remove Alps, with its demand?"), ("2", "Remove Cimes from the whole year?"))

  var desk = Desk(summer())
  desk.press("{screen}{down}{down}d")
  expect desk.shows(question)
  desk.press("y")
  expect desk.shows("That's part of a closed month, so it can't be removed.")
  expect desk.app.plan.value == summer()
}
