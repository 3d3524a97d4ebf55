import ./keyboard { Desk, clear, down, escape, left, right, up }
import ./forecast { Forecast }
import ./plan { Plan }
import ./samples { closed_for, two_countries }
import ./saved
import ./traffic { route }

test "the first screen has the year's totals and each country's list" {
  desk = Desk(two_countries())
  expect desk.shows("Year's bill 3,720.00 Promises met 0/1 Uncovered 60 GB")
  expect desk.shows("France Alpha > Beta 110 1,320 0")
    and desk.shows("Spain Gamma > Delta 55 660 60")
}

test "a country is added, but not twice" {
  var desk = Desk(Plan())
  desk.press("aFrance\rafrance\r")
  expect desk.shows("That name is already in use.")
  desk.press("{clear}Spain\r")
  expect desk.app.plan.countries.map(country => country.name.text) == ["France", "Spain"]
  expect desk.app.country == 1 and desk.app.dialog is none
}

test "a country is removed only after y, and undo brings it back" {
  var desk = Desk(two_countries())
  desk.press("{down}dne{clear}Iberia{escape}")
  expect desk.app.plan.value == two_countries()
  desk.press("e{clear}Iberia\rd")
  expect desk.shows("Remove Iberia")
  desk.press("y")
  expect desk.shows("Removed. Year's bill -600.00.") and desk.shows("3,120.00 (-600.00)")
  desk.press("uu")
  expect desk.app.plan.value == two_countries() and desk.shows("3,720.00")
}

test "the months stop at each end of the year" {
  var desk = Desk(closed_for(1))
  expect desk.shows("February: open")
  desk.press(left.repeat(3))
  expect desk.shows("January: closed")
  desk.press(right.repeat(14))
  expect desk.shows("December: open")
}

test "undo can't reach back into a month that has been closed" {
  var desk = Desk(two_countries())
  desk.press("dycyu")
  expect desk.shows("There's nothing to undo.") and desk.shows("February: open")
  desk.press("oy")
  expect desk.shows("January: open")
  desk.press("o")
  expect desk.shows("No month is closed.")
  desk.press("cy".repeat(12) + "c")
  expect desk.shows("Every month is closed.") and desk.shows("December: closed")
}

// Single keys, and a few runs that get through a form.
const keystrokes: List<Text> = [
  "1",
  "2",
  "3",
  "4",
  "[",
  "]",
  "a",
  "e",
  "d",
  "y",
  "c",
  "u",
  "+",
  "-",
  "b",
  "v",
  " ",
  "\r",
  "\t",
  up,
  down,
  left,
  right,
  escape,
  "dy",
  "cy",
  "aNew\r",
  "aNew\t1\r",
  "\r7*\r",
  "b\r\r",
  "v \r",
]

// The GB of each listed network in the first few months, by rank, and any that are uncovered.
fn closed_months(plan: Plan, closed: Int) -> List<Int> {
  var figures = List<Int>()
  for country in plan.countries {
    for month in 0..closed {
      traffic = route(country.value, month)
      for network in country.lists[month] { figures.push(traffic.carried[network]) }
      if traffic.uncovered > 0 { figures.push(traffic.uncovered) }
    }
  }

  figures
}

test "whatever is typed, the totals are current and closed months stay as they were" (
  choices: List<u8>,
  starts_empty: Bool,
) {
  var desk = Desk(if starts_empty { Plan() } else { two_countries() })
  for choice in choices {
    before = copy desk.app.plan.value
    desk.press(keystrokes[choice % keystrokes.size])
    after = desk.app.plan.value
    expect desk.app.year.value == Forecast(after)
    expect closed_months(after, before.closed) == closed_months(before, before.closed)
  }

  expect saved.decode(saved.encode(desk.app.plan.value)) == desk.app.plan.value
}

test "every screen and dialog can be drawn at any size" (columns: u8, rows: u8, choice: u8) {
  keys = ["1", "1d", "2", "2a", "2b", "2b\r", "3", "3\r", "3v", "4", "4e"]
  var desk = Desk(two_countries())
  desk.press(keys[choice % keys.size])
  desk.session.resize((Int(columns), Int(rows)))
  desk.draw()
}
