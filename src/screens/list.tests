import /src/keyboard { Desk, clear, down, escape, left, right, up }
import /src/plan { Plan }
import /src/samples { closed_for, summer, two_countries }

test "moving a network redistributes the traffic and reprices the year" {
  var desk = Desk(two_countries())
  desk.press("{down}\r" + right.repeat(6))
  expect desk.shows("1 Gamma Spot 50 600 none") and desk.shows("2 Delta Group 0 0 300 short")
  expect desk.shows("Uncovered: 5 GB this month, 60 GB in the year")

  desk.press("{down}+")
  expect desk.shows("1 Delta Group 50 300 met") and desk.shows("2 Gamma Spot 0 300 none")
  expect desk.shows("Jan-Jun Gamma > Delta") and desk.shows("Jul-Dec Delta > Gamma")
  expect desk.shows("Delta over Gamma from July. Year's bill -300.00.")

  // The selection went up with Delta, which can't go any higher.
  desk.press("+-")
  expect desk.app.plan.value == two_countries()
}

test "a closed month's list can't be reordered" {
  var desk = Desk(closed_for(3))
  desk.press("2{left}-")
  expect desk.shows("That month is closed.") and desk.app.plan.value == closed_for(3)
}

test "a network is added with its deal, edited and removed" {
  var desk = Desk(two_countries())
  desk.press("2[aOmega{down}\r")
  expect desk.shows("Spain: list") and desk.shows("3 Omega Spot 0 0")
  desk.press("e{clear}Sigma\r")
  expect desk.shows("3 Sigma Spot 0 0")
  desk.press("dy")
  expect desk.app.plan.value == two_countries()
}

test "an empty plan says what to enter first" {
  var desk = Desk(Plan())
  desk.press("2]a")
  expect desk.shows("Add a country first")
  desk.press("1aFrance\r\ra")
  expect desk.shows("A network needs a deal.")
}

test "a reorder asks before it undoes a later one" {
  var desk = Desk(summer())
  desk.press("2{right.repeat(3)}{down}{down}+{left.repeat(3)}{up}")
  planned = copy desk.app.plan.value
  expect desk.shows("Jul-Dec Brio Mobile > Cimes > Aurora FR")

  reorder = each("+", "b\r{desk.month_keys(3)}")
  desk.press(reorder)
  expect desk.shows("Cimes is planned to pass Aurora FR in July.")
  desk.press("n")
  expect desk.app.plan.value == planned and desk.app.dialog is none

  desk.press(reorder + "y")
  expect desk.shows("Apr-Jun Aurora FR > Brio Mobile > Cimes")
  expect desk.shows("Jul-Dec Aurora FR > Cimes > Brio Mobile")
  expect desk.shows("Year's bill 649,960.00")
  desk.press("u")
  expect desk.app.plan.value == planned
}

test "bringing a swap forward asks, but taking it back in its own month doesn't" {
  var desk = Desk(summer())
  desk.press("2{right.repeat(5)}{down}+{left.repeat(5)}+")
  expect desk.shows("Aurora FR is planned to pass Brio Mobile in September.")
  desk.press(escape)
  expect desk.shows("Year's bill 614,310.00")
  desk.press("{right.repeat(5)}-")
  expect desk.app.dialog is none and desk.shows("Year's bill 645,370.00")
}

test "moving a network's closed months to another deal asks first" {
  var desk = Desk(summer())
  desk.press("2e{down}\r")
  expect desk.shows("Brio Mobile carried 16,000 GB in closed months.") and desk.shows("to Costa?")
  desk.press(each("n", escape))
  expect desk.shows("Edit the network") and desk.app.plan.value == summer()
  desk.press("\ry")
  expect desk.shows("Year's bill 642,150.00") and desk.app.dialog is none
  desk.press("u")
  expect desk.app.plan.value == summer()
}

test "a rename, or a move of a network that carried nothing, asks nothing" {
  (keys, row) = each(("2[{down}e{up}\r", "Tejo Costa"), ("2eX\r", "Brio MobileX Brio"))
  var desk = Desk(summer())
  desk.press(keys)
  expect desk.app.dialog is none and desk.shows(row)
}

test "a move with a new name is checked before it's asked about, and is one change" {
  var desk = Desk(summer())
  desk.press("2e{down}{clear}Cimes\r")
  expect desk.shows("That name is already in use.")
  desk.press("{clear}Vivo\rn")
  expect desk.shows("Name Vivo")
  desk.press("\ry")
  expect desk.shows("1 Vivo Costa")
  desk.press("u")
  expect desk.app.plan.value == summer()
}

test "the question about a move gives the GB of just the closed months" {
  closed = each(0..13)
  var desk = Desk(closed_for(closed))
  desk.press("2{down}e{up}\r")
  expect if closed == 0 { desk.app.dialog is none } else { desk.shows("carried {closed * 10} GB") }
}

test "every run of months can be read" {
  var desk = Desk(summer())
  desk.press("2" + "{up}{down}+{right}".repeat(9))
  plan = copy desk.app.plan.value
  expect desk.shows("Year's bill 627,895.00") and desk.shows("(Tab, then ↑↓)")
  expect desk.shows("Jan-Mar Brio Mobile > Aurora FR > Cimes") and desk.shows("Aug-Aug")

  desk.press("\t" + down.repeat(4))
  expect desk.shows("Sep-Sep") and desk.shows("Dec-Dec Aurora FR > Brio Mobile > Cimes")
  expect desk.app.network == 1 and desk.app.plan.value == plan
}

test "a network that's added when every month is closed appears once December is reopened" {
  var desk = Desk(summer())
  desk.press("cy".repeat(9) + "2aNova\r")
  expect desk.shows("France: list in December") and not desk.shows("Nova")
  desk.press("o")
  expect desk.shows("Reopen December, so that it can be changed?")

  desk.press("y")
  expect desk.shows("Dec-Dec Brio Mobile > Aurora FR > Cimes > Nova")
  expect desk.shows("Jan-Nov Brio Mobile > Aurora FR > Cimes │")
}
