import /src/deal { Step }
import /src/keyboard { Desk, clear, down }
import /src/samples { summer, summer_file, summer_with_copies, two_countries }
import /src/saved

test "a deal shows its promise, its bill and where its traffic comes from" {
  var desk = Desk(two_countries())
  desk.press("4")
  expect desk.shows("Group 1,200 1,500 300 short 3,000.00") and desk.shows("Spot 720 0 none 720.00")
  expect desk.shows("Traffic costs 2,400.00, plus 600.00 to reach the minimum of 3,000.00")
  desk.press(down)
  expect desk.shows("France 120 GB, Spain 600 GB") and desk.shows("Jul 60 Aug 60")
}

test "a deal is entered with all of its terms" {
  var desk = Desk(two_countries())
  desk.press("4aBulk\t2,5\t10=2 20=1.125\t30\t40.5\t \r")
  expect desk.shows("A price is a number")
  desk.press("\t\t{clear}2.5\r")
  expect desk.app.plan.deals[2].terms == Terms {
    price: 2.5,
    steps: [Step { above: 10, price: 2 }, Step { above: 20, price: 1.125 }],
    stepping: :retroactive,
    promise: 30,
    minimum: 40.5,
  }

  expect desk.shows("2.50 per GB, 2.00 for all once above 10 GB, 1.125 for all once above 20 GB")
  expect desk.shows("Year's bill +40.50.")
  desk.press("dy")
  expect desk.app.plan.value == two_countries()
}

test "editing a deal reprices the year, and one that's in use stays" {
  var desk = Desk(two_countries())
  desk.press("4e\t\t\t{clear}1200\t{clear}\r")
  expect desk.shows("Group 1,200 1,200 met 2,400.00") and desk.shows("Promises met 1/1")
  desk.press("dy")
  expect desk.shows("That deal still has networks.")
}

test "a minimum with more than two decimals is refused, even if they're zeros" {
  (keys, title) = each(
    ("e\t\t\t\t{clear}345.000", "Edit the deal"),
    ("e\t\t\t\t{clear}345.500", "Edit the deal"),
    ("aBulk\t1\t\t\t50.000", "New deal"),
  )

  var desk = Desk(summer())
  desk.press("4{keys}\r")
  expect desk.shows("A payment is a number with up to two decimals") and desk.shows(title)
  expect desk.app.plan.value == summer() and desk.shows("Year's bill 645,370.00")
}

test "a minimum may have cents, and a price four decimals" {
  var desk = Desk(summer())
  desk.press("4e\t{clear}2.4000\t\t\t{clear}345000.50\r")
  expect desk.app.dialog is none and desk.shows("Year's bill 645,370.50")
}

test "a file's minimum may end in more zeros, and its deal can still be edited" {
  file = summer_file.replace(`"minimum": 345000`, `"minimum": 345000.000`)
  expect file != summer_file
  var desk = Desk(saved.decode(file))
  desk.press("4e\r")
  expect desk.shows("Nothing changed.") and desk.shows("Year's bill 645,370.00")
}

test "all of a group deal's steps and countries can be read" {
  var desk = Desk(summer_with_copies(29))
  desk.press("4e\t\t 200000=2.00 300000=1.90 400000=1.80\r")
  plan = copy desk.app.plan.value
  expect desk.shows("Year's bill 2,126,950.00") and desk.shows("(Tab, then ↑↓)")
  expect desk.shows("2.10 above 100,000 GB") and desk.shows("1.80 above 400,000 GB")

  desk.press("\t" + down.repeat(20))
  expect desk.shows("Country 29 28,400 GB") and desk.app.deal == 0 and desk.app.plan.value == plan
  desk.press("\t{down}")
  expect desk.shows("╭ Brio ─") and not desk.shows("Tab")
}

test "a new price reprices the closed months with no question, and can be undone" {
  var desk = Desk(summer())
  desk.press("cy".repeat(9) + "4{down}e\t{clear}2\r")
  expect desk.app.dialog is none and desk.app.notice.text == "Entered. Year's bill +24,000.00."
  expect desk.shows("Brio 115,600 40,000 met 200,620.00")
  desk.press("u")
  expect desk.shows("Year's bill 645,370.00")
}
