import /src/keyboard { Desk, down, escape, left, up }
import /src/samples { closed_for, two_countries }

test "a swap is compared in every open month, and made in the best" {
  var desk = Desk(closed_for(2))
  desk.press("2]b\r")
  expect desk.shows("Delta over Gamma") and desk.shows("July is best, and saves 300.00.")
  expect desk.shows("July 3,420.00 -300.00 0 best") and desk.shows("December 3,670.00 -50.00 1")
  expect not desk.shows("February") and desk.app.plan.value == closed_for(2)

  desk.press("\r")
  expect desk.shows("Year's bill 3,420.00") and desk.shows("Jul-Dec Delta > Gamma")
  expect desk.shows("Spain: list in July")
}

test "another month can be chosen, or none" {
  var desk = Desk(two_countries())
  desk.press("2]{down}b\r{escape}")
  expect desk.app.plan.value == two_countries() and desk.app.dialog is none
  desk.press("b\r{up}\r")
  expect desk.shows("Jun-Dec Delta > Gamma") and desk.shows("Year's bill 3,470.00")
}

test "it says when the swap isn't worth making" {
  var desk = Desk(two_countries())
  desk.press("2b\r")
  expect desk.shows("Not swapping is cheaper. December is best, but adds 100.00.")
}

test "a month that keeps more promises is marked" {
  var plan = two_countries()
  plan.set_demand(1, 0, 0, [70; 12])
  var desk = Desk(plan)
  desk.press("2]b\r")
  expect desk.shows("September 3,680.00 -280.00 1 best")
  expect desk.shows("August 3,710.00 -250.00 0 keeps more promises")
}

test "a swap that's already planned can be put off to a cheaper month" {
  var desk = Desk(two_countries())
  desk.press("2]b\r{up}{up}\r")
  expect desk.shows("May-Dec Delta > Gamma") and desk.shows("Year's bill 3,520.00")

  desk.press("{left}b\r")
  expect desk.shows("July is best, and saves 300.00.")
    and desk.shows("July 3,420.00 -300.00 0 best")
  expect desk.shows("With no swap, the bill is 3,720.00, with 1 promise missed.")
  desk.press("\r")
  expect desk.shows("Jan-Jun Gamma > Delta") and desk.shows("Jul-Dec Delta > Gamma")
  expect desk.shows("Year's bill 3,420.00")

  desk.press("u")
  expect desk.shows("May-Dec Delta > Gamma")
}
