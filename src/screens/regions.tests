import /src/keyboard { Desk, clear, down, escape, left, right }
import /src/samples { closed_for, two_countries }

test "each region shows where its traffic lands" {
  var desk = Desk(two_countries())
  desk.press("3]")
  expect desk.shows("Madrid Gamma, Delta Gamma 50 600")
    and desk.shows("Sierra nobody uncovered 5 60")
}

test "a new region's demand is uncovered until a network covers it" {
  var desk = Desk(two_countries())
  desk.press("3aCorsica\r{right}\r7 8*\r")
  expect desk.shows("Jan 0 Feb 7 Mar 8") and desk.shows("Uncovered 147 GB")
  desk.press("{right}v{down} \r")
  expect desk.shows("Corsica Beta Beta 8 87") and desk.shows("Uncovered 67 GB")
  expect desk.shows("Jan-Feb covered by nobody") and desk.shows("Mar-Dec covered by Beta")
  desk.press("v{down} {escape}e{clear}Corse\r")
  expect desk.shows("Corse nobody uncovered 8 87")
  desk.press("dy")
  expect desk.app.plan.value == two_countries()
}

test "the largest demand is shown in full" {
  var desk = Desk(two_countries())
  desk.press("3\r1000000000*\r")
  expect desk.shows("Oct 1,000,000,000 Nov 1,000,000,000 Dec 1,000,000,000")
  expect desk.shows("1,000,000,000 12,000,000,000")
}

test "demand and coverage aren't offered in a closed month" {
  var desk = Desk(closed_for(1))
  desk.press("3{left}" + each("\r", "v"))
  expect desk.shows("That month is closed.") and desk.app.dialog is none
}
