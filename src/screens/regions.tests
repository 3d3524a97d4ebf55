import /src/keyboard { Desk, clear, down, escape, left, pasted, right }
import /src/samples { closed_for, summer, two_countries }

test "each region shows where its traffic lands" {
  var desk = Desk(two_countries())
  desk.press("3]")
  expect desk.shows("Madrid Gamma, Delta Gamma 50 600")
    and desk.shows("Sierra nobody uncovered 5 60")
}

test "a new region's demand is uncovered until a network covers it" {
  var desk = Desk(two_countries())
  desk.press("3aCorsica\r{right}\r7 8*\r")
  expect desk.shows("Jan 0 Feb 7 Mar 8") and desk.shows("Uncovered 147 GB")
  desk.press("{right}v{down} \r")
  expect desk.shows("Corsica Beta Beta 8 87") and desk.shows("Uncovered 67 GB")
  expect desk.shows("Jan-Feb covered by nobody") and desk.shows("Mar-Dec covered by Beta")
  desk.press("v{down} {escape}e{clear}Corse\r")
  expect desk.shows("Corse nobody uncovered 8 87")
  desk.press("dy")
  expect desk.app.plan.value == two_countries()
}

test "the largest demand is shown in full" {
  var desk = Desk(two_countries())
  desk.press("3\r1000000000*\r")
  expect desk.shows("Oct 1,000,000,000 Nov 1,000,000,000 Dec 1,000,000,000")
  expect desk.shows("1,000,000,000 12,000,000,000")
}

test "demand and coverage aren't offered in a closed month" {
  var desk = Desk(closed_for(1))
  desk.press("3{left}" + each("\r", "v"))
  expect desk.shows("That month is closed.") and desk.app.dialog is none
}

test "pasted demand with an empty cell, or a space in a figure, is refused" {
  (cells, reason) = each(
    ("100\t\t300\t400", "no figure for May"),
    ("100\r\r300\r400", "no figure for May"),
    ("100\r\n\r\n300\r\n400\r\n", "no figure for May"),
    ("\t300", "no figure for April"),
    ("6 900\t7 400", "can't have a space"),
  )

  var desk = Desk(summer())
  desk.press("3\r{pasted(cells)}\r")
  expect desk.app.plan.value == summer() and desk.shows("Year's bill 645,370.00")
  expect desk.shows("Demand from April") and desk.shows(reason)
}

test "pasted demand goes into its own months, which the notice names" {
  var desk = Desk(summer())
  desk.press("3\r" + pasted("100\t0\t 300 \t400\t\t\n") + "\r")
  expect desk.app.plan.countries[0].regions[0].demand[3..8] == [100, 0, 300, 400, 9200]
  expect desk.shows("Year's bill 600,130.00") and desk.shows("Demand set for April to July.")

  desk.press("u\r5 200\r")
  expect desk.shows("Year's bill 624,932.25") and desk.shows("Demand set for April and May.")
  desk.press("\r5\r")
  expect desk.shows("Demand set for April. Nothing changed.")
  desk.press("\r5*\r")
  expect desk.shows("Demand set for April to December.")
}
