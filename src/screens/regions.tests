import /src/keyboard { Desk, clear, down, escape, left, right }
import /src/month { Month, month_names }
import /src/samples { closed_for, summer, two_countries }

test "each region shows where its traffic lands" {
  var desk = Desk(two_countries())
  desk.press("3]")
  expect desk.shows("Madrid Gamma, Delta Gamma 50 600")
    and desk.shows("Sierra nobody uncovered 5 60")
}

test "a new region's demand is uncovered until a network covers it" {
  var desk = Desk(two_countries())
  desk.press("3aCorsica\r{right}\r7 8*\r")
  expect desk.shows("Jan 0 Feb 7 Mar 8") and desk.shows("Uncovered 147 GB")
  desk.press("{right}v{down} \r")
  expect desk.shows("Corsica Beta Beta 8 87") and desk.shows("Uncovered 67 GB")
  expect desk.shows("Jan-Feb covered by nobody") and desk.shows("Mar-Dec covered by Beta")
  desk.press("v{down} {escape}e{clear}Corse\r")
  expect desk.shows("Corse nobody uncovered 8 87")
  desk.press("dy")
  expect desk.app.plan.value == two_countries()
}

test "the largest demand is shown in full" {
  var desk = Desk(two_countries())
  desk.press("3\r1000000000*\r")
  expect desk.shows("Oct 1,000,000,000 Nov 1,000,000,000 Dec 1,000,000,000")
  expect desk.shows("1,000,000,000 12,000,000,000")
}

test "demand and coverage aren't offered in a closed month" {
  var desk = Desk(closed_for(1))
  desk.press("3{left}" + each("\r", "v"))
  expect desk.shows("That month is closed.") and desk.app.dialog is none
}

test "a tick asks before it replaces coverage that starts later" {
  var desk = Desk(summer())
  desk.press("3{down}v ")
  expect desk.shows("Brio Mobile's coverage of Riviera is planned to start in June.")
  desk.press("n")
  expect desk.shows("[ ] Brio Mobile") and desk.app.plan.value == summer()

  desk.press(" y")
  expect desk.shows("[x] Brio Mobile") and desk.shows("Year's bill 654,360.00")
  desk.press("{down}{down} ")
  expect desk.shows("[x] Cimes")
  desk.press("\ruu")
  expect desk.app.plan.value == summer()
}

test "unticking doesn't bring back the coverage that a tick replaced, though undo does" {
  var desk = Desk(summer())
  desk.press("3{down}v y ")
  expect desk.app.dialog is some(:coverage(0))
  desk.press("\r")
  expect desk.shows("Jan-Dec covered by Aurora FR │") and desk.shows("Year's bill 613,010.00")

  desk.press("uu")
  expect desk.shows("Jun-Dec covered by Brio Mobile, Aurora FR")
  expect desk.shows("Year's bill 645,370.00")
}

// Beta covers the Alps in January if `at_first`, and that changes in each of the `turns`.
test "a tick asks exactly when the coverage starts or stops in a later month" (
  at_first: Bool,
  turns: List<Month>,
  selected: Month,
  declines_by_escape: Bool,
) {
  var plan = two_countries(), is_covered = at_first
  for month in 0..12 {
    if month > 0 and turns.has(month) { is_covered = not is_covered }
    plan.set_coverage(0, 1, month, 1, is_covered)
  }

  // Another network's changes, and another region's, don't count.
  plan.set_coverage(0, 1, 10, 0, true)
  plan.set_coverage(0, 0, 9, 1, false)

  was_ticked = plan.countries[0].regions[1].covered_by[selected].has(1)
  var desk = Desk(plan)
  desk.press("3{down}{right.repeat(selected)}v{down} ")
  if turns.filter(month => month > selected).min() is some(earliest) {
    turn = if was_ticked { "stop" } else { "start" }
    expect desk.shows("Beta's coverage of Alps is planned to {turn} in {month_names[earliest]}.")
    desk.press(if declines_by_escape { escape } else { "n" })
    expect desk.app.plan.value == plan and desk.app.dialog is some(:coverage(1))
    desk.press(" y")
  }

  var wanted = copy plan
  wanted.set_coverage(0, 1, selected, 1, not was_ticked)
  expect desk.app.plan.value == wanted and desk.app.dialog is some(:coverage(1))
  desk.press("\ru")
  expect desk.app.plan.value == plan
}

test "every run of a region's coverage can be read" {
  var desk = Desk(summer())
  desk.press("3" + "v \r{right}".repeat(9))
  plan = copy desk.app.plan.value
  expect desk.shows("Jan-Mar covered by Brio Mobile, Aurora FR") and desk.shows("Jul-Jul")
  expect desk.shows("(Tab, then ↑↓)")

  desk.press("\t" + down.repeat(5))
  expect desk.shows("Aug-Aug") and desk.shows("Dec-Dec covered by Aurora FR")
  expect desk.app.region == 0 and desk.app.plan.value == plan
}
