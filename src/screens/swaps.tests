import /src/keyboard { Desk, down, escape, left, right, up }
import /src/model { Change, Pick, plan_after }
import /src/month { Month, month_names }
import /src/plan { Plan }
import /src/samples { closed_for, summer, two_countries, with_long_names }

test "a swap is compared in every open month, and made in the best" {
  var desk = Desk(closed_for(2))
  desk.press("2]b\r")
  expect desk.shows("Delta over Gamma") and desk.shows("July is best, and saves 300.00.")
  expect desk.shows("July 3,420.00 -300.00 0 best") and desk.shows("December 3,670.00 -50.00 1")
  expect not desk.shows("February") and desk.app.plan.value == closed_for(2)

  desk.press("\r")
  expect desk.shows("Year's bill 3,420.00") and desk.shows("Jul-Dec Delta > Gamma")
  expect desk.shows("Spain: list in July")
}

test "another month can be chosen, or none" {
  var desk = Desk(two_countries())
  desk.press("2]{down}b\r{escape}")
  expect desk.app.plan.value == two_countries() and desk.app.dialog is none
  desk.press("b\r{up}\r")
  expect desk.shows("Jun-Dec Delta > Gamma") and desk.shows("Year's bill 3,470.00")
}

test "it says when the swap isn't worth making" {
  var desk = Desk(two_countries())
  desk.press("2b\r")
  expect desk.shows("Not swapping is cheaper. December is best, but adds 100.00.")
}

test "a month that keeps more promises is marked" {
  var plan = two_countries()
  plan.set_demand(1, 0, 0, [70; 12])
  var desk = Desk(plan)
  desk.press("2]b\r")
  expect desk.shows("September 3,680.00 -280.00 1 best")
  expect desk.shows("August 3,710.00 -250.00 0 keeps more promises")
}

test "a swap that's already planned can be put off to a cheaper month" {
  var desk = Desk(two_countries())
  desk.press("2]b\r{up}{up}\r")
  expect desk.shows("May-Dec Delta > Gamma") and desk.shows("Year's bill 3,520.00")

  desk.press("{left}b\r")
  expect desk.shows("July is best, and saves 300.00.")
    and desk.shows("July 3,420.00 -300.00 0 best")
  expect desk.shows("With no swap, the bill is 3,720.00, with 1 promise missed.")
  expect desk.shows("It's already planned from May.")
  desk.press("\r")
  expect desk.shows("Jan-Jun Gamma > Delta") and desk.shows("Jul-Dec Delta > Gamma")
  expect desk.shows("Year's bill 3,420.00")

  desk.press("u")
  expect desk.shows("May-Dec Delta > Gamma")
}

test "a swap that's planned from the first open month is moved from a closed month's list" {
  var desk = Desk(summer())
  desk.press("2{down}+")
  expect desk.app.dialog is none and desk.shows("Year's bill 649,960.00")

  desk.press("{left}b\r")
  expect desk.shows("Aurora FR over Brio Mobile") and desk.shows("It's already planned from April.")
  expect desk.shows("With no swap, the bill is 645,370.00") and desk.shows("October is best")
  expect desk.shows("April 649,960.00") and desk.shows("October 612,600.00")
  some(:best_month(_, advice, _)) = copy desk.app.dialog else panic("the months are shown")
  expect advice.choices.map(choice => choice.start) == [3, 4, 5, 6, 7, 8, 9, 10, 11]

  desk.press("{up}\r")
  expect desk.app.dialog is none and desk.shows("Year's bill 614,310.00")
  expect desk.shows("Jan-Aug Brio Mobile > Aurora FR") and desk.shows("Sep-Dec Aurora FR > Brio")
}

test "b compares the open months from any month's list, unless there are none" {
  (closed, selected) = (each(0..13), each(0..12))
  var desk = Desk(closed_for(closed))
  desk.press("2]" + left.repeat(11) + right.repeat(selected) + "b")
  if closed == 12 {
    expect desk.shows("Every month is closed.") and desk.app.dialog is none
    return
  }

  desk.press("\r")
  expect desk.app.dialog is some(:best_month(swap, advice, _))
    and swap == Swap { rising: 1, falling: 0 }
    and advice.choices.map(choice => Int(choice.start))
      == List.filled_by(12 - closed, at => closed + at)
}

// Aurora FR covers the Alps, and France is Aurora FR > Cimes > Brio Mobile from July. July is
// selected, on France's list, and so is Brio Mobile.
fn july_order() -> Desk {
  var desk = Desk(summer())
  desk.press("3{down}{down}v{down} \r2{right.repeat(3)}--")
  expect desk.shows("Jul-Dec Aurora FR > Cimes > Brio Mobile") and desk.shows("bill 620,360.00")
  desk
}

test "putting off a swap asks before it has a third network pass in the old month" {
  var desk = july_order()
  planned = copy desk.app.plan.value
  desk.press("{left}b\r{desk.month_keys(9)}")
  expect desk.shows("Cimes would pass Aurora FR in July.") and desk.app.plan.value == planned
  desk.press(each("n", escape))
  expect desk.app.plan.value == planned and desk.app.dialog is none and desk.shows("list in June")

  desk.press("b\r{desk.month_keys(9)}y")
  expect desk.shows("Jul-Sep Brio Mobile > Cimes > Aurora FR")
  expect desk.shows("Oct-Dec Aurora FR > Cimes > Brio Mobile") and desk.shows("bill 596,190.00")
  desk.press("u")
  expect desk.app.plan.value == planned and desk.shows("bill 620,360.00")
}

test "bringing that swap forward asks nothing" {
  var desk = july_order()
  desk.press("{left}b\r{desk.month_keys(4)}")
  expect desk.app.dialog is none and desk.shows("bill 630,910.00")
}

test "one question names both the pass that's added and the one that's removed" {
  var desk = july_order()
  desk.press("{right}+{left}{left}b\r{desk.month_keys(9)}")
  expect desk.shows("Cimes would pass Aurora FR in July.")
  expect desk.shows("Brio Mobile is planned to pass Cimes in August.")
  desk.press("y")
  expect desk.app.dialog is none and desk.shows("bill 593,070.00")
}

test "the question about putting off a swap fits 80 by 24, however long the names are" {
  loses_pass = each(false, true)
  var july = july_order()
  if loses_pass { july.press("{right}+") }
  var desk = Desk(with_long_names(july.app.plan.value))
  desk.press("2b\r{desk.month_keys(9)}")
  expect desk.shows("│ Cimes") and desk.shows("July.") and desk.shows("August.") == loses_pass
  expect desk.shows("ahead?") and desk.shows("y yes n no")
}

test "putting off a swap asks nothing if the order before it just lasts longer" {
  var desk = Desk(summer())
  desk.press("2b{down}\r{desk.month_keys(6)}")
  expect desk.shows("Jul-Dec Cimes > Aurora FR > Brio Mobile") and desk.shows("bill 635,960.00")
  desk.press("{left}b{down}\r{desk.month_keys(9)}")
  expect desk.app.dialog is none and desk.shows("Jan-Sep Brio Mobile > Aurora FR > Cimes")
  expect desk.shows("bill 612,600.00")
}

// Compares the months for a swap, and makes it in `start`. Returns the advice that was given.
fn take_month(edit desk: Desk, swap: Swap, start: Month) -> Advice {
  desk.app.propose(swap)
  desk.draw()
  some(:best_month(_, advice, _)) = copy desk.app.dialog else panic("a month is open")
  desk.press(desk.month_keys(start))
  if desk.app.dialog is some(:confirm(:reorder(:scheduled(..), _))) { desk.press("y") }

  shown = advice.choices[start - desk.app.plan.closed]
  expect desk.app.year.bill() == shown.bill
    and desk.app.year.missed_promises() == shown.missed_promises
  advice
}

fn expect_same_as_first_choice(take plan: Plan, swap: Swap, first: Month, second: Month) {
  // The swap starts out unmade in every open month.
  plan.reorder(0, Swap { rising: swap.falling, falling: swap.rising }, plan.closed)

  var decided = Desk(plan), wavering = Desk(plan)
  _ = take_month(edit wavering, swap, first)
  expect take_month(edit wavering, swap, second) == take_month(edit decided, swap, second)
  expect wavering.app.plan.value == decided.app.plan.value
}

test "a change of mind about the month gives the advice and the plan of a first choice" (
  changes: List<Change>,
  rising: Pick,
  falling: Pick,
  first: Month,
  second: Month,
) {
  plan = plan_after(changes)
  if plan.closed == 12 or rising == falling { return }
  (first_start, second_start) = (max(first, plan.closed), max(second, plan.closed))
  expect_same_as_first_choice(plan, Swap { rising, falling }, first_start, second_start)
}

test "a swap can be moved to or from either end of the year" {
  plan = plan_after([:replace_region(0, 1)])
  expect_same_as_first_choice(plan, Swap { rising: 1, falling: 0 }, each(0, 11), each(0, 11))
}

test "a change of mind is like a first choice when only that one removes a pass" {
  plan = plan_after([:schedule(0, 2, 0, 1)])
  expect_same_as_first_choice(plan, Swap { rising: 2, falling: 0 }, 2, 0)
}

test "a swap that moves no traffic costs the same in every month, and the first is best" {
  var desk = Desk(summer())
  desk.press("2{down}{down}b\r")
  expect desk.shows("No month saves money. April is best, and costs the same as no swap.")
  for month in month_names[3..] { expect desk.shows("{month} 645,370.00 0.00") }

  desk.press("\r")
  expect desk.shows("Apr-Dec Brio Mobile > Cimes > Aurora FR")
  expect desk.app.notice.text == "Cimes over Aurora FR from April."
}

test "a swap that's planned from January has to be taken back before b proposes it" {
  var desk = Desk(summer())
  desk.press("oyoyoy2{down}+")
  expect desk.shows("Aurora FR over Brio Mobile from January.") and desk.shows("bill 657,960.00")
  desk.press("b\r")
  expect desk.shows("╭ Brio Mobile over Aurora FR")
  expect desk.shows("June is best, and saves 46,445.00.")

  desk.press(escape)
  desk.press("-b\r")
  expect desk.shows("╭ Aurora FR over Brio Mobile")
  expect desk.shows("October is best, and saves 32,770.00.")
}
