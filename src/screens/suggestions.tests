import /src/amounts { money_change }
import /src/country { Swap }
import /src/deal { Deal, Step, Terms }
import /src/forecast { Forecast }
import /src/keyboard { Desk, clear, down, escape, left, right, up }
import /src/name { Name }
import /src/plan { Plan }
import /src/samples {
  CountrySketch, RegionSketch, drawn_plan, sketched_plan, steady_region, summer, with_long_names,
  with_name_ending,
}

// Whether the screen has just these rows, in this order.
fn Desk.has_rows(self, rows: [Str]) -> Bool {
  lines = @screen.lines().map(line => line.replace("│", "").words().list().join(" "))
  shown = lines.filter(line => line.contains(" over ") and not line.contains("╭"))
  shown.filter(line => not line.ends_with(".")) == rows.map(row => Text(row))
}

const autumn_row = "France Aurora FR over Brio Mobile Sep-Nov -36,000.00 0"

test "the example has one suggestion, whichever country and month are selected" {
  var desk = Desk(summer())
  desk.press(each("5", "]{right.repeat(8)}5", "5[{left}"))
  expect desk.has_rows([autumn_row]) and desk.shows("the savings don't add up.")
  expect desk.shows("France: Aurora FR over Brio Mobile, September to November")
  expect desk.shows("The year's bill would be 609,370.00, with 0 promises missed.")
  expect desk.shows("Aurora Group 151,500 met 348,150.00")
  expect desk.shows("Brio 88,600 met 137,470.00") and not desk.shows("Costa")
  expect desk.shows("5 Suggestions Roaming Partner Rankings")
}

test "a spell may cut an earlier swap short, and the details follow the selection" {
  var desk = Desk(summer())
  desk.press("2{right.repeat(5)}{down}+5")
  expect desk.shows("Year's bill 614,310.00") and desk.has_rows([
    "France Brio Mobile over Aurora FR Oct -5,655.00 0",
    "Spain Costa Móvil over Aurora ES Nov-Dec -5,340.00 0",
  ])
  expect desk.shows("France: Brio Mobile over Aurora FR in October")
  desk.press(down)
  expect desk.shows("Spain: Costa Móvil over Aurora ES, November to December")
  expect desk.shows("The year's bill would be 608,970.00")
  desk.press("u")
  expect desk.has_rows([autumn_row])
}

test "no spell is suggested that leaves a deal further short" {
  var desk = Desk(summer())
  desk.press("4{down}e\t\t\t{clear}100000\r5")
  expect desk.has_rows(["France Aurora FR over Brio Mobile Oct-Nov -21,750.00 1"])
  expect desk.shows("Aurora Group 139,500 10,500 short")
  desk.press("4e\t\t\t{clear}120000\r5")
  expect desk.has_rows([]) and desk.shows("No safe spell helps")
  desk.press("4{up}s")
  expect desk.has_rows([]) and desk.shows("none reduces Aurora Group's shortfall.")
}

test "the rows follow closing and reopening" {
  var desk = Desk(summer())
  desk.press("5" + "cy".repeat(6))
  expect desk.has_rows(["France Aurora FR over Brio Mobile Oct-Dec -32,770.00 1"])
  desk.press("cycy")
  december = "France Aurora FR over Brio Mobile Dec -11,020.00 1"
  expect desk.has_rows([december])
  desk.press("cy")
  expect desk.has_rows([]) and desk.shows("Every month is closed.")
  closed = copy desk.screen
  desk.press("\r")
  expect desk.screen == closed
  desk.press("oy")
  expect desk.has_rows([december])
}

test "Enter makes the spell, as one change, and selects where it starts" {
  var desk = Desk(summer())
  desk.press("]5\r")
  expect desk.app.dialog is none and desk.shows("Year's bill 609,370.00")
  expect desk.shows("Aurora FR over Brio Mobile, September to November. Year's bill -36,000.00.")
  expect desk.has_rows([]) and desk.shows("No safe spell helps") and desk.shows("Promises met 2/2")
  desk.press("2")
  expect desk.shows("France: list in September") and desk.shows("Sep-Nov Aurora FR > Brio Mobile")
  expect desk.shows("Dec-Dec Brio Mobile > Aurora FR")
  desk.press("5u")
  expect desk.app.plan.value == summer() and desk.shows("Year's bill 645,370.00")
  expect desk.has_rows([autumn_row])
}

test "taking one row can make another unsafe" {
  var desk = Desk(summer())
  desk.press("2{right.repeat(5)}{down}+5{down}\r")
  expect desk.shows("Year's bill 608,970.00") and desk.has_rows([])
  desk.press("2")
  expect desk.shows("Spain: list in November")
}

test "Enter asks before it removes a planned pass" {
  var desk = Desk(summer())
  desk.press("2{right.repeat(6)}{down}{down}+]5")
  (planned, shown) = (copy desk.app.plan.value, copy desk.screen)
  expect desk.has_rows([autumn_row])
  desk.press("\r")
  expect desk.shows("Cimes is planned to pass Aurora FR in October.")
  desk.press(each("n", escape))
  expect desk.app.plan.value == planned and desk.screen == shown and desk.app.country == 1

  desk.press("\ry2")
  expect desk.shows("Year's bill 609,370.00") and desk.shows("France: list in September")
  expect desk.shows("Sep-Sep Aurora FR > Brio Mobile > Cimes")
  expect desk.shows("Oct-Nov Aurora FR > Cimes > Brio Mobile")
  expect desk.shows("Dec-Dec Brio Mobile > Cimes > Aurora FR")
  desk.press("u")
  expect desk.app.plan.value == planned
}

test "a rescue shows only the spells that help its deal, and lasts through undo" {
  var desk = Desk(summer())
  desk.press("2{down}+5")
  france = "France Brio Mobile over Aurora FR Jul-Dec -39,940.00 0"
  savings = ["Spain Costa Móvil over Aurora ES Apr-Dec -43,980.00 1", france[..]]
  expect desk.shows("Year's bill 649,960.00") and desk.has_rows(savings)
  desk.press("4{down}s")
  expect desk.shows("Suggestions: rescue Brio") and desk.has_rows(["{france} 0"])
  desk.press("\r")
  expect desk.shows("Year's bill 610,020.00") and desk.shows("Brio's promise is met.")
  desk.press("\ru")
  expect desk.shows("Suggestions: rescue Brio") and desk.has_rows(["{france} 0"])
  desk.press(each("5", "15"))
  expect desk.shows("Suggestions: savings") and desk.has_rows(savings)
}

test "a rescue says that every month is closed before it says that the promise is met" {
  var desk = Desk(summer())
  desk.press("4s\r")
  expect desk.shows("Year's bill 609,370.00")
  desk.press("cy".repeat(9))
  expect desk.shows("Suggestions: rescue Aurora Group") and desk.shows("│ Every month is closed.")
  desk.press("oy")
  expect desk.shows("Aurora Group's promise is met.")
}

test "a rescue may cost money, and is refused for a deal that isn't short" {
  var desk = Desk(summer())
  desk.press("4e\t\t\t\t{clear}0\r5")
  expect desk.shows("Year's bill 591,820.00") and desk.has_rows([])
  desk.press("4s")
  expect desk.has_rows(["France Aurora FR over Brio Mobile Sep-Nov +17,550.00 0 0"])
  desk.press("4{down.repeat(each(1, 2))}s")
  expect desk.shows("That deal isn't short of a promise.") and desk.app.screen is :deals
}

test "a rescue puts the smallest remaining shortfall first" {
  var desk = Desk(summer())
  desk.press("2[{down}+5")
  expect desk.shows("Year's bill 756,070.00") and desk.has_rows([
    "Portugal Aurora PT over Tejo Apr-Dec -110,700.00 1",
    "France Aurora FR over Brio Mobile Jun-Aug -72,255.00 0",
  ])
  desk.press("4s")
  expect desk.has_rows([
    "France Aurora FR over Brio Mobile Jun-Aug -72,255.00 0 0",
    "Portugal Aurora PT over Tejo Apr-Dec -110,700.00 1 25,500",
  ])
}

test "a rescue stays with its deal when undo renames it or moves it" {
  var desk = Desk(summer())
  desk.press("4aSpare\t1\raLate\t1\t\t5\r{up}dyeX\rs")
  expect desk.shows("Suggestions: rescue LateX")
  for _ in 0..2 {
    desk.press("u")
    expect desk.shows("No safe spell helps: none reduces Late's shortfall.")
  }

  desk.press("u")
  expect desk.shows("Late is no longer in the plan.") and desk.has_rows([])
  desk.press("\ru")
  expect desk.shows("Late is no longer in the plan.") and desk.app.plan.value == summer()
}

test "a rescue whose deal is gone passes to one that undo gives the same name" {
  var desk = Desk(summer())
  desk.press("4eX\raAurora Group\t1\t\t5\rsu")
  expect desk.shows("Aurora Group is no longer in the plan.")
  desk.press("u")
  expect desk.shows("Suggestions: rescue Aurora Group") and desk.has_rows(["{autumn_row} 0"])
}

// Each country has a network in each deal, and the first deal is the dearest. Its network shares a
// region with each of the others, so putting it last changes every deal.
fn wide_plan(countries: Size, deals: Size) -> Plan {
  terms = List.filled_by(deals, deal => Terms { price: if deal == 0 { 2 } else { 1 } })
  country = CountrySketch {
    deals: List.filled_by(deals, deal => deal),
    regions: List.filled_by(deals - 1, region => steady_region(1000, [0, region + 1])),
  }

  sketched_plan(terms, List.filled(countries, country))
}

test "long names leave room for both networks and every figure" {
  var desk = Desk(with_name_ending(wide_plan(20, 5), each(" long", "長").repeat(400)))
  desk.press("5")
  expect desk.shows("… N4") and desk.shows("over N0") and desk.shows("Jan-Dec -48,000.00 0")
  for deal in 0..5 { expect desk.shows("│D{deal}") }
  expect desk.shows("12,000 none 12,000.00") and desk.shows("q quit")
}

test "every row and every changed deal can be reached" {
  var desk = Desk(wide_plan(5, 9))
  desk.press("5" + down.repeat(4))
  expect desk.shows("C4 N8 over N0 Jan-Dec -96,000.00 0") and desk.shows("9 deals (Tab, then ↑↓)")
  expect desk.shows("D0 384,000 none 768,000.00")
  desk.press("\t" + down.repeat(8))
  expect desk.shows("D8 12,000 none 12,000.00") and desk.app.suggestion == 4
}

test "no returns to the same row, and yes to the top one" {
  // The planned swap leaves less to save in C2, so its row is the last.
  var plan = wide_plan(3, 3)
  plan.reorder(2, Swap { rising: 2, falling: 1 }, 6)
  var desk = Desk(plan)
  desk.press("5{down}{down}\r")
  expect desk.shows("N2 is planned to pass N1 in July.")
  desk.press("n")
  expect desk.app.suggestion == 2 and desk.shows("╭ C2:")
  desk.press("\ry")
  expect desk.app.suggestion == 0 and desk.shows("╭ C0:") and desk.app.screen is :suggestions
  desk.press(down)
  expect desk.shows("╭ C1:")
}

// Aurora ES moves to Standard rate.
fn after_spain_lapses() -> Desk {
  var desk = Desk(summer())
  desk.press("]2e{down.repeat(3)}\ry")
  expect desk.shows("Year's bill 1,035,070.00")
  desk
}

const lapsed_rows: [Str; 2] = [
  "Spain Costa Móvil over Aurora ES Apr-Dec -219,900.00 1",
  "France Aurora FR over Brio Mobile Jul-Dec -106,220.00 1",
]

test "t takes the example's one saving, and then does nothing" {
  var desk = Desk(summer())
  desk.press("5")
  expect desk.shows("t take the savings")
  desk.press("t")
  expect desk.app.dialog is none and desk.shows("Took 1 suggestion. Year's bill -36,000.00.")
  expect desk.shows("Year's bill 609,370.00") and desk.shows("April: open")
  expect not desk.shows("t take")
  taken = copy desk.screen
  desk.press("t")
  expect desk.screen == taken
  desk.press("u")
  expect desk.app.plan.value == summer() and desk.shows("Year's bill 645,370.00")
}

test "t takes every row as one change, whichever is selected" {
  var desk = after_spain_lapses()
  lapsed = copy desk.app.plan.value
  desk.press("5")
  expect desk.has_rows(lapsed_rows)
  desk.press("{down}t")
  expect desk.shows("Took 2 suggestions. Year's bill -326,120.00.")
  expect desk.shows("Year's bill 708,950.00") and desk.has_rows([])
  expect desk.app.screen is :suggestions and (desk.app.country, desk.app.month) == (1, 3)
  desk.press("u")
  expect desk.app.plan.value == lapsed and desk.shows("Year's bill 1,035,070.00")
  expect desk.has_rows(lapsed_rows)
}

test "t asks before it removes a planned pass" {
  var desk = after_spain_lapses()
  desk.press("[{right.repeat(6)}{down}{down}+5{down}")
  (planned, shown) = (copy desk.app.plan.value, copy desk.screen)
  desk.press("t")
  expect desk.shows("planned passes in 1 country.") and desk.shows("In France:")
  expect desk.shows("Cimes is planned to pass Aurora FR in October.")
  expect desk.app.plan.value == planned
  desk.press(each("n", escape))
  expect desk.app.plan.value == planned and desk.screen == shown
  expect desk.shows("Year's bill 1,035,070.00") and desk.shows("╭ France:")

  desk.press("ty")
  expect desk.shows("Took 2 suggestions.") and desk.shows("Year's bill 708,950.00")
  desk.press("2")
  expect desk.shows("Jul-Sep Aurora FR > Brio Mobile > Cimes")
  expect desk.shows("Oct-Dec Aurora FR > Cimes > Brio Mobile")
  desk.press("u")
  expect desk.app.plan.value == planned
}

test "t takes two rows that leave the same deal" {
  var desk = after_spain_lapses()
  desk.press("]{down}+4e\t\t\t{clear}0\t{clear}0\r5")
  expect desk.shows("Year's bill 832,690.00") and desk.has_rows([
    "Spain Costa Móvil over Aurora ES Apr-Dec -219,900.00 0",
    "Portugal Aurora PT over Tejo Apr-Dec -51,660.00 0",
  ])
  desk.press("t")
  expect desk.shows("Took 2 suggestions. Year's bill -271,560.00.")
  desk.press("4")
  expect desk.shows("Year's bill 561,130.00") and desk.shows("Standard rate 28,300")
}

test "a row that turns up afterward waits for another t" {
  var desk = Desk(summer())
  desk.press("4e\t\t\t\t{clear}380000\r5")
  expect desk.shows("Year's bill 680,370.00")
  expect desk.has_rows(["France Aurora FR over Brio Mobile Aug-Nov -58,910.00 0"])
  desk.press("t")
  expect desk.shows("Year's bill 621,460.00")
  expect desk.has_rows(["Spain Costa Móvil over Aurora ES Nov -760.00 0"])
  desk.press("t")
  expect desk.shows("Year's bill 620,700.00")
  desk.press("u")
  expect desk.shows("Year's bill 621,460.00")
}

test "t is refused in a rescue" {
  var desk = Desk(summer())
  desk.press("4s")
  expect desk.shows("make the swap") and not desk.shows("t take")
  desk.press("t")
  expect desk.app.notice.is_problem and desk.shows("A rescue's rows are alternatives")
  expect desk.app.plan.value == summer() and desk.has_rows(["{autumn_row} 0"])
}

test "t does nothing on the other screens, or in a rescue that has no rows" {
  var desk = Desk(summer())
  desk.press(each("1", "2", "3", "4", "4s\r", "4aLate\t1\t\t5\rsu"))
  (plan, shown) = (copy desk.app.plan.value, copy desk.screen)
  desk.press("t")
  expect desk.app.plan.value == plan and desk.screen == shown and not desk.shows("t take")
}

test "t skips a row that would now break a promise, and says so" {
  var desk = Desk(summer())
  desk.press("2{right.repeat(5)}{down}+5t")
  expect desk.shows("Took 1 suggestion; 1 no longer held. Year's bill -5,655.00.")
  expect desk.shows("Year's bill 608,655.00") and desk.shows("Promises met 2/2")
}

test "t skips a row that would now save a cent less, and the next t takes it" {
  region = RegionSketch { demand: List.filled(11, 0) + [10_010], covered_by: [0, 1] }
  north = CountrySketch { name: "North", deals: [0, 1], regions: [region] }
  deals = [Terms { price: 2 }, Terms { price: 1.0004 }]
  var plan = sketched_plan(deals, [north, CountrySketch { ..north, name: "South" }])
  for _ in 0..11 { plan.close_month() }
  var desk = Desk(plan)
  desk.press("5")
  expect desk.shows("Year's bill 40,040.00")
  expect desk.has_rows(["North N1 over N0 Dec -10,006.00 0", "South N1 over N0 Dec -10,006.00 0"])
  desk.press("t")
  expect desk.shows("Took 1 suggestion; 1 no longer held. Year's bill -10,006.00.")
  expect desk.has_rows(["South N1 over N0 Dec -10,005.99 0"])
  desk.press("t")
  expect desk.shows("Year's bill 20,028.01")
}

test "t takes the rows that are out of sight, and asks once about all of their passes" {
  // The planned swaps leave less to save, so their rows are the last, with C30's above C7's.
  var plan = wide_plan(40, 3)
  plan.reorder(7, Swap { rising: 2, falling: 1 }, 6)
  plan.reorder(30, Swap { rising: 2, falling: 1 }, 9)
  var desk = Desk(plan)
  desk.press("5t")
  expect desk.shows("planned passes in 2 countries.") and desk.shows("In C30:")
  expect desk.shows("N2 is planned to pass N1 in October.")
  desk.press("y")
  expect desk.app.dialog is none and desk.shows("Took 40 suggestions.")
  desk.press("u")
  expect desk.app.plan.value == plan
}

test "t doesn't ask about a row that it skips, and returns to the top row" {
  // D1's price rises after C0's traffic, so the other rows would save less than they show.
  var plan = wide_plan(3, 3)
  terms = Terms { price: 1, steps: [Step { above: 12_000, price: 1.5 }] }
  plan.replace_deal(1, Deal { name: Name("D1"), terms })
  plan.reorder(2, Swap { rising: 2, falling: 1 }, 6)
  var desk = Desk(plan)
  desk.press("5{down}{down}\r")
  expect desk.shows("N2 is planned to pass N1 in July.")
  desk.press("nt")
  expect desk.shows("Took 1 suggestion; 2 no longer held. Year's bill -24,000.00.")
  expect desk.app.dialog is none and desk.app.suggestion == 0 and desk.shows("╭ C1:")
}

test "t's question fits 80 by 24, however long the names are" {
  var plan = with_long_names(wide_plan(2, 3))
  plan.reorder(1, Swap { rising: 2, falling: 1 }, 6)
  var desk = Desk(plan)
  desk.press("5t")
  for text in ["Are you sure?", "1 country.", "In C1", "July.", "Go ahead?", "y yes n no"] {
    expect desk.shows(text)
  }
}

test "t's question is Enter's, its notice says what was done, and one u undoes it" (seed: u64) {
  set_time_limit(120s)
  plan = drawn_plan(seed, countries: 5)
  var desk = Desk(plan)
  desk.press("5")
  spells = desk.app.suggestions.map(row => row.spell)
  if spells.is_empty() { return }

  desk.press("t")
  asked = copy desk.app.dialog
  if asked is not none {
    expect desk.app.plan.value == plan
    desk.press("y")
  }

  after = copy desk.app.plan.value
  made = spells.filter(spell => after.countries[spell.country] != plan.countries[spell.country])
  change = money_change(Forecast(after).bill() - Forecast(plan).bill())
  expect desk.shows("Took {made.size} suggestion") and desk.shows("Year's bill {change}.")
  expect desk.shows("; {spells.size - made.size} no longer held") == (made != spells)
  desk.press("u")
  expect desk.app.plan.value == plan

  losses = made.filter_map(spell => {
    var app = App(plan)
    app.request_reorder(:spell(spell))
    some(:confirm(:reorder(_, :removes(lost)))) = app.dialog else return none
    (spell.country, lost)
  })

  match losses.first() {
    some((country, lost)) =>
      expect asked is some(:confirm(question)) and question == :savings(losses.size, country, lost)
    none => expect asked is none
  }
}
