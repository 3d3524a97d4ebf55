import /src/country { Network, Swap }
import /src/deal { Deal, Terms }
import /src/keyboard { Desk, clear, down, escape, left, right, up }
import /src/name { Name }
import /src/plan { Plan }
import /src/samples { summer }

// Whether the screen has just these rows, in this order.
fn Desk.has_rows(self, rows: [Str]) -> Bool {
  lines = @screen.lines().map(line => line.replace("│", "").words().list().join(" "))
  shown = lines.filter(line => line.contains(" over ") and not line.contains("╭"))
  shown.filter(line => not line.ends_with(".")) == rows.map(row => Text(row))
}

const autumn_row = "France Aurora FR over Brio Mobile Sep-Nov -36,000.00 0"

test "the example has one suggestion, whichever country and month are selected" {
  var desk = Desk(summer())
  desk.press(each("5", "]{right.repeat(8)}5", "5[{left}"))
  expect desk.has_rows([autumn_row]) and desk.shows("the savings don't add up.")
  expect desk.shows("France: Aurora FR over Brio Mobile, September to November")
  expect desk.shows("The year's bill would be 609,370.00, with 0 promises missed.")
  expect desk.shows("Aurora Group 151,500 met 348,150.00")
  expect desk.shows("Brio 88,600 met 137,470.00") and not desk.shows("Costa")
  expect desk.shows("5 Suggestions Roaming Partner Rankings")
}

test "a spell may cut an earlier swap short, and the details follow the selection" {
  var desk = Desk(summer())
  desk.press("2{right.repeat(5)}{down}+5")
  expect desk.shows("Year's bill 614,310.00") and desk.has_rows([
    "France Brio Mobile over Aurora FR Oct -5,655.00 0",
    "Spain Costa Móvil over Aurora ES Nov-Dec -5,340.00 0",
  ])
  expect desk.shows("France: Brio Mobile over Aurora FR in October")
  desk.press(down)
  expect desk.shows("Spain: Costa Móvil over Aurora ES, November to December")
  expect desk.shows("The year's bill would be 608,970.00")
  desk.press("u")
  expect desk.has_rows([autumn_row])
}

test "no spell is suggested that leaves a deal further short" {
  var desk = Desk(summer())
  desk.press("4{down}e\t\t\t{clear}100000\r5")
  expect desk.has_rows(["France Aurora FR over Brio Mobile Oct-Nov -21,750.00 1"])
  expect desk.shows("Aurora Group 139,500 10,500 short")
  desk.press("4e\t\t\t{clear}120000\r5")
  expect desk.has_rows([]) and desk.shows("No safe spell helps")
  desk.press("4{up}s")
  expect desk.has_rows([]) and desk.shows("none reduces Aurora Group's shortfall.")
}

test "the rows follow closing and reopening" {
  var desk = Desk(summer())
  desk.press("5" + "cy".repeat(6))
  expect desk.has_rows(["France Aurora FR over Brio Mobile Oct-Dec -32,770.00 1"])
  desk.press("cycy")
  december = "France Aurora FR over Brio Mobile Dec -11,020.00 1"
  expect desk.has_rows([december])
  desk.press("cy")
  expect desk.has_rows([]) and desk.shows("Every month is closed.")
  closed = copy desk.screen
  desk.press("\r")
  expect desk.screen == closed
  desk.press("oy")
  expect desk.has_rows([december])
}

test "Enter makes the spell, as one change, and selects where it starts" {
  var desk = Desk(summer())
  desk.press("]5\r")
  expect desk.app.dialog is none and desk.shows("Year's bill 609,370.00")
  expect desk.shows("Aurora FR over Brio Mobile, September to November. Year's bill -36,000.00.")
  expect desk.has_rows([]) and desk.shows("No safe spell helps") and desk.shows("Promises met 2/2")
  desk.press("2")
  expect desk.shows("France: list in September") and desk.shows("Sep-Nov Aurora FR > Brio Mobile")
  expect desk.shows("Dec-Dec Brio Mobile > Aurora FR")
  desk.press("5u")
  expect desk.app.plan.value == summer() and desk.shows("Year's bill 645,370.00")
  expect desk.has_rows([autumn_row])
}

test "taking one row can make another unsafe" {
  var desk = Desk(summer())
  desk.press("2{right.repeat(5)}{down}+5{down}\r")
  expect desk.shows("Year's bill 608,970.00") and desk.has_rows([])
  desk.press("2")
  expect desk.shows("Spain: list in November")
}

test "Enter asks before it removes a planned pass" {
  var desk = Desk(summer())
  desk.press("2{right.repeat(6)}{down}{down}+]5")
  (planned, shown) = (copy desk.app.plan.value, copy desk.screen)
  expect desk.has_rows([autumn_row])
  desk.press("\r")
  expect desk.shows("Cimes is planned to pass Aurora FR in October.")
  desk.press(each("n", escape))
  expect desk.app.plan.value == planned and desk.screen == shown and desk.app.country == 1

  desk.press("\ry2")
  expect desk.shows("Year's bill 609,370.00") and desk.shows("France: list in September")
  expect desk.shows("Sep-Sep Aurora FR > Brio Mobile > Cimes")
  expect desk.shows("Oct-Nov Aurora FR > Cimes > Brio Mobile")
  expect desk.shows("Dec-Dec Brio Mobile > Cimes > Aurora FR")
  desk.press("u")
  expect desk.app.plan.value == planned
}

test "a rescue shows only the spells that help its deal, and lasts through undo" {
  var desk = Desk(summer())
  desk.press("2{down}+5")
  france = "France Brio Mobile over Aurora FR Jul-Dec -39,940.00 0"
  savings = ["Spain Costa Móvil over Aurora ES Apr-Dec -43,980.00 1", france[..]]
  expect desk.shows("Year's bill 649,960.00") and desk.has_rows(savings)
  desk.press("4{down}s")
  expect desk.shows("Suggestions: rescue Brio") and desk.has_rows(["{france} 0"])
  desk.press("\r")
  expect desk.shows("Year's bill 610,020.00") and desk.shows("Brio's promise is met.")
  desk.press("\ru")
  expect desk.shows("Suggestions: rescue Brio") and desk.has_rows(["{france} 0"])
  desk.press(each("5", "15"))
  expect desk.shows("Suggestions: savings") and desk.has_rows(savings)
}

test "a rescue may cost money, and is refused for a deal that isn't short" {
  var desk = Desk(summer())
  desk.press("4e\t\t\t\t{clear}0\r5")
  expect desk.shows("Year's bill 591,820.00") and desk.has_rows([])
  desk.press("4s")
  expect desk.has_rows(["France Aurora FR over Brio Mobile Sep-Nov +17,550.00 0 0"])
  desk.press("4{down.repeat(each(1, 2))}s")
  expect desk.shows("That deal isn't short of a promise.") and desk.app.screen is :deals
}

test "a rescue puts the smallest remaining shortfall first" {
  var desk = Desk(summer())
  desk.press("2[{down}+5")
  expect desk.shows("Year's bill 756,070.00") and desk.has_rows([
    "Portugal Aurora PT over Tejo Apr-Dec -110,700.00 1",
    "France Aurora FR over Brio Mobile Jun-Aug -72,255.00 0",
  ])
  desk.press("4s")
  expect desk.has_rows([
    "France Aurora FR over Brio Mobile Jun-Aug -72,255.00 0 0",
    "Portugal Aurora PT over Tejo Apr-Dec -110,700.00 1 25,500",
  ])
}

test "a rescue stays with its deal when undo renames it or moves it" {
  var desk = Desk(summer())
  desk.press("4aSpare\t1\raLate\t1\t\t5\r{up}dyeX\rs")
  expect desk.shows("Suggestions: rescue LateX")
  for _ in 0..2 {
    desk.press("u")
    expect desk.shows("No safe spell helps: none reduces Late's shortfall.")
  }

  desk.press("u")
  expect desk.shows("Late is no longer in the plan.") and desk.has_rows([])
  desk.press("\ru")
  expect desk.shows("Late is no longer in the plan.") and desk.app.plan.value == summer()
}

// Each country has a network in each deal, and the first deal is the dearest. Its network shares a
// region with each of the others, so putting it last changes every deal.
fn wide_plan(countries: Size, deals: Size, name_ending: Str) -> Plan {
  var plan = Plan()
  for deal in 0..deals {
    terms = Terms { price: if deal == 0 { 2 } else { 1 } }
    plan.add_deal(Deal { name: Name("D{deal}{name_ending}"), terms })
  }

  for country in 0..countries {
    plan.add_country(Name("C{country}{name_ending}"))
    for deal in 0..deals {
      plan.add_network(country, Network { name: Name("N{deal}{name_ending}"), deal })
    }

    for region in 0..deals - 1 {
      plan.add_region(country, Name("R{region}"))
      plan.set_demand(country, region, 0, [1000; 12])
      for id in [0, region + 1] { plan.set_coverage(country, region, 0, id, true) }
    }
  }

  plan
}

test "long names leave room for both networks and every figure" {
  var desk = Desk(wide_plan(20, 5, each(" long", "長").repeat(400)))
  desk.press("5")
  expect desk.shows("… N4") and desk.shows("over N0") and desk.shows("Jan-Dec -48,000.00 0")
  for deal in 0..5 { expect desk.shows("│D{deal}") }
  expect desk.shows("12,000 none 12,000.00") and desk.shows("q quit")
}

test "every row and every changed deal can be reached" {
  var desk = Desk(wide_plan(5, 9, ""))
  desk.press("5" + down.repeat(4))
  expect desk.shows("C4 N8 over N0 Jan-Dec -96,000.00 0") and desk.shows("9 deals (Tab, then ↑↓)")
  expect desk.shows("D0 384,000 none 768,000.00")
  desk.press("\t" + down.repeat(8))
  expect desk.shows("D8 12,000 none 12,000.00") and desk.app.suggestion == 4
}

test "no returns to the same row, and yes to the top one" {
  // The planned swap leaves less to save in C2, so its row is the last.
  var plan = wide_plan(3, 3, "")
  plan.reorder(2, Swap { rising: 2, falling: 1 }, 6)
  var desk = Desk(plan)
  desk.press("5{down}{down}\r")
  expect desk.shows("N2 is planned to pass N1 in July.")
  desk.press("n")
  expect desk.app.suggestion == 2 and desk.shows("╭ C2:")
  desk.press("\ry")
  expect desk.app.suggestion == 0 and desk.shows("╭ C0:") and desk.app.screen is :suggestions
  desk.press(down)
  expect desk.shows("╭ C1:")
}
