// Reads the lower panels of List, Regions and Deals as the manager would, on plans of any size.
import /src/amounts { Demand }
import /src/country { Network, Swap, periods }
import /src/deal { Step, Terms }
import /src/forecast { Forecast }
import /src/keyboard { Desk, down, left, right, up }
import /src/month { Month, short_name }
import /src/name { Name }
import /src/plan { Plan }
import /src/samples {
  CountrySketch, RegionSketch, sketched_plan, steady_region, summer, with_name_ending,
}

const hint = "(Tab, then ↑↓)"

type Several = Int where 2 <= it <= 12

data Shape {
  countries: Several,
  networks: Several,
  steps: Several,
  // The lists and the coverage change in every month up to this one.
  last_change: Month,
  name_words: Several,
  demand: Demand,
}

// Every country is the same, and has two regions. Its networks take the two deals in turn.
fn shaped_plan(shape: Shape) -> Plan {
  tail = List.filled_by(shape.name_words - 2, word => " 長{word}").join("")
  steps = List.filled_by(shape.steps - 2, at => Step { above: 100 + at, price: 1 })
  covered = steady_region(shape.demand, List.filled_by(shape.networks, id => id))
  sketch = CountrySketch {
    deals: List.filled_by(shape.networks, id => id % 2),
    // A region's name is its panel's title, so it's made longer still.
    regions: List.filled_by(2, at => RegionSketch { ..covered, name: "R{at}{tail.repeat(2)}" }),
  }

  terms = Terms { price: 2, steps }
  var plan = sketched_plan([terms, terms], List.filled(shape.countries, sketch))
  for country in 0..shape.countries {
    for month in 1..=shape.last_change {
      plan.reorder(country, Swap { rising: month % 2, falling: 1 - month % 2 }, month)
      for region in 0..2 { plan.set_coverage(country, region, month, 1, month % 2 == 0) }
    }
  }

  with_name_ending(plan, tail)
}

// What the panel has to say about the first row of the first country.
fn facts(plan: Plan, screen: Str) -> List<Text> {
  country = plan.countries[0]
  if screen == "2" {
    return periods(country.lists).map(run => {
      "{short_name(run.first)}-{short_name(run.last)} {country.network_names(run.networks).join(">")}"
    })
  }

  region = country.regions[0]
  if screen == "3" {
    demand = List.filled_by(12, month => "{short_name(month)} {region.demand[month].with_commas()}")
    return demand + periods(region.covered_by).map(run => {
      names = country.network_names(run.networks).join(",")
      "{short_name(run.first)}-{short_name(run.last)} covered by {names}"
    })
  }

  by_month = Forecast(plan).months.map(month => month.by_deal[0])
  share = by_month.sum() / plan.countries.size
  plan.deals[0].terms.steps.map(step => "1.00 above {step.above} GB")
    + List.filled_by(12, month => "{short_name(month)} {by_month[month].with_commas()}")
    + plan.countries.map(other => "{other.name.text} {share.with_commas()} GB")
}

// Leaves out the spaces, borders and scrollbars, so that it doesn't matter where a line wraps.
fn squeezed(text: Str) -> Text {
  var kept = ""
  for char in text.chars {
    if char is not ' ' | '\u{2500}'..='\u{259f}' { kept.push_char(char) }
  }

  kept
}

fn panel_rows(desk: Desk) -> List<Text> {
  lines = desk.screen.lines()
  top = lines.find_last_where(line => line.starts_with("╭")) else panic("there's a panel")
  bottom = lines.find_last_where(line => line.starts_with("╰")) else panic("it has an end")
  lines[top + 1..bottom].map(line => squeezed(line))
}

// Scrolls down a row at a time, and returns the rows that come into view.
fn scroll_to_end(edit desk: Desk) -> List<Text> {
  var revealed = List<Text>()
  loop {
    before = panel_rows(desk)
    desk.press(down)
    after = panel_rows(desk)
    if after == before { return revealed }
    revealed.push(after[after.size - 1])
  }
}

fn selection(desk: Desk) -> List<Size> {
  [desk.app.country, desk.app.network, desk.app.region, desk.app.deal]
}

fn expect_readable(shape: Shape, screen: Str, size: (Int, Int)) {
  plan = shaped_plan(shape)
  var desk = Desk(plan)
  desk.session.resize(size)
  desk.press(screen)
  top = panel_rows(desk)
  var rows = copy top
  is_hinted = desk.shows(hint)
  desk.press("\t")
  if is_hinted {
    rows.append(scroll_to_end(edit desk))
    expect rows.size > top.size and selection(desk) == [0, 0, 0, 0]
    desk.press(up.repeat(rows.size - top.size))
    expect panel_rows(desk) == top
    desk.press(down + "\t")
  }

  for fact in facts(plan, screen) { expect rows.join("").contains(squeezed(fact)) }

  // The arrows are back with the table, and each row starts at the top of its panel.
  desk.press(down)
  expect selection(desk).sum() == 1
  desk.press(up)
  expect panel_rows(desk) == top and desk.app.plan.value == plan
}

type Columns = Int where 40 <= it <= 130
type Rows = Int where 16 <= it <= 40

test "all of a lower panel can be read, and it says so exactly when some is hidden" (
  shape: Shape,
  columns: Columns,
  rows: Rows,
) {
  set_time_limit(120s)
  for screen in ["2", "3", "4"] { expect_readable(shape, screen, (columns, rows)) }
}

const large = Shape {
  countries: 12,
  networks: 4,
  steps: 12,
  last_change: 11,
  name_words: 12,
  demand: 5,
}

test "a large plan's panels can be read in a small terminal, and in a large one" {
  expect_readable(large, each("2", "3", "4"), each((80, 24), (80, 14), (40, 24), (120, 60)))
}

test "another row or country starts at the top, however quickly the keys arrive" {
  (screen, away, back) = each(
    ("2", "\t{down}", "{up}\t"),
    ("3", "\t{down}", "{up}\t"),
    ("4", "\t{down}", "{up}\t"),
    ("2", "]", "["),
    ("3", "]", "["),
    ("3", "dy", "u"),
  )

  plan = shaped_plan(large)
  var unscrolled = Desk(plan)
  unscrolled.press(screen + "\t")
  top = panel_rows(unscrolled)
  unscrolled.press(away)

  var desk = Desk(plan)
  desk.press("{screen}\t{down}{down}")
  expect panel_rows(desk) != top
  if each(false, true) {
    desk.press(away)
    expect panel_rows(desk) == panel_rows(unscrolled)
    desk.press(back)
  } else {
    desk.press(away + back)
  }

  expect panel_rows(desk) == top
}

test "the arrows select a row on the next screen, even if they were scrolling" {
  (first, second) = each(("2", "3"), ("3", "4"), ("4", "2"))
  var desk = Desk(shaped_plan(large))
  desk.press("{first}\t{down}{second}{down}")
  expect selection(desk).sum() == 1
}

test "the arrows go back to the table once the panel fits" {
  var desk = Desk(summer())
  desk.press("3" + "v \r{right}".repeat(9) + "\t{down}")
  expect desk.shows(hint) and desk.app.region == 0
  desk.press(each("]", "uuuuu") + down)
  expect not desk.shows(hint) and desk.app.region == 1
}

test "the arrows select a network again after a month that lists none" {
  var plan = shaped_plan(large)
  plan.close_month()
  plan.add_country(Name("Late"))
  for id in 0..2 {
    plan.add_network(12, Network { name: Name("N{id}"), deal: 0 })
  }

  for month in 2..12 {
    plan.reorder(12, Swap { rising: month % 2, falling: 1 - month % 2 }, month)
  }

  var desk = Desk(plan)
  desk.press("2[{left}")
  expect desk.shows("No networks are listed.") and desk.shows(hint)
  desk.press(right + down)
  expect desk.app.network == 1
}
