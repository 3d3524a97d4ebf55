// Every deal's volume, promise and bill for the year, and the selected deal's terms.
import extra/term_ui as ui
import /src/amounts { money, price_text }
import /src/app { App }
import /src/deal { Deal, Terms }
import /src/forecast { Outcome, volumes_by_country }
import /src/forms { DealDraft }
import ./panels { Subject, lower_panel, month_figures, wrapped }
import ./widgets { hint, number, number_column, promise_status, text_column }

pub fn show(edit app: App) {
  ui.panel("Deals", height: :fill, () => {
    if app.plan.deals.is_empty() { return hint("There are no deals yet. Press a to add one.") }
    columns = [
      text_column("Deal"),
      number_column("Year GB"),
      number_column("Promised GB"),
      number_column("Promise"),
      number_column("Bill"),
    ]

    app.deal = ui.table_list("deals", columns, app.plan.deals.size, app.deal, (row, column) => {
      cell(app.plan.deals[row], app.year.deals[row], column)
    })
  })

  if ui.is_pressed(:char('a'), help: "add") { app.open(:form(:deal(none, DealDraft {}))) }
  if app.plan.deals.is_empty() { return }
  details(app)
  if ui.is_pressed(:char('e'), help: "edit") {
    app.open(:form(:deal(app.deal, DealDraft(app.plan.deals[app.deal]))))
  }

  if ui.is_pressed(:char('d'), help: "remove") { app.open(:confirm(:remove_deal)) }
  if ui.is_pressed(:char('s'), help: "rescue the promise") { app.rescue() }
}

fn cell(deal: Deal, outcome: Outcome, column: Size) {
  match column {
    0 => ui.label(deal.name.text)
    1 => number(outcome.volume)
    2 => number(deal.terms.promise)
    3 => promise_status(deal.terms, outcome)
    else => ui.label(money(outcome.bill), align: :right)
  }
}

fn details(app: App) {
  deal = app.plan.deals[app.deal]
  shares = volumes_by_country(app.plan.value, app.deal)
    .map(((country, gb)) => "{app.plan.countries[country].name.text} {gb.with_commas()} GB")
  countries = if shares.is_empty() { "No network is in this deal." } else { shares.join(", ") }
  by_month = app.year.months.map(month => month.by_deal[app.deal])
  lower_panel("terms", deal.name.text, Subject { row: deal.name.text }, most_rows: 8, columns => {
    wrapped(prices(deal.terms), columns)
      + wrapped(bill_parts(deal.terms, app.year.deals[app.deal]), columns)
      + month_figures(app, columns, month => by_month[month])
      + wrapped(countries, columns)
  })
}

fn prices(terms: Terms) -> Text {
  var text = "{price_text(terms.price)} per GB"
  scope = if terms.stepping is :retroactive { " for all once" } else { "" }
  for step in terms.steps {
    text.add(", {price_text(step.price)}{scope} above {step.above.with_commas()} GB")
  }

  text
}

fn bill_parts(terms: Terms, outcome: Outcome) -> Text {
  charge = terms.charge(outcome.volume)
  minimum = money(terms.minimum.units)
  ending = if outcome.bill > charge {
    ", plus {money(outcome.bill - charge)} to reach the minimum of {minimum}"
  } else if terms.minimum > 0 {
    ", which covers the minimum of {minimum}"
  } else {
    ""
  }

  "Traffic costs {money(charge)}{ending}"
}
