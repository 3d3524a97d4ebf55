// One country's preference list in the selected month, and the traffic that each network gets.
import extra/term_ui as ui
import /src/app { App }
import /src/country { Country, Swap, periods }
import /src/forms { NetworkDraft }
import /src/month { month_names, short_name, short_span }
import /src/traffic { Traffic, route_year }
import ./panels { Subject, lower_panel, wrapped }
import ./widgets {
  hint, list_text, months_style, no_country, number, number_column, promise_status, text_column,
  uncovered_style,
}

pub fn show(edit app: App) {
  if app.plan.countries.is_empty() { return no_country() }
  country = app.plan.countries[app.country]
  ui.panel("{country.name.text}: list in {month_names[app.month]}", height: :fill, () => {
    traffic = route_year(country.value)
    if country.lists[app.month].is_empty() {
      hint("No networks are listed. Press a to add one.")
    } else {
      ranking(edit app, country.value, traffic)
    }

    in_month = traffic[app.month].uncovered
    in_year = traffic.sum(month => month.uncovered)
    ui.label(
      "Uncovered: {in_month.with_commas()} GB this month, {in_year.with_commas()} GB in the year",
      style: uncovered_style(in_year),
    )
  })

  lists_through_year(app, country.value)
  keys(edit app, country.value)
}

fn ranking(edit app: App, country: Country, traffic: [Traffic]) {
  list = country.lists[app.month]
  month_title = "{short_name(app.month)} GB"
  columns = [
    number_column("#"),
    text_column("Network"),
    text_column("Deal"),
    number_column(month_title),
    number_column("Year GB"),
    number_column("Deal's promise"),
  ]

  // In a month that lists no networks, the lower panel may have taken the focus.
  ui.autofocus("list")

  // The selection follows a network and not a rank, so it stays put as the list changes.
  rank = ui.table_list("list", columns, list.size, list.find(app.network) else 0, (row, column) => {
    id = list[row]
    network = country.networks[id]
    deal = app.plan.deals[network.deal]
    match column {
      0 => number(row + 1)
      1 => ui.label(network.name.text)
      2 => ui.label(deal.name.text)
      3 => number(traffic[app.month].carried[id])
      4 => number(traffic.sum(month => month.carried[id]))
      else => promise_status(deal.terms, app.year.deals[network.deal])
    }
  })

  app.network = list[rank]
}

fn lists_through_year(app: App, country: Country) {
  subject = Subject { country: country.name.text, row: "{app.network}" }
  lower_panel("year", "Through the year", subject, most_rows: 6, columns => {
    periods(country.lists).flat_map(period => {
      text = "{short_span(period.first, period.last)}  {list_text(country, period.networks)}"
      wrapped(text, columns, months_style(app, period.first, period.last))
    })
  })
}

fn keys(edit app: App, country: Country) {
  if ui.is_pressed(:char('a'), help: "add") {
    if app.plan.deals.is_empty() {
      return app.refuse("A network needs a deal. Add one first, under Deals.")
    }

    app.open(:form(:network(app.country, none, NetworkDraft {})))
  }

  list = country.lists[app.month]
  id = app.network
  rank = list.find(id) else return
  if ui.is_pressed(:char('e'), help: "edit") {
    draft = NetworkDraft { name: country.networks[id].name.text, deal: country.networks[id].deal }
    app.open(:form(:network(app.country, id, draft)))
  }

  if ui.is_pressed(:char('d'), help: "remove") { app.open(:confirm(:remove_network)) }
  if ui.is_pressed(:char('+'), help: "move up") and list.get(rank - 1) is some(above) {
    app.request_reorder(:onward(app.country, Swap { rising: id, falling: above }, app.month))
  }

  if ui.is_pressed(:char('-'), help: "move down") and list.get(rank + 1) is some(below) {
    app.request_reorder(:onward(app.country, Swap { rising: below, falling: id }, app.month))
  }

  if list.size > 1 and ui.is_pressed(:char('b'), help: "best month for a swap") {
    app.open_unless_all_closed(:swap_partner(max(rank - 1, 0)))
  }
}
