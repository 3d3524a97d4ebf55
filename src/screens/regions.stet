// One country's regions: their demand, their coverage, and where their traffic lands.
import extra/term_ui as ui
import /src/app { App }
import /src/country { Country, NetworkId, Region, periods }
import /src/demand { DemandDraft }
import /src/month { Month, month_names, short_name, short_span }
import /src/traffic { landing }
import ./panels { Subject, lower_panel, month_figures, wrapped }
import ./widgets { hint, no_country, number, number_column, text_column, warning }

pub fn show(edit app: App) {
  if app.plan.countries.is_empty() { return no_country() }
  country = app.plan.countries[app.country]
  ui.panel("{country.name.text}: regions in {month_names[app.month]}", height: :fill, () => {
    if country.regions.is_empty() { return hint("There are no regions yet. Press a to add one.") }
    month_title = "{short_name(app.month)} GB"
    columns = [
      text_column("Region", 3),
      text_column("Covered by", 5),
      text_column("Lands on", 2),
      number_column(month_title),
      number_column("Year GB"),
    ]

    app.region = ui.table_list(
      "regions",
      columns,
      country.regions.size,
      app.region,
      (row, column) => { cell(country.value, country.regions[row], app.month, column) },
    )
  })

  if ui.is_pressed(:char('a'), help: "add") { app.open(:form(:region(app.country, none, ""))) }
  if country.regions.is_empty() { return }
  details(app, country.value, country.regions[app.region])
  region_keys(edit app, country.value)
}

fn cell(country: Country, region: Region, month: Month, column: Size) {
  match column {
    0 => ui.label(region.name.text)
    1 => ui.label(coverage_text(country, region.covered_by[month]))
    2 => match landing(country.lists[month], region, month) {
      some(network) => ui.label(country.networks[network].name.text)
      none => ui.label("uncovered", style: warning)
    }
    3 => number(region.demand[month])
    else => number(region.demand.sum())
  }
}

fn coverage_text(country: Country, covering: [NetworkId]) -> Text {
  if covering.is_empty() { "nobody" } else { country.network_names(covering).join(", ") }
}

fn details(app: App, country: Country, region: Region) {
  subject = Subject { country: country.name.text, row: region.name.text }
  lower_panel("region", region.name.text, subject, most_rows: 7, columns => {
    demand = month_figures(app, columns, month => region.demand[month])
    demand + periods(region.covered_by).flat_map(period => {
      months = short_span(period.first, period.last)
      wrapped("{months}  covered by {coverage_text(country, period.networks)}", columns)
    })
  })
}

fn region_keys(edit app: App, country: Country) {
  if ui.is_pressed(:enter, help: "demand") {
    app.open_unless_closed(:form(:demand(app.country, app.region, app.month, DemandDraft())))
  }

  if ui.is_pressed(:char('v'), help: "coverage") {
    if country.networks.is_empty() { return app.refuse("Add a network first, under List.") }
    app.open_unless_closed(:coverage(0))
  }

  if ui.is_pressed(:char('e'), help: "rename") {
    app.open(:form(:region(app.country, app.region, country.regions[app.region].name.text)))
  }

  if ui.is_pressed(:char('d'), help: "remove") { app.open(:confirm(:remove_region)) }
}
