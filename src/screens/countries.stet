// Every country, with its list in the selected month.
import extra/term_ui as ui
import /src/app { App }
import /src/country { Country }
import /src/month { Month, month_names, short_name }
import /src/traffic { route_year }
import ./widgets { hint, list_text, number, number_column, text_column, uncovered_style }

pub fn show(edit app: App) {
  ui.panel("Countries", height: :fill, () => {
    if app.plan.countries.is_empty() {
      return hint("There are no countries yet. Press a to add one.")
    }

    month_title = "{short_name(app.month)} GB"
    list_title = "List in {month_names[app.month]}"
    columns = [
      text_column("Country"),
      text_column(list_title, 3),
      number_column(month_title),
      number_column("Year GB"),
      number_column("Uncovered"),
    ]

    app.country = ui.table_list(
      "countries",
      columns,
      app.plan.countries.size,
      app.country,
      (row, column) => cell(app.plan.countries[row].value, app.month, column),
    )
  })

  if ui.is_pressed(:char('a'), help: "add") { app.open(:form(:country(none, ""))) }
  name = (app.selected_country() else return).name.text
  if ui.is_pressed(:enter, help: "open the list") { app.go_to(:list) }
  if ui.is_pressed(:char('e'), help: "rename") { app.open(:form(:country(app.country, name))) }
  if ui.is_pressed(:char('d'), help: "remove") { app.open(:confirm(:remove_country)) }
}

fn cell(country: Country, month: Month, column: Size) {
  match column {
    0 => ui.label(country.name.text)
    1 => ui.label(list_text(country, country.lists[month]))
    2 => number(country.regions.sum(region => region.demand[month]))
    3 => number(country.regions.sum(region => region.demand.sum()))
    else => {
      uncovered = route_year(country).sum(traffic => traffic.uncovered)
      number(uncovered, uncovered_style(uncovered))
    }
  }
}
