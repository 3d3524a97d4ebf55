// What the screen shows, and what each key does.
import extra/term_ui as ui
import ./app { App }

// This runs again after every key or timer, so change the state only inside a handler, such as
// `if ui.is_pressed(…)` or `if ui.every(…)`.
pub fn show(edit app: App) {
  ui.panel("Countries", height: :fill, () => {
    app.country = ui.list("countries", app.plan.countries.size, app.country, row => {
      ui.label(app.plan.countries[row].name.text)
    })
  })

  if ui.is_pressed(:char('a'), help: "add") { app.draft = "" }
  if ui.is_pressed(:char('q'), help: "quit") { ui.quit() }
  ui.key_help()
  if app.draft is not none { country_dialog(edit app) }
}

fn country_dialog(edit app: App) {
  ui.dialog("country", "New country", () => {
    edit draft = app.draft else return
    if ui.text_input("name", edit draft) { app.add_country(copy draft) }
    ui.text(app.problem)
    if ui.is_pressed(:escape) { app.close_dialog() }
  })
}
