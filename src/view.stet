// The frame around every screen: the months, the year's totals, and the keys that always work.
import extra/term_ui as ui
import extra/tui { Run }
import ./amounts { money, money_change }
import ./app { App, Screen }
import ./month { month_names, short_name }
import ./screens/countries
import ./screens/deals
import ./screens/dialogs
import ./screens/list
import ./screens/regions
import ./screens/suggestions
import ./screens/widgets {
  bad, good, months_style, muted, plain, selected, strong, uncovered_style,
}

// This runs again after every key or timer, so change the state only inside a handler, such as
// `if ui.is_pressed(…)` or `if ui.every(…)`.
pub fn show(edit app: App) {
  screen_bar(app)
  month_bar(app)
  totals(app)
  if app.save_problem is some(problem) { ui.text("Not saved, still trying: {problem}", style: bad) }
  match app.screen {
    :countries => countries.show(edit app)
    :list => list.show(edit app)
    :regions => regions.show(edit app)
    :deals => deals.show(edit app)
    :suggestions => suggestions.show(edit app)
  }

  notice = if app.dialog is some(:form(_)) { "" } else { app.notice.text[..] }
  ui.label(notice, style: if app.notice.is_problem { bad } else { good })
  ui.key_help()
  shared_keys(edit app)
  dialogs.show(edit app)
}

fn screen_bar(app: App) {
  var runs = List<Run>()
  for at, screen in Screen.all {
    style = if screen == app.screen { selected } else { plain }
    runs.push(Run { text: " {at + 1} {screen.title} ", style })
  }

  ui.row(() => {
    ui.styled_text(runs, wraps: false)
    ui.label("Roaming Partner Rankings", style: muted, align: :right, width: :fill)
  })
}

fn month_bar(app: App) {
  var runs = List<Run>()
  for month in 0..12 {
    if month == app.plan.closed and month > 0 { runs.push(Run { text: "│" }) }
    style = months_style(app, month, month, highlight: selected)
    runs.push(Run { text: " {short_name(month)} ", style })
  }

  state = if app.plan.is_closed(app.month) { "closed" } else { "open" }
  runs.push(Run { text: " {month_names[app.month]}: {state}", style: strong })
  ui.styled_text(runs, wraps: false)
}

fn totals(app: App) {
  bill = app.year.bill()
  change = if bill == app.opening_bill { "" } else { " ({money_change(bill - app.opening_bill)})" }
  promised = app.plan.deals.count(deal => deal.terms.promise > 0)
  missed = app.year.missed_promises()
  uncovered = app.year.uncovered()
  ui.styled_text([
    Run { text: " Year's bill {money(bill)}", style: strong },
    Run { text: "{change}  " },
    Run {
      text: "Promises met {promised - missed}/{promised}  ",
      style: if missed > 0 { bad } else { good },
    },
    Run { text: "Uncovered {uncovered.with_commas()} GB", style: uncovered_style(uncovered) },
  ])
}

// main.stet handles q, since what it does depends on a save.
fn shared_keys(edit app: App) {
  ui.label("←→ month  [ ] country  c close a month  o reopen  u undo  q quit", style: muted)
  for at, screen in Screen.all {
    if ui.is_pressed(:char(Char(u8('1' + at)))) { app.go_to(screen) }
  }

  if ui.is_pressed(:left) { app.move_month(-1) }
  if ui.is_pressed(:right) { app.move_month(1) }
  if ui.is_pressed(:char('[')) { app.move_country(-1) }
  if ui.is_pressed(:char(']')) { app.move_country(1) }
  if ui.is_pressed(:char('c')) { app.ask_to_close() }
  if ui.is_pressed(:char('o')) { app.ask_to_reopen() }
  if ui.is_pressed(:char('u')) { app.undo() }
}
