// Styles and small pieces that the screens share.
import extra/term_ui as ui
import extra/tui { Style }
import /src/amounts { Cents, money_change }
import /src/app { App }
import /src/country { Country, NetworkId }
import /src/deal { Terms }
import /src/forecast { Outcome }
import /src/month { Month }
import /src/name { Name }

pub const plain = Style {}
pub const strong = Style { bold: true }
pub const muted = Style { dim: true }
pub const selected = Style { reverse: true, bold: true }
pub const good = Style { color: :green }
pub const warning = Style { color: :yellow }
pub const bad = Style { color: :red, bold: true }

// The columns that a form gives to the labels of its fields.
pub const label_width = 17

pub fn text_column(title: Str, share: u16 = 1) -> ui.TableColumn {
  ui.TableColumn { title, width: :weighted(share) }
}

// A number is never cut short to make room for a name.
pub fn number_column(title: Str) -> ui.TableColumn {
  ui.TableColumn { title, width: :fit, align: :right }
}

pub fn number(amount: Int, style: Style = plain) {
  ui.label(amount.with_commas(), style: style, align: :right)
}

// A count of missed promises, or of the GB that one is short.
pub fn problem_count(count: Int) {
  number(count, if count > 0 { bad } else { plain })
}

pub fn bill_change(change: Cents) {
  ui.label(money_change(change), style: if change < 0 { good } else { plain }, align: :right)
}

// A run of months is highlighted if it has the selected one, and is otherwise muted if it's closed.
pub fn months_style(app: App, first: Month, last: Month, highlight: Style = strong) -> Style {
  if first <= app.month <= last { return highlight }
  if app.plan.is_closed(last) { muted } else { plain }
}

pub fn uncovered_style(gb: Int) -> Style {
  if gb > 0 { warning } else { plain }
}

// A name may be of any length, and a message has to fit 80 by 24. That leaves room for two names of
// the `full` width and a short one beside them, or for four of half that width.
pub table NameRoom | columns: Size {
  full             | 200
  beside_two       | 60
  one_of_four      | 100
}

pub fn shortened(name: Name, room: NameRoom = :full) -> Text {
  tui.truncate(name.text, room.columns)
}

pub fn list_text(country: Country, list: [NetworkId]) -> Text {
  if list.is_empty() { "no networks" } else { country.network_names(list).join(" > ") }
}

// Whether a deal's promise would be met.
pub fn promise_status(terms: Terms, outcome: Outcome) {
  if terms.promise == 0 { return ui.label("none", style: muted, align: :right) }
  if outcome.shortfall == 0 { return ui.label("met", style: good, align: :right) }
  ui.label("{outcome.shortfall.with_commas()} short", style: bad, align: :right)
}

pub fn no_country() {
  ui.panel("No country", height: :fill, () => hint("Add a country first, on screen 1."))
}

// Stands in for a table that has no rows.
pub fn hint(text: Str) {
  ui.column(height: :fill, padding: (2, 1), () => ui.text(text))
}
