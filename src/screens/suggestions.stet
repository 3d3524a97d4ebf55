// Each country's best spell, and what the selected one would do to the deals.
import extra/term_ui as ui
import /src/amounts { money }
import /src/app { App }
import /src/month { short_name, short_span }
import /src/plan { Refusal }
import /src/quotes { DealChange, Quote }
import /src/reorder { Reorder }
import ./widgets {
  bill_change, hint, muted, number, number_column, problem_count, promise_status, shortened,
  text_column,
}

// As many as leave room for a few suggestions in 24 rows.
const most_deals_shown = 7

pub fn show(edit app: App) {
  title = if app.rescued is some(name) { "rescue {name.text}" } else { "savings" }
  ui.panel("Suggestions: {title}", height: :fill, () => {
    if app.suggestions.is_empty() { return hint(why_none(app)) }
    ui.text(
      "Each row is priced alone. Countries share deals, so the savings don't add up.",
      style: muted,
    )

    var columns: List<ui.TableColumn> = [
      text_column("Country", 5),
      text_column("Network", 5),
      text_column("", 7),
      ui.TableColumn { title: "Months", width: :fit },
      number_column("Change"),
      number_column("Missed"),
    ]

    if app.rescued is not none { columns.push(number_column("GB short")) }
    app.suggestion = ui.table_list(
      "suggestions",
      columns,
      app.suggestions.size,
      app.suggestion,
      (row, column) => cell(app, app.suggestions[row], column),
    )
  })

  if app.suggestions.is_empty() { return }
  quote = copy app.suggestions[app.suggestion]
  details(edit app, quote)
  if ui.is_pressed(:enter, help: "make the swap") { app.request_reorder(:spell(quote.spell)) }
  help = if app.rescued is none { "take the savings" } else { "" }
  if ui.is_pressed(:char('t'), help: help) { app.request_savings() }
}

fn why_none(app: App) -> Text {
  if app.plan.closed == 12 { return Refusal.all_closed.message }
  name = app.rescued else return "No safe spell helps: none lowers the year's bill."
  shown = shortened(name)
  deal = app.plan.find_deal(name) else return "{shown} is no longer in the plan."
  if app.year.deals[deal].shortfall == 0 { return "{shown}'s promise is met." }
  "No safe spell helps: none reduces {shown}'s shortfall."
}

fn missed_after(app: App, quote: Quote) -> Int {
  app.year.missed_promises() + quote.missed_change()
}

fn shortfall_after(app: App, quote: Quote) -> Int {
  name = app.rescued else panic("only a rescue shows a shortfall")
  deal = app.plan.find_deal(name) else panic("a deal that's gone has no rows")
  app.year.deals[deal].shortfall + quote.shortfall_change(deal)
}

// Each network has its own column, so that a long name can't hide the other.
fn cell(app: App, quote: Quote, column: Size) {
  spell = quote.spell
  country = app.plan.countries[spell.country]
  match column {
    0 => ui.label(country.name.text)
    1 => ui.label(country.networks[spell.swap.rising].name.text)
    2 => ui.label("over {country.networks[spell.swap.falling].name.text}")
    3 if spell.first == spell.last => ui.label(short_name(spell.first))
    3 => ui.label(short_span(spell.first, spell.last))
    4 => bill_change(quote.bill_change())
    5 => problem_count(missed_after(app, quote))
    else => problem_count(shortfall_after(app, quote))
  }
}

fn details(edit app: App, quote: Quote) {
  count = quote.changes.size
  is_long = count > most_deals_shown
  deal_title = if is_long { "{count} deals (Tab, then ↑↓)" } else { "Deal" }
  columns = [
    text_column(deal_title),
    number_column("Year GB"),
    number_column("Promise"),
    number_column("Bill"),
  ]

  country = app.plan.countries[quote.spell.country].name.text
  ui.panel("{country}: {Reorder.spell(quote.spell).describe(app.plan.value)}", () => {
    bill = money(app.year.bill() + quote.bill_change())
    missed = missed_after(app, quote).with_noun("promise", "promises")
    ui.text("The year's bill would be {bill}, with {missed} missed.")
    app.changed_deal = ui.table_list(
      "changed deals",
      columns,
      count,
      app.changed_deal,
      takes_focus: is_long,
      height: :fixed(min(count, most_deals_shown) + 1),
      (row, column) => deal_cell(app, quote.changes[row], column),
    )
  })
}

fn deal_cell(app: App, change: DealChange, column: Size) {
  deal = app.plan.deals[change.deal]
  match column {
    0 => ui.label(deal.name.text)
    1 => number(change.after.volume)
    2 => promise_status(deal.terms, change.after)
    else => ui.label(money(change.after.bill), align: :right)
  }
}
