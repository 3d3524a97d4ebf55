// The forms and questions that are drawn over a screen.
import extra/term_ui as ui
import /src/app { App }
import /src/country { NetworkId }
import /src/deal { Deal }
import /src/forms { DealDraft, Form, NetworkDraft }
import /src/month { month_names }
import ./demand
import ./questions
import ./swaps
import ./widgets { bad, label_width, muted }

pub fn show(edit app: App) {
  match app.dialog else return {
    :form(form) => form_dialog(edit app, form)
    :coverage(selected) => coverage_dialog(edit app, selected)
    :swap_partner(selected) => swaps.partner_dialog(edit app, selected)
    :best_month(swap, advice, selected) => swaps.month_dialog(edit app, swap, advice, selected)
    :confirm(question) => questions.dialog(edit app, question)
  }
}

fn coverage_dialog(edit app: App, selected: NetworkId) {
  country = app.plan.countries[app.country]
  region = country.regions[app.region]
  month = app.month
  ui.dialog(
    "coverage",
    "Covering {region.name.text}, from {month_names[month]} on",
    width: :fixed(60),
    gap: 1,
    () => {
      count = country.networks.size
      network = ui.list("networks", count, selected, height: :fixed(min(count, 12)), id => {
        mark = if region.covered_by[month].has(id) { "[x]" } else { "[ ]" }
        ui.label("{mark} {country.networks[id].name.text}")
      })

      app.update_dialog(:coverage(network))
      ui.label("↑↓ choose  Space tick  Enter done", style: muted)
      if ui.is_pressed(:char(' ')) { app.request_toggle(network) }

      // Each tick has been made already, so Esc has nothing to give up.
      if ui.is_pressed(:enter) or ui.is_pressed(:escape) { app.finish_dialog() }
    },
  )
}

fn form_dialog(edit app: App, take form: Form) {
  ui.dialog("form", title(form), width: :fixed(72), gap: 1, () => {
    var is_entered = false
    ui.column(() => is_entered = fields(edit form, app.plan.deals))
    app.update_dialog(:form(form))
    if app.notice.is_problem { ui.text(app.notice.text, style: bad) }
    ui.label("Enter accept  Esc cancel  {other_keys(form)}", style: muted)
    if is_entered { app.submit(form) }
    if ui.is_pressed(:escape) { app.cancel_dialog() }
  })
}

fn title(form: Form) -> Text {
  match form {
    :country(at, _) => if at is none { "New country" } else { "Rename the country" }
    :network(_, at, _) => if at is none { "New network" } else { "Edit the network" }
    :region(_, at, _) => if at is none { "New region" } else { "Rename the region" }
    :demand(_, _, start, _) => "Demand from {month_names[start]}"
    :deal(at, _) => if at is none { "New deal" } else { "Edit the deal" }
  }
}

fn other_keys(form: Form) -> Str {
  match form {
    :network(_, _, _) => "↑↓ choose the deal"
    :deal(_, _) => "Tab next field  Space tick"
    else => ""
  }
}

// Returns true when Enter is pressed.
fn fields(edit form: Form, deals: [Deal]) -> Bool {
  match edit form {
    :country(_, name) => field("Name", edit name)
    :network(_, _, draft) => network_fields(edit draft, deals)
    :region(_, _, name) => field("Name", edit name)
    :demand(_, _, _, draft) => demand.field(edit draft)
    :deal(_, draft) => deal_fields(edit draft)
  }
}

fn network_fields(edit draft: NetworkDraft, deals: [Deal]) -> Bool {
  is_entered = field("Name", edit draft.name)
  ui.row(() => {
    ui.label("Deal", width: :fixed(label_width))
    height = ui.Length.fixed(min(deals.size, 8))
    draft.deal = ui.list(
      "deal",
      deals.size,
      draft.deal,
      takes_focus: false,
      height: height,
      row => { ui.label(deals[row].name.text) },
    )
  })

  is_entered
}

fn deal_fields(edit draft: DealDraft) -> Bool {
  entered = [
    field("Name", edit draft.name),
    field("Price per GB", edit draft.price, "before any step"),
    field("Steps", edit draft.steps, "none, or above GB=price, as in 1000=2.50 5000=1.75"),
    field("Promised GB", edit draft.promise, "none"),
    field("Minimum payment", edit draft.minimum, "none"),
  ]

  var is_entered = entered.has(true)

  // Enter accepts the form from here too, and doesn't tick the box.
  ui.intercept_keys(event => {
    is_enter = event is :key(:enter, _) and ui.has_focus("retroactive")
    if is_enter { is_entered = true }
    is_enter
  })

  ui.checkbox("retroactive", "A step reprices the whole year's traffic", edit draft.is_retroactive)
  is_entered
}

fn field(label: Str, edit typed: Text, placeholder: Str = "") -> Bool {
  var is_entered = false
  ui.row(() => {
    ui.label(label, width: :fixed(label_width))
    is_entered = ui.text_input(label, edit typed, placeholder: placeholder)
  })

  is_entered
}
