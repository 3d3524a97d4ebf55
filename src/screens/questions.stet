// The dialog that asks for a yes or a no, and the wording of each question.
import extra/term_ui as ui
import /src/app { App, Question }
import /src/country { Country }
import /src/month { month_names }
import /src/passes { Pass }
import /src/reorder { SideEffect }
import ./widgets { NameRoom, muted, shortened }

pub fn dialog(edit app: App, question: Question) {
  ui.dialog("question", "Are you sure?", width: :fixed(66), gap: 1, () => {
    ui.text(wording(app, question))
    ui.label("y yes  n no", style: muted)
    if ui.is_pressed(:char('y')) {
      app.confirm(question)
      if question is :quit_unsaved { ui.quit() }
    }

    if ui.is_pressed(:char('n')) or ui.is_pressed(:escape) { app.decline(question) }
  })
}

fn wording(app: App, question: Question) -> Text {
  plan = app.plan.value
  match question {
    :close_month => "Close {month_names[plan.closed]}, and lock its lists, demand and coverage?"
    :reopen_month => "Reopen {month_names[plan.closed - 1]}, so that it can be changed?"
    :remove_network =>
      "Remove {plan.countries[app.country].networks[app.network].name.text} from the whole year?"
    :remove_region =>
      "Remove {plan.countries[app.country].regions[app.region].name.text}, with its demand?"
    :remove_deal => "Remove the deal {plan.deals[app.deal].name.text}?"
    :remove_country =>
      "Remove {plan.countries[app.country].name.text}, with its networks and regions?"
    :reorder(reorder, effect) => reorder_question(plan.countries[reorder.country()].value, effect)
    :savings(countries, first, lost) =>
      savings_question(countries, plan.countries[first].value, lost)
    :toggle_coverage(id, month) => {
      country = plan.countries[app.country]
      region = country.regions[app.region]
      turn = if region.covered_by[month].has(id) { "start" } else { "stop" }
      "{shortened(country.networks[id].name)}'s coverage of {shortened(region.name)} is planned to "
        + "{turn} in {month_names[month]}.\n"
        + "This replaces its coverage for the rest of the year. Go ahead?"
    }
    :move_network(id, draft, gb) => {
      network = plan.countries[app.country].networks[id]
      "{shortened(network.name)} carried {gb.with_commas()} GB in closed months.\n"
        + "Move its whole year, with those GB, to {shortened(plan.deals[draft.deal].name)}?"
    }
    // Saving is still being tried while this is asked.
    :quit_unsaved if app.save_problem is none => "The plan has been saved after all. Quit?"
    :quit_unsaved => "The plan can't be saved. Quit anyway, and print it instead?"
  }
}

fn reorder_question(country: Country, effect: SideEffect) -> Text {
  match effect {
    :removes(lost) =>
      "{describe_lost(country, lost)}\nThis reorder removes that from the month. Go ahead?"
    :adds(added) =>
      "{describe_added(country, added)}\nPutting off the swap adds that to the month. Go ahead?"
    :both(added, lost) => "{describe_added(country, added, :one_of_four)}\n"
      + "{describe_lost(country, lost, :one_of_four)}\n"
      + "Putting off the swap adds the first of those, and removes the second. Go ahead?"
  }
}

fn savings_question(countries: Size, first: Country, lost: Pass) -> Text {
  "This removes planned passes in {countries.with_noun("country", "countries")}.\n"
    + "In {shortened(first.name, :beside_two)}:\n{describe_lost(first, lost)}\nGo ahead?"
}

fn describe_lost(country: Country, pass: Pass, room: NameRoom = :full) -> Text {
  describe_pass(country, pass, "is planned to pass", room)
}

fn describe_added(country: Country, pass: Pass, room: NameRoom = :full) -> Text {
  describe_pass(country, pass, "would pass", room)
}

fn describe_pass(country: Country, pass: Pass, verb: Str, room: NameRoom) -> Text {
  rising = shortened(country.networks[pass.swap.rising].name, room)
  falling = shortened(country.networks[pass.swap.falling].name, room)
  "{rising} {verb} {falling} in {month_names[pass.month]}."
}
