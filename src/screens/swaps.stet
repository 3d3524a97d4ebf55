// The two dialogs of a proposed swap: which networks, and from which month.
import extra/term_ui as ui
import /src/advice { Advice }
import /src/amounts { Cents, money }
import /src/app { App }
import /src/country { Swap }
import /src/month { month_names }
import ./widgets { bill_change, muted, number_column, problem_count, strong, text_column }

pub fn partner_dialog(edit app: App, selected: Size) {
  country = app.plan.countries[app.country]
  list = country.lists[app.month]
  network = app.network
  others = list.filter(id => id != network)
  ui.dialog("partner", "Swap {country.networks[network].name.text} with", gap: 1, () => {
    row = ui.list("others", others.size, selected, height: :fixed(min(others.size, 12)), at => {
      ui.label(country.networks[others[at]].name.text)
    })

    app.update_dialog(:swap_partner(row))
    ui.label("↑↓ choose  Enter compare months  Esc cancel", style: muted)
    if ui.is_pressed(:escape) { app.cancel_dialog() }
    if ui.is_pressed(:enter) {
      pair = list.filter(id => id == network or id == others[row])
      app.propose(Swap { rising: pair[1], falling: pair[0] })
    }
  })
}

pub fn month_dialog(edit app: App, swap: Swap, advice: Advice, selected: Size) {
  unswapped = advice.unswapped.bill()
  missed = advice.unswapped.missed_promises().with_noun("promise", "promises")
  title = app.plan.countries[app.country].describe(swap)
  ui.dialog("months", title, width: :fixed(78), gap: 1, () => {
    ui.column(() => {
      ui.text(verdict(advice, unswapped), style: strong)
      ui.text("With no swap, the bill is {money(unswapped)}, with {missed} missed.")
      if app.plan.planned_start(app.country, swap) is some(first) {
        ui.text("It's already planned from {month_names[first]}. Choosing another month moves it.")
      }
    })

    columns = [
      ui.TableColumn { title: "From", width: :fixed(9) },
      number_column("Year's bill"),
      number_column("Change"),
      number_column("Promises missed"),
      text_column(""),
    ]

    count = advice.choices.size
    row = ui.table_list(
      "choices",
      columns,
      count,
      selected,
      height: :fixed(count + 1),
      (at, column) => { cell(advice, at, unswapped, column) },
    )

    app.update_dialog(:best_month(swap, advice, row))
    ui.label("↑↓ choose  Enter make the swap  Esc cancel", style: muted)
    if ui.is_pressed(:escape) { app.cancel_dialog() }
    if ui.is_pressed(:enter) {
      app.finish_dialog()
      app.request_reorder(:scheduled(app.country, swap, advice.choices[row].start))
    }
  })
}

fn verdict(advice: Advice, unswapped: Cents) -> Text {
  best = advice.choices[advice.best]
  month = month_names[best.start]
  if best.bill < unswapped {
    "{month} is best, and saves {money(unswapped - best.bill)}."
  } else if best.bill == unswapped {
    "No month saves money. {month} is best, and costs the same as no swap."
  } else {
    "Not swapping is cheaper. {month} is best, but adds {money(best.bill - unswapped)}."
  }
}

fn cell(advice: Advice, at: Size, unswapped: Cents, column: Size) {
  choice = advice.choices[at]
  match column {
    0 => ui.label(month_names[choice.start])
    1 => ui.label(money(choice.bill), align: :right)
    2 => bill_change(choice.bill - unswapped)
    3 => problem_count(choice.missed_promises)
    _ if at == advice.best => ui.label("best", style: strong)
    _ if at == advice.safest => ui.label("keeps more promises", style: strong)
    else => ui.label("")
  }
}
