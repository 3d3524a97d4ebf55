// What the manager types into a dialog, and the change to the plan that it stands for.
import extra/tui { Editor }
import ./amounts {
  AmountError, Demand, parse_demand, parse_payment, parse_price, parse_volume, price_text,
}
import ./country { Network, NetworkId }
import ./deal { Deal, Step, Steps, Terms }
import ./month { Month, month_names }
import ./name { Name }
import ./plan { Plan, Refusal }

// `at` is the position of what's being edited, or none for something new.
pub type Form =
  | country(at: Size?, name: Text)
  | network(country: Size, at: NetworkId?, draft: NetworkDraft)
  | region(country: Size, at: Size?, name: Text)
  | demand(country: Size, region: Size, start: Month, figures: Editor)
  | deal(at: Size?, draft: DealDraft)

pub data NetworkDraft { name: Text = "", deal: Size = 0 }

// The fields after the price may be left blank.
pub data DealDraft {
  name: Text = "",
  price: Text = "",
  steps: Text = "",
  is_retroactive: Bool = false,
  promise: Text = "",
  minimum: Text = "",
}

pub fn Form.apply(self, edit plan: Plan) {
  match self {
    :country(none, name) => plan.add_country(Name(name))
    :country(some(at), name) => plan.rename_country(at, Name(name))
    :network(country, none, draft) => plan.add_network(country, draft.parse())
    :network(country, some(at), draft) => plan.replace_network(country, at, draft.parse())
    :region(country, none, name) => plan.add_region(country, Name(name))
    :region(country, some(at), name) => plan.rename_region(country, at, Name(name))
    :demand(country, region, start, figures) =>
      plan.set_demand(country, region, start, parse_figures(figures.text(), start))
    :deal(none, draft) => plan.add_deal(draft.parse())
    :deal(some(at), draft) => plan.replace_deal(at, draft.parse())
  }
}

// What to say once the form has been applied.
pub fn Form.summary(self) -> Text {
  :demand(_, _, start, figures) = self else return "Entered"
  count = parse_figures(figures.text(), start).size
  if count == 1 { return "Demand set for {month_names[start]}" }
  link = if count == 2 { "and" } else { "to" }
  "Demand set for {month_names[start]} {link} {month_names[start + count - 1]}"
}

// Stands for a line break in the demand field, which shows a pasted column as a row.
pub const line_break = "↵"

// A month that was left without a figure, though a later one has one.
pub data EmptyCell { month: Month }

// Reads one figure for each month from `start`. A * after the last one repeats it until December.
// No cell is skipped, since the figures after it would land in the wrong months.
fn parse_figures(typed: Str, start: Month) -> List<Demand> {
  text = typed.replace(line_break, "\n")
  filled = text.trim_end().trim_suffix("*").trim_end()
  if filled.is_empty() { fail AmountError.demand }
  cells = if text.has('\t') { filled.split('\t').list() } else { filled.split_in(space_or_break) }

  var figures = List<Demand>()
  for at, cell in cells {
    month = Month.of(start + at) else fail Refusal.past_december
    figure = cell.trim_chars(" ")
    if figure.is_empty() { fail EmptyCell { month } }
    if figure.find_in(space_or_break) is not none { fail AmountError.split_demand }
    figures.push(parse_demand(figure))
  }

  if text.trim_end().ends_with("*") { figures.grow_to(12 - start, figures[figures.size - 1]) }
  figures
}

const space_or_break = ascii_set(" \n")

fn NetworkDraft.parse(self) -> Network { Network { name: Name(@name), deal: @deal } }

pub fn DealDraft.new(deal: Deal) -> DealDraft {
  terms = deal.terms
  DealDraft {
    name: deal.name.text,
    price: price_text(terms.price),
    steps: terms.steps.map(step => "{step.above}={price_text(step.price)}").join(" "),
    is_retroactive: terms.stepping is :retroactive,
    promise: if terms.promise == 0 { "" } else { "{terms.promise}" },
    minimum: if terms.minimum == 0 { "" } else { terms.minimum.text() },
  }
}

fn DealDraft.parse(self) -> Deal {
  name = Name(@name)
  terms = Terms {
    price: parse_price(@price.trim()),
    steps: parse_steps(@steps),
    stepping: if @is_retroactive { :retroactive } else { :graduated },
    promise: if @promise.is_blank() { 0 } else { parse_volume(@promise.trim()) },
    minimum: if @minimum.is_blank() { 0 } else { parse_payment(@minimum.trim()) },
  }

  Deal { name, terms }
}

fn parse_steps(typed: Str) -> Steps {
  var steps = List<Step>()
  for word in typed.words() {
    (above, some(price)) = word.cut('=') else fail AmountError.steps
    steps.push(Step { above: parse_volume(above), price: parse_price(price) })
  }

  Steps.of(steps) else fail AmountError.steps
}
