// What the manager types into a dialog, and the change to the plan that it stands for.
import ./amounts { AmountError, parse_payment, parse_price, parse_volume, price_text }
import ./country { Network, NetworkId }
import ./deal { Deal, Step, Steps, Terms }
import ./demand { DemandDraft, describe_months_set }
import ./month { Month }
import ./name { Name }
import ./plan { Plan }

// `at` is the position of what's being edited, or none for something new.
pub type Form =
  | country(at: Size?, name: Text)
  | network(country: Size, at: NetworkId?, draft: NetworkDraft)
  | region(country: Size, at: Size?, name: Text)
  | demand(country: Size, region: Size, start: Month, draft: DemandDraft)
  | deal(at: Size?, draft: DealDraft)

pub data NetworkDraft { name: Text = "", deal: Size = 0 }

// The fields after the price may be left blank.
pub data DealDraft {
  name: Text = "",
  price: Text = "",
  steps: Text = "",
  is_retroactive: Bool = false,
  promise: Text = "",
  minimum: Text = "",
}

// What to say once a form has been applied. If it tells how the form was read, it's said even when
// nothing changed.
pub data Summary { done: Text = "Entered", is_always_said: Bool = false }

pub fn Form.apply(self, edit plan: Plan) -> Summary {
  match self {
    :country(none, name) => plan.add_country(Name(name))
    :country(some(at), name) => plan.rename_country(at, Name(name))
    :network(country, none, draft) => plan.add_network(country, draft.parse())
    :network(country, some(at), draft) => plan.replace_network(country, at, draft.parse())
    :region(country, none, name) => plan.add_region(country, Name(name))
    :region(country, some(at), name) => plan.rename_region(country, at, Name(name))
    :demand(country, region, start, draft) => {
      figures = draft.parse(start)
      plan.set_demand(country, region, start, figures)
      return Summary { done: describe_months_set(start, figures.size), is_always_said: true }
    }
    :deal(none, draft) => plan.add_deal(draft.parse())
    :deal(some(at), draft) => plan.replace_deal(at, draft.parse())
  }

  Summary {}
}

fn NetworkDraft.parse(self) -> Network { Network { name: Name(@name), deal: @deal } }

pub fn DealDraft.new(deal: Deal) -> DealDraft {
  terms = deal.terms
  DealDraft {
    name: deal.name.text,
    price: price_text(terms.price),
    steps: terms.steps.map(step => "{step.above}={price_text(step.price)}").join(" "),
    is_retroactive: terms.stepping is :retroactive,
    promise: if terms.promise == 0 { "" } else { "{terms.promise}" },
    minimum: if terms.minimum == 0 { "" } else { terms.minimum.text() },
  }
}

fn DealDraft.parse(self) -> Deal {
  name = Name(@name)
  terms = Terms {
    price: parse_price(@price.trim()),
    steps: parse_steps(@steps),
    stepping: if @is_retroactive { :retroactive } else { :graduated },
    promise: if @promise.is_blank() { 0 } else { parse_volume(@promise.trim()) },
    minimum: if @minimum.is_blank() { 0 } else { parse_payment(@minimum.trim()) },
  }

  Deal { name, terms }
}

fn parse_steps(typed: Str) -> Steps {
  var steps = List<Step>()
  for word in typed.words() {
    (above, some(price)) = word.cut('=') else fail AmountError.steps
    steps.push(Step { above: parse_volume(above), price: parse_price(price) })
  }

  Steps.of(steps) else fail AmountError.steps
}
