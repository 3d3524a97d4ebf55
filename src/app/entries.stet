// Entering a form, and ticking a network's coverage.
part of app

// Enters a form, but asks first if that would move traffic in closed months to another deal.
pub fn App.submit(edit self, form: Form) {
  :network(at, some(id), draft) = form else return @enter(form)
  country = @plan.countries[at]
  if draft.deal == country.networks[id].deal { return @enter(form) }
  gb = carried_when_closed(country.value, id, @plan.closed)
  if gb == 0 { return @enter(form) }

  // There's no point in asking about a form that would be refused.
  if @attempt((edit plan) => { _ = form.apply(edit plan) }) is none { return }
  @open(:confirm(:move_network(id, draft, gb)))
}

// A form that's refused stays open, to be corrected.
fn App.enter(edit self, form: Form) {
  var summary = Summary {}
  changed = @attempt((edit plan) => summary = form.apply(edit plan)) else return
  @accept(changed, summary)
  @finish_dialog()
  match form {
    :country(at, _) => @country = at else @plan.countries.size - 1
    :network(country, at, _) => @network = at else @plan.countries[country].networks.size - 1
    :region(country, at, _) => @region = at else @plan.countries[country].regions.size - 1
    :demand(_, _, _, _) => {}
    :deal(at, _) => @deal = at else @plan.deals.size - 1
  }
}

// Ticks or unticks a network, but asks first if its coverage starts or stops in a later month.
pub fn App.request_toggle(edit self, network: NetworkId) {
  spec was = (old @plan).countries[old @country].regions[old @region]

  // Until there's a yes, no later month loses a start or a stop of any network's coverage.
  claim every month in old @month + 1..12 {
    every id: NetworkId {
      if was.changes_coverage_in(month, id) {
        @plan.countries[@country].regions[@region].changes_coverage_in(month, id)
      }
    }
  }

  match @plan.countries[@country].regions[@region].next_coverage_change(@month, network) {
    some(month) => @open(:confirm(:toggle_coverage(network, month)))
    none => @toggle_coverage(network)
  }
}

// Changes whether a network covers the selected region, from the selected month onward.
fn App.toggle_coverage(edit self, network: NetworkId) {
  (country, region, start) = (@country, @region, @month)
  covers = not @plan.countries[country].regions[region].covered_by[start].has(network)
  @change("Coverage changed from {month_names[start]}", (edit plan) => {
    plan.set_coverage(country, region, start, network, covers)
  })
}
