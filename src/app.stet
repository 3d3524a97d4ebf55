// The state of the interface, and what the manager can do to it. There are no ports here.
import ./advice { Advice, advise }
import ./amounts { AmountError, Cents, money_change }
import ./batch { leaves_none_further_short, take_rows }
import ./country { Country, NetworkId, Swap }
import ./forecast { Forecast }
import ./forms { EmptyCell, Form, NetworkDraft }
import ./month { Month, month_names }
import ./name { Name, NameError }
import ./passes { Pass, first_lost_pass, keeps_passes }
import ./plan { Plan, Refusal }
import ./quotes { Quote }
import ./reorder { Reorder, SideEffect }
import ./suggestions { suggest }
import ./traffic { carried_when_closed }

pub table Screen | title: Str {
  countries      | "Countries"
  list           | "List"
  regions        | "Regions"
  deals          | "Deals"
  suggestions    | "Suggestions"
}

// What the manager is asked to confirm.
pub type Question =
  | close_month
  | reopen_month
  | remove_country
  | remove_network
  | remove_region
  | remove_deal
  | reorder(reorder: Reorder, effect: SideEffect)
  // `t` would remove a pass in this many countries, of which `first` has the highest row.
  | savings(countries: Size, first: Size, lost: Pass)
  | toggle_coverage(network: NetworkId, next_change: Month)
  | move_network(network: NetworkId, draft: NetworkDraft, closed_gb: Size)
  | quit_unsaved

pub type Dialog =
  | form(Form)
  | confirm(Question)
  | coverage(selected: NetworkId)
  // Asks which of the other networks the selected one would trade places with.
  | swap_partner(selected: Size)
  | best_month(swap: Swap, advice: Advice, selected: Size)

// What came of the last action.
pub data Notice { text: Text = "", is_problem: Bool = false }

pub type App {
  // These change together, and only in `adopt`.
  pub readonly plan: Frozen<Plan>,
  pub readonly year: Frozen<Forecast>,
  pub readonly revision: Int = 0,
  pub readonly opening_bill: Cents,
  earlier_plans: List<Frozen<Plan>> = [],
  pub readonly screen: Screen = :countries,
  // The deal that Suggestions is rescuing. It goes by name, since undo can move a deal.
  pub readonly rescued: Name? = none,
  // The rows of Suggestions. They're kept so that moving among them needs no search.
  pub readonly suggestions: Frozen<List<Quote>>,
  // The selection. A position is 0 if there's nothing to select.
  pub month: Month,
  pub country: Size = 0,
  pub network: NetworkId = 0,
  pub region: Size = 0,
  pub deal: Size = 0,
  pub suggestion: Size = 0,
  // Among the deals that the selected suggestion would change.
  pub changed_deal: Size = 0,
  pub dialog: Dialog? = none,
  pub notice: Notice = Notice {},
  // Why the last save failed, until one succeeds.
  pub save_problem: Text? = none,
}
  // The figures that the screens are given are never those of another plan.
  claim @year.value == Forecast(@plan.value)
  claim @suggestions.value == suggestions_on(@screen, @rescued, @plan.value)
  // Undo has only plans with the same months closed to go back to.
  claim every earlier in @earlier_plans { earlier.closed == @plan.closed }
  // Saving goes by the revision, so a change that didn't raise it would be lost.
  claim every method {
    @revision > old @revision or (@revision == old @revision and @plan == old @plan)
  }

// Starts at the first open month.
pub fn App.new(take plan: Plan) -> App {
  year = Forecast(plan)
  month = Month.of(plan.closed) else 11
  App {
    plan: Frozen.of(plan),
    opening_bill: year.bill(),
    year: Frozen.of(year),
    suggestions: Frozen.of([]),
    month,
  }
}

// No other screen waits for a search.
fn suggestions_on(screen: Screen, rescued: Name?, plan: Plan) -> List<Quote> {
  if screen is not :suggestions { return [] }
  name = rescued else return suggest(plan, :savings)
  suggest(plan, :rescue(plan.find_deal(name) else return []))
}

pub fn App.selected_country(self) -> read Country? {
  if @plan.countries.is_empty() { none } else { @plan.countries[@country].value }
}

pub fn App.move_month(edit self, by: Int) {
  if Month.of(@month + by) is some(month) { @month = month }
}

// Goes round from the last country to the first.
pub fn App.move_country(edit self, by: Int) {
  if not @plan.countries.is_empty() { @country = (@country + by).floor_mod(@plan.countries.size) }
}

pub fn App.go_to(edit self, screen: Screen) { @switch_to(screen, none) }

// Opens Suggestions for the selected deal.
pub fn App.rescue(edit self) {
  if @year.deals[@deal].shortfall == 0 { return @refuse("That deal isn't short of a promise.") }
  @switch_to(:suggestions, @plan.deals[@deal].name)
}

fn App.switch_to(edit self, screen: Screen, take rescued: Name?) {
  @notice = Notice {}
  @screen = screen
  @rescued = rescued
  @suggestions = Frozen.of(suggestions_on(screen, @rescued, @plan.value))
  (@suggestion, @changed_deal) = (0, 0)
}

pub fn App.open(edit self, take dialog: Dialog) {
  @notice = Notice {}
  @dialog = dialog
}

// Opens a dialog that's only of use in an open month.
pub fn App.open_unless_closed(edit self, take dialog: Dialog) {
  if @plan.is_closed(@month) { @refuse(Refusal.month_closed.message) } else { @open(dialog) }
}

// Opens a dialog that's of use in any month, so long as some month is open.
pub fn App.open_unless_all_closed(edit self, take dialog: Dialog) {
  if @plan.closed == 12 { @refuse(Refusal.all_closed.message) } else { @open(dialog) }
}

pub fn App.cancel(edit self) {
  @notice = Notice {}
  @dialog = none
}

pub fn App.refuse(edit self, reason: Str) { @notice = Notice { text: reason, is_problem: true } }

// Shows another plan, and says what was done and what that does to the bill.
fn App.adopt(edit self, take plan: Frozen<Plan>, done: Str) {
  proved require every earlier in @earlier_plans { earlier.closed == plan.closed }

  year = Forecast(plan.value)
  difference = year.bill() - @year.bill()
  effect = if difference == 0 { "" } else { " Year's bill {money_change(difference)}." }
  @notice = Notice { text: "{done}.{effect}" }
  @rescued = @rescued.map(name => deal_name_after(name, @plan.value, plan.value))
  @plan = plan
  @year = Frozen.of(year)
  @revision += 1
  @suggestions = Frozen.of(suggestions_on(@screen, @rescued, @plan.value))
  (@suggestion, @changed_deal) = (0, 0)
  @country = nearest_row(@country, @plan.countries.size)
  @deal = nearest_row(@deal, @plan.deals.size)
}

// What a deal is called after one change or undo. If that added or removed a deal, it renamed none,
// and otherwise it moved none.
fn deal_name_after(name: Name, before: Plan, after: Plan) -> Name {
  if after.deals.size != before.deals.size { return name }
  after.deals[before.find_deal(name) else return name].name
}

fn nearest_row(row: Size, count: Size) -> Size { min(row, max(count - 1, 0)) }

// The plan that an edit would give. If it's refused, this shows why.
fn App.attempt(
  edit self,
  action: fn(edit Plan) fails NameError | AmountError | EmptyCell | Refusal,
) -> Plan? {
  var changed = copy @plan.value
  action(edit changed) catch problem {
    @refuse(match problem {
      NameError(error) => error.message
      AmountError(error) => error.message
      EmptyCell(cell) => "There's no figure for {month_names[cell.month]}. For no demand, enter 0."
      Refusal(refusal) => refusal.message
    })

    return none
  }

  changed
}

// Takes on an edited plan, as one change that can be undone.
fn App.accept(edit self, take changed: Plan, done: Str) {
  if changed == @plan.value {
    @notice = Notice { text: "Nothing changed." }
    return
  }

  // Undo stops where a month was closed or reopened, so it never changes a closed month.
  if changed.closed == @plan.closed { @earlier_plans.push(@plan) } else { @earlier_plans.clear() }
  @adopt(Frozen.of(changed), done)
}

fn App.change(edit self, done: Str, action: fn(edit Plan) fails Refusal) {
  @accept(@attempt(action) else return, done)
}

pub fn App.undo(edit self) {
  claim @plan.closed == old @plan.closed
  claim if (old @earlier_plans).last() is some(latest) { @plan == latest }

  earlier = @earlier_plans.pop() else return @refuse("There's nothing to undo.")
  @adopt(earlier, "Undone")
}

// Enters a form, but asks first if that would move traffic in closed months to another deal.
pub fn App.submit(edit self, form: Form) {
  :network(at, some(id), draft) = form else return @enter(form)
  country = @plan.countries[at]
  if draft.deal == country.networks[id].deal { return @enter(form) }
  gb = carried_when_closed(country.value, id, @plan.closed)
  if gb == 0 { return @enter(form) }

  // There's no point in asking about a form that would be refused.
  if @attempt((edit plan) => form.apply(edit plan)) is none { return }
  @open(:confirm(:move_network(id, draft, gb)))
}

// A form that's refused stays open, to be corrected.
fn App.enter(edit self, form: Form) {
  changed = @attempt((edit plan) => form.apply(edit plan)) else return
  done = form.summary() catch _ { panic("a form that was applied can be read") }
  is_unchanged = changed == @plan.value
  @accept(changed, done)
  @dialog = none
  match form {
    :country(at, _) => @country = at else @plan.countries.size - 1
    :network(country, at, _) => @network = at else @plan.countries[country].networks.size - 1
    :region(country, at, _) => @region = at else @plan.countries[country].regions.size - 1
    :demand(_, _, _, _) => if is_unchanged { @notice.text = "{done}. {@notice.text}" }
    :deal(at, _) => @deal = at else @plan.deals.size - 1
  }
}

// Compares the months for a swap in the selected country, and changes nothing yet.
pub fn App.propose(edit self, swap: Swap) {
  found = advise(@plan.value, @country, swap) catch refusal { return @refuse(refusal.message) }
  @open(:best_month(swap, found, found.best))
}

// Makes a reorder, but asks first if it would remove a planned pass, or add a third network's.
pub fn App.request_reorder(edit self, reorder: Reorder) {
  require reorder.country() < @plan.countries.size
  spec was = old @plan.value
  claim reorder.spares_passes(was, @plan.value)

  // It's refused in a closed month, and is otherwise made or asked about.
  claim if reorder.start() < was.closed {
    @plan.value == was and @dialog == old @dialog
  } else {
    reorder.is_made(was, @plan.value) and @dialog == old @dialog
      or @plan.value == was and @dialog is some(:confirm(:reorder(asked, _))) and asked == reorder
  }

  changed = @attempt((edit plan) => reorder.apply(edit plan)) else return
  match reorder.side_effect(@plan.value, changed) {
    some(effect) => @open(:confirm(:reorder(reorder, effect)))
    none => @make_reorder(reorder)
  }
}

// Makes a reorder, and selects its country and its first month.
fn App.make_reorder(edit self, reorder: Reorder) {
  claim if reorder.start() < old @plan.closed {
    @plan == old @plan
  } else {
    reorder.is_made(old @plan.value, @plan.value)
  }

  @change(reorder.describe(@plan.value), (edit plan) => reorder.apply(edit plan))
  @country = reorder.country()
  @month = reorder.start()
}

// Whether the rows of `before` have been taken, as one change for undo.
spec fn App.has_taken_savings(self, before: App) -> Bool {
  @plan.value == take_rows(before.plan.value, before.suggestions.value).plan
    and (@plan == before.plan or @earlier_plans == before.earlier_plans + [before.plan])
}

// Takes the savings, but asks first if any that it takes would remove a pass, as Enter does.
pub fn App.request_savings(edit self) {
  spec was = old @plan.value

  // Until there's a yes, a country loses no pass, except in its row's first month.
  claim every at in 0..was.countries.size {
    every month in 0..12 {
      keeps_passes(was.countries[at].lists, @plan.countries[at].lists, month)
        or any row in old @suggestions.value {
          row.spell.country == at and row.spell.first == month
        }
    }
  }

  claim if old @rescued is not none {
    @plan.value == was and @dialog == old @dialog
  } else {
    @has_taken_savings(old self) and @dialog == old @dialog
      or @plan.value == was and @dialog is some(:confirm(:savings(_, _, _)))
  }

  if @rescued is not none {
    return @refuse("A rescue's rows are alternatives to each other. Take one with Enter.")
  }

  batch = take_rows(@plan.value, @suggestions.value)
  losses = batch.taken.filter_map(row => {
    at = row.spell.country
    (before, after) = (@plan.countries[at].lists, batch.plan.countries[at].lists)
    (at, try first_lost_pass(before, after, [row.spell.first]))
  })

  prove if losses.is_empty() {
    every row in batch.taken {
      at = row.spell.country
      every month in 0..12 {
        month == row.spell.first
          or keeps_passes(was.countries[at].lists, batch.plan.countries[at].lists, month)
      }
    }
  }

  match losses.first() {
    some((country, lost)) => @open(:confirm(:savings(losses.size, country, lost)))
    none => @take_savings()
  }
}

// Takes each row that still holds, all as one change.
fn App.take_savings(edit self) {
  claim @has_taken_savings(old self)
  claim leaves_none_further_short(@plan.value, old @plan.value)

  batch = take_rows(@plan.value, @suggestions.value)
  skipped = @suggestions.size - batch.taken.size
  var done = "Took {batch.taken.size.with_noun("suggestion", "suggestions")}"
  if skipped > 0 { done.add("; {skipped} no longer held") }
  @accept(batch.plan, done)
}

// Ticks or unticks a network, but asks first if its coverage starts or stops in a later month.
pub fn App.request_toggle(edit self, network: NetworkId) {
  spec was = (old @plan).countries[old @country].regions[old @region]

  // Until there's a yes, no later month loses a start or a stop of any network's coverage.
  claim every month in old @month + 1..12 {
    every id: NetworkId {
      if was.changes_coverage_in(month, id) {
        @plan.countries[@country].regions[@region].changes_coverage_in(month, id)
      }
    }
  }

  match @plan.countries[@country].regions[@region].next_coverage_change(@month, network) {
    some(month) => @open(:confirm(:toggle_coverage(network, month)))
    none => @toggle_coverage(network)
  }
}

// Changes whether a network covers the selected region, from the selected month onward.
fn App.toggle_coverage(edit self, network: NetworkId) {
  (country, region, start) = (@country, @region, @month)
  covers = not @plan.countries[country].regions[region].covered_by[start].has(network)
  @change("Coverage changed from {month_names[start]}", (edit plan) => {
    plan.set_coverage(country, region, start, network, covers)
  })
}

pub fn App.ask_to_close(edit self) { @open_unless_all_closed(:confirm(:close_month)) }

pub fn App.ask_to_reopen(edit self) {
  if @plan.closed == 0 { return @refuse(Refusal.none_closed.message) }
  @open(:confirm(:reopen_month))
}

pub fn App.confirm(edit self, question: Question) {
  // A yes makes the reorder that was asked about.
  claim if question is :reorder(reorder, _) and reorder.start() >= old @plan.closed {
    reorder.is_made(old @plan.value, @plan.value)
  }

  claim if question is :savings(_, _, _) { @has_taken_savings(old self) }

  @dialog = none
  closed = @plan.closed
  (country, network, region, deal) = (@country, @network, @region, @deal)
  match question {
    :close_month => {
      @change("{month_names[closed]} is closed", (edit plan) => plan.close_month())
      @month = Month.of(@plan.closed) else 11
    }
    :reopen_month => {
      @change("{month_names[closed - 1]} is open", (edit plan) => plan.reopen_month())
      @month = @plan.closed
    }
    :remove_network => @change("Removed", (edit plan) => plan.remove_network(country, network))
    :remove_region => @change("Removed", (edit plan) => plan.remove_region(country, region))
    :remove_deal => @change("Removed", (edit plan) => plan.remove_deal(deal))
    :remove_country => @change("Removed", (edit plan) => plan.remove_country(country))
    :reorder(reorder, _) => @make_reorder(reorder)
    :savings(_, _, _) => @take_savings()
    :toggle_coverage(ticked, _) => {
      @toggle_coverage(ticked)
      @dialog = :coverage(ticked)
    }
    :move_network(moved, draft, _) => @enter(:network(country, moved, draft))
    :quit_unsaved => {}  // The dialog ends the program.
  }
}

// Answers no, which goes back to the dialog that the work was being done in, if there was one.
pub fn App.decline(edit self, question: Question) {
  claim self == App { ..old self, dialog: @dialog, notice: @notice }

  match question {
    :toggle_coverage(network, _) => @open(:coverage(network))
    :move_network(network, draft, _) => @open(:form(:network(@country, network, draft)))
    else => @cancel()
  }
}
