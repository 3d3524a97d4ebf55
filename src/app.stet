// The state of the interface, and how it takes on a changed plan or undoes one. The parts have what
// the manager can do to the plan. There are no ports here.
part app/answers, app/entries, app/reorders

import ./advice { Advice, advise }
import ./amounts { AmountError, Cents, money_change }
import ./batch { leaves_none_further_short, take_rows }
import ./country { Country, NetworkId, Swap }
import ./demand { EmptyCell }
import ./forecast { Forecast }
import ./forms { Form, NetworkDraft, Summary }
import ./month { Month, month_names }
import ./name { Name, NameError }
import ./passes { Pass, first_lost_pass, keeps_passes }
import ./plan { Plan, Refusal }
import ./quotes { Quote }
import ./reorder { Reorder, SideEffect }
import ./suggestions { suggest }
import ./traffic { carried_when_closed }

pub table Screen | title: Str {
  countries      | "Countries"
  list           | "List"
  regions        | "Regions"
  deals          | "Deals"
  suggestions    | "Suggestions"
}

pub type Dialog =
  | form(Form)
  | confirm(Question)
  | coverage(selected: NetworkId)
  // Asks which of the other networks the selected one would trade places with.
  | swap_partner(selected: Size)
  | best_month(swap: Swap, advice: Advice, selected: Size)

// What came of the last action.
pub data Notice { text: Text = "", is_problem: Bool = false }

pub type App {
  // These three change together, and only in `adopt`.
  pub readonly plan: Frozen<Plan>,
  pub readonly year: Frozen<Forecast>,
  pub readonly revision: Int = 0,
  // The year's bill when the file was opened.
  pub readonly opening_bill: Cents,
  // What undo goes back to, with the latest last.
  earlier_plans: List<Frozen<Plan>> = [],
  pub readonly screen: Screen = :countries,
  // The deal that Suggestions is rescuing. It goes by name, since undo can move a deal.
  pub readonly rescued: Name? = none,
  // The rows of Suggestions. They're kept so that moving among them needs no search, and are
  // searched for again when the plan or the screen changes.
  pub readonly suggestions: Frozen<List<Quote>>,
  // The selection. A position is 0 if there's nothing to select.
  pub month: Month,
  pub country: Size = 0,
  pub network: NetworkId = 0,
  pub region: Size = 0,
  pub deal: Size = 0,
  pub suggestion: Size = 0,
  // Among the deals that the selected suggestion would change.
  pub changed_deal: Size = 0,
  pub readonly dialog: Dialog? = none,
  pub notice: Notice = Notice {},
  // Why the last save failed, until one succeeds.
  pub save_problem: Text? = none,
}
  // The figures that the screens are given are never those of another plan.
  claim @year.value == Forecast(@plan.value)
  claim @suggestions.value == suggestions_on(@screen, @rescued, @plan.value)
  // Undo has only plans with the same months closed to go back to.
  claim every earlier in @earlier_plans { earlier.closed == @plan.closed }
  // Saving goes by the revision, so a change that didn't raise it would be lost.
  claim every method {
    @revision > old @revision or (@revision == old @revision and @plan == old @plan)
  }

// Starts at the first open month.
pub fn App.new(take plan: Plan) -> App {
  year = Forecast(plan)
  month = Month.of(plan.closed) else 11
  App {
    plan: Frozen.of(plan),
    opening_bill: year.bill(),
    year: Frozen.of(year),
    suggestions: Frozen.of([]),
    month,
  }
}

// No other screen waits for a search.
fn suggestions_on(screen: Screen, rescued: Name?, plan: Plan) -> List<Quote> {
  if screen is not :suggestions { return [] }
  name = rescued else return suggest(plan, :savings)
  suggest(plan, :rescue(plan.find_deal(name) else return []))
}

pub fn App.selected_country(self) -> read Country? {
  if @plan.countries.is_empty() { none } else { @plan.countries[@country].value }
}

pub fn App.move_month(edit self, by: Int) {
  if Month.of(@month + by) is some(month) { @month = month }
}

// Goes round from the last country to the first.
pub fn App.move_country(edit self, by: Int) {
  if not @plan.countries.is_empty() { @country = (@country + by).floor_mod(@plan.countries.size) }
}

pub fn App.go_to(edit self, screen: Screen) { @switch_to(screen, none) }

// Opens Suggestions for the selected deal.
pub fn App.rescue(edit self) {
  if @year.deals[@deal].shortfall == 0 { return @refuse("That deal isn't short of a promise.") }
  @switch_to(:suggestions, @plan.deals[@deal].name)
}

fn App.switch_to(edit self, screen: Screen, take rescued: Name?) {
  @notice = Notice {}
  @screen = screen
  @rescued = rescued
  @suggestions = Frozen.of(suggestions_on(screen, @rescued, @plan.value))
  (@suggestion, @changed_deal) = (0, 0)
}

pub fn App.open(edit self, take dialog: Dialog) {
  @notice = Notice {}
  @dialog = dialog
}

// Opens a dialog that's only of use in an open month.
pub fn App.open_unless_closed(edit self, take dialog: Dialog) {
  if @plan.is_closed(@month) { @refuse(Refusal.month_closed.message) } else { @open(dialog) }
}

// Opens a dialog that's of use in any month, so long as some month is open.
pub fn App.open_unless_all_closed(edit self, take dialog: Dialog) {
  if @plan.closed == 12 { @refuse(Refusal.all_closed.message) } else { @open(dialog) }
}

// Keeps what's been typed or selected in the open dialog. Unlike `open`, this leaves the notice.
pub fn App.update_dialog(edit self, take dialog: Dialog) { @dialog = dialog }

// Closes a dialog that's being given up, and clears any refusal that it left in the notice.
pub fn App.cancel_dialog(edit self) {
  @notice = Notice {}
  @dialog = none
}

// Closes a dialog that has done its work, and leaves the notice, which says what came of that.
pub fn App.finish_dialog(edit self) { @dialog = none }

pub fn App.refuse(edit self, reason: Str) { @notice = Notice { text: reason, is_problem: true } }

// Shows another plan, and says what was done and what that does to the bill.
fn App.adopt(edit self, take plan: Frozen<Plan>, done: Str) {
  proved require every earlier in @earlier_plans { earlier.closed == plan.closed }

  year = Forecast(plan.value)
  difference = year.bill() - @year.bill()
  effect = if difference == 0 { "" } else { " Year's bill {money_change(difference)}." }
  @notice = Notice { text: "{done}.{effect}" }
  @rescued = @rescued.map(name => deal_name_after(name, @plan.value, plan.value))
  @plan = plan
  @year = Frozen.of(year)
  @revision += 1
  @suggestions = Frozen.of(suggestions_on(@screen, @rescued, @plan.value))
  (@suggestion, @changed_deal) = (0, 0)
  @country = nearest_row(@country, @plan.countries.size)
  @deal = nearest_row(@deal, @plan.deals.size)
}

// What a deal is called after one change or undo. If that added or removed a deal, it renamed none,
// and otherwise it moved none.
fn deal_name_after(name: Name, before: Plan, after: Plan) -> Name {
  if after.deals.size != before.deals.size { return name }
  after.deals[before.find_deal(name) else return name].name
}

fn nearest_row(row: Size, count: Size) -> Size { min(row, max(count - 1, 0)) }

// The plan that an edit would give. If it's refused, this shows why.
fn App.attempt(
  edit self,
  action: fn(edit Plan) fails NameError | AmountError | EmptyCell | Refusal,
) -> Plan? {
  var changed = copy @plan.value
  action(edit changed) catch problem {
    @refuse(match problem {
      NameError(error) => error.message
      AmountError(error) => error.message
      EmptyCell(cell) => cell.message()
      Refusal(refusal) => refusal.message
    })

    return none
  }

  changed
}

// Takes on an edited plan, as one change that can be undone.
fn App.accept(edit self, take changed: Plan, summary: Summary) {
  if changed == @plan.value {
    said = if summary.is_always_said { "{summary.done}. " } else { "" }
    @notice = Notice { text: "{said}Nothing changed." }
    return
  }

  // Undo stops where a month was closed or reopened, so it never changes a closed month.
  if changed.closed == @plan.closed { @earlier_plans.push(@plan) } else { @earlier_plans.clear() }
  @adopt(Frozen.of(changed), summary.done)
}

fn App.change(edit self, done: Str, action: fn(edit Plan) fails Refusal) {
  @accept(@attempt(action) else return, Summary { done })
}

pub fn App.undo(edit self) {
  claim @plan.closed == old @plan.closed
  claim if (old @earlier_plans).last() is some(latest) { @plan == latest }

  earlier = @earlier_plans.pop() else return @refuse("There's nothing to undo.")
  @adopt(earlier, "Undone")
}
