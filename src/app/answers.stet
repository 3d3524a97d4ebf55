// The questions, and what a yes or a no does. screens/questions.stet has their wording.
part of app

// What the manager is asked to confirm.
pub type Question =
  | close_month
  | reopen_month
  | remove_country
  | remove_network
  | remove_region
  | remove_deal
  | reorder(reorder: Reorder, effect: SideEffect)
  // `t` would remove a pass in this many countries, of which `first` has the highest row.
  | savings(countries: Size, first: Size, lost: Pass)
  | toggle_coverage(network: NetworkId, next_change: Month)
  | move_network(network: NetworkId, draft: NetworkDraft, closed_gb: Size)
  | quit_unsaved

pub fn App.ask_to_close(edit self) { @open_unless_all_closed(:confirm(:close_month)) }

pub fn App.ask_to_reopen(edit self) {
  if @plan.closed == 0 { return @refuse(Refusal.none_closed.message) }
  @open(:confirm(:reopen_month))
}

pub fn App.confirm(edit self, question: Question) {
  // A yes makes the reorder that was asked about.
  claim if question is :reorder(reorder, _) and reorder.start() >= old @plan.closed {
    reorder.is_made(old @plan.value, @plan.value)
  }

  claim if question is :savings(_, _, _) { @has_taken_savings(old self) }

  @finish_dialog()
  closed = @plan.closed
  (country, network, region, deal) = (@country, @network, @region, @deal)
  match question {
    :close_month => {
      @change("{month_names[closed]} is closed", (edit plan) => plan.close_month())
      @month = Month.of(@plan.closed) else 11
    }
    :reopen_month => {
      @change("{month_names[closed - 1]} is open", (edit plan) => plan.reopen_month())
      @month = @plan.closed
    }
    :remove_network => @change("Removed", (edit plan) => plan.remove_network(country, network))
    :remove_region => @change("Removed", (edit plan) => plan.remove_region(country, region))
    :remove_deal => @change("Removed", (edit plan) => plan.remove_deal(deal))
    :remove_country => @change("Removed", (edit plan) => plan.remove_country(country))
    :reorder(reorder, _) => @make_reorder(reorder)
    :savings(_, _, _) => @take_savings()
    :toggle_coverage(ticked, _) => {
      @toggle_coverage(ticked)

      // Back to the ticks, with the notice of this one, which `open` would clear.
      @dialog = :coverage(ticked)
    }
    :move_network(moved, draft, _) => @enter(:network(country, moved, draft))
    :quit_unsaved => {}  // The dialog ends the program.
  }
}

// Answers no, which goes back to the dialog that the work was being done in, if there was one.
pub fn App.decline(edit self, question: Question) {
  claim self == App { ..old self, dialog: @dialog, notice: @notice }

  match question {
    :toggle_coverage(network, _) => @open(:coverage(network))
    :move_network(network, draft, _) => @open(:form(:network(@country, network, draft)))
    else => @cancel_dialog()
  }
}
