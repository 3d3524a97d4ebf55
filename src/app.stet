// The state of the interface. There are no ports here.
import ./name { Name }
import ./plan { Plan }

pub data App {
  plan: Plan,
  country: Size = 0,
  // The name of a new country, while it's being typed.
  draft: Text? = none,
  problem: Text = "",
}

pub fn App.new(plan: Plan) -> App { App { plan } }

pub fn App.add_country(edit self, typed: Str) {
  @plan.add_country(Name(typed)) catch e {
    @problem = e.message
    return
  }

  @country = @plan.countries.size - 1
  @close_dialog()
}

pub fn App.close_dialog(edit self) {
  @draft = none
  @problem.clear()
}
