// What the manager types into a dialog, and the change to the plan that it stands for.
import ./name { Name }
import ./plan { Plan }

// `at` is the position of what's being edited, or none for something new.
pub type Form = country(at: Size?, name: Text)

pub fn Form.apply(self, edit plan: Plan) {
  match self {
    :country(none, name) => plan.add_country(Name(name))
    :country(some(at), name) => plan.rename_country(at, Name(name))
  }
}
