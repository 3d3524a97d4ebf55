// The forms and questions that are drawn over a screen.
import extra/term_ui as ui
import /src/app { App, Question }
import /src/forms { Form }
import ./widgets { bad, muted }

pub fn show(edit app: App) {
  match app.dialog else return {
    :form(form) => form_dialog(edit app, form)
    :confirm(question) => question_dialog(edit app, question)
  }
}

fn question_dialog(edit app: App, question: Question) {
  ui.dialog("question", "Are you sure?", width: :fixed(66), gap: 1, () => {
    ui.text(app.wording(question))
    if ui.is_pressed(:char('y'), help: "yes") { app.confirm(question) }
    if ui.is_pressed(:char('n'), help: "no") or ui.is_pressed(:escape) { app.cancel() }
    ui.key_help()
  })
}

fn form_dialog(edit app: App, take form: Form) {
  ui.dialog("form", title(form), width: :fixed(72), gap: 1, () => {
    var is_entered = false
    ui.column(() => is_entered = fields(edit form))
    app.dialog = :form(form)
    if app.notice.is_problem { ui.text(app.notice.text, style: bad) }
    ui.label("Enter accept  Esc cancel", style: muted)
    if is_entered { app.submit(form) }
    if ui.is_pressed(:escape) { app.cancel() }
  })
}

fn title(form: Form) -> Text {
  match form {
    :country(at, _) => if at is none { "New country" } else { "Rename the country" }
  }
}

// Returns true when Enter is pressed.
fn fields(edit form: Form) -> Bool {
  match edit form {
    :country(_, name) => field("Name", edit name)
  }
}

fn field(label: Str, edit typed: Text, placeholder: Str = "") -> Bool {
  var is_entered = false
  ui.row(() => {
    ui.label(label, width: :fixed(17))
    is_entered = ui.text_input(label, edit typed, placeholder: placeholder)
  })

  is_entered
}
