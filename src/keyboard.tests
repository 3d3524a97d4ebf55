// Types into the view, with no terminal.
import extra/term_ui as ui
import ./app { App }
import ./month { Month }
import ./plan { Plan }
import ./view

pub const up = "\x1b[A"
pub const down = "\x1b[B"
pub const right = "\x1b[C"
pub const left = "\x1b[D"
pub const home = "\x1b[H"
pub const escape = "\x1b"

// Ctrl-U empties a field.
pub const clear = "\x15"

// What a terminal sends for a paste.
pub fn pasted(text: Str) -> Text { "\x1b[200~{text}\x1b[201~" }

pub type Desk { pub app: App, pub session: ui.Session, pub screen: Text = "" }

pub fn Desk.new(plan: Plan) -> Desk {
  var desk = Desk { app: App(plan), session: ui.Session.new((80, 24)) }
  desk.draw()
  desk
}

pub fn Desk.draw(edit self) {
  edit app = @app
  frame = @session.render((edit provider) => with ui.View = edit provider { view.show(edit app) })
  @screen = frame.text()
}

pub fn Desk.press(edit self, keys: Str) {
  @session.send_keys(keys, uses_alt: false)
  @draw()
}

// The keys that choose an open month in the dialog of `b`, whichever is selected there.
pub fn Desk.month_keys(self, month: Month) -> Text {
  up.repeat(11) + down.repeat(month - @app.plan.closed) + "\r"
}

// Whether a line has this text, with each run of spaces taken as one.
pub fn Desk.shows(self, text: Str) -> Bool {
  @screen.lines().any(line => line.words().list().join(" ").contains(text))
}
