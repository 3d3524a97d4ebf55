// A Session runs the view with no terminal.
import ./plan { Plan }

// Returns the text on the screen after these keys are typed.
fn screen_after(keys: Str) -> Text {
  var app = App(Plan()), session = ui.Session.new((80, 24))
  session.send_keys(keys)
  frame = session.render((edit provider) => with ui.View = edit provider { show(edit app) })
  frame.text()
}

test "a country is added, but not twice" {
  expect screen_after("aFrance\r").contains("France")
  expect screen_after("aFrance\rafrance\r").contains("That name is already in use.")
}
