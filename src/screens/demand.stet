// The demand form's field, which takes tabs, line breaks and pastes as text.
import extra/term_ui as ui
import /src/demand { DemandDraft }
import ./widgets { label_width, muted }

// Returns true when Enter is pressed.
pub fn field(edit draft: DemandDraft) -> Bool {
  ui.intercept_keys(event => match event {
    // A terminal that doesn't mark its pastes sends a row's tabs as keys.
    :key(:tab, :plain) => draft.insert("\t")
    :key(:char('j'), :ctrl) | :key(:enter, :alt | :shift) => draft.insert("\n")
    :paste(text) => draft.insert(text)
    // These would search a history, and there isn't one.
    :key(:char('r' | 's'), :ctrl) => true
    else => false
  })

  var is_entered = false
  ui.row(() => {
    ui.label("GB", width: :fixed(label_width))
    is_entered = ui.command_input("GB", edit draft.editor, max_rows: 3)
  })

  ui.label("")
  for (example, meaning) in [
    ("500", "sets this month"),
    ("500 650 900", "sets this month and the next two"),
    ("500 650*", "repeats the last figure until December"),
  ] {
    ui.label(example.pad_end(label_width) + meaning, style: muted)
  }

  is_entered
}
