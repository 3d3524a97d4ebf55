// roaming FILE
//
// Plans which foreign networks carry a year's roaming traffic. FILE is saved after every change.
import cli
import file_changes
import io
import screen_io { ScreenIo }
import system
import terminal
import extra/term_ui as ui
import ./app { App }
import ./saved
import ./storage { OwnContents }
import ./view

// Ranks roaming partners, and keeps the lists and their expected bills in FILE.
data Options { file: cli.File }

Options is cli.Cli { file as "FILE" }

// The only write is the one in `storage.save`, which replaces a whole file at once.
claim never uses files except [files.read, file_changes.Snapshot.replace_if_unchanged]
claim never uses file_changes.Snapshot.replace_if_unchanged except [storage.save]

// How long the program has to finish after a signal such as SIGTERM.
const time_to_stop = 5s

const save_delay = 100ms
const retry_delay = 2s

type State { app: App, own: OwnContents, saved_revision: Int = 0 }

fn State.is_saved(self) -> Bool { @saved_revision == @app.revision }

fn State.save(edit self, path: Path) {
  claim if succeeds { storage.save(plan: @app.plan.value) returned _ }

  // A change only counts as saved once it has been written.
  claim @saved_revision == old @saved_revision or storage.save(plan: @app.plan.value) returned _

  storage.save(path, @app.plan.value, edit @own)
  @saved_revision = @app.revision
  @app.save_problem = none
}

// Shows a failure on the screen.
fn State.try_to_save(edit self, path: Path) {
  @save(path) catch e { @app.save_problem = "{e}" }
}

fn autosave(path: Path, edit state: State) {
  if state.is_saved() { return }
  is_due = if state.app.save_problem is none {
    ui.every("save", save_delay)
  } else {
    ui.every("retry", retry_delay)
  }

  if is_due { state.try_to_save(path) }
}

// Only a save can tell whether the plan can be saved, so this doesn't go by the last one.
fn quit_or_ask(path: Path, edit state: State) {
  if not state.is_saved() { state.try_to_save(path) }
  if state.is_saved() { ui.quit() } else { state.app.open(:confirm(:quit_unsaved)) }
}

// Takes over the terminal, runs the view until it ends, and then puts the terminal back.
fn run_on_screen(path: Path, edit state: State) -> ui.Ending {
  // No key uses Alt, so Esc and a quick second key are two keys.
  options = ui.Options { uses_alt: false }
  (ending, received) = terminal.full_screen(time_to_stop, screen => with ScreenIo = screen.io() {
    ui.run(edit state, options, (edit draft, edit provider) => with ui.View = edit provider {
      autosave(path, edit draft)
      view.show(edit draft.app)
      if ui.is_pressed(:char('q')) { quit_or_ask(path, edit draft) }
    })
  })

  // If a signal stopped the program, it exits by that signal once main has returned.
  if received is some(signal) { Signals.exit_with_signal(signal) }
  ending
}

table code_for(ending: ui.Ending) -> u8 {
  :quit        => 0
  :interrupted => 130  // as a shell reports Ctrl-C
}

fn main() -> u8 {
  options = cli.read<Options>("roaming") catch e { return cli.report(e) }
  path = options.file.path()
  (plan, own) = storage.load(path) catch e {
    return match e {
      io.Error(problem) => io.report(1, "roaming: can't read the plan: {problem}")
      saved.Invalid(problem) =>
        io.report(1, "roaming: that isn't a valid plan: {system.unquoted_line(problem.reason)}")
    }
  }

  var state = State { app: App(plan), own }
  exit_code = code_for(run_on_screen(path, edit state)) catch e {
    io.report(1, "roaming: can't use the terminal: {e}")
  }

  // The manager's work is kept however the screen ended.
  if not state.is_saved() {
    state.save(path) catch e {
      Console.print(saved.encode(state.app.plan.value).trim_end())
      return io.report(1, "roaming: can't save the plan, so it's printed above: {e}")
    }
  }

  exit_code
}
