// out-of-stock FOLDER
//
// Shows the missing items of the orders in FOLDER until the picker quits, and saves each choice
// there as it's made.
import cli
import io
import screen_io { ScreenIo }
import system
import tasks
import terminal
import extra/term_ui as ui
import ./app { App }
import ./folder
import ./view

// Finds substitutes for the missing items in today's grocery orders.
data Options {
  folder: cli.File,  // has shelf.csv, orders.csv and items.csv
}

Options is cli.Cli { folder as "FOLDER" }

// How long the program has to finish after a signal such as SIGTERM.
const time_to_stop = 5s

const retry_interval = 1s

// Only `folder.save` writes to the folder.
claim never uses files except [
  io.read,
  io.read_text,
  io.stat,
  io.Folder.open_to_edit,
  io.Folder.lock,
  io.Folder.stat,
  folder.save,
]

type Failure { message: Text }

// `tried_revision` is the app's revision at the last attempt to save.
type State { app: App, tried_revision: Int = 0 }

fn save_changes(locked: folder.Locked, edit state: State) {
  if not state.app.losses.is_empty() { return }
  if state.tried_revision == state.app.revision and state.app.save_error is none { return }
  state.tried_revision = state.app.revision
  state.app.save_error = none

  // A panic that reached the view would take the choice back on the screen, but not in the files.
  tasks.isolated(() => folder.save(locked, state.app)) catch e {
    state.app.save_error = match e {
      folder.FolderError(error) => error.message
      tasks.StopReport(stop) => "{stop}"
    }
  }
}

// The riders won't wait for a full disk, so the picker can go on while a save is tried again.
fn autosave(locked: folder.Locked, edit state: State) {
  is_retry_due = state.app.save_error is not none and ui.every("retry", retry_interval)
  if is_retry_due or state.tried_revision != state.app.revision { save_changes(locked, edit state) }
}

fn run(path: Path) -> ui.Ending {
  locked = folder.lock(path) catch e { fail Failure { message: e.message } }
  day = folder.open(locked) catch e { fail Failure { message: e.message } }
  var state = State { app: App.new(day) }

  // The slips and messages are written afresh, as a crash or an edit may have left them out of
  // date.
  if state.app.losses.is_empty() {
    folder.save(locked, state.app) catch e { fail Failure { message: e.message } }
  }

  // An Enter that was pressed before the notice appeared isn't an answer to it.
  options = ui.Options { drops_stray_enter: not state.app.losses.is_empty() }
  (ending, received) = terminal.full_screen(time_to_stop, screen => with ScreenIo = screen.io() {
    ui.run(edit state, options, (edit draft, edit provider) => with ui.View = edit provider {
      view.show(edit draft.app)
      autosave(locked, edit draft)
    })
  }) catch e {
    fail Failure { message: "can't use the terminal: {e}" }
  }

  // If a signal stopped the program, it exits by that signal once main has returned.
  if received is some(signal) { Signals.exit_with_signal(signal) }

  save_changes(locked, edit state)
  if state.app.save_error is some(error) {
    fail Failure { message: "the latest choices, slips or messages weren't saved: {error}" }
  }

  if not state.app.losses.is_empty() {
    warning = "the slips and messages are from before the edit, and mustn't be picked from"
    if ending is :quit { fail Failure { message: warning } }
    io.print_error("out-of-stock: {warning}")
  }

  ending
}

fn main() -> u8 {
  options = cli.read<Options>("out-of-stock") catch e { return cli.report(e) }
  ending = run(options.folder.path()) catch failure {
    return io.report(1, "out-of-stock: {system.unquoted_line(failure.message)}")
  }

  match ending {
    :quit => 0
    :interrupted => 130  // as a shell reports Ctrl-C
  }
}
