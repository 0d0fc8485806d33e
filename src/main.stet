// out-of-stock FOLDER
//
// Shows the missing items of the orders in FOLDER, until the picker quits.
import cli
import io
import screen_io { ScreenIo }
import system
import terminal
import extra/term_ui as ui
import ./app { App }
import ./opening
import ./sheets
import ./view

// Finds substitutes for the missing items in today's grocery orders.
data Options {
  folder: cli.File,  // has shelf.csv, orders.csv and items.csv
}

Options is cli.Cli { folder as "FOLDER" }

// How long the program has to finish after a signal such as SIGTERM.
const time_to_stop = 5s

type Failure { message: Text }

fn run(folder: Path) -> ui.Ending {
  store = sheets.read_shop(
    io.read_text("{folder}/shelf.csv"),
    io.read_text("{folder}/orders.csv"),
    io.read_text("{folder}/items.csv"),
  ) catch e {
    fail Failure {
      message: match e {
        io.Error(error) => error.unquoted()
        sheets.Mistake(mistake) => mistake.describe()
      },
    }
  }

  var state = App.new(opening.open_ledger(store))
  (ending, received) = terminal.full_screen(time_to_stop, screen => with ScreenIo = screen.io() {
    ui.run(edit state, (edit draft, edit provider) => with ui.View = edit provider {
      view.show(edit draft)
    })
  }) catch e {
    fail Failure { message: "can't use the terminal: {e}" }
  }

  // If a signal stopped the program, it exits by that signal once main has returned.
  if received is some(signal) { Signals.exit_with_signal(signal) }
  ending
}

fn main() -> u8 {
  options = cli.read<Options>("out-of-stock") catch e { return cli.report(e) }
  ending = run(options.folder.path()) catch failure {
    return io.report(1, "out-of-stock: {system.unquoted_line(failure.message)}")
  }

  match ending {
    :quit => 0
    :interrupted => 130  // as a shell reports Ctrl-C
  }
}
