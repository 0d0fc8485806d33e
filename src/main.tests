// These tests run the real main on a simulated machine, with a terminal and a disk.
import extra/tui
import server/scenarios { CommandResult, HostProcess, becomes_true, run_command, start_command }
import ./fixtures { items_csv, orders_csv, shelf_csv }

const sample: [(Str, [u8])] = [
  ("day/shelf.csv", shelf_csv),
  ("day/orders.csv", orders_csv),
  ("day/items.csv", items_csv),
]

fn screen(program: HostProcess) -> Text {
  var pane = tui.Pane.new(80, 24, 0)
  _ = pane.push(program.terminal_output().bytes)
  pane.frame(0).text()
}

// Types the keys, and waits for the screen to show the text.
fn press(program: HostProcess, keys: Str, expected: Str) {
  program.type_text(keys)
  expect becomes_true(5s, () => screen(program).contains(expected))
}

fn launch(expected: Str) -> HostProcess {
  program = start_command("day", has_terminal: true)
  press(program, "", expected)
  program
}

test "q quits, and Ctrl-C isn't a success" with scenarios {
  scenarios.run(main, autostart: false, files: sample, () => {
    (key, exit_code) = each(("q", 0), ("\x03", 130))
    program = launch("Tom Becker")
    program.type_text(key)
    expect program.wait_for_exit(5s) == exit_code
  })
}

test "it says why it can't start" with scenarios {
  scenarios.run(main, autostart: false, files: sample, () => {
    expect run_command("day").stderr.contains("can't use the terminal")

    scenarios.write_file("day/shelf.csv", "sku\n")
    expect run_command("day") == CommandResult {
      exit_code: 1,
      stderr: "out-of-stock: shelf.csv, line 1: there's no column called name\n",
    }

    scenarios.remove_file("day/shelf.csv")
    expect run_command("day") == CommandResult {
      exit_code: 1,
      stderr: "out-of-stock: day/shelf.csv: no such file or folder\n",
    }
  })
}
