// Starting and quitting, and the files that stop a start.
import io
import server/scenarios { CommandResult, run_command, start_command }
import ../main {
  anns_day, carry_on, day_file, edit_file, launch, on_day, press, quit, rice_day, sample, screen,
  slip_of,
}

with scenarios

test "q quits, and Ctrl-C isn't a success" {
  on_day(sample, () => {
    (key, exit_code) = each(("q", 0), ("\x03", 130))
    program = launch("Tom Becker")
    program.type_text(key)
    expect program.wait_for_exit(5s) == exit_code
  })
}

test "it says why it can't start" {
  on_day(sample, () => {
    expect run_command("day").stderr.contains("can't use the terminal")

    scenarios.write_file("day/shelf.csv", "sku\n")
    expect run_command("day") == CommandResult {
      exit_code: 1,
      stderr: "out-of-stock: shelf.csv, line 1: there's no column called name\n",
    }

    scenarios.remove_file("day/shelf.csv")
    expect run_command("day") == CommandResult {
      exit_code: 1,
      stderr: "out-of-stock: day/shelf.csv: no such file or folder\n",
    }
  })
}

test "a damaged choices.json is left alone" {
  on_day(sample, () => {
    scenarios.write_file("day/choices.json", "\{")
    result = run_command("day")
    expect result.exit_code == 1 and result.stderr.contains("choices.json is damaged")
    expect day_file("choices.json") == "\{"
  })
}

test "marks for the direction of text are left out of a name, but a tab is refused" {
  on_day(anns_day, () => {
    edit_file("orders.csv", "Ann", "\u{200f}Ann\u{200e}")
    quit(carry_on("1 of 1 waiting"))
    expect day_file("slips.txt").starts_with("ORDER 1, Ann, leaves at 17:00\n")

    edit_file("orders.csv", "Ann", "A\tnn")
    expect run_command("day") == CommandResult {
      exit_code: 1,
      stderr: "out-of-stock: orders.csv, line 2: customer has a line break or another control character\n",
    }
  })
}

test "a second picker is kept out until the first has quit" {
  on_day(sample, () => {
    first = launch("15 of 15 waiting")
    expect run_command("day") == CommandResult {
      exit_code: 1,
      stderr: "out-of-stock: another picker has this folder open\n",
    }

    press(first, "\r", "14 of 15 waiting")
    quit(first)
    quit(launch("14 of 15 waiting"))
  })
}

test "a save that fails at the start stops it" {
  on_day(anns_day, () => {
    scenarios.main_host().run_function(() => io.make_folders("day/messages.txt"))
    program = start_command("day", has_terminal: true)
    expect program.wait_for_exit(5s) == 1
    expect program.terminal_output().trim_end().ends_with("messages.txt: it's a folder")
  })
}

test "an order with no items isn't listed, and has no slip" {
  on_day(rice_day(["Plain,1 kg,2.00,1,"], ["1,Ann,17:00,,1"]), () => {
    edit_file("orders.csv", "17:00,\n", "17:00,\n2,Bo,18:00,\n")
    program = carry_on("1 of 1 waiting")
    press(program, "o", "17:00 1 Ann waiting", :words)
    expect not screen(program).contains("Bo")
    expect day_file("slips.txt") == "{slip_of(1)}\n\n"
  })
}
