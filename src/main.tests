// These tests run the real main on a simulated machine, with a terminal and a disk.
import extra/tui
import server/scenarios { CommandResult, HostProcess, becomes_true, run_command, start_command }
import ./fixtures { items_csv, orders_csv, shelf_csv }

const sample: [(Str, [u8])] = [
  ("day/shelf.csv", shelf_csv),
  ("day/orders.csv", orders_csv),
  ("day/items.csv", items_csv),
]

fn screen(program: HostProcess) -> Text {
  var pane = tui.Pane.new(80, 24, 0)
  _ = pane.push(program.terminal_output().bytes)
  pane.frame(0).text()
}

// Types the keys, and waits for the screen to show the text.
fn press(program: HostProcess, keys: Str, expected: Str) {
  program.type_text(keys)
  expect becomes_true(5s, () => screen(program).contains(expected))
}

fn launch(expected: Str) -> HostProcess {
  program = start_command("day", has_terminal: true)
  press(program, "", expected)
  program
}

test "q quits, and Ctrl-C isn't a success" with scenarios {
  scenarios.run(main, autostart: false, files: sample, () => {
    (key, exit_code) = each(("q", 0), ("\x03", 130))
    program = launch("Tom Becker")
    program.type_text(key)
    expect program.wait_for_exit(5s) == exit_code
  })
}

test "it says why it can't start" with scenarios {
  scenarios.run(main, autostart: false, files: sample, () => {
    expect run_command("day").stderr.contains("can't use the terminal")

    scenarios.write_file("day/shelf.csv", "sku\n")
    expect run_command("day") == CommandResult {
      exit_code: 1,
      stderr: "out-of-stock: shelf.csv, line 1: there's no column called name\n",
    }

    scenarios.remove_file("day/shelf.csv")
    expect run_command("day") == CommandResult {
      exit_code: 1,
      stderr: "out-of-stock: day/shelf.csv: no such file or folder\n",
    }
  })
}

fn day_file(name: Str) -> Text { scenarios.read_file("day/{name}") else "" }

fn quit(program: HostProcess) {
  program.type_text("q")
  expect program.wait_for_exit(5s) == 0
}

const first_message = "we're sending 1 × 1 kg Everyday Long Grain (1.90)"

test "a choice that has been shown survives a kill, and can still be undone" with scenarios {
  scenarios.run(main, autostart: false, files: sample, () => {
    first = launch("15 of 15 waiting")
    opening_slips = day_file("slips.txt")
    press(first, "\rr", "13 of 15 waiting")
    expect day_file("messages.txt").contains(first_message)
    expect day_file("slips.txt").contains("Refunded, don't pick: 2 × 1 l Meadow Oat Drink")
    first.signal(each(:kill, :term))
    _ = first.wait_for_exit(10s)

    second = launch("13 of 15 waiting")
    press(second, "u", "Undid Tom Becker's Meadow Oat Drink.")
    press(second, "u", "15 of 15 waiting")
    quit(second)
    expect day_file("slips.txt") == opening_slips and day_file("messages.txt").is_empty()
  })
}

test "a second picker is kept out until the first has quit" with scenarios {
  scenarios.run(main, autostart: false, files: sample, () => {
    first = launch("15 of 15 waiting")
    expect run_command("day") == CommandResult {
      exit_code: 1,
      stderr: "out-of-stock: another picker has this folder open\n",
    }

    press(first, "\r", "14 of 15 waiting")
    quit(first)
    quit(launch("14 of 15 waiting"))
  })
}

test "a save that fails is shown, and tried again" with scenarios {
  scenarios.run(main, autostart: false, files: sample, () => {
    program = launch("15 of 15 waiting")
    scenarios.set_disk_fault(:full)
    press(program, "\rr", "NOT SAVED")
    scenarios.set_disk_fault(:ok)
    expect becomes_true(5s, () => not screen(program).contains("NOT SAVED"))
    expect day_file("messages.txt").contains(first_message)

    scenarios.set_disk_fault(:full)
    press(program, "u", "NOT SAVED")
    program.type_text("q")
    expect program.wait_for_exit(5s) == 1
  })
}

test "the picker is told of a choice that an edit has spoiled" with scenarios {
  scenarios.run(main, autostart: false, files: sample, () => {
    first = launch("15 of 15 waiting")
    press(first, "\rr", "13 of 15 waiting")
    quit(first)

    scenarios.write_file("day/shelf.csv", shelf_csv.replace("1.90,3,", "1.90,0,"))
    quit(launch("Order 1041, R100: those packs aren't free"))
    expect day_file("messages.txt").is_empty()

    scenarios.write_file("day/shelf.csv", shelf_csv)
    quit(launch("13 of 15 waiting"))
    expect day_file("messages.txt").contains(first_message)
  })
}

test "the last packs stay on the slip that they're on, whatever else is edited" with scenarios {
  scenarios.run(main, autostart: false, files: sample, () => {
    quit(launch("15 of 15 waiting"))
    slips = day_file("slips.txt")

    // With the almond drink nut-free, Tom has no more alternatives than Noah, and leaves first.
    scenarios.write_file("day/shelf.csv", shelf_csv.replace("1.80,6,", "1.80,9,nut-free; "))
    quit(launch("15 of 15 waiting"))
    expect day_file("slips.txt") == slips

    scenarios.remove_file("day/choices.json")
    quit(launch("15 of 15 waiting"))
    expect day_file("slips.txt") != slips
  })
}

test "packs that arrive stay where they're put, even if they made a choice needless"
    with scenarios {
  scenarios.run(main, autostart: false, files: sample, () => {
    first = launch("15 of 15 waiting")
    press(first, "\x1b[Br", "14 of 15 waiting")
    quit(first)

    // Tom gets the oat drinks that he was refunded, and three packs of rice are shared out.
    delivered = shelf_csv.replace("1.60,2,", "1.60,4,").replace("3.20,0,", "3.20,3,")
    scenarios.write_file("day/shelf.csv", delivered)
    quit(launch("Order 1041, M200: what's missing has changed"))
    slips = day_file("slips.txt")

    kosher = [1, 2, 3, 4].map(n => "K{n},Kosher,rice,1 kg,3,1,kosher,4A\n").join("")
    scenarios.write_file("day/shelf.csv", delivered + kosher)
    quit(launch("Order 1041, M200: what's missing has changed"))
    expect day_file("slips.txt") == slips
  })
}

test "a damaged choices.json is left alone" with scenarios {
  scenarios.run(main, autostart: false, files: sample, () => {
    scenarios.write_file("day/choices.json", "\{")
    result = run_command("day")
    expect result.exit_code == 1 and result.stderr.contains("choices.json is damaged")
    expect day_file("choices.json") == "\{"
  })
}

test "whatever fails, a choice that a slip or a clean exit told of is kept" with scenarios {
  scenarios.run(main, autostart: false, files: sample, () => {
    var exit_code: Int? = none
    simulate(() => {
      program = start_command("day", has_terminal: true)

      // A slow disk can hold up the start for many seconds.
      expect becomes_true(
        10m,
        () => program.exit_code() is not none or screen(program).contains("15 of 15 waiting"),
      )
      if program.exit_code() is none { program.type_text("\rq") }
      exit_code = program.wait_for_exit(10m)
      expect exit_code is not none
    })

    was_told = exit_code == 0 or day_file("slips.txt").contains("R120")
    program = launch(" of 15 waiting")
    is_kept = screen(program).contains("14 of 15 waiting")
    expect is_kept or not was_told
    expect day_file("slips.txt").contains("R120") == is_kept
    quit(program)
  })
}

test "a panic in the middle of a save doesn't take the choice back" with scenarios {
  scenarios.run(main, autostart: false, files: sample, () => {
    simulate(replay: "task_panic(Disk.publish, 4)", () => {
      program = launch("15 of 15 waiting")
      press(program, "\r", "NOT SAVED")
      quit(program)
    })

    quit(launch("14 of 15 waiting"))
  })
}
