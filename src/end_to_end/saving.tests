// What is saved, and what is kept when the program or the disk fails.
import server/scenarios { becomes_true }
import ../fixtures { down }
import ../main {
  carry_on, day_file, first_message, launch, on_day, press, quit, run_under_faults, sample, screen,
  slip_of, three_orders, words,
}

with scenarios

test "a choice that has been shown survives a kill, and can still be undone" {
  on_day(sample, () => {
    first = launch("15 of 15 waiting")
    opening_slips = day_file("slips.txt")
    press(first, "\rr", "13 of 15 waiting")
    expect day_file("messages.txt").contains(first_message)
    expect day_file("slips.txt").contains("Refunded, don't pick: 2 × 1 l Meadow Oat Drink")
    first.signal(each(:kill, :term))
    _ = first.wait_for_exit(10s)

    second = launch("13 of 15 waiting")
    press(second, "u", "Undid Tom Becker's Meadow Oat Drink.")
    press(second, "u", "15 of 15 waiting")
    quit(second)
    expect day_file("slips.txt") == opening_slips and day_file("messages.txt").is_empty()
  })
}

test "a save that fails is shown, and tried again" {
  on_day(sample, () => {
    program = launch("15 of 15 waiting")
    scenarios.set_disk_fault(:full)
    press(program, "\rr", "NOT SAVED")
    scenarios.set_disk_fault(:ok)
    expect becomes_true(5s, () => not screen(program).contains("NOT SAVED"))
    expect day_file("messages.txt").contains(first_message)

    scenarios.set_disk_fault(:full)
    press(program, "u", "NOT SAVED")
    program.type_text("q")
    expect program.wait_for_exit(5s) == 1
  })
}

test "whatever fails, a choice that a slip or a clean exit told of is kept" {
  on_day(sample, () => {
    var exit_code: Int? = none
    simulate(() => {
      exit_code = run_under_faults("15 of 15 waiting", "\rq").exit_code
    })

    was_told = exit_code == 0 or day_file("slips.txt").contains("R120")
    program = launch(" of 15 waiting")
    is_kept = screen(program).contains("14 of 15 waiting")
    expect is_kept or not was_told
    expect day_file("slips.txt").contains("R120") == is_kept
    quit(program)
  })
}

test "a panic in the middle of a save doesn't take the choice back" {
  on_day(sample, () => {
    simulate(replay: "task_panic(Disk.publish, 4)", () => {
      program = launch("15 of 15 waiting")
      press(program, "\r", "NOT SAVED")
      quit(program)
    })

    quit(launch("14 of 15 waiting"))
  })
}

test "whatever fails, an order whose slip says GONE, or a recount that was applied, is kept" {
  on_day(three_orders, () => {
    var exit_code: Int? = none
    simulate(() => {
      exit_code = run_under_faults("2 of 2 waiting", "o{down}gsc2\rq").exit_code
    })

    slips = day_file("slips.txt")
    program = carry_on("Missing items")
    press(program, "s", "Shelf")
    has_gone = words(program).contains("Pilau 1 kg 2.50 3 0 3 2")
    is_recounted = words(program).contains("Basmati 1 kg 3.00 2 2 0 0")
    expect has_gone or not (exit_code == 0 or slips.contains("GONE"))
    expect is_recounted or not (exit_code == 0 or slips.contains("B  1 × 1 kg Basmati"))
    expect slip_of(3).contains("GONE") == has_gone
    quit(program)
  })
}
