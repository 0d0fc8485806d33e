// Edits that take something away, and the notice that a start shows for them.
import server/scenarios { HostProcess, run_command, start_command }
import ../edits { Edit, Files, Row }
import ../fixtures { Few, shelf_csv }
import ../main {
  Outcome, accept, add_order, anns_day, carry_on, day_file, edit_file, first_message,
  give_ann_the_plain, launch, notice_title, on_day, press, quit, quit_at_notice, run_under_faults,
  sample, saved_files, screen, set_plain, slip_of, warning, write_day,
}
import ../slips { taken_off }

with scenarios

// Ann has the Plain as her substitute, and Bo is waiting for one. Then its price is mistyped.
// Returns the files as they were saved before that.
fn mistype_the_price() -> List<Text> {
  _ = give_ann_the_plain()
  add_order("2,Bo,19:00,", "2,P,1,2.00")
  quit(carry_on("1 of 2 waiting"))
  expect slip_of(2).contains("NOT READY")
  edit_file("shelf.csv", "2.00,1,", "20.00,1,")
  saved_files()
}

// Returns the program, and the text of its notice if it shows one.
fn start_on_large_screen() -> (HostProcess, Text?) {
  program = launch("Out of Stock Again")
  if not screen(program).contains(notice_title) { return (program, none) }
  program.resize(200, 60)
  _ = program.wait_for_exit(1s)
  (program, screen(program, 200, 60))
}

// Starts, makes up to this many choices, and quits. The last of them is a refund.
fn choose_some(count: Few) {
  program = carry_on("Missing items")
  if count > 0 { program.type_text("\ry".repeat(count - 1) + "r") }
  quit(program)
}

fn saved_choice_count() -> Int { day_file("choices.json").count("charge_cents") }

type WayOut = by_quitting | by_ctrl_c | by_kill | by_hangup

fn leave(program: HostProcess, way: WayOut) {
  match way {
    :by_quitting => quit_at_notice(program)
    :by_ctrl_c => program.type_text("\x03")
    :by_kill => program.signal(:kill)
    :by_hangup => program.signal(:hup)
  }

  expect program.wait_for_exit(10s) is some(code) and code != 0
}

data Cycle { choices: Few, changes: [Edit; 2], way_out: WayOut }

test "the picker is told of a choice that an edit has spoiled" {
  on_day(sample, () => {
    first = launch("15 of 15 waiting")
    press(first, "\rr", "13 of 15 waiting")
    quit(first)

    scenarios.write_file("day/shelf.csv", shelf_csv.replace("1.90,3,", "1.90,0,"))
    second = launch("Order 1041, Tom Becker: take out 1 × 1 kg Everyday Long Grain")
    expect screen(second).contains("is dropped, as those packs aren't")
    quit_at_notice(second)
    expect day_file("messages.txt").contains(first_message)

    scenarios.write_file("day/shelf.csv", shelf_csv)
    quit(launch("13 of 15 waiting"))
    expect day_file("messages.txt").contains(first_message)
  })
}

test "a lower count still drops a choice" {
  on_day(anns_day, () => {
    _ = give_ann_the_plain()
    set_plain(0)
    program = launch("Basmati is dropped, as those packs aren't free")
    press(program, "\r", "▶ r  Refund 3.00")
    expect not screen(program).contains("pays")
    quit(program)
  })
}

test "a delivery of what was ordered still drops a choice" {
  on_day(anns_day, () => {
    _ = give_ann_the_plain()
    edit_file("shelf.csv", "3.00,0,", "3.00,1,")
    accept(launch("Basmati is dropped, as what's missing has changed"))
    expect slip_of(1).contains("B  1 × 1 kg Basmati") and slip_of(1).contains("Bill: 3.00")
    expect not slip_of(1).contains("Plain")
  })
}

test "a corrected size drops a substitute, but the same size written another way doesn't" {
  on_day(anns_day, () => {
    edit_file("shelf.csv", "2.00,1,", "1.50,1,")
    first = launch("1 of 1 waiting")
    press(first, "\r", "All done")
    quit(first)
    before = saved_files()

    edit_file("shelf.csv", "Plain,rice,1 kg", "Plain,rice,1000 g")
    quit(carry_on("All done"))
    expect saved_files() == before

    edit_file("shelf.csv", "1000 g", "500 g")
    program = launch("Order 1, Ann: take out 1 × 500 g Plain")
    expect screen(program).contains("the size of Plain has changed") and saved_files() == before
    press(program, "\r", "1 of 1 waiting")
    expect screen(program).contains("▶ 1  1 × 500 g Plain")
      and screen(program).contains("pays 1.50")
    quit(program)
  })
}

test "a mistyped price gives no pack away, if she quits to mend it" {
  on_day(anns_day, () => {
    before = mistype_the_price()
    program = launch("price has changed")
    expect saved_files() == before
    expect screen(program).contains("Order 1, Ann: take out 1 × 1 kg Plain")
    quit_at_notice(program)
    expect saved_files() == before

    edit_file("shelf.csv", "20.00,1,", "2.00,1,")
    quit(carry_on("1 of 2 waiting"))
    expect saved_files() == before
    expect slip_of(1).contains("1 × 1 kg Plain") and slip_of(1).contains("Bill: 2.00")
  })
}

test "Enter applies the edit at once, and its dropped choice is gone for good" {
  on_day(anns_day, () => {
    _ = mistype_the_price()
    program = launch("price has changed")
    press(program, "\r", "▶ r  Refund 3.00, as nothing suitable is on the shelf")
    after = saved_files()
    expect slip_of(2).contains("P  1 × 1 kg Plain") and slip_of(2).contains("Bill: 2.00")
    expect slip_of(1).contains("NOT READY") and day_file("messages.txt").is_empty()
    quit(program)

    if each(false, true) { edit_file("shelf.csv", "20.00,1,", "2.00,1,") }
    quit(carry_on("1 of 1 waiting"))
    expect saved_files() == after
  })
}

test "a count that's typed as 0 gives no pack away" {
  on_day(anns_day, () => {
    edit_file("items.csv", "1,B,1,3.00", "1,P,1,2.00")
    quit(carry_on("All done"))
    add_order("2,Bo,16:00,vegan", "2,P,1,2.00")
    quit(carry_on("1 of 1 waiting"))

    set_plain(0)
    quit_at_notice(launch("Order 1, Ann: take out 1 × 1 kg Plain"))
    edit_file("shelf.csv", "2.00,0,", "2.00,1,")
    quit(carry_on("1 of 1 waiting"))
    expect slip_of(1).contains("P  1 × 1 kg Plain") and slip_of(2).contains("NOT READY")
  })
}

test "a lost row gives no pack away, even if the program is killed at the notice" {
  on_day(anns_day, () => {
    edit_file("shelf.csv", "3.00,0,", "3.00,1,")
    edit_file("orders.csv", "vegan", "")
    add_order("2,Bo,19:00,kosher", "2,B,1,3.00")
    _ = give_ann_the_plain()
    (before, items) = (saved_files(), day_file("items.csv"))

    edit_file("items.csv", "2,B,1,3.00\n", "")
    program = launch("Order 2, Bo: take out 1 × 1 kg Basmati")
    expect screen(program).contains("Order 1, Ann: take out 1 × 1 kg Plain")
    program.signal(each(:kill, :term))
    _ = program.wait_for_exit(10s)

    scenarios.write_file("day/items.csv", items)
    quit(carry_on("All done"))
    expect saved_files() == before and slip_of(2).contains("B  1 × 1 kg Basmati")
    expect slip_of(1).contains("1 × 1 kg Plain") and slip_of(1).contains("Bill: 2.00")
  })
}

test "Ctrl-C at the notice warns of the slips too" {
  on_day(anns_day, () => {
    _ = mistype_the_price()
    program = launch(notice_title)
    program.type_text("\x03")
    expect program.wait_for_exit(5s) == 130 and program.terminal_output().contains(warning)
  })
}

test "neither an Enter that's typed ahead nor a start with no terminal applies an edit" {
  on_day(anns_day, () => {
    before = mistype_the_price()
    expect run_command("day").exit_code == 1

    program = start_command("day", has_terminal: true)
    program.type_text("\r")
    expect program.wait_for_exit(5s) is none and screen(program).contains(notice_title)
    quit_at_notice(program)
    expect saved_files() == before
  })
}

test "whatever fails, an edit is applied whole after Enter, or else is shown again" {
  on_day(anns_day, () => {
    before = mistype_the_price()
    var outcome = Outcome {}
    simulate(() => { outcome = run_under_faults(notice_title, "\rq") })

    program = launch("Out of Stock Again")
    if screen(program).contains(notice_title) {
      expect outcome.exit_code != 0 and saved_files() == before
    } else {
      expect outcome.was_typed
        and slip_of(2).contains("Bill: 2.00")
        and slip_of(1).contains("NOT READY")
      expect day_file("messages.txt").is_empty()
    }
  })
}

test "whatever is edited, a start takes away just what it showed, and only after Enter" (
  on_shelf: [Few; 3],
  items: [Row; 3],
  cycles: [Cycle; 2],
) {
  var files = Files.new(on_shelf, items)
  on_day(files.csv(), () => {
    for cycle in cycles {
      choose_some(cycle.choices)
      (unedited, before) = (files, saved_files())
      (slips, choices) = (day_file("slips.txt"), saved_choice_count())
      for change in cycle.changes { files.apply(change) }

      write_day(files.csv())
      (program, notice) = start_on_large_screen()
      if notice is none {
        quit(program)
      } else {
        leave(program, cycle.way_out)
        expect saved_files() == before
        write_day(unedited.csv())
        quit(carry_on("Missing items"))
        expect saved_files() == before

        write_day(files.csv())
        accept(launch(notice_title))
      }

      (lost, dropped) = (taken_off(slips, day_file("slips.txt")), choices - saved_choice_count())
      expect (notice is none) == (lost.is_empty() and dropped == 0)
      expect files.told_to_take_out(notice else "") == lost
      expect (notice else "").count("is dropped") == dropped

      after = saved_files()
      quit(carry_on("Missing items"))
      expect saved_files() == after
    }
  })
}
