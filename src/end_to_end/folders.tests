// A folder that is renamed, removed or linked while a copy has it open.
import file_details
import io
import sim
import system
import server/scenarios { start_command }
import ../main {
  anns_day, carry_on, day_file, launch, on_day, paths_and_texts, press, quit, recount, rice_day,
  run_under_faults, saved_files, screen, slip_of, vegan_cys_day, write_day,
}

with scenarios

const zeds_day = rice_day(["Plain,1 kg,2.00,3,vegan", "Pilau,1 kg,2.50,2,"], ["9,Zed,20:00,,1"])

fn rename_day() {
  scenarios.main_host().run_function(() => io.rename("day", "earlier"))
}

// Works through Zed's day, and returns the files that were saved.
fn send_zed_off() -> List<Text> {
  program = carry_on("1 of 1 waiting")
  press(program, "\rog", "Zed gone", :words)
  quit(program)
  expect slip_of(9).contains("1 × 1 kg Plain")
  saved_files()
}

test "a copy whose folder was renamed saves there, and not over the next round" {
  on_day(vegan_cys_day(plain: 3, pilau: 2, quantity: 2), () => {
    first = launch("3 of 3 waiting")
    rename_day()
    write_day(zeds_day)
    before = send_zed_off()
    press(first, "\r", "2 of 3 waiting")
    quit(first)
    expect saved_files() == before
    expect (scenarios.read_file("earlier/slips.txt") else "").contains("2 × 1 kg Pilau")
    press(carry_on("Nothing is missing"), "o", "Zed gone", :words)
  })
}

test "whenever another round takes the folder's name, neither is written over the other" {
  run_as_written()
  on_day(zeds_day, () => {
    before = send_zed_off()
    scenarios.main_host().run_function(() => io.rename("day", "next"))
    write_day(vegan_cys_day(plain: 3, pilau: 2, quantity: 2))

    (operation, is_removed) = (each(1..=100), each(false, true))
    (_, swapped) = sim.pause_at_file_operation(
      operation,
      1m,
      () => run_under_faults("Missing items", "\rq", limit: 1m),
      _ => {
        scenarios.main_host().run_function(() => {
          if is_removed { io.remove_tree("day") } else { io.rename("day", "earlier") }
          io.rename("next", "day")
        })
      },
    )

    if operation == 100 { expect swapped is none }  // So no operation was left out.
    if swapped is none { return }
    expect saved_files() == before
    expect not (scenarios.read_file("earlier/choices.json") else "").contains("Zed")
  })
}

test "a copy whose folder was removed says why it can't save" {
  on_day(anns_day, () => {
    first = launch("1 of 1 waiting")
    scenarios.main_host().run_function(() => io.remove_tree("day"))
    write_day(zeds_day)
    before = send_zed_off()
    press(first, "\r", "the folder was moved or removed", :words)
    expect screen(first).contains("NOT SAVED")
    first.type_text("q")
    expect first.wait_for_exit(5s) == 1 and saved_files() == before
  })
}

test "a saved file's link is followed, but not into the next round's folder" {
  on_day(anns_day, () => {
    scenarios.main_host()
      .run_function(() => file_details.make_symlink("print.txt", "day/slips.txt"))
    first = launch("1 of 1 waiting")
    press(first, "\r", "All done")
    expect day_file("print.txt").contains("1 × 1 kg Plain")

    rename_day()
    write_day(zeds_day)
    before = send_zed_off()
    press(first, "u", "the folder was moved or removed", :words)
    expect saved_files() == before
  })
}

test "replacing the CSV files while it's open doesn't stop it saving" {
  on_day(anns_day, () => {
    program = launch("1 of 1 waiting")
    for (path, text) in paths_and_texts(anns_day) {
      scenarios.main_host().run_function(() => io.save(system.any_path(path), concat([text, "\n"])))
    }

    press(program, "\r", "All done")
    quit(program)
    quit(carry_on("All done"))
  })
}

test "a round that's renamed while it's open carries on under its new name" {
  on_day(anns_day, () => {
    first = launch("1 of 1 waiting")
    rename_day()
    press(first, "\rogs", "Shelf")
    recount(first, 2, "2", "Recounted Pilau as 2.")
    quit(first)

    second = start_command("earlier", has_terminal: true)
    press(second, "", "Nothing is missing.")
    press(second, "o", "17:00 1 Ann gone", :words)
    press(second, "s", "Plain 1 kg 2.00 0 0 0 1 4A Pilau 1 kg 2.50 2 0 2 0", :words)
  })
}
