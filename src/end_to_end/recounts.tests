// Recounting a product from the shelf page.
import server/scenarios
import ../fixtures { down, escape }
import ../main {
  carry_on, day_file, launch, on_day, press, quit, recount, rice_day, rice_shelf, saved_files,
  send_ann_and_cy, slip_of, three_orders, warning, words,
}

with scenarios

test "a recount gives no pack to a gone order, and Escape takes it back" {
  on_day(three_orders, () => {
    program = send_ann_and_cy()
    (before, anns_slip) = (saved_files(), slip_of(1))
    press(program, "sc1\r", "Order 2, Bo: take out 1 × 1 kg Pilau")
    expect words(program).contains("1 loss")
      and words(program).contains("Basmati is recounted as 1")
    press(program, escape, "Basmati 1 kg 3.00 0 0 0 0", :words)
    expect saved_files() == before

    recount(program, 0, "1", "1 loss to accept")
    press(program, "\r", "Basmati 1 kg 3.00 1 1 0 0", :words)
    expect slip_of(2).contains("B  1 × 1 kg Basmati") and slip_of(2).contains("Bill: 3.00")
    expect not day_file("messages.txt").contains("Bo") and slip_of(1) == anns_slip
    press(program, "s", "Nothing is missing.")
  })
}

test "a recount lasts until on_shelf is edited, and the gone packs come off that" {
  on_day(three_orders, () => {
    first = send_ann_and_cy()
    cys_slip = slip_of(3)
    press(first, "s", "Shelf")
    recount(first, 2, "0", "Order 2, Bo: take out 1 × 1 kg Pilau")
    expect words(first).contains("1 loss to accept")
    press(first, "\rs", "▶ r Refund 3.00, as nothing suitable is on the shelf", :words)
    press(first, "sc1\rs", "▶ 1 1 × 1 kg Pilau", :words)
    quit(first)

    for (on_shelf, in_store) in [(5, 1), (6, 4), (1, 0), (5, 3)] {
      if in_store == 1 { expect day_file("shelf.csv") == rice_shelf }
      scenarios.write_file("day/shelf.csv", rice_shelf.replace("2.50,5,", "2.50,{on_shelf},"))
      program = carry_on("1 of 1 waiting")
      press(program, "s", "Pilau 1 kg 2.50 {in_store} 0 {in_store} 2", :words)
      quit(program)
      expect slip_of(3) == cys_slip
    }
  })
}

test "a count that's out of range, or isn't a whole number, changes nothing" {
  on_day(three_orders, () => {
    program = send_ann_and_cy()
    before = saved_files()
    press(program, "s", "Shelf")
    for typed in ["", "-1", "1.5", "99999"] {
      recount(program, 2, typed, "must be a whole number from 0 to 99998, with 2 gone.")
      press(program, escape, "c recount")
      expect saved_files() == before
    }

    recount(program, 2, "99998", "Pilau 1 kg 2.50 99998 1 99997 2")
  })
}

test "a recount is forgotten if the program ends at its notice" {
  on_day(three_orders, () => {
    first = launch("2 of 2 waiting")
    before = saved_files()
    press(first, "s{down}{down}c1\r\r", "Order 3, Cy: take out 1 × 1 kg Pilau")
    expect words(first).contains("1 loss to accept")
    if each(true, false) { first.signal(:kill) } else { quit(first) }
    _ = first.wait_for_exit(10s)
    expect saved_files() == before and not first.terminal_output().contains(warning)

    program = carry_on("2 of 2 waiting")
    press(program, "s", "Pilau 1 kg 2.50 5 2 3 0", :words)
    recount(program, 2, "1", "1 loss to accept")
    press(program, "\rs", "3 of 3 waiting")
    expect words(program).contains("Plain 18:00 Cy 1 × 1 kg Pilau refund 19:00 Bo")
    press(program, "o{down}g", "Cy's order still needs a choice for 1 × 1 kg Pilau.")
  })
}

test "a recount that spoils a mix takes all of it out, and what's left is offered afresh" {
  rices: [Str] = ["Plain,500 g,1.00,2,", "Brown,500 g,1.00,2,", "Wild,1 kg,14.00,5,"]
  on_day(rice_day(rices, ["1,Ann,17:00,,2"]), () => {
    program = launch("1 of 1 waiting")
    press(program, "oas", "Shelf")
    recount(program, 2, "1", "Order 1, Ann: take out 2 × 500 g Plain + 2 × 500 g Brown")
    offers = "▶ 1 2 × 500 g Plain 1 kg less · pays 2.00 "
      + "2 1 × 1 kg Wild + 2 × 500 g Plain same amount · pays 6.00 · store 10.00"
    press(program, "\rs", offers, :words)
  })
}
