// Sending orders off, and bringing them back.
import server/scenarios
import ../fixtures { down, escape, home }
import ../main {
  add_order, carry_on, day_file, edit_file, launch, on_day, press, quit, recount, saved_files,
  send_ann_and_cy, slip_of, three_orders, words,
}

with scenarios

test "orders are sent off, and are still gone after a restart" {
  on_day(three_orders, () => {
    first = launch("2 of 2 waiting")
    press(first, "o", "17:00 1 Ann waiting 18:00 3 Cy ready 19:00 2 Bo waiting", :words)
    press(first, "g", "Ann's order still needs a choice for 1 × 1 kg Basmati.")
    press(first, "o\r\r", "All done")
    (slips, messages) = (day_file("slips.txt"), day_file("messages.txt"))
    press(first, "og{down}g", "Cy gone", :words)
    press(first, "o", "Missing items")
    expect day_file("slips.txt")
      == slips.replace("17:00\n", "17:00\nGONE\n").replace("18:00\n", "18:00\nGONE\n")
    expect slip_of(1).contains("Bill: 2.00") and slip_of(3).contains("Bill: 5.00")
    expect day_file("messages.txt") == messages

    before = saved_files()
    program = if each(false, true) {
      first.signal(:kill)
      _ = first.wait_for_exit(10s)
      carry_on("All done")
    } else {
      first
    }

    expect words(program).contains("19:00 Bo 1 × 1 kg Basmati ✓ 1 × 1 kg Pilau")
    expect not words(program).contains("17:00 Ann")
    press(program, "s", "Plain 1 kg 2.00 0 0 0 1 4A Pilau 1 kg 2.50 3 1 2 2", :words)
    press(program, "o", "17:00 1 Ann gone 18:00 3 Cy gone 19:00 2 Bo ready", :words)
    quit(program)
    expect saved_files() == before
  })
}

test "u passes over a gone order's choice" {
  on_day(three_orders, () => {
    program = launch("2 of 2 waiting")
    press(program, "{down}\r\rog", "Ann gone", :words)
    press(program, "ou", "Undid Bo's Basmati.")
    expect words(program).contains("▶ 1 1 × 1 kg Pilau") and not words(program).contains("Plain")
    before = saved_files()
    press(program, "us", "Plain 1 kg 2.00 0 0 0 1", :words)
    expect saved_files() == before
  })
}

test "edits don't reach a gone order, and its packs go to nobody else" {
  on_day(three_orders, () => {
    quit(send_ann_and_cy())
    (slips, messages) = (day_file("slips.txt"), day_file("messages.txt"))
    edit_file("shelf.csv", "2.00,1,", "20.00,1,")
    edit_file("items.csv", "1,B,1,", "1,B,2,")
    edit_file("items.csv", "3,U,2,2.50\n", "")
    edit_file("orders.csv", "3,Cy,18:00,\n", "")
    add_order("4,Di,16:00,vegan", "4,P,1,2.00")

    program = carry_on("1 of 2 waiting")
    expect day_file("slips.txt") == "{slip_of(4)}\n\n{slips}"
      and day_file("messages.txt") == messages
    expect words(program).contains("Order 4, Di")
    expect words(program).contains("▶ r Refund 2.00, as nothing suitable is on the shelf")
    edited = "gone, edited since it left"
    press(
      program,
      "o",
      "Di waiting 17:00 1 Ann {edited} 18:00 3 Cy {edited} 19:00 2 Bo ready",
      :words,
    )
    press(program, "s", "Pilau 1 kg 2.50 3 1 2 2", :words)
  })
}

test "an edit applies to an order once it's brought back, with the notice" {
  on_day(three_orders, () => {
    quit(send_ann_and_cy())
    edit_file("shelf.csv", "2.00,1,", "20.00,1,")
    program = carry_on("All done")
    before = saved_files()
    press(program, "o", "17:00 1 Ann gone 18:00", :words)
    press(program, "gy", "Order 1, Ann: take out 1 × 1 kg Plain")
    expect words(program).contains("its price has changed to 20.00")
    press(program, escape, "17:00 1 Ann gone 18:00", :words)
    expect saved_files() == before

    press(program, "gy", "1 loss to accept")
    press(program, "\r", "17:00 1 Ann waiting", :words)
    expect not day_file("messages.txt").contains("Ann")
    press(program, "o{home}", "▶ 1 1 × 1 kg Plain same amount · pays 3.00", :words)
  })
}

test "with no edit, an order comes back as it was, and its choice can be undone" {
  on_day(three_orders, () => {
    program = send_ann_and_cy()
    gone_slip = slip_of(1)
    press(program, "o{home}gy", "17:00 1 Ann ready", :words)
    expect slip_of(1) == gone_slip.replace("GONE\n", "")
    press(program, "o{home}us", "Plain 1 kg 2.00 1 0 1 0", :words)
  })
}

test "an order can't be brought back while its row names no product" {
  on_day(three_orders, () => {
    quit(send_ann_and_cy())
    edit_file("items.csv", "3,U,", "3,X,")
    program = carry_on("All done")
    press(program, "o{down}gy", "until you mend items.csv, line 4: X isn't in shelf.csv", :words)
    expect slip_of(3).contains("GONE")
  })
}

test "removing choices.json forgets the recounts and the gone orders" {
  on_day(three_orders, () => {
    quit(launch("2 of 2 waiting"))
    before = saved_files()
    program = send_ann_and_cy()
    press(program, "s", "Shelf")
    recount(program, 2, "9", "Recounted Pilau as 9.")
    quit(program)

    scenarios.remove_file("day/choices.json")
    quit(carry_on("2 of 2 waiting"))
    expect saved_files() == before
  })
}
