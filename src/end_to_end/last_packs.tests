// Who gets the last packs of a product that was ordered, and that they keep them.
import server/scenarios { HostProcess }
import ../fixtures { down, home, shelf_csv }
import ../main {
  accept, add_order, anns_day, carry_on, day_file, edit_file, give_ann_the_plain, launch, on_day,
  press, quit, rice_day, sample, screen, slip_of, words,
}

with scenarios

// Ann ordered all four Basmati, and Bo one. There's one Plain, and no Pilau.
fn start_with_four_basmati(bos_diet: Str) -> HostProcess {
  edit_file("shelf.csv", "3.00,0,", "3.00,4,")
  edit_file("shelf.csv", "2.50,5,", "2.50,0,")
  edit_file("orders.csv", "vegan", "")
  edit_file("items.csv", "1,B,1,", "1,B,4,")
  add_order("2,Bo,19:00,{bos_diet}", "2,B,1,3.00")
  program = carry_on("1 of 1 waiting")
  expect screen(program).contains("▶ 1  1 × 1 kg Plain")
  program
}

test "a customer who can have nothing else comes before one who could have a pack replaced" {
  on_day(anns_day, () => {
    program = start_with_four_basmati("kosher")
    press(program, "\r", "All done")
    quit(program)
    expect slip_of(2).contains("B  1 × 1 kg Basmati") and slip_of(1).contains("B  3 × 1 kg Basmati")
    expect slip_of(1).contains("1 × 1 kg Plain") and slip_of(1).contains("Bill: 11.00")
  })
}

test "but one who could have all of his replaced still comes after her" {
  on_day(anns_day, () => {
    quit(start_with_four_basmati("vegan"))
    expect slip_of(1).contains("B  4 × 1 kg Basmati") and slip_of(2).contains("NOT READY")
  })
}

test "a free pack is an alternative, though somebody was refunded for it" {
  day = rice_day(["Plain,1 kg,2.00,1,vegan"], ["1,Ann,17:00,vegan,1", "3,Cy,19:00,kosher,1"])
  on_day(day, () => {
    _ = give_ann_the_plain(others_waiting: 1)
    add_order("2,Bo,18:00,", "2,Plain,1,2.00")
    var program = carry_on("Order 2, Bo")
    press(program, "r{home}u", "Undid Ann's Basmati.")
    if each(true, false) {
      press(program, "sc1\r", "Recounted Basmati as 1.")
      press(program, "s", "Missing items")
    } else {
      quit(program)
      edit_file("shelf.csv", "3.00,0,", "3.00,1,")
      program = carry_on("Missing items")
    }

    expect slip_of(3).contains("Basmati  1 × 1 kg Basmati") and slip_of(2).contains("Refunded")
    expect words(program).contains("17:00 Ann 1 × 1 kg Basmati 1 × 1 kg Plain")
  })
}

test "the last packs stay on the slip that they're on, whatever else is edited" {
  on_day(sample, () => {
    quit(launch("15 of 15 waiting"))
    slips = day_file("slips.txt")

    // With the almond drink nut-free, Tom has no more alternatives than Noah, and leaves first.
    scenarios.write_file("day/shelf.csv", shelf_csv.replace("1.80,6,", "1.80,9,nut-free; "))
    quit(launch("15 of 15 waiting"))
    expect day_file("slips.txt") == slips

    scenarios.remove_file("day/choices.json")
    quit(launch("15 of 15 waiting"))
    expect day_file("slips.txt") != slips
  })
}

test "packs that arrive stay where they're put, even if they made a choice needless" {
  on_day(sample, () => {
    first = launch("15 of 15 waiting")
    press(first, "{down}r", "14 of 15 waiting")
    quit(first)

    // Tom gets the oat drinks that he was refunded, and three packs of rice are shared out.
    delivered = shelf_csv.replace("1.60,2,", "1.60,4,").replace("3.20,0,", "3.20,3,")
    scenarios.write_file("day/shelf.csv", delivered)
    accept(launch("The refund for Meadow Oat Drink is dropped"))
    slips = day_file("slips.txt")

    kosher = [1, 2, 3, 4].map(n => "K{n},Kosher,rice,1 kg,3,1,kosher,4A\n").join("")
    scenarios.write_file("day/shelf.csv", delivered + kosher)
    quit(carry_on("Missing items"))
    expect day_file("slips.txt") == slips
  })
}
