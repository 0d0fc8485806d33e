// Orders that are added or raised once choices have been made.
import server/scenarios
import ../fixtures { down, up }
import ../main {
  add_order, anns_day, carry_on, day_file, edit_file, give_ann_the_plain, launch, on_day, press,
  quit, sample, screen, set_plain, slip_of,
}

with scenarios

test "a late order doesn't take a substitute off a finished slip" {
  on_day(sample, () => {
    first = launch("15 of 15 waiting")
    press(first, "\ry".repeat(15), "All done")
    quit(first)
    (slips, messages) = (day_file("slips.txt"), day_file("messages.txt"))
    expect slip_of(1048).contains("R110") and slip_of(1048).contains("Bill: 4.95")

    add_order("1054,Late,19:00,", "1054,R110,1,3.00")
    quit(carry_on("1 of 16 waiting"))
    expect day_file("slips.txt").starts_with(slips) and day_file("messages.txt") == messages
    expect slip_of(1054).contains("NOT READY") and not slip_of(1054).contains("R110")
  })
}

test "what a late order can't have is missing, like any other item" {
  on_day(anns_day, () => {
    papers = give_ann_the_plain()
    add_order("2,Bo,19:00,", "2,P,1,2.00")
    program = carry_on("1 of 2 waiting")
    expect screen(program).contains("▶ 1  1 × 1 kg Pilau")
    expect screen(program).contains("pays 2.00 · store 0.50")
    expect (slip_of(1), day_file("messages.txt")) == papers
    quit(program)
  })
}

test "a late order takes no substitute, even if it leaves first and has no alternative" {
  on_day(anns_day, () => {
    papers = give_ann_the_plain()
    add_order("2,Bo,16:00,vegan", "2,P,1,2.00")
    program = carry_on("1 of 2 waiting")
    expect screen(program).contains("▶ r  Refund 2.00") and not screen(program).contains("pays")
    expect (slip_of(1), day_file("messages.txt")) == papers
    quit(program)
  })
}

test "a late order gets the packs that nobody was promised" {
  on_day(anns_day, () => {
    papers = give_ann_the_plain()
    add_order("2,Bo,19:00,", "2,P,2,2.00")
    set_plain(2)
    quit(carry_on("1 of 2 waiting"))
    expect (slip_of(1), day_file("messages.txt")) == papers
    expect slip_of(2).contains("P  1 × 1 kg Plain")
    expect slip_of(2).contains("no choice yet: 1 × 1 kg Plain")
  })
}

test "a raised quantity takes no substitute" {
  on_day(anns_day, () => {
    set_plain(2)
    add_order("2,Bo,19:00,", "2,P,1,2.00")
    papers = give_ann_the_plain()
    edit_file("items.csv", "2,P,1,", "2,P,2,")
    program = carry_on("1 of 2 waiting")
    expect (slip_of(1), day_file("messages.txt")) == papers
    expect slip_of(2).contains("no choice yet: 1 × 1 kg Plain")

    press(program, "\r", "All done")
    quit(program)
    expect slip_of(2).contains("P  1 × 1 kg Plain") and slip_of(2).contains("U  1 × 1 kg Pilau")
    expect slip_of(2).contains("Bill: 4.00")
  })
}

test "a pack that an undo frees doesn't displace a choice, however many starts follow" {
  on_day(anns_day, () => {
    _ = give_ann_the_plain()
    add_order("2,Bo,19:00,", "2,P,1,2.00")
    second = carry_on("1 of 2 waiting")
    press(second, "\r", "All done")
    press(second, "{up}u", "Undid Ann's Basmati.")
    quit(second)

    for _ in 0..2 {
      program = carry_on("1 of 2 waiting")
      expect screen(program).contains("Order 1, Ann")
      expect screen(program).contains("▶ 1  1 × 1 kg Plain")
      expect slip_of(2).contains("1 × 1 kg Pilau") and slip_of(2).contains("Bill: 2.00")
      quit(program)
    }
  })
}

test "a pack that an undo frees goes to a waiting item that ordered it, at the next start" {
  on_day(anns_day, () => {
    _ = give_ann_the_plain()
    add_order("2,Bo,19:00,", "2,P,1,2.00")
    second = carry_on("1 of 2 waiting")
    press(second, "u", "2 of 2 waiting")
    quit(second)

    quit(carry_on("1 of 1 waiting"))
    expect slip_of(1).contains("NOT READY") and slip_of(2).contains("P  1 × 1 kg Plain")
  })
}

test "a freed pack is no substitute for a diet that it doesn't list, but is his at the next start" {
  on_day(anns_day, () => {
    _ = give_ann_the_plain()
    add_order("2,Bo,18:00,kosher", "2,P,1,2.00")
    second = carry_on("1 of 2 waiting")
    press(second, "u", "Undid Ann's Basmati.")
    expect screen(second).contains("Order 1, Ann")
      and screen(second).contains("▶ 1  1 × 1 kg Plain")
    press(second, down, "▶ r  Refund 2.00, as nothing suitable is on the shelf")
    quit(second)

    third = carry_on("▶ r  Refund 3.00")
    expect screen(third).contains("Order 1, Ann")
    expect slip_of(2).contains("P  1 × 1 kg Plain") and slip_of(2).contains("Bill: 2.00")
  })
}
