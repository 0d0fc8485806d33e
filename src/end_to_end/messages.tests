// What a customer is told when he gets the very product that he ordered.
import server/scenarios { HostProcess }
import ../fixtures { Csv, down }
import ../main {
  add_order, anns_day, carry_on, day_file, give_ann_the_plain, on_day, press, quit, rice_shelf,
  slip_of,
}

with scenarios

const all_there = """
  Hello Bo, we have everything in order 2.
  - We're sending 1 × 1 kg Plain (2.00), as you ordered.
  Your bill is still 2.00.
  """

fn was_told(message: Str) -> Bool { day_file("messages.txt").split_text("\n\n").has(message) }

// Ann's choice is undone and she's refunded, so that Bo can be given the Plain that he ordered.
fn give_bo_the_plain(items: Str, diet: Str = "") -> HostProcess {
  _ = give_ann_the_plain()
  add_order("2,Bo,18:00,{diet}", items)
  program = carry_on("Order 2, Bo")
  press(program, "ur\r", "Substituted Bo's Plain.")
  expect slip_of(2).contains("P  1 × 1 kg Plain")
  expect not slip_of(2).contains("in place of")
  program
}

test "a customer who is given just what he ordered is told that it's all there" {
  on_day(anns_day, () => {
    quit(give_bo_the_plain("2,P,1,2.00"))
    if each(false, true) { quit(carry_on("All done")) }
    expect slip_of(2).contains("Bill: 2.00")
    expect was_told(all_there)
  })
}

test "that's so for a vegan too, while his order is gone and once it's back" {
  on_day(anns_day, () => {
    first = give_bo_the_plain("2,P,1,2.00", "vegan")
    press(first, "o{down}g", "Bo gone", :words)
    quit(first)

    second = carry_on("All done")
    expect was_told(all_there) and not slip_of(2).contains("in place of")
    press(second, "o{down}gy", "Bo ready", :words)
    expect was_told(all_there) and not slip_of(2).contains("in place of")
  })
}

test "beside a refund, he's told of both, and of the charge" {
  on_day(Csv { ..anns_day, shelf: "{rice_shelf}\nE,Eggs,eggs,6,2.00,0,,4A" }, () => {
    press(give_bo_the_plain("2,P,1,2.40\n2,E,1,2.00"), "r", "All done")
    expect was_told("""
      Hello Bo, we're sorry that part of order 2 is out of stock.
      - We're sending 1 × 1 kg Plain (2.00), as you ordered.
      - We couldn't send 1 × 6 pcs Eggs, and have taken 2.00 off your bill.
      Your bill is now 2.00, down from 4.40.
      """)
  })
}
