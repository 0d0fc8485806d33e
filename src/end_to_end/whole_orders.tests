// Taking all of an order's suggestions with a.
import server/scenarios
import ../fixtures { Csv, down, home }
import ../main {
  carry_on, day_file, edit_file, launch, on_day, press, quit, recount, rice_day, saved_files,
  slip_of, three_orders, words,
}

with scenarios

const grocery_shelf = """
  sku,name,kind,size,price,on_shelf,suits,aisle
  B,Basmati,rice,1 kg,3.00,0,,4A
  P,Plain,rice,1 kg,2.00,4,vegan,4A
  U,Pilau,rice,1 kg,2.50,5,,4A
  O,Oat,milk,1 l,1.60,0,vegan,4A
  S,Soya,milk,1 l,1.80,3,vegan,4A
  E,Eggs,eggs,6,2.00,0,,4A
  """

const four_missing = Csv {
  shelf: grocery_shelf,
  orders: three_orders.orders,
  items: "order,sku,quantity,price\n1,B,1,3.00\n1,O,1,1.60\n2,B,1,3.00\n2,E,1,2.00\n3,U,2,2.50\n",
}

test "a makes an order ready, and that survives a kill" {
  on_day(four_missing, () => {
    first = launch("4 of 4 waiting")
    others = [slip_of(2), slip_of(3)]
    press(first, "oa", "Ann's order: 2 substituted, 0 refunded.")
    expect words(first).contains("17:00 1 Ann ready")
    expect slip_of(1).contains("1 × 1 kg Plain") and slip_of(1).contains("1 × 1 l Soya")
    expect slip_of(1).contains("Bill: 3.60") and day_file("messages.txt").contains("Hello Ann")
    expect [slip_of(2), slip_of(3)] == others
    press(first, "v", "ORDER 1, Ann")
    press(first, "vs", "Plain 1 kg 2.00 4 1 3 0", :words)
    expect words(first).contains("Soya 1 l 1.80 3 1 2 0")

    before = saved_files()
    first.signal(:kill)
    _ = first.wait_for_exit(10s)
    second = carry_on("2 of 4 waiting")
    expect saved_files() == before
    press(second, "og", "17:00 1 Ann gone", :words)
  })
}

test "a may refund, and u undoes its choices one at a time" {
  on_day(four_missing, () => {
    program = launch("4 of 4 waiting")
    anns_slip = slip_of(1)
    press(program, "o{down}{down}a", "Bo's order: 1 substituted, 1 refunded.")
    expect slip_of(2).contains("1 × 1 kg Plain") and slip_of(2).contains("Bill: 2.00")
    expect slip_of(2).contains("Refunded, don't pick") and day_file("messages.txt").contains("Bo")
    expect words(program).contains("2 of 4 waiting") and slip_of(1) == anns_slip

    press(program, "o{home}u", "3 of 4 waiting Undid Bo's Eggs.", :words)
    expect slip_of(2).contains("1 × 1 kg Plain") and day_file("messages.txt").is_empty()
    press(program, "u", "4 of 4 waiting Undid Bo's Basmati.", :words)
    press(program, "s", "Plain 1 kg 2.00 4 0 4 0", :words)
  })
}

test "a keeps a choice that was made in the queue" {
  on_day(four_missing, () => {
    program = launch("4 of 4 waiting")
    press(program, "{down}{down}2", "✓ 1 × 1 kg Pilau")
    press(program, "o{down}{down}a", "Bo's order: 0 substituted, 1 refunded.")
    expect slip_of(2).contains("1 × 1 kg Pilau") and slip_of(2).contains("Bill: 2.50")
  })
}

test "a goes by a recount" {
  on_day(four_missing, () => {
    program = launch("4 of 4 waiting")
    press(program, "s", "Shelf")
    recount(program, 4, "0", "Recounted Soya as 0.")
    press(program, "oa", "Ann's order: 1 substituted, 1 refunded.")
    expect slip_of(1).contains("1 × 1 kg Plain") and slip_of(1).contains("Bill: 2.00")
  })
}

test "a does nothing on a ready or a gone order, or on another page" {
  on_day(four_missing, () => {
    program = launch("4 of 4 waiting")
    opening = saved_files()
    press(program, "o{down}av", "ORDER 3, Cy")
    expect saved_files() == opening

    press(program, "vg", "18:00 3 Cy gone", :words)
    before = saved_files()
    press(program, "a{home}vavoavavsas", "Missing items")
    expect words(program).contains("4 of 4 waiting")
    quit(program)
    expect saved_files() == before
  })
}

test "a saves nothing until its warning is confirmed" {
  on_day(four_missing, () => {
    edit_file("shelf.csv", "1.80,3,", "1.80,1,")
    edit_file("items.csv", "2,E,1,2.00", "2,O,1,1.60")
    program = launch("4 of 4 waiting")
    (before, bos_slip) = (saved_files(), slip_of(2))
    press(program, "oa", "! takes Bo's only option (order 2, 19:00)")
    expect saved_files() == before

    press(program, "y", "Ann's order: 2 substituted, 0 refunded.")
    expect slip_of(1).contains("Bill: 3.60") and slip_of(2) == bos_slip
  })
}

test "Enter asks before it takes the only option of an item in the same order, but a doesn't" {
  on_day(rice_day(["Big,2 kg,4.00,1,"], ["1,Ann,17:00,,1"]), () => {
    edit_file("items.csv", "1,Basmati,1,3.00\n", "1,Basmati,1,3.00\n".repeat(2))
    program = launch("2 of 2 waiting")
    press(program, "\r", "! takes Ann's only option (order 1, 17:00)")
    press(program, "noa", "Ann's order: 1 substituted, 1 refunded.")
    expect slip_of(1).ends_with("Bill: 3.00 (was 6.00)")
  })
}
