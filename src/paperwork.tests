import ./fixtures { Few, every_substitute, packs, sold_out }
import ./start/opening
import ./slips { packs_on }

fn morning() -> Ledger {
  shelf = """
    sku,name,kind,size,price,on_shelf,suits,aisle
    R1,Basmati,rice,1 kg,3.00,1,vegan,10A
    R2,Jasmine,rice,250 g,0.60,2,vegan,10A
    R3,Brown,rice,500 g,1.50,3,vegan,2B
    M1,Oat Drink,milk,1 l,1.60,0,vegan,7A
    T1,Tomatoes,tins,400 g,0.50,9,vegan,3A
    """
  orders = "order,customer,departs,diet\n7,Bo,9:30,\n8,Ann,9:00,vegan"
  items = "order,sku,quantity,price\n8,R1,2,3.00\n7,T1,2,0.50\n8,M1,1,1.60"
  opening.open_ledger(fixtures.read_shop(shelf, orders, items))
}

test "the slips and messages follow the choices" {
  var books = morning()
  books.choose(0, packs([(1, 2), (2, 1)]))
  books.choose(1, packs([]))
  expect all_slips(books) == """
    ORDER 8, Ann, leaves at 09:00
    Diet: vegan
    [ ]  2B   R3  1 × 500 g Brown
                  in place of 1 × 1 kg Basmati
    [ ]  10A  R1  1 × 1 kg Basmati
    [ ]  10A  R2  2 × 250 g Jasmine
                  in place of 1 × 1 kg Basmati
    Refunded, don't pick: 1 × 1 l Oat Drink
    Bill: 5.70 (was 7.60)

    ORDER 7, Bo, leaves at 09:30
    [ ]  3A  T1  2 × 400 g Tomatoes
    Bill: 1.00


    """
  expect all_messages(books) == """
    Hello Ann, we're sorry that part of order 8 is out of stock.
    - In place of 1 × 1 kg Basmati (3.00), we're sending 1 × 500 g Brown + 2 × 250 g Jasmine (2.70).
    - We couldn't send 1 × 1 l Oat Drink, and have taken 1.60 off your bill.
    Every substitute is listed as vegan.
    Your bill is now 5.70, down from 7.60.


    """
}

test "an order with an item waiting isn't ready, and has no message yet" {
  var books = morning()
  books.choose(1, packs([]))
  expect all_slips(books).contains("NOT READY, no choice yet: 1 × 1 kg Basmati\n")
  expect all_messages(books).is_empty()
}

test "a dearer substitute leaves the bill as it was" {
  var books = fixtures.rice_shop([sold_out, "Wild,1 kg,9,1,"], ["Ann,,1"])
  books.choose(0, packs([(1, 1)]))
  expect all_messages(books).ends_with("Wild (3.00).\nYour bill is still 3.00.\n\n")
}

test "a message vouches for the diet only if there's a substitute" {
  var books = Ledger.new(fixtures.rice_shop(["Plain,1 kg,3,2,vegan"], ["Ann,vegan,2"]).store.value)
  books.reserve(0, 1)
  books.choose(0, packs([(0, 1)]))
  expect all_messages(books) == """
    Hello Ann, we have everything in order 1.
    - We're sending 1 × 1 kg Plain (3.00), as you ordered.
    Your bill is still 6.00.


    """
}

test "a gone order's papers keep their words and their places" {
  var books = fixtures.rice_shop([sold_out], ["Ann,,1", "Bo,,1", "Cy,,1"])
  for line in 0..3 { books.choose(line, packs([])) }
  (slips, messages) = (all_slips(books), all_messages(books))

  place = each(0..3)
  gone_slip = marked_gone(slip(books.store.value, books.lines_of(place)))
  gone_message = message(books.store.value, books.lines_of(place)) else panic("it's refunded")
  books.send_off(place)
  expect all_slips(books, [Paper { place, text: gone_slip }])
    == slips.replace("17:0{place}\n", "17:0{place}\nGONE\n")
  expect all_messages(books, [Paper { place, text: gone_message }]) == messages
}

data SmallItem { order: Few, product: Few, quantity: Few }
type SmallItems = List<SmallItem> where it.size <= 8

// The items come in any order, and an order may list a product twice.
fn mixed_day(on_shelf: [Few; 4], items: SmallItems) -> Ledger {
  var shelf = "sku,name,kind,size,price,on_shelf,suits,aisle\n", rows = "order,sku,quantity,price\n"
  for at, count in on_shelf {
    shelf.add("{at},Rice,rice,{at + 2}00 g,1.{at}5,{count},,{9 - at}\n")
  }

  for item in items {
    rows.add("{item.order},{item.product},{item.quantity},1.20\n")
  }

  orders = "order,customer,departs,diet\n0,A,9:30,\n1,B,9:00,\n2,C,9:30,\n3,D,8:00,"
  opening.open_ledger(fixtures.read_shop(shelf, orders, rows))
}

test "read back, each order has one slip, with just the packs and the bill that were chosen" (
  on_shelf: [Few; 4],
  items: SmallItems,
  choices: [u8; 8],
) {
  var books = mixed_day(on_shelf, items)
  for line in books.queue() {
    possible = every_substitute(books, line) + [packs([])]
    books.choose(line, possible.get(choices[line] % (possible.size + 1)) else continue)
  }

  (slips, messages) = (all_slips(books), all_messages(books))
  var printed = slips.split_text("\n\n").filter(each => not each.is_empty())
  for at, order in books.store.orders {
    lines = books.lines.filter(line => line.item.order == at)
    if lines.is_empty() { continue }

    var counts = List.filled(4, 0), cents = 0
    for line in lines {
      counts[line.item.product] += line.reserved
      cents += 120 * line.reserved + (line.choice?.charge else (120 * line.missing()))
      made = line.choice else continue
      for product, count in made.packs { counts[product] += count }
    }

    one = printed.remove(0)
    is_ready = not lines.any(line => line.is_waiting())
    expect one.starts_with("ORDER {order.id},")
    expect List.filled_by(4, sku => packs_on(one, "{sku}")) == counts
    expect one.contains("\nBill: {money(cents)}") and one.contains("NOT READY") != is_ready
    expect one.count("Refunded") == lines.count(line => line.choice?.packs.is_empty() == true)

    sent = messages.split_text("\n\n").filter(each => each.starts_with("Hello {order.customer},"))
    expect sent.size == if is_ready and lines.any(line => line.missing() > 0) { 1 } else { 0 }
    expect sent.all(
      each => each.contains("still {money(cents)}.") or each.contains("now {money(cents)},")
    )
  }

  expect printed.is_empty()
}

test "the papers tell of a substitute, and apologize, only where the packs aren't those ordered" (
  on_shelf: [Few; 4],
  items: SmallItems,
  choices: [(u8?, Few); 8],
) {
  // Ordered packs are left free, as they can be after an undo.
  var books = Ledger.new(mixed_day(on_shelf, items).store.value)
  var as_ordered = [0; 4], substitutes = [0; 4], substitute_rows = [0; 4], refunds = [0; 4]
  for at, item in copy books.store.items {
    (pick, reserved) = choices[at]
    books.reserve(at, reserved / 2)
    if not books.lines[at].is_waiting() { continue }

    missing = packs([(item.product, books.lines[at].missing())])
    possible = every_substitute(books, at) + [packs([])]
    chosen = possible[pick.map(number => number % possible.size) else possible.find(missing) else 0]
    books.choose(at, chosen)
    if chosen == missing {
      as_ordered[item.order] += 1
    } else if chosen.is_empty() {
      refunds[item.order] += 1
    } else {
      substitutes[item.order] += 1
      substitute_rows[item.order] += chosen.size
    }
  }

  for order in books.store.orders_with_items() {
    (store, lines) = (books.store.value, books.lines_of(order))
    expect slip(store, lines).count("in place of") == substitute_rows[order]
    sent = message(store, lines) else continue
    expect sent.count("In place of") == substitutes[order]
    expect sent.count("as you ordered") == as_ordered[order]
    expect sent.contains("sorry") == (substitutes[order] + refunds[order] > 0)
    expect sent.contains("we have everything") != sent.contains("sorry")
  }
}
