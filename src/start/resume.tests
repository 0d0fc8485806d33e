import ../fixtures {
  Few, SmallOrders, SmallShelf, encode, every_substitute, packs, reopen, rice_shop, small_shop,
  sold_out,
}
import ../measures { Count }

test "choices are the same after they're saved and restored" (
  shelf: SmallShelf,
  orders: SmallOrders,
  picks: [u8; 6],
) {
  var books = small_shop(shelf, orders), history = List<Size>()
  for line in reverse 0..orders.size {
    possible = every_substitute(books, line) + [packs([])]
    books.choose(line, possible.get(picks[line] % (possible.size + 1)) else continue)
    history.push(line)
  }

  (reopened, restored) = reopen(small_shop(shelf, orders).store.value, encode(books, history))
  expect restored == Restored { history }
  expect reopened == books
}

// Ann was given two small packs and Bo was refunded, and then the files were changed to these.
fn dropped_after_edit(products: [Str], ann: Str = "Ann,,1") -> List<Text> {
  var before = rice_shop([sold_out, "Small,500 g,1,2,"], ["Ann,,1", "Bo,,1"])
  before.choose(0, packs([(1, 2)]))
  before.choose(1, packs([]))

  (after, restored) =
    reopen(rice_shop(products, [ann, "Bo,,1"]).store.value, encode(before, [0, 1]))
  expect restored.history.has(1) and after.lines[0].is_waiting() != restored.losses.is_empty()
  restored.losses.map(loss => loss.reason.trim_prefix("The substitute for Basmati is dropped, as "))
}

test "a choice that no longer fits the files is dropped, and the others stay" {
  expect dropped_after_edit([sold_out, "Small,500 g,1,9,"]).is_empty()
  expect dropped_after_edit([sold_out, "Small,500 g,1,1,"]) == ["those packs aren't free."]
  expect dropped_after_edit([sold_out, "Small,500 g,1.10,2,"])
    == ["its price has changed to 2.20, and the slip charges 2.00."]
  expect dropped_after_edit([sold_out]) == ["a product is no longer listed."]
  expect dropped_after_edit([sold_out, "Small,500 g,1,2,"], "Ann,,2")
    == ["what's missing has changed."]
  expect dropped_after_edit([sold_out, "Small,500 g,1,2,"], "Ann,vegan,1")
    == ["a product is of another kind, or doesn't suit the diet."]
}

test "a choice that's in the file twice is made once" {
  var books = rice_shop([sold_out, "Small,500 g,1,4,"], ["Ann,,1"])
  books.choose(0, packs([(1, 2)]))
  (reopened, restored) = reopen(books.store.value, encode(books, [0, 0]))
  expect restored.history == [0] and reopened.free == [0, 2]
}

fn set_aside(books: Ledger) -> List<Count> { books.lines.map(line => line.reserved) }

// One pack of what Ann and Bo ordered is left. It's Bo's, unless there's Kosher to spare too.
fn last_pack(basmati: Count, kosher: Count, more_orders: [Str] = []) -> Ledger {
  rice_shop(
    ["Basmati,1 kg,3,{basmati},", "Halal,1 kg,2,1,halal", "Kosher,1 kg,2,{kosher},kosher"],
    ["Ann,halal,1", "Bo,kosher,1"] + more_orders,
  )
}

test "more stock of another product doesn't move the last pack, or spoil a choice" {
  var before = last_pack(1, 0), history = List<Size>()
  expect set_aside(before) == [0, 1] and set_aside(last_pack(1, 5)) == [1, 0]
  if each(true, false) {
    before.choose(0, packs([(1, 1)]))
    history.push(0)
  }

  (after, restored) = reopen(last_pack(1, 5).store.value, encode(before, history))
  expect after.lines == before.lines and restored == Restored { history }
}

test "a new order doesn't take a pack that's set aside, but is first for one that arrives" {
  file = encode(last_pack(1, 5), [])
  expect set_aside(reopen(last_pack(1, 5, ["Cy,vegan,1"]).store.value, file).0) == [1, 0, 0]
  expect set_aside(reopen(last_pack(2, 5, ["Cy,vegan,1"]).store.value, file).0) == [1, 0, 1]
}

test "if a pack that was set aside is gone, the order with more alternatives loses it" {
  expect set_aside(reopen(last_pack(1, 0).store.value, encode(last_pack(2, 0), [])).0) == [0, 1]
}

test "a file from before the packs were recorded is still read" {
  item = `{"order":"1","sku":"R0","missing":1,"cents_each":300}`
  file = `{"choices":[{"item":` + item + `,"packs":{"R1":1},"charge_cents":200}]}`
  (books, restored) = reopen(last_pack(1, 0).store.value, file)
  expect restored == Restored { history: [0] } and set_aside(books) == [0, 1]
}

test "each line of an order that lists a product twice keeps its own packs" {
  // The smaller line has no alternative, since the other pack is over double, so it's served first.
  store = fixtures.read_shop(
    "sku,name,kind,size,price,on_shelf,suits,aisle\nA,A,rice,1 kg,3,1,,\nB,B,rice,3 kg,3,1,,",
    "order,customer,departs,diet\n1,Ann,9:00,",
    "order,sku,quantity,price\n1,A,2,3\n1,A,1,3",
  )
  books = opening.open_ledger(store)
  expect set_aside(books) == [0, 1] and reopen(store, encode(books, [])).0 == books
}

test "whatever stock of other products is added, every pack and choice stays" (
  shelf: SmallShelf,
  orders: SmallOrders,
  last_packs: Few,
  added: [Few; 4],
  picks: [u8; 6],
) {
  var books = small_shop(shelf, orders, last_packs), history = List<Size>()
  for line in books.queue() {
    possible = every_substitute(books, line) + [packs([])]
    books.choose(line, possible.get(picks[line] % (possible.size + 1)) else continue)
    history.push(line)
  }

  var store = books.store.value
  for at in 0..shelf.size { store.products[at + 1].on_shelf += added[at] }
  (reopened, restored) = reopen(store, encode(books, history))
  expect reopened.lines == books.lines and restored == Restored { history }
}

test "the size of any of a substitute's products can drop it" {
  var books = rice_shop([sold_out, "A,500 g,1,1,", "B,500 g,1,1,"], ["Ann,,1"])
  books.choose(0, packs([(1, 1), (2, 1)]))
  var store = books.store.value
  store.products[each(0..3)].size.amount += 1
  expect reopen(store, encode(books, [0])).1.history.is_empty()
}

test "a size that an older file didn't record counts as unchanged, and is then recorded" {
  item = `{"order":"1","sku":"R0","missing":1,"cents_each":300}`
  row = `{"order":"1","sku":"R0","packs":0,"choice":0,"quantity":1,"cents_each":300}`
  file = `{"choices":[{"item":`
    + item
    + `,"packs":{"R1":1},"charge_cents":150}],"set_aside":[`
    + row
    + `],"spare":{}}`
  (books, restored) =
    reopen(rice_shop([sold_out, "Plain,500 g,1.50,1,"], ["Ann,,1"]).store.value, file)
  expect restored == Restored { history: [0] }

  corrected = rice_shop([sold_out, "Plain,1 kg,1.50,1,"], ["Ann,,1"]).store.value
  expect reopen(corrected, encode(books, [0])).1.history.is_empty()
}
