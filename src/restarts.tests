// Days on which the picker chooses and undoes, and the files are edited between her starts.
import random
import ./days { choose, file_of, notice_of, start_in, undo }
import ./fixtures { Few, every_substitute, packs }
import ./ledger { Choice, Ledger }
import ./measures { Count }
import ./round { Day }
import ./saved
import ./shop { Item, Order, Shop }

// Ann, who is vegan, and Bo each ordered a pack of A.
fn three_rices(on_shelf: [Few; 3]) -> Shop {
  fixtures.read_shop(
    """
      sku,name,kind,size,price,on_shelf,suits,aisle
      A,A,rice,1 kg,3,{on_shelf[0] / 3},,
      B,B,rice,1 kg,2,{on_shelf[1]},vegan,
      C,C,rice,1 kg,2,{on_shelf[2]},,
      """,
    "order,customer,departs,diet\n1,Ann,9:00,vegan\n2,Bo,9:00,",
    "order,sku,quantity,price\n1,A,1,3\n2,A,1,3",
  )
}

type Rice = Int where 0 <= it <= 2
type Quantity = Int where 1 <= it <= 2

// Each u8 selects one of the lines, orders or substitutes that there are by then.
type ShopChange =
  | new_order(rice: Rice, quantity: Quantity, is_vegan: Bool, leaves_first: Bool)
  | new_item(beside: u8, rice: Rice, quantity: Quantity, is_above: Bool)
  | swap_rows(first: u8, second: u8)
  | raise_quantity(line: u8)
  | raise_count(Rice)
  | lower_count(Rice)
  | change_price(Rice)
  | change_size(Rice)

// The picker decides some of the waiting lines, may undo a choice, and quits. Then comes the edit.
data Session { picks: [u8?; 3], undone: u8?, change: ShopChange }

fn Day.work(edit self, session: Session) {
  for pick in session.picks {
    number = pick else continue
    waiting = @books.queue().filter(line => @books.lines[line].is_waiting())
    if waiting.is_empty() { break }
    line = waiting[number % waiting.size]
    possible = every_substitute(@books, line) + [packs([])]
    choose(edit self, line, possible[number / waiting.size % possible.size])
  }

  if session.undone is some(number) and not @history.is_empty() {
    undo(edit self, @history[number % @history.size])
  }
}

fn edited(store: Shop, change: ShopChange) -> Shop {
  var products = store.products, orders = store.orders, items = store.items
  match change {
    :new_order(product, quantity, is_vegan, leaves_first) => {
      order = if leaves_first { 0 } else { orders.size }
      diet: List<Text> = if is_vegan { ["vegan"] } else { [] }
      orders.insert(order, Order { ..orders[0], id: "{orders.size + 1}", diet })
      for edit item in items {
        if item.order >= order { item.order += 1 }
      }

      items.push(Item { order, product, quantity, price: 300 })
    }
    :new_item(beside, product, quantity, is_above) => {
      at = beside % items.size
      item = Item { ..items[at], product, quantity }
      items.insert(if is_above { at } else { at + 1 }, item)
    }
    :swap_rows(first, second) => items.swap(first % items.size, second % items.size)
    :raise_quantity(line) => items[line % items.size].quantity += 1
    :raise_count(rice) => products[rice].on_shelf += 1
    :lower_count(rice) => if products[rice].on_shelf > 0 { products[rice].on_shelf -= 1 }
    // A second change takes the first one back.
    :change_price(rice) => products[rice].price = 500 - products[rice].price
    :change_size(rice) => products[rice].size.amount = 1800 - products[rice].size.amount
  }

  Shop { products, orders, items: items.sorted_by(item => item.order) }
}

// What a customer was told that she'd get for some missing packs.
data Promise { order: Text, product: Size, missing: Count, choice: Choice?, words: Text }

fn Day.promise(self, line: Size) -> Promise {
  given = @books.lines[line].choice?.packs else packs([])
  Promise {
    order: @books.store.order_of(line).id,
    product: @books.lines[line].item.product,
    missing: @books.lines[line].missing(),
    choice: @books.lines[line].choice,
    words: if given.is_empty() {
      "a refund"
    } else {
      "{@books.store.describe_packs(given)} for {@books.describe_missing(line)}"
    },
  }
}

fn Day.promises(self) -> List<Promise> { @history.map(line => @promise(line)) }

fn Day.set_aside(self, order: Str, product: Size) -> Int {
  @books.lines
    .filter(line => @books.store.orders[line.item.order].id == order)
    .sum(line => if line.item.product == product { line.reserved } else { 0 })
}

// Only a lower count, a changed price or size, or a change in what the line itself is missing can
// drop its choice.
fn can_drop(change: ShopChange, books: Ledger, at: Size) -> Bool {
  line = books.lines[at]
  given = line.choice?.packs else packs([])
  match change {
    :new_order(..) | :new_item(..) | :swap_rows(..) => false
    :raise_quantity(raised) => at == raised % books.lines.size
    :raise_count(rice) => line.item.product == rice
    :lower_count(rice) => line.item.product == rice or given.has(rice)
    :change_price(rice) => given.has(rice)
    :change_size(rice) => given.has(rice) or (line.item.product == rice and not given.is_empty())
  }
}

// Starts again after the edit, if there is one, and checks that the promises are kept.
fn Day.restart(self, change: ShopChange? = none) -> Day {
  store = @books.store.value
  next = start_in(change.map(each => edited(store, each)) else store, file_of(self))

  if change is none { expect notice_of(next).is_empty() }

  // A choice that stands says just what it did.
  var kept = next.promises()
  for promise in kept { expect @promises().has(promise) }
  for line in @history {
    if change is some(each) and can_drop(each, @books, line) { continue }
    expect kept.has(@promise(line))
    kept.remove(kept.find(@promise(line)) else panic("it's there"))
  }

  for order in store.orders {
    for rice in 0..3 {
      if change is some(:lower_count(lowered)) and lowered == rice { continue }
      expect next.set_aside(order.id, rice) >= @set_aside(order.id, rice)
    }
  }

  // Keeping the promises is no excuse for leaving an ordered pack on the shelf.
  for line in next.books.lines {
    expect not line.is_waiting() or next.books.free[line.item.product] == 0
  }

  next
}

test "whatever is edited, and however often she starts again, every other promise is kept" (
  on_shelf: [Few; 3],
  sessions: [Session; 8],
) {
  var day = start_in(three_rices(on_shelf))
  for session in sessions {
    day.work(session)
    _ = day.restart()
    day = day.restart(session.change)
    _ = day.restart()
  }
}

// As the version that kept dropped choices wrote it. Ann's two B were dropped, and Bo has one.
const file_with_dropped_choice = `{"choices":[`
  + `{"item":{"order":"1","sku":"A","missing":1,"cents_each":300},"packs":{"B":2},"charge_cents":300},`
  + `{"item":{"order":"2","sku":"A","missing":1,"cents_each":300},"packs":{"B":1},"charge_cents":200}`
  + `],"set_aside":[{"order":"1","sku":"A","packs":0,"quantity":1,"cents_each":300},`
  + `{"order":"2","sku":"A","packs":0,"choice":1,"quantity":1,"cents_each":300}],"spare":{}}`

test "an older file's dropped choice comes back only when it displaces no other" {
  mended = start_in(three_rices([0, 3, 0]), file_with_dropped_choice)
  expect mended.history == [0, 1] and notice_of(mended).is_empty()

  day = start_in(three_rices([0, each(1, 2), 0]), file_with_dropped_choice)
  expect day.history == [1]
    and notice_of(day) == [
      "Order 1, Ann: take out 2 × 1 kg B. The substitute for A is dropped, as those packs aren't free.",
    ]

  later = start_in(three_rices([0, 3, 0]), file_of(day))
  expect later.history == [1] and notice_of(later).is_empty()
}

test "an older file's dropped choice takes out no pack that the slip has as ordered" {
  store = edited(three_rices([0, 3, 0]), :new_item(0, 1, 2, false))
  row = `{"order":"1","sku":"B","packs":2,"quantity":2,"cents_each":300},`
  day = start_in(store, file_with_dropped_choice.replace(`"set_aside":[`, `"set_aside":[` + row))
  expect notice_of(day).size == 1
    and notice_of(day)[0].starts_with("Order 1, Ann: nothing to take out.")
}

test "raising one of two like items drops its own choice, and not the other's" {
  var day = start_in(edited(three_rices([0, 1, 0]), :new_item(0, 0, 1, false)))
  choose(edit day, 0, packs([]))
  choose(edit day, 1, packs([(1, 1)]))
  expect day.restart(:raise_quantity(0)).books.lines[1] == day.books.lines[1]
}

// Ann, who has no diet, ordered the rows of A. Bo is vegan, so he's first for any pack that's free.
fn anns_rows(rows: Str) -> Shop {
  fixtures.read_shop(
    "sku,name,kind,size,price,on_shelf,suits,aisle\nA,A,rice,1 kg,3,2,,\nB,B,rice,1 kg,2,1,,",
    "order,customer,departs,diet\n1,Ann,9:00,\n2,Bo,9:00,vegan",
    "order,sku,quantity,price\n{rows}",
  )
}

test "a new item above one for the same product doesn't take its packs or its choice" {
  var day = start_in(anns_rows("1,A,3,3"))
  choose(edit day, 0, packs([(1, 1)]))
  next = start_in(anns_rows("{each("1,A,1,3", "1,A,3,2")}\n1,A,3,3\n2,A,1,3"), file_of(day))
  expect next.books.lines[1] == day.books.lines[0] and notice_of(next).is_empty()
}

test "an order keeps its packs of a product, however its rows for that are rewritten" {
  day = start_in(anns_rows("1,A,2,3"))
  next =
    start_in(anns_rows("{each("1,A,1,3\n1,A,3,3", "1,A,1,3\n1,A,1,3")}\n2,A,1,3"), file_of(day))
  expect next.set_aside("1", 0) == 2 and next.set_aside("2", 0) == 0
}

const late_order_for_b = ShopChange.new_order(1, 1, false, false)

test "a file from before the choices were tied to their items still carries on" {
  item = `{"order":"1","sku":"A","missing":1,"cents_each":300}`
  choice = `{"item":` + item + `,"packs":{"B":1},"charge_cents":200}`
  set_aside = `[{"order":"1","sku":"A","packs":0},{"order":"2","sku":"A","packs":0}]`
  file = `{"choices":[` + choice + `],"set_aside":` + set_aside + `}`
  store = three_rices([0, 1, 1])
  expect start_in(store, file).history == [0]

  late = start_in(edited(store, late_order_for_b), file)
  expect late.history == [0] and late.books.lines[2].is_waiting()

  delivered = start_in(edited(store, :raise_count(0)), file)
  expect delivered.set_aside("1", 0) == 1 and notice_of(delivered).size == 1
}

// Ann was given the only B, and then order 3 came for one.
fn day_with_late_order() -> Day {
  var day = start_in(three_rices([0, 1, 3]))
  choose(edit day, 0, packs([(1, 1)]))
  day.restart(late_order_for_b)
}

// Order 3 was given a C, and then Ann's choice was undone.
fn day_with_freed_pack() -> Day {
  var day = day_with_late_order()
  choose(edit day, 2, packs([(2, 1)]))
  undo(edit day, 0)
  day
}

test "a count that's lowered by mistake hands a substitute to a late order only after Enter" {
  day = day_with_late_order()
  lowered = day.restart(:lower_count(1))
  expect lowered.history.is_empty() and notice_of(lowered).size == 1
  expect day.restart().books == day.books
  expect lowered.restart(:raise_count(1)).set_aside("3", 1) == 1
}

test "a dropped choice's pack goes to a waiting item that ordered it, and displaces no choice" {
  var day = day_with_late_order()
  expect day.restart(:change_price(1)).set_aside("3", 1) == 1

  choose(edit day, 2, packs([(2, 1)]))
  expect day.restart(:change_price(1)).restart().history == [2]
}

test "a freed pack can be the substitute of an item that ordered it" {
  var day = day_with_late_order()
  undo(edit day, 0)
  choose(edit day, 2, packs([(1, 1)]))
  expect day.restart().books == day.books
}

test "a freed pack goes to the waiting item with the fewest alternatives" {
  var day = day_with_late_order().restart(:new_order(1, 1, true, false))
  undo(edit day, 0)
  next = day.restart()
  expect next.set_aside("3", 1) == 0 and next.set_aside("4", 1) == 1
}

test "a freed pack covers a raised quantity, and the choice stays" {
  next = day_with_freed_pack().restart(:raise_quantity(2))
  expect next.set_aside("3", 1) == 1 and next.history == [2] and notice_of(next).is_empty()
}

test "a delivery takes the place of a choice, though a freed pack didn't" {
  next = day_with_freed_pack().restart().restart(:raise_count(1))
  expect next.set_aside("3", 1) == 1
    and notice_of(next) == [
      "Order 3, Ann: take out 1 × 1 kg C. The substitute for B is dropped, as what's missing has changed.",
    ]
}

// As if a pack of this product had been the substitute of an order that was then canceled.
fn Day.file_with_freed(self, sku: Str) -> Text {
  var contents = saved.decode(file_of(self))
  contents.spare[sku] = 1
  contents.encode()
}

test "a lower count takes the pack from an order that could have a freed one instead" {
  one_left = fixtures.rice_shop(["A,1 kg,3,1,", "B,1 kg,2,1,vegan"], ["Ann,vegan,1", "Cy,kosher,1"])
  store = edited(one_left.store.value, late_order_for_b)
  var day = start_in(edited(edited(store, :raise_count(0)), :lower_count(1)))
  choose(edit day, 2, packs([]))
  next = start_in(store, day.file_with_freed("R1"))
  expect next.set_aside("2", 0) == 1 and next.books.free == [0, 1]
}

test "a substitute that this very start drops is an alternative for the others" {
  books = fixtures.rice_shop(
    ["A,1 kg,3,0,", "B,1 kg,2,1,vegan"],
    ["Ann,vegan,1", "Bo,vegan,1", "Cy,kosher,1"],
  )
  var day = start_in(books.store.value)
  choose(edit day, 1, packs([(1, 1)]))
  next =
    start_in(edited(edited(books.store.value, :change_price(1)), :raise_count(0)), file_of(day))
  expect next.set_aside("3", 0) == 1 and next.books.free == [0, 1]
}

test "an item whose refund is dropped isn't then passed over for a freed pack" {
  one_free = fixtures.rice_shop(["A,1 kg,3,1,", "B,1 kg,2,1,"], ["Ann,vegan,3"]).store.value
  var day = start_in(edited(one_free, :lower_count(0)))
  choose(edit day, 0, packs([]))
  store = edited(edited(one_free, :raise_count(0)), :new_order(0, 1, false, false))
  expect start_in(store, day.file_with_freed("R0")).set_aside("1", 0) == 2
}

test "an item that has some of its packs is still judged by its whole quantity" {
  books = fixtures.rice_shop(["A,1 kg,3,3,", "B,1 kg,2,1,"], ["Ann,,4", "Bo,,3"])
  next = start_in(books.store.value).restart(:raise_count(0))
  expect next.set_aside("1", 0) == 4
}

// Bo and Cy keep kosher, and there's one pack of that. They and Ann ordered the Basmati.
fn one_kosher(basmati: Count) -> Shop {
  books = fixtures.rice_shop(
    ["Basmati,1 kg,3,{basmati},", "Halal,1 kg,2,5,halal", "Kosher,1 kg,2,1,kosher"],
    ["Ann,halal,1", "Bo,kosher,1", "Cy,kosher,1"],
  )
  books.store.value
}

test "a delivery goes first to an order whose only alternative was given to another" {
  var day = start_in(one_kosher(0))
  if each(true, false) { choose(edit day, 0, packs([(1, 1)])) }
  choose(edit day, 1, packs([(2, 1)]))
  next = start_in(one_kosher(1), file_of(day))
  expect next.set_aside("3", 0) == 1 and next.promises() == day.promises()
}

test "a substitute that's no longer on the shelf isn't an alternative" {
  var day = start_in(one_kosher(0))
  choose(edit day, 1, packs([(2, 1)]))
  next = start_in(edited(one_kosher(1), :lower_count(2)), file_of(day))
  expect next.set_aside("2", 0) == 1
}

// How many products the line could really have: its own substitute, and the free packs.
// No pack is over double another, so they only have to come to half of its amount. If
// they don't, the flag says whether there's one all the same, which could replace a single pack.
fn alternatives_by_hand(books: Ledger, at: Size) -> (Int, Bool) {
  line = books.lines[at]
  var products = 0, total = 0
  for rice, free in books.free {
    if not books.store.can_stand_in(rice, line.item) { continue }
    count = free + (line.choice?.packs.get(rice) else 0)
    if count > 0 { products += 1 }
    total += count * books.store.products[rice].size.amount
  }

  wanted = line.item.quantity * books.store.product_of(at).size.amount
  if 2 * total >= wanted { (products, false) } else { (0, products > 0) }
}

test "a delivered pack never passes a waiting item that has fewer alternatives left" (
  on_shelf: [Few; 3],
  sessions: [Session; 8],
) {
  var day = start_in(three_rices(on_shelf))
  for session in sessions {
    day.work(session)
    before = day.restart()
    turn = List.filled_by(day.books.lines.size, at => (alternatives_by_hand(before.books, at), at))
    for rice in 0..3 {
      lines = before.restart(:raise_count(rice)).books.lines
      for served, line in lines {
        if line.item.product != rice or line.reserved == before.books.lines[served].reserved {
          continue
        }

        for passed, other in lines {
          expect other.item.product != rice
            or not other.is_waiting()
            or turn[served] <= turn[passed]
        }
      }
    }

    day = day.restart(session.change)
  }
}

test "swapping an order's two rows for a product drops no choice" {
  var day = start_in(anns_rows("1,A,2,3\n1,A,1,2"))
  choose(edit day, 1, packs([(1, 1)]))
  next = start_in(anns_rows("1,A,1,2\n1,A,2,3"), file_of(day))
  expect notice_of(next).is_empty() and next.books.lines == day.books.lines.reversed()
}

// It adds no second item to an order, so each order's id tells its line.
fn some_change(edit rng: random.Rng) -> ShopChange {
  rice = rng.below(3)
  match rng.below(10) {
    0..=3 => :new_order(rice, rng.between(1, 2), rng.below(2) == 0, rng.below(2) == 0)
    4..=6 => :raise_count(rice)
    7 => :raise_quantity(u8(rng.below(256)))
    8 => :lower_count(rice)
    else => :change_price(rice)
  }
}

// The ledger would accept a substitute for the line's whole quantity, out of the free packs and
// those of its own choice.
fn Day.could_have_substitute(self, at: Size) -> Bool {
  line = @books.lines[at]
  var products = @books.store.products
  for rice, free in @books.free {
    products[rice].on_shelf = free + (line.choice?.packs.get(rice) else 0)
  }

  alone = Ledger.new(Shop { products, orders: @books.store.orders, items: [line.item] })
  not every_substitute(alone, 0).is_empty()
}

// An item with a substitute now asks for more of this rice. If it gets that, it keeps its
// substitute, and otherwise those packs are freed, so who has an alternative depends on who is
// served.
fn Day.hangs_on_the_outcome(self, next: Day, rice: Size) -> Bool {
  @books.lines.any(
    was => was.item.product == rice
      and was.choice?.packs.is_empty() == false
      and next.books.store.items.any(
        item => item.quantity > was.item.quantity
          and next.books.store.orders[item.order].id == @books.store.orders[was.item.order].id
      )
  )
}

fn Day.expect_nobody_passed_over(self, next: Day) {
  for served, line in next.books.lines {
    had = @set_aside(next.books.store.order_of(served).id, line.item.product)
    if line.reserved <= had or not next.could_have_substitute(served) { continue }
    if @hangs_on_the_outcome(next, line.item.product) { continue }
    for passed, other in next.books.lines {
      if other.item.product == line.item.product and other.is_waiting() {
        expect next.could_have_substitute(passed)
      }
    }
  }
}

test "by what's free afterward, no pack goes to an item with a substitute ahead of one with none" (
  seed: u64,
) {
  var rng = random.new(seed)
  for _ in 0..10 {
    var day = start_in(three_rices([0, rng.below(4), rng.below(4)]))
    for _ in 0..8 {
      picks: [u8?; 3] = [u8(rng.below(256)), u8(rng.below(256)), none]
      session = Session { picks, undone: u8(rng.below(256)), change: some_change(edit rng) }
      day.work(session)

      var store = edited(day.books.store.value, session.change)
      for _ in 0..rng.below(3) { store = edited(store, some_change(edit rng)) }
      next = start_in(store, file_of(day))
      day.expect_nobody_passed_over(next)
      day = next
    }
  }
}
