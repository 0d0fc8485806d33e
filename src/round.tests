import random
import ./days { choose, file_of, notice_of, start_on, undo }
import ./fixtures { every_substitute, packs }
import ./plan { Outlook }

const shelf = """
  sku,name,kind,size,price,on_shelf,suits,aisle
  B,Basmati,rice,1 kg,3.00,0,,4A
  U,Pilau,rice,1 kg,2.50,9,,4A
  """

// Each order is "id,departs", and is for one Basmati.
fn start(orders: [Str], file: [u8] = saved.blank_file) -> Day {
  var rows = "order,departs,customer,diet\n", items = "order,sku,quantity,price\n"
  for order in orders {
    rows.add("{order},Customer,\n")
    items.add("{order.cut(',').0},B,1,3.00\n")
  }

  start_on(shelf, rows, items, file)
}

fn Day.line_of(self, id: Str) -> Size {
  @books.lines.find_where(each => @books.store.orders[each.item.order].id == id)
    else panic("the order is here")
}

fn Day.give_pilau(edit self, id: Str) { choose(edit self, @line_of(id), packs([(1, 1)])) }

fn Day.send(edit self, id: Str) {
  order = @books.store.orders.find_where(each => each.id == id) else panic("the order is listed")
  self = @round.send_off(@books, @history, order)
}

// The ids on the slips, with a star for each that has gone.
fn Day.listed(self) -> Text {
  slips = @round.slips(@books).split_text("\n\n").list().filter(slip => not slip.is_empty())
  slips
    .map(
      slip => slip.trim_prefix("ORDER ").cut(',').0 + if slip.contains("GONE") { "*" } else { "" }
    )
    .join(" ")
}

const four_orders: [Str] = ["a,17:00", "b,18:00", "c,18:00", "d,18:00"]

test "an order that has gone is the same after a restart, and its packs aren't in the store" {
  var day = start(four_orders)
  for id in ["d", "b", "c"] { day.give_pilau(id) }
  messages = day.round.messages(day.books)
  day.send("b")
  expect day.listed() == "a b* c d" and day.round.messages(day.books) == messages
  expect day.history == [2, 1] and day.round.gone_count("U") == 1
  expect day.books.store.products[1].on_shelf == 8 and day.books.free == [0, 6]

  again = start(four_orders, file_of(day))
  expect again.books == day.books and again.history == day.history and again.losses.is_empty()
  expect file_of(again) == file_of(day)
    and again.round.slips(again.books) == day.round.slips(day.books)
}

test "a gone order keeps its place, whatever becomes of its row or of the others" {
  var day = start(four_orders)
  day.give_pilau("c")
  day.send("c")
  file = file_of(day)
  expect start(["a,17:00", "b,18:00", "d,18:00"], file).listed() == "a b c* d"
  expect start(["c,9:00", "a,17:00", "b,18:00", "d,18:00"], file).listed() == "a b c* d"
  expect start(["a,20:00", "b,18:00", "d,18:00"], file).listed() == "b c* d a"
  expect start(["x,16:00", "d,18:00", "y,18:00", "z,19:00"], file).listed() == "x c* d y z"
  expect start([], file).listed() == "c*"

  // An order for after midnight has to give every departure a date.
  dated = ["x,2027-01-07 9:00", "b,2027-01-07 18:00", "d,2027-01-07 18:00", "z,2027-01-08 0:30"]
  expect start(dated, file).listed() == "x b c* d z"
}

test "orders that leave together keep their places, in whichever order they're sent" {
  var day = start(four_orders)
  ids = each(["b", "c", "d"], ["d", "c", "b"], ["c", "d", "b"])
  for id in ids {
    day.give_pilau(id)
    day.send(id)
    day = start(four_orders, file_of(day))
  }

  expect day.listed() == "a b* c* d*"
}

const anns_order = "order,customer,departs,diet\n1,Ann,17:00,halal; vegan\n"
const anns_items = "order,sku,quantity,price\n1,U,1,2.50\n1,U,2,2.00\n"

// Ann's order leaves, and then this is replaced wherever it is in the files.
fn after_edit(from: Str, to: Str) -> Day {
  var day = start_on(shelf, anns_order, anns_items)
  day.send("1")
  after = start_on(
    shelf.replace(from, to),
    anns_order.replace(from, to),
    anns_items.replace(from, to),
    file_of(day),
  )
  expect after.losses.is_empty() and after.round.parcels == day.round.parcels
  expect after.books.lines.is_empty()
  after
}

test "a gone order is marked as edited if its own rows change or are lost" {
  (from, to) = each(
    ("Ann", "Anne"),
    ("17:00", "17:01"),
    ("halal; ", ""),
    ("1,Ann,17:00,halal; vegan\n", ""),
    ("1,U,1,", "1,U,3,"),
    ("1,U,1,", "1,B,1,"),
    ("1,U,1,", "1,X,1,"),
    ("2,2.00", "2,2.10"),
    ("1,U,2,2.00\n", ""),
    ("1,U,2,2.00\n", "1,U,2,2.00\n1,U,2,2.00\n"),
  )
  expect after_edit(from, to).round.edited.has("1")
}

test "but not if they're only written another way, or if the shelf changes" {
  (from, to) = each(
    ("halal; vegan", "Vegan;halal"),
    ("1,U,1,2.50\n1,U,2,2.00", "1,U,2,2\n1,U,1,2.5"),
    ("Pilau,rice,1 kg,2.50,9", "Pulao,rice,2 kg,25.00,0"),
    ("U,Pilau", "V,Pilau"),
  )
  expect after_edit(from, to).round.edited.is_empty()
}

// Both orders have a Pilau, and the first has gone.
fn one_pilau_gone() -> Day {
  var day = start(["a,17:00", "b,18:00"])
  for id in ["a", "b"] { day.give_pilau(id) }
  day.send("a")
  day
}

fn Day.recounted(self, product: Size, count: Count) -> Day {
  @round.recount(@books, @history, product, count)
}

fn Day.reasons(self) -> List<Text> { @losses.map(loss => loss.reason) }

test "a recount is the reason for what it takes away" {
  day = one_pilau_gone()
  expect day.recounted(1, 1).losses.is_empty() and day.recounted(1, 1).books.free == [0, 0]
  expect day.recounted(1, 0).reasons() == [
    "The substitute for Basmati is dropped, as Pilau is recounted as 0, so those packs aren't free.",
  ]
  expect day.recounted(0, 1).reasons() == [
    "The substitute for Basmati is dropped, as Basmati is recounted as 1, so what's missing has changed.",
  ]
  expect day.recounted(0, 1).recounted(0, 0).reasons()
    == ["This comes off the slip, as Basmati is recounted as 0."]
}

fn Day.with_shelf(self, products: Str) -> Day {
  start_on(products, "order,customer,departs,diet\n", "order,sku,quantity,price\n", file_of(self))
}

fn Day.pilau_in_store(self) -> Count { @books.store.products[1].on_shelf }

test "a recount lasts until on_shelf is edited, even if the product's row is lost for a while" {
  day = one_pilau_gone().recounted(1, 20)
  expect day.with_shelf(shelf.replace("2.50", "2.60")).pilau_in_store() == 20
  expect day.with_shelf(shelf.replace("U,", "V,")).with_shelf(shelf).pilau_in_store() == 20

  edited = day.with_shelf(shelf.replace(",9,", ",0,"))
  expect edited.pilau_in_store() == 0 and edited.with_shelf(shelf).pilau_in_store() == 8
  expect edited.recounted(1, 2).pilau_in_store() == 2
}

test "a count is a whole number that leaves room for the packs that have gone" {
  day = one_pilau_gone()
  expect day.round.read_count(0, "100000") == 100_000 and day.round.read_count(1, " 007 ") == 7
  expect day.recounted(1, day.round.read_count(1, "99999")).pilau_in_store() == 99_999
  expect day.round.read_count(
    1,
    each("", "-1", "+1", "1.5", "1 2", "x", "100000", "9".repeat(30)),
  ) fails BadCount { reason: "The count must be a whole number from 0 to 99999, with 1 gone." }
}

test "a start gives the count in shelf.csv as its reason, beside the packs that have gone" {
  stocked = shelf.replace("3.00,0,", "3.00,2,")
  orders = "order,customer,departs,diet\n1,Ann,17:00,\n2,Bo,18:00,\n"
  items = "order,sku,quantity,price\n1,B,1,3\n2,B,1,3\n"
  var day = start_on(stocked, orders, items)
  day.send("1")
  expect start_on(shelf, orders, items, file_of(day)).reasons()
    == ["This comes off the slip, as the count in shelf.csv is now 0, less 1 gone."]
}

fn Day.brought_back(self, at: Size) -> Day { @round.bring_back(@books, @history, at) }

test "an order that's brought back has its choices in their old places" {
  var day = start(four_orders)
  for id in ["d", "a", "b", "c"] { day.give_pilau(id) }
  before = file_of(day)
  day.send("b")
  expect file_of(day.brought_back(0)) == before

  // This drops c's choice, which is the latest. Then d's is undone, and c's is made again.
  day = day.recounted(1, 2)
  undo(edit day, day.line_of("d"))
  day.give_pilau("c")
  back = day.brought_back(0)
  expect back.history == [0, 1, 2] and back.losses.is_empty()
}

test "packs that arrived meanwhile displace its choice, but one that an undo freed doesn't" {
  stocked = shelf.replace("2.50,9,", "2.50,1,") + "\nP,Plain,rice,1 kg,2.00,1,,4A"
  (orders, items) =
    ("order,customer,departs,diet\n1,Ann,17:00,\n", "order,sku,quantity,price\n1,B,1,3\n")
  var day = start_on(stocked, orders, items)
  day.give_pilau("1")

  // Bo ordered the Pilau that Ann has, and leaves with the Plain.
  day = start_on(stocked, orders + "2,Bo,18:00,\n", items + "2,U,1,3\n", file_of(day))
  choose(edit day, 1, packs([(2, 1)]))
  day.send("2")
  undo(edit day, 0)
  expect day.brought_back(0).losses.is_empty() and day.brought_back(0).history == [1]
  expect day.recounted(1, 2).brought_back(0).reasons()
    == ["The substitute for Pilau is dropped, as what's missing has changed."]
}

test "an order can't come back to a row that a start would refuse" {
  expect after_edit("U,Pilau", "V,Pilau").brought_back(0) fails sheets.Mistake {
    file: "items.csv",
    line: 2,
    problem: "U isn't in shelf.csv",
  }
}

test "an order whose rows were removed comes back only to lose its packs" {
  var day = start(four_orders)
  day.give_pilau("a")
  day.send("a")
  back = start(["b,18:00"], file_of(day)).brought_back(0)
  expect notice_of(back) == [
    "Order a: take out 1 × 1 kg Pilau. The substitute for Basmati is dropped, as the order is no longer in orders.csv.",
  ]
  expect back.listed() == "b" and back.books.free == [0, 9]
}

// The same round twice over, except that no order is ever sent off in `kept`. Each has one item.
type Twins { products: Text, orders: Text, items: Text, kept: Day, sent: Day }

fn Day.suggestions(self) -> Map<Text, shop.Packs> {
  Map.of(
    Outlook.new(@books).plan.held.entry_list(),
    held => (@books.store.order_of(held.key).id, held.value.packs),
  )
}

const diets: [Str] = ["", "", "vegan", "halal", "vegan;halal"]

fn Twins.new(edit rng: random.Rng) -> Twins {
  var products = "sku,name,kind,size,price,on_shelf,suits,aisle\nR0,Basmati,rice,1 kg,3,0,,\n"
  for at in 1..4 {
    products.add("R{at},Rice,rice,1 kg,{at},{rng.between(1, 2)},{diets[rng.below(5)]},\n")
  }

  (orders, items) = ("order,customer,departs,diet\n", "order,sku,quantity,price\n")
  day = start_on(products, orders, items)
  var twins = Twins { products, orders, items, kept: day, sent: day }
  for _ in 0..6 { twins.add_order(edit rng, 0) }
  twins
}

fn Twins.restart(edit self) {
  @kept = start_on(@products, @orders, @items, file_of(@kept))
  @sent = start_on(@products, @orders, @items, file_of(@sent))
}

fn Twins.add_order(edit self, edit rng: random.Rng, rice: Size) {
  id = @kept.books.lines.size
  @orders.add("{id},Customer,{rng.between(17, 19)}:00,{diets[rng.below(5)]}\n")
  @items.add("{id},R{rice},{rng.between(1, 2)},3\n")
  @restart()
}

// Chooses for an order that's waiting. One that's ready is sent off, or has its choice undone.
fn Twins.work(edit self, edit rng: random.Rng) {
  if @sent.books.lines.is_empty() { return }
  line = rng.below(@sent.books.lines.size)
  id = @sent.books.store.order_of(line).id
  if @sent.books.lines[line].is_waiting() {
    possible = every_substitute(@sent.books, line) + [packs([])]
    chosen = possible[rng.below(possible.size)]
    choose(edit @kept, @kept.line_of(id), chosen)
    choose(edit @sent, line, chosen)
  } else if @sent.history.has(line) and rng.below(3) == 0 {
    undo(edit @kept, @kept.line_of(id))
    undo(edit @sent, line)
  } else {
    @sent.send(id)
  }
}

// One that has a loss is left out, since it may reach an order that has gone in the other twin.
fn Twins.recount(edit self, product: Size, count: Count) {
  kept = @kept.recounted(product, count + @sent.round.gone_count("R{product}"))
  if not kept.losses.is_empty() { return }
  @kept = kept
  @sent = @sent.recounted(product, count)
}

fn Twins.step(edit self, edit rng: random.Rng) {
  rice = rng.below(4)
  match rng.below(10) {
    0 => @restart()
    1 => @add_order(edit rng, rice)
    2 => @recount(rice, rng.below(4))
    else => @work(edit rng)
  }
}

test "whatever follows, each item is suggested what it would be if no order had gone" (seed: u64) {
  var rng = random.new(seed)
  for _ in 0..8 {
    var twins = Twins.new(edit rng)
    for _ in 0..24 {
      twins.step(edit rng)
      expect twins.sent.suggestions() == twins.kept.suggestions()
    }
  }
}
