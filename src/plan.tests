import random
import ./fixtures {
  SmallOrders, SmallShelf, every_substitute, packs, rice_shop, small_shop, sold_out,
}
import ./shop { Packs }

fn suggestions(books: Ledger) -> List<Packs> {
  plan = Outlook.new(books).plan
  books.queue().map(line => plan.held[line].packs)
}

test "a scarce pack is held for a later order that can have nothing else" {
  books = rice_shop([sold_out, "A,1 kg,2,1,vegan", "B,2 kg,5,1,"], ["Ann,,1", "Bo,vegan,1"])
  expect suggestions(books) == [packs([(2, 1)]), packs([(1, 1)])]
}

test "between orders with as many alternatives, the earlier departure wins" {
  books = rice_shop([sold_out, "A,1 kg,2,1,vegan"], ["Ann,vegan,1", "Bo,vegan,1"])
  expect suggestions(books) == [packs([(1, 1)]), packs([])]
}

test "a pack stays held once the other orders have no wider choice left" {
  var books =
    rice_shop([sold_out, "A,1 kg,2,1,vegan", "B,1 kg,1,1,"], ["Ann,,1", "Bo,,1", "Cy,vegan,1"])
  books.choose(0, packs([(2, 1)]))
  held = Outlook.new(books).plan.held
  expect held[1].packs.is_empty() and held[2].packs == packs([(1, 1)])
}

test "an order takes its second choice if that lets another be served" {
  books = rice_shop(
    [sold_out, "A,1 kg,1,1,vegan;halal", "B,1 kg,2,1,vegan", "C,1 kg,2,1,halal"],
    ["Ann,vegan,1", "Bo,halal,1", "Cy,halal,1"],
  )
  expect suggestions(books) == [packs([(2, 1)]), packs([(3, 1)]), packs([(1, 1)])]
}

test "an order doesn't make way if it would get less" {
  books = rice_shop(
    [sold_out, "A,1 kg,1,1,vegan;halal", "B,500 g,1,1,vegan", "C,1 kg,2,1,halal"],
    ["Ann,vegan,1", "Bo,halal,1", "Cy,halal,1"],
  )
  expect suggestions(books) == [packs([(1, 1)]), packs([(3, 1)]), packs([])]
}

test "making way for one order doesn't let a later one keep what would do for an earlier" {
  books = rice_shop(
    [
      sold_out,
      "A,200 g,0,1,vegan;halal",
      "B,1300 g,2,1,halal",
      "C,1500 g,3,3,vegan;halal",
      "D,200 g,3,3,vegan",
    ],
    ["Ann,vegan,2", "Bo,vegan,2", "Cy,vegan;halal,2", "Di,halal,2"],
  )
  expect suggestions(books).all(each => not each.is_empty())
}

test "a pack that's left behind by making way goes to an order that had only half" {
  books = rice_shop(
    [
      sold_out,
      "A,1 kg,1,2,vegan;halal;kosher",
      "B,2 kg,3,1,vegan",
      "C,500 g,1,1,halal;kosher",
      "D,500 g,1,1,kosher",
    ],
    ["Ann,vegan,2", "Bo,halal,1", "Cy,kosher,1"],
  )
  expect suggestions(books) == [packs([(2, 1)]), packs([(1, 1)]), packs([(1, 1)])]
}

test "the suggestions can all be taken, and what's left is of no use to those refunded" (
  shelf: SmallShelf,
  orders: SmallOrders,
) {
  var books = small_shop(shelf, orders)
  plan = Outlook.new(books).plan
  for line, basket in plan.held {
    if not basket.packs.is_empty() { books.choose(line, basket.packs) }
  }

  expect books.free == plan.left
  expect books.queue().all(line => every_substitute(books, line).is_empty())
}

// The products in `free` that suit the line and aren't over double, counted without a Shortage.
fn usable_products(books: Ledger, line: Size, free: Stock) -> Int {
  var count = 0
  for at, product in books.store.products {
    is_suitable = books.store.order_of(line).diet.all(need => product.suits.has(need))
    if free[at] > 0 and is_suitable and product.size.amount <= 2 * books.wanted(line) { count += 1 }
  }

  count
}

// The waiting lines that have a substitute, in turn. `start` is the stock before any choice.
fn turns_by_hand(books: Ledger, start: Stock) -> List<Size> {
  books.queue()
    .filter(line => books.lines[line].is_waiting() and not every_substitute(books, line).is_empty())
    .sorted_by(
      line => (usable_products(books, line, books.free), usable_products(books, line, start), line)
    )
}

// Takes the suggestions in turn. Each has to hold as much as the item would get, from the packs
// that are left by then, if nobody else were waiting.
fn take_in_turn(take books: Ledger, start: Stock) {
  outlook = Outlook.new(books)
  for line in turns_by_hand(books, start) {
    shortage = outlook.waiting["rice"].first_where(each => each.line == line) else panic("it waits")
    alone = shortage.shortlist(books, books.free, 1).first()?.amount else 0
    expect outlook.plan.covered(shortage) >= min(alone, shortage.wanted)

    held = outlook.plan.held[line].packs
    expect held.is_empty() == every_substitute(books, line).is_empty()
    books.choose(line, held)
  }
}

test "taken in turn, each item is suggested as much as it would get from what's left" (
  shelf: SmallShelf,
  orders: SmallOrders,
  pick: u8,
) {
  start = small_shop(shelf, orders)
  var books = copy start

  // A choice first, so that the alternatives now differ from those at the start.
  if every_substitute(books, 0).get(pick % 4) is some(chosen) { books.choose(0, chosen) }
  take_in_turn(books, start.free)
}

// Few packs, and diets that overlap, so that orders often get less and often make way.
fn crowded_shop(edit rng: random.Rng) -> Ledger {
  diets = ["vegan", "halal", "kosher"]
  var products: List<Text> = [sold_out], orders = List<Text>()
  for _ in 0..5 {
    (grams, price, count) = (500 * rng.between(1, 4), rng.between(1, 3), rng.between(1, 2))
    suits = rng.sample(diets, rng.between(1, 3)).join(";")
    products.push("P,{grams} g,{price},{count},{suits}")
  }

  for _ in 0..5 { orders.push("C,{diets[rng.below(3)]},{rng.between(1, 2)}") }
  rice_shop(products.map(row => row[..]), orders.map(row => row[..]))
}

test "making way leaves no item with less than it would get in its turn" (seed: u64) {
  var rng = random.new(seed)
  for _ in 0..20 {
    books = crowded_shop(edit rng)
    take_in_turn(books, books.free)
  }
}

// Every mix of these packs that holds the line's whole amount. No pack is added to one that does
// already, since that could only rank it lower.
fn whole_mixes(books: Ledger, line: Size, counts: Stock) -> List<Basket> {
  var short: List<Basket> = [Basket {}], whole = List<Basket>()
  for product, most in counts {
    for earlier in 0..short.size {
      var mix = short[earlier]
      for count in 1..=most {
        mix.packs[product] = count
        mix.amount += books.store.products[product].size.amount
        if mix.amount >= books.wanted(line) {
          whole.push(mix)
          break
        }

        short.push(mix)
      }
    }
  }

  whole.filter(mix => books.refusal(line, mix.packs) is none)
}

// No item could have a better whole mix from its own packs and those that are held for nobody.
fn expect_best_mixes(books: Ledger) {
  outlook = Outlook.new(books)
  for shortage in outlook.waiting["rice"] {
    held = outlook.plan.held[shortage.line]
    var unwanted = copy outlook.plan.left
    stock.put_back(edit unwanted, held.packs)
    best = whole_mixes(books, shortage.line, unwanted).map(mix => shortage.rank(books, mix)).min()
      else continue
    expect not held.packs.is_empty() and shortage.rank(books, held) <= best
  }
}

// Rices at 1.50 to 6.00 a kilo with up to `most` packs each, and orders for up to 3 kg.
fn priced_shop(
  edit rng: random.Rng,
  sizes: [Int],
  rices: Int,
  most: Int,
  customers: Int,
) -> Ledger {
  diets = ["vegan", "halal", "kosher"].first_items(customers)
  var products: List<Text> = [sold_out], orders = List<Text>()
  for _ in 0..rices {
    grams = sizes[rng.below(sizes.size)]
    price = measures.money(grams * rng.between(150, 600) / 1000)
    suits = rng.sample(diets, rng.between(1, diets.size)).join(";")
    products.push("P,{grams} g,{price},{rng.between(1, most)},{suits}")
  }

  for _ in 0..customers {
    orders.push("C,{diets[rng.below(diets.size)]},{rng.between(1, 3)}")
  }

  rice_shop(products.map(row => row[..]), orders.map(row => row[..]))
}

const usual_sizes = [250, 300, 400, 454, 500, 750, 1000, 2000]

test "no whole mix of packs that nobody else wants outranks a suggestion" (seed: u64) {
  var rng = random.new(seed)
  for round in 0..20 {
    rices = rng.between(3, 8)
    expect_best_mixes(priced_shop(edit rng, usual_sizes, rices, most: 4, customers: 1 + round % 5))
  }
}

test "eight products in packs of 250 g or more aren't too many to weigh" {
  var rng = random.new(each(1..=12))
  sizes = [250, 250, 255, 270, 271, 290, 333]
  expect_best_mixes(priced_shop(edit rng, sizes, rices: 8, most: each(3, 6, 14), customers: 1))
}
