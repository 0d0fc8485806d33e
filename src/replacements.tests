import ./fixtures {
  SmallOrders, SmallShelf, every_substitute, packs, rice_shop, small_shop, sold_out,
}

fn first_shortage(books: Ledger) -> Shortage {
  Shortage.new(books, 0, List.filled_by(books.free.size, product => product))
}

// The replacements for 1 kg at 3.00, from these products, which are numbered from 1.
fn best_from(products: [Str], order: Str = "Ann,,1") -> List<Packs> {
  var shelf: List<Str> = [sold_out]
  shelf.extend(products)
  books = rice_shop(shelf, [order])
  first_shortage(books).shortlist(books, books.free, 4).map(basket => basket.packs)
}

test "smaller packs are combined to the exact amount" {
  expect best_from(["A,500 g,1.50,9,"]) == [packs([(1, 2)])]
  expect best_from(["A,500 g,1.50,1,", "B,250 g,0.75,2,"])[0] == packs([(1, 1), (2, 2)])
  expect best_from(["A,400 g,1.20,9,", "B,300 g,0.90,9,"])[0] == packs([(1, 1), (2, 2)])
  expect best_from(["A,200 g,1,1,", "B,200 g,1,1,", "C,100 g,1,1,"])
    == [packs([(1, 1), (2, 1), (3, 1)])]
}

test "one pack beats two, and then the cheaper brand wins" {
  expect best_from(["A,500 g,1,2,", "B,1 kg,2.90,1,", "C,1 kg,2.50,1,"])
    == [packs([(3, 1)]), packs([(2, 1)]), packs([(1, 2)])]
}

test "a little too much beats a little too little, which beats double" {
  expect best_from(["A,2 kg,3,1,", "B,900 g,2,1,", "C,1100 g,3,1,"])
    == [packs([(3, 1)]), packs([(2, 1)]), packs([(1, 1)])]
}

test "a luxury brand that the store would pay for loses to a near fit" {
  expect best_from(["A,1 kg,9,1,", "B,900 g,2,1,"]) == [packs([(2, 1)]), packs([(1, 1)])]
}

test "nothing is offered that breaks the diet, or is under half or over double" {
  expect best_from(["A,1 kg,1,9,halal", "B,499 g,1,1,vegan", "C,2001 g,1,9,vegan"], "Ann,vegan,1")
    .is_empty()
}

test "the search agrees with trying every combination" (shelf: SmallShelf, orders: SmallOrders) {
  books = small_shop(shelf, orders)
  shortage = first_shortage(books)
  possible = every_substitute(books, 0)
  found = shortage.quick_baskets(books.free)
  expect found.all(
    basket => possible.has(basket.packs) and basket.amount == books.store.amount_of(basket.packs)
  )
  expect shortage.has_option(books.free) == not possible.is_empty()

  most_possible = possible.map(each => min(books.store.amount_of(each), shortage.wanted)).max()
  expect found.map(basket => min(basket.amount, shortage.wanted)).max() == most_possible
}

test "the best whole mix is offered, even if a smaller one ranks higher" {
  rices: [Str] = ["A,750 g,2.22,4,", "B,400 g,0.66,2,", "C,500 g,2.54,2,", "D,1990 g,5,1,"]
  expect best_from(rices, "Ann,,2")[..2] == [packs([(4, 1)]), packs([(1, 1), (2, 2), (3, 1)])]
}

test "with far too many mixes to weigh, there's still a whole one" {
  rices = List.filled_by(60, at => "P,{100 + 2 * at} g,{50 + at},9,")
  books = rice_shop(["Basmati,1001 g,3,0,"] + rices.map(row => row[..]), ["Ann,,25"])
  mix = first_shortage(books).better_whole_mix(books, books.free, (F64.infinity(), 0))
  expect mix is some(found) and found.amount >= 25_025
}
