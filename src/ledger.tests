import ./fixtures { packs, rice_shop, sold_out }

fn two_orders() -> Ledger {
  rice_shop(
    [
      "Basmati,1 kg,3.00,0,vegan;nut-free",
      "Small,500 g,1.75,3,vegan;nut-free",
      "Plain,1 kg,1.90,4,vegan",
      "Drink,1 l,1.00,5,vegan;nut-free",
      "Sample,100 g,0.10,9,",
    ],
    ["Ann,,1", "Bo,vegan;nut-free,1"],
  )
}

fn charge_after(counts: [(Size, Count)]) -> Int? {
  var books = two_orders()
  books.choose(0, packs(counts))
  books.lines[0].choice?.charge
}

test "a cheaper substitute costs less, and a dearer one costs the same" {
  expect charge_after([(2, 1)]) == 190
  expect charge_after([(1, 2)]) == 300
  expect charge_after([(2, 2)]) == 300
  expect charge_after([]) == 0
}

test "half the amount costs at most half as much" { expect charge_after([(1, 1)]) == 150 }

test "every product in a substitute has to suit every restriction" {
  var books = two_orders()
  expect books.choose(1, packs([(2, 1)])) fails :unsuitable
  expect books.choose(1, packs([(1, 1), (2, 1)])) fails :unsuitable
  books.choose(1, packs([(1, 2)]))
}

test "a restriction that no label mentions rules out every substitute" {
  var books = rice_shop([sold_out, "Plain,1 kg,2,4,gluten-free"], ["Ann,glutenfree,1"])
  expect books.choose(0, packs([(1, 1)])) fails :unsuitable
}

test "a substitute is of the same kind and unit, and from half the amount to double" {
  var books = two_orders()
  expect books.choose(0, packs([(3, 1)])) fails :unsuitable
  expect books.choose(0, packs([(4, 4)])) fails :unfair_amount
  expect books.choose(0, packs([(2, 2), (4, 1)])) fails :unfair_amount

  var day = fixtures.sample()
  lentils = day.store.products.find_where(product => product.sku == "L500") else panic("no L500")
  expect day.choose(0, packs([(lentils, 2)])) fails :unsuitable
}

test "packs can't be promised twice, until the first choice is undone" {
  var books = two_orders()
  books.choose(0, packs([(1, 2)]))
  expect books.choose(0, packs([])) fails :not_waiting
  expect books.choose(1, packs([(1, 2)])) fails :not_on_shelf
  expect books.choose(1, packs([each((1, 0), (99, 1))])) fails :not_on_shelf

  books.undo(0)
  expect books == two_orders()
  books.choose(1, packs([(1, 2)]))
}

test "the largest price, count and size don't overflow" {
  products = ["A,1000 kg,1,0,", "B,1000 kg,10000000,100000,", "C,1000 kg,10000000,100000,"]
  var books = rice_shop(products, ["Ann,,100000"])
  books.choose(0, packs([(1, 100_000), (2, 100_000)]))
  expect books.lines[0].choice?.charge == 30_000_000
}

test "an order that's sent off takes its packs out of the store, and frees none" {
  var books = rice_shop(["Basmati,1 kg,3,1,", "Plain,1 kg,2,4,"], ["Ann,,2", "Bo,,1"])
  books.choose(0, packs([(1, 1)]))
  books.choose(1, packs([(1, 2)]))
  bos_line = books.lines[1]

  books.send_off(0)
  expect books.lines == [bos_line] and books.free == [0, 1]
  expect books.store.products.map(product => product.on_shelf) == [0, 3]
}
