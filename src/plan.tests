import ./fixtures { SmallOrders, SmallShelf, every_substitute, packs, rice_shop, small_shop }
import ./shop { Packs }

const gone = "Gone,1 kg,3,0,"

fn suggestions(books: Ledger) -> List<Packs> {
  plan = Outlook.new(books).plan
  books.queue().map(line => plan.held[line].packs)
}

test "a scarce pack is held for a later order that can have nothing else" {
  books = rice_shop([gone, "A,1 kg,2,1,vegan", "B,2 kg,5,1,"], ["Ann,,1", "Bo,vegan,1"])
  expect suggestions(books) == [packs([(2, 1)]), packs([(1, 1)])]
}

test "between orders with as many alternatives, the earlier departure wins" {
  books = rice_shop([gone, "A,1 kg,2,1,vegan"], ["Ann,vegan,1", "Bo,vegan,1"])
  expect suggestions(books) == [packs([(1, 1)]), packs([])]
}

test "a pack stays held once the other orders have no wider choice left" {
  var books =
    rice_shop([gone, "A,1 kg,2,1,vegan", "B,1 kg,1,1,"], ["Ann,,1", "Bo,,1", "Cy,vegan,1"])
  books.choose(0, packs([(2, 1)]))
  held = Outlook.new(books).plan.held
  expect held[1].packs.is_empty() and held[2].packs == packs([(1, 1)])
}

test "an order takes its second choice if that lets another be served" {
  books = rice_shop(
    [gone, "A,1 kg,1,1,vegan;halal", "B,1 kg,2,1,vegan", "C,1 kg,2,1,halal"],
    ["Ann,vegan,1", "Bo,halal,1", "Cy,halal,1"],
  )
  expect suggestions(books) == [packs([(2, 1)]), packs([(3, 1)]), packs([(1, 1)])]
}

test "an order doesn't make way if it would get less" {
  books = rice_shop(
    [gone, "A,1 kg,1,1,vegan;halal", "B,500 g,1,1,vegan", "C,1 kg,2,1,halal"],
    ["Ann,vegan,1", "Bo,halal,1", "Cy,halal,1"],
  )
  expect suggestions(books) == [packs([(1, 1)]), packs([(3, 1)]), packs([])]
}

test "the suggestions can all be taken, and what's left is of no use to those refunded" (
  shelf: SmallShelf,
  orders: SmallOrders,
) {
  var books = small_shop(shelf, orders)
  plan = Outlook.new(books).plan
  for line, basket in plan.held {
    if not basket.packs.is_empty() { books.choose(line, basket.packs) }
  }

  expect books.free == plan.left
  expect books.queue().all(line => every_substitute(books, line).is_empty())
}
