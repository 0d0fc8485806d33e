import ./fixtures { SmallOrders, SmallShelf, every_substitute, packs, rice_shop, small_shop }

test "choices are the same after they're saved and restored" (
  shelf: SmallShelf,
  orders: SmallOrders,
  picks: [u8; 6],
) {
  var books = small_shop(shelf, orders), history = List<Size>()
  for line in reverse 0..orders.size {
    possible = every_substitute(books, line) + [packs([])]
    books.choose(line, possible.get(picks[line] % (possible.size + 1)) else continue)
    history.push(line)
  }

  var reopened = small_shop(shelf, orders)
  expect restore(edit reopened, encode(books, history)) == Restored { history }
  expect reopened == books
}

const gone = "Gone,1 kg,3,0,"

// Ann was given two small packs and Bo was refunded, and then the files were changed to these.
fn dropped_after_edit(products: [Str], ann: Str = "Ann,,1") -> List<Text> {
  var before = rice_shop([gone, "Small,500 g,1,2,"], ["Ann,,1", "Bo,,1"])
  before.choose(0, packs([(1, 2)]))
  before.choose(1, packs([]))

  var after = rice_shop(products, [ann, "Bo,,1"])
  restored = restore(edit after, encode(before, [0, 1]))
  expect restored.history.has(1) and after.lines[0].is_waiting() != restored.dropped.is_empty()
  restored.dropped
}

test "a choice that no longer fits the files is dropped, and the others stay" {
  expect dropped_after_edit([gone, "Small,500 g,1,9,"]).is_empty()
  expect dropped_after_edit([gone, "Small,500 g,1,1,"]) == ["Order 1, R0: those packs aren't free"]
  expect dropped_after_edit([gone, "Small,500 g,1.10,2,"]) == ["Order 1, R0: its price has changed"]
  expect dropped_after_edit([gone]) == ["Order 1, R0: a product is no longer listed"]
  expect dropped_after_edit([gone, "Small,500 g,1,2,"], "Ann,,2")
    == ["Order 1, R0: what's missing has changed"]
  expect dropped_after_edit([gone, "Small,500 g,1,2,"], "Ann,vegan,1")
    == ["Order 1, R0: a product is of another kind, or doesn't suit the diet"]
}

test "a choice that's in the file twice is made once" {
  var books = rice_shop([gone, "Small,500 g,1,4,"], ["Ann,,1"])
  books.choose(0, packs([(1, 2)]))
  file = encode(books, [0, 0])
  books.undo(0)
  expect restore(edit books, file).history == [0] and books.free == [0, 2]
}
