import ./fixtures { packs, rice_shop, sold_out }
import ./shop { Packs }

fn Batch.packs(self) -> List<Packs> {
  @chosen.map(line => copy (@books.lines[line].choice else panic("it was chosen for")).packs)
}

test "two items of an order that need the same pack get it and a refund, with no warning" {
  taken = Batch.new(rice_shop([sold_out, "A,1 kg,2,1,"], ["Ann,,1+1"]), 0)
  expect taken.packs() == [packs([(1, 1)]), packs([])] and taken.warnings.is_empty()
  expect taken.summary() == "Ann's order: 1 substituted, 1 refunded."
}

test "an item gets what's suggested once the one before it has its packs" {
  books = rice_shop(
    [sold_out, "A,1 kg,2,1,vegan", "B,1 kg,2,1,vegan;halal", "C,1 kg,2,1,halal"],
    ["Ann,halal,1", "Bo,halal,1", "Cy,vegan,1+1"],
  )
  expect Outlook.new(books).plan.held[3].packs.is_empty()

  // Once A is taken, Cy's second item has the fewest alternatives. C would do for Ann or for Bo.
  taken = Batch.new(books, 2)
  expect taken.packs() == [packs([(1, 1)]), packs([(2, 1)])] and taken.warnings.is_empty()
}

test "an earlier choice is neither changed nor counted" {
  var books = rice_shop([sold_out, "A,1 kg,2,9,"], ["Ann,,1", "Bo,,1+1+2", "Cy,,1"])
  books.choose(2, packs([]))
  taken = Batch.new(books, 1)
  expect taken.chosen == [1, 3] and taken.packs() == [packs([(1, 1)]), packs([(1, 2)])]
  expect [0, 2, 4].all(line => taken.books.lines[line] == books.lines[line])
  expect taken.summary() == "Bo's order: 2 substituted, 0 refunded."
}

test "a pack that's held for another order is left for it" {
  taken = Batch.new(rice_shop([sold_out, "A,1 kg,2,1,"], ["Ann,,1", "Bo,,1"]), 1)
  expect taken.packs() == [packs([])] and taken.warnings.is_empty()
}

test "there's a warning if the items together take all that other orders could have" {
  books = rice_shop([sold_out, "A,1 kg,2,2,"], ["Ann,,1+1", "Bo,,1", "Cy,vegan,1", "Di,,1"])
  expect Batch.new(books, 0).warnings
    == [Warning { line: 2, harm: :only_option }, Warning { line: 4, harm: :only_option }]
}
