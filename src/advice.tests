import ./fixtures {
  SmallOrders, SmallShelf, every_substitute, packs, rice_shop, small_shop, sold_out,
}

fn offers(books: Ledger, line: Size) -> List<Offer> { offers_for(books, Outlook.new(books), line) }

test "the better pack is offered second, with a warning, if it's another order's only option" {
  books = rice_shop([sold_out, "A,1 kg,2,1,vegan", "B,2 kg,5,1,"], ["Ann,,1", "Bo,vegan,1"])
  [safe, tempting] = offers(books, 0) else panic("there are two offers")
  expect safe.is_suggested and safe.basket.packs == packs([(2, 1)]) and safe.warnings.is_empty()
  expect safe.charge == 300 and safe.store_pays == 200
  expect not tempting.is_suggested
    and tempting.warnings == [Warning { line: 1, harm: :only_option }]
}

test "even the suggestion has a warning if two orders share their only option" {
  books = rice_shop([sold_out, "A,1 kg,2,1,"], ["Ann,,1", "Bo,,1"])
  [offer] = offers(books, 0) else panic("there's one offer")
  expect offer.is_suggested and offer.warnings == [Warning { line: 1, harm: :only_option }]
}

test "taking one of two packs that two orders need leaves the later one out" {
  books =
    rice_shop([sold_out, "A,1 kg,2,2,vegan", "B,2 kg,5,1,"], ["Ann,,1", "Bo,vegan,1", "Cy,vegan,1"])
  expect offers(books, 0)[1].warnings == [Warning { line: 2, harm: :its_turn }]
}

test "there's a warning if another order would get less" {
  books = rice_shop([sold_out, "A,1 kg,2,2,vegan", "B,2 kg,5,1,"], ["Ann,,1", "Bo,vegan,2"])
  expect offers(books, 0)[1].warnings == [Warning { line: 1, harm: :some_amount }]
}

test "a smaller substitute is offered if it leaves enough for the others" {
  books = rice_shop([sold_out, "A,1 kg,2,2,"], ["Ann,,2", "Bo,,1"])
  [all, half] = offers(books, 0) else panic("there are two offers")
  expect all.warnings == [Warning { line: 1, harm: :only_option }]
  expect half.basket.amount == 1000 and half.warnings.is_empty()
}

test "leftovers don't push out a better offer if the suggestion hurts nobody" {
  expect offers(fixtures.sample(), 0).all(offer => offer.basket.amount == 1000)
}

test "the warnings say just what taking an offer does to the others" (
  shelf: SmallShelf,
  orders: SmallOrders,
  pick: u8,
) {
  books = small_shop(shelf, orders)
  line = pick % books.lines.size
  had_option = books.queue().map(other => not every_substitute(books, other).is_empty())
  offered = offers(books, line)
  expect offered.is_empty() != had_option[line]

  before = Outlook.new(books).plan
  for offer in offered {
    var after = copy books
    after.choose(line, offer.basket.packs)
    expect after.lines[line].choice?.charge == offer.charge

    next = Outlook.new(after).plan
    for other in books.queue().filter(each => each != line) {
      harm = offer.warnings.first_where(warning => warning.line == other)?.harm
      is_stranded = had_option[other] and every_substitute(after, other).is_empty()
      gets_less = next.held[other].amount < min(before.held[other].amount, books.wanted(other))
      expect (harm == :only_option) == is_stranded
      expect (harm is not none) == (is_stranded or gets_less)
    }
  }
}
