// Why the warnings need only look at the items of one kind.
part of advice

spec fn are_waiting_items(books: Ledger, rivals: [Shortage]) -> Bool {
  (every each in rivals { plan.is_waiting_item(books, each) }) and plan.are_by_departure(rivals)
}

// A substitute can only take options from the items of its own kind.
proof fn only_rivals_lose(books: Ledger, line: Size, packs: Packs, other: Size, kind: Text) {
  require books.waits_for(line, kind), books.allows(line, packs), strands(books, packs, other)

  claim books.waits_for(other, kind)

  if not books.waits_for(other, kind) {
    rules.supply_grows(
      books.store.value,
      books.lines[other],
      books.free,
      rules.left_after(books.free, packs),
    )
  }
}
