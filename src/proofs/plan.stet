// Why a plan keeps every item's turn.
part of plan

spec fn lists_stock(listed: [Size], products: [Product], is_stocked: [Bool], kind: Text) -> Bool {
  listed.all_distinct(product => product)
    and (every product in listed { product < products.size })
    and every at, product in products {
      if product.kind == kind and is_stocked.get(at) == true { listed.has(at) }
    }
}

pub spec fn is_waiting_item(books: Ledger, shortage: Shortage) -> Bool {
  shortage.describes(books, books.free) and rules.is_waiting(books.lines[shortage.line])
}

spec fn are_in_turn(books: Ledger, turns: [Shortage], free: [Count]) -> Bool {
  turns.all_distinct(each => each.line) and every j in 0..turns.size {
    every i in 0..j {
      turn_of(books, turns[i], free) < turn_of(books, turns[j], free)
    }
  }
}

spec fn Plan.holds_nothing_for(self, line: Size) -> Bool {
  @held.get(line) is some(basket) and basket.packs.is_empty()
}

// The line's basket is the only one that has changed, and it came out of what was left.
spec fn Plan.has_served(self, before: Plan, line: Size) -> Bool {
  (every other: Size {
    other == line or identical(@held.get(other), before.held.get(other))
  })
    and @held.get(line) is some(basket)
    and @left.size == before.left.size
    and every product, count in @left {
      count + (basket.packs.get(product) else 0)
        == before.left[product] + (before.held.get(line)?.packs.get(product) else 0)
    }
}

// The two plans agree about every other line, and every product that suits none of these.
spec fn Plan.differs_only_in(self, before: Plan, books: Ledger, rivals: [Shortage]) -> Bool {
  (every line: Size {
    rivals.any(each => each.line == line) or identical(@held.get(line), before.held.get(line))
  })
    and every product in 0..books.free.size {
      @left.get(product) == before.left.get(product) or any each in rivals {
        books.lines.get(each.line) is some(line) and rules.suits(books.store.value, line, product)
      }
    }
}

// Serving the item at `at` only moves packs from what's left to a turn that's after the earlier
// ones.
proof fn turn_is_kept(
  books: Ledger,
  before: Plan,
  after: Plan,
  turns: [Shortage],
  free: [Count],
  earlier: Int,
  at: Int,
) {
  require 0 <= earlier <= at < turns.size, are_in_turn(books, turns, free)
  require every each in turns { each.line < books.lines.size }, before.left.size == books.free.size
  require after.has_served(before, turns[at].line)
  require every later in at..turns.size { before.holds_nothing_for(turns[later].line) }
  require earlier == at or before.has_had_its_turn(books, turns[earlier], turns, free)
  require not after.holds_nothing_for(turns[at].line)
    or not rules.has_option(books.store.value, books.lines[turns[at].line], before.left)

  claim after.has_had_its_turn(books, turns[earlier], turns, free)

  (store, needy, line) = (books.store.value, turns[earlier], books.lines[turns[earlier].line])
  rules.supply_splits(store, line, before.left, after.left, after.held[turns[at].line].packs)
  sum_differs_at(
    turns,
    at,
    each => before.owed(books, needy, each, free),
    each => after.owed(books, needy, each, free),
  )
  if earlier == at {
    sum_bounds(turns, each => before.owed(books, needy, each, free), 0, 0)
  }
}

proof fn other_kinds_keep_turns(
  books: Ledger,
  before: Plan,
  after: Plan,
  kind: Text,
  rivals: [Shortage],
  other_kind: Text,
  others: [Shortage],
) {
  require kind != other_kind, after.differs_only_in(before, books, rivals)
  require every each in rivals { books.waits_for(each.line, kind) }
  require every each in others { books.waits_for(each.line, other_kind) }

  claim every needy in others {
    if before.has_had_its_turn(books, needy, others, books.free) {
      after.has_had_its_turn(books, needy, others, books.free)
    }
  } by {
    rules.supply_grows(books.store.value, books.lines[needy.line], after.left, before.left)
    sum_same(
      others,
      each => before.owed(books, needy, each, books.free),
      each => after.owed(books, needy, each, books.free),
    )
  }
}
