// Shares the free packs among the waiting items, so that scarce stock is held for the orders with
// the fewest alternatives. A plan only suggests, and promises nothing.
import ./ledger { Ledger }
import ./measures { Count }
import ./replacements { Basket, Shortage }
import ./rules
import ./shop { Product }
import ./stock { Stock }

spec fn lists_stock(listed: [Size], products: [Product], free: [Count], kind: Text) -> Bool {
  listed.all_distinct(product => product)
    and (every product in listed { product < products.size })
    and every at, product in products {
      if product.kind == kind and (free.get(at) else 0) > 0 { listed.has(at) }
    }
}

// The positions of the products that have a pack in `free`, by kind.
pub fn stocked_by_kind(books: Ledger, free: Stock) -> Map<Text, List<Size>> {
  claim every kind: Text {
    lists_stock(result.get(kind) else [], books.store.products, free, kind)
  }

  var kinds = Map<Text, List<Size>>()
  for at, product in books.store.products {
    invariant every kind: Text {
      lists_stock(kinds.get(kind) else [], books.store.products[..at], free, kind)
    }

    if free[at] > 0 { kinds.get_or_insert(product.kind, []).push(at) }
  }

  kinds
}

fn stock_before_choices(books: Ledger) -> Stock {
  claim result.size == books.free.size and every at, free in books.free { result[at] >= free }

  var spare = books.free
  for line in books.lines {
    invariant spare.size == books.free.size and every at, free in books.free { spare[at] >= free }

    if line.choice is some(made) { stock.put_back(edit spare, made.packs) }
  }

  spare
}

// These are the waiting items of one kind among the first `end` lines, in order of departure.
pub spec fn are_rivals(books: Ledger, rivals: [Shortage], kind: Text, end: Int) -> Bool {
  (every each in rivals {
    each.describes(books, books.free) and each.line < end and books.waits_for(each.line, kind)
  })
    and (every j in 0..rivals.size {
      every i in 0..j { rivals[i].line < rivals[j].line }
    })
    and every line in 0..end {
      if books.waits_for(line, kind) { rivals.any(each => each.line == line) }
    }
}

// Only items of one kind compete for packs.
pub fn waiting_by_kind(books: Ledger) -> Map<Text, List<Shortage>> {
  claim every kind: Text {
    are_rivals(books, result.get(kind) else [], kind, books.lines.size)
  }

  stocked = stocked_by_kind(books, stock_before_choices(books))
  var waiting = Map<Text, List<Shortage>>()
  for at, line in books.lines {
    invariant every each: Text { are_rivals(books, waiting.get(each) else [], each, at) }

    if not line.is_waiting() { continue }
    kind = books.store.product_of(at).kind
    waiting.get_or_insert(kind, []).push(Shortage.new(books, at, stocked.get(kind) else []))
  }

  waiting
}

// `held` has a basket for each waiting line, which is empty if the suggestion is a refund. `left`
// is the stock that's held for nobody.
pub type Plan { pub readonly held: Map<Size, Basket>, pub readonly left: Stock }
  // No pack is held twice, and none goes astray.
  claim every method {
    @left.size == (old @left).size
      and every product in 0..@left.size { @total(product) == (old self).total(product) }
  }

pub spec fn Plan.total(self, product: Size) -> Int {
  @held.entry_list().sum(hold => hold.value.packs.get(product) else 0) + (@left.get(product) else 0)
}

// The basket is empty, or a substitute for the line.
pub spec fn is_suggestion(books: Ledger, line: Size, basket: Basket) -> Bool {
  line < books.lines.size
    and basket.amount == rules.amount_in(books.store.value, basket.packs)
    and (basket.packs.is_empty()
      or rules.is_substitute(books.store.value, books.lines[line], basket.packs))
}

pub spec fn Plan.suits(self, books: Ledger) -> Bool {
  every line, basket in @held { is_suggestion(books, line, basket) }
}

pub fn Plan.new(take free: Stock) -> Plan { Plan { held: Map(), left: free } }

// Adds all the waiting items of one kind, which are listed in order of departure.
pub fn Plan.share_out(edit self, books: Ledger, rivals: [Shortage]) {
  proved require @suits(books), every each in rivals { each.describes(books, books.free) }

  claim @suits(books)

  // Without the second key, a restricted order would lose its hold as soon as the other orders had
  // used up their wider choice.
  turns = rivals.sorted_by(shortage => (shortage.alternatives(@left), shortage.candidate_count()))
  for shortage in turns { @hold_best(books, shortage) }

  for needy in turns {
    for _, holder in reverse turns {
      if @covered(needy) == needy.wanted { break }
      if @could_make_way(holder, needy) { @try_to_make_way(books, holder, needy) }
    }
  }

  // An order that made way may have left packs behind.
  for shortage in turns {
    if @covered(shortage) == 0 { @hold_best(books, shortage) }
  }
}

// How much of the missing amount is held for the item.
pub fn Plan.covered(self, shortage: Shortage) -> Int {
  min(@held[shortage.line].amount, shortage.wanted)
}

// The basket takes the place of any that the line had.
fn Plan.hold(edit self, line: Size, take basket: Basket) {
  stock.take_out(edit @left, basket.packs)
  if @held.put(line, basket) is some(earlier) { stock.put_back(edit @left, earlier.packs) }
}

fn Plan.hold_best(edit self, books: Ledger, shortage: Shortage, at_least: Int = 0) {
  proved require @suits(books), shortage.describes(books, books.free)

  claim @suits(books)

  best = shortage.baskets(@left)
      .filter(basket => basket.amount >= at_least)
      .min_by(basket => shortage.rank(books, basket))
    else Basket {}
  prove is_suggestion(books, shortage.line, best) by {
    if shortage.is_replaced_by(best) {
      replacements.replacement_is_substitute(shortage, books, best)
    }
  }

  @hold(shortage.line, best)
}

fn Plan.release(edit self, line: Size) -> Basket {
  basket = replace(edit @held[line], Basket {})
  stock.put_back(edit @left, basket.packs)
  basket
}

// Whether `holder` has a pack that `needy` could use, and could itself use one that `needy` can't.
fn Plan.could_make_way(self, holder: Shortage, needy: Shortage) -> Bool {
  @held[holder.line].packs.any((product, _) => needy.can_use(product))
    and holder.has_more_choice_than(needy, @left)
}

// Lets `needy` choose before `holder`. That stands only if it gets more, and `holder` no less.
fn Plan.try_to_make_way(edit self, books: Ledger, holder: Shortage, needy: Shortage) {
  proved require @suits(books),
    holder.describes(books, books.free),
    needy.describes(books, books.free)

  claim @suits(books)

  (holder_had, needy_had) = (@covered(holder), @covered(needy))
  (holder_basket, needy_basket) = (@release(holder.line), @release(needy.line))
  @hold_best(books, needy)
  @hold_best(books, holder, at_least: holder_had)
  if @covered(needy) > needy_had and @covered(holder) >= holder_had { return }

  _ = (@release(holder.line), @release(needy.line))
  @hold(holder.line, holder_basket)
  @hold(needy.line, needy_basket)
}

// Everything that the picker is shown about the waiting items follows from this.
pub data Outlook { waiting: Map<Text, List<Shortage>>, plan: Plan }

// It has every waiting item, and its suggestions are substitutes that the free packs can cover all
// at once.
pub spec fn Outlook.describes(self, books: Ledger) -> Bool {
  (every kind: Text {
    are_rivals(books, @waiting.get(kind) else [], kind, books.lines.size)
  })
    and @plan.suits(books)
    and every product, free in books.free { @plan.total(product) == free }
}

pub fn Outlook.new(books: Ledger) -> Outlook {
  claim result.describes(books)

  waiting = waiting_by_kind(books)
  var plan = Plan.new(books.free)
  for _, rivals in waiting { plan.share_out(books, rivals) }
  Outlook { waiting, plan }
}
