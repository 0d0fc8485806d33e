// Shares the free packs among the waiting items, so that scarce stock is held for the orders with
// the fewest alternatives. A plan only suggests, and promises nothing.
part proofs/plan

import ./ledger { Ledger, Line }
import ./measures { Count }
import ./replacements { Basket, Shortage }
import ./rules
import ./shop { Product }
import ./stock { Stock }

// The positions of the products that are marked in `is_stocked`, by kind.
pub fn stocked_by_kind(books: Ledger, is_stocked: [Bool]) -> Map<Text, List<Size>> {
  claim every kind: Text {
    lists_stock(result.get(kind) else [], books.store.products, is_stocked, kind)
  }

  var kinds = Map<Text, List<Size>>()
  for at, product in books.store.products {
    invariant every kind: Text {
      lists_stock(kinds.get(kind) else [], books.store.products[..at], is_stocked, kind)
    }

    if is_stocked[at] { kinds.get_or_insert(product.kind, []).push(at) }
  }

  kinds
}

pub spec fn are_by_departure(rivals: [Shortage]) -> Bool {
  every j in 0..rivals.size {
    every i in 0..j { rivals[i].line < rivals[j].line }
  }
}

// These are the waiting items of one kind among the first `end` lines, in order of departure.
pub spec fn are_rivals(books: Ledger, rivals: [Shortage], kind: Text, end: Int) -> Bool {
  (every each in rivals {
    each.describes(books, books.free) and each.line < end and books.waits_for(each.line, kind)
  })
    and are_by_departure(rivals)
    and every line in 0..end {
      if books.waits_for(line, kind) { rivals.any(each => each.line == line) }
    }
}

// Only items of one kind compete for packs.
pub fn waiting_by_kind(books: Ledger) -> Map<Text, List<Shortage>> {
  claim every kind: Text {
    are_rivals(books, result.get(kind) else [], kind, books.lines.size)
  }

  stocked = stocked_by_kind(books, books.spare_before_choices())
  var waiting = Map<Text, List<Shortage>>()
  for at, line in books.lines {
    invariant every each: Text { are_rivals(books, waiting.get(each) else [], each, at) }

    if not line.is_waiting() { continue }
    kind = books.store.product_of(at).kind
    waiting.get_or_insert(kind, []).push(Shortage.new(books, at, stocked.get(kind) else []))
  }

  waiting
}

// `held` has a basket for each waiting line, which is empty if the suggestion is a refund. `left`
// is the stock that's held for nobody.
pub type Plan { pub readonly held: Map<Size, Basket>, pub readonly left: Stock }
  // No pack is held twice, and none goes astray.
  claim every method {
    @left.size == (old @left).size
      and every product in 0..@left.size { @total(product) == (old self).total(product) }
  }

pub spec fn Plan.total(self, product: Size) -> Int {
  @held.entry_list().sum(hold => hold.value.packs.get(product) else 0) + (@left.get(product) else 0)
}

// The basket is empty, or a substitute for the line.
pub spec fn is_suggestion(books: Ledger, line: Size, basket: Basket) -> Bool {
  line < books.lines.size
    and basket.amount == rules.amount_in(books.store.value, basket.packs)
    and (basket.packs.is_empty()
      or rules.is_substitute(books.store.value, books.lines[line], basket.packs))
}

// Each hold is a suggestion for its line, and together they take no more packs than are free.
pub spec fn Plan.suits(self, books: Ledger) -> Bool {
  (every line, basket in @held { is_suggestion(books, line, basket) })
    and @left.size == books.free.size
    and every product, free in books.free { @total(product) <= free }
}

// An item's place in the order of turns: by its alternatives now, by those that it began with, and
// then by departure.
spec fn turn_of(books: Ledger, shortage: Shortage, free: [Count]) -> (Int, Int, Int) {
  now = if books.lines.get(shortage.line) is some(line) {
    rules.alternatives(books.store.value, line, free)
  } else {
    0
  }

  (now, shortage.first_alternatives(), shortage.line)
}

// How much `needy` could use of what's held for `holder`, if that one's turn comes after its own.
spec fn Plan.owed(self, books: Ledger, needy: Shortage, holder: Shortage, free: [Count]) -> Int {
  if turn_of(books, needy, free) < turn_of(books, holder, free)
      and books.lines.get(needy.line) is some(line)
      and @held.get(holder.line) is some(basket) {
    rules.usable_in(books.store.value, line, basket.packs)
  } else {
    0
  }
}

// The item has a substitute held for it, unless none could be made from the packs that are held for
// nobody, together with all that are held for the items whose turn comes after its own.
spec fn Plan.has_had_its_turn(
  self,
  books: Ledger,
  needy: Shortage,
  rivals: [Shortage],
  free: [Count],
) -> Bool {
  @held.get(needy.line) is some(basket)
    and books.lines.get(needy.line) is some(line)
    and (not basket.packs.is_empty()
      or 2 * (
        rules.supply(books.store.value, line, @left)
          + rivals.sum(each => @owed(books, needy, each, free))
      ) < rules.missing_amount(books.store.value, line))
}

pub fn Plan.new(take free: Stock) -> Plan { Plan { held: Map(), left: free } }

fn in_turn(books: ProofOnly<Ledger>, rivals: [Shortage], free: Stock) -> List<Shortage> {
  proved require every each in rivals { each.describes(books, free) }
  proved require are_by_departure(rivals)

  claim is_permutation(result, rivals) and are_in_turn(books, result, free)

  prove every each in rivals { turn_of(books, each, free).0 == each.products_free(free) } by {
    replacements.alternatives_are_exact(each, books, free)
  }

  // Without the second key, a restricted order would lose its hold as soon as the other orders had
  // used up their wider choice.
  rivals.sorted_by(shortage => (shortage.alternatives(free), shortage.candidate_count()))
}

// Adds all the waiting items of one kind. Their turns go by their alternatives among `free`.
pub fn Plan.share_out(edit self, books: Ledger, rivals: [Shortage], free: Stock) {
  proved require @suits(books),
    every each in rivals { is_waiting_item(books, each) and each.describes(books, free) }
  proved require are_by_departure(rivals)

  claim @suits(books) and @differs_only_in(old self, books, rivals)
  claim every needy in rivals { @has_had_its_turn(books, needy, rivals, free) }

  turns = in_turn(proof_only(books), rivals, free)

  // Taking turns gives a fair plan, but one order's first choice may be all that another can use.
  @hold_in_turn(books, turns)
  @make_way(books, turns)

  // The other passes repair what making way leaves: packs that nobody holds, items that have less
  // than their turn would give them, and mixes that a freed pack would improve.
  @hand_out_leftovers(books, turns)

  // A better mix frees packs too, so the turns are checked again after it, and have the last word.
  // This ends, since the first turn to change in each pass gets more, or else a better rank.
  loop {
    invariant @suits(books) and @differs_only_in(old self, books, rivals)

    @hold_again_in_turn(books, turns, proof_only(free))
    if not @improve_mixes(books, turns) { return }
  }
}

// Each item gets its best replacement from the packs that the earlier turns leave.
fn Plan.hold_in_turn(edit self, books: Ledger, turns: [Shortage]) {
  proved require @suits(books), every each in turns { is_waiting_item(books, each) }

  claim @suits(books) and @differs_only_in(old self, books, turns)

  for shortage in turns { @hold_best(books, shortage) }
}

// For each item that's short, asks the others to move to their second choice, last turn first.
fn Plan.make_way(edit self, books: Ledger, turns: [Shortage]) {
  proved require @suits(books), every each in turns { is_waiting_item(books, each) }

  claim @suits(books) and @differs_only_in(old self, books, turns)

  for needy in turns {
    for _, holder in reverse turns {
      if @covered(needy) == needy.wanted { break }
      if @could_make_way(holder, needy) { @try_to_make_way(books, holder, needy) }
    }
  }
}

// An order that made way may have left packs behind, which go to the items that are still short.
fn Plan.hand_out_leftovers(edit self, books: Ledger, turns: [Shortage]) {
  proved require @suits(books), every each in turns { is_waiting_item(books, each) }

  claim @suits(books) and @differs_only_in(old self, books, turns)

  for shortage in turns { @hold_more(books, shortage) }
}

// Making way can leave an item short, while a later one holds packs that would now do for it. So
// each item takes its turn once more, from its basket if that's still there to be had.
fn Plan.hold_again_in_turn(edit self, books: Ledger, turns: [Shortage], free: ProofOnly<Stock>) {
  proved require @suits(books),
    are_in_turn(books, turns, free),
    every each in turns { is_waiting_item(books, each) }

  claim @suits(books) and @differs_only_in(old self, books, turns)
  claim every needy in turns { @has_had_its_turn(books, needy, turns, free) }

  var baskets = List<Basket>()
  for at, shortage in turns {
    invariant @suits(books) and @differs_only_in(old self, books, turns)
    invariant baskets.size == at and every i in 0..at {
      is_suggestion(books, turns[i].line, baskets[i]) and @holds_nothing_for(turns[i].line)
    }

    baskets.push(@release(shortage.line))
  }

  for at, shortage in turns {
    invariant @suits(books) and @differs_only_in(old self, books, turns)
    invariant every later in at..turns.size { @holds_nothing_for(turns[later].line) }

    spec before = self
    basket = baskets[at]
    if not basket.packs.is_empty()
        and basket.packs.all((product, count) => count <= @left[product]) {
      @hold(shortage.line, basket)
    }

    @hold_more(books, shortage)
    prove every earlier in 0..at + 1 { @has_had_its_turn(books, turns[earlier], turns, free) } by {
      turn_is_kept(books, before, self, turns, free, earlier, at)
    }
  }
}

// Gives each item any better whole mix of its own packs and those that are held for nobody. Returns
// whether that changed anything.
fn Plan.improve_mixes(edit self, books: Ledger, turns: [Shortage]) -> Bool {
  proved require @suits(books), every each in turns { is_waiting_item(books, each) }

  claim @suits(books) and @differs_only_in(old self, books, turns)
  claim result or identical(self, old self)

  var has_changed = false, within_reach = copy @left
  for shortage in turns {
    invariant @suits(books) and @differs_only_in(old self, books, turns)

    // The search works on a copy, so a pass that finds nothing leaves every turn as it was.
    invariant within_reach == @left and (has_changed or identical(self, old self))

    basket = @held[shortage.line]
    if basket.packs.is_empty() { continue }
    stock.put_back(edit within_reach, basket.packs)
    if shortage.better_whole_mix(books, within_reach, shortage.rank(books, basket)) is some(mix) {
      proof replacements.replacement_is_substitute(shortage, books, mix)
      _ = @release(shortage.line)
      @hold(shortage.line, mix)
      has_changed = true
    }

    stock.take_out(edit within_reach, @held[shortage.line].packs)
  }

  has_changed
}

// How much of the missing amount is held for the item.
pub fn Plan.covered(self, shortage: Shortage) -> Int {
  min(@held[shortage.line].amount, shortage.wanted)
}

// The basket takes the place of any that the line had.
fn Plan.hold(edit self, line: Size, take basket: Basket) {
  claim @has_served(old self, line) and identical(@held[line], basket)

  stock.take_out(edit @left, basket.packs)
  if @held.put(line, basket) is some(earlier) { stock.put_back(edit @left, earlier.packs) }
}

fn Plan.hold_best(edit self, books: Ledger, shortage: Shortage, at_least: Int = 0) {
  proved require @suits(books), is_waiting_item(books, shortage)

  claim @suits(books) and @differs_only_in(old self, books, [shortage])
  claim @has_served(old self, shortage.line)
  claim if at_least == 0
      and rules.has_option(books.store.value, books.lines[shortage.line], old @left) {
    not @holds_nothing_for(shortage.line)
  }

  prove every product, free in books.free { @left[product] <= free }
  proof replacements.supply_is_exact(shortage, books, @left)
  best = shortage.best(books, @left, at_least)
  prove is_suggestion(books, shortage.line, best) by {
    if shortage.is_replaced_by(best) {
      replacements.replacement_is_substitute(shortage, books, best)
    }
  }

  @hold(shortage.line, best)
}

// Swaps the item's basket for its best one, if that covers more of what's missing.
fn Plan.hold_more(edit self, books: Ledger, shortage: Shortage) {
  proved require @suits(books), is_waiting_item(books, shortage)

  claim @suits(books) and @differs_only_in(old self, books, [shortage])
  claim @has_served(old self, shortage.line)
  claim if @holds_nothing_for(shortage.line) {
    (old self).holds_nothing_for(shortage.line)
      and not rules.has_option(books.store.value, books.lines[shortage.line], old @left)
  }

  had = @covered(shortage)
  if had == shortage.wanted { return }
  basket = @release(shortage.line)
  @hold_best(books, shortage)
  if @covered(shortage) > had { return }

  _ = @release(shortage.line)
  @hold(shortage.line, basket)
}

fn Plan.release(edit self, line: Size) -> Basket {
  claim @has_served(old self, line) and identical(@held[line], Basket {})
  claim (old @held).get(line) is some(had) and identical(result, had)

  basket = replace(edit @held[line], Basket {})
  stock.put_back(edit @left, basket.packs)
  basket
}

// Whether `holder` has a pack that `needy` could use, and could itself use one that `needy` can't.
fn Plan.could_make_way(self, holder: Shortage, needy: Shortage) -> Bool {
  @held[holder.line].packs.any((product, _) => needy.can_use(product))
    and holder.has_more_choice_than(needy, @left)
}

// Lets `needy` choose before `holder`. That stands only if it gets more, and `holder` no less.
fn Plan.try_to_make_way(edit self, books: Ledger, holder: Shortage, needy: Shortage) {
  proved require @suits(books), is_waiting_item(books, holder), is_waiting_item(books, needy)

  claim @suits(books) and @differs_only_in(old self, books, [holder, needy])

  (holder_had, needy_had) = (@covered(holder), @covered(needy))
  (holder_basket, needy_basket) = (@release(holder.line), @release(needy.line))
  @hold_best(books, needy)
  @hold_best(books, holder, at_least: holder_had)
  if @covered(needy) > needy_had and @covered(holder) >= holder_had { return }

  _ = (@release(holder.line), @release(needy.line))
  @hold(holder.line, holder_basket)
  @hold(needy.line, needy_basket)
}

// Everything that the picker is shown about the waiting items follows from this.
pub data Outlook { waiting: Map<Text, List<Shortage>>, plan: Plan }

// It has every waiting item, and its suggestions are substitutes that the free packs can cover all
// at once.
pub spec fn Outlook.describes(self, books: Ledger) -> Bool {
  (every kind: Text {
    are_rivals(books, @waiting.get(kind) else [], kind, books.lines.size)
  })
    and @plan.suits(books)
    and every product, free in books.free { @plan.total(product) == free }
}

pub fn Outlook.new(books: Ledger) -> Outlook {
  claim result.describes(books)

  // **Spare packs are held for the orders with the fewest alternatives.** An item is left with
  // nothing only if those whose turn comes first hold the packs that would have done.
  claim every _, rivals in result.waiting {
    every needy in rivals {
      result.plan.has_had_its_turn(books, needy, rivals, books.free)
    }
  }

  waiting = waiting_by_kind(books)
  var plan = Plan.new(books.free)
  for kind, rivals in waiting {
    invariant every done, served in waiting {
      _rest.has(done)
        or every needy in served { plan.has_had_its_turn(books, needy, served, books.free) }
    }

    spec before = plan
    plan.share_out(books, rivals, books.free)
    prove every done, served in waiting {
      done == kind or every needy in served {
        if before.has_had_its_turn(books, needy, served, books.free) {
          plan.has_had_its_turn(books, needy, served, books.free)
        }
      }
    } by {
      if done != kind {
        other_kinds_keep_turns(books, before, plan, kind, rivals, done, served)
      }
    }
  }

  Outlook { waiting, plan }
}
