// Shares out the packs that were ordered, at each start.
import ./ledger { Ledger, Line }
import ./measures { Count }
import ./replacements { Shortage }
import ./rules
import ./shop { Packs, Shop }
import ./stock { Stock }

// What a line had before a restart: the packs that were set aside for it, how many missing ones a
// choice had replaced, and with what.
pub data Had { packs: Count = 0, replaced: Count = 0, substitute: Packs = Map() }

// How things stood before a restart, by the positions of the lines and of the products.
pub data Earlier {
  lines: Map<Size, Had> = Map(),
  // The packs that the choices give as substitutes, including an older file's dropped choices.
  substitutes: Map<Size, Size> = Map(),
  // The packs that were free though a line with a choice was short of them, as after an undo.
  spare: Map<Size, Count> = Map(),
  // Whether a line could really have a substitute, where a first try at this start misjudged that.
  could_be_replaced: Map<Size, Bool> = Map(),
}

pub fn Earlier.had(self, at: Size) -> Had { @lines.get(at) else Had {} }

fn Earlier.substituted(self, product: Size) -> Size { @substitutes.get(product) else 0 }

// Any more free packs than these were brought by an edit.
fn Earlier.not_new(self, product: Size) -> Int {
  @substituted(product) + (@spare.get(product) else 0)
}

// How many packs of the product the item had, and still asks for.
spec fn retained(store: Shop, earlier: Earlier, product: Size, at: Int) -> Int {
  if store.items.get(at) is some(item) and item.product == product {
    min(earlier.had(at).packs, item.quantity)
  } else {
    0
  }
}

// How many packs are on the shelf besides those that the items retain.
spec fn unretained(store: Shop, earlier: Earlier, product: Size) -> Int {
  (store.products.get(product)?.on_shelf else 0)
    - range_list(0, store.items.size).sum(at => retained(store, earlier, product, at))
}

// How many packs of the product the items had as their substitutes.
spec fn given_out(store: Shop, earlier: Earlier, product: Size) -> Int {
  range_list(0, store.items.size).sum(at => given_to(earlier, product, at))
}

spec fn given_to(earlier: Earlier, product: Size, at: Int) -> Int {
  if at >= 0 { earlier.had(at).substitute.get(product) else 0 } else { 0 }
}

// How many packs of the product the item's choice replaced, unless it's now missing fewer.
spec fn replaced_for(store: Shop, earlier: Earlier, product: Size, at: Int) -> Int {
  if store.items.get(at) is some(item)
      and item.product == product
      and earlier.had(at).packs + earlier.had(at).replaced <= item.quantity {
    earlier.had(at).replaced
  } else {
    0
  }
}

// How many packs of the product go to the items that ordered it, if there are enough. Those that a
// choice has replaced count only as far as an edit has brought new ones.
spec fn spoken_for(store: Shop, earlier: Earlier, product: Size) -> Int {
  replaced = range_list(0, store.items.size).sum(at => replaced_for(store, earlier, product, at))
  brought = max(unretained(store, earlier, product) - earlier.not_new(product), 0)
  rules.packs_ordered(store, product) - max(replaced - brought, 0)
}

// The packs that the item could have in place of those that it ordered: any that aren't spoken for
// or given out, and its own substitute, if the shelf still has all that were promised.
spec fn open_to(store: Shop, earlier: Earlier, at: Size) -> [Count] {
  claim result.size == store.products.size
  claim every product, count in result { count == packs_open_to(store, earlier, at, product) }

  range_list(0, store.products.size).map(product => packs_open_to(store, earlier, at, product))
}

spec fn packs_open_to(store: Shop, earlier: Earlier, at: Size, product: Int) -> Count {
  if product < 0 { return 0 }
  given = given_out(store, earlier, product)
  own = if given <= unretained(store, earlier, product) {
    given_to(earlier, product, at)
  } else {
    0
  }

  on_shelf = store.products.get(product)?.on_shelf else 0
  Count.of(max(on_shelf - spoken_for(store, earlier, product) - given, 0) + own) else 0
}

// The item could have a substitute.
spec fn could_do_without(store: Shop, earlier: Earlier, at: Size) -> Bool {
  item = store.items.get(at) else return false
  earlier.could_be_replaced.get(at)
    else rules.has_option(store, ledger.as_ordered(item), open_to(store, earlier, at))
}

spec fn alternatives(store: Shop, earlier: Earlier, at: Size) -> Int {
  item = store.items.get(at) else return 0
  counted = rules.alternatives(store, ledger.as_ordered(item), open_to(store, earlier, at))
  found = earlier.could_be_replaced.get(at) else return counted
  if found { max(counted, 1) } else { 0 }
}

// If the item were short of just one pack, it could have a substitute.
spec fn could_do_without_one(store: Shop, earlier: Earlier, at: Size) -> Bool {
  store.items.get(at) is some(item)
    and item.quantity > 0
    and rules.has_option(store, ledger.as_one_pack(item), open_to(store, earlier, at))
}

// It has no alternatives for its whole quantity, but could have a single pack replaced.
spec fn is_partly_replaceable(store: Shop, earlier: Earlier, at: Size) -> Bool {
  alternatives(store, earlier, at) == 0 and could_do_without_one(store, earlier, at)
}

// The first item has fewer alternatives. If neither has any, only the second could have a single
// pack replaced. Or else they're alike in all that, and the first leaves earlier.
spec fn comes_before(store: Shop, earlier: Earlier, first: Size, second: Size) -> Bool {
  first < store.items.size
    and second < store.items.size
    and (alternatives(store, earlier, first), is_partly_replaceable(store, earlier, first), first)
      < (
        alternatives(store, earlier, second),
        is_partly_replaceable(store, earlier, second),
        second,
      )
}

// These are the positions of all the items, in the order that they're served.
spec fn are_turns(store: Shop, earlier: Earlier, turns: [Size]) -> Bool {
  turns.all_distinct(at => at)
    and (every at in turns { at < store.items.size })
    and (every at, _ in store.items { turns.has(at) })
    and every j in 0..turns.size {
      every i in 0..j { not comes_before(store, earlier, turns[j], turns[i]) }
    }
}

fn count_unretained(store: Shop, earlier: Earlier) -> List<Int> {
  claim result.size == store.products.size
  claim every product, count in result { count == unretained(store, earlier, product) }

  var counts: List<Int> = store.products.map(product => product.on_shelf)
  for at, item in store.items {
    invariant counts.size == store.products.size and every product, count in counts {
      count
        == store.products[product].on_shelf
          - range_list(0, at).sum(each => retained(store, earlier, product, each))
    }

    counts[item.product] -= min(earlier.had(at).packs, item.quantity)
  }

  counts
}

fn count_spoken_for(store: Shop, earlier: Earlier) -> List<Int> {
  claim result.size == store.products.size
  claim every product, count in result { count == spoken_for(store, earlier, product) }

  var ordered: List<Int> = List.filled(store.products.size, 0), replaced = copy ordered
  for at, item in store.items {
    invariant ordered.size == store.products.size and every product, count in ordered {
      count
        == store.items[..at].sum(each => if each.product == product { each.quantity } else { 0 })
    }

    invariant replaced.size == store.products.size and every product, count in replaced {
      count == range_list(0, at).sum(each => replaced_for(store, earlier, product, each))
    }

    had = earlier.had(at)
    ordered[item.product] += item.quantity
    if had.packs + had.replaced <= item.quantity { replaced[item.product] += had.replaced }
  }

  room = count_unretained(store, earlier)
  List.filled_by(
    room.size,
    at => ordered[at] - max(replaced[at] - max(room[at] - earlier.not_new(at), 0), 0),
  )
}

fn count_given_out(store: Shop, earlier: Earlier) -> List<Int> {
  claim result.size == store.products.size
  claim every product, count in result { count == given_out(store, earlier, product) }

  var counts: List<Int> = List.filled(store.products.size, 0)
  for at in 0..store.items.size {
    invariant counts.size == store.products.size and every product, count in counts {
      count == range_list(0, at).sum(each => given_to(earlier, product, each))
    }

    spec before = counts
    substitute = earlier.had(at).substitute
    for product, count in substitute {
      invariant counts.size == before.size and every each, total in counts {
        total == before[each] + if _rest.has(each) { 0 } else { substitute.get(each) else 0 }
      }

      counts[product] += count
    }
  }

  counts
}

fn turns_for(store: Shop, earlier: Earlier) -> List<Size> {
  claim are_turns(store, earlier, result)

  books = Ledger.new(store)
  taken = count_spoken_for(store, earlier)
  (given, room) = (count_given_out(store, earlier), count_unretained(store, earlier))
  var spare: Stock =
    List.filled_by(given.size, at => max(store.products[at].on_shelf - taken[at] - given[at], 0))
  spec open_to_all = spare
  by_kind = books.store.products_by_kind()
  var turns = List<(Size, Bool, Size)>()
  for at in 0..books.lines.size {
    invariant spare == open_to_all
    invariant turns.size == at and every i, turn in turns {
      turn.2 == i
        and turn.0 == alternatives(store, earlier, i)
        and turn.1 == is_partly_replaceable(store, earlier, i)
    }

    // Its own substitute is spare for this item alone.
    var own = earlier.had(at).substitute
    own.retain((product, _) => given[product] <= room[product])
    stock.put_back(edit spare, own)
    prove spare == open_to(store, earlier, at)
    shortage = Shortage.new(books, at, by_kind.get(books.store.product_of(at).kind) else [])
    proof replacements.alternatives_are_exact(shortage, books, spare)
    proof replacements.option_for_one_is_exact(shortage, books, spare)
    count: Size = match earlier.could_be_replaced.get(at) {
      none => shortage.alternatives(spare)
      some(true) => max(shortage.alternatives(spare), 1)
      some(false) => 0
    }

    one_pack = books.store.product_of(at).size.amount
    turns.push((count, count == 0 and shortage.has_option_for(one_pack, spare), at))
    stock.take_out(edit spare, own)
  }

  turns.sort()
  turns.map(turn => turn.2)
}

// The line has no choice, and fewer packs than its target.
spec fn is_below(line: Line, target: Int) -> Bool {
  line.choice is none and line.reserved < min(target, line.item.quantity)
}

// The line gained packs only up to its target and without touching those that are kept back, and
// it's below its target only if no others are left.
spec fn has_had_turn(
  line: Line,
  was: Line,
  target: Int,
  was_free: [Count],
  free: [Count],
  kept_back: [Int],
) -> Bool {
  kept = kept_back.get(line.item.product) else 0
  (identical(line, was)
      or (line.choice is none
        and was.choice is none
        and was.reserved < line.reserved <= target
        and (was_free.get(line.item.product) else 0) > kept))
    and (not is_below(line, target) or (free.get(line.item.product) else 0) <= kept)
}

// Brings each line in turn up to its target, but leaves the packs in `kept_back` free.
fn serve(
  edit books: Ledger,
  earlier: ProofOnly<Earlier>,
  turns: [Size],
  targets: [Int],
  kept_back: [Int],
) {
  proved require are_turns(books.store.value, earlier, turns)
  proved require targets.size == books.lines.size, kept_back.size == books.free.size
  proved require every count in kept_back { count >= 0 }

  spec was = old books
  claim identical(books.store, was.store)
  claim every product, free in books.free {
    min(was.free[product], kept_back[product]) <= free <= was.free[product]
  }

  claim every at, line in books.lines {
    has_had_turn(line, was.lines[at], targets[at], was.free, books.free, kept_back)
  }

  claim every first, short in books.lines {
    every second, served in books.lines {
      if short.item.product == served.item.product
          and is_below(short, targets[first])
          and comes_before(was.store.value, earlier, first, second) {
        served.reserved == was.lines[second].reserved
      }
    }
  }

  for turn, at in turns {
    invariant every product, free in books.free {
      min(was.free[product], kept_back[product]) <= free <= was.free[product]
    }

    invariant every i, line in books.lines {
      if turns[..turn].has(i) {
        has_had_turn(line, was.lines[i], targets[i], was.free, books.free, kept_back)
      } else {
        identical(line, was.lines[i])
      }
    }

    invariant every first, short in books.lines {
      every second, served in books.lines {
        if short.item.product == served.item.product
            and is_below(short, targets[first])
            and comes_before(was.store.value, earlier, first, second) {
          served.reserved == was.lines[second].reserved
        }
      }
    }

    line = books.lines[at]
    available = books.free[line.item.product] - kept_back[line.item.product]
    count = min(targets[at] - line.reserved, available)
    if line.choice is none and count > 0 { books.reserve(at, count) }
  }
}

// The line has lost a pack that it had, and still asks for.
spec fn has_lost(earlier: Earlier, at: Size, line: Line) -> Bool {
  line.reserved < min(earlier.had(at).packs, line.item.quantity)
}

spec fn has_gained(earlier: Earlier, at: Size, line: Line) -> Bool {
  line.reserved > earlier.had(at).packs
}

// The line is short, and isn't to be passed over for spare packs because of its choice.
spec fn is_in_the_running(earlier: Earlier, at: Size, line: Line) -> Bool {
  rules.missing_packs(line)
    > if (earlier.spare.get(line.item.product) else 0) == 0 { 0 } else { earlier.had(at).replaced }
}

proof fn free_is_unretained(books: Ledger, earlier: Earlier, product: Size) {
  require product < books.free.size,
    every at, line in books.lines {
      line.promised(product) == retained(books.store.value, earlier, product, at)
    }

  claim books.free[product] == unretained(books.store.value, earlier, product)
}

// Sets aside the ordered packs, and leaves the substitutes free for the choices to be made again.
pub fn open_ledger(take store: Shop, earlier: Earlier = Earlier {}) -> Ledger {
  claim identical(result.store.value, store)
  claim every line in result.lines { line.choice is none }

  // **Nobody is short of an ordered pack that's on the shelf for the taking.** That's any but the
  // substitutes, and for packs that a choice has replaced, those that were spare already.
  claim every at, line in result.lines {
    spec product = line.item.product
    rules.missing_packs(line) == 0
      or result.free[product] <= earlier.substituted(product)
      or (rules.missing_packs(line) <= earlier.had(at).replaced
        and result.free[product] <= earlier.not_new(product))
  }

  // **A restart never moves a pack from one order to another.** If a line has lost one, no line has
  // gained one, so it's no longer on the shelf.
  claim every first, short in result.lines {
    every second, served in result.lines {
      if short.item.product == served.item.product and has_lost(earlier, first, short) {
        not has_gained(earlier, second, served)
      }
    }
  }

  // **No line gains a pack that's somebody's substitute,** whatever its turn.
  claim every at, line in result.lines {
    if has_gained(earlier, at, line) {
      result.free[line.item.product] >= earlier.substituted(line.item.product)
    }
  }

  // **A pack that an undo freed never displaces a choice.** A line gains packs that its choice had
  // replaced only if the shelf has more than were promised or spare.
  claim every at, line in result.lines {
    if has_gained(earlier, at, line) and rules.missing_packs(line) < earlier.had(at).replaced {
      unretained(store, earlier, line.item.product) > earlier.not_new(line.item.product)
    }
  }

  // **A product's last packs go to the orders with the fewest alternatives,** and then to the
  // earliest departures. If one line is short, no line that comes after it is given a pack.
  claim every first, short in result.lines {
    every second, served in result.lines {
      if short.item.product == served.item.product
          and is_in_the_running(earlier, first, short)
          and comes_before(store, earlier, first, second) {
        not has_gained(earlier, second, served)
      }
    }
  }

  // A customer who could have nothing else never goes short while one who could is given the pack.
  claim every first, short in result.lines {
    every second, served in result.lines {
      if short.item.product == served.item.product
          and is_in_the_running(earlier, first, short)
          and has_gained(earlier, second, served)
          and could_do_without(store, earlier, second) {
        could_do_without(store, earlier, first)
      }
    }
  }

  // Nor while it's given to one who could have had a single pack replaced.
  claim every first, short in result.lines {
    every second, served in result.lines {
      if short.item.product == served.item.product
          and is_in_the_running(earlier, first, short)
          and has_gained(earlier, second, served)
          and could_do_without_one(store, earlier, second) {
        could_do_without_one(store, earlier, first) or could_do_without(store, earlier, first)
      }
    }
  }

  turns = turns_for(store, earlier)
  var books = Ledger.new(store)
  (line_count, product_count) = (books.lines.size, books.free.size)

  // A pack that was set aside may already be in its order's bag, so it stays there, even if an edit
  // has changed who has the fewest alternatives. If the shelf has fewer now, the last turns lose.
  had: List<Int> = List.filled_by(line_count, at => earlier.had(at).packs)
  serve(edit books, proof_only(earlier), turns, had, List.filled(product_count, 0))
  prove every product, free in books.free {
    free == 0 or free == unretained(books.store.value, earlier, product)
  } by {
    if free > 0 { free_is_unretained(books, earlier, product) }
  }

  // Packs that an edit has brought go to any line that's short, even in place of its choice.
  not_new: List<Int> = List.filled_by(product_count, at => earlier.not_new(at))
  ordered: List<Int> = books.lines.map(line => line.item.quantity)
  serve(edit books, proof_only(earlier), turns, ordered, not_new)

  // Those that were spare already only go where no choice has replaced them.
  unreplaced: List<Int> = List.filled_by(line_count, at => ordered[at] - earlier.had(at).replaced)
  substitutes: List<Int> = List.filled_by(product_count, at => earlier.substituted(at))
  serve(edit books, proof_only(earlier), turns, unreplaced, substitutes)
  books
}

// A saved choice that's dropped leaves its packs free. They go to the waiting lines that ordered
// them.
pub fn serve_waiting(edit books: Ledger, earlier: Earlier) {
  spec was = old books
  claim identical(books.store, was.store) and books.serves_the_waiting()

  // It changes no line that has a choice, and takes no pack from any other.
  claim every at, line in books.lines {
    identical(line, was.lines[at])
      or (line.choice is none
        and was.lines[at].choice is none
        and line.reserved > was.lines[at].reserved)
  }

  claim every first, short in books.lines {
    every second, served in books.lines {
      if short.item.product == served.item.product
          and rules.is_waiting(short)
          and comes_before(books.store.value, earlier, first, second) {
        served.reserved == was.lines[second].reserved
      }
    }
  }

  if books.lines.all(line => not line.is_waiting() or books.free[line.item.product] == 0) { return }
  ordered: List<Int> = books.lines.map(line => line.item.quantity)
  turns = turns_for(books.store.value, earlier)
  serve(edit books, proof_only(earlier), turns, ordered, List.filled(books.free.size, 0))
}
