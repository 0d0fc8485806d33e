// Who comes first for the last packs of a product: the items with the fewest alternatives.
import ../ledger { Ledger }
import ../measures { Count }
import ../replacements { Shortage }
import ../rules
import ../shop { Shop }
import ../stock { Stock }
import ./earlier { Earlier }
import ./hindsight { Premises }

// How many packs of the product the item had, and still asks for.
pub spec fn retained(store: Shop, earlier: Earlier, product: Size, at: Int) -> Int {
  if store.items.get(at) is some(item) and item.product == product {
    min(earlier.had(at).packs, item.quantity)
  } else {
    0
  }
}

// How many packs are on the shelf besides those that the items retain.
pub spec fn unretained(store: Shop, earlier: Earlier, product: Size) -> Int {
  (store.products.get(product)?.on_shelf else 0)
    - range_list(0, store.items.size).sum(at => retained(store, earlier, product, at))
}

// How many packs of the product are in the substitutes of the choices that were matched with a row.
// Unlike `kept_for_choices`, it leaves out a choice that has none.
spec fn matched_substitutes(store: Shop, earlier: Earlier, product: Size) -> Int {
  range_list(0, store.items.size).sum(at => given_to(earlier, product, at))
}

spec fn given_to(earlier: Earlier, product: Size, at: Int) -> Int {
  if at >= 0 { earlier.had(at).substitute.get(product) else 0 } else { 0 }
}

// How many packs of the product the item's choice replaced, unless it's now missing fewer.
spec fn replaced_for(store: Shop, premises: Premises, product: Size, at: Int) -> Int {
  if store.items.get(at) is some(item)
      and item.product == product
      and premises.earlier.had(at).packs + premises.replaced(at) <= item.quantity {
    premises.replaced(at)
  } else {
    0
  }
}

// How many packs of the product go to the items that ordered it, if there are enough. Those that a
// choice has replaced count only as far as an edit has brought new ones.
spec fn spoken_for(store: Shop, premises: Premises, product: Size) -> Int {
  replaced = range_list(0, store.items.size).sum(at => replaced_for(store, premises, product, at))
  brought = max(unretained(store, premises.earlier, product) - premises.earlier.not_new(product), 0)
  rules.packs_ordered(store, product) - max(replaced - brought, 0)
}

// The packs that the item could have in place of those that it ordered: any that aren't spoken for
// or another's substitute, and its own substitute, if the shelf still has all that were promised.
spec fn open_to(store: Shop, premises: Premises, at: Size) -> [Count] {
  claim result.size == store.products.size
  claim every product, count in result { count == packs_open_to(store, premises, at, product) }

  range_list(0, store.products.size).map(product => packs_open_to(store, premises, at, product))
}

spec fn packs_open_to(store: Shop, premises: Premises, at: Size, product: Int) -> Count {
  if product < 0 { return 0 }
  given = matched_substitutes(store, premises.earlier, product)
  own = if given <= unretained(store, premises.earlier, product) {
    given_to(premises.earlier, product, at)
  } else {
    0
  }

  on_shelf = store.products.get(product)?.on_shelf else 0
  Count.of(max(on_shelf - spoken_for(store, premises, product) - given, 0) + own) else 0
}

// The item could have a substitute. A correction is used in place of the count, and
// `Premises.correct` proves that it's what the rules said of an earlier try.
pub spec fn could_do_without(store: Shop, premises: Premises, at: Size) -> Bool {
  item = store.items.get(at) else return false
  premises.corrections.could_be_replaced.get(at)
    else rules.has_option(store, ledger.as_ordered(item), open_to(store, premises, at))
}

spec fn alternatives(store: Shop, premises: Premises, at: Size) -> Int {
  item = store.items.get(at) else return 0
  counted = rules.alternatives(store, ledger.as_ordered(item), open_to(store, premises, at))
  found = premises.corrections.could_be_replaced.get(at) else return counted
  if found { max(counted, 1) } else { 0 }
}

// If the item were short of just one pack, it could have a substitute.
pub spec fn could_do_without_one(store: Shop, premises: Premises, at: Size) -> Bool {
  store.items.get(at) is some(item)
    and item.quantity > 0
    and rules.has_option(store, ledger.as_one_pack(item), open_to(store, premises, at))
}

// It has no alternatives for its whole quantity, but could have a single pack replaced.
spec fn is_partly_replaceable(store: Shop, premises: Premises, at: Size) -> Bool {
  alternatives(store, premises, at) == 0 and could_do_without_one(store, premises, at)
}

// The first item has fewer alternatives. If neither has any, only the second could have a single
// pack replaced. Or else they're alike in all that, and the first leaves earlier.
pub spec fn comes_before(store: Shop, premises: Premises, first: Size, second: Size) -> Bool {
  first < store.items.size
    and second < store.items.size
    and (alternatives(store, premises, first), is_partly_replaceable(store, premises, first), first)
      < (
        alternatives(store, premises, second),
        is_partly_replaceable(store, premises, second),
        second,
      )
}

// These are the positions of all the items, in the order that they're served.
pub spec fn are_turns(store: Shop, premises: Premises, turns: [Size]) -> Bool {
  turns.all_distinct(at => at)
    and (every at in turns { at < store.items.size })
    and (every at, _ in store.items { turns.has(at) })
    and every j in 0..turns.size {
      every i in 0..j { not comes_before(store, premises, turns[j], turns[i]) }
    }
}

fn count_unretained(store: Shop, earlier: Earlier) -> List<Int> {
  claim result.size == store.products.size
  claim every product, count in result { count == unretained(store, earlier, product) }

  var counts: List<Int> = store.products.map(product => product.on_shelf)
  for at, item in store.items {
    invariant counts.size == store.products.size and every product, count in counts {
      count
        == store.products[product].on_shelf
          - range_list(0, at).sum(each => retained(store, earlier, product, each))
    }

    counts[item.product] -= min(earlier.had(at).packs, item.quantity)
  }

  counts
}

fn count_spoken_for(store: Shop, premises: Premises) -> List<Int> {
  claim result.size == store.products.size
  claim every product, count in result { count == spoken_for(store, premises, product) }

  var ordered: List<Int> = List.filled(store.products.size, 0), replaced = copy ordered
  for at, item in store.items {
    invariant ordered.size == store.products.size and every product, count in ordered {
      count
        == store.items[..at].sum(each => if each.product == product { each.quantity } else { 0 })
    }

    invariant replaced.size == store.products.size and every product, count in replaced {
      count == range_list(0, at).sum(each => replaced_for(store, premises, product, each))
    }

    (had, covered) = (premises.earlier.had(at).packs, premises.replaced(at))
    ordered[item.product] += item.quantity
    if had + covered <= item.quantity { replaced[item.product] += covered }
  }

  room = count_unretained(store, premises.earlier)
  List.filled_by(
    room.size,
    at => ordered[at] - max(replaced[at] - max(room[at] - premises.earlier.not_new(at), 0), 0),
  )
}

fn count_matched_substitutes(store: Shop, earlier: Earlier) -> List<Int> {
  claim result.size == store.products.size
  claim every product, count in result { count == matched_substitutes(store, earlier, product) }

  var counts: List<Int> = List.filled(store.products.size, 0)
  for at in 0..store.items.size {
    invariant counts.size == store.products.size and every product, count in counts {
      count == range_list(0, at).sum(each => given_to(earlier, product, each))
    }

    spec before = counts
    substitute = earlier.had(at).substitute
    for product, count in substitute {
      invariant counts.size == before.size and every each, total in counts {
        total == before[each] + if _rest.has(each) { 0 } else { substitute.get(each) else 0 }
      }

      counts[product] += count
    }
  }

  counts
}

pub fn turns_for(store: Shop, premises: Premises) -> List<Size> {
  claim are_turns(store, premises, result)

  books = Ledger.new(store)
  taken = count_spoken_for(store, premises)
  (given, room) =
    (count_matched_substitutes(store, premises.earlier), count_unretained(store, premises.earlier))
  var spare: Stock =
    List.filled_by(given.size, at => max(store.products[at].on_shelf - taken[at] - given[at], 0))
  spec open_to_all = spare
  by_kind = books.store.products_by_kind()
  var turns = List<(Size, Bool, Size)>()
  for at in 0..books.lines.size {
    invariant spare == open_to_all
    invariant turns.size == at and every i, turn in turns {
      turn.2 == i
        and turn.0 == alternatives(store, premises, i)
        and turn.1 == is_partly_replaceable(store, premises, i)
    }

    // Its own substitute is spare for this item alone.
    var own = premises.earlier.had(at).substitute
    own.retain((product, _) => given[product] <= room[product])
    stock.put_back(edit spare, own)
    prove spare == open_to(store, premises, at)
    shortage = Shortage.new(books, at, by_kind.get(books.store.product_of(at).kind) else [])
    proof replacements.alternatives_are_exact(shortage, books, spare)
    proof replacements.option_for_one_is_exact(shortage, books, spare)
    count: Size = match premises.corrections.could_be_replaced.get(at) {
      none => shortage.alternatives(spare)
      some(true) => max(shortage.alternatives(spare), 1)
      some(false) => 0
    }

    one_pack = books.store.product_of(at).size.amount
    turns.push((count, count == 0 and shortage.has_option_for(one_pack, spare), at))
    stock.take_out(edit spare, own)
  }

  turns.sort()
  turns.map(turn => turn.2)
}
