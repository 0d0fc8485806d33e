// The terms that the claims are written in. None of this runs, and it calls none of the code that
// it judges, so that one slip can't change both.
import ./ledger { Line }
import ./lemmas
import ./measures { Count }
import ./shop { Packs, Product, Shop }

pub spec fn pack_size(store: Shop, product: Int) -> Int {
  claim result >= 1

  store.products.get(product)?.size.amount else 1
}

pub spec fn amount_in(store: Shop, packs: Packs) -> Int {
  packs.entry_list().sum(pack => pack.value * pack_size(store, pack.key))
}

pub spec fn shelf_price(store: Shop, packs: Packs) -> Int {
  packs.entry_list().sum(pack => pack.value * (store.products.get(pack.key)?.price else 0))
}

pub spec fn missing_packs(line: Line) -> Int { line.item.quantity - line.reserved }

pub spec fn missing_amount(store: Shop, line: Line) -> Int {
  missing_packs(line) * pack_size(store, line.item.product)
}

pub spec fn is_waiting(line: Line) -> Bool { missing_packs(line) > 0 and line.choice is none }

// The product is of the kind and unit that was ordered, and is listed as suiting the whole diet.
pub spec fn suits(store: Shop, line: Line, product: Int) -> Bool {
  store.products.get(product) is some(offered)
    and store.products.get(line.item.product) is some(ordered)
    and store.orders.get(line.item.order) is some(order)
    and offered.kind == ordered.kind
    and offered.size.unit == ordered.size.unit
    and every need in order.diet { offered.suits.has(need) }
}

// The packs all suit the line, and hold from half of what's missing to double.
pub spec fn is_substitute(store: Shop, line: Line, packs: Packs) -> Bool {
  (every product, count in packs { count >= 1 and suits(store, line, product) })
    and missing_amount(store, line) <= 2 * amount_in(store, packs)
    and amount_in(store, packs) <= 2 * missing_amount(store, line)
}

pub spec fn is_within(packs: Packs, free: [Count]) -> Bool {
  every product, count in packs { product < free.size and count <= free[product] }
}

// The shelf price, up to what the missing packs cost. If the substitute holds less than they did,
// that limit shrinks in proportion, rounded down.
pub spec fn fair_charge(store: Shop, line: Line, packs: Packs) -> Int {
  wanted = missing_amount(store, line)
  if wanted <= 0 { return 0 }
  limit = missing_packs(line) * line.item.price * min(amount_in(store, packs), wanted) / wanted
  min(shelf_price(store, packs), limit)
}

// The shops have the same orders, and their products differ only in their counts.
pub spec fn differ_in_counts(first: Shop, second: Shop) -> Bool {
  identical(first.orders, second.orders)
    and first.products.size == second.products.size
    and every at, product in first.products {
      identical(second.products[at], Product { ..product, on_shelf: second.products[at].on_shelf })
    }
}

pub proof fn counts_change_no_terms(first: Shop, second: Shop, line: Line, packs: Packs) {
  require differ_in_counts(first, second)

  claim is_substitute(first, line, packs) == is_substitute(second, line, packs)
  claim fair_charge(first, line, packs) == fair_charge(second, line, packs)

  prove amount_in(first, packs) == amount_in(second, packs)
}

// The packs that are set aside cost what was agreed, and so do the rest until there's a choice.
pub spec fn amount_due(lines: [Line]) -> Int {
  lines.sum(line => match line.choice {
    some(made) => line.reserved * line.item.price + made.charge
    none => line.item.quantity * line.item.price
  })
}

// The product suits the line, and one pack of it isn't too much.
pub spec fn could_use(store: Shop, line: Line, product: Int) -> Bool {
  suits(store, line, product) and pack_size(store, product) <= 2 * missing_amount(store, line)
}

pub spec fn usable_amount(store: Shop, line: Line, free: [Count], product: Int) -> Int {
  if could_use(store, line, product) {
    (free.get(product) else 0) * pack_size(store, product)
  } else {
    0
  }
}

// The amount in all the free packs that the line could use.
pub spec fn supply(store: Shop, line: Line, free: [Count]) -> Int {
  range_list(0, store.products.size).sum(product => usable_amount(store, line, free, product))
}

// Some substitute can be made from the free packs. That this is so exactly when the supply comes to
// half of what's missing is proved by `no_substitute_without_option`, and by
// `Shortage.quick_baskets`.
pub spec fn has_option(store: Shop, line: Line, free: [Count]) -> Bool {
  2 * supply(store, line, free) >= missing_amount(store, line)
}

// The packs that would be free if the line's choice were undone.
pub spec fn free_if_undone(free: [Count], line: Line) -> [Count] {
  claim result.size == free.size
  claim every product, count in free {
    result[product] == (Count.of(count + line.substituted(product)) else 0)
  }

  range_list(0, free.size).map(product => if product < 0 {
    0
  } else {
    Count.of((free.get(product) else 0) + line.substituted(product)) else 0
  })
}

// The line could have a substitute for its whole quantity, out of the free packs and those of its
// own choice.
pub spec fn could_be_replaced(store: Shop, line: Line, free: [Count]) -> Bool {
  has_option(store, ledger.as_ordered(line.item), free_if_undone(free, line))
}

// How many products the line could have in its place. If no substitute can be made, it has none.
pub spec fn alternatives(store: Shop, line: Line, free: [Count]) -> Int {
  claim result >= 0
  claim if missing_packs(line) > 0 { (result > 0) == has_option(store, line, free) }

  if not has_option(store, line, free) { return 0 }
  range_list(0, store.products.size).sum(product => one_if_usable(store, line, free, product))
}

pub spec fn one_if_usable(store: Shop, line: Line, free: [Count], product: Int) -> Int {
  if could_use(store, line, product) and (free.get(product) else 0) > 0 { 1 } else { 0 }
}

pub proof fn no_substitute_without_option(store: Shop, line: Line, free: [Count], packs: Packs) {
  require is_substitute(store, line, packs), is_within(packs, free)

  claim has_option(store, line, free)

  entries = packs.entry_list()
  prove every pack in entries {
    pack.value * pack_size(store, pack.key) <= amount_in(store, packs)
  }

  prove every pack in entries { could_use(store, line, pack.key) }
  sum_le(
    entries,
    pack => pack.value * pack_size(store, pack.key),
    pack => usable_amount(store, line, free, pack.key),
  )
  lemmas.sum_over_keys(
    entries,
    pack => pack.key,
    store.products.size,
    product => usable_amount(store, line, free, product),
  )
}

pub spec fn packs_ordered(store: Shop, product: Int) -> Int {
  store.items.sum(item => if item.product == product { item.quantity } else { 0 })
}

pub spec fn left_after(free: [Count], packs: Packs) -> [Count] {
  claim result.size == free.size
  claim every product, count in free {
    result[product] == max(count - (packs.get(product) else 0), 0)
  }

  range_list(0, free.size)
    .map(product => Count.of((free.get(product) else 0) - (packs.get(product) else 0)) else 0)
}

// The line has a substitute now, and would have none if these packs went to another.
pub spec fn takes_only_option(store: Shop, line: Line, free: [Count], packs: Packs) -> Bool {
  is_waiting(line)
    and has_option(store, line, free)
    and not has_option(store, line, left_after(free, packs))
}

// Only the products of the line's own kind add to its supply.
pub proof fn supply_is_of_one_kind(store: Shop, line: Line, free: [Count], products: [Size]) {
  require store.products.get(line.item.product) is some(ordered)
    and store.lists_kind(products, ordered.kind)

  claim supply(store, line, free) == products.sum(each => usable_amount(store, line, free, each))

  lemmas.sum_over_keys(
    products,
    product => product,
    store.products.size,
    product => usable_amount(store, line, free, product),
  )
}

// Having no fewer of the packs that a line could use leaves it no less supply.
pub proof fn supply_grows(store: Shop, line: Line, fewer: [Count], more: [Count]) {
  require every product in 0..store.products.size {
    if could_use(store, line, product) { (fewer.get(product) else 0) <= (more.get(product) else 0) }
  }

  claim supply(store, line, fewer) <= supply(store, line, more)
}

// How much of these packs the line could use.
pub spec fn usable_in(store: Shop, line: Line, packs: Packs) -> Int {
  claim if packs.is_empty() { result == 0 }

  range_list(0, store.products.size).sum(product => if could_use(store, line, product) {
    (packs.get(product) else 0) * pack_size(store, product)
  } else {
    0
  })
}

pub proof fn supply_splits(store: Shop, line: Line, whole: [Count], rest: [Count], packs: Packs) {
  require whole.size == store.products.size and rest.size == whole.size
  require every product, count in whole { count == rest[product] + (packs.get(product) else 0) }

  claim supply(store, line, whole) == supply(store, line, rest) + usable_in(store, line, packs)
}
