// Why the search finds a replacement if there is one, and why a Shortage agrees with the rules.
part of replacements

spec fn Shortage.size_of(self, product: Size) -> Int {
  claim every each in @candidates { each.product != product or result == each.size }

  @candidates.first_where(each => each.product == product)?.size else 0
}

spec fn Shortage.is_draft(self, basket: Basket, free: [Count]) -> Bool {
  @is_source_of(basket) and rules.is_within(basket.packs, free)
}

spec fn Shortage.has_pack_over(self, amount: Int, free: [Count]) -> Bool {
  any each in @candidates { (free.get(each.product) else 0) > 0 and each.size > amount }
}

spec fn amount_besides(candidates: [Candidate], packs: Packs, free: [Count]) -> Int {
  candidates.sum(each => if packs.has(each.product) {
    0
  } else {
    (free.get(each.product) else 0) * each.size
  })
}

spec fn Shortage.has_fair(self, baskets: [Basket]) -> Bool {
  any basket in baskets {
    @wanted <= 2 * basket.amount and basket.amount <= 2 * @wanted
  }
}

// A pack of over half the amount is a replacement by itself. If there's none, and there's enough in
// all, any product leads to one, since small packs can't jump from under half to over the whole.
spec fn Shortage.is_good_lead(self, lead: Candidate, free: [Count]) -> Bool {
  (free.get(lead.product) else 0) > 0
    and (2 * lead.size > @wanted
      or (2 * @amount_free(free) >= @wanted and not @has_pack_over(@wanted / 2, free)))
}

pub proof fn supply_is_exact(shortage: Shortage, books: Ledger, free: [Count]) {
  require shortage.describes(books, free)

  claim shortage.amount_free(free)
    == rules.supply(books.store.value, books.lines[shortage.line], free)

  (store, line) = (books.store.value, books.lines[shortage.line])
  sum_same(
    shortage.candidates,
    each => (free.get(each.product) else 0) * each.size,
    each => rules.usable_amount(store, line, free, each.product),
  )
  lemmas.sum_over_keys(
    shortage.candidates,
    each => each.product,
    store.products.size,
    product => rules.usable_amount(store, line, free, product),
  )
}

pub proof fn alternatives_are_exact(shortage: Shortage, books: Ledger, free: [Count]) {
  require shortage.describes(books, free)

  claim shortage.products_free(free)
    == rules.alternatives(books.store.value, books.lines[shortage.line], free)

  (store, line) = (books.store.value, books.lines[shortage.line])
  supply_is_exact(shortage, books, free)
  sum_same(
    shortage.candidates,
    each => if (free.get(each.product) else 0) > 0 { 1 } else { 0 },
    each => rules.one_if_usable(store, line, free, each.product),
  )
  lemmas.sum_over_keys(
    shortage.candidates,
    each => each.product,
    store.products.size,
    product => rules.one_if_usable(store, line, free, product),
  )
}

pub proof fn option_for_one_is_exact(shortage: Shortage, books: Ledger, free: [Count]) {
  require shortage.describes(books, free)

  claim shortage.amount_free_for(
    rules.pack_size(books.store.value, books.lines[shortage.line].item.product),
    free,
  )
    == if shortage.wanted > 0 {
      rules.supply(books.store.value, ledger.as_one_pack(books.lines[shortage.line].item), free)
    } else {
      0
    }

  (store, line) = (books.store.value, ledger.as_one_pack(books.lines[shortage.line].item))
  size = rules.pack_size(store, line.item.product)
  sum_same(
    shortage.candidates,
    each => if each.size <= 2 * size { (free.get(each.product) else 0) * each.size } else { 0 },
    each => rules.usable_amount(store, line, free, each.product),
  )
  lemmas.sum_over_keys(
    shortage.candidates,
    each => each.product,
    store.products.size,
    product => rules.usable_amount(store, line, free, product),
  )
}

pub proof fn replacement_is_substitute(shortage: Shortage, books: Ledger, basket: Basket) {
  require shortage.describes(books, books.free), shortage.is_replaced_by(basket)

  claim rules.is_substitute(books.store.value, books.lines[shortage.line], basket.packs)
  claim basket.amount == rules.amount_in(books.store.value, basket.packs)
}
