// A start has to count the alternatives before it knows which choices it will drop, and so which
// packs will be free. Its share-out is therefore checked against what really came of it.
import ../ledger { Ledger }
import ./earlier { Earlier }

// Whether the line could have a substitute for its whole quantity, out of the free packs and those
// of its own choice. `products` are those of its kind.
fn could_be_replaced(books: Ledger, products: [Size], at: Size) -> Bool {
  line = books.lines[at]
  wanted = line.item.quantity * books.store.product_of(at).size.amount
  var supply = 0
  for product in products {
    count = books.free[product] + (line.choice?.packs.get(product) else 0)
    size = books.store.products[product].size.amount
    if count > 0 and size <= 2 * wanted and books.store.can_stand_in(product, line.item) {
      supply += count * size
    }
  }

  2 * supply >= wanted
}

// `lines` all wanted more of one product. Each can be corrected only three times, so the tries come
// to an end.
fn learn_about(edit earlier: Earlier, books: Ledger, products: [Size], lines: [Size]) -> Bool {
  served = lines.filter(at => books.lines[at].reserved > earlier.had(at).packs)
  stranded =
    lines.filter(at => books.lines[at].is_waiting() and not could_be_replaced(books, products, at))
  if stranded.is_empty() or not served.any(at => could_be_replaced(books, products, at)) {
    return false
  }

  var has_learned = false
  for at in lines {
    found = earlier.could_be_replaced.get(at) != false and could_be_replaced(books, products, at)
    if earlier.could_be_replaced.put(at, found) != found { has_learned = true }
  }

  if has_learned { return true }

  // The turns were right, so a line was passed over because of a choice that it no longer has.
  for at in stranded {
    if edit earlier.lines.get(at) is some(had) and had.replaced > 0 {
      had.replaced = 0
      has_learned = true
    }
  }

  has_learned
}

// `books` is what a start came to. If a pack went to a line that could have had a substitute, ahead
// of a waiting one that couldn't, this corrects `earlier` and returns true, for another try.
pub fn learn(edit earlier: Earlier, books: Ledger) -> Bool {
  var rivals = Map<Size, List<Size>>(), has_learned = false
  for at, line in books.lines {
    if line.item.quantity > earlier.had(at).packs {
      rivals.get_or_insert(line.item.product, []).push(at)
    }
  }

  by_kind = books.store.products_by_kind()
  for product, lines in rivals {
    products = by_kind[books.store.products[product].kind]
    if learn_about(edit earlier, books, products, lines) { has_learned = true }
  }

  has_learned
}
