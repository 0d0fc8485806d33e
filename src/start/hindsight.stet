// A start has to count each item's alternatives before it knows which choices it will drop, and so
// which packs will be free. Each try is therefore checked against what really came of it. If a pack
// went to a line that could have had a substitute, ahead of a waiting one that couldn't, the next
// try goes by what this one showed.
import ../ledger { Ledger }
import ../measures { Count }
import ../rules
import ./earlier { Earlier }

// What the tries so far have shown, by the positions of the lines.
pub data Corrections {
  // Whether the line could have a substitute. This overrules the count of its alternatives.
  could_be_replaced: Map<Size, Bool> = Map(),
  // The lines that were passed over because of a choice, and then lost that choice.
  lost_choice: Set<Size> = Set(),
}

// All that a try at a start goes by, besides the files. Only `correct` changes it.
pub type Premises {
  pub readonly earlier: Earlier,
  pub readonly corrections: Corrections = Corrections {},
}
  // What was saved stays as it was saved.
  claim every method { identical(@earlier, old @earlier) }

pub fn Premises.new(take earlier: Earlier) -> Premises {
  claim result.corrections.could_be_replaced.is_empty()
    and result.corrections.lost_choice.is_empty()

  Premises { earlier }
}

// How many missing packs the line's choice is expected to go on replacing.
pub fn Premises.replaced(self, at: Size) -> Count {
  if @corrections.lost_choice.has(at) { 0 } else { @earlier.lines.get(at)?.replaced else 0 }
}

// `products` are those of the line's kind.
fn could_be_replaced(books: Ledger, products: [Size], at: Size) -> Bool {
  proved require at < books.lines.size
    and books.store.lists_kind(products, books.store.product_of(at).kind)

  claim result == rules.could_be_replaced(books.store.value, books.lines[at], books.free)

  line = books.lines[at]
  wanted = line.item.quantity * books.store.product_of(at).size.amount
  spec store = books.store.value
  spec whole = ledger.as_ordered(line.item)
  spec within_reach = rules.free_if_undone(books.free, line)
  var supply = 0
  for done, product in products {
    invariant supply
      == products[..done].sum(each => rules.usable_amount(store, whole, within_reach, each))

    count = books.free[product] + (line.choice?.packs.get(product) else 0)
    size = books.store.products[product].size.amount
    if count > 0 and size <= 2 * wanted and books.store.can_stand_in(product, line.item) {
      supply += count * size
    }
  }

  proof rules.supply_is_of_one_kind(store, whole, within_reach, products)
  2 * supply >= wanted
}

// Each correction that wasn't there `before` is true of this ledger, and none has been taken back,
// except that a line which could have a substitute may be found not to.
spec fn Corrections.follow(self, before: Corrections, books: Ledger) -> Bool {
  every at: Size {
    spec was = before.could_be_replaced.get(at)
    spec now = @could_be_replaced.get(at)
    (now == was
        or (was != false
          and books.lines.get(at) is some(line)
          and now == rules.could_be_replaced(books.store.value, line, books.free)))
      and (@lost_choice.has(at) == before.lost_choice.has(at)
        or (@lost_choice.has(at)
          and books.lines.get(at) is some(short)
          and rules.is_waiting(short)
          and not rules.could_be_replaced(books.store.value, short, books.free)))
  }
}

// `rivals` all wanted more of one product, and `products` are those of its kind.
fn Premises.correct_rivals(edit self, books: Ledger, products: [Size], rivals: [Size]) -> Bool {
  proved require every at in rivals {
    at < books.lines.size and books.store.lists_kind(products, books.store.product_of(at).kind)
  }

  claim @corrections.follow(old @corrections, books)

  served = rivals.filter(at => books.lines[at].reserved > @earlier.had(at).packs)
  waiting = rivals.filter(at => books.lines[at].is_waiting())
  is_unfair = waiting.any(at => not could_be_replaced(books, products, at))
    and served.any(at => could_be_replaced(books, products, at))
  if not is_unfair { return false }

  // Once a line is found to have no substitute, that stands. Otherwise two lines that each have one
  // only when they get the pack would swap places forever.
  var has_changed = false
  for at in rivals {
    invariant @corrections.follow(old @corrections, books)

    was = @corrections.could_be_replaced.get(at)
    if was == false { continue }
    found = could_be_replaced(books, products, at)
    @corrections.could_be_replaced[at] = found
    if was != found { has_changed = true }
  }

  if has_changed { return true }

  // The turns were right, so a line was passed over because of a choice that it no longer has.
  for at in waiting {
    invariant @corrections.follow(old @corrections, books)

    if @replaced(at) > 0 and not could_be_replaced(books, products, at) {
      @corrections.lost_choice.add(at)
      has_changed = true
    }
  }

  has_changed
}

// `books` is what a try came to. Returns whether that led to a correction, and so needs another
// try.
//
// The tries come to an end, since a line can be corrected only three times: when it's found that it
// could have a substitute, when it's found that it couldn't, and when it has lost its choice.
pub fn Premises.correct(edit self, books: Ledger) -> Bool {
  // **A correction says only what the rules say of the ledger that a try came to.**
  claim @corrections.follow(old @corrections, books)

  wanting = List
    .filled_by(books.lines.size, at => Size(at))
    .filter(at => books.lines[at].item.quantity > @earlier.had(at).packs)
  by_kind = books.store.products_by_kind()
  var has_changed = false
  for product, rivals in wanting.group_by(at => books.lines[at].item.product) {
    invariant @corrections.follow(old @corrections, books)

    products = by_kind[books.store.products[product].kind]
    if @correct_rivals(books, products, rivals) { has_changed = true }
  }

  has_changed
}
