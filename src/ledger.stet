// Who has been promised which packs. Every promise goes through this module, whose claims hold
// whatever the rest of the program suggests.
import ./measures { Count }
import ./rules
import ./shop { Item, Packs, Product, Shop }
import ./stock { Stock }

// What the customer gets in place of the missing packs, and pays for that. A refund has no packs.
pub data Choice { packs: Packs, charge: Int }

// An item, how many of the packs that it asks for are set aside, and what became of the rest.
pub type Line {
  pub readonly item: Item,
  pub readonly reserved: Count = 0,
  pub readonly choice: Choice? = none,
}
  claim @reserved <= @item.quantity
  // **A substitute never raises the bill.**
  claim if @choice is some(made) {
    0 <= made.charge <= (@item.quantity - @reserved) * @item.price
  }

pub fn Line.missing(self) -> Count { @item.quantity - @reserved }

pub spec fn as_ordered(item: Item) -> Line { Line { item } }

pub spec fn as_one_pack(item: Item) -> Line { as_ordered(Item { ..item, quantity: 1 }) }

pub fn Line.is_waiting(self) -> Bool { @missing() > 0 and @choice is none }

// What the customer agreed to pay for the packs that are missing.
pub fn Line.missing_value(self) -> Int { @missing() * @item.price }

pub fn Line.describe_missing(self, store: Shop) -> Text {
  store.products[@item.product].describe(@missing())
}

// Until there's a choice, the missing packs are still on the bill.
fn Line.cost(self) -> Int {
  @reserved * @item.price + (@choice?.charge else @missing_value())
}

pub fn bill(lines: [Line]) -> Int {
  // **The bill is never more than the order came to.**
  claim 0 <= result <= lines.sum(line => line.item.quantity * line.item.price)
  claim result == rules.amount_due(lines)

  lines.sum(line => line.cost())
}

pub spec fn Line.substituted(self, product: Size) -> Int {
  if @choice is some(made) { made.packs.get(product) else 0 } else { 0 }
}

pub spec fn Line.promised(self, product: Size) -> Int {
  @substituted(product) + if @item.product == product { @reserved } else { 0 }
}

// There's a line for each of the shop's items, and `free` counts each product's unpromised packs.
pub type Ledger {
  pub readonly store: Frozen<Shop>,
  pub readonly lines: List<Line>,
  pub readonly free: Stock,
  // The products that have left the store in a substitute.
  gone_substitutes: Set<Size> = Set(),
}
  claim @lines.size == @store.items.size and @free.size == @store.products.size
  claim every at in 0..@lines.size { @lines[at].item == @store.items[at] }
  // **No more packs are promised than are on the shelf,** since `free` is never negative.
  claim every product in 0..@free.size {
    @lines.sum(line => line.promised(product)) + @free[product] == @store.products[product].on_shelf
  }
  // **A substitute never breaks a stated dietary restriction.**
  claim every line in @lines {
    if line.choice is some(made) {
      every product, _ in made.packs {
        product < @free.size and every need in @store.orders[line.item.order].diet {
          @store.products[product].suits.has(need)
        }
      }
    }
  }
  // A choice is a refund, or a like product in a fair amount, and its charge is exactly the rule's.
  claim every line in @lines {
    if line.choice is some(made) {
      (made.packs.is_empty() or rules.is_substitute(@store.value, line, made.packs))
        and made.charge == rules.fair_charge(@store.value, line, made.packs)
    }
  }

// Nothing is promised yet.
pub fn Ledger.new(take store: Shop) -> Ledger {
  claim identical(result.store.value, store)
  claim every line in result.lines { line.reserved == 0 and line.choice is none }

  lines = store.items.map(item => Line { item })
  free = store.products.map(product => product.on_shelf)
  Ledger { store: Frozen.of(store), lines, free }
}

// Sets aside up to `most` more of the packs that the line asks for, as far as they're free.
pub fn Ledger.reserve(edit self, at: Size, most: Count) {
  require at < @lines.size, @lines[at].choice is none

  spec was = (old @lines)[at]
  claim @lines[at].reserved
    == min(was.item.quantity, was.reserved + min(most, (old @free)[was.item.product]))
  claim every product in 0..@free.size {
    @free[product]
      == (old @free)[product]
        - if product == was.item.product { @lines[at].reserved - was.reserved } else { 0 }
  }

  claim @lines[at].choice is none and identical(@store, old @store)
  claim every other in 0..@lines.size {
    other == at or identical(@lines[other], (old @lines)[other])
  }

  edit line = @lines[at]
  taken = min(min(line.missing(), most), @free[line.item.product])
  @free[line.item.product] -= taken
  line.reserved += taken
}

// No waiting line is short of a product that still has a free pack.
pub spec fn Ledger.serves_the_waiting(self) -> Bool {
  every line in @lines {
    not rules.is_waiting(line) or @free.get(line.item.product) == 0
  }
}

// It has the positions of just the lines that are short, in order of departure.
pub spec fn Ledger.has_queue(self, queue: [Size]) -> Bool {
  (every at in queue { at < @lines.size })
    and (every at, line in @lines { queue.has(at) == (rules.missing_packs(line) > 0) })
    and every j in 0..queue.size {
      every i in 0..j { queue[i] < queue[j] }
    }
}

pub fn Ledger.queue(self) -> List<Size> {
  claim @has_queue(result)

  var short = List<Size>()
  for at, line in @lines {
    if line.missing() > 0 { short.push(at) }
  }

  short
}

// It has the positions of just the lines that have a choice, once each.
pub spec fn Ledger.has_history(self, history: [Size]) -> Bool {
  history.all_distinct(at => at)
    and (every at in history { at < @lines.size })
    and every at, line in @lines { history.has(at) == (line.choice is not none) }
}

pub spec fn Ledger.waits_for(self, at: Int, kind: Text) -> Bool {
  @lines.get(at) is some(line)
    and rules.is_waiting(line)
    and @store.products.get(line.item.product)?.kind == kind
}

pub fn Ledger.lines_of(self, order: Size) -> [Line] {
  (start, end) = @store.span_of(order)
  @lines[start..end]
}

pub fn Ledger.is_ready(self, order: Size) -> Bool {
  not @lines_of(order).any(line => line.is_waiting())
}

// The amount that the line is short of, in its product's unit.
pub fn Ledger.wanted(self, at: Size) -> Int {
  claim at < @lines.size and result == rules.missing_amount(@store.value, @lines[at])

  @lines[at].missing() * @store.product_of(at).size.amount
}

pub fn Ledger.describe_missing(self, at: Size) -> Text { @lines[at].describe_missing(@store.value) }

// A substitute holds from half of the missing amount to double.
pub fn is_fair_amount(amount: Int, wanted: Int) -> Bool {
  wanted <= 2 * amount and amount <= 2 * wanted
}

// The customer pays the shelf price, but never more than the missing packs would have cost. If the
// substitute is smaller, that limit shrinks with it.
pub fn Ledger.charge_for(self, at: Size, packs: Packs) -> Int {
  require at < @lines.size, @lines[at].missing() > 0

  claim result == rules.fair_charge(@store.value, @lines[at], packs)

  wanted = @wanted(at)
  covered = min(@store.amount_of(packs), wanted)
  limit = @lines[at].missing_value().mul_div(covered, wanted, :floor)
    else panic("a share is no more than the whole")
  min(@store.price_of(packs), limit)
}

pub table Refusal | reason: Str {
  not_waiting     | "it isn't waiting for a choice"
  not_on_shelf    | "those packs aren't free"
  unsuitable      | "a product is of another kind, or doesn't suit the diet"
  unfair_amount   | "the amount is too far from what's missing"
}

// A waiting line can have a refund, or any substitute whose packs are free.
pub spec fn Ledger.allows(self, at: Int, packs: Packs) -> Bool {
  @lines.get(at) is some(line)
    and rules.is_waiting(line)
    and (packs.is_empty() or rules.is_substitute(@store.value, line, packs))
    and rules.is_within(packs, @free)
}

pub fn Ledger.refusal(self, at: Size, packs: Packs) -> Refusal? {
  claim (result is none) == @allows(at, packs)

  if not @lines[at].is_waiting() { return :not_waiting }
  if not packs.all((product, count) => product < @free.size and 1 <= count <= @free[product]) {
    return :not_on_shelf
  }

  if not packs.all((product, _) => @store.can_stand_in(product, @lines[at].item)) {
    return :unsuitable
  }

  if not packs.is_empty() and not is_fair_amount(@store.amount_of(packs), @wanted(at)) {
    return :unfair_amount
  }

  none
}

// Promises these packs in place of what the line is missing, or refunds it if there are none.
pub fn Ledger.choose(edit self, at: Size, packs: Packs) {
  require at < @lines.size

  claim succeeds == (old self).allows(at, packs)
  claim succeeds == ((old self).refusal(at, packs) is none)
  claim if fails { identical(self, old self) }
  claim identical(@store, old @store)
  claim every other in 0..@lines.size {
    other == at or identical(@lines[other], (old @lines)[other])
  }

  claim @lines[at].reserved == (old @lines)[at].reserved
  claim if succeeds {
    @lines[at].choice is some(made) and identical(made.packs, packs)
  }

  claim if succeeds {
    every product in 0..@free.size {
      @free[product] == (old @free)[product] - (packs.get(product) else 0)
    }
  }

  // A waiting line can always be refunded, and a refund costs the customer nothing.
  claim if packs.is_empty() and (old @lines)[at].is_waiting() {
    succeeds and @lines[at].choice?.charge == 0
  }

  // Nobody pays more for each gram than they agreed to.
  claim if succeeds and @lines[at].choice is some(made) {
    made.charge * @store.product_of(at).size.amount
      <= @store.items[at].price * @store.amount_of(packs)
  }

  if @refusal(at, packs) is some(reason) { fail reason }
  charge = @charge_for(at, packs)
  stock.take_out(edit @free, packs)
  @lines[at].choice = Choice { packs, charge }
}

// Puts the line back among those that are waiting.
pub fn Ledger.undo(edit self, at: Size) {
  require at < @lines.size

  // **Undoing a choice returns exactly its packs,** and changes no other line.
  claim every product in 0..@free.size {
    @free[product] == (old @free)[product] + (old @lines)[at].substituted(product)
  }

  claim @lines[at].choice is none and @lines[at].reserved == (old @lines)[at].reserved
  claim every other in 0..@lines.size {
    other == at or identical(@lines[other], (old @lines)[other])
  }

  claim identical(@store, old @store)

  made = @lines[at].choice.take() else return
  stock.put_back(edit @free, made.packs)
}

// The product had a pack to spare before any choice was made, including those of the gone orders.
pub spec fn Ledger.was_spare(self, product: Size) -> Bool {
  (@free.get(product) else 0) > 0
    or @gone_substitutes.has(product)
    or @lines.any(line => line.choice is some(made) and made.packs.has(product))
}

pub fn Ledger.spare_before_choices(self) -> List<Bool> {
  claim result.size == @free.size and every at, is_spare in result { is_spare == @was_spare(at) }

  chosen = substitutes_of(@lines)
  List.filled_by(@free.size, at => @free[at] > 0 or @gone_substitutes.has(at) or chosen.has(at))
}

fn substitutes_of(lines: [Line]) -> Set<Size> {
  claim every product: Size {
    result.has(product) == lines.any(line => line.choice is some(made) and made.packs.has(product))
  }

  var products = Set<Size>()
  for line in lines {
    if line.choice is some(made) { products.extend(made.packs.keys()) }
  }

  products
}

// These products left in the substitutes of orders that went before this ledger was opened.
pub fn Ledger.recall_gone(edit self, take products: Set<Size>) { @gone_substitutes = products }

// Takes a ready order's lines out of the ledger, and its packs out of the store.
pub fn Ledger.send_off(edit self, order: Size) {
  require @is_ready(order)

  spec span = (old @store).span_of(order)

  // **No other line changes, and none of the order's packs becomes free.**
  claim identical(@lines, (old @lines)[..span.0] + (old @lines)[span.1..])
  claim @free == old @free and rules.differ_in_counts((old @store).value, @store.value)
  claim every at, product in @store.products {
    product.on_shelf
      == (old @store).products[at].on_shelf
        - (old @lines)[span.0..span.1].sum(line => line.promised(at))
  }

  // **Every item began with the same alternatives as before,** which decide a tie between turns.
  claim every product: Size { @was_spare(product) == (old self).was_spare(product) }

  (start, end) = @store.span_of(order)
  var counts: Stock = @store.products.map(product => product.on_shelf)
  leaving = @lines[start..end]
  for done, line in leaving {
    invariant counts.size == @free.size and every at, count in counts {
      count == @store.products[at].on_shelf - leaving[..done].sum(each => each.promised(at))
    }

    counts[line.item.product] -= line.reserved
    if line.choice is some(made) { stock.take_out(edit counts, made.packs) }
  }

  @gone_substitutes.add_all(substitutes_of(leaving))
  @store = Frozen.of(Shop {
    products: List.filled_by(counts.size, at => Product {
      ..@store.products[at],
      on_shelf: counts[at],
    }),
    orders: copy @store.orders,
    items: @store.items[..start] + @store.items[end..],
  })

  @lines.remove_range(start, end)
  prove every line in @lines {
    if line.choice is some(made) {
      (made.packs.is_empty() or rules.is_substitute(@store.value, line, made.packs))
        and made.charge == rules.fair_charge(@store.value, line, made.packs)
    }
  } by {
    if line.choice is some(made) {
      rules.counts_change_no_terms((old @store).value, @store.value, line, made.packs)
    }
  }
}
