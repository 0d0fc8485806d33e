// What a start or a recount would take away: the choices that it drops, and the packs that come off
// the slips. Orders and products go by their ids here, since they may no longer be in the files.
import ./ledger { Ledger, Line }
import ./measures { Count, Price }
import ./shop { Product, Shop }

// An order's id and a sku.
pub type Slot = (Text, Text)

// How many packs of each product an order has, as ordered and as substitutes together.
pub type Bags = Map<Slot, Size>

// A choice that no longer fits, and its position among the saved ones. `slot` and `price` are those
// of its item, and a refund has no packs. There's no `reason` if no item is missing what it was
// made for.
pub data Dropped {
  position: Size,
  slot: Slot,
  price: Price,
  packs: Map<Text, Count>,
  reason: Text?,
}

// `take_out` has the packs that come out of the order's bag, by sku.
pub data Loss { order: Text, take_out: Map<Text, Size>, reason: Text }

// Such as "Order 1, Ann: take out 1 × 1 kg Plain".
pub fn Loss.heading(self, store: Shop) -> Text {
  whose = match store.orders.first_where(order => order.id == @order) {
    some(order) => "Order {@order}, {order.customer}"
    none => "Order {@order}"
  }

  packs = @take_out.map((sku, count) => match store.products.first_where(each => each.sku == sku) {
    some(product) => product.describe(count)
    none => "{count} × {sku}"
  })

  if packs.is_empty() {
    "{whose}: nothing to take out"
  } else {
    "{whose}: take out {packs.join(" + ")}"
  }
}

fn slot_of(store: Shop, line: Line, product: Size) -> Slot {
  (store.orders[line.item.order].id, store.products[product].sku)
}

// `counts` says, by sku, where a count comes from if it isn't just the one in shelf.csv.
// `recounted` is the sku whose recount is all that has changed.
pub data Causes { counts: Map<Text, Text> = Map(), recounted: Text? = none }

// What the files have now. Each order has its position in the order of departure.
type Listing {
  orders: Map<Text, Size>,
  products: Map<Text, Product>,
  lines: Map<Slot, List<Line>>,
  causes: Causes,
}

fn Listing.new(books: Ledger, take causes: Causes) -> Listing {
  var orders = Map<Text, Size>()
  for at, order in books.store.orders { orders[order.id] = at }
  Listing {
    orders,
    products: Map.of(books.store.products, product => (product.sku, product)),
    lines: books.lines.group_by(line => slot_of(books.store.value, line, line.item.product)),
    causes,
  }
}

fn Listing.describe_count(self, sku: Text) -> Text {
  @causes.counts.get(sku) else "the count in shelf.csv is now {@products[sku].on_shelf}"
}

// This is none if the order still has a row for the product.
fn Listing.why_unlisted(self, slot: Slot) -> Text? {
  if not @orders.has(slot.0) { return "the order is no longer in orders.csv" }
  if not @products.has(slot.1) { return "the product is no longer in shelf.csv" }
  if not @lines.has(slot) { return "the item is no longer in items.csv" }
  none
}

fn Listing.why_unmatched(self, choice: Dropped) -> Text {
  if @why_unlisted(choice.slot) is some(reason) { return reason }
  if @lines[choice.slot].any(line => line.item.price == choice.price) {
    "what's missing has changed"
  } else {
    "the item's price in items.csv has changed"
  }
}

fn Listing.explain_drop(self, choice: Dropped) -> Text {
  kind = if choice.packs.is_empty() { "refund" } else { "substitute" }
  name = @products.get(choice.slot.1)?.name else choice.slot.1
  cause = if @causes.recounted is some(sku) { "{@describe_count(sku)}, so " } else { "" }
  "The {kind} for {name} is dropped, as {cause}{choice.reason else @why_unmatched(choice)}."
}

// Why an order has lost this many of the packs that were set aside for it as ordered.
fn Listing.why_fewer(self, slot: Slot, lost: Size) -> Text {
  if @why_unlisted(slot) is some(reason) { return reason }
  quantity = "the quantity in items.csv is now {@lines[slot].sum(line => Int(line.item.quantity))}"
  count = @describe_count(slot.1)
  missing = @lines[slot].sum(line => Int(line.missing()))
  if missing == 0 { quantity } else if missing >= lost { count } else { "{quantity} and {count}" }
}

// How many packs the line promises to the slot's order, of the slot's product.
spec fn promised_by(store: Shop, line: Line, slot: Slot) -> Int {
  if store.orders.get(line.item.order)?.id != slot.0 { return 0 }
  (if store.products.get(line.item.product)?.sku == slot.1 { line.reserved } else { 0 })
    + if line.choice is some(made) {
      made.packs.entry_list()
        .sum(pack => if store.products.get(pack.key)?.sku == slot.1 { pack.value } else { 0 })
    } else {
      0
    }
}

pub spec fn promised(books: Ledger, slot: Slot) -> Int {
  books.lines.sum(line => promised_by(books.store.value, line, slot))
}

fn bags_of(books: Ledger) -> Bags {
  claim every slot: Slot { (result.get(slot) else 0) == promised(books, slot) }

  var bags: Bags = Map()
  for line in books.lines {
    bags.get_or_insert(slot_of(books.store.value, line, line.item.product), 0) += line.reserved
    made = line.choice else continue
    for pack in made.packs.entry_list() {
      bags.get_or_insert(slot_of(books.store.value, line, pack.key), 0) += pack.value
    }
  }

  bags
}

// The packs in `before` that the ledger no longer promises to the same order.
fn shortfall(books: Ledger, before: Bags) -> Bags {
  claim every slot: Slot {
    (result.get(slot) else 0) == max((before.get(slot) else 0) - promised(books, slot), 0)
  }

  after = bags_of(books)
  var lost: Bags = Map()
  for slot, count in before {
    now = after.get(slot) else 0
    if now < count { lost[slot] = count - now }
  }

  lost
}

// Moves the choice's packs out of `lost`. Any that aren't there stay in the bag, since the order
// has now been given them as ordered.
fn take_share(edit lost: Bags, choice: Dropped) -> Map<Text, Size> {
  claim every slot: Slot {
    (lost.get(slot) else 0) + (if slot.0 == choice.slot.0 { result.get(slot.1) else 0 } else { 0 })
      == ((old lost).get(slot) else 0)
  }

  var share = Map<Text, Size>()
  for sku, count in choice.packs {
    invariant every each: Text { not (_rest.has(each) and share.has(each)) }
    invariant every slot: Slot {
      (lost.get(slot) else 0) + (if slot.0 == choice.slot.0 { share.get(slot.1) else 0 } else { 0 })
        == ((old lost).get(slot) else 0)
    }

    taken = min(count, lost.get((choice.slot.0, sku)) else 0)
    if taken > 0 {
      lost[(choice.slot.0, sku)] -= taken
      share[sku] = taken
    }
  }

  share
}

pub spec fn taken_out(list: [Loss], slot: Slot) -> Int {
  list.sum(loss => if loss.order == slot.0 { loss.take_out.get(slot.1) else 0 } else { 0 })
}

// `before` is what the slips have. An order's losses are listed together, by departure, with those
// of removed orders first.
pub fn find(books: Ledger, before: Bags, dropped: [Dropped], causes: Causes) -> List<Loss> {
  // **The packs to take out of a bag are exactly those that its order no longer has.**
  claim every slot: Slot {
    taken_out(result, slot) == max((before.get(slot) else 0) - promised(books, slot), 0)
  }

  claim result.size >= dropped.size

  // A start that takes nothing away has no loss.
  claim if dropped.is_empty() and (every slot, count in before { count <= promised(books, slot) }) {
    result.is_empty()
  }

  var lost = shortfall(books, before), found = List<Loss>()
  if lost.is_empty() and dropped.is_empty() { return found }

  listing = Listing.new(books, causes)
  spec all = lost
  for at, choice in dropped {
    invariant found.size == at and (at > 0 or identical(lost, all))
    invariant every each: Slot {
      taken_out(found, each) + (lost.get(each) else 0) == (all.get(each) else 0)
    }

    take_out = take_share(edit lost, choice)
    found.push(Loss { order: choice.slot.0, take_out, reason: listing.explain_drop(choice) })
  }

  for slot, count in lost {
    invariant every each: Slot {
      taken_out(found, each) + (if _rest.has(each) { lost.get(each) else 0 } else { 0 })
        == (all.get(each) else 0)
    }

    if count == 0 { continue }
    reason = "This comes off the slip, as {listing.why_fewer(slot, count)}."
    found.push(Loss { order: slot.0, take_out: Map.of_pairs([(slot.1, count)]), reason })
  }

  found.sorted_by(loss => (listing.orders.get(loss.order) else -1, loss.order))
}
