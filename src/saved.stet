// The picker's choices, and the ordered packs that are set aside, as they're kept between runs.
// They name orders and products by their ids, and are made again through the ledger, since the
// other files may have been edited meanwhile.
import json { Json }
import ./gone { Listed, Parcel }
import ./hindsight
import ./ledger { Ledger }
import ./losses { Bags, Causes, Dropped, Loss }
import ./measures { Count, PackSize, Price, money }
import ./opening { Earlier, Had }
import ./owners { Owners }
import ./shop { Item, Packs, Shop }

// Tells one missing item from another. Two that agree in all of this are interchangeable.
pub data ItemKey { order: Text, sku: Text, missing: Count, cents_each: Price }

pub data SavedChoice {
  item: ItemKey,
  packs: Map<Text, Count>,
  charge_cents: Int,
  // The sizes of a substitute's products and of the missing one, by sku. A refund has none, and nor
  // does a choice in an older file.
  sizes: Map<Text, PackSize> = Map(),
}

// There's one for every item, even with no packs, since an order can list a product twice.
pub data SavedItem {
  order: Text,
  sku: Text,
  packs: Count,
  // The position of its choice among the saved ones. An older file can have a dropped choice too,
  // which has no item.
  choice: Size? = none,
  // These tell it from a new row for the same product. Older files don't have them.
  quantity: Count? = none,
  cents_each: Price? = none,
}

// `counted` stands in for the `on_shelf` that was `listed`, so it includes the packs that have
// gone.
pub data Recount { listed: Count, counted: Count }

pub data SavedChoices {
  choices: List<SavedChoice>,
  set_aside: List<SavedItem> = [],
  // The free packs of each product that a line with a choice is short of, by sku. Without this, the
  // next start would take a pack that an undo had freed for a delivery.
  spare: Map<Text, Count> = Map(),
  // The fields above leave these orders out.
  gone: List<Parcel> = [],
  // Every order, in the order of the slips. It's empty if none has gone.
  listing: List<Listed> = [],
  owners: Owners = [],
  // These are by sku.
  recounts: Map<Text, Recount> = Map(),
}

SavedChoices is Json { is_saved = true }

pub fn decode(file: [u8]) -> SavedChoices { json.decode_saved<SavedChoices>(file) }

pub fn SavedChoices.encode(self) -> Text { json.encode(self) }

fn key_of(books: Ledger, at: Size) -> ItemKey {
  ItemKey {
    order: books.store.order_of(at).id,
    sku: books.store.product_of(at).sku,
    missing: books.lines[at].missing(),
    cents_each: books.lines[at].item.price,
  }
}

// `history` lists the lines that have a choice, oldest first.
pub fn record(books: Ledger, history: [Size]) -> SavedChoices {
  claim result.choices.size == history.size

  choices = history.map(at => {
    made = books.lines[at].choice else panic("a line in the history has a choice")
    sized = if made.packs.is_empty() {
      []
    } else {
      made.packs.keys() + [books.lines[at].item.product]
    }

    SavedChoice {
      item: key_of(books, at),
      packs: Map.of(
        made.packs.entry_list(),
        pack => (books.store.products[pack.key].sku, pack.value),
      ),
      charge_cents: made.charge,
      sizes: Map.of(
        sized,
        each => (books.store.products[each].sku, books.store.products[each].size),
      ),
    }
  })

  var positions = Map<Size, Size>()
  for position, at in history { positions[at] = position }
  set_aside = List.filled_by(books.lines.size, at => SavedItem {
    order: books.store.order_of(at).id,
    sku: books.store.product_of(at).sku,
    packs: books.lines[at].reserved,
    choice: positions.get(at),
    quantity: books.lines[at].item.quantity,
    cents_each: books.lines[at].item.price,
  })

  SavedChoices { choices, set_aside, spare: spare_of(books) }
}

fn spare_of(books: Ledger) -> Map<Text, Count> {
  var spare = Map<Text, Count>()
  for line in books.lines {
    free = books.free[line.item.product]
    if line.choice is not none and free > 0 {
      spare[books.store.products[line.item.product].sku] = free
    }
  }

  spare
}

pub const blank_file: [u8] = `{"choices":[]}`

// `losses` has the choices that no longer fit, and the packs that come off the slips. `dropped`
// has the positions that those choices were saved at.
pub data Restored { history: List<Size> = [], losses: List<Loss> = [], dropped: List<Size> = [] }

type Stale { reason: Text? }

fn make_again(edit books: Ledger, at: Size, choice: SavedChoice, product_by_sku: Map<Text, Size>) {
  claim identical(books.store, (old books).store) and books.lines.size == (old books).lines.size
  claim every other, line in books.lines {
    if succeeds and other == at {
      (old books).lines[at].choice is none and line.choice?.charge == choice.charge_cents
    } else {
      (line.choice is none) == ((old books).lines[other].choice is none)
    }
  }

  claim if succeeds { at < books.lines.size }

  var packs: Packs = Map()
  for sku, count in choice.packs {
    packs[product_by_sku.get(sku) else fail Stale { reason: "a product is no longer listed" }] =
      count
  }

  // The customer may already have been told how much she gets, and in place of how much.
  for position in packs.keys() + [books.lines[at].item.product] {
    product = books.store.products[position]
    if choice.sizes.get(product.sku) is some(was) and was != product.size {
      change = "from {was.describe()} to {product.size.describe()}"
      fail Stale { reason: "the size of {product.name} has changed {change}" }
    }
  }

  books.choose(at, packs) catch refusal { fail Stale { reason: refusal.reason } }

  // She may have been told what it costs, too.
  if books.lines[at].choice?.charge != choice.charge_cents {
    books.undo(at)
    (price, charge) = (money(books.store.price_of(packs)), money(choice.charge_cents))
    fail Stale { reason: "its price has changed to {price}, and the slip charges {charge}" }
  }
}

// A saved choice's position, and the line that's missing what it was made for, if there is one.
type Attempt { position: Size, line: Size? }

// The choices that still have their own line come first. Any other, such as a dropped one in an
// older file, can only have a line and packs that those leave.
fn match_choices(
  books: Ledger,
  choices: [SavedChoice],
  items: Map<Size, SavedItem>,
) -> List<Attempt> {
  claim result.size == choices.size
  claim every position, _ in choices { result.any(attempt => attempt.position == position) }

  var owners = Map<Size, Size>(), waiting = Map<ItemKey, List<Size>>()
  for _, at in reverse books.queue() {
    key = key_of(books, at)
    if items.get(at)?.choice is some(position) and choices.get(position)?.item == key {
      owners[position] = at
    } else {
      waiting.get_or_insert(key, []).push(at)
    }
  }

  var attempts = List<Attempt>()
  for position, choice in choices {
    line = owners.get(position) else waiting.get_or_insert(choice.item, []).pop()
    attempts.push(Attempt { position, line })
  }

  attempts.sorted_by(attempt => not owners.has(attempt.position))
}

// Returns the history, and the choices that no longer fit.
fn restore(
  edit books: Ledger,
  choices: [SavedChoice],
  attempts: [Attempt],
) -> (List<Size>, List<Dropped>) {
  proved require every line in books.lines { line.choice is none }
  proved require attempts.size == choices.size

  claim identical(books.store, (old books).store) and books.has_history(result.0)

  // Each saved choice is made again, or else the picker is told of it.
  claim result.0.size + result.1.size == choices.size

  product_by_sku = shop.positions_by_sku(books.store.products)
  var history = List<Size>(), dropped = List<Dropped>(), positions = Map<Size, Size>()
  for attempt in attempts {
    invariant books.has_history(history)

    choice = choices[attempt.position]
    {
      at = attempt.line else fail Stale { reason: none }
      make_again(edit books, at, choice, product_by_sku)
      history.push(at)
      positions[at] = attempt.position
    } catch stale {
      dropped.push(Dropped {
        position: attempt.position,
        slot: (choice.item.order, choice.item.sku),
        price: choice.item.cents_each,
        packs: choice.packs,
        reason: stale.reason,
      })
    }
  }

  history.sort_by(at => positions[at])
  (history, dropped)
}

// Returns what was saved for each line.
fn match_items(store: Shop, items: [SavedItem]) -> Map<Size, SavedItem> {
  var lines_by_id = Map<(Text, Text), List<Size>>(), matched = Map<Size, SavedItem>()
  for at in 0..store.items.size {
    lines_by_id.get_or_insert((store.order_of(at).id, store.product_of(at).sku), []).push(at)
  }

  for id, listed in items.group_by(item => (item.order, item.sku)) {
    lines = lines_by_id.get(id) else continue
    match_rows(edit matched, store, lines, listed)
    pass_on_surplus(edit matched, store, lines, listed.sum(item => item.packs))
  }

  matched
}

fn SavedItem.is_unchanged_in(self, item: Item) -> Bool {
  @quantity == item.quantity and @cents_each == item.price
}

// `lines` and `listed` are one order's rows for one product, now and before. The unchanged ones are
// matched first, in their own place if they can be, and the rest in the order that they come.
fn match_rows(edit matched: Map<Size, SavedItem>, store: Shop, lines: [Size], listed: [SavedItem]) {
  var left = List<SavedItem>()
  for place, item in reverse listed {
    if lines.size == listed.size and item.is_unchanged_in(store.items[lines[place]]) {
      matched[lines[place]] = item
    } else {
      left.push(item)
    }
  }

  for at in lines {
    if matched.has(at) { continue }
    same = left.find_last_where(item => item.is_unchanged_in(store.items[at]))
    matched[at] = left.remove(same else continue)
  }

  for at in lines {
    if not matched.has(at) {
      matched[at] = left.pop() else SavedItem { ..listed[0], packs: 0, choice: none }
    }
  }
}

// The order had `total` packs of the product. Any that its rows no longer ask for go to its other
// rows for that product, first to those with no choice.
fn pass_on_surplus(edit matched: Map<Size, SavedItem>, store: Shop, lines: [Size], total: Int) {
  var surplus = total - lines.sum(at => min(matched[at].packs, store.items[at].quantity))
  for at in lines.sorted_by(line => matched[line].choice is not none) {
    more = min(surplus, store.items[at].quantity - matched[at].packs)
    if more > 0 {
      matched[at].packs += more
      surplus -= more
    }
  }
}

fn earlier_state(store: Shop, contents: SavedChoices, items: Map<Size, SavedItem>) -> Earlier {
  product_by_sku = shop.positions_by_sku(store.products)
  var earlier = Earlier {}, chosen = Map<Text, Size>()
  for at, item in items {
    var had = Had { packs: item.packs }
    if item.choice is some(position) and contents.choices.get(position) is some(choice) {
      had.replaced = choice.item.missing
      for sku, count in choice.packs {
        if product_by_sku.get(sku) is some(product) { had.substitute[product] = count }
      }
    }

    earlier.lines[at] = had
  }

  // An older file's dropped choice counts too, or a late order could stop it from coming back.
  for choice in contents.choices {
    for sku, count in choice.packs { chosen.get_or_insert(sku, 0) += count }
  }

  for at, product in store.products {
    if chosen.get(product.sku) is some(count) { earlier.substitutes[at] = count }
    if contents.spare.get(product.sku) is some(count) { earlier.spare[at] = count }
  }

  earlier
}

// The packs that the picker was told to put in each order's bag.
fn SavedChoices.bags(self) -> Bags {
  var bags: Bags = Map()
  for item in @set_aside { bags.get_or_insert((item.order, item.sku), 0) += item.packs }

  // The version that first saved quantities left a dropped choice in the file, with no item. Its
  // packs may still be in the bag, or be the very ones that the order was then given as ordered.
  can_have_dropped = @set_aside.any(item => item.quantity is not none)
  with_item = Set.of(@set_aside.filter_map(item => item.choice))
  for position, choice in @choices {
    was_dropped = can_have_dropped and not with_item.has(position)
    for sku, count in choice.packs {
      edit in_bag = bags.get_or_insert((choice.item.order, sku), 0)
      in_bag = if was_dropped { max(in_bag, count) } else { in_bag + count }
    }
  }

  bags
}

pub fn resume(
  store: Shop,
  contents: SavedChoices,
  causes: Causes = Causes {},
) -> (Ledger, Restored) {
  claim identical(result.0.store.value, store) and result.0.has_history(result.1.history)

  // **No waiting item is short of a pack that's free.**
  claim result.0.serves_the_waiting()

  // **With no loss to show, every saved choice stands, and every order keeps its packs.**
  claim if result.1.losses.is_empty() {
    result.1.history.size == contents.choices.size
      and every slot, count in contents.bags() { count <= losses.promised(result.0, slot) }
  }

  items = match_items(store, contents.set_aside)
  var earlier = earlier_state(store, contents, items)
  loop {
    var books = opening.open_ledger(store, earlier)
    attempts = match_choices(books, contents.choices, items)
    (history, dropped) = restore(edit books, contents.choices, attempts)
    opening.serve_waiting(edit books, earlier)
    if hindsight.learn(edit earlier, books) { continue }

    restored = Restored {
      history,
      losses: losses.find(books, contents.bags(), dropped, causes),
      dropped: dropped.map(choice => choice.position),
    }

    return (books, restored)
  }
}
