// The picker's choices, and the ordered packs that are set aside, as they're kept between runs.
// They name orders and products by their ids, and are made again through the ledger, since the
// other files may have been edited meanwhile.
import json { Json }
import ./ledger { Ledger }
import ./measures { Count, Price }
import ./opening { SetAside }
import ./shop { Packs, Shop }

// Tells one missing item from another. Two that agree in all of this are interchangeable.
data ItemKey { order: Text, sku: Text, missing: Count, cents_each: Price }

data SavedChoice { item: ItemKey, packs: Map<Text, Count>, charge_cents: Int }

// There's one for every item, even with no packs, since an order can list a product twice.
data SavedItem { order: Text, sku: Text, packs: Count }

data SavedChoices { choices: List<SavedChoice>, set_aside: List<SavedItem> = [] }
SavedChoices is Json { is_saved = true }

fn key_of(books: Ledger, at: Size) -> ItemKey {
  ItemKey {
    order: books.store.order_of(at).id,
    sku: books.store.product_of(at).sku,
    missing: books.lines[at].missing(),
    cents_each: books.lines[at].item.price,
  }
}

// `history` lists the lines that have a choice, oldest first.
pub fn encode(books: Ledger, history: [Size]) -> Text {
  choices = history.map(at => {
    made = books.lines[at].choice else panic("a line in the history has a choice")
    SavedChoice {
      item: key_of(books, at),
      packs: Map.of(
        made.packs.entry_list(),
        pack => (books.store.products[pack.key].sku, pack.value),
      ),
      charge_cents: made.charge,
    }
  })

  json.encode(SavedChoices { choices, set_aside: items_of(books) })
}

fn items_of(books: Ledger) -> List<SavedItem> {
  books.lines.map(line => SavedItem {
    order: books.store.orders[line.item.order].id,
    sku: books.store.products[line.item.product].sku,
    packs: line.reserved,
  })
}

// Records what's set aside now, and keeps all of the file's choices, even those that were dropped.
pub fn with_set_aside(file: [u8], books: Ledger) -> Text {
  json.encode(SavedChoices { ..json.decode_saved<SavedChoices>(file), set_aside: items_of(books) })
}

pub const blank_file: [u8] = `{"choices":[]}`

// `dropped` says which choices no longer fit, and why.
pub data Restored { history: List<Size> = [], dropped: List<Text> = [] }

type Stale { reason: Text }

fn make_again(edit books: Ledger, at: Size, choice: SavedChoice, product_by_sku: Map<Text, Size>) {
  claim books.lines.size == (old books).lines.size
  claim every other, line in books.lines {
    if succeeds and other == at {
      (old books).lines[at].choice is none and line.choice?.charge == choice.charge_cents
    } else {
      (line.choice is none) == ((old books).lines[other].choice is none)
    }
  }

  claim if succeeds { at < books.lines.size }

  var packs: Packs = Map()
  for sku, count in choice.packs {
    packs[product_by_sku.get(sku) else fail Stale { reason: "a product is no longer listed" }] =
      count
  }

  books.choose(at, packs) catch refusal { fail Stale { reason: refusal.reason } }

  // The customer may already have been told what it costs.
  if books.lines[at].choice?.charge != choice.charge_cents {
    books.undo(at)
    fail Stale { reason: "its price has changed" }
  }
}

fn restore(edit books: Ledger, choices: [SavedChoice]) -> Restored {
  proved require every line in books.lines { line.choice is none }

  claim books.has_history(result.history)

  // Each saved choice is made again, or else the picker is told of it.
  claim result.history.size + result.dropped.size == choices.size

  var product_by_sku = Map<Text, Size>(), waiting = Map<ItemKey, List<Size>>()
  for at, product in books.store.products { product_by_sku[product.sku] = at }
  for _, at in reverse books.queue() { waiting.get_or_insert(key_of(books, at), []).push(at) }

  var restored = Restored {}
  for choice in choices {
    invariant books.has_history(restored.history)

    {
      at = waiting.get_or_insert(choice.item, []).pop()
        else fail Stale { reason: "what's missing has changed" }
      make_again(edit books, at, choice, product_by_sku)
      restored.history.push(at)
    } catch stale {
      restored.dropped.push("Order {choice.item.order}, {choice.item.sku}: {stale.reason}")
    }
  }

  restored
}

// If an order lists a product more than once, those lines are matched in the order that they come.
fn match_items(store: Shop, items: [SavedItem]) -> SetAside {
  var counts = Map<(Text, Text), List<Count>>(), earlier: SetAside = Map()
  for _, item in reverse items {
    counts.get_or_insert((item.order, item.sku), []).push(item.packs)
  }

  for at in 0..store.items.size {
    edit listed = counts.get((store.order_of(at).id, store.product_of(at).sku)) else continue
    earlier[at] = listed.pop() else continue
  }

  earlier
}

pub fn reopen(take store: Shop, file: [u8]) -> (Ledger, Restored) {
  claim if succeeds { result.0.has_history(result.1.history) }

  contents = json.decode_saved<SavedChoices>(file)
  earlier = match_items(store, contents.set_aside)
  var books = opening.open_ledger(store, earlier)
  restored = restore(edit books, contents.choices)
  (books, restored)
}
