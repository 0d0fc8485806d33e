// The picker's choices as they're kept between runs. They name orders and products by their ids,
// and are made again through the ledger, since the other files may have been edited meanwhile.
import json { Json }
import ./ledger { Ledger }
import ./measures { Count, Price }
import ./shop { Packs }

// Tells one missing item from another. Two that agree in all of this are interchangeable.
data ItemKey { order: Text, sku: Text, missing: Count, cents_each: Price }

data SavedChoice { item: ItemKey, packs: Map<Text, Count>, charge_cents: Int }

data SavedChoices { choices: List<SavedChoice> }
SavedChoices is Json { is_saved = true }

fn key_of(books: Ledger, at: Size) -> ItemKey {
  ItemKey {
    order: books.store.order_of(at).id,
    sku: books.store.product_of(at).sku,
    missing: books.lines[at].missing(),
    cents_each: books.lines[at].item.price,
  }
}

// `history` lists the lines that have a choice, oldest first.
pub fn encode(books: Ledger, history: [Size]) -> Text {
  choices = history.map(at => {
    made = books.lines[at].choice else panic("a line in the history has a choice")
    SavedChoice {
      item: key_of(books, at),
      packs: Map.of(
        made.packs.entry_list(),
        pack => (books.store.products[pack.key].sku, pack.value),
      ),
      charge_cents: made.charge,
    }
  })

  json.encode(SavedChoices { choices })
}

// `dropped` says which choices no longer fit, and why.
pub data Restored { history: List<Size> = [], dropped: List<Text> = [] }

type Stale { reason: Text }

fn make_again(edit books: Ledger, at: Size, choice: SavedChoice, product_by_sku: Map<Text, Size>) {
  var packs: Packs = Map()
  for sku, count in choice.packs {
    packs[product_by_sku.get(sku) else fail Stale { reason: "a product is no longer listed" }] =
      count
  }

  books.choose(at, packs) catch refusal { fail Stale { reason: refusal.reason } }

  // The customer may already have been told what it costs.
  if books.lines[at].choice?.charge != choice.charge_cents {
    books.undo(at)
    fail Stale { reason: "its price has changed" }
  }
}

pub fn restore(edit books: Ledger, file: [u8]) -> Restored {
  choices = json.decode_saved<SavedChoices>(file).choices

  var product_by_sku = Map<Text, Size>(), waiting = Map<ItemKey, List<Size>>()
  for at, product in books.store.products { product_by_sku[product.sku] = at }
  for _, at in reverse books.queue() { waiting.get_or_insert(key_of(books, at), []).push(at) }

  var restored = Restored {}
  for choice in choices {
    {
      at = waiting.get_or_insert(choice.item, []).pop()
        else fail Stale { reason: "what's missing has changed" }
      make_again(edit books, at, choice, product_by_sku)
      restored.history.push(at)
    } catch stale {
      restored.dropped.push("Order {choice.item.order}, {choice.item.sku}: {stale.reason}")
    }
  }

  restored
}
