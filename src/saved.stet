// The format of choices.json, and how a ledger is recorded in it. It names orders and products by
// their ids, since the other files may be edited between runs. start/ carries on from it.
import json { Json }
import ./gone { Listed, Parcel }
import ./ledger { Ledger }
import ./measures { Count, PackSize, Price }
import ./owners { Owners }

// Tells one missing item from another. Two that agree in all of this are interchangeable.
pub data ItemKey { order: Text, sku: Text, missing: Count, cents_each: Price }

pub data SavedChoice {
  item: ItemKey,
  packs: Map<Text, Count>,
  charge_cents: Int,
  // The sizes of a substitute's products and of the missing one, by sku. A refund has none.
  sizes: Map<Text, PackSize> = Map(),
}

// There's one for every item, even with no packs, since an order can list a product twice.
pub data SavedItem {
  order: Text,
  sku: Text,
  packs: Count,
  // The position of its choice among the saved ones.
  choice: Size? = none,
  // These tell it from a new row for the same product.
  quantity: Count? = none,
  cents_each: Price? = none,
}

// `counted` stands in for the `on_shelf` that was `listed`, so it includes the packs that have
// gone.
pub data Recount { listed: Count, counted: Count }

// A field with a default, here or above, may be missing from what an earlier version saved. See
// start/older_files.stet.
pub data SavedChoices {
  choices: List<SavedChoice>,
  set_aside: List<SavedItem> = [],
  // The free packs of each product that a line with a choice is short of, by sku. Without this, the
  // next start would take a pack that an undo had freed for a delivery.
  spare: Map<Text, Count> = Map(),
  // The fields above leave these orders out.
  gone: List<Parcel> = [],
  // Every order, in the order of the slips. It's empty if none has gone.
  listing: List<Listed> = [],
  owners: Owners = [],
  // These are by sku.
  recounts: Map<Text, Recount> = Map(),
}

SavedChoices is Json { is_saved = true }

pub fn decode(file: [u8]) -> SavedChoices { json.decode_saved<SavedChoices>(file) }

pub fn SavedChoices.encode(self) -> Text { json.encode(self) }

pub fn key_of(books: Ledger, at: Size) -> ItemKey {
  ItemKey {
    order: books.store.order_of(at).id,
    sku: books.store.product_of(at).sku,
    missing: books.lines[at].missing(),
    cents_each: books.lines[at].item.price,
  }
}

// `history` lists the lines that have a choice, oldest first.
pub fn record(books: Ledger, history: [Size]) -> SavedChoices {
  claim result.choices.size == history.size

  choices = history.map(at => {
    made = books.lines[at].choice else panic("a line in the history has a choice")
    sized = if made.packs.is_empty() {
      []
    } else {
      made.packs.keys() + [books.lines[at].item.product]
    }

    SavedChoice {
      item: key_of(books, at),
      packs: Map.of(
        made.packs.entry_list(),
        pack => (books.store.products[pack.key].sku, pack.value),
      ),
      charge_cents: made.charge,
      sizes: Map.of(
        sized,
        each => (books.store.products[each].sku, books.store.products[each].size),
      ),
    }
  })

  var positions = Map<Size, Size>()
  for position, at in history { positions[at] = position }
  set_aside = List.filled_by(books.lines.size, at => SavedItem {
    order: books.store.order_of(at).id,
    sku: books.store.product_of(at).sku,
    packs: books.lines[at].reserved,
    choice: positions.get(at),
    quantity: books.lines[at].item.quantity,
    cents_each: books.lines[at].item.price,
  })

  SavedChoices { choices, set_aside, spare: spare_of(books) }
}

fn spare_of(books: Ledger) -> Map<Text, Count> {
  var spare = Map<Text, Count>()
  for line in books.lines {
    free = books.free[line.item.product]
    if line.choice is not none and free > 0 {
      spare[books.store.products[line.item.product].sku] = free
    }
  }

  spare
}

pub const blank_file: [u8] = `{"choices":[]}`
