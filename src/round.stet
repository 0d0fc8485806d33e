// What has happened to the round besides the choices: the orders that have gone. The ledger has
// only the orders and the packs that are still in the store.
import ./gone { Listed, Parcel, Tally }
import ./ledger { Ledger }
import ./losses { Loss }
import ./measures { Count }
import ./paperwork { Paper }
import ./saved { SavedChoices, SavedItem }
import ./sheets { Sheets }
import ./shop { Product, Shop }

pub type Round {
  // These are read only at the start.
  files: Frozen<Sheets>,
  // These are in the order of their slips.
  pub readonly parcels: List<Parcel>,
  // For each parcel, the position of the order that it's listed before.
  places: List<Size>,
  gone_packs: Tally,
  // The ids of the gone orders whose rows have changed.
  pub readonly edited: Set<Text>,
}

// `history` has the lines with a choice, oldest first. `losses` has what it took to get here.
pub data Day { round: Round, books: Ledger, history: List<Size>, losses: List<Loss> = [] }

pub fn Round.gone_count(self, sku: Text) -> Size { @gone_packs.get(sku) else 0 }

fn Round.in_store(self, product: Product) -> Count {
  max(product.on_shelf - @gone_count(product.sku), 0)
}

// The files, less the gone orders' items and packs.
fn Round.store(self) -> Shop {
  ids = gone.ids_of(@parcels)
  Shop {
    products: @files.store.products.map(product => Product {
      ..product,
      on_shelf: @in_store(product),
    }),
    orders: copy @files.store.orders,
    items: @files.store.items.filter(item => not ids.has(@files.store.orders[item.order].id)),
  }
}

// Carries on from what was saved, as far as that fits the files.
pub fn open(take files: Frozen<Sheets>, contents: SavedChoices) -> Day {
  claim result.books.has_history(result.history)

  round = Round {
    parcels: contents.gone,
    places: gone.find_places(contents.gone, files.store.orders, contents.listing),
    gone_packs: gone.packs_in(contents.gone),
    edited: gone.edited(contents.gone, files.value),
    files,
  }

  (books, restored) = saved.resume(round.store(), contents)
  Day { round, books, history: restored.history, losses: restored.losses }
}

// A position among the shop's orders, or among the parcels.
pub type Entry = here(Size) | gone(Size)

// Lists the parcels in their places among these orders, which are still here.
pub fn Round.entries(self, orders: [Size]) -> List<Entry> {
  var placed = List.filled_by(@places.size, at => (@places[at], Entry.gone(at)))
  for order in orders { placed.push((order, :here(order))) }
  placed.sort_by_int(each => each.0)
  placed.map(each => each.1)
}

pub fn Round.order(self, entry: Entry) -> read shop.Order {
  match entry {
    :here(at) => @files.store.orders[at]
    :gone(at) => @parcels[at].order
  }
}

fn Round.listing(self) -> List<Listed> {
  if @parcels.is_empty() { return [] }
  ids = gone.ids_of(@parcels)
  var here = List<Size>()
  for at, order in @files.store.orders {
    if not ids.has(order.id) { here.push(at) }
  }

  @entries(here).map(entry => Listed { order: @order(entry).id, departs: @order(entry).departs })
}

pub fn Round.record(self, books: Ledger, history: [Size]) -> SavedChoices {
  SavedChoices { ..saved.record(books, history), gone: @parcels, listing: @listing() }
}

pub fn Round.slips(self, books: Ledger) -> Text {
  paperwork.all_slips(books, List.filled_by(@parcels.size, at => Paper {
    place: @places[at],
    text: @parcels[at].slip,
  }))
}

pub fn Round.messages(self, books: Ledger) -> Text {
  var papers = List<Paper>()
  for at, parcel in @parcels {
    if parcel.message is some(text) { papers.push(Paper { place: @places[at], text }) }
  }

  paperwork.all_messages(books, papers)
}

// `chosen` has the order's lines that have a choice, oldest first.
fn pack_up(books: Ledger, order: Size, chosen: [Size]) -> Parcel {
  (lines, (start, end)) = (books.lines_of(order), books.store.span_of(order))
  contents = saved.record(books, chosen)
  Parcel {
    order: books.store.orders[order],
    slip: paperwork.marked_gone(paperwork.slip(books.store.value, lines)),
    message: paperwork.message(books.store.value, lines),
    items: copy contents.set_aside[start..end],
    choices: contents.choices,
  }
}

// Nothing is shared out again, so no other order's slip changes.
pub fn Round.send_off(take self, take books: Ledger, history: [Size], order: Size) -> Day {
  require books.is_ready(order)
  proved require books.has_history(history)

  claim result.books.has_history(result.history)

  spec span = (old books).store.span_of(order)
  claim identical(result.books.lines, (old books).lines[..span.0] + (old books).lines[span.1..])
  claim result.books.free == (old books).free

  (start, end) = books.store.span_of(order)
  at = @places.partition_point(place => place <= order)
  @parcels.insert(at, pack_up(books, order, history.filter(line => start <= line < end)))
  @places.insert(at, order)
  @gone_packs = gone.packs_in(@parcels)

  books.send_off(order)
  others = history.filter(line => not (start <= line < end))
  Day {
    round: self,
    books,
    history: others.map(line => if line < start { line } else { line - (end - start) }),
  }
}
