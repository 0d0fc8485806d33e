// What has happened to the round besides the choices: the orders that have gone, and the recounts.
// The ledger has only the orders and the packs that are still in the store.
import ./gone { Listed, Parcel, Tally }
import ./ledger { Ledger }
import ./losses { Causes, Loss }
import ./measures { Count }
import ./paperwork { Paper }
import ./saved { Recount, SavedChoices, SavedItem }
import ./sheets { Sheets }
import ./shop { Product, Shop }

pub type Round {
  // These are read only at the start.
  files: Frozen<Sheets>,
  // These are in the order of their slips.
  pub readonly parcels: List<Parcel>,
  // For each parcel, the position of the order that it's listed before.
  places: List<Size>,
  gone_packs: Tally,
  // The ids of the gone orders whose rows have changed.
  pub readonly edited: Set<Text>,
  recounts: Map<Text, Recount>,
}

// `history` has the lines with a choice, oldest first. `losses` has what it took to get here.
pub data Day { round: Round, books: Ledger, history: List<Size>, losses: List<Loss> = [] }

pub fn Round.gone_count(self, sku: Text) -> Size { @gone_packs.get(sku) else 0 }

fn Round.in_store(self, product: Product) -> Count {
  max((@recounts.get(product.sku)?.counted else product.on_shelf) - @gone_count(product.sku), 0)
}

// The files as recounted, less the gone orders' items and packs.
fn Round.store(self) -> Shop {
  ids = gone.ids_of(@parcels)
  Shop {
    products: @files.store.products.map(product => Product {
      ..product,
      on_shelf: @in_store(product),
    }),
    orders: copy @files.store.orders,
    items: @files.store.items.filter(item => not ids.has(@files.store.orders[item.order].id)),
  }
}

fn Round.causes(self, recounted: Text?) -> Causes {
  var counts = Map<Text, Text>()
  for product in @files.store.products {
    left = @gone_count(product.sku)
    if @recounts.has(product.sku) {
      counts[product.sku] = "{product.name} is recounted as {@in_store(product)}"
    } else if left > 0 {
      counts[product.sku] = "the count in shelf.csv is now {product.on_shelf}, less {left} gone"
    }
  }

  Causes { counts, recounted }
}

// A recount is forgotten once its product's `on_shelf` has been edited.
fn standing(take recounts: Map<Text, Recount>, products: [Product]) -> Map<Text, Recount> {
  edited = Set.of(
    products
      .filter(
        product => recounts.get(product.sku) is some(made) and made.listed != product.on_shelf
      )
      .map(product => product.sku)
  )
  recounts.retain((sku, _) => not edited.has(sku))
  recounts
}

// Carries on from what was saved, as far as that fits the files. `recounted` is the sku to give as
// the reason for any loss.
pub fn open(take files: Frozen<Sheets>, contents: SavedChoices, recounted: Text? = none) -> Day {
  claim result.books.has_history(result.history)

  round = Round {
    parcels: contents.gone,
    places: gone.find_places(contents.gone, files.store.orders, contents.listing),
    gone_packs: gone.packs_in(contents.gone),
    edited: gone.edited(contents.gone, files.value),
    recounts: standing(contents.recounts, files.store.products),
    files,
  }

  (books, restored) = saved.resume(round.store(), contents, round.causes(recounted))
  Day { round, books, history: restored.history, losses: restored.losses }
}

// A position among the shop's orders, or among the parcels.
pub type Entry = here(Size) | gone(Size)

// Lists the parcels in their places among these orders, which are still here.
pub fn Round.entries(self, orders: [Size]) -> List<Entry> {
  var placed = List.filled_by(@places.size, at => (@places[at], Entry.gone(at)))
  for order in orders { placed.push((order, :here(order))) }
  placed.sort_by_int(each => each.0)
  placed.map(each => each.1)
}

pub fn Round.order(self, entry: Entry) -> read shop.Order {
  match entry {
    :here(at) => @files.store.orders[at]
    :gone(at) => @parcels[at].order
  }
}

fn Round.listing(self) -> List<Listed> {
  if @parcels.is_empty() { return [] }
  ids = gone.ids_of(@parcels)
  var here = List<Size>()
  for at, order in @files.store.orders {
    if not ids.has(order.id) { here.push(at) }
  }

  @entries(here).map(entry => Listed { order: @order(entry).id, departs: @order(entry).departs })
}

pub fn Round.record(self, books: Ledger, history: [Size]) -> SavedChoices {
  SavedChoices {
    ..saved.record(books, history),
    gone: @parcels,
    listing: @listing(),
    recounts: @recounts,
  }
}

pub fn Round.slips(self, books: Ledger) -> Text {
  paperwork.all_slips(books, List.filled_by(@parcels.size, at => Paper {
    place: @places[at],
    text: @parcels[at].slip,
  }))
}

pub fn Round.messages(self, books: Ledger) -> Text {
  var papers = List<Paper>()
  for at, parcel in @parcels {
    if parcel.message is some(text) { papers.push(Paper { place: @places[at], text }) }
  }

  paperwork.all_messages(books, papers)
}

// `chosen` has the order's lines that have a choice, oldest first.
fn pack_up(books: Ledger, order: Size, chosen: [Size]) -> Parcel {
  (lines, (start, end)) = (books.lines_of(order), books.store.span_of(order))
  contents = saved.record(books, chosen)
  Parcel {
    order: books.store.orders[order],
    slip: paperwork.marked_gone(paperwork.slip(books.store.value, lines)),
    message: paperwork.message(books.store.value, lines),
    items: copy contents.set_aside[start..end],
    choices: contents.choices,
  }
}

// Nothing is shared out again, so no other order's slip changes.
pub fn Round.send_off(take self, take books: Ledger, history: [Size], order: Size) -> Day {
  require books.is_ready(order)
  proved require books.has_history(history)

  claim result.books.has_history(result.history)

  spec span = (old books).store.span_of(order)
  claim identical(result.books.lines, (old books).lines[..span.0] + (old books).lines[span.1..])
  claim result.books.free == (old books).free

  (start, end) = books.store.span_of(order)
  at = @places.partition_point(place => place <= order)
  @parcels.insert(at, pack_up(books, order, history.filter(line => start <= line < end)))
  @places.insert(at, order)
  @gone_packs = gone.packs_in(@parcels)

  books.send_off(order)
  others = history.filter(line => not (start <= line < end))
  Day {
    round: self,
    books,
    history: others.map(line => if line < start { line } else { line - (end - start) }),
  }
}

pub data BadCount { reason: Text }

// Reads how many packs of the product are in the store.
pub fn Round.read_count(self, product: Size, typed: Str) -> Count {
  left = @gone_count(@files.store.products[product].sku)
  if measures.parse_count(typed.trim()) is some(count) and count <= measures.max_count - left {
    return count
  }

  limit = "The count must be a whole number from 0 to {measures.max_count - left}"
  fail BadCount { reason: if left == 0 { "{limit}." } else { "{limit}, with {left} gone." } }
}

// Returns the day that a start would give, with this many packs of the product in the store.
pub fn Round.recount(self, books: Ledger, history: [Size], product: Size, count: Count) -> Day {
  claim result.books.has_history(result.history)

  (sku, listed) = (@files.store.products[product].sku, @files.store.products[product].on_shelf)
  var contents = @record(books, history)
  contents.recounts[sku] = Recount { listed, counted: count + @gone_count(sku) }
  open(@files, contents, sku)
}
