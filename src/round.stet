// What has happened to the round besides the choices: the orders that have gone, and the recounts.
// The ledger has only the orders and the packs that are still in the store.
import ./gone { Listed, Parcel, Tally }
import ./ledger { Ledger }
import ./losses { Causes, Loss }
import ./measures { Count }
import ./owners { Owners }
import ./paperwork { Paper }
import ./rules
import ./saved { Recount, SavedChoices, SavedItem }
import ./sheets { Sheets }
import ./shop { Product, Shop }
import ./start/resume

pub type Round {
  // These are read only at the start.
  files: Frozen<Sheets>,
  // These are in the order of their slips.
  pub readonly parcels: List<Parcel>,
  // For each parcel, the position of the order that it's listed before.
  places: List<Size>,
  gone_packs: Tally,
  // The ids of the gone orders whose rows have changed.
  pub readonly edited: Set<Text>,
  recounts: Map<Text, Recount>,
  whose: Owners,
}

// `history` has the lines with a choice, oldest first. `losses` has what it took to get here.
pub data Day { round: Round, books: Ledger, history: List<Size>, losses: List<Loss> = [] }

pub fn Round.gone_count(self, sku: Text) -> Size { @gone_packs.get(sku) else 0 }

fn Round.in_store(self, product: Product) -> Count {
  max((@recounts.get(product.sku)?.counted else product.on_shelf) - @gone_count(product.sku), 0)
}

// No item in the shop is a gone order's, and its packs and the gone ones come to just the count.
// If the count is less than those, it has none.
spec fn Round.is_left_with(self, store: Shop) -> Bool {
  (every item in store.items {
    every parcel in @parcels { store.orders[item.order].id != parcel.order.id }
  })
    and store.products.size == @files.store.products.size
    and every at, listed in @files.store.products {
      spec count = @recounts.get(listed.sku)?.counted else listed.on_shelf
      spec left = @gone_packs.get(listed.sku) else 0
      store.products[at].on_shelf + left == max(count, left)
    }
}

// The files as recounted, less the gone orders' items and packs.
fn Round.store(self) -> Shop {
  claim @is_left_with(result)

  ids = gone.ids_of(@parcels)
  Shop {
    products: @files.store.products.map(product => Product {
      ..product,
      on_shelf: @in_store(product),
    }),
    orders: copy @files.store.orders,
    items: @files.store.items.filter(item => not ids.has(@files.store.orders[item.order].id)),
  }
}

fn Round.causes(self, recounted: Text?) -> Causes {
  var counts = Map<Text, Text>()
  for product in @files.store.products {
    left = @gone_count(product.sku)
    if @recounts.has(product.sku) {
      counts[product.sku] = "{product.name} is recounted as {@in_store(product)}"
    } else if left > 0 {
      counts[product.sku] = "the count in shelf.csv is now {product.on_shelf}, less {left} gone"
    }
  }

  Causes { counts, recounted }
}

// A recount is forgotten once its product's `on_shelf` has been edited.
fn standing(take recounts: Map<Text, Recount>, products: [Product]) -> Map<Text, Recount> {
  edited = Set.of(
    products
      .filter(
        product => recounts.get(product.sku) is some(made) and made.listed != product.on_shelf
      )
      .map(product => product.sku)
  )
  recounts.retain((sku, _) => not edited.has(sku))
  recounts
}

// Carries on from what was saved, as far as that fits the files. `recounted` is the sku to give as
// the reason for any loss.
pub fn open(take files: Frozen<Sheets>, contents: SavedChoices, recounted: Text? = none) -> Day {
  claim result.books.has_history(result.history)

  // **The files don't reach a gone order, and its packs aren't there to be promised.**
  claim identical(result.round.parcels, contents.gone)
  claim result.round.is_left_with(result.books.store.value)

  claim if result.losses.is_empty() { result.history.size == contents.choices.size }

  var round = Round {
    parcels: contents.gone,
    places: gone.find_places(contents.gone, files.store.orders, contents.listing),
    gone_packs: gone.packs_in(contents.gone),
    edited: gone.edited(contents.gone, files.value),
    recounts: standing(contents.recounts, files.store.products),
    whose: contents.owners,
    files,
  }

  var (books, restored) = resume.from_saved(round.store(), contents, round.causes(recounted))
  books.recall_gone(gone.substitutes_in(round.parcels, books.store.products))
  owners.forget(edit round.whose, restored.dropped)
  Day { round, books, history: restored.history, losses: restored.losses }
}

// A position among the shop's orders, or among the parcels.
pub type Entry = here(Size) | gone(Size)

// Lists the parcels in their places among these orders, which are still here.
pub fn Round.entries(self, orders: [Size]) -> List<Entry> {
  var placed = List.filled_by(@places.size, at => (@places[at], Entry.gone(at)))
  for order in orders { placed.push((order, :here(order))) }
  placed.sort_by_int(each => each.0)
  placed.map(each => each.1)
}

pub fn Round.order(self, entry: Entry) -> read shop.Order {
  match entry {
    :here(at) => @files.store.orders[at]
    :gone(at) => @parcels[at].order
  }
}

fn Round.listing(self) -> List<Listed> {
  if @parcels.is_empty() { return [] }
  ids = gone.ids_of(@parcels)
  var here = List<Size>()
  for at, order in @files.store.orders {
    if not ids.has(order.id) { here.push(at) }
  }

  @entries(here).map(entry => Listed { order: @order(entry).id, departs: @order(entry).departs })
}

pub fn Round.record(self, books: Ledger, history: [Size]) -> SavedChoices {
  claim identical(result.gone, @parcels) and result.choices.size == history.size

  SavedChoices {
    ..saved.record(books, history),
    gone: @parcels,
    listing: @listing(),
    owners: @whose,
    recounts: @recounts,
  }
}

pub fn Round.slips(self, books: Ledger) -> Text {
  claim every parcel in @parcels { result.contains(parcel.slip) }

  paperwork.all_slips(books, List.filled_by(@parcels.size, at => Paper {
    place: @places[at],
    text: @parcels[at].slip,
  }))
}

pub fn Round.messages(self, books: Ledger) -> Text {
  claim every parcel in @parcels {
    if parcel.message is some(sent) { result.contains(sent) }
  }

  var papers = List<Paper>()
  for at, parcel in @parcels {
    invariant every done in @parcels[..at] {
      if done.message is some(sent) { papers.any(paper => paper.text == sent) }
    }

    if parcel.message is some(text) { papers.push(Paper { place: @places[at], text }) }
  }

  paperwork.all_messages(books, papers)
}

// The choice at this position in the history was undone.
pub fn Round.forget_choice(edit self, position: Size) {
  claim identical(@parcels, old @parcels)

  owners.forget(edit @whose, [position])
}

// The packs that no order has as ordered, whether it has gone or not. An edit or a recount can add
// to them, but an undo can't.
fn Round.unreserved(self, books: Ledger) -> Tally {
  var counts: Tally = Map()
  for product in books.store.products { counts[product.sku] = product.on_shelf }
  for line in books.lines {
    counts[books.store.products[line.item.product].sku] -= line.reserved
  }

  for parcel in @parcels {
    for choice in parcel.choices {
      for sku, count in choice.packs { counts.get_or_insert(sku, 0) += count }
    }
  }

  counts
}

// `chosen` has the order's lines that have a choice, oldest first.
fn Round.pack_up(self, books: Ledger, order: Size, chosen: [Size]) -> Parcel {
  (lines, (start, end)) = (books.lines_of(order), books.store.span_of(order))
  (contents, unreserved) = (saved.record(books, chosen), @unreserved(books))
  Parcel {
    order: books.store.orders[order],
    slip: paperwork.marked_gone(paperwork.slip(books.store.value, lines)),
    message: paperwork.message(books.store.value, lines),
    items: copy contents.set_aside[start..end],
    unreserved: Map.of(contents.choices, choice => (choice.item.sku, unreserved[choice.item.sku])),
    choices: contents.choices,
  }
}

// The history as it is once the lines from `start` up to `end` have been removed.
fn close_gap(history: [Size], start: Size, end: Size) -> List<Size> {
  proved require start <= end, history.all_distinct(at => at)

  claim result.all_distinct(at => at)
  claim every at: Size {
    result.has(at) == history.any(line => line == if at < start { at } else { at + end - start })
  }

  others = history.filter(line => not (start <= line < end))
  others.map(line => if line < start { line } else { line - (end - start) })
}

// Nothing is shared out again, so no other order's slip changes.
pub fn Round.send_off(take self, take books: Ledger, history: [Size], order: Size) -> Day {
  require books.is_ready(order)
  proved require books.has_history(history)

  claim result.books.has_history(result.history)

  spec span = (old books).store.span_of(order)
  claim identical(result.books.lines, (old books).lines[..span.0] + (old books).lines[span.1..])
  claim result.books.free == (old books).free
  claim rules.differ_in_counts((old books).store.value, result.books.store.value)
  claim every parcel in old @parcels { result.round.parcels.any(each => identical(each, parcel)) }

  (start, end) = books.store.span_of(order)
  at = @places.partition_point(place => place <= order)
  var positions = List<Size>()
  for position, line in history {
    if start <= line < end { positions.push(position) }
  }

  @parcels.insert(at, @pack_up(books, order, positions.map(position => history[position])))
  owners.mark_gone(edit @whose, positions, books.store.orders[order].id)
  @places.insert(at, order)
  @gone_packs = gone.packs_in(@parcels)

  books.send_off(order)
  Day { round: self, books, history: close_gap(history, start, end) }
}

// Puts the parcel's items and choices among those of the orders that are still here.
fn unpack(edit contents: SavedChoices, parcel: Parcel) {
  claim identical(contents.gone, (old contents).gone)
  claim contents.choices.size == (old contents).choices.size + parcel.choices.size

  (id, here) = (parcel.order.id, contents.choices.size)
  choices = contents.choices + parcel.choices
  places = owners.places_of(contents.owners, none, here)
    + owners.places_of(contents.owners, id, parcel.choices.size)
  oldest_first = List.filled_by(choices.size, at => at).sorted_by(at => places[at])
  var moved = Map<Size, Size>()
  for position, at in oldest_first { moved[at] = position }

  contents.choices = oldest_first.map(at => choices[at])
  for edit item in contents.set_aside {
    if item.choice is some(at) { item.choice = moved.get(at) }
  }

  for item in parcel.items {
    choice = if item.choice is some(at) { moved.get(here + at) } else { none }
    contents.set_aside.push(SavedItem { ..item, choice })
  }

  owners.mark_here(edit contents.owners, id)
}

// Returns the day that a start would give, if the parcel at this position had never left. It fails
// with the Mistake that would stop that start.
pub fn Round.bring_back(self, books: Ledger, history: [Size], at: Size) -> Day {
  claim if succeeds { result.books.has_history(result.history) }
  claim if succeeds {
    at < @parcels.size and identical(result.round.parcels, @parcels.without(at))
  }

  claim if succeeds and result.losses.is_empty() {
    result.history.size == history.size + @parcels[at].choices.size
  }

  parcel = @parcels[at]
  if @files.strays.first_where(each => each.order == parcel.order.id) is some(stray) {
    fail copy stray.mistake
  }

  var contents = @record(books, history)
  _ = contents.gone.remove(at)
  unpack(edit contents, parcel)

  // Of the free packs, only those that have arrived since it left can displace its choices.
  unreserved = @unreserved(books)
  for position, product in books.store.products {
    before = parcel.unreserved.get(product.sku) else continue
    spare = books.free[position] - max(unreserved[product.sku] - before, 0)
    if spare > 0 and not contents.spare.has(product.sku) { contents.spare[product.sku] = spare }
  }

  open(@files, contents)
}

pub data BadCount { reason: Text }

// Reads how many packs of the product are in the store.
pub fn Round.read_count(self, product: Size, typed: Str) -> Count {
  left = @gone_count(@files.store.products[product].sku)
  if measures.parse_count(typed.trim()) is some(count) and count <= measures.max_count - left {
    return count
  }

  limit = "The count must be a whole number from 0 to {measures.max_count - left}"
  fail BadCount { reason: if left == 0 { "{limit}." } else { "{limit}, with {left} gone." } }
}

// Returns the day that a start would give, with this many packs of the product in the store.
pub fn Round.recount(self, books: Ledger, history: [Size], product: Size, count: Count) -> Day {
  claim result.books.has_history(result.history) and identical(result.round.parcels, @parcels)
  claim if result.losses.is_empty() { result.history.size == history.size }

  (sku, listed) = (@files.store.products[product].sku, @files.store.products[product].on_shelf)
  var contents = @record(books, history)
  contents.recounts[sku] = Recount { listed, counted: count + @gone_count(sku) }
  open(@files, contents, sku)
}
