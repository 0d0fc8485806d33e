// An order that has left. All that's known of it is kept here, so no edit to the files reaches it.
import ./measures { Count, Price }
import ./saved { SavedChoice, SavedItem }
import ./sheets { Sheets }
import ./shop { Departure, Order, Product }

// Each item's `choice` is a position in the parcel's own `choices`.
pub data Parcel {
  order: Order,
  slip: Text,
  message: Text?,
  items: List<SavedItem>,
  choices: List<SavedChoice>,
  // For each product that it was short of, the packs that nobody had as ordered when it left.
  unreserved: Tally,
}

// Counts of packs, by sku.
pub type Tally = Map<Text, Size>

// The packs that left, as ordered and as substitutes together.
pub fn packs_in(parcels: [Parcel]) -> Tally {
  var packs: Tally = Map()
  for parcel in parcels {
    for item in parcel.items { packs.get_or_insert(item.sku, 0) += item.packs }
    for choice in parcel.choices {
      for sku, count in choice.packs { packs.get_or_insert(sku, 0) += count }
    }
  }

  packs
}

// The positions of the products that left in a substitute.
pub fn substitutes_in(parcels: [Parcel], products: [Product]) -> Set<Size> {
  var skus = Set<Text>(), positions = Set<Size>()
  for parcel in parcels {
    for choice in parcel.choices { skus.extend(choice.packs.keys()) }
  }

  for at, product in products {
    if skus.has(product.sku) { positions.add(at) }
  }

  positions
}

pub fn ids_of(parcels: [Parcel]) -> Set<Text> {
  claim every parcel in parcels { result.has(parcel.order.id) }

  Set.of(parcels.map(parcel => parcel.order.id))
}

// A sku, a quantity and a price.
type Row = (Text, Count?, Price?)

fn Parcel.agrees_with(self, order: Order, rows: [Row]) -> Bool {
  Order { ..order, diet: order.diet.sorted() } == Order { ..@order, diet: @order.diet.sorted() }
    and rows.group_by(row => row)
      == @items.map(item => (item.sku, item.quantity, item.cents_each)).group_by(row => row)
}

// The ids of the parcels whose own rows are missing, or now say something else.
pub fn edited(parcels: [Parcel], files: Sheets) -> Set<Text> {
  var ids = ids_of(parcels)
  by_id = Map.of_pairs(List.filled_by(parcels.size, at => (parcels[at].order.id, at)))
  strays = files.strays.group_by(stray => stray.order)
  for position, order in files.store.orders {
    at = by_id.get(order.id) else continue
    (start, end) = files.store.span_of(position)
    var rows = List<Row>()
    for item in files.store.items[start..end] {
      rows.push((files.store.products[item.product].sku, item.quantity, item.price))
    }

    for stray in strays.get(order.id) else [] {
      rows.push((stray.sku, stray.quantity, stray.price))
    }

    if parcels[at].agrees_with(order, rows) { _ = ids.swap_remove(order.id) }
  }

  ids
}

// An order as it was last listed.
pub data Listed { order: Text, departs: Departure }

// A departure with a date can't be compared with one that has none.
fn differ(first: Departure, second: Departure) -> Bool {
  (first.date is none) == (second.date is none) and first != second
}

// For each parcel, the position of the order that it's listed before. That goes by the departure
// that it left with, and where that doesn't tell, by how they were listed `earlier`.
pub fn find_places(parcels: [Parcel], orders: [Order], earlier: [Listed]) -> List<Size> {
  claim result.size == parcels.size

  if parcels.is_empty() { return [] }
  ids = ids_of(parcels)
  var ranks = Map<Text, Size>()
  for rank, listed in earlier { ranks[listed.order] = rank }

  // The lowest rank of the orders from each position on, apart from any that's new or has moved.
  var lowest = List.filled(orders.size + 1, earlier.size)
  for at, order in reverse orders {
    lowest[at] = lowest[at + 1]
    rank = ranks.get(order.id) else continue
    if not ids.has(order.id) and not differ(earlier[rank].departs, order.departs) {
      lowest[at] = min(rank, lowest[at])
    }
  }

  var places = List<Size>(), at: Size = 0
  for parcel in parcels {
    (departs, rank) = (parcel.order.departs, ranks.get(parcel.order.id) else 0)
    while orders.get(at) is some(order) {
      goes_first = if differ(departs, order.departs) {
        departs.sort_key() < order.departs.sort_key()
      } else {
        rank < lowest[at]
      }

      if goes_first and not ids.has(order.id) { break }
      at += 1
    }

    places.push(at)
  }

  places
}
