// Shops and keys for the other tests.
import ./ledger { Ledger }
import ./measures { Count }
import ./start/opening
import ./start/resume { Restored }
import ./saved
import ./sheets
import ./shop { Packs, Shop }

pub const shelf_csv: Str = embed "../sample/shelf.csv"
pub const orders_csv: Str = embed "../sample/orders.csv"
pub const items_csv: Str = embed "../sample/items.csv"

// The texts of a round's three files.
pub data Csv { shelf: Text, orders: Text, items: Text }

pub const up = "\x1b[A"
pub const down = "\x1b[B"
pub const home = "\x1b[H"
pub const escape = "\x1b"

// Reads the files of a round in which no order has gone.
pub fn read_shop(shelf: Str, orders: Str, items: Str) -> Shop {
  sheets.read(shelf, orders, items, Set()).store
}

pub fn sample() -> Ledger {
  opening.open_ledger(read_shop(shelf_csv, orders_csv, items_csv))
}

// The first product of most rice shops: everybody ordered it, and none is left.
pub const sold_out = "Basmati,1 kg,3,0,"

// A shop that sells only rice. Each product is "name,size,price,on_shelf,suits", and the first is
// the one that everybody ordered, at 3.00 a pack. Each order is "customer,diet,quantity", and a
// quantity such as "1+2" gives it several items.
pub fn rice_shop(products: [Str], orders: [Str]) -> Ledger {
  var shelf = "sku,kind,aisle,name,size,price,on_shelf,suits\n"
  for at, product in products { shelf.add("R{at},rice,4A,{product}\n") }

  var order_rows = "order,departs,customer,diet\n", item_rows = "order,sku,price,quantity\n"
  for at, order in orders {
    (customer, some(quantities)) = order.cut_last(',') else panic("an order has a quantity")
    order_rows.add("{at + 1},17:{at.zero_pad(2)},{customer}\n")
    for quantity in quantities.split('+') { item_rows.add("{at + 1},R0,3.00,{quantity}\n") }
  }

  opening.open_ledger(read_shop(shelf, order_rows, item_rows))
}

// These go by the text of choices.json, as a restart does.
pub fn encode(books: Ledger, history: [Size]) -> Text { saved.record(books, history).encode() }

pub fn reopen(take store: Shop, file: [u8]) -> (Ledger, Restored) {
  resume.from_saved(store, saved.decode(file))
}

// Takes pairs of a product's position and a count.
pub fn packs(counts: [(Size, Count)]) -> Packs { Map.of_pairs(copy counts) }

// Small ranges make generated orders compete for the same packs.
pub type Few = Int where 0 <= it <= 3
pub type Grams = Int where 1 <= it <= 25  // in hundreds
pub data SmallProduct { size: Grams, price: Few, on_shelf: Few, is_vegan: Bool, is_halal: Bool }
pub data SmallOrder { is_double: Bool, is_vegan: Bool, is_halal: Bool }
pub type SmallShelf = List<SmallProduct> where it.size <= 4
pub type SmallOrders = List<SmallOrder> where 1 <= it.size <= 6

fn labels(is_vegan: Bool, is_halal: Bool) -> Text {
  (if is_vegan { "vegan;" } else { "" }) + (if is_halal { "halal" } else { "" })
}

// Everybody ordered one or two packs of a 1 kg rice, of which only `last_packs` are left.
pub fn small_shop(shelf: SmallShelf, orders: SmallOrders, last_packs: Few = 0) -> Ledger {
  var products: List<Text> = ["Basmati,1 kg,3,{last_packs},"]
  for at, each in shelf {
    products.push(
      "P{at},{each.size}00 g,{each.price},{each.on_shelf},{labels(each.is_vegan, each.is_halal)}"
    )
  }

  rows = orders.map(
    each => "C,{labels(each.is_vegan, each.is_halal)},{if each.is_double { 2 } else { 1 }}"
  )
  rice_shop(products.map(row => row[..]), rows.map(row => row[..]))
}

// Every substitute that the ledger would accept for the line, found by trying them all.
pub fn every_substitute(books: Ledger, line: Size) -> List<Packs> {
  var all: List<Packs> = [Map()]
  for product, free in books.free {
    for earlier in 0..all.size {
      for count in 1..=free {
        var more = all[earlier]
        more[product] = count
        all.push(more)
      }
    }
  }

  all.filter(each => not each.is_empty() and books.refusal(line, each) is none)
}
