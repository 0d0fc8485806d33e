// Shops for the other tests.
import ./ledger { Ledger }
import ./measures { Count }
import ./opening
import ./sheets
import ./shop { Packs }

pub const shelf_csv: Str = embed "../sample/shelf.csv"
pub const orders_csv: Str = embed "../sample/orders.csv"
pub const items_csv: Str = embed "../sample/items.csv"

pub fn sample() -> Ledger {
  opening.open_ledger(sheets.read_shop(shelf_csv, orders_csv, items_csv))
}

// A shop that sells only rice. Each product is "name,size,price,on_shelf,suits", and the first is
// the one that everybody ordered, at 3.00 a pack. Each order is "customer,diet,quantity".
pub fn rice_shop(products: [Str], orders: [Str]) -> Ledger {
  var shelf = "sku,kind,aisle,name,size,price,on_shelf,suits\n"
  for at, product in products { shelf.add("R{at},rice,4A,{product}\n") }

  var order_rows = "order,departs,customer,diet\n", item_rows = "order,sku,price,quantity\n"
  for at, order in orders {
    (customer, some(quantity)) = order.cut_last(',') else panic("an order has a quantity")
    order_rows.add("{at + 1},17:{at.zero_pad(2)},{customer}\n")
    item_rows.add("{at + 1},R0,3.00,{quantity}\n")
  }

  opening.open_ledger(sheets.read_shop(shelf, order_rows, item_rows))
}

// Takes pairs of a product's position and a count.
pub fn packs(counts: [(Size, Count)]) -> Packs { Map.of_pairs(copy counts) }
