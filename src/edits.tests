// The CSV files of a small day, and the edits that a picker might make to them, rightly or not.
import ./fixtures { Csv, Few }
import ./slips { Picks }

type Third = Int where 0 <= it <= 2

type Rice {
  sku: Text,
  name: Text,
  on_shelf: Size,
  price: Few = 2,
  size: Text = "1 kg",
  is_listed: Bool = true,
}

type Customer { name: Text, is_vegan: Bool, is_listed: Bool = true }
pub data Row { order: Third, rice: Third, quantity: Few, is_cheap: Bool }
pub type Files { shelf: List<Rice>, orders: List<Customer>, items: List<Row> }

// Each u8 selects one of the rows that items.csv has by then.
pub type Edit =
  | count(Third, Few)
  | price(Third, Few)
  | size(Third, Third)
  | remove_product(Third)
  | diet(Third)
  | remove_order(Third)
  | add_row(Row)
  | rewrite_row(u8, Row)
  | quantity(u8, Few)
  | remove_row(u8)
  | cut_short(u8)

pub fn Files.new(on_shelf: [Few; 3], items: [Row]) -> Files {
  Files {
    shelf: [
      Rice { sku: "B", name: "Basmati", on_shelf: on_shelf[0] / 2 },
      Rice { sku: "P", name: "Plain", on_shelf: on_shelf[1] },
      Rice { sku: "U", name: "Pilau", on_shelf: on_shelf[2] + 2 },
    ],
    orders: ["Ann", "Bo", "Cy"].map(name => Customer { name, is_vegan: name == "Ann" }),
    items: [Row { order: 0, rice: 0, quantity: 1, is_cheap: false }] + items,
  }
}

pub fn Files.apply(edit self, change: Edit) {
  rows = @items.size
  match change {
    :count(rice, count) => @shelf[rice].on_shelf = count
    :price(rice, price) => @shelf[rice].price = price
    :size(rice, size) => @shelf[rice].size = ["1000 g", "800 g", "1 l"][size]
    :remove_product(rice) => @shelf[rice].is_listed = false
    :diet(order) => @orders[order].is_vegan = not @orders[order].is_vegan
    :remove_order(order) => @orders[order].is_listed = false
    :add_row(row) => @items.push(row)
    :rewrite_row(at, row) => if rows > 0 { @items[at % rows] = row }
    :quantity(at, quantity) => if rows > 0 { @items[at % rows].quantity = quantity }
    :remove_row(at) => if rows > 0 { _ = @items.remove(at % rows) }
    :cut_short(at) => if rows > 0 { @items.truncate(at % rows) }
  }
}

fn Files.position(self, sku: Str) -> Size {
  @shelf.find_where(rice => rice.sku == sku) else panic("{sku} isn't a product")
}

pub fn Files.lists(self, sku: Str) -> Bool { @shelf[@position(sku)].is_listed }

pub fn Files.count(self, sku: Str) -> Size { @shelf[@position(sku)].on_shelf }

pub fn Files.set_count(edit self, sku: Str, count: Size) { @shelf[@position(sku)].on_shelf = count }

// A removed order or product takes its items with it.
pub fn Files.csv(self) -> Csv {
  var shelf = "sku,name,kind,size,price,on_shelf,suits,aisle\n"
  for rice in @shelf.filter(each => each.is_listed) {
    suits = if rice.sku == "P" { "vegan" } else { "" }
    shelf.add("{rice.sku},{rice.name},rice,{rice.size},{rice.price},{rice.on_shelf},{suits},4A\n")
  }

  var orders = "order,customer,departs,diet\n", items = "order,sku,quantity,price\n"
  for at, order in @orders {
    diet = if order.is_vegan { "vegan" } else { "" }
    if order.is_listed { orders.add("{at + 1},{order.name},17:00,{diet}\n") }
  }

  for row in @items.filter(each => @orders[each.order].is_listed and @shelf[each.rice].is_listed) {
    price = if row.is_cheap { 2 } else { 3 }
    items.add("{row.order + 1},{@shelf[row.rice].sku},{row.quantity},{price}\n")
  }

  Csv { shelf, orders, items }
}

// The packs that the screen says to take out. It has to be wide enough that no line wraps.
pub fn Files.told_to_take_out(self, screen: Str) -> Picks {
  var picks: Picks = Map()
  for line in screen.replace("│", "").lines() {
    (whose, some(list)) = line.cut_text(": take out ") else continue
    id = whose.trim().trim_prefix("Order ").cut(',').0
    for packs in list.split('+') {
      [count, .., name] = packs.words().list() else panic("{packs} has no count or no name")
      rice = @shelf.first_where(each => name == if each.is_listed { each.name } else { each.sku })
        else panic("{name} isn't a product")
      picks.get_or_insert((id, rice.sku), 0) += count.to_int() else panic("{count} isn't a count")
    }
  }

  picks
}
