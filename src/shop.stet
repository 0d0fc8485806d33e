// What the store has on its shelves, and what its customers have ordered.
import time
import ./measures { Count, PackSize, Price }
import ./rules

pub data Product {
  sku: Text,
  name: Text,
  // Only products of one kind, such as rice, can stand in for each other.
  kind: Text,
  size: PackSize,
  price: Price,
  on_shelf: Count,
  // The diets that the product is known to suit. It's taken to break every other.
  suits: List<Text>,
  aisle: Text,
}

pub fn Product.label(self) -> Text { "{@name} {@size.describe()}" }

// The size comes first, so that it's still there if a narrow column cuts off the name.
pub fn Product.describe(self, count: Count) -> Text { "{count} × {@size.describe()} {@name}" }

pub fn Product.is_like(self, other: Product) -> Bool {
  @kind == other.kind and @size.unit == other.size.unit
}

pub fn Product.suits_all(self, diet: [Text]) -> Bool { diet.all(need => @suits.has(need)) }

pub fn positions_by_sku(products: [Product]) -> Map<Text, Size> {
  var positions = Map<Text, Size>()
  for at, product in products { positions[product.sku] = at }
  positions
}

// The date is needed only by a shift that runs past midnight.
pub data Departure { date: time.Date?, hour: time.Hour, minute: time.MinuteOrSecond }

// Reads "17:30" or "2027-01-07 17:30".
pub fn Departure.parse(text: Str) -> Departure? {
  var date: time.Date? = none, clock = text
  if text.cut(' ') is (day, some(rest)) {
    date = try time.Date.parse(day)
    clock = rest
  }

  (hour, some(minute)) = clock.cut(':') else return none
  if minute.size != 2 { return none }
  Departure {
    date,
    hour: try time.Hour.of(try hour.parse_digits(10)),
    minute: try time.MinuteOrSecond.of(try minute.parse_digits(10)),
  }
}

pub fn Departure.clock(self) -> Text { "{@hour.zero_pad(2)}:{@minute.zero_pad(2)}" }

pub fn Departure.sort_key(self) -> (Int, Int, Int) {
  (if @date is some(date) { date.day_number() } else { 0 }, @hour, @minute)
}

pub data Order { id: Text, customer: Text, departs: Departure, diet: List<Text> }

// One line of an order. `order` and `product` are positions in the Shop's lists. `price` is what
// the customer agreed to pay for each pack, which may differ from the price on the shelf.
pub data Item { order: Size, product: Size, quantity: Count, price: Price }

// The orders and their items are listed in order of departure.
pub data Shop { products: List<Product>, orders: List<Order>, items: List<Item> }
  where every item in items { item.order < orders.size and item.product < products.size }
    and every at in 1..items.size { items[at - 1].order <= items[at].order }

pub fn Shop.order_of(self, item: Size) -> read Order { @orders[@items[item].order] }

pub fn Shop.product_of(self, item: Size) -> read Product { @products[@items[item].product] }

// The order's items are those from the first position up to the second.
pub fn Shop.span_of(self, order: Size) -> (Size, Size) {
  claim result.0 <= result.1 <= @items.size
  claim every at, item in @items { (result.0 <= at < result.1) == (item.order == order) }

  (
    @items.partition_point(item => item.order < order),
    @items.partition_point(item => item.order <= order),
  )
}

pub fn Shop.orders_with_items(self) -> List<Size> {
  @items.chunks_by(item => item.order).map(items => items[0].order)
}

// The list has the positions of just the products of this kind, once each.
pub spec fn Shop.lists_kind(self, listed: [Size], kind: Text) -> Bool {
  listed.all_distinct(product => product)
    and (every product in listed { product < @products.size })
    and every at, product in @products { listed.has(at) == (product.kind == kind) }
}

pub fn Shop.products_by_kind(self) -> Map<Text, List<Size>> {
  claim every kind: Text { @lists_kind(result.get(kind) else [], kind) }

  List.filled_by(@products.size, at => Size(at)).group_by(at => @products[at].kind)
}

// How many packs to take, by the product's position in the Shop.
pub type Packs = Map<Size, Count>

// Whether the product could go into a substitute for the item, leaving aside its size and stock.
pub fn Shop.can_stand_in(self, product: Size, item: Item) -> Bool {
  @products[product].is_like(@products[item.product])
    and @products[product].suits_all(@orders[item.order].diet)
}

pub fn Shop.amount_of(self, packs: Packs) -> Int {
  claim result == rules.amount_in(self, packs)

  packs.entry_list().sum(pack => pack.value * @products[pack.key].size.amount)
}

pub fn Shop.price_of(self, packs: Packs) -> Int {
  claim result == rules.shelf_price(self, packs)

  packs.entry_list().sum(pack => pack.value * @products[pack.key].price)
}

// Lists the largest packs first, as in "1 × 500 g Basmati + 2 × 250 g Jasmine".
pub fn Shop.describe_packs(self, packs: Packs) -> Text {
  products = packs.keys().sorted_by(product => (-@products[product].size.amount, product))
  products.map(product => @products[product].describe(packs[product])).join(" + ")
}
