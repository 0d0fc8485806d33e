// Reads the store's CSV files, and says where one is wrong.
import csv
import unicode
import ./measures { Count, PackSize, Price }
import ./shop { Departure, Item, Order, Product, Shop }

pub data Mistake { file: Text, line: Int, problem: Text }

pub fn Mistake.describe(self) -> Text { "{@file}, line {@line}: {@problem}" }

// One row of a file, with its cells trimmed and filed under their columns' names.
type Row { file: Text, line: Int, cells: Map<Text, Text> }

// They're taken out of a whole file, since one could also hide a heading or an opening quote.
fn without_direction_marks(text: Str) -> Text {
  var kept = ""
  for char in text.chars {
    if char is not '\u{61c}' | '\u{200e}' | '\u{200f}' | '\u{202a}'..='\u{202e}'
        | '\u{2066}'..='\u{2069}' {
      kept.push_char(char)
    }
  }

  kept
}

// Every one of `columns` has to be there, so that a misspelled heading can't pass for blank cells.
fn rows(file: Str, text: Str, columns: [Str]) -> List<Row> {
  unmarked = without_direction_marks(text)
  var found = List<Row>()
  {
    var reader = csv.named_reader(unmarked, ',')
    reader.rename_columns(name => unicode.name_key(name))
    if columns.first_where(column => not reader.names.has(column)) is some(absent) {
      fail Mistake { file, line: 1, problem: "there's no column called {absent}" }
    }

    while reader.next() {
      var row = Row { file, line: reader.line, cells: Map() }
      for column in columns {
        cell = unicode.trim(reader.get(column) else panic("the column is there"))
        if cell.chars.any(char => char.is_unsafe_to_print()) {
          fail row.mistake("{column} has a line break or another control character")
        }

        row.cells[column] = cell
      }

      found.push(row)
    }
  } catch csv.ParseError(e) {
    fail Mistake { file, line: e.line, problem: "{e.kind.message()}" }
  }

  found
}

fn Row.mistake(self, problem: Str) -> Mistake { Mistake { file: @file, line: @line, problem } }

fn Row.text(self, column: Str) -> Text {
  if @cells[column].is_empty() { fail @mistake("{column} is blank") }
  @cells[column]
}

fn Row.count(self, column: Str) -> Count {
  measures.parse_count(@cells[column])
    else fail @mistake("{column} must be a whole number from 0 to 100000")
}

fn Row.price(self, column: Str) -> Price {
  measures.parse_price(@cells[column])
    else fail @mistake("{column} must be like 3.20, from 0 to 10000000")
}

fn Row.size(self, column: Str) -> PackSize {
  measures.parse_size(@cells[column])
    else fail @mistake("{column} must be like 500 g, 1.5 kg, 330 ml, 1 l or 6, up to 1000 kg")
}

fn Row.departure(self, column: Str) -> Departure {
  Departure.parse(@cells[column])
    else fail @mistake("{column} must be like 17:30 or 2027-01-07 17:30")
}

// Reads a list such as "Vegan; nut-free".
fn Row.diets(self, column: Str) -> List<Text> {
  var diets = List<Text>()
  for word in @cells[column].replace(",", ";").split(';') {
    diet = unicode.name_key(word)
    if not diet.is_empty() { diets.push_unique(diet) }
  }

  diets
}

fn read_products(text: Str) -> List<Product> {
  columns = ["sku", "name", "kind", "size", "price", "on_shelf", "suits", "aisle"]
  var products = List<Product>(), skus = Set<Text>()
  for row in rows("shelf.csv", text, columns) {
    sku = row.text("sku")
    if not skus.add(sku) { fail row.mistake("{sku} is listed twice") }
    products.push(Product {
      sku,
      name: row.text("name"),
      kind: unicode.name_key(row.text("kind")),
      size: row.size("size"),
      price: row.price("price"),
      on_shelf: row.count("on_shelf"),
      suits: row.diets("suits"),
      aisle: row.cells["aisle"],
    })
  }

  products
}

// Returns the orders by departure, and those that leave together as the file lists them.
fn read_orders(text: Str) -> List<Order> {
  var orders = List<Order>(), ids = Set<Text>()
  for row in rows("orders.csv", text, ["order", "customer", "departs", "diet"]) {
    id = row.text("order")
    if not ids.add(id) { fail row.mistake("order {id} is listed twice") }
    departs = row.departure("departs")
    if orders.first() is some(first) and (first.departs.date is none) != (departs.date is none) {
      fail row.mistake("either every departure has a date, or none does")
    }

    orders.push(Order { id, customer: row.text("customer"), departs, diet: row.diets("diet") })
  }

  orders.sort_by(order => order.departs.sort_key())
  orders
}

// A gone order's row in items.csv, whose order or product is no longer listed.
pub data Stray { order: Text, sku: Text, quantity: Count, price: Price, mistake: Mistake }

fn read_items(
  text: Str,
  products: [Product],
  orders: [Order],
  gone: Set<Text>,
) -> (List<Item>, List<Stray>) {
  product_by_sku = shop.positions_by_sku(products)
  var order_by_id = Map<Text, Size>(), items = List<Item>()
  for at, order in orders { order_by_id[order.id] = at }

  var takings = 0, strays = List<Stray>()
  for row in rows("items.csv", text, ["order", "sku", "quantity", "price"]) {
    (id, sku) = (row.text("order"), row.text("sku"))
    (order, product) = {
      (
        order_by_id.get(id) else fail row.mistake("order {id} isn't in orders.csv"),
        product_by_sku.get(sku) else fail row.mistake("{sku} isn't in shelf.csv"),
      )
    } catch mistake {
      if not gone.has(id) { fail mistake }
      (quantity, price) = (row.count("quantity"), row.price("price"))
      strays.push(Stray { order: id, sku, quantity, price, mistake })
      continue
    }

    item = Item { order, product, quantity: row.count("quantity"), price: row.price("price") }

    // If they all add up without overflowing, so does each bill.
    takings = takings.checked_add(item.quantity * item.price)
      else fail row.mistake("the total is too large")
    items.push(item)
  }

  items.sort_by(item => item.order)
  (items, strays)
}

pub data Sheets { store: Shop, strays: List<Stray> = [] }

// `gone` has the ids of the orders that have left.
pub fn read(shelf_csv: Str, orders_csv: Str, items_csv: Str, gone: Set<Text>) -> Sheets {
  products = read_products(shelf_csv)
  orders = read_orders(orders_csv)
  (items, strays) = read_items(items_csv, products, orders, gone)
  Sheets { store: Shop { products, orders, items }, strays }
}
