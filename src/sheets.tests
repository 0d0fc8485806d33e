import ./fixtures { items_csv, orders_csv, read_shop, shelf_csv }

const shelf_heading = "sku,name,kind,size,price,on_shelf,suits,aisle\n"

fn shelf_mistake(text: Str) -> Text {
  _ = read_products(text) catch e { return e.describe() }
  "none"
}

test "a product is read whatever the order, case and spacing of its columns" {
  heading = "\u{feff}Name, SKU,supplier,kind,size,price,on_shelf,aisle,suits\r\n"
  [rice] = read_products(heading + `Basmati, R1 ,Acme,Rice,1 kg,3.2,4,,"Vegan, nut-free;;vegan"`)
    else panic("there's one product")
  expect rice.sku == "R1" and rice.label() == "Basmati 1 kg" and rice.kind == "rice"
  expect rice.price == 320 and rice.on_shelf == 4 and rice.suits == ["vegan", "nut-free"]
}

test "a mistake on the shelf is reported with its line" {
  good = shelf_heading + "R1,Basmati,rice,1 kg,3.20,4,,4A\n"
  expect shelf_mistake(good) == "none"
  expect shelf_mistake(good + "R1,Brown,rice,1 kg,1,1,,") == "shelf.csv, line 3: R1 is listed twice"
  expect shelf_mistake(good.replace("suits", "suit"))
    == "shelf.csv, line 1: there's no column called suits"
  expect shelf_mistake(good.replace(",rice,", ",,")) == "shelf.csv, line 2: kind is blank"
  expect shelf_mistake(good.replace(",4,", ",-4,")).starts_with("shelf.csv, line 2: on_shelf must")
  expect shelf_mistake(good.replace("3.20", "3.205")).starts_with("shelf.csv, line 2: price must")
  expect shelf_mistake(good.replace("1 kg", "big")).starts_with("shelf.csv, line 2: size must")
  expect shelf_mistake(good.replace("Basmati", "\x1b[2J")).contains("control character")
  expect shelf_mistake(good + "R2,Brown").starts_with("shelf.csv, line 3: ")
  expect shelf_mistake("").starts_with("shelf.csv, line 1: ")
}

fn shop_with(orders: Str, items: Str) -> Shop {
  read_shop(
    shelf_heading + "R1,Basmati,rice,1 kg,3.20,4,,4A",
    "order,customer,departs,diet\n{orders}",
    "order,sku,quantity,price\n{items}",
  )
}

fn order_mistake(orders: Str, items: Str = "") -> Text {
  _ = shop_with(orders, items) catch e { return e.describe() }
  "none"
}

test "orders and their items are put in order of departure" {
  store = shop_with("A,Ann,17:30,Vegan\nB,Bo,9:05,\nC,Cy,17:30,", "C,R1,3,1\nA,R1,1,1\nB,R1,2,1")
  expect store.items.map(item => store.orders[item.order].customer) == ["Bo", "Ann", "Cy"]
  expect store.order_of(0).departs.clock() == "09:05" and store.order_of(1).diet == ["vegan"]
}

test "with dates, ten past midnight comes after ten to" {
  store = shop_with("A,Ann,2027-01-08 00:10,\nB,Bo,2027-01-07 23:50,", "")
  expect store.orders.map(order => order.id) == ["B", "A"]
}

test "a mistake in an order is reported with its line" {
  expect order_mistake("A,Ann,9:00,\nA,Bo,9:00,") == "orders.csv, line 3: order A is listed twice"
  expect order_mistake("A,Ann,9:00,\nB,Bo,2027-01-08 9:00,")
    == "orders.csv, line 3: either every departure has a date, or none does"
  expect order_mistake("A,Ann,9:00,", "B,R1,1,1")
    == "items.csv, line 2: order B isn't in orders.csv"
  expect order_mistake("A,Ann,9:00,", "A,R2,1,1") == "items.csv, line 2: R2 isn't in shelf.csv"

  departs = each("", "24:00", "9:60", "9:5", "5 pm", "2027-02-30 9:00")
  expect order_mistake("A,Ann,{departs},").starts_with("orders.csv, line 2: departs must")
}

test "orders whose total would overflow are refused" {
  expect order_mistake("A,Ann,9:00,", "A,R1,100000,10000000\n".repeat(92_234))
    == "items.csv, line 92235: the total is too large"
}

// Every character that Unicode lists as Bidi_Control.
const marks: Str =
  "\u{61c}\u{200e}\u{200f}\u{202a}\u{202b}\u{202c}\u{202d}\u{202e}\u{2066}\u{2067}\u{2068}\u{2069}"

data Marking { file: u8, place: u16, mark: u8 }

test "marks for the direction of text change nothing, wherever they are" (markings: [Marking; 8]) {
  plain: [Str] = [
    shelf_csv,
    orders_csv + "9999, \u{5d3}\u{5df} ,23:00,\"vegan, halal\"\n",
    items_csv,
  ]
  var files = plain.map(text => text.char_list())
  for each in markings {
    edit chars = files[each.file % 3]
    chars.insert(each.place % (chars.size + 1), marks.char_list()[each.mark % marks.char_count()])
  }

  marked = files.map(chars => chars.map(char => "{char}").join(""))
  expect read_shop(marked[0], marked[1], marked[2]) == read_shop(plain[0], plain[1], plain[2])
}

test "a mark hides neither a space, a quote nor a blank cell" {
  mark = each(marks.char_list())
  expect shop_with("A,{mark} Ann {mark},9:00,{mark}", "") == shop_with("A,Ann,9:00,", "")
  expect shop_with("A,{mark}\"Ann, B\"{mark},9:00,", "").orders[0].customer == "Ann, B"
  expect order_mistake("A,{mark},9:00,") == "orders.csv, line 2: customer is blank"
}

test "line breaks, tabs and other control characters are refused" {
  control = each("\n", "\r", "\t", "\x1b", "\x7f", "\u{85}", "\u{2028}", "\u{2029}")
  expect order_mistake("A,\"A\u{200f}{control}nn\",9:00,")
    == "orders.csv, line 2: customer has a line break or another control character"
}
