const shelf_heading = "sku,name,kind,size,price,on_shelf,suits,aisle\n"

fn shelf_mistake(text: Str) -> Text {
  _ = read_products(text) catch e { return e.describe() }
  "none"
}

test "a product is read whatever the order, case and spacing of its columns" {
  heading = "\u{feff}Name, SKU,supplier,kind,size,price,on_shelf,aisle,suits\r\n"
  [rice] = read_products(heading + `Basmati, R1 ,Acme,Rice,1 kg,3.2,4,,"Vegan, nut-free;;vegan"`)
    else panic("there's one product")
  expect rice.sku == "R1" and rice.label() == "Basmati 1 kg" and rice.kind == "rice"
  expect rice.price == 320 and rice.on_shelf == 4 and rice.suits == ["vegan", "nut-free"]
}

test "a mistake on the shelf is reported with its line" {
  good = shelf_heading + "R1,Basmati,rice,1 kg,3.20,4,,4A\n"
  expect shelf_mistake(good) == "none"
  expect shelf_mistake(good + "R1,Brown,rice,1 kg,1,1,,") == "shelf.csv, line 3: R1 is listed twice"
  expect shelf_mistake(good.replace("suits", "suit"))
    == "shelf.csv, line 1: there's no column called suits"
  expect shelf_mistake(good.replace(",rice,", ",,")) == "shelf.csv, line 2: kind is blank"
  expect shelf_mistake(good.replace(",4,", ",-4,")).starts_with("shelf.csv, line 2: on_shelf must")
  expect shelf_mistake(good.replace("3.20", "3.205")).starts_with("shelf.csv, line 2: price must")
  expect shelf_mistake(good.replace("1 kg", "big")).starts_with("shelf.csv, line 2: size must")
  expect shelf_mistake(good.replace("Basmati", "\x1b[2J")).contains("control character")
  expect shelf_mistake(good + "R2,Brown").starts_with("shelf.csv, line 3: ")
  expect shelf_mistake("").starts_with("shelf.csv, line 1: ")
}
