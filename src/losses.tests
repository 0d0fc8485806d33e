import ./days { choose, file_of, notice_of, start_in }
import ./fixtures { packs }

// Ann has two Basmati, and a Plain for her third. Bo has two Pilau, and a refund for his Basmati.
const day = """
  sku,name,kind,size,price,on_shelf,suits,aisle
  B,Basmati,rice,1 kg,3,2,,
  P,Plain,rice,1 kg,2,1,,
  U,Pilau,rice,1 kg,2,5,,
  ---
  order,customer,departs,diet
  1,Ann,9:00,
  2,Bo,9:30,
  ---
  order,sku,quantity,price
  1,B,3,3
  2,B,1,3
  2,U,2,2

  """

fn read_day(text: Str) -> Shop {
  [shelf, orders, items] = text.split_text("---\n").list() else panic("there are three files")
  fixtures.read_shop(shelf, orders, items)
}

// Each edit replaces one piece of the files with another.
fn notice_after(edits: [(Str, Str)]) -> List<Text> {
  var before = start_in(read_day(day)), text: Text = day
  choose(edit before, 0, packs([(1, 1)]))
  choose(edit before, 1, packs([]))
  for (from, to) in edits {
    expect text.contains(from)
    text = text.replace(from, to)
  }

  notice_of(start_in(read_day(text), file_of(before)))
}

test "an edit that takes nothing away has no loss" {
  expect notice_after([("2,U,2,2", "2,U,1,2\n2,U,3,1"), ("Ann", "Anne"), ("2,5,,", "9,2,,")]) == []
}

test "a lower quantity and a lower count are told apart" {
  one_less = "Order 2, Bo: take out 1 × 1 kg Pilau. This comes off the slip, as the"
  expect notice_after([("2,U,2", "2,U,1")]) == ["{one_less} quantity in items.csv is now 1."]
  expect notice_after([("2,5,,", "2,1,,")]) == ["{one_less} count in shelf.csv is now 1."]
  expect notice_after([("2,U,2", "2,U,1"), ("2,5,,", "2,0,,")]) == [
    "Order 2, Bo: take out 2 × 1 kg Pilau. This comes off the slip, as the quantity in items.csv "
      + "is now 1 and the count in shelf.csv is now 0.",
  ]
}

test "a removed order goes by its number, and a removed product by its sku" {
  why = "as the order is no longer in orders.csv."
  expect notice_after([("2,Bo,9:30,\n", ""), ("2,B,1,3\n2,U,2,2\n", "")]) == [
    "Order 2: nothing to take out. The refund for Basmati is dropped, {why}",
    "Order 2: take out 2 × 1 kg Pilau. This comes off the slip, {why}",
  ]

  expect notice_after([("U,Pilau,rice,1 kg,2,5,,\n", ""), ("2,U,2,2\n", "")]) == [
    "Order 2, Bo: take out 2 × U. This comes off the slip, as the product is no longer in shelf.csv.",
  ]
}

test "an order's losses are listed together, by departure" {
  why = "as the item is no longer in items.csv."
  expect notice_after([("1,B,3,3\n2,B,1,3\n2,U,2,2\n", "")]) == [
    "Order 1, Ann: take out 1 × 1 kg Plain. The substitute for Basmati is dropped, {why}",
    "Order 1, Ann: take out 2 × 1 kg Basmati. This comes off the slip, {why}",
    "Order 2, Bo: nothing to take out. The refund for Basmati is dropped, {why}",
    "Order 2, Bo: take out 2 × 1 kg Pilau. This comes off the slip, {why}",
  ]
}

test "a dropped substitute stays in the bag if its order now has that pack as ordered" {
  expect notice_after([("1,B,3,3", "1,B,3,4\n1,P,1,2")]) == [
    "Order 1, Ann: nothing to take out. The substitute for Basmati is dropped, as the item's price "
      + "in items.csv has changed.",
  ]
}

test "a changed size drops a substitute, but not a refund or a pack that was ordered" {
  dropped = "Plain. The substitute for Basmati is dropped, as the size of"
  expect notice_after([("Basmati,rice,1 kg", "Basmati,rice,900 g")])
    == ["Order 1, Ann: take out 1 × 1 kg {dropped} Basmati has changed from 1 kg to 900 g."]
  expect notice_after([("1 kg", "1 l")])
    == ["Order 1, Ann: take out 1 × 1 l {dropped} Plain has changed from 1 kg to 1 l."]
  expect notice_after([("1 kg", "1000g")]) == []
  expect notice_after([("Pilau,rice,1 kg", "Pilau,rice,500 g")]) == []
}
