import ../fixtures { rice_shop }

test "the last packs go to the earliest departures" {
  books = rice_shop(["Basmati,1 kg,3,3,"], ["Ann,,2", "Bo,,2", "Cy,,1"])
  expect books.lines.map(line => line.missing()) == [0, 1, 1]
  expect books.queue() == [1, 2] and books.free == [0]
}

test "packs that other orders asked for aren't free" {
  books = fixtures.sample()
  tomatoes = books.store.products.find_where(product => product.sku == "T400") else panic("no T400")
  expect books.free[tomatoes] == 40 - 4 - 2 - 3
}

test "but first to an order that has fewer alternatives" {
  books = rice_shop(["Basmati,1 kg,3,1,vegan", "Pilau,1 kg,3,1,"], ["Ann,,1", "Bo,vegan,1"])
  expect books.queue() == [0] and books.free == [0, 1]
}

test "packs that are too small to make a substitute aren't alternatives" {
  books = rice_shop(
    ["Basmati,1 kg,3,1,", "A,100 g,1,1,vegan", "B,100 g,1,1,vegan", "C,1 kg,3,1,halal"],
    ["Ann,halal,1", "Bo,vegan,1"],
  )
  expect books.queue() == [0]
}

fn set_aside(books: Ledger) -> List<Int> { books.lines.map(line => line.reserved) }

test "with no alternatives, those who couldn't have one pack replaced come first, each by departure" {
  orders: [Str] = ["Ann,,4", "Bo,kosher,2", "Cy,,3", "Di,kosher,1", "Ed,,1"]
  (basmati, expected) = each((1, [0, 1, 0, 0, 0]), (5, [2, 2, 0, 1, 0]), (9, [4, 2, 2, 1, 0]))
  expect set_aside(rice_shop(["Basmati,1 kg,3,{basmati},", "Plain,1 kg,2,1,"], orders)) == expected
}

test "a single pack's replacement holds from half of it to double" {
  (size, bo) = each(("499 g", 0), ("500 g", 1), ("2 kg", 1), ("2001 g", 0))
  books = rice_shop(["Basmati,1 kg,3,9,", "Plain,{size},2,1,"], ["Ann,,9", "Bo,kosher,1"])
  expect set_aside(books) == [9 - bo, bo]
}

test "among those with alternatives, departure still breaks a tie" {
  books = rice_shop(
    ["Basmati,1 kg,3,2,", "Small,1 kg,2,1,vegan", "Large,3 kg,2,1,halal"],
    ["Ann,vegan,2", "Bo,halal,2"],
  )
  expect set_aside(books) == [2, 0]
}
