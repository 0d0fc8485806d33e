import ./fixtures { rice_shop }

test "the last packs go to the earliest departures" {
  books = rice_shop(["Basmati,1 kg,3,3,"], ["Ann,,2", "Bo,,2", "Cy,,1"])
  expect books.lines.map(line => line.missing()) == [0, 1, 1]
  expect books.queue() == [1, 2] and books.free == [0]
}

test "packs that other orders asked for aren't free" {
  books = fixtures.sample()
  tomatoes = books.store.products.find_where(product => product.sku == "T400") else panic("no T400")
  expect books.free[tomatoes] == 40 - 4 - 2 - 3
}

test "but first to an order that has fewer alternatives" {
  books = rice_shop(["Basmati,1 kg,3,1,vegan", "Pilau,1 kg,3,1,"], ["Ann,,1", "Bo,vegan,1"])
  expect books.queue() == [0] and books.free == [0, 1]
}

test "packs that are too small to make a substitute aren't alternatives" {
  books = rice_shop(
    ["Basmati,1 kg,3,1,", "A,100 g,1,1,vegan", "B,100 g,1,1,vegan", "C,1 kg,3,1,halal"],
    ["Ann,halal,1", "Bo,vegan,1"],
  )
  expect books.queue() == [0]
}
