test "sizes are read in grams, milliliters or pieces" {
  expect parse_size("500 g") == PackSize { amount: 500, unit: :grams }
  expect parse_size("1.5KG") == PackSize { amount: 1500, unit: :grams }
  expect parse_size("0.33 l") == PackSize { amount: 330, unit: :milliliters }
  expect parse_size("6") == PackSize { amount: 6, unit: :pieces }
}

test "a size that's empty, fractional, too large or in an unknown unit is refused" {
  expect parse_size(each("", "kg", "0 g", "-1 kg", "0.5 g", "1.5", "1001 kg", "2 lb", "1é")) is none
}

test "a size reads back as it was shown" (amount: Amount, unit: Unit) {
  size = PackSize { amount, unit }
  expect parse_size(size.describe()) == size
}

test "prices are exact cents" {
  expect parse_price("3.2") == 320 and parse_price("0") == 0 and money(5) == "0.05"
  expect parse_price(each("", "-0.01", "1.005", "$2", "10000000.01")) is none
}
