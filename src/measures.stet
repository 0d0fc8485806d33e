// Money, counts and pack sizes. Their ranges are far beyond any grocer's, and keep the products of
// these numbers from overflowing.

pub const max_count = 100_000

pub type Count = Int where 0 <= it <= max_count
pub type Price = Int where 0 <= it <= 1_000_000_000  // in cents
pub type Amount = Int where 1 <= it <= 1_000_000     // of a `Unit`

pub type Unit = grams | milliliters | pieces
pub data PackSize { amount: Amount, unit: Unit }

type Hundredths = Decimal(2)
type Thousandths = Decimal(3)

pub fn parse_count(text: Str) -> Count? { Count.of(try text.parse_digits(10)) }

pub fn parse_price(text: Str) -> Price? { Price.of((try Hundredths.read(text)).units) }

pub fn money(cents: Int) -> Text { Hundredths.units(cents).text() }

const number_characters = ascii_set("0123456789.")

// Reads a size such as "500 g", "1.5l" or, for a box of eggs, "6".
pub fn parse_size(text: Str) -> PackSize? {
  number_end = text.skip(0, number_characters)
  thousandths = (try Thousandths.read(text[..number_end])).units
  (unit, thousandths_each) = match text[number_end..].trim().lower_ascii() {
    "g" => (Unit.grams, 1000)
    "kg" => (Unit.grams, 1)
    "ml" => (Unit.milliliters, 1000)
    "l" => (Unit.milliliters, 1)
    "" | "pc" | "pcs" => (Unit.pieces, 1000)
    else => return none
  }

  if thousandths % thousandths_each != 0 { return none }
  PackSize { amount: try Amount.of(thousandths / thousandths_each), unit }
}

pub fn Unit.describe(self, amount: Int) -> Text {
  thousands = Thousandths.units(amount).text().without_trailing_zeros()
  match self {
    :grams => if amount < 1000 { "{amount} g" } else { "{thousands} kg" }
    :milliliters => if amount < 1000 { "{amount} ml" } else { "{thousands} l" }
    :pieces => if amount == 1 { "1 pc" } else { "{amount} pcs" }
  }
}

pub fn PackSize.describe(self) -> Text { @unit.describe(@amount) }
