// Reads the store's CSV files, and says where one is wrong.
import csv
import unicode
import ./measures { Count, PackSize, Price }
import ./shop { Product }

pub data Mistake { file: Text, line: Int, problem: Text }

pub fn Mistake.describe(self) -> Text { "{@file}, line {@line}: {@problem}" }

// One row of a file, with its cells trimmed and filed under their columns' names.
type Row { file: Text, line: Int, cells: Map<Text, Text> }

// Every one of `columns` has to be there, so that a misspelled heading can't pass for blank cells.
fn rows(file: Str, text: Str, columns: [Str]) -> List<Row> {
  var found = List<Row>()
  {
    var reader = csv.named_reader(text, ',')
    reader.rename_columns(name => unicode.name_key(name))
    if columns.first_where(column => not reader.names.has(column)) is some(absent) {
      fail Mistake { file, line: 1, problem: "there's no column called {absent}" }
    }

    while reader.next() {
      var row = Row { file, line: reader.line, cells: Map() }
      for column in columns {
        cell = unicode.trim(reader.get(column) else panic("the column is there"))
        if cell.chars.any(char => char.is_unsafe_to_print()) {
          fail row.mistake("{column} has a line break or another control character")
        }

        row.cells[column] = cell
      }

      found.push(row)
    }
  } catch csv.ParseError(e) {
    fail Mistake { file, line: e.line, problem: "{e.kind.message()}" }
  }

  found
}

fn Row.mistake(self, problem: Str) -> Mistake { Mistake { file: @file, line: @line, problem } }

fn Row.text(self, column: Str) -> Text {
  if @cells[column].is_empty() { fail @mistake("{column} is blank") }
  @cells[column]
}

fn Row.count(self, column: Str) -> Count {
  measures.parse_count(@cells[column])
    else fail @mistake("{column} must be a whole number from 0 to 100000")
}

fn Row.price(self, column: Str) -> Price {
  measures.parse_price(@cells[column])
    else fail @mistake("{column} must be like 3.20, from 0 to 10000000")
}

fn Row.size(self, column: Str) -> PackSize {
  measures.parse_size(@cells[column])
    else fail @mistake("{column} must be like 500 g, 1.5 kg, 330 ml, 1 l or 6, up to 1000 kg")
}

// Reads a list such as "Vegan; nut-free".
fn Row.diets(self, column: Str) -> List<Text> {
  var diets = List<Text>()
  for word in @cells[column].replace(",", ";").split(';') {
    diet = unicode.name_key(word)
    if not diet.is_empty() { diets.push_unique(diet) }
  }

  diets
}

pub fn read_products(text: Str) -> List<Product> {
  columns = ["sku", "name", "kind", "size", "price", "on_shelf", "suits", "aisle"]
  var products = List<Product>(), skus = Set<Text>()
  for row in rows("shelf.csv", text, columns) {
    sku = row.text("sku")
    if not skus.add(sku) { fail row.mistake("{sku} is listed twice") }
    products.push(Product {
      sku,
      name: row.text("name"),
      kind: unicode.name_key(row.text("kind")),
      size: row.size("size"),
      price: row.price("price"),
      on_shelf: row.count("on_shelf"),
      suits: row.diets("suits"),
      aisle: row.cells["aisle"],
    })
  }

  products
}
