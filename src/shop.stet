// What the store has on its shelves.
import ./measures { Count, PackSize, Price }

pub data Product {
  sku: Text,
  name: Text,
  // Only products of one kind, such as rice, can stand in for each other.
  kind: Text,
  size: PackSize,
  price: Price,
  on_shelf: Count,
  // The diets that the product is known to suit. It's taken to break every other.
  suits: List<Text>,
  aisle: Text,
}

pub fn Product.label(self) -> Text { "{@name} {@size.describe()}" }
