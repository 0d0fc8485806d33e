// What was saved, in the terms of today's files.
import ../losses { Bags }
import ../measures { Count }
import ../saved { SavedChoices, SavedItem }
import ../shop { Packs, Shop }
import ./older_files

// What a line had before a restart: the packs that were set aside for it, how many missing ones a
// choice had replaced, and with what.
pub data Had { packs: Count = 0, replaced: Count = 0, substitute: Packs = Map() }

// A product's packs that were in the store, but weren't set aside as ordered.
pub data Unreserved {
  // Those that any saved choice names, even one whose item is no longer listed or that an earlier
  // version dropped. They're kept back, or a late order could stop it from being made again.
  kept_for_choices: Size = 0,
  // Those that were free though a line with a choice was short of them, as after an undo.
  spare: Count = 0,
}

// How things stood when they were saved, by the positions of the lines and of the products. Nothing
// changes this once it's made.
pub type Earlier {
  pub readonly lines: Map<Size, Had> = Map(),
  products: Map<Size, Unreserved> = Map(),
}

pub fn Earlier.had(self, at: Size) -> Had { @lines.get(at) else Had {} }

pub fn Earlier.kept_for_choices(self, product: Size) -> Size {
  @products.get(product)?.kept_for_choices else 0
}

pub fn Earlier.spare(self, product: Size) -> Count { @products.get(product)?.spare else 0 }

// Any more free packs than these were brought by an edit.
pub fn Earlier.not_new(self, product: Size) -> Int { @kept_for_choices(product) + @spare(product) }

// As at a round's first start.
pub fn Earlier.blank() -> Earlier { Earlier {} }

// `items` has the saved row of each line that has one.
pub fn Earlier.new(store: Shop, contents: SavedChoices, items: Map<Size, SavedItem>) -> Earlier {
  product_by_sku = shop.positions_by_sku(store.products)
  var earlier = Earlier {}
  for at, item in items {
    var had = Had { packs: item.packs }
    if item.choice is some(position) and contents.choices.get(position) is some(choice) {
      had.replaced = choice.item.missing
      for sku, count in choice.packs {
        if product_by_sku.get(sku) is some(product) { had.substitute[product] = count }
      }
    }

    earlier.lines[at] = had
  }

  for choice in contents.choices {
    for sku, count in choice.packs {
      product = product_by_sku.get(sku) else continue
      earlier.products.get_or_insert(product, Unreserved {}).kept_for_choices += count
    }
  }

  for sku, count in contents.spare {
    product = product_by_sku.get(sku) else continue
    earlier.products.get_or_insert(product, Unreserved {}).spare = count
  }

  earlier
}

// The packs that the picker was told to put in each order's bag.
pub fn bags_in(contents: SavedChoices) -> Bags {
  var bags: Bags = Map()
  for item in contents.set_aside { bags.get_or_insert((item.order, item.sku), 0) += item.packs }

  // A choice that was dropped may still have its packs in the bag, or they may be the very ones
  // that the order was then given as ordered.
  dropped = older_files.dropped_choices(contents)
  for position, choice in contents.choices {
    for sku, count in choice.packs {
      edit in_bag = bags.get_or_insert((choice.item.order, sku), 0)
      in_bag = if dropped.has(position) { max(in_bag, count) } else { in_bag + count }
    }
  }

  bags
}
