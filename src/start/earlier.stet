// What was saved, in the terms of today's files.
import ../losses { Bags }
import ../measures { Count }
import ../saved { SavedChoices, SavedItem }
import ../shop { Packs, Shop }
import ./older_files

// What a line had before a restart: the packs that were set aside for it, how many missing ones a
// choice had replaced, and with what.
pub data Had { packs: Count = 0, replaced: Count = 0, substitute: Packs = Map() }

// How things stood before a restart, by the positions of the lines and of the products.
pub data Earlier {
  lines: Map<Size, Had> = Map(),
  // The packs that the choices give as substitutes, including an older file's dropped choices.
  substitutes: Map<Size, Size> = Map(),
  // The packs that were free though a line with a choice was short of them, as after an undo.
  spare: Map<Size, Count> = Map(),
  // Whether a line could really have a substitute, where a first try at this start misjudged that.
  could_be_replaced: Map<Size, Bool> = Map(),
}

pub fn Earlier.had(self, at: Size) -> Had { @lines.get(at) else Had {} }

pub fn Earlier.substituted(self, product: Size) -> Size { @substitutes.get(product) else 0 }

// Any more free packs than these were brought by an edit.
pub fn Earlier.not_new(self, product: Size) -> Int {
  @substituted(product) + (@spare.get(product) else 0)
}

// `items` has the saved row of each line that has one.
pub fn Earlier.new(store: Shop, contents: SavedChoices, items: Map<Size, SavedItem>) -> Earlier {
  product_by_sku = shop.positions_by_sku(store.products)
  var earlier = Earlier {}, chosen = Map<Text, Size>()
  for at, item in items {
    var had = Had { packs: item.packs }
    if item.choice is some(position) and contents.choices.get(position) is some(choice) {
      had.replaced = choice.item.missing
      for sku, count in choice.packs {
        if product_by_sku.get(sku) is some(product) { had.substitute[product] = count }
      }
    }

    earlier.lines[at] = had
  }

  // An older file's dropped choice counts too, or a late order could stop it from coming back.
  for choice in contents.choices {
    for sku, count in choice.packs { chosen.get_or_insert(sku, 0) += count }
  }

  for at, product in store.products {
    if chosen.get(product.sku) is some(count) { earlier.substitutes[at] = count }
    if contents.spare.get(product.sku) is some(count) { earlier.spare[at] = count }
  }

  earlier
}

// The packs that the picker was told to put in each order's bag.
pub fn bags_in(contents: SavedChoices) -> Bags {
  var bags: Bags = Map()
  for item in contents.set_aside { bags.get_or_insert((item.order, item.sku), 0) += item.packs }

  // A choice that was dropped may still have its packs in the bag, or they may be the very ones
  // that the order was then given as ordered.
  dropped = older_files.dropped_choices(contents)
  for position, choice in contents.choices {
    for sku, count in choice.packs {
      edit in_bag = bags.get_or_insert((choice.item.order, sku), 0)
      in_bag = if dropped.has(position) { max(in_bag, count) } else { in_bag + count }
    }
  }

  bags
}
