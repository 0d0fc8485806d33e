// How a choices.json that an earlier version saved is taken, where it lacks something or has more.
//
// Some gaps need no code of their own. A file with no `set_aside` promised no ordered packs, so
// they're shared out afresh. Rows with no quantity or price never look unchanged, so they're
// matched in the order that they come. A choice that no row points to is matched by its `ItemKey`.
import ../measures { PackSize }
import ../saved { SavedChoice, SavedChoices }
import ../shop { Product }

// The product's size when the choice was made. One that wasn't recorded counts as unchanged.
pub fn size_when_chosen(choice: SavedChoice, product: Product) -> PackSize {
  choice.sizes.get(product.sku) else product.size
}

// The version that first saved quantities left a choice in the file when it dropped it, with no row
// pointing to it. Returns the positions of those choices.
pub fn dropped_choices(contents: SavedChoices) -> Set<Size> {
  var positions = Set<Size>()
  if contents.set_aside.all(item => item.quantity is none) { return positions }
  with_row = Set.of(contents.set_aside.filter_map(item => item.choice))
  for position in 0..contents.choices.size {
    if not with_row.has(position) { positions.add(position) }
  }

  positions
}
