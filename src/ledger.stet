// Who has been promised which packs. Every promise goes through this module, whose claims hold
// whatever the rest of the program suggests.
import ./measures { Count }
import ./shop { Item, Shop }

// An item, and how many of the packs that it asks for are set aside for it.
pub type Line { pub readonly item: Item, pub readonly reserved: Count = 0 }
  claim @reserved <= @item.quantity

pub fn Line.missing(self) -> Count { @item.quantity - @reserved }

spec fn Line.promised(self, product: Int) -> Int {
  if @item.product == product { @reserved } else { 0 }
}

// There's a line for each of the shop's items, and `free` counts each product's unpromised packs.
pub type Ledger {
  pub readonly store: Frozen<Shop>,
  pub readonly lines: List<Line>,
  pub readonly free: List<Count>,
}
  claim @lines.size == @store.items.size and @free.size == @store.products.size
  claim every at in 0..@lines.size { @lines[at].item == @store.items[at] }
  // **No more packs are promised than are on the shelf,** since `free` is never negative.
  claim every product in 0..@free.size {
    @lines.sum(line => line.promised(product)) + @free[product] == @store.products[product].on_shelf
  }

// Nothing is promised yet.
pub fn Ledger.new(take store: Shop) -> Ledger {
  lines = store.items.map(item => Line { item })
  free = store.products.map(product => product.on_shelf)
  Ledger { store: Frozen.of(store), lines, free }
}

// Sets aside as many of the packs that the line asks for as are free.
pub fn Ledger.reserve(edit self, at: Size) {
  require at < @lines.size

  line = @lines[at]
  taken = min(line.missing(), @free[line.item.product])
  @free[line.item.product] -= taken
  @lines[at] = Line { ..line, reserved: line.reserved + taken }
}

// Returns the positions of the lines that are short, in order of departure.
pub fn Ledger.queue(self) -> List<Size> {
  var short = List<Size>()
  for at, line in @lines {
    if line.missing() > 0 { short.push(at) }
  }

  short
}
