// Finds the line that each saved row and choice belongs to, in files that may have been edited.
import ../ledger { Ledger }
import ../saved { ItemKey, SavedChoice, SavedItem }
import ../shop { Item, Shop }

// Returns what was saved for each line.
pub fn match_items(store: Shop, items: [SavedItem]) -> Map<Size, SavedItem> {
  var lines_by_id = Map<(Text, Text), List<Size>>(), matched = Map<Size, SavedItem>()
  for at in 0..store.items.size {
    lines_by_id.get_or_insert((store.order_of(at).id, store.product_of(at).sku), []).push(at)
  }

  for id, listed in items.group_by(item => (item.order, item.sku)) {
    lines = lines_by_id.get(id) else continue
    match_rows(edit matched, store, lines, listed)
    pass_on_surplus(edit matched, store, lines, listed.sum(item => item.packs))
  }

  matched
}

fn is_unchanged(was: SavedItem, item: Item) -> Bool {
  was.quantity == item.quantity and was.cents_each == item.price
}

// `lines` and `listed` are one order's rows for one product, now and before. The unchanged ones are
// matched first, in their own place if they can be, and the rest in the order that they come.
fn match_rows(edit matched: Map<Size, SavedItem>, store: Shop, lines: [Size], listed: [SavedItem]) {
  var left = List<SavedItem>()
  for place, item in reverse listed {
    if lines.size == listed.size and is_unchanged(item, store.items[lines[place]]) {
      matched[lines[place]] = item
    } else {
      left.push(item)
    }
  }

  for at in lines {
    if matched.has(at) { continue }
    same = left.find_last_where(item => is_unchanged(item, store.items[at]))
    matched[at] = left.remove(same else continue)
  }

  for at in lines {
    if not matched.has(at) {
      matched[at] = left.pop() else SavedItem { ..listed[0], packs: 0, choice: none }
    }
  }
}

// The order had `total` packs of the product. Any that its rows no longer ask for go to its other
// rows for that product, first to those with no choice.
fn pass_on_surplus(edit matched: Map<Size, SavedItem>, store: Shop, lines: [Size], total: Int) {
  var surplus = total - lines.sum(at => min(matched[at].packs, store.items[at].quantity))
  for at in lines.sorted_by(line => matched[line].choice is not none) {
    more = min(surplus, store.items[at].quantity - matched[at].packs)
    if more > 0 {
      matched[at].packs += more
      surplus -= more
    }
  }
}

// A saved choice's position, and the line that's missing what it was made for, if there is one.
pub data Attempt { position: Size, line: Size? }

// The choices that still have their own line come first. Any other, such as a dropped one in an
// older file, can only have a line and packs that those leave.
pub fn match_choices(
  books: Ledger,
  choices: [SavedChoice],
  items: Map<Size, SavedItem>,
) -> List<Attempt> {
  claim result.size == choices.size
  claim every position, _ in choices { result.any(attempt => attempt.position == position) }

  var owners = Map<Size, Size>(), waiting = Map<ItemKey, List<Size>>()
  for _, at in reverse books.queue() {
    key = saved.key_of(books, at)
    if items.get(at)?.choice is some(position) and choices.get(position)?.item == key {
      owners[position] = at
    } else {
      waiting.get_or_insert(key, []).push(at)
    }
  }

  var attempts = List<Attempt>()
  for position, choice in choices {
    line = owners.get(position) else waiting.get_or_insert(choice.item, []).pop()
    attempts.push(Attempt { position, line })
  }

  attempts.sorted_by(attempt => not owners.has(attempt.position))
}
