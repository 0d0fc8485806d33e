// Reads the packs back from the text of the slips.

// Counts of packs, by order and sku.
pub type Picks = Map<(Text, Text), Int>

pub fn picks_on(text: Str) -> Picks {
  var picks: Picks = Map(), order = ""
  for line in text.lines() {
    match line.words().list() {
      ["ORDER", id, ..] => order = id.trim_suffix(",")
      ["[", "]", _, sku, count, ..] => {
        picks.get_or_insert((order, sku), 0) += count.to_int() else panic("{line} has no count")
      }
      else => {}
    }
  }

  picks
}

// How many packs of the product are on these slips together.
pub fn packs_on(text: Str, sku: Str) -> Int {
  picks_on(text).entry_list().sum(each => if each.key.1 == sku { each.value } else { 0 })
}

// The packs that are on the first text of slips.txt and not on the second.
pub fn taken_off(before: Str, after: Str) -> Picks {
  var picks = picks_on(before)
  for key, count in picks_on(after) { picks.get_or_insert(key, 0) -= count }
  picks.retain((_, count) => count > 0)
  picks
}
