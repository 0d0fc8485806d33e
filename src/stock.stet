// Counts of packs, and moving packs in and out of them.
import ./measures { Count }
import ./shop { Packs }

// A count for each product, by its position in the Shop.
pub type Stock = List<Count>

pub fn take_out(edit free: Stock, packs: Packs) {
  claim free.size == (old free).size
  claim every product in 0..free.size {
    free[product] == (old free)[product] - (packs.get(product) else 0)
  }

  for product, count in packs {
    invariant every at in 0..free.size {
      free[at] == (old free)[at] - (if _rest.has(at) { 0 } else { packs.get(at) else 0 })
    }

    free[product] -= count
  }
}

pub fn put_back(edit free: Stock, packs: Packs) {
  claim free.size == (old free).size
  claim every product in 0..free.size {
    free[product] == (old free)[product] + (packs.get(product) else 0)
  }

  for product, count in packs {
    invariant every at in 0..free.size {
      free[at] == (old free)[at] + (if _rest.has(at) { 0 } else { packs.get(at) else 0 })
    }

    free[product] += count
  }
}
