// Facts about lists that several proofs use.

// A sum over items with different keys is a sum over the keys that they have.
pub proof fn sum_over_keys<T: Exact>(items: [T], key: fn(T) -> Int, end: Int, f: fn(Int) -> Int) {
  require items.all_distinct(key), every item in items { 0 <= key(item) < end }
  decreases items.size

  claim items.sum(item => f(key(item)))
    == range_list(0, end).sum(at => if items.any(item => key(item) == at) { f(at) } else { 0 })

  if items.last() is some(last) {
    rest = items[..items.size - 1]
    sum_over_keys(rest, key, end, f)
    sum_differs_at(
      range_list(0, end),
      key(last),
      at => if items.any(item => key(item) == at) { f(at) } else { 0 },
      at => if rest.any(item => key(item) == at) { f(at) } else { 0 },
    )
  }
}
