// Shares out the packs that were ordered, before any substitute is chosen.
import ./ledger { Ledger }
import ./plan
import ./replacements { Shortage }
import ./shop { Shop }

// When a product is running out, its last packs go to the orders with the fewest alternatives, and
// then to the earliest departures.
pub fn open_ledger(take store: Shop) -> Ledger {
  var books = Ledger.new(store)

  // What's left for substitutes doesn't depend on who is served first.
  var trial = copy books
  for at in 0..trial.lines.size { trial.reserve(at) }
  stocked = plan.stocked_by_kind(trial, trial.free)

  var turns = List<(Size, Size)>()
  for at in 0..books.lines.size {
    products = stocked.get(books.store.product_of(at).kind) else []
    turns.push((Shortage.new(books, at, products).alternatives(trial.free), at))
  }

  turns.sort()
  for (_, at) in turns { books.reserve(at) }
  books
}
