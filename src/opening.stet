// Shares out the packs that were ordered, before any substitute is chosen.
import ./ledger { Ledger }
import ./shop { Shop }

pub fn open_ledger(take store: Shop) -> Ledger {
  var books = Ledger.new(store)
  for at in 0..books.lines.size { books.reserve(at) }
  books
}
