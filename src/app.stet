// The state of the interface, and what the picker can do to it.
import ./ledger { Ledger }

pub type Page = queue | shelf

// The interface copies its state at every key, so the large parts are Frozen.
pub data App {
  books: Frozen<Ledger>,
  // The lines that are short, in order of departure.
  queue: Frozen<List<Size>>,
  // A position in `queue`.
  selected: Size = 0,
  page: Page = :queue,
  shelf_row: Size = 0,
}

pub fn App.new(take books: Ledger) -> App {
  queue = books.queue()
  App { books: Frozen.of(books), queue: Frozen.of(queue) }
}
