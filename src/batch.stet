// Works out what taking all of one order's suggestions would do.
import ./advice { Warning }
import ./ledger { Ledger }
import ./plan { Outlook }

// `books` is the ledger once the `chosen` lines have had their suggestions, in that order.
pub data Batch { order: Size, books: Ledger, chosen: List<Size>, warnings: List<Warning> }

pub fn Batch.new(before: Ledger, order: Size) -> Batch {
  var books = before, chosen = List<Size>()
  (start, end) = before.store.span_of(order)
  for line in start..end {
    if not books.lines[line].is_waiting() { continue }

    // Each choice can change what's suggested for the next.
    suggested = Outlook.new(books).plan.held[line].packs
    books.choose(line, suggested) catch refusal {
      panic("a suggestion was refused, since {refusal.reason}")
    }

    chosen.push(line)
  }

  Batch { order, warnings: options_lost(before, books), books, chosen }
}

// Warns of each line that's still waiting, and had a substitute before but has none after.
fn options_lost(before: Ledger, after: Ledger) -> List<Warning> {
  var warnings = List<Warning>()
  for _, rivals in plan.waiting_by_kind(before) {
    for other in rivals {
      if after.lines[other.line].is_waiting()
          and other.has_option(before.free)
          and not other.has_option(after.free) {
        warnings.push(Warning { line: other.line, loss: :only_option })
      }
    }
  }

  warnings.sorted_by(warning => warning.line)
}

pub fn Batch.summary(self) -> Text {
  refunded =
    @chosen.count(line => @books.lines[line].choice is some(made) and made.packs.is_empty())
  customer = @books.store.orders[@order].customer
  "{customer}'s order: {@chosen.size - refunded} substituted, {refunded} refunded."
}
