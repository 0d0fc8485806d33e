// Shares out the packs that were ordered, before any substitute is chosen.
import ./ledger { Ledger, Line }
import ./measures { Count }
import ./plan
import ./replacements { Shortage }
import ./rules
import ./shop { Shop }
import ./stock { Stock }

// The first line has fewer alternatives among the spare packs, or as many and leaves earlier.
spec fn comes_before(books: Ledger, spare: Stock, first: Size, second: Size) -> Bool {
  books.lines.get(first) is some(a)
    and books.lines.get(second) is some(b)
    and (rules.alternatives(books.store.value, a.as_ordered(), spare), first)
      < (rules.alternatives(books.store.value, b.as_ordered(), spare), second)
}

// Returns the ledger as it would be if the lines were served in order of departure.
fn served_by_departure(take books: Ledger) -> Ledger {
  proved require every line in books.lines { line.choice is none }

  claim result.is_shared_out() and identical(result.store, (old books).store)

  for at in 0..books.lines.size {
    invariant identical(books.store, (old books).store)

    books.reserve(at, books.lines[at].missing())
  }

  books
}

// Returns every line's position, in the order that they're served.
fn turns_for(books: Ledger, spare: Stock) -> List<Size> {
  proved require spare.size == books.free.size,
    every line in books.lines { line.reserved == 0 and line.choice is none }

  claim result.all_distinct(at => at) and every at in result { at < books.lines.size }
  claim every at, _ in books.lines { result.has(at) }
  claim every j in 0..result.size {
    every i in 0..j { not comes_before(books, spare, result[j], result[i]) }
  }

  stocked = plan.stocked_by_kind(books, spare)
  var turns = List<(Size, Size)>()
  for at in 0..books.lines.size {
    invariant turns.size == at and every i, turn in turns {
      turn.1 == i
        and turn.0 == rules.alternatives(books.store.value, books.lines[i].as_ordered(), spare)
    }

    shortage = Shortage.new(books, at, stocked.get(books.store.product_of(at).kind) else [])
    proof replacements.alternatives_are_exact(shortage, books, spare)
    turns.push((shortage.alternatives(spare), at))
  }

  turns.sort()
  turns.map(turn => turn.1)
}

// How many packs each line had set aside before a restart, by the line's position.
pub type SetAside = Map<Size, Count>

spec fn had(earlier: SetAside, at: Size) -> Int { earlier.get(at) else 0 }

// The line has lost a pack that it had, and still asks for.
spec fn has_lost(earlier: SetAside, at: Size, line: Line) -> Bool {
  line.reserved < min(had(earlier, at), line.item.quantity)
}

// Gives each line the packs that it had. If the shelf no longer has them all, the last turns lose.
fn give_back(edit books: Ledger, turns: [Size], earlier: SetAside) {
  proved require turns.all_distinct(at => at), every at, _ in books.lines { turns.has(at) }
  proved require every line in books.lines { line.reserved == 0 and line.choice is none }

  claim identical(books.store, old books.store)
  claim every at, line in books.lines {
    line.choice is none
      and line.reserved <= had(earlier, at)
      and (not has_lost(earlier, at, line) or books.free.get(line.item.product) == 0)
  }

  for turn, at in turns {
    invariant every i, line in books.lines {
      line.choice is none
        and if turns[..turn].has(i) {
          line.reserved <= had(earlier, i)
            and (not has_lost(earlier, i, line) or books.free.get(line.item.product) == 0)
        } else {
          line.reserved == 0
        }
    }

    books.reserve(at, earlier.get(at) else 0)
  }
}

// A pack that was set aside may already be in its order's bag, so it stays there, even if an edit
// has changed who has the fewest alternatives.
pub fn open_ledger(take store: Shop, earlier: SetAside = Map()) -> Ledger {
  claim identical(result.store.value, store)

  // **Nobody is short of an ordered pack that's on the shelf for the taking.**
  claim result.is_shared_out()

  // **A restart never moves a pack from one order to another.** If a line has lost one, no line has
  // gained one, so it's no longer on the shelf.
  claim every first, short in result.lines {
    every second, served in result.lines {
      if short.item.product == served.item.product and has_lost(earlier, first, short) {
        served.reserved <= had(earlier, second)
      }
    }
  }

  // **A product's last packs go to the orders with the fewest alternatives,** and then to the
  // earliest departures. If one line is short, no line that comes after it is given a pack.
  claim every first, short in result.lines {
    every second, served in result.lines {
      if short.item.product == served.item.product
          and rules.missing_packs(short) > 0
          and comes_before(result, result.free, first, second) {
        served.reserved <= had(earlier, second)
      }
    }
  }

  // A customer who could have nothing else never goes short while one who could is given the pack.
  claim every short in result.lines {
    every at, served in result.lines {
      if short.item.product == served.item.product
          and rules.missing_packs(short) > 0
          and served.reserved > had(earlier, at)
          and rules.has_option(store, served.as_ordered(), result.free) {
        rules.has_option(store, short.as_ordered(), result.free)
      }
    }
  }

  var books = Ledger.new(store)
  spec start = books
  trial = served_by_departure(books)
  turns = turns_for(books, trial.free)
  give_back(edit books, turns, earlier)
  for turn, at in turns {
    invariant every i, line in books.lines {
      line.choice is none
        and if turns[..turn].has(i) {
          rules.missing_packs(line) == 0 or books.free.get(line.item.product) == 0
        } else {
          line.reserved <= had(earlier, i)
        }
    }

    invariant every i, line in books.lines {
      not has_lost(earlier, i, line) or books.free.get(line.item.product) == 0
    }

    invariant every first, short in books.lines {
      every second, served in books.lines {
        if short.item.product == served.item.product
            and rules.missing_packs(short) > 0
            and (has_lost(earlier, first, short)
              or comes_before(start, trial.free, first, second)) {
          served.reserved <= had(earlier, second)
        }
      }
    }

    books.reserve(at, books.lines[at].missing())
  }

  proof ledger.same_packs_are_spare(books, trial)
  prove every i, line in books.lines { identical(line.as_ordered(), start.lines[i].as_ordered()) }
  books
}
