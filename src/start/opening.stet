// Shares out the packs that were ordered, at each start.
import ../ledger { Ledger, Line }
import ../measures { Count }
import ../rules
import ../shop { Shop }
import ./earlier { Earlier }
import ./hindsight { Premises }
import ./precedence {
  are_turns, comes_before, could_do_without, could_do_without_one, retained, turns_for, unretained,
}

// The line has no choice, and fewer packs than its target.
spec fn is_below(line: Line, target: Int) -> Bool {
  line.choice is none and line.reserved < min(target, line.item.quantity)
}

// The line gained packs only up to its target and without touching those that are kept back, and
// it's below its target only if no others are left.
spec fn has_had_turn(
  line: Line,
  was: Line,
  target: Int,
  was_free: [Count],
  free: [Count],
  kept_back: [Int],
) -> Bool {
  kept = kept_back.get(line.item.product) else 0
  (identical(line, was)
      or (line.choice is none
        and was.choice is none
        and was.reserved < line.reserved <= target
        and (was_free.get(line.item.product) else 0) > kept))
    and (not is_below(line, target) or (free.get(line.item.product) else 0) <= kept)
}

// Brings each line in turn up to its target, but leaves the packs in `kept_back` free.
fn serve(
  edit books: Ledger,
  premises: ProofOnly<Premises>,
  turns: [Size],
  targets: [Int],
  kept_back: [Int],
) {
  proved require are_turns(books.store.value, premises, turns)
  proved require targets.size == books.lines.size, kept_back.size == books.free.size
  proved require every count in kept_back { count >= 0 }

  spec was = old books
  claim identical(books.store, was.store)
  claim every product, free in books.free {
    min(was.free[product], kept_back[product]) <= free <= was.free[product]
  }

  claim every at, line in books.lines {
    has_had_turn(line, was.lines[at], targets[at], was.free, books.free, kept_back)
  }

  claim every first, short in books.lines {
    every second, served in books.lines {
      if short.item.product == served.item.product
          and is_below(short, targets[first])
          and comes_before(was.store.value, premises, first, second) {
        served.reserved == was.lines[second].reserved
      }
    }
  }

  for turn, at in turns {
    invariant every product, free in books.free {
      min(was.free[product], kept_back[product]) <= free <= was.free[product]
    }

    invariant every i, line in books.lines {
      if turns[..turn].has(i) {
        has_had_turn(line, was.lines[i], targets[i], was.free, books.free, kept_back)
      } else {
        identical(line, was.lines[i])
      }
    }

    invariant every first, short in books.lines {
      every second, served in books.lines {
        if short.item.product == served.item.product
            and is_below(short, targets[first])
            and comes_before(was.store.value, premises, first, second) {
          served.reserved == was.lines[second].reserved
        }
      }
    }

    line = books.lines[at]
    available = books.free[line.item.product] - kept_back[line.item.product]
    count = min(targets[at] - line.reserved, available)
    if line.choice is none and count > 0 { books.reserve(at, count) }
  }
}

// The line has lost a pack that it had, and still asks for.
spec fn has_lost(earlier: Earlier, at: Size, line: Line) -> Bool {
  line.reserved < min(earlier.had(at).packs, line.item.quantity)
}

spec fn has_gained(earlier: Earlier, at: Size, line: Line) -> Bool {
  line.reserved > earlier.had(at).packs
}

// The line is short, and isn't to be passed over for spare packs because of its choice.
spec fn is_in_the_running(premises: Premises, at: Size, line: Line) -> Bool {
  rules.missing_packs(line)
    > if premises.earlier.spare(line.item.product) == 0 { 0 } else { premises.replaced(at) }
}

proof fn free_is_unretained(books: Ledger, earlier: Earlier, product: Size) {
  require product < books.free.size,
    every at, line in books.lines {
      line.promised(product) == retained(books.store.value, earlier, product, at)
    }

  claim books.free[product] == unretained(books.store.value, earlier, product)
}

// Sets aside the ordered packs, and leaves the substitutes free for the choices to be made again.
pub fn open_ledger(take store: Shop, premises: Premises = Premises.new(Earlier.blank())) -> Ledger {
  claim identical(result.store.value, store)
  claim every line in result.lines { line.choice is none }

  // **Nobody is short of an ordered pack that's on the shelf for the taking.** That's any but the
  // substitutes, and for packs that a choice has replaced, those that were spare already.
  claim every at, line in result.lines {
    spec product = line.item.product
    rules.missing_packs(line) == 0
      or result.free[product] <= premises.earlier.kept_for_choices(product)
      or (rules.missing_packs(line) <= premises.replaced(at)
        and result.free[product] <= premises.earlier.not_new(product))
  }

  // **A restart never moves a pack from one order to another.** If a line has lost one, no line has
  // gained one, so it's no longer on the shelf.
  claim every first, short in result.lines {
    every second, served in result.lines {
      if short.item.product == served.item.product and has_lost(premises.earlier, first, short) {
        not has_gained(premises.earlier, second, served)
      }
    }
  }

  // **No line gains a pack that's somebody's substitute,** whatever its turn.
  claim every at, line in result.lines {
    if has_gained(premises.earlier, at, line) {
      result.free[line.item.product] >= premises.earlier.kept_for_choices(line.item.product)
    }
  }

  // **A pack that an undo freed never displaces a choice.** A line gains packs that its choice had
  // replaced only if the shelf has more than were promised or spare.
  claim every at, line in result.lines {
    if has_gained(premises.earlier, at, line)
        and rules.missing_packs(line) < premises.replaced(at) {
      unretained(store, premises.earlier, line.item.product)
        > premises.earlier.not_new(line.item.product)
    }
  }

  // **A product's last packs go to the orders with the fewest alternatives,** and then to the
  // earliest departures. If one line is short, no line that comes after it is given a pack.
  claim every first, short in result.lines {
    every second, served in result.lines {
      if short.item.product == served.item.product
          and is_in_the_running(premises, first, short)
          and comes_before(store, premises, first, second) {
        not has_gained(premises.earlier, second, served)
      }
    }
  }

  // A customer who could have nothing else never goes short while one who could is given the pack.
  claim every first, short in result.lines {
    every second, served in result.lines {
      if short.item.product == served.item.product
          and is_in_the_running(premises, first, short)
          and has_gained(premises.earlier, second, served)
          and could_do_without(store, premises, second) {
        could_do_without(store, premises, first)
      }
    }
  }

  // Nor while it's given to one who could have had a single pack replaced.
  claim every first, short in result.lines {
    every second, served in result.lines {
      if short.item.product == served.item.product
          and is_in_the_running(premises, first, short)
          and has_gained(premises.earlier, second, served)
          and could_do_without_one(store, premises, second) {
        could_do_without_one(store, premises, first) or could_do_without(store, premises, first)
      }
    }
  }

  turns = turns_for(store, premises)
  var books = Ledger.new(store)
  (line_count, product_count) = (books.lines.size, books.free.size)

  // A pack that was set aside may already be in its order's bag, so it stays there, even if an edit
  // has changed who has the fewest alternatives. If the shelf has fewer now, the last turns lose.
  had: List<Int> = List.filled_by(line_count, at => premises.earlier.had(at).packs)
  serve(edit books, proof_only(premises), turns, had, List.filled(product_count, 0))
  prove every product, free in books.free {
    free == 0 or free == unretained(books.store.value, premises.earlier, product)
  } by {
    if free > 0 { free_is_unretained(books, premises.earlier, product) }
  }

  // Packs that an edit has brought go to any line that's short, even in place of its choice.
  not_new: List<Int> = List.filled_by(product_count, at => premises.earlier.not_new(at))
  ordered: List<Int> = books.lines.map(line => line.item.quantity)
  serve(edit books, proof_only(premises), turns, ordered, not_new)

  // Those that were spare already only go where no choice has replaced them.
  unreplaced: List<Int> = List.filled_by(line_count, at => ordered[at] - premises.replaced(at))
  kept: List<Int> = List.filled_by(product_count, at => premises.earlier.kept_for_choices(at))
  serve(edit books, proof_only(premises), turns, unreplaced, kept)
  books
}

// A saved choice that's dropped leaves its packs free. They go to the waiting lines that ordered
// them.
pub fn serve_waiting(edit books: Ledger, premises: Premises) {
  spec was = old books
  claim identical(books.store, was.store) and books.serves_the_waiting()

  // It changes no line that has a choice, and takes no pack from any other.
  claim every at, line in books.lines {
    identical(line, was.lines[at])
      or (line.choice is none
        and was.lines[at].choice is none
        and line.reserved > was.lines[at].reserved)
  }

  claim every first, short in books.lines {
    every second, served in books.lines {
      if short.item.product == served.item.product
          and rules.is_waiting(short)
          and comes_before(books.store.value, premises, first, second) {
        served.reserved == was.lines[second].reserved
      }
    }
  }

  if books.lines.all(line => not line.is_waiting() or books.free[line.item.product] == 0) { return }
  ordered: List<Int> = books.lines.map(line => line.item.quantity)
  turns = turns_for(books.store.value, premises)
  serve(edit books, proof_only(premises), turns, ordered, List.filled(books.free.size, 0))
}
