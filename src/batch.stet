// Works out what taking all of one order's suggestions would do.
import ./advice { Warning }
import ./ledger { Ledger }
import ./plan { Outlook }
import ./replacements { Shortage }
import ./rules

// `books` is the ledger once the `chosen` lines have had their suggestions, in that order.
pub data Batch { order: Size, books: Ledger, chosen: List<Size>, warnings: List<Warning> }

// Just the order's waiting lines before `end` are chosen for, in the queue's order, and no other
// line changes.
spec fn has_reached(before: Ledger, after: Ledger, order: Size, chosen: [Size], end: Int) -> Bool {
  identical(after.store, before.store)
    and after.lines.size == before.lines.size
    and (every at in chosen { at < end })
    and (every j in 0..chosen.size {
      every i in 0..j { chosen[i] < chosen[j] }
    })
    and every at, line in before.lines {
      if at < end and line.item.order == order and rules.is_waiting(line) {
        chosen.has(at)
          and after.lines[at].choice is not none
          and after.lines[at].reserved == line.reserved
      } else {
        not chosen.has(at) and identical(after.lines[at], line)
      }
    }
}

pub spec fn Batch.follows(self, before: Ledger) -> Bool {
  has_reached(before, @books, @order, @chosen, before.lines.size)
}

pub proof fn extends_history(taken: Batch, before: Ledger, history: [Size]) {
  require taken.follows(before), before.has_history(history)

  claim taken.books.has_history(history + taken.chosen)

  prove every at in taken.chosen { not history.has(at) }
}

// The line is still waiting, and had a substitute before but has none after.
pub spec fn is_stranded(before: Ledger, after: Ledger, at: Size) -> Bool {
  before.lines.get(at) is some(line)
    and after.lines.get(at) is some(now)
    and rules.is_waiting(now)
    and rules.has_option(before.store.value, line, before.free)
    and not rules.has_option(before.store.value, line, after.free)
}

pub spec fn Batch.warns_exactly(self, before: Ledger) -> Bool {
  every at: Size {
    advice.names_as_only_option(@warnings, at) == is_stranded(before, @books, at)
  }
}

pub fn Batch.new(before: Ledger, order: Size) -> Batch {
  claim result.order == order and result.follows(before)
  claim result.warns_exactly(before)

  // **Each item gets just what's suggested for it, once those before it have theirs.**
  claim before Ledger.choose(current, at, packs) {
    Outlook.new(current).plan.held.get(at) is some(held)
      and identical(packs, held.packs)
      and every earlier, each in current.lines {
        if earlier < at and each.item.order == order { not rules.is_waiting(each) }
      }
  }

  var books = before, chosen = List<Size>()
  (start, end) = before.store.span_of(order)
  for line in start..end {
    invariant has_reached(before, books, order, chosen, line)
    invariant every product, count in books.free { count <= before.free[product] }

    if not books.lines[line].is_waiting() { continue }

    // Each choice can change what's suggested for the next.
    suggested = Outlook.new(books).plan.held[line].packs
    books.choose(line, suggested) catch refusal {
      panic("a suggestion was refused, since {refusal.reason}")
    }

    chosen.push(line)
  }

  Batch { order, warnings: options_lost(before, books), books, chosen }
}

fn options_lost(before: Ledger, after: Ledger) -> List<Warning> {
  proved require after.free.size == before.free.size
    and every product, count in after.free { count <= before.free[product] }

  claim every at: Size {
    advice.names_as_only_option(result, at) == is_stranded(before, after, at)
  }

  stocked = plan.stocked_by_kind(before, before.free.map(count => count > 0))
  var warnings = List<Warning>()
  for line, now in after.lines {
    invariant every at: Size {
      advice.names_as_only_option(warnings, at) == (at < line and is_stranded(before, after, at))
    }

    if not now.is_waiting() { continue }
    other = Shortage.new(before, line, stocked.get(before.store.product_of(line).kind) else [])
    proof replacements.supply_is_exact(other, before, before.free)
    proof replacements.supply_is_exact(other, before, after.free)
    if other.has_option(before.free) and not other.has_option(after.free) {
      warnings.push(Warning { line, harm: :only_option })
    }
  }

  warnings
}

pub fn Batch.summary(self) -> Text {
  refunded =
    @chosen.count(line => @books.lines[line].choice is some(made) and made.packs.is_empty())
  customer = @books.store.orders[@order].customer
  "{customer}'s order: {@chosen.size - refunded} substituted, {refunded} refunded."
}
