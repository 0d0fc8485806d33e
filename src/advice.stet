// The substitutes that the picker is offered for one item, and what each would do to other orders.
part proofs/advice

import ./ledger { Ledger }
import ./plan { Outlook, Plan }
import ./replacements { Basket, Shortage }
import ./rules
import ./shop { Packs }
import ./stock

pub const max_offers = 4

// What taking an offer would do to another waiting line. The worst comes first.
pub type Harm =
  | only_option  // Nothing else on the shelf would do for it.
  | its_turn     // The packs that would do are all held for other orders.
  | some_amount  // It would get less of what it's missing.

pub data Warning { line: Size, harm: Harm }

pub data Offer {
  basket: Basket,
  charge: Int,
  // What the packs cost on the shelf beyond the charge.
  store_pays: Int,
  is_suggested: Bool,
  warnings: List<Warning>,
}

pub spec fn names_as_only_option(warnings: [Warning], line: Size) -> Bool {
  any warning in warnings { warning.line == line and warning.harm is :only_option }
}

pub spec fn strands(books: Ledger, packs: Packs, other: Size) -> Bool {
  books.lines.get(other) is some(line)
    and rules.takes_only_option(books.store.value, line, books.free, packs)
}

// It warns of just those other lines whose only option it would take.
pub spec fn Offer.warns_exactly(self, books: Ledger, line: Size) -> Bool {
  every other: Size {
    names_as_only_option(@warnings, other)
      == (other != line and strands(books, @basket.packs, other))
  }
}

fn plan_for(books: Ledger, rivals: [Shortage], free: stock.Stock) -> Plan {
  proved require are_waiting_items(books, rivals)
  proved require free.size == books.free.size
    and every product, count in free { count <= books.free[product] }

  claim result.left.size == free.size
    and every product, count in free { result.left[product] <= count }

  var shared_out = Plan.new(free)
  shared_out.share_out(books, rivals, free)
  shared_out
}

// Compares the present plan with the one that would follow if the basket were taken.
fn warnings_for(books: Ledger, present: Plan, others: [Shortage], basket: Basket) -> List<Warning> {
  proved require are_waiting_items(books, others)

  claim every line: Size {
    names_as_only_option(result, line)
      == (others.any(each => each.line == line) and strands(books, basket.packs, line))
  }

  var free_after = books.free
  stock.take_out(edit free_after, basket.packs)
  prove free_after == rules.left_after(books.free, basket.packs)
  next = plan_for(books, others, free_after)

  var warnings = List<Warning>()
  for at, other in others {
    invariant every line: Size {
      names_as_only_option(warnings, line)
        == (others[..at].any(each => each.line == line) and strands(books, basket.packs, line))
    }

    proof replacements.supply_is_exact(other, books, books.free)
    proof replacements.supply_is_exact(other, books, free_after)
    if other.has_option(books.free) and not other.has_option(free_after) {
      warnings.push(Warning { line: other.line, harm: :only_option })
    } else if next.covered(other) < present.covered(other) {
      harm: Harm = if next.covered(other) == 0 { :its_turn } else { :some_amount }
      warnings.push(Warning { line: other.line, harm })
    }
  }

  warnings.sort_by(warning => Int(warning.harm))
  warnings
}

fn offer_of(books: Ledger, present: Plan, line: Size, others: [Shortage], basket: Basket) -> Offer {
  proved require are_waiting_items(books, others)

  claim identical(result.basket, basket)
  claim present.held.get(line) is some(held) and result.is_suggested == (basket == held)
  claim result.charge == rules.fair_charge(books.store.value, books.lines[line], basket.packs)

  claim every other: Size {
    names_as_only_option(result.warnings, other)
      == (others.any(each => each.line == other) and strands(books, basket.packs, other))
  }

  charge = books.charge_for(line, basket.packs)
  Offer {
    basket,
    charge,
    store_pays: books.store.price_of(basket.packs) - charge,
    is_suggested: basket == present.held[line],
    warnings: warnings_for(books, present, others, basket),
  }
}

// The ledger would accept it as a substitute, and charge what it says.
pub spec fn Offer.is_good_for(self, books: Ledger, line: Size) -> Bool {
  books.allows(line, @basket.packs)
    and not @basket.packs.is_empty()
    and @charge == rules.fair_charge(books.store.value, books.lines[line], @basket.packs)
}

// If packs are held for the line, they're the first offer, which is marked. Otherwise that isn't.
pub spec fn starts_with_suggestion(offers: [Offer], present: Plan, line: Size) -> Bool {
  present.held.get(line) is some(held) and match offers.first() {
    some(first) => first.is_suggested != held.packs.is_empty()
      and (held.packs.is_empty() or identical(first.basket, held))
    none => held.packs.is_empty()
  }
}

// Returns the suggested substitute, if there is one, and then the next best.
pub fn offers_for(books: Ledger, outlook: Outlook, line: Size) -> List<Offer> {
  proved require outlook.describes(books),
    line < books.lines.size and rules.is_waiting(books.lines[line])

  claim every offer in result { offer.is_good_for(books, line) }
  claim every offer in result { offer.warns_exactly(books, line) }

  claim starts_with_suggestion(result, outlook.plan, line)

  // A substitute is offered whenever there is one.
  claim result.is_empty() != rules.has_option(books.store.value, books.lines[line], books.free)

  rivals = outlook.waiting[books.store.product_of(line).kind]
  shortage = rivals.first_where(each => each.line == line) else panic("the line is waiting")
  others = rivals.filter(each => each.line != line)

  // The others are still in order.
  prove are_waiting_items(books, others)

  prove shortage.describes(books, books.free)
  proof replacements.supply_is_exact(shortage, books, books.free)
  prove every basket: Basket {
    if shortage.is_replaced_by(basket) {
      rules.is_substitute(books.store.value, books.lines[line], basket.packs)
        and not basket.packs.is_empty()
    }
  }

  spec kind = books.store.products[books.lines[line].item.product].kind
  prove every packs: Packs {
    every other: Size {
      if books.allows(line, packs) and strands(books, packs, other) { books.waits_for(other, kind) }
    }
  } by {
    only_rivals_lose(books, line, packs, other, kind)
  }

  prove every other: Size {
    others.any(each => each.line == other) == (other != line and books.waits_for(other, kind))
  }

  var baskets = List<Basket>()
  if outlook.plan.covered(shortage) > 0 { baskets.push(outlook.plan.held[line]) }
  for at, basket in shortage.shortlist(books, books.free, max_offers) {
    invariant every each in baskets { books.allows(line, each.packs) and not each.packs.is_empty() }
    invariant at == 0 or not baskets.is_empty()
    invariant outlook.plan.held[line].packs.is_empty()
      or (baskets.first() is some(first) and identical(first, outlook.plan.held[line]))

    baskets.push_unique(basket)
  }

  var offers = baskets.first_items(max_offers)
    .map(basket => offer_of(books, outlook.plan, line, others, basket))

  // If each of those hurts somebody, the last offer is made from packs that nobody else needs.
  if not offers.is_empty() and offers.all(offer => not offer.warnings.is_empty()) {
    unneeded = plan_for(books, others, books.free).left
    if shortage.shortlist(books, unneeded, 1) is [basket]
        and not offers.any(offer => offer.basket == basket) {
      offers.truncate(max_offers - 1)
      offers.push(offer_of(books, outlook.plan, line, others, basket))
    }
  }

  prove offers.is_empty() or rules.has_option(books.store.value, books.lines[line], books.free) by {
    if offers.first() is some(first) {
      rules.no_substitute_without_option(
        books.store.value,
        books.lines[line],
        books.free,
        first.basket.packs,
      )
    }
  }

  offers
}
