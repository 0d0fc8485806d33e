// The substitutes that the picker is offered for one item, and what each would do to other orders.
import ./ledger { Ledger }
import ./plan { Outlook, Plan }
import ./replacements { Basket, Shortage }
import ./stock

pub const max_offers = 4

// The worst comes first.
pub type Loss =
  | only_option  // Nothing else on the shelf would do for it.
  | its_turn     // The packs that would do are all held for other orders.
  | some_amount  // It would get less of what it's missing.

// What another waiting line would lose.
pub data Warning { line: Size, loss: Loss }

pub data Offer {
  basket: Basket,
  charge: Int,
  // What the packs cost on the shelf beyond the charge.
  store_pays: Int,
  is_suggested: Bool,
  warnings: List<Warning>,
}

fn plan_for(books: Ledger, rivals: [Shortage], take free: stock.Stock) -> Plan {
  var shared_out = Plan.new(free)
  shared_out.share_out(books, rivals)
  shared_out
}

// Compares the present plan with the one that would follow if the basket were taken.
fn warnings_for(books: Ledger, present: Plan, others: [Shortage], basket: Basket) -> List<Warning> {
  var free_after = books.free
  stock.take_out(edit free_after, basket.packs)
  next = plan_for(books, others, free_after)

  var warnings = List<Warning>()
  for other in others {
    if other.has_option(books.free) and not other.has_option(free_after) {
      warnings.push(Warning { line: other.line, loss: :only_option })
    } else if next.covered(other) < present.covered(other) {
      loss: Loss = if next.covered(other) == 0 { :its_turn } else { :some_amount }
      warnings.push(Warning { line: other.line, loss })
    }
  }

  warnings.sort_by(warning => Int(warning.loss))
  warnings
}

// Returns the suggested substitute, if there is one, and then the next best. The line has to be
// waiting.
pub fn offers_for(books: Ledger, outlook: Outlook, line: Size) -> List<Offer> {
  rivals = outlook.waiting[books.store.product_of(line).kind]
  shortage = rivals.first_where(each => each.line == line) else panic("the line is waiting")
  others = rivals.filter(each => each.line != line)
  suggested = outlook.plan.held[line]

  var baskets = List<Basket>()
  if not suggested.packs.is_empty() { baskets.push(suggested) }

  // What the others don't need is a way around a warning, even if it isn't among the best.
  unneeded = plan_for(books, others, books.free).left
  for basket in shortage.best(books, unneeded, 1) + shortage.best(books, books.free, max_offers) {
    if baskets.size < max_offers { baskets.push_unique(basket) }
  }

  baskets.sort_by(basket => (basket != suggested, shortage.rank(books, basket)))
  baskets.map(basket => {
    charge = books.charge_for(line, basket.packs)
    Offer {
      basket,
      charge,
      store_pays: books.store.price_of(basket.packs) - charge,
      is_suggested: basket == suggested,
      warnings: warnings_for(books, outlook.plan, others, basket),
    }
  })
}
