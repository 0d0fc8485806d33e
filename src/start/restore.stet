// Makes the saved choices again through the ledger, and says why if one no longer fits.
import ../ledger { Ledger }
import ../losses { Dropped }
import ../measures { money }
import ../saved { SavedChoice }
import ../shop { Packs }
import ./matching { Attempt }
import ./older_files

type Stale { reason: Text? }

fn make_again(edit books: Ledger, at: Size, choice: SavedChoice, product_by_sku: Map<Text, Size>) {
  claim identical(books.store, (old books).store) and books.lines.size == (old books).lines.size
  claim every other, line in books.lines {
    if succeeds and other == at {
      (old books).lines[at].choice is none and line.choice?.charge == choice.charge_cents
    } else {
      (line.choice is none) == ((old books).lines[other].choice is none)
    }
  }

  claim if succeeds { at < books.lines.size }

  var packs: Packs = Map()
  for sku, count in choice.packs {
    packs[product_by_sku.get(sku) else fail Stale { reason: "a product is no longer listed" }] =
      count
  }

  // The customer may already have been told how much she gets, and in place of how much.
  for position in packs.keys() + [books.lines[at].item.product] {
    product = books.store.products[position]
    was = older_files.size_when_chosen(choice, product)
    if was != product.size {
      change = "from {was.describe()} to {product.size.describe()}"
      fail Stale { reason: "the size of {product.name} has changed {change}" }
    }
  }

  books.choose(at, packs) catch refusal { fail Stale { reason: refusal.reason } }

  // She may have been told what it costs, too.
  if books.lines[at].choice?.charge != choice.charge_cents {
    books.undo(at)
    (price, charge) = (money(books.store.price_of(packs)), money(choice.charge_cents))
    fail Stale { reason: "its price has changed to {price}, and the slip charges {charge}" }
  }
}

// Returns the history, and the choices that no longer fit.
pub fn restore_choices(
  edit books: Ledger,
  choices: [SavedChoice],
  attempts: [Attempt],
) -> (List<Size>, List<Dropped>) {
  proved require every line in books.lines { line.choice is none }
  proved require attempts.size == choices.size

  claim identical(books.store, (old books).store) and books.has_history(result.0)

  // Each saved choice is made again, or else the picker is told of it.
  claim result.0.size + result.1.size == choices.size

  product_by_sku = shop.positions_by_sku(books.store.products)
  var history = List<Size>(), dropped = List<Dropped>(), positions = Map<Size, Size>()
  for attempt in attempts {
    invariant books.has_history(history)

    choice = choices[attempt.position]
    {
      at = attempt.line else fail Stale { reason: none }
      make_again(edit books, at, choice, product_by_sku)
      history.push(at)
      positions[at] = attempt.position
    } catch stale {
      dropped.push(Dropped {
        position: attempt.position,
        slot: (choice.item.order, choice.item.sku),
        price: choice.item.cents_each,
        packs: choice.packs,
        reason: stale.reason,
      })
    }
  }

  history.sort_by(at => positions[at])
  (history, dropped)
}
