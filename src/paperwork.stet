// The corrected picking slips, and the messages to customers.
import unicode
import ./ledger { Ledger, Line }
import ./measures { Count, money }
import ./shop { Shop }

// `lines` are all the lines of one order, here and below.
fn ordered_total(lines: [Line]) -> Int { lines.sum(line => line.item.quantity * line.item.price) }

type Pick { product: Size, count: Count, note: Text = "" }

const digit_characters = ascii_set("0123456789")

// Aisle 2B comes before 10A.
fn walking_order(aisle: Str) -> (Int, Text) {
  digits = aisle.skip(0, digit_characters)
  (aisle[..digits].to_int() else Int.max_value(), aisle)
}

fn picks(store: Shop, lines: [Line]) -> List<Pick> {
  var found = List<Pick>()
  for line in lines {
    if line.reserved > 0 {
      found.push(Pick { product: line.item.product, count: line.reserved })
    }

    made = line.choice else continue
    for product, count in made.packs {
      found.push(Pick { product, count, note: "in place of {line.describe_missing(store)}" })
    }
  }

  found.sorted_by(pick => (walking_order(store.products[pick.product].aisle), pick.product))
}

pub fn slip(store: Shop, lines: [Line]) -> Text {
  order = store.orders[lines[0].item.order]
  var text = "ORDER {order.id}, {order.customer}, leaves at {order.departs.clock()}\n"
  if not order.diet.is_empty() { text.add("Diet: {order.diet.join(", ")}\n") }

  var rows = List<List<Text>>()
  for pick in picks(store, lines) {
    product = store.products[pick.product]
    rows.push(["[ ]", product.aisle, product.sku, product.describe(pick.count)])
    if not pick.note.is_empty() { rows.push(["", "", "", pick.note]) }
  }

  text.add(unicode.format_table(rows, []))

  for line in lines {
    if line.is_waiting() {
      text.add("NOT READY, no choice yet: {line.describe_missing(store)}\n")
    }

    if line.choice is some(made) and made.packs.is_empty() {
      text.add("Refunded, don't pick: {line.describe_missing(store)}\n")
    }
  }

  (bill, ordered) = (ledger.bill(lines), ordered_total(lines))
  text + "Bill: {money(bill)}" + if bill == ordered { "\n" } else { " (was {money(ordered)})\n" }
}

// There's no message if nothing was missing, or until every missing item has a choice.
pub fn message(store: Shop, lines: [Line]) -> Text? {
  if lines.any(line => line.is_waiting()) or lines.all(line => line.choice is none) { return none }

  order = store.orders[lines[0].item.order]
  var text = "Hello {order.customer}, we're sorry that part of order {order.id} is out of stock.\n"
  for line in lines {
    made = line.choice else continue
    (missing, value) = (line.describe_missing(store), money(line.missing_value()))
    text.add(
      if made.packs.is_empty() {
        "- We couldn't send {missing}, and have taken {value} off your bill.\n"
      } else {
        "- In place of {missing} ({value}), we're sending {store.describe_packs(made.packs)} ({money(made.charge)}).\n"
      }
    )
  }

  has_substitute = lines.any(line => line.choice is some(made) and not made.packs.is_empty())
  if has_substitute and not order.diet.is_empty() {
    text.add("Every substitute is listed as {order.diet.join(" and ")}.\n")
  }

  (bill, ordered) = (ledger.bill(lines), ordered_total(lines))
  text
    + if bill == ordered {
      "Your bill is still {money(bill)}.\n"
    } else {
      "Your bill is now {money(bill)}, down from {money(ordered)}.\n"
    }
}

// Every order's slip, in order of departure, with a blank line after each.
pub fn all_slips(books: Ledger) -> Text {
  var text = ""
  for lines in books.lines.chunks_by(line => line.item.order) {
    text.add("{slip(books.store.value, lines)}\n")
  }

  text
}

pub fn all_messages(books: Ledger) -> Text {
  var text = ""
  for lines in books.lines.chunks_by(line => line.item.order) {
    if message(books.store.value, lines) is some(one) { text.add("{one}\n") }
  }

  text
}
