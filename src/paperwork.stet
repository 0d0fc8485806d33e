// The corrected picking slips, and the messages to customers.
part proofs/paperwork

import unicode
import ./ledger { Choice, Ledger, Line }
import ./measures { Count, money }
import ./rules
import ./shop { Shop }

// `lines` are all the lines of one order, here and below.
fn ordered_total(lines: [Line]) -> Int { lines.sum(line => line.item.quantity * line.item.price) }

// Its choice is just the packs that it was missing, as it can be once an undo has freed them.
fn is_as_ordered(line: Line) -> Bool {
  line.choice is some(made)
    and made.packs.size == 1
    and made.packs.get(line.item.product) == line.missing()
}

type Pick { product: Size, count: Count, note: Text = "" }

const digit_characters = ascii_set("0123456789")

// Aisle 2B comes before 10A.
fn walking_order(aisle: Str) -> (Int, Text) {
  digits = aisle.skip(0, digit_characters)
  (aisle[..digits].to_int() else Int.max_value(), aisle)
}

spec fn picked(list: [Pick], product: Size) -> Int {
  list.sum(pick => if pick.product == product { pick.count } else { 0 })
}

fn picks(store: Shop, lines: [Line]) -> List<Pick> {
  claim every product: Size {
    picked(result, product) == lines.sum(line => line.promised(product))
  }

  var found = List<Pick>()
  for at, line in lines {
    invariant every each: Size {
      picked(found, each) == lines[..at].sum(done => done.promised(each))
    }

    if line.reserved > 0 {
      found.push(Pick { product: line.item.product, count: line.reserved })
    }

    made = line.choice else continue
    note = if is_as_ordered(line) { "" } else { "in place of {line.describe_missing(store)}" }
    spec before = found
    for product, count in made.packs {
      invariant every each: Size {
        picked(found, each)
          == picked(before, each) + if _rest.has(each) { 0 } else { made.packs.get(each) else 0 }
      }

      found.push(Pick { product, count, note })
    }
  }

  found.sorted_by(pick => (walking_order(store.products[pick.product].aisle), pick.product))
}

spec fn is_box(row: [Text]) -> Bool { row.first() == "[ ]" }

// A row with a box to tick for each pick, and below it any note.
fn pick_rows(store: Shop, list: [Pick]) -> List<List<Text>> {
  spec boxes = result.filter(row => is_box(row))
  claim boxes.size == list.size and every at, pick in list {
    store.products.get(pick.product) is some(product)
      and boxes[at] is [_, aisle, sku, packs]
      and aisle == product.aisle
      and sku == product.sku
      and packs.starts_with("{pick.count} × ")
  }

  var rows = List<List<Text>>()
  for done, pick in list {
    spec so_far = rows.filter(row => is_box(row))

    invariant so_far.size == done and every at, each in list[..done] {
      store.products.get(each.product) is some(product)
        and so_far[at] is [_, aisle, sku, packs]
        and aisle == product.aisle
        and sku == product.sku
        and packs.starts_with("{each.count} × ")
    }

    product = store.products[pick.product]
    rows.push(["[ ]", product.aisle, product.sku, product.describe(pick.count)])
    if not pick.note.is_empty() { rows.push(["", "", "", pick.note]) }
  }

  rows
}

fn pick_table(store: Shop, lines: [Line]) -> Text {
  unicode.format_table(pick_rows(store, picks(store, lines)), [])
}

pub fn slip(store: Shop, lines: [Line]) -> Text {
  // **The slip lists the packs that are promised, and the ledger's bill.**
  claim result.contains(pick_table(store, lines))
  claim result.contains("Bill: {money(ledger.bill(lines))}")
  claim if lines.any(line => rules.is_waiting(line)) { result.contains("NOT READY") }

  order = store.orders[lines[0].item.order]
  var text = "ORDER {order.id}, {order.customer}, leaves at {order.departs.clock()}\n"
  if not order.diet.is_empty() { text.add("Diet: {order.diet.join(", ")}\n") }

  text.add(pick_table(store, lines))

  for at, line in lines {
    invariant text.contains(pick_table(store, lines))
    invariant if lines[..at].any(each => rules.is_waiting(each)) { text.contains("NOT READY") }

    if line.is_waiting() {
      text.add("NOT READY, no choice yet: {line.describe_missing(store)}\n")
    }

    if line.choice is some(made) and made.packs.is_empty() {
      text.add("Refunded, don't pick: {line.describe_missing(store)}\n")
    }
  }

  (bill, ordered) = (ledger.bill(lines), ordered_total(lines))
  text + "Bill: {money(bill)}" + if bill == ordered { "\n" } else { " (was {money(ordered)})\n" }
}

fn sending(store: Shop, made: Choice) -> Text {
  "sending {store.describe_packs(made.packs)} ({money(made.charge)})"
}

// There's no message if nothing was missing, or until every missing item has a choice.
pub fn message(store: Shop, lines: [Line]) -> Text? {
  claim (result is not none)
    == (lines.any(line => line.choice is not none)
      and not lines.any(line => rules.is_waiting(line)))

  // **The message ends with the ledger's bill.**
  claim if result is some(sent) {
    sent.ends_with("Your bill is still {money(ledger.bill(lines))}.\n")
      or sent.ends_with(
        "Your bill is now {money(ledger.bill(lines))}, down from {money(ordered_total(lines))}.\n"
      )
  }

  // It names each substitute's packs and charge.
  claim if result is some(sent) {
    every line in lines {
      if line.choice is some(made) and not made.packs.is_empty() {
        sent.contains(sending(store, made))
      }
    }
  }

  if lines.any(line => line.is_waiting()) or lines.all(line => line.choice is none) { return none }

  order = store.orders[lines[0].item.order]
  var text = if lines.all(line => line.choice is none or is_as_ordered(line)) {
    "Hello {order.customer}, we have everything in order {order.id}.\n"
  } else {
    "Hello {order.customer}, we're sorry that part of order {order.id} is out of stock.\n"
  }

  for at, line in lines {
    invariant every done in lines[..at] {
      if done.choice is some(told) and not told.packs.is_empty() {
        text.contains(sending(store, told))
      }
    }

    made = line.choice else continue
    (missing, value) = (line.describe_missing(store), money(line.missing_value()))
    text.add(
      if made.packs.is_empty() {
        "- We couldn't send {missing}, and have taken {value} off your bill.\n"
      } else if is_as_ordered(line) {
        "- We're {sending(store, made)}, as you ordered.\n"
      } else {
        "- In place of {missing} ({value}), we're {sending(store, made)}.\n"
      }
    )
  }

  has_substitute = lines.any(
    line => line.choice is some(made) and not made.packs.is_empty() and not is_as_ordered(line)
  )
  if has_substitute and not order.diet.is_empty() {
    text.add("Every substitute is listed as {order.diet.join(" and ")}.\n")
  }

  (bill, ordered) = (ledger.bill(lines), ordered_total(lines))
  text
    + if bill == ordered {
      "Your bill is still {money(bill)}.\n"
    } else {
      "Your bill is now {money(bill)}, down from {money(ordered)}.\n"
    }
}

// Each run has all of one order's lines, and the runs are in order of departure.
spec fn are_whole_orders(runs: [List<Line>], lines: [Line]) -> Bool {
  (every run in runs {
    run.first() is some(first)
      and identical(run, lines.filter(line => line.item.order == first.item.order))
  })
    and (every j in 0..runs.size {
      every i in 0..j { runs[i][0].item.order < runs[j][0].item.order }
    })
    and every line in lines {
      any run in runs { run[0].item.order == line.item.order }
    }
}

fn lines_by_order(books: Ledger) -> List<[Line]> {
  // **Each order gets one slip and at most one message,** which cover all of its items.
  claim are_whole_orders(result, books.lines)

  proof runs_are_whole_orders(books.lines)
  books.lines.chunks_by(line => line.item.order)
}

// The slip as it was, with GONE below its heading.
pub fn marked_gone(text: Str) -> Text {
  (heading, rest) = text.cut('\n')
  "{heading}\nGONE\n{rest else panic("a slip has a heading")}"
}

// A slip or a message, and the position in the Shop of the order that it's listed at.
pub data Paper { place: Size, text: Text }

// Lists the papers by place, with a blank line after each. The earlier one wins a tie.
fn in_their_places(take papers: List<Paper>) -> Text {
  claim every paper in old papers { result.contains(paper.text) }

  papers.sort_by_int(paper => paper.place)
  var text = ""
  for at, paper in papers {
    invariant every done in papers[..at] { text.contains(done.text) }

    text.add("{paper.text}\n")
  }

  text
}

// Every order's slip, in order of departure. `gone` has those of the orders that have left.
pub fn all_slips(books: Ledger, gone: [Paper] = []) -> Text {
  claim every lines in lines_by_order(books) { result.contains(slip(books.store.value, lines)) }
  claim every paper in gone { result.contains(paper.text) }

  var papers = copy gone
  for lines in lines_by_order(books) {
    papers.push(Paper { place: lines[0].item.order, text: slip(books.store.value, lines) })
  }

  in_their_places(papers)
}

pub fn all_messages(books: Ledger, gone: [Paper] = []) -> Text {
  claim every lines in lines_by_order(books) {
    if message(books.store.value, lines) is some(sent) { result.contains(sent) }
  }

  claim every paper in gone { result.contains(paper.text) }

  var papers = copy gone
  orders = lines_by_order(books)
  for at, lines in orders {
    invariant every done in orders[..at] {
      if message(books.store.value, done) is some(sent) { papers.any(each => each.text == sent) }
    }

    text = message(books.store.value, lines) else continue
    papers.push(Paper { place: lines[0].item.order, text })
  }

  in_their_places(papers)
}
