// The panel below the queue, with the selected item and its offers or its choice.
import extra/term_ui as ui
import extra/tui { Run, Style }
import ../advice { Offer }
import ../app { App }
import ../ledger { Choice, Ledger }
import ../measures { money }
import ./styles { caution, good, muted }
import ./warnings

const key_style = Style { color: :cyan, bold: true }

// The summary, two rows for each offer, and the refund.
const usual_rows = 2 + 2 * advice.max_offers

pub fn show(state: App, line: Size) {
  order = state.books.store.order_of(line)
  title = "Order {order.id}, {order.customer}, leaves at {order.departs.clock()}"
  ui.panel(title, () => ui.row(() => {
    // This margin keeps the panel's height steady from item to item, unless its text has to wrap.
    ui.column(width: :fixed(1), height: :fixed(usual_rows), () => {})
    ui.column(width: :fill, () => {
      summary(state.books.value, line)
      match state.books.lines[line].choice {
        some(made) => decision(state.books.value, line, made)
        none => choices(state, line)
      }
    })
  }))
}

fn summary(books: Ledger, line: Size) {
  diet = books.store.order_of(line).diet
  ui.styled_text([
    Run {
      text: "Missing {books.describe_missing(line)}, paid {money(books.lines[line].missing_value())}. ",
    },
    if diet.is_empty() {
      Run { text: "No restrictions.", style: muted }
    } else {
      Run { text: "Must be {diet.join(", ")}.", style: Style { color: :magenta, bold: true } }
    },
  ])
}

fn decision(books: Ledger, line: Size, made: Choice) {
  saving = books.lines[line].missing_value() - made.charge
  if made.packs.is_empty() { return ui.text("✓ Refunded {money(saving)}.", style: good) }
  ui.text("✓ Substituted {books.store.describe_packs(made.packs)}.", style: good)
  change = if saving == 0 { "as before" } else { "and gets {money(saving)} back" }
  ui.text("  The customer pays {money(made.charge)}, {change}.")
}

fn choices(state: App, line: Size) {
  for position, offer in state.offers {
    keyed("{position + 1}", offer.is_suggested, () => {
      ui.text(state.books.store.describe_packs(offer.basket.packs), style: Style {
        bold: offer.is_suggested,
      })

      ui.styled_text(terms(state.books.value, line, offer))
    })
  }

  is_suggested = not state.has_suggested_substitute()
  keyed("r", is_suggested, () => {
    reason = if state.offers.is_empty() {
      ", as nothing suitable is on the shelf"
    } else if is_suggested {
      ", as what's suitable is held for other orders"
    } else {
      ""
    }

    ui.text("Refund {money(state.books.lines[line].missing_value())}{reason}", style: Style {
      bold: is_suggested,
    })
  })
}

// A choice beside its key. An arrow marks the one that Enter takes.
fn keyed(key: Str, is_suggested: Bool, children: fn()) {
  ui.row(() => {
    ui.label("{if is_suggested { "▶" } else { " " }} {key}", style: key_style, width: :fixed(5))
    ui.column(width: :fill, children)
  })
}

fn terms(books: Ledger, line: Size, offer: Offer) -> List<Run> {
  unit = books.store.product_of(line).size.unit
  extra = offer.basket.amount - books.wanted(line)
  var runs: List<Run> = [
    match extra.sign() {
      0 => Run { text: "same amount", style: good }
      1 => Run { text: "{unit.describe(extra)} more", style: muted }
      else => Run { text: "{unit.describe(-extra)} less", style: caution }
    },
  ]

  runs.push(Run { text: " · pays {money(offer.charge)}", style: muted })
  if offer.store_pays > 0 {
    runs.push(Run { text: " · store {money(offer.store_pays)}", style: muted })
  }

  if offer.warnings.first() is some(worst) {
    more = if offer.warnings.size > 1 { " (+{offer.warnings.size - 1})" } else { "" }
    runs.push(Run {
      text: "  ! {warnings.describe(books, worst)}{more}",
      style: warnings.style_of(worst),
    })
  }

  runs
}
