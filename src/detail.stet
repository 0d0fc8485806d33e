// The panels about the selected item, with its offers and their warnings, and about its order.
import extra/term_ui as ui
import extra/tui { Run, Style }
import ./advice { Offer, Warning }
import ./app { App }
import ./batch { Batch }
import ./ledger { Choice, Ledger }
import ./measures { money }
import ./paperwork

pub const good = Style { color: :green }
pub const caution = Style { color: :yellow }
pub const danger = Style { color: :red, bold: true }
pub const muted = Style { dim: true }
const key_style = Style { color: :cyan, bold: true }

// The summary, two rows for each offer, and the refund.
const usual_rows = 2 + 2 * advice.max_offers

pub fn show(state: App, line: Size) {
  order = state.books.store.order_of(line)
  title = "Order {order.id}, {order.customer}, leaves at {order.departs.clock()}"
  ui.panel(title, () => ui.row(() => {
    // This margin keeps the panel's height steady from item to item, unless its text has to wrap.
    ui.column(width: :fixed(1), height: :fixed(usual_rows), () => {})
    ui.column(width: :fill, () => {
      summary(state.books.value, line)
      match state.books.lines[line].choice {
        some(made) => decision(state.books.value, line, made)
        none => choices(state, line)
      }
    })
  }))
}

fn summary(books: Ledger, line: Size) {
  diet = books.store.order_of(line).diet
  ui.styled_text([
    Run {
      text: "Missing {books.describe_missing(line)}, paid {money(books.lines[line].missing_value())}. ",
    },
    if diet.is_empty() {
      Run { text: "No restrictions.", style: muted }
    } else {
      Run { text: "Must be {diet.join(", ")}.", style: Style { color: :magenta, bold: true } }
    },
  ])
}

fn decision(books: Ledger, line: Size, made: Choice) {
  saving = books.lines[line].missing_value() - made.charge
  if made.packs.is_empty() { return ui.text("✓ Refunded {money(saving)}.", style: good) }
  ui.text("✓ Substituted {books.store.describe_packs(made.packs)}.", style: good)
  change = if saving == 0 { "as before" } else { "and gets {money(saving)} back" }
  ui.text("  The customer pays {money(made.charge)}, {change}.")
}

fn choices(state: App, line: Size) {
  for position, offer in state.offers {
    keyed("{position + 1}", offer.is_suggested, () => {
      ui.text(state.books.store.describe_packs(offer.basket.packs), style: Style {
        bold: offer.is_suggested,
      })

      ui.styled_text(terms(state.books.value, line, offer))
    })
  }

  is_suggested = not state.has_suggested_substitute()
  keyed("r", is_suggested, () => {
    reason = if state.offers.is_empty() {
      ", as nothing suitable is on the shelf"
    } else if is_suggested {
      ", as what's suitable is held for other orders"
    } else {
      ""
    }

    ui.text("Refund {money(state.books.lines[line].missing_value())}{reason}", style: Style {
      bold: is_suggested,
    })
  })
}

// A choice beside its key. An arrow marks the one that Enter takes.
fn keyed(key: Str, is_suggested: Bool, children: fn()) {
  ui.row(() => {
    ui.label("{if is_suggested { "▶" } else { " " }} {key}", style: key_style, width: :fixed(5))
    ui.column(width: :fill, children)
  })
}

fn terms(books: Ledger, line: Size, offer: Offer) -> List<Run> {
  unit = books.store.product_of(line).size.unit
  extra = offer.basket.amount - books.wanted(line)
  var runs: List<Run> = [
    match extra.sign() {
      0 => Run { text: "same amount", style: good }
      1 => Run { text: "{unit.describe(extra)} more", style: muted }
      else => Run { text: "{unit.describe(-extra)} less", style: caution }
    },
  ]

  runs.push(Run { text: " · pays {money(offer.charge)}", style: muted })
  if offer.store_pays > 0 {
    runs.push(Run { text: " · store {money(offer.store_pays)}", style: muted })
  }

  if offer.warnings.first() is some(worst) {
    more = if offer.warnings.size > 1 { " (+{offer.warnings.size - 1})" } else { "" }
    runs.push(Run { text: "  ! {describe(books, worst)}{more}", style: warning_style(worst) })
  }

  runs
}

fn describe(books: Ledger, warning: Warning) -> Text {
  customer = books.store.order_of(warning.line).customer
  match warning.harm {
    :only_option => "takes {customer}'s only option"
    :its_turn => "leaves {customer} with nothing"
    :some_amount => "leaves {customer} with less"
  }
}

fn warning_style(warning: Warning) -> Style {
  if warning.harm is :some_amount { caution } else { danger }
}

// With more than this, the question would scroll off a small screen.
const max_warnings_listed = 8

pub fn confirm_offer(edit state: App, offer: Offer) {
  confirmation(edit state, state.books.store.describe_packs(offer.basket.packs), offer.warnings)
}

pub fn confirm_batch(edit state: App, taken: Batch) {
  customer = state.books.store.orders[taken.order].customer
  confirmation(edit state, "The suggestions for {customer}'s order", taken.warnings)
}

fn confirmation(edit state: App, subject: Str, warnings: [Warning]) {
  ui.dialog("confirm", "Another order would lose", width: :at_most(72), () => {
    ui.text(subject, style: Style { bold: true })
    for warning in warnings.first_items(max_warnings_listed) {
      order = state.books.store.order_of(warning.line)
      ui.text(
        "! {describe(state.books.value, warning)} (order {order.id}, {order.departs.clock()})",
        style: warning_style(warning),
      )
    }

    unlisted = warnings.size - max_warnings_listed
    if unlisted > 0 { ui.text("  and {unlisted} more", style: danger) }

    ui.label("")
    if ui.is_pressed(:char('y'), help: "take it anyway") { state.confirm() }
    if ui.is_pressed(:char('n'), help: "go back") or ui.is_pressed(:escape) { state.cancel() }
    ui.key_help()
  })
}

pub fn papers_of(books: Ledger, order: Size) {
  lines = books.lines_of(order)
  papers(
    paperwork.slip(books.store.value, lines),
    paperwork.message(books.store.value, lines),
    books.is_ready(order),
  )
}

pub fn papers(slip: Str, message: Text?, is_ready: Bool) {
  ui.panel("Picking slip and message", padding: (1, 0), () => ui.scroll("papers", () => {
    ui.text(slip)
    ui.separator()
    match message {
      some(text) => ui.text(text)
      none if is_ready => ui.text("Nothing was missing, so there's no message.")
      none => ui.text("The message is written once every missing item has a choice.")
    }
  }))
}
