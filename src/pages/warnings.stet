// The words for what a choice would do to another order, and the dialog that asks about it.
import extra/term_ui as ui
import extra/tui { Style }
import ../advice { Offer, Warning }
import ../app { App }
import ../batch { Batch }
import ../ledger { Ledger }
import ./styles { caution, danger }

pub fn describe(books: Ledger, warning: Warning) -> Text {
  customer = books.store.order_of(warning.line).customer
  match warning.harm {
    :only_option => "takes {customer}'s only option"
    :its_turn => "leaves {customer} with nothing"
    :some_amount => "leaves {customer} with less"
  }
}

pub fn style_of(warning: Warning) -> Style {
  if warning.harm is :some_amount { caution } else { danger }
}

// With more than this, the question would scroll off a small screen.
const max_warnings_listed = 8

pub fn confirm_offer(edit state: App, offer: Offer) {
  confirmation(edit state, state.books.store.describe_packs(offer.basket.packs), offer.warnings)
}

pub fn confirm_batch(edit state: App, taken: Batch) {
  customer = state.books.store.orders[taken.order].customer
  confirmation(edit state, "The suggestions for {customer}'s order", taken.warnings)
}

fn confirmation(edit state: App, subject: Str, warnings: [Warning]) {
  ui.dialog("confirm", "Another order would lose", width: :at_most(72), () => {
    ui.text(subject, style: Style { bold: true })
    for warning in warnings.first_items(max_warnings_listed) {
      order = state.books.store.order_of(warning.line)
      ui.text(
        "! {describe(state.books.value, warning)} (order {order.id}, {order.departs.clock()})",
        style: style_of(warning),
      )
    }

    unlisted = warnings.size - max_warnings_listed
    if unlisted > 0 { ui.text("  and {unlisted} more", style: danger) }

    ui.label("")
    if ui.is_pressed(:char('y'), help: "take it anyway") { state.confirm() }
    if ui.is_pressed(:char('n'), help: "go back") or ui.is_pressed(:escape) { state.cancel() }
    ui.key_help()
  })
}
