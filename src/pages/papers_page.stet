// The page of one order's slip and message.
import extra/term_ui as ui
import ../app { App, Page }
import ../ledger { Ledger }
import ../paperwork

// For the order of the item that's selected in the queue.
pub fn show_for_item(edit state: App) {
  papers_of(state.books.value, state.books.lines[state.queue[state.selected]].item.order)
  back_to(edit state, :queue)
}

// For the order that's selected on the orders page.
pub fn show_for_order(edit state: App) {
  match state.orders[state.order_row] {
    :here(order) => papers_of(state.books.value, order)
    :gone(at) => papers(state.round.parcels[at].slip, state.round.parcels[at].message, true)
  }

  back_to(edit state, :orders)
}

fn back_to(edit state: App, page: Page) {
  if ui.is_pressed(:escape, help: "back") or ui.is_pressed(:char('v')) { state.turn_to(page) }
}

fn papers_of(books: Ledger, order: Size) {
  lines = books.lines_of(order)
  papers(
    paperwork.slip(books.store.value, lines),
    paperwork.message(books.store.value, lines),
    books.is_ready(order),
  )
}

fn papers(slip: Str, message: Text?, is_ready: Bool) {
  ui.panel("Picking slip and message", padding: (1, 0), () => ui.scroll("papers", () => {
    ui.text(slip)
    ui.separator()
    match message {
      some(text) => ui.text(text)
      none if is_ready => ui.text("Nothing was missing, so there's no message.")
      none => ui.text("The message is written once every missing item has a choice.")
    }
  }))
}
