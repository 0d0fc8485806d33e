// The page of every order that has items, by departure.
import extra/term_ui as ui
import ./app { App }
import ./detail { caution, good, muted }
import ./round { Entry }

const columns = [
  ui.TableColumn { title: "Time", width: :fixed(5) },
  ui.TableColumn { title: "Order", width: :weighted(1) },
  ui.TableColumn { title: "Customer", width: :weighted(2) },
  ui.TableColumn { title: "Status", width: :fixed(26) },
]

pub fn show(edit state: App) {
  ui.panel("Orders, by departure", height: :fill, () => {
    if state.orders.is_empty() { return ui.text("No order has any items.") }
    state.order_row = ui.table_list(
      "orders",
      columns,
      state.orders.size,
      state.order_row,
      (row, column) => { cell(state, state.orders[row], column) },
    )
  })

  if not state.orders.is_empty() and ui.is_pressed(:char('v'), help: "view slip") {
    state.page = :order_papers
  }

  if ui.is_pressed(:char('s'), help: "shelf") { state.page = :shelf }
  if ui.is_pressed(:escape, help: "back") or ui.is_pressed(:char('o')) { state.page = :queue }
}

fn cell(state: App, entry: Entry, column: Size) {
  order = state.round.order(entry)
  match column {
    0 => ui.label(order.departs.clock())
    1 => ui.label(order.id)
    2 => ui.label(order.customer)
    else => status(state, entry)
  }
}

fn status(state: App, entry: Entry) {
  match entry {
    :here(order) if state.books.is_ready(order) => ui.label("ready", style: good)
    :here(_) => ui.label("waiting", style: caution)
    :gone(_) => ui.label("gone", style: muted)
  }
}

// The slip and the message for the selected order.
pub fn show_papers(edit state: App) {
  match state.orders[state.order_row] {
    :here(order) => detail.papers_of(state.books.value, order)
    :gone(at) => detail.papers(state.round.parcels[at].slip, state.round.parcels[at].message, true)
  }

  if ui.is_pressed(:escape, help: "back") or ui.is_pressed(:char('v')) { state.page = :orders }
}
