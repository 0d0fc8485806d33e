// The page of every order that has items, by departure.
import extra/term_ui as ui
import ../app { App }
import ../ledger { Ledger }
import ../round { Entry }
import ./styles { caution, danger, good, muted }

const columns = [
  ui.TableColumn { title: "Time", width: :fixed(5) },
  ui.TableColumn { title: "Order", width: :weighted(1) },
  ui.TableColumn { title: "Customer", width: :weighted(2) },
  ui.TableColumn { title: "Status", width: :fixed(26) },
]

pub fn show(edit state: App) {
  ui.panel("Orders, by departure", height: :fill, () => {
    if state.orders.is_empty() { return ui.text("No order has any items.") }
    state.select_order(
      ui.table_list("orders", columns, state.orders.size, state.order_row, (row, column) => {
        cell(state, state.orders[row], column)
      })
    )
  })

  match state.remark {
    some(:refusal(reason)) => ui.text(reason, style: danger)
    some(:summary(text)) => ui.text(text)
    none => {}
  }

  if state.orders.get(state.order_row) is some(entry) { order_keys(edit state, entry) }
  if ui.is_pressed(:char('s'), help: "shelf") { state.turn_to(:shelf) }
  if ui.is_pressed(:escape, help: "back") or ui.is_pressed(:char('o')) { state.turn_to(:queue) }
}

fn order_keys(edit state: App, entry: Entry) {
  if entry is :here(order)
      and not state.books.is_ready(order)
      and ui.is_pressed(:char('a'), help: "take suggestions") {
    state.take_suggestions_for(order)
  }

  if entry is :here(order) and ui.is_pressed(:char('g'), help: "mark as gone") {
    if state.books.is_ready(order) {
      state.send_off(order)
    } else {
      state.refuse(not_ready(state.books.value, order))
    }
  }

  if entry is :gone(parcel) and ui.is_pressed(:char('g'), help: "bring back") {
    state.ask_to_bring_back(parcel)
  }

  if ui.is_pressed(:char('v'), help: "view slip") { state.turn_to(:order_papers) }
}

// With more than this, the refusal could squeeze the orders off a small screen.
const max_items_named = 12

fn not_ready(books: Ledger, order: Size) -> Text {
  waiting = books.lines_of(order).filter(line => line.is_waiting())
  named = waiting.first_items(max_items_named).map(line => line.describe_missing(books.store.value))
  more = if waiting.size > named.size { ", and {waiting.size - named.size} more" } else { "" }
  "{books.store.orders[order].customer}'s order still needs a choice for {named.join(", ")}{more}."
}

pub fn confirm_return(edit state: App, parcel: Size) {
  ui.dialog("return", "Bring this order back?", width: :at_most(72), () => {
    order = state.round.parcels[parcel].order
    ui.text("Order {order.id}, {order.customer}, {order.departs.clock()}")
    ui.text("Its packs will be in the store again, and any edits made since it left will apply.")
    ui.label("")
    if ui.is_pressed(:char('y'), help: "bring it back") {
      state.bring_back(parcel) catch mistake {
        state.refuse("It can't come back until you mend {mistake.describe()}, and start again.")
      }
    }

    if ui.is_pressed(:char('n'), help: "leave it gone") or ui.is_pressed(:escape) { state.cancel() }

    ui.key_help()
  })
}

fn cell(state: App, entry: Entry, column: Size) {
  order = state.round.order(entry)
  match column {
    0 => ui.label(order.departs.clock())
    1 => ui.label(order.id)
    2 => ui.label(order.customer)
    else => status(state, entry)
  }
}

fn status(state: App, entry: Entry) {
  match entry {
    :here(order) if state.books.is_ready(order) => ui.label("ready", style: good)
    :here(_) => ui.label("waiting", style: caution)
    :gone(_) if state.round.edited.has(state.round.order(entry).id) => {
      ui.label("gone, edited since it left", style: caution)
    }
    :gone(_) => ui.label("gone", style: muted)
  }
}
