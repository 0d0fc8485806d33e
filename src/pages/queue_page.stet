// The page of missing items, by departure.
import extra/term_ui as ui
import extra/tui { Style }
import ../app { App }
import ./item_panel
import ./styles { caution, danger, good }

const columns = [
  ui.TableColumn { title: "Time", width: :fixed(5) },
  ui.TableColumn { title: "Customer", width: :weighted(1) },
  ui.TableColumn { title: "Missing", width: :weighted(2) },
  ui.TableColumn { title: "Suggestion", width: :weighted(2) },
]

pub fn show(edit state: App) {
  ui.panel("Missing items, by departure", height: :fill, () => {
    if state.queue.is_empty() { return ui.text("Nothing is missing.") }
    state.select(
      ui.table_list("queue", columns, state.queue.size, state.selected, (row, column) => {
        cell(state, state.queue[row], column)
      })
    )
  })

  if state.selected_line() is some(line) { item_panel.show(state, line) }

  if state.is_on_waiting_line() and ui.is_pressed(:enter, help: "accept ▶") {
    state.take_suggestion()
  }

  for position, digit in "123456789".char_list() {
    if position < state.offers.size and ui.is_pressed(:char(digit)) { state.substitute(position) }
  }

  if state.is_on_waiting_line() and ui.is_pressed(:char('r'), help: "refund") { state.refund() }
  undo_help = if state.is_on_waiting_line() { "undo last" } else { "undo this" }
  if not state.history.is_empty() and ui.is_pressed(:char('u'), help: undo_help) { state.undo() }
  if not state.queue.is_empty() and ui.is_pressed(:char('v'), help: "view slip") {
    state.turn_to(:papers)
  }

  if ui.is_pressed(:char('s'), help: "shelf") { state.turn_to(:shelf) }
  if ui.is_pressed(:char('o'), help: "orders") { state.turn_to(:orders) }
}

fn cell(state: App, line: Size, column: Size) {
  order = state.books.store.order_of(line)
  style = Style { dim: not state.books.lines[line].is_waiting() }
  match column {
    0 => ui.label(order.departs.clock(), style: style)
    1 => ui.label(order.customer, style: style)
    2 => ui.label(state.books.describe_missing(line), style: style)
    else => outcome(state, line)
  }
}

// What was chosen for the line, or else what's suggested.
fn outcome(state: App, line: Size) {
  if state.books.lines[line].choice is some(made) {
    chosen = if made.packs.is_empty() {
      "refunded"
    } else {
      state.books.store.describe_packs(made.packs)
    }

    return ui.label("✓ {chosen}", style: good)
  }

  held = state.outlook.plan.held[line]
  if held.packs.is_empty() { return ui.label("refund", style: danger) }
  is_short = held.amount < state.books.wanted(line)
  ui.label(
    state.books.store.describe_packs(held.packs),
    style: if is_short { caution } else { Style {} },
  )
}
