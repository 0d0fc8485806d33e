// The page of every product's packs, and the dialog that recounts one.
import extra/term_ui as ui
import ../app { App }
import ../measures { money }
import ./styles { danger, muted }

const columns = [
  ui.TableColumn { title: "Aisle", width: :fixed(5) },
  ui.TableColumn { title: "Product" },
  ui.TableColumn { title: "Price", width: :fixed(8), align: :right },
  ui.TableColumn { title: "In store", width: :fixed(8), align: :right },
  ui.TableColumn { title: "Promised", width: :fixed(8), align: :right },
  ui.TableColumn { title: "Free", width: :fixed(6), align: :right },
  ui.TableColumn { title: "Gone", width: :fixed(6), align: :right },
]

pub fn show(edit state: App) {
  ui.panel("Shelf", () => {
    count = state.books.free.size
    state.shelf_row = ui.table_list("shelf", columns, count, state.shelf_row, (row, column) => {
      product = state.books.store.products[row]
      free = state.books.free[row]
      cells = [
        product.aisle,
        product.label(),
        money(product.price),
        "{product.on_shelf}",
        "{product.on_shelf - free}",
        "{free}",
        "{state.round.gone_count(product.sku)}",
      ]
      ui.label(cells[column], align: columns[column].align)
    })
  })

  if not state.books.free.is_empty() and ui.is_pressed(:char('c'), help: "recount") {
    state.ask_for_count()
  }

  if ui.is_pressed(:char('o'), help: "orders") { state.turn_to(:orders) }
  if ui.is_pressed(:escape, help: "back") or ui.is_pressed(:char('s')) { state.turn_to(:queue) }
}

pub fn recount_dialog(edit state: App, typed_before: Str, refusal: Str) {
  ui.dialog("recount", "Recount", width: :at_most(72), () => {
    label = state.books.store.products[state.shelf_row].label()
    ui.text("How many packs of {label} are in the store? Include those in bags that haven't left.")
    var typed: Text = typed_before
    is_entered = ui.text_input("count", edit typed)
    state.ask_for_count(typed, refusal)
    ui.text(refusal, style: danger)
    ui.label("Enter takes the count, and Escape cancels.", style: muted)
    if is_entered { take_count(edit state, typed) }
    if ui.is_pressed(:escape, help: "cancel") { state.cancel() }
  })
}

fn take_count(edit state: App, typed: Str) {
  count = state.round.read_count(state.shelf_row, typed) catch bad {
    return state.ask_for_count("", bad.reason)
  }

  state.recount(state.shelf_row, count)
}
