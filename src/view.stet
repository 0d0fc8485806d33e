// What the screen shows, and what each key does.
import extra/term_ui as ui
import ./app { App }
import ./measures { money }

const queue_columns = [
  ui.TableColumn { title: "Time", width: :fixed(5) },
  ui.TableColumn { title: "Order", width: :weighted(2) },
  ui.TableColumn { title: "Missing", width: :weighted(3) },
]

pub fn show(edit state: App) {
  match state.page {
    :queue => queue_page(edit state)
    :shelf => shelf_page(edit state)
  }

  if ui.is_pressed(:char('q'), help: "quit") { ui.quit() }
  ui.key_help()
}

fn queue_page(edit state: App) {
  ui.panel("Missing items, by departure", () => {
    count = state.queue.size
    state.selected = ui.table_list("queue", queue_columns, count, state.selected, (row, column) => {
      queue_cell(state, state.queue[row], column)
    })
  })

  if ui.is_pressed(:char('s'), help: "shelf") { state.page = :shelf }
}

fn queue_cell(state: App, at: Size, column: Size) {
  order = state.books.store.order_of(at)
  match column {
    0 => ui.label(order.departs.clock())
    1 => ui.label("{order.id} {order.customer}")
    else =>
      ui.label("{state.books.lines[at].missing()} × {state.books.store.product_of(at).label()}")
  }
}

const shelf_columns = [
  ui.TableColumn { title: "Aisle", width: :fixed(5) },
  ui.TableColumn { title: "Product" },
  ui.TableColumn { title: "Price", width: :fixed(8), align: :right },
  ui.TableColumn { title: "On shelf", width: :fixed(8), align: :right },
  ui.TableColumn { title: "Promised", width: :fixed(8), align: :right },
  ui.TableColumn { title: "Free", width: :fixed(6), align: :right },
]

fn shelf_page(edit state: App) {
  ui.panel("Shelf", () => {
    count = state.books.free.size
    state.shelf_row = ui.table_list(
      "shelf",
      shelf_columns,
      count,
      state.shelf_row,
      (row, column) => {
        product = state.books.store.products[row]
        free = state.books.free[row]
        cells = [
          product.aisle,
          product.label(),
          money(product.price),
          "{product.on_shelf}",
          "{product.on_shelf - free}",
          "{free}",
        ]
        ui.label(cells[column], align: shelf_columns[column].align)
      },
    )
  })

  if ui.is_pressed(:escape, help: "back") or ui.is_pressed(:char('s')) { state.page = :queue }
}
