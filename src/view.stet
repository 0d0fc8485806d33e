// What the screen shows, and what each key does.
import extra/term_ui as ui
import ./measures { money }
import ./shop { Product }

const shelf_columns = [
  ui.TableColumn { title: "Aisle", width: :fixed(5) },
  ui.TableColumn { title: "Product" },
  ui.TableColumn { title: "Price", width: :fixed(8), align: :right },
  ui.TableColumn { title: "On shelf", width: :fixed(8), align: :right },
]

pub fn show(products: [Product], edit selected: Size) {
  ui.panel("Shelf", () => {
    selected = ui.table_list("shelf", shelf_columns, products.size, selected, (row, column) => {
      product = products[row]
      cells = [product.aisle, product.label(), money(product.price), "{product.on_shelf}"]
      ui.label(cells[column], align: shelf_columns[column].align)
    })
  })

  if ui.is_pressed(:char('q'), help: "quit") { ui.quit() }
  ui.key_help()
}
