// What the screen shows, and what each key does.
import extra/term_ui as ui
import extra/tui { Run, Style }
import ./app { App, Proposal }
import ./detail { caution, danger, good, muted }
import ./losses { Loss }
import ./measures { money }
import ./orders_page
import ./shop { Shop }

pub fn show(edit state: App) {
  if not state.losses.is_empty() { return losses_page(edit state) }
  if state.dialog is some(:proposal(asked, pauses)) {
    return proposal_page(edit state, copy asked, pauses)
  }

  heading(state)
  match state.page {
    :queue => queue_page(edit state)
    :shelf => shelf_page(edit state)
    :orders => orders_page.show(edit state)
    :papers => papers_page(edit state)
    :order_papers => orders_page.show_papers(edit state)
  }

  footer(state)
  match copy state.dialog {
    some(:offer(offer)) => detail.confirm_offer(edit state, offer)
    some(:batch(taken)) => detail.confirm_batch(edit state, taken.value)
    some(:bring_back(parcel)) => orders_page.confirm_return(edit state, parcel)
    some(:recount(typed, refusal)) => recount_dialog(edit state, typed, refusal)
    some(:proposal(..)) | none => {}
  }
}

fn footer(state: App) {
  if ui.is_pressed(:char('q'), help: "quit") { ui.quit() }
  if state.save_error is some(error) { ui.text("NOT SAVED, still trying: {error}", style: danger) }
  ui.key_help()
}

const title = Run { text: " Out of Stock Again  ", style: Style { bold: true } }

fn heading(state: App) {
  waiting = state.waiting_count()
  runs: List<Run> = [
    title,
    if waiting == 0 {
      Run { text: "All done", style: good }
    } else {
      Run { text: "{waiting} of {state.queue.size} waiting", style: caution }
    },
    Run { text: "  {state.status_line}" },
  ]
  ui.styled_text(runs, wraps: false)
}

fn notice(subject: Str, list: [Loss], store: Shop) {
  count = list.size
  ui.styled_text(
    [title, Run { text: "{count.with_noun("loss", "losses")} to accept", style: danger }],
    wraps: false,
  )
  ui.panel(subject, padding: (1, 0), () => {
    ui.scroll_list("losses", count, at => {
      loss = list[at]
      ui.text(loss.heading(store), style: caution)
      ui.row(() => {
        ui.label("", width: :fixed(2))
        ui.text(loss.reason, width: :fill)
      })
    })
  })

  ui.label("Up, Down, Page Up and Page Down scroll the list.", style: muted)
}

// This takes the place of every other page, so that no choice can be made until it's answered.
fn losses_page(edit state: App) {
  subject = "Some earlier choices or packs no longer fit the files"
  notice(subject, state.losses.value, state.books.store.value)
  if ui.is_pressed(:enter, help: "apply the edit") { state.accept_losses() }
  if ui.is_pressed(:char('q'), help: "quit, to mend the files") { ui.quit() }
  ui.key_help()
}

// The keys that were typed ahead are read in these pauses, before the notice is drawn. The first is
// timed from the key that began the change, so on a large day it's over before the change is ready.
const pauses_before_notice = 2
const pause = 10ms

// This takes the place of every other page too. An Enter counts only once the notice is on the
// screen.
fn proposal_page(edit state: App, asked: Frozen<Proposal>, pauses: Size) {
  if pauses >= pauses_before_notice {
    notice(asked.title, asked.day.losses, asked.day.books.store.value)
    if ui.is_pressed(:enter, help: "apply it") { state.apply_proposal() }
  } else {
    heading(state)
    ui.spacer()
    if ui.after("pause {pauses}", pause) { state.count_pause() }
  }

  if ui.is_pressed(:escape, help: "cancel") { state.cancel() }
  footer(state)
}

const queue_columns = [
  ui.TableColumn { title: "Time", width: :fixed(5) },
  ui.TableColumn { title: "Customer", width: :weighted(1) },
  ui.TableColumn { title: "Missing", width: :weighted(2) },
  ui.TableColumn { title: "Suggestion", width: :weighted(2) },
]

fn queue_page(edit state: App) {
  ui.panel("Missing items, by departure", height: :fill, () => {
    if state.queue.is_empty() { return ui.text("Nothing is missing.") }
    state.select(
      ui.table_list("queue", queue_columns, state.queue.size, state.selected, (row, column) => {
        queue_cell(state, state.queue[row], column)
      })
    )
  })

  if state.selected_line() is some(line) { detail.show(state, line) }

  if state.is_on_waiting_line() and ui.is_pressed(:enter, help: "accept ▶") {
    state.take_suggestion()
  }

  for position, digit in "123456789".char_list() {
    if position < state.offers.size and ui.is_pressed(:char(digit)) { state.substitute(position) }
  }

  if state.is_on_waiting_line() and ui.is_pressed(:char('r'), help: "refund") { state.refund() }
  undo_help = if state.is_on_waiting_line() { "undo last" } else { "undo this" }
  if not state.history.is_empty() and ui.is_pressed(:char('u'), help: undo_help) { state.undo() }
  if not state.queue.is_empty() and ui.is_pressed(:char('v'), help: "view slip") {
    state.turn_to(:papers)
  }

  if ui.is_pressed(:char('s'), help: "shelf") { state.turn_to(:shelf) }
  if ui.is_pressed(:char('o'), help: "orders") { state.turn_to(:orders) }
}

fn queue_cell(state: App, line: Size, column: Size) {
  order = state.books.store.order_of(line)
  style = Style { dim: not state.books.lines[line].is_waiting() }
  match column {
    0 => ui.label(order.departs.clock(), style: style)
    1 => ui.label(order.customer, style: style)
    2 => ui.label(state.books.describe_missing(line), style: style)
    else => outcome(state, line)
  }
}

// What was chosen for the line, or else what's suggested.
fn outcome(state: App, line: Size) {
  if state.books.lines[line].choice is some(made) {
    chosen = if made.packs.is_empty() {
      "refunded"
    } else {
      state.books.store.describe_packs(made.packs)
    }

    return ui.label("✓ {chosen}", style: good)
  }

  held = state.outlook.plan.held[line]
  if held.packs.is_empty() { return ui.label("refund", style: danger) }
  is_short = held.amount < state.books.wanted(line)
  ui.label(
    state.books.store.describe_packs(held.packs),
    style: if is_short { caution } else { Style {} },
  )
}

const shelf_columns = [
  ui.TableColumn { title: "Aisle", width: :fixed(5) },
  ui.TableColumn { title: "Product" },
  ui.TableColumn { title: "Price", width: :fixed(8), align: :right },
  ui.TableColumn { title: "In store", width: :fixed(8), align: :right },
  ui.TableColumn { title: "Promised", width: :fixed(8), align: :right },
  ui.TableColumn { title: "Free", width: :fixed(6), align: :right },
  ui.TableColumn { title: "Gone", width: :fixed(6), align: :right },
]

fn shelf_page(edit state: App) {
  ui.panel("Shelf", () => {
    count = state.books.free.size
    state.shelf_row = ui.table_list(
      "shelf",
      shelf_columns,
      count,
      state.shelf_row,
      (row, column) => {
        product = state.books.store.products[row]
        free = state.books.free[row]
        cells = [
          product.aisle,
          product.label(),
          money(product.price),
          "{product.on_shelf}",
          "{product.on_shelf - free}",
          "{free}",
          "{state.round.gone_count(product.sku)}",
        ]
        ui.label(cells[column], align: shelf_columns[column].align)
      },
    )
  })

  if not state.books.free.is_empty() and ui.is_pressed(:char('c'), help: "recount") {
    state.ask_for_count()
  }

  if ui.is_pressed(:char('o'), help: "orders") { state.turn_to(:orders) }
  if ui.is_pressed(:escape, help: "back") or ui.is_pressed(:char('s')) { state.turn_to(:queue) }
}

fn recount_dialog(edit state: App, typed_before: Str, refusal: Str) {
  ui.dialog("recount", "Recount", width: :at_most(72), () => {
    label = state.books.store.products[state.shelf_row].label()
    ui.text("How many packs of {label} are in the store? Include those in bags that haven't left.")
    var typed: Text = typed_before
    is_entered = ui.text_input("count", edit typed)
    state.ask_for_count(typed, refusal)
    ui.text(refusal, style: danger)
    ui.label("Enter takes the count, and Escape cancels.", style: muted)
    if is_entered { take_count(edit state, typed) }
    if ui.is_pressed(:escape, help: "cancel") { state.cancel() }
  })
}

fn take_count(edit state: App, typed: Str) {
  count = state.round.read_count(state.shelf_row, typed) catch bad {
    return state.ask_for_count("", bad.reason)
  }

  state.recount(state.shelf_row, count)
}

// The slip and the message for the selected item's order.
fn papers_page(edit state: App) {
  detail.papers_of(state.books.value, state.books.lines[state.queue[state.selected]].item.order)
  if ui.is_pressed(:escape, help: "back") or ui.is_pressed(:char('v')) { state.turn_to(:queue) }
}
