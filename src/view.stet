// Chooses what the screen shows. Each file in pages/ draws its part, and handles its keys.
import ./app { App }
import ./pages/frame
import ./pages/notice_page
import ./pages/orders_page
import ./pages/papers_page
import ./pages/queue_page
import ./pages/shelf_page
import ./pages/warnings

pub fn show(edit state: App) {
  if not state.losses.is_empty() { return notice_page.show_for_start(edit state) }
  if state.dialog is some(:proposal(asked, pauses)) {
    return notice_page.show_for_proposal(edit state, copy asked, pauses)
  }

  frame.heading(state)
  match state.page {
    :queue => queue_page.show(edit state)
    :shelf => shelf_page.show(edit state)
    :orders => orders_page.show(edit state)
    :papers => papers_page.show_for_item(edit state)
    :order_papers => papers_page.show_for_order(edit state)
  }

  frame.footer(state)
  match copy state.dialog {
    some(:offer(offer)) => warnings.confirm_offer(edit state, offer)
    some(:batch(taken)) => warnings.confirm_batch(edit state, taken.value)
    some(:bring_back(parcel)) => orders_page.confirm_return(edit state, parcel)
    some(:recount(typed, refusal)) => shelf_page.recount_dialog(edit state, typed, refusal)
    some(:proposal(..)) | none => {}
  }
}
