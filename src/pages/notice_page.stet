// The notice of what a start, a recount or bringing an order back would take away.
import extra/term_ui as ui
import extra/tui { Run }
import ../app { App, Proposal }
import ../losses { Loss }
import ../shop { Shop }
import ./frame { footer, heading, title }
import ./styles { caution, danger, muted }

fn notice(subject: Str, list: [Loss], store: Shop) {
  count = list.size
  ui.styled_text(
    [title, Run { text: "{count.with_noun("loss", "losses")} to accept", style: danger }],
    wraps: false,
  )
  ui.panel(subject, padding: (1, 0), () => {
    ui.scroll_list("losses", count, at => {
      loss = list[at]
      ui.text(loss.heading(store), style: caution)
      ui.row(() => {
        ui.label("", width: :fixed(2))
        ui.text(loss.reason, width: :fill)
      })
    })
  })

  ui.label("Up, Down, Page Up and Page Down scroll the list.", style: muted)
}

// This takes the place of every other page, so that no choice can be made until it's answered.
pub fn show_for_start(edit state: App) {
  subject = "Some earlier choices or packs no longer fit the files"
  notice(subject, state.losses.value, state.books.store.value)
  if ui.is_pressed(:enter, help: "apply the edit") { state.accept_losses() }
  if ui.is_pressed(:char('q'), help: "quit, to mend the files") { ui.quit() }
  ui.key_help()
}

// The keys that were typed ahead are read in these pauses, before the notice is drawn. The first is
// timed from the key that began the change, so on a large day it's over before the change is ready.
pub const pauses_before_notice = 2
pub const pause = 10ms

// This takes the place of every other page too. An Enter counts only once the notice is on the
// screen.
pub fn show_for_proposal(edit state: App, asked: Frozen<Proposal>, pauses: Size) {
  if pauses >= pauses_before_notice {
    notice(asked.title, asked.day.losses, asked.day.books.store.value)
    if ui.is_pressed(:enter, help: "apply it") { state.apply_proposal() }
  } else {
    heading(state)
    ui.spacer()
    if ui.after("pause {pauses}", pause) { state.count_pause() }
  }

  if ui.is_pressed(:escape, help: "cancel") { state.cancel() }
  footer(state)
}
