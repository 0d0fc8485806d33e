// The heading above each page, and the footer below it.
import extra/term_ui as ui
import extra/tui { Run, Style }
import ../app { App }
import ./styles { caution, danger, good }

pub const title = Run { text: " Out of Stock Again  ", style: Style { bold: true } }

pub fn heading(state: App) {
  waiting = state.waiting_count()
  runs: List<Run> = [
    title,
    if waiting == 0 {
      Run { text: "All done", style: good }
    } else {
      Run { text: "{waiting} of {state.queue.size} waiting", style: caution }
    },
    Run { text: "  {state.status_line}" },
  ]
  ui.styled_text(runs, wraps: false)
}

pub fn footer(state: App) {
  if ui.is_pressed(:char('q'), help: "quit") { ui.quit() }
  if state.save_error is some(error) { ui.text("NOT SAVED, still trying: {error}", style: danger) }
  ui.key_help()
}
