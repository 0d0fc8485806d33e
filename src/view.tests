// A Session runs the view with no terminal.
import extra/tui { Frame }
import ./fixtures
import ./ledger { Ledger }

const down = "\x1b[B"
const escape = "\x1b"

type Picker { state: App, session: ui.Session }

fn Picker.new(take books: Ledger, size: (Int, Int) = (80, 24)) -> Picker {
  Picker { state: App.new(books), session: ui.Session.new(size) }
}

fn Picker.render(edit self) -> Frame {
  @session.render((edit provider) => with ui.View = edit provider { show(edit @state) })
}

// Returns the screen after these keys, with each run of spaces made into one.
fn Picker.press(edit self, keys: Str) -> Text {
  @session.send_keys(keys)
  @render().text().lines().map(line => line.words().list().join(" ")).join("\n")
}

test "the queue lists the missing items by departure, and no others" {
  var picker = Picker.new(fixtures.sample())
  screen = picker.press("")
  first = screen.find_bytes("17:10 1041 Tom Becker") else panic("{screen}")
  expect screen[first..].contains("17:20 1043 Lena Fischer")
  expect not screen.contains("Tomatoes")

  // The last oat drinks go to Noah, who can't have the almond one.
  _ = picker.press(down)
  expect ui.highlighted_text(picker.render()).contains("Meadow Oat Drink")
  _ = picker.press(down)
  expect ui.highlighted_text(picker.render()).contains("Priya Nair")
}

test "s shows what's promised and free on the shelf" {
  var picker = Picker.new(fixtures.sample())
  expect picker.press("s").contains("Sunny Chopped Tomatoes 400 g 0.65 40 9 31")
  expect picker.press(escape).contains("Tom Becker")
}
