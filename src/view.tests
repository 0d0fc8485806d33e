// A Session runs the view with no terminal.
import extra/term_ui as ui
import extra/tui { Frame }
import ./advice
import ./days { start_in }
import ./fixtures { SmallOrders, SmallShelf, down, escape, rice_shop, small_shop, sold_out, up }
import ./ledger { Ledger }
import ./losses { Loss }
import ./pages/notice_page { pause, pauses_before_notice }
import ./plan { Outlook }
import ./round { Day }

type Picker { state: App, session: ui.Session }

fn Picker.new(books: Ledger, size: (Int, Int) = (80, 24)) -> Picker {
  Picker { state: App.new(start_in(books.store.value)), session: ui.Session.new(size) }
}

fn Picker.render(edit self) -> Frame {
  @session.render((edit provider) => with ui.View = edit provider { show(edit @state) })
}

// Returns the screen after these keys, with each run of spaces made into one.
fn Picker.press(edit self, keys: Str) -> Text {
  @session.send_keys(keys)
  @render().text().lines().map(line => line.words().list().join(" ")).join("\n")
}

test "the queue lists the missing items by departure, and no others" {
  var picker = Picker.new(fixtures.sample())
  screen = picker.press("")
  first = screen.find_bytes("17:10 Tom Becker") else panic("{screen}")
  expect screen[first..].contains("17:20 Lena Fischer")
  expect not screen.contains("Tomatoes")

  // The last oat drinks go to Noah, who can't have the almond one.
  _ = picker.press(down)
  expect ui.highlighted_text(picker.render()).contains("Meadow Oat Drink")
  _ = picker.press(down)
  expect ui.highlighted_text(picker.render()).contains("Priya Nair")
}

test "s shows what's promised and free on the shelf" {
  var picker = Picker.new(fixtures.sample())
  expect picker.press("s").contains("Sunny Chopped Tomatoes 400 g 0.65 40 9 31 0")
  expect picker.press(escape).contains("Tom Becker")
}

// Ann would like the 1 kg pack, but it's all that Bo can have.
fn contested() -> Picker {
  shelf: [Str] = [sold_out, "Jasmine,1 kg,2,1,vegan", "Pilau,500 g,2,2,"]
  Picker.new(rice_shop(shelf, ["Ann,,1", "Bo,vegan,1"]))
}

test "the offers show their amounts, prices and warnings" {
  var picker = contested()
  screen = picker.press("")
  expect screen.contains("▶ 1 2 × 500 g Pilau")
    and screen.contains("same amount · pays 3.00 · store 1.00")
  expect screen.contains("2 1 × 1 kg Jasmine")
    and screen.contains("pays 2.00 ! takes Bo's only option")
  expect picker.press(down).contains("Must be vegan.")
}

test "Enter takes the suggestion, and moves to the next waiting item" {
  var picker = contested()
  screen = picker.press("\r")
  expect screen.contains("✓ 2 × 500 g Pilau")
    and screen.contains("1 of 2 waiting Substituted Ann's Basmati.")
  expect picker.press("\r").contains("All done") and picker.state.books.free == [0, 0, 0]

  // With nothing waiting, these keys do nothing.
  expect picker.press("\rr1").contains("The customer pays 2.00, and gets 1.00 back.")
  expect picker.press(up).contains("The customer pays 3.00, as before.")
}

test "an item that was skipped comes round again" {
  var picker = contested()
  expect picker.press("{down}r").contains("✓ refunded") and picker.state.selected == 0
}

test "another order's only option is taken only after y" {
  var picker = contested()
  expect picker.press("2").contains("! takes Bo's only option (order 2, 17:01)")
  _ = picker.press("\r2r{down}")
  _ = picker.press(each("n", escape))
  expect picker.press("y").contains("2 of 2 waiting") and picker.state.selected == 0

  expect picker.press("2y").contains("▶ r Refund 3.00, as nothing suitable is on the shelf")
  expect picker.press("\r").contains("✓ Refunded 3.00.")
}

test "a refund is suggested if the packs are held for another order" {
  var picker = Picker.new(rice_shop([sold_out, "Jasmine,1 kg,2,1,"], ["Ann,,1", "Bo,,1"]))
  expect picker.press(down).contains("▶ r Refund 3.00, as what's suitable is held for other orders")
}

test "a day with nothing missing says so" {
  var picker = Picker.new(rice_shop(["Basmati,1 kg,3,1,"], ["Ann,,1"]))
  expect picker.press("\rr1{down}").contains("Nothing is missing.")
}

test "a screen of any size can be drawn" (columns: u8, rows: u8) {
  var picker = contested()
  picker.session.resize((Int(columns), Int(rows)))
  for keys in "|2|y|s|c|x\r|9\r|{escape}|s|s|v|v|o|v|v|g|g|y|{down}g|a|y".split('|') {
    _ = picker.press(keys)
    _ = picker.wait()
  }
}

test "u returns the packs, and the waiting suggestions are refreshed" {
  var picker = contested()
  first_screen = picker.press("")
  expect picker.press("2y").contains("Bo 1 × 1 kg Basmati refund")
  expect picker.press("u") == first_screen.replace("waiting", "waiting Undid Ann's Basmati.")
  expect picker.state.books.free == [0, 1, 2]
  expect picker.press("u").contains("2 of 2 waiting")
}

test "u on an item that has a choice undoes that one, and leaves later ones" {
  var picker = contested()
  expect picker.press("\r\r{up}u").contains("✓ 1 × 1 kg Jasmine")
  expect picker.state.books.free == [0, 0, 2] and picker.state.history == [1]
}

test "v shows the selected order's slip, and its message once it has one" {
  var picker = contested()
  expect picker.press("v").contains("NOT READY, no choice yet: 1 × 1 kg Basmati")
  screen = picker.press("v\r{up}v")
  expect screen.contains("[ ] 4A R2 2 × 500 g Pilau") and screen.contains("Hello Ann")
  expect not screen.contains("Bo")
}

test "o lists the orders by departure, and v shows one that has nothing missing" {
  var picker = Picker.new(fixtures.sample())
  screen = picker.press("\r\ro")
  expect screen.contains("17:10 1041 Tom Becker ready") and screen.contains("Priya Nair waiting")
  expect screen.ends_with("v view slip s shelf escape back q quit")
  expect picker.press("v").contains("Hello Tom Becker")

  _ = picker.press(escape)
  slip = picker.press("{down.repeat(12)}v")
  expect slip.contains("ORDER 1053, Hana Sato") and slip.contains("Nothing was missing")
  expect picker.press("v").contains("18:10 1053 Hana Sato ready")
  expect picker.press(escape).ends_with("u undo last v view slip s shelf o orders q quit")
}

test "g is refused on a waiting order, until the selection moves" {
  var picker = contested()
  expect picker.press("og").contains("Ann's order still needs a choice for 1 × 1 kg Basmati.")
  expect picker.state.round.parcels.is_empty()
  expect not picker.press(each(down, "vv", "oo")).contains("needs a choice")
}

test "a takes the refusal away, even if it has to ask first" {
  var picker = Picker.new(rice_shop([sold_out, "Jasmine,1 kg,2,1,"], ["Ann,,1", "Bo,,1"]))
  before = picker.press("o")
  expect picker.press("g").contains("needs a choice") and picker.press("an") == before
}

test "g sends a ready order off, and its item leaves the queue" {
  var picker = contested()
  var screen = picker.press("\rog")
  expect screen.contains("17:00 1 Ann gone") and screen.contains("Ann's order has gone.")
  screen = picker.press("v")
  expect screen.contains("│ GONE │") and screen.contains("Hello Ann")
  expect picker.press("vs").contains("Pilau 500 g 2.00 0 0 0 2")
  screen = picker.press("su")
  expect screen.contains("1 of 1 waiting") and not screen.contains("17:00")
}

test "a gone order comes back only after y, and then its choice can be undone" {
  var picker = contested()
  gone_screen = picker.press("\rog")
  expect gone_screen.ends_with("g bring back v view slip s shelf escape back q quit")
  expect picker.press("g").contains("Bring this order back?")
  _ = picker.press("\rgu{down}")
  expect picker.press(each("n", escape)) == gone_screen

  expect picker.press("gy").contains("17:00 1 Ann ready")
  expect picker.press("ou").contains("2 of 2 waiting Undid Ann's Basmati.")
}

test "the selection stays on its item when another order goes" {
  var picker = Picker.new(rice_shop([sold_out], ["Ann,,1", "Bo,,1", "Cy,,1"]))
  expect picker.press("r{down}ogo").contains("Order 3, Cy")
  expect picker.press("r{down}o{down}{down}go").contains("Order 2, Bo")
}

test "a is listed only on a waiting order, and says in full what it did" {
  var picker = Picker.new(fixtures.sample())
  other_keys = "g mark as gone v view slip s shelf escape back q quit"
  expect picker.press("og").ends_with("\na take suggestions {other_keys}")

  screen = picker.press("a")
  expect screen.ends_with("╯\nTom Becker's order: 2 substituted, 0 refunded.\n{other_keys}")
  expect ui.highlighted_text(picker.render()).contains("Tom Becker")
  expect screen.contains("Tom Becker ready") and picker.press("a") == screen
  expect not picker.press(each(down, "vv", "oo", "g")).contains("substituted")
}

test "a moves the queue's selection only if it chose for that item" {
  var picker = Picker.new(rice_shop([sold_out], ["Ann,,1+1", "Bo,,1", "Cy,,1"]))
  (keys, selected) = each(("oa", 2), ("o{down}a", 0), ("r{up}oa", 0))
  _ = picker.press(keys)
  expect picker.state.selected == selected
}

test "a takes another order's only option only after y, and takes nothing until then" {
  shelf: [Str] = [sold_out, "Jasmine,1 kg,2,2,"]
  var picker = Picker.new(rice_shop(shelf, ["Ann,,1+1", "Bo,,1"]))
  before = picker.press("o")
  screen = picker.press("a")
  expect screen.contains("The suggestions for Ann's order")
    and screen.contains("! takes Bo's only option (order 2, 17:01)")
  expect picker.press("a\rg{down}") == screen
  expect picker.press(each("n", escape)) == before and picker.press("y") == before
  expect picker.state.revision == 0

  expect picker.press("ay").contains("Ann's order: 2 substituted, 0 refunded.")
  expect picker.state.history == [0, 1] and picker.state.books.free == [0, 0]
  expect picker.press("{down}a").contains("Bo's order: 0 substituted, 1 refunded.")
}

test "c takes a count, and refreshes the suggestions" {
  var picker = contested()
  expect picker.press("s").ends_with("c recount o orders escape back q quit")
  screen = picker.press("{down}c")
  expect screen.contains("How many packs of Jasmine 1 kg")
    and screen.contains("Enter takes the count")
  expect picker.press("2x\r").contains("The count must be a whole number from 0 to 100000.")
  expect picker.press("2\r").contains("Jasmine 1 kg 2.00 2 0 2 0")
  expect picker.press("s").contains("▶ 1 1 × 1 kg Jasmine")
}

test "Escape cancels a count, and the next one starts empty" {
  var picker = contested()
  before = picker.press("s")
  _ = picker.press("cx\r7")
  expect picker.press(escape) == before and picker.state.revision == 0
  expect not picker.press("c").contains("must be")
  expect picker.press("1\r").contains("Basmati 1 kg 3.00 1 1 0 0")
}

// Lets the notice appear, if there's one to show.
fn Picker.wait(edit self) -> Text {
  for _ in 0..pauses_before_notice {
    @session.advance(pause)
    _ = @render()
  }

  @press("")
}

test "a recount's notice is answered only by an Enter that comes after it" {
  var picker = contested()
  _ = picker.press("\rs{down}{down}c0\r\r\r")
  screen = picker.wait()
  expect screen.contains("Order 1, Ann: take out 2 × 500 g Pilau")
  expect screen.ends_with("enter apply it escape cancel q quit")
  _ = picker.press("12ruvsogcy \t")
  expect picker.state.history == [0] and picker.state.revision == 1

  if each(true, false) {
    expect picker.press("\r").contains("Pilau 500 g 2.00 0 0 0 0") and picker.state.history == []
  } else {
    expect picker.press(escape).contains("Pilau 500 g 2.00 2 2 0 0") and picker.state.history == [0]
  }
}

type Keys = List<u8> where it.size <= 40

test "whatever is pressed, the screen follows the ledger, and undoing it all restores the shelf" (
  shelf: SmallShelf,
  orders: SmallOrders,
  choices: Keys,
) {
  opening = small_shop(shelf, orders)
  var picker = Picker.new(opening)
  _ = picker.render()
  for choice in choices {
    events = picker.session.active_events().filter(event => event is not :key(:char('q'), _))
    picker.session.send_event(events[choice % events.size])
    _ = picker.render()

    books = picker.state.books.value
    expect picker.state.queue.is_empty() or picker.state.selected < picker.state.queue.size
    expect picker.state.outlook.value == Outlook.new(books)
    expect picker.state.offers
      == if picker.state.selected_line() is some(line) and books.lines[line].is_waiting() {
        advice.offers_for(books, Outlook.new(books), line)
      } else {
        []
      }
  }

  while not picker.state.history.is_empty() { picker.state.undo() }
  books = picker.state.books.value
  if picker.state.round.parcels.is_empty() { expect books == opening }
  for at, product in opening.store.products {
    expect books.free[at] + picker.state.round.gone_count(product.sku) == opening.free[at]
  }
}

fn at_notice(take list: List<Loss>) -> Picker {
  day = Day { ..start_in(contested().state.books.store.value), losses: list }
  Picker { state: App.new(day), session: ui.Session.new((80, 24)) }
}

// The first has so many products that it's taller than the screen.
fn many_losses() -> List<Loss> {
  List.filled_by(50, order => Loss {
    order: "{order}",
    take_out: Map.of_pairs(
      List.filled_by(if order == 0 { 300 } else { 1 }, at => ("S{order}-{at}", Size(1)))
    ),
    reason: "{"It's a long story. ".repeat(5)}End{order}.",
  })
}

test "all of a long notice can be read at 80 by 24" {
  var picker = at_notice(many_losses()), seen = Set<Text>()
  expect picker.press("").contains("50 losses to accept")
  key = each(down, "\x1b[6~")
  for step in 0..250 {
    screen = picker.press(if step == 0 { "" } else { key })
    expect screen.contains("enter apply the edit q quit, to mend the files")
    for word in screen.replace("│", " ").words() { seen.add(word) }
  }

  for loss in many_losses() {
    expect seen.has("End{loss.order}.") and loss.take_out.all((sku, _) => seen.has(sku))
  }
}

test "only Enter goes on from the notice, on a screen of any size" (
  columns: u8,
  rows: u8,
  keys: Keys,
) {
  var picker = at_notice(many_losses())
  picker.session.resize((Int(columns), Int(rows)))
  _ = picker.press("12ruvsy \t{escape}")
  for key in keys {
    events =
      picker.session.active_events().filter(event => event is not :key(:enter | :char('q'), _))
    if not events.is_empty() { picker.session.send_event(events[key % events.size]) }
    _ = picker.render()
  }

  expect picker.state.losses.size == 50 and picker.state.history.is_empty()
  _ = picker.press("\r")
  expect picker.state.losses.is_empty() and picker.state.history.is_empty()
}
