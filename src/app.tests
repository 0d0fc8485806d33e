// Generated rounds, in which orders leave and come back, and the files are edited between starts.
// They're judged by the text of the slips and the messages.
import ./days
import ./edits { Edit, Files, Row }
import ./fixtures { Csv, Few, every_substitute }
import ./saved
import ./slips { Picks, packs_on, taken_off }

fn start(files: Files, file: [u8]) -> App {
  Csv { shelf, orders, items } = files.csv()
  App.new(days.start_on(shelf, orders, items, file))
}

fn App.file(self) -> Text { @round.record(@books.value, @history).encode() }

fn App.slips(self) -> Text { @round.slips(@books.value) }

fn App.messages(self) -> Text { @round.messages(@books.value) }

fn App.choice_count(self) -> Int { @file().count("charge_cents") }

// The slips that say GONE, or those that don't.
fn App.slips_of(self, has_gone: Bool) -> Text {
  @slips().split_text("\n\n").list().filter(slip => slip.contains("GONE") == has_gone).join("\n\n")
}

// Each u8 selects one of the rows that its page has by then.
type Step =
  | choose(u8)
  | undo(u8)
  | press_a(u8, is_confirmed: Bool)
  | press_g(u8, is_accepted: Bool)
  | recount(u8, Few, is_accepted: Bool)
  | restart(Edit)

// `counts` has what each recount stands in for, and `left` the papers that each order left with.
type Trial {
  files: Files,
  state: App,
  counts: Map<Text, Int> = Map(),
  left: Map<Text, (Text, Text)> = Map(),
}

fn Trial.choose(edit self, number: u8) {
  if @state.queue.is_empty() { return }
  @state.select(number % @state.queue.size)
  if not @state.is_on_waiting_line() { return }
  pick = number / @state.queue.size % (@state.offers.size + 1)
  if pick < @state.offers.size { @state.substitute(pick) } else { @state.refund() }
  @state.confirm()
}

// The slips and messages of every order but this one.
fn App.papers_besides(self, id: Str) -> List<Text> {
  "{@slips()}\n{@messages()}".split_text("\n\n")
    .filter(paper => not paper.is_blank() and not paper.lower_ascii().contains("order {id}"))
    .map(paper => copy paper.trim())
}

// It has to do what Enter would on each of the order's waiting items, from the top of the queue.
fn Trial.take_all(edit self, order: Size, is_confirmed: Bool) {
  if @state.books.is_ready(order) { return }
  (before, id) = (@state, @state.books.store.orders[order].id)
  var by_hand = copy before
  for row, line in before.queue.value {
    by_hand.select(row)
    if before.books.lines[line].item.order == order and by_hand.is_on_waiting_line() {
      by_hand.take_suggestion()
      by_hand.confirm()
    }
  }

  stranded = before.queue.value.filter(
    line => before.books.lines[line].item.order != order
      and not every_substitute(before.books.value, line).is_empty()
      and every_substitute(by_hand.books.value, line).is_empty()
  )

  @state.take_suggestions_for(order)
  if not stranded.is_empty() {
    some(:batch(asked)) = @state.dialog else panic("it has to ask first")
    expect asked.warnings.map(warning => warning.line) == stranded
    expect @state.file() == before.file()
    if not is_confirmed { return @state.cancel() }
    @state.confirm()
  }

  expect @state.file() == by_hand.file() and @state.books.is_ready(order)
  expect @state.papers_besides(id) == before.papers_besides(id)
  expect before.history.all(line => @state.books.lines[line] == before.books.lines[line])
}

fn Trial.send_off(edit self, order: Size) {
  if not @state.books.is_ready(order) { return }
  (before, id) = (@state, @state.books.store.orders[order].id)
  @state.send_off(order)
  heading = before.slips().lines().first_where(line => line.starts_with("ORDER {id},")) else ""
  expect @state.slips() == before.slips().replace("{heading}\n", "{heading}\nGONE\n")
  expect @state.messages() == before.messages()

  slip = @state.slips().split_text("\n\n").first_where(each => each.starts_with(heading)) else ""
  message = @state.messages().split_text("\n\n").first_where(each => each.contains("order {id}"))
  @left[id] = (slip, message else "")

  // Bringing it straight back is as if it had never left.
  var back = copy @state
  back.bring_back(back.round.parcels.find_where(parcel => parcel.order.id == id) else 0)
  expect back.dialog is none and back.file() == start(@files, before.file()).file()
}

// Answers any notice, and returns whether the change was made.
fn Trial.answer(edit self, before: App, is_accepted: Bool) -> Bool {
  var shown: Picks = Map(), dropped = 0
  if @state.dialog is some(:proposal(asked, _)) {
    expect @state.file() == before.file() and @state.slips() == before.slips()
    for loss in asked.day.losses {
      for sku, count in loss.take_out { shown.get_or_insert((loss.order, sku), 0) += count }
      dropped += loss.reason.count("is dropped")
    }

    if not is_accepted {
      @state.cancel()
      expect @state.file() == before.file() and @state.revision == before.revision
      return false
    }
  }

  @state.apply_proposal()
  expect taken_off(before.slips(), @state.slips()) == shown
  expect before.choice_count() - @state.choice_count() == dropped
  true
}

fn Trial.recount(edit self, product: Size, count: Few, is_accepted: Bool) {
  (before, sku) = (@state, @state.books.store.products[product].sku)
  @state.recount(product, count)
  if not @answer(before, is_accepted) { return }
  @counts[sku] = count + packs_on(@state.slips_of(true), sku)

  // It does what the same counts would do in shelf.csv.
  var files = copy @files, contents = saved.decode(before.file())
  for each, counted in @counts { files.set_count(each, counted) }
  contents.recounts.clear()
  expect start(files, contents.encode()).slips() == @state.slips()
}

fn Trial.restart(edit self, change: Edit) {
  before = @files
  @files.apply(change)
  @counts.retain((sku, _) => not @files.lists(sku) or @files.count(sku) == before.count(sku))
  @state = start(@files, @state.file())
  expect not @state.losses.value.any(loss => @left.has(loss.order))
  @state.accept_losses()
}

fn Trial.take(edit self, step: Step) {
  before = @state
  match step {
    :choose(number) => @choose(number)
    :undo(number) => if not @state.history.is_empty() {
      @state.select(number % @state.queue.size)
      @state.undo()
    }
    :press_a(number, is_confirmed) => if not before.queue.is_empty() {
      @take_all(
        before.books.lines[before.queue[number % before.queue.size]].item.order,
        is_confirmed,
      )
    }
    :press_g(number, is_accepted) => if not before.orders.is_empty() {
      entry = before.orders[number % before.orders.size]
      match entry {
        :here(order) => @send_off(order)
        :gone(parcel) => {
          @state.bring_back(parcel)
          if @answer(before, is_accepted) { _ = @left.swap_remove(before.round.order(entry).id) }
        }
      }
    }
    :recount(number, count, is_accepted) => if not before.books.free.is_empty() {
      @recount(number % before.books.free.size, count, is_accepted)
    }
    :restart(change) => @restart(change)
  }
}

test "a gone order never changes, and nothing else is lost unless it was shown and accepted" (
  on_shelf: [Few; 3],
  items: [Row; 4],
  steps: [(u8, Step); 10],
) {
  files = Files.new(on_shelf, items)
  var trial = Trial { files, state: start(files, saved.blank_file) }
  for (number, step) in steps {
    trial.choose(number)  // so that orders are often ready
    trial.take(step)

    state = trial.state
    expect state.slips().count("GONE") == trial.left.size
    for _, (slip, message) in trial.left {
      expect state.slips().contains(slip) and state.messages().contains(message)
    }

    for at, product in state.books.store.products {
      count = trial.counts.get(product.sku) else trial.files.count(product.sku)
      in_store = max(count - packs_on(state.slips_of(true), product.sku), 0)
      expect product.on_shelf == in_store
      expect packs_on(state.slips_of(false), product.sku) + state.books.free[at] == in_store
    }

    again = start(trial.files, state.file())
    expect again.losses.is_empty() and again.slips_of(true) == state.slips_of(true)
    expect again.orders.value == state.orders.value
  }
}
