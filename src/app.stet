// The state of the interface, and what the picker can do to it.
import ./advice { Offer }
import ./ledger { Ledger }
import ./plan { Outlook }
import ./saved { Restored }
import ./shop { Packs }

pub type Page = queue | shelf | papers

// The interface copies its state at every key, so the large parts are Frozen.
pub type App {
  pub readonly books: Frozen<Ledger>,
  pub readonly outlook: Frozen<Outlook>,
  // The lines that are short, in order of departure.
  pub readonly queue: Frozen<List<Size>>,
  // The lines that have a choice, in the order that those were made.
  pub readonly history: List<Size> = [],
  // A position in `queue`.
  pub readonly selected: Size = 0,
  // The substitutes for the selected line, if it's waiting.
  pub readonly offers: List<Offer> = [],
  // An offer that has warnings, which the picker has to confirm.
  pub readonly unconfirmed: Offer? = none,
  // What the last choice or undo did, until the selection is moved.
  pub readonly notice: Text = "",
  // This goes up at each choice or undo.
  pub readonly revision: Int = 0,
  pub save_error: Text? = none,
  // The saved choices that no longer fit, until the picker has read about them.
  pub dropped: List<Text> = [],
  pub page: Page = :queue,
  pub shelf_row: Size = 0,
}

pub fn App.new(take books: Ledger, take restored: Restored = Restored {}) -> App {
  (outlook, queue) = (Outlook.new(books), books.queue())
  var state = App {
    books: Frozen.of(books),
    outlook: Frozen.of(outlook),
    queue: Frozen.of(queue),
    history: restored.history,
    dropped: restored.dropped,
  }

  state.show_row(state.next_waiting_row())
  state
}

// This is none only if nothing is missing.
pub fn App.selected_line(self) -> Size? { @queue.get(@selected) }

pub fn App.is_on_waiting_line(self) -> Bool {
  @selected_line() is some(line) and @books.lines[line].is_waiting()
}

pub fn App.waiting_count(self) -> Size { @outlook.plan.held.size }

// Looks down from the selection, and then from the top. It stays put if nothing is waiting.
fn App.next_waiting_row(self) -> Size {
  for step in 0..@queue.size {
    row = (@selected + step) % @queue.size
    if @books.lines[@queue[row]].is_waiting() { return row }
  }

  @selected
}

fn App.show_row(edit self, row: Size) {
  @selected = row
  @offers = if @is_on_waiting_line() {
    advice.offers_for(@books.value, @outlook.value, @queue[row])
  } else {
    []
  }
}

pub fn App.select(edit self, row: Size) {
  if row == @selected { return }
  @notice.clear()
  @show_row(row)
}

fn App.after_change(edit self) {
  @outlook = Frozen.of(Outlook.new(@books.value))
  @revision += 1
}

fn App.decide(edit self, packs: Packs) {
  line = @queue[@selected]
  @books.edit_value(books => books.choose(line, packs)) catch refusal {
    panic("an offer was refused, since {refusal.reason}")
  }

  @history.push(line)
  @after_change()
  @notice = "{if packs.is_empty() { "Refunded" } else { "Substituted" }} {@describe(line)}."
  @show_row(@next_waiting_row())
}

fn App.describe(self, line: Size) -> Text {
  "{@books.store.order_of(line).customer}'s {@books.store.product_of(line).name}"
}

// Takes the offer at this position, or asks first if another order would lose by it.
pub fn App.substitute(edit self, position: Size) {
  offer = @offers[position]
  if offer.warnings.is_empty() { @decide(offer.basket.packs) } else { @unconfirmed = offer }
}

pub fn App.refund(edit self) {
  require @is_on_waiting_line()

  @decide(Map())
}

pub fn App.has_suggested_substitute(self) -> Bool {
  @offers.first() is some(offer) and offer.is_suggested
}

pub fn App.take_suggestion(edit self) {
  if @has_suggested_substitute() { @substitute(0) } else { @refund() }
}

pub fn App.confirm(edit self) {
  if @unconfirmed.take() is some(offer) { @decide(offer.basket.packs) }
}

pub fn App.cancel(edit self) { @unconfirmed = none }

// Undoes the selected line's choice. If that line is still waiting, it undoes the latest choice,
// since making one moves the selection on.
pub fn App.undo(edit self) {
  require not @history.is_empty()

  line = @history.remove(@history.find(@queue[@selected]) else @history.size - 1)
  @books.edit_value(books => books.undo(line))
  @after_change()
  @notice = "Undid {@describe(line)}."
  @show_row(@queue.find(line) else panic("a line that had a choice is short"))
}
