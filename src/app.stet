// The state of the interface, and what the picker can do to it.
import ./advice { Offer }
import ./batch { Batch }
import ./ledger { Ledger }
import ./losses { Loss }
import ./measures { Count }
import ./plan { Outlook }
import ./round { Day, Entry, Round }
import ./rules
import ./shop { Packs }

// `papers` are those of the selected item's order, and `order_papers` those of the selected order.
pub type Page = queue | shelf | orders | papers | order_papers

// A change that has losses. `title` heads their notice, and `done` is said once it's applied.
pub data Proposal { day: Day, title: Text, done: Text }

// A question that takes all the keys until it's answered.
pub type Dialog =
  // A substitute for the selected item, which has warnings.
  | offer(Offer)
  // All of an order's suggestions, which have warnings.
  | batch(Frozen<Batch>)
  // Whether to bring back the parcel at this position.
  | bring_back(parcel: Size)
  // What she has typed for the selected product, and why her last count was refused, if it was.
  | recount(typed: Text, refusal: Text)
  // Nothing of this is used or saved until she applies it. It counts the pauses since it was made.
  | proposal(Frozen<Proposal>, pauses: Size)

// What the orders page says of the selected order, where the heading would cut it off.
pub type Remark =
  | refusal(Text)  // Why she can't do what she last asked for.
  | summary(Text)  // What taking its suggestions did.

// The interface copies its state at every key, so the large parts are Frozen.
pub type App {
  pub readonly round: Frozen<Round>,
  pub readonly books: Frozen<Ledger>,
  pub readonly outlook: Frozen<Outlook>,
  // The lines that are short, in order of departure.
  pub readonly queue: Frozen<List<Size>>,
  // The orders that have items, by departure.
  pub readonly orders: Frozen<List<Entry>>,
  // The lines that have a choice, in the order that those were made.
  pub readonly history: List<Size> = [],
  // A position in `queue`.
  pub readonly selected: Size = 0,
  // The substitutes for the selected line, if it's waiting.
  pub readonly offers: List<Offer> = [],
  pub readonly dialog: Dialog? = none,
  // The heading says what the last change did, until the queue's selection is moved.
  pub readonly status_line: Text = "",
  // This goes up whenever there's something new to save.
  pub readonly revision: Int = 0,
  // What this start takes away, until the picker accepts that.
  pub readonly losses: Frozen<List<Loss>>,
  // It lasts until the next change, or until she moves to another order or page.
  pub readonly remark: Remark? = none,
  pub readonly page: Page = :queue,
  pub readonly order_row: Size = 0,
  pub shelf_row: Size = 0,
  pub save_error: Text? = none,
}
  claim @books.has_queue(@queue.value)
  // Only the choices in the history are saved, and only they can be undone.
  claim @books.has_history(@history)
  claim if @dialog is some(:proposal(asked, _)) { asked.day.books.has_history(asked.day.history) }
  claim @outlook.describes(@books.value)
  // **The suggestions and offers are always those of the ledger as it now stands.**
  claim identical(@outlook.value, Outlook.new(@books.value))
  claim identical(@offers, offers_at(@books.value, @outlook.value, @queue.get(@selected)))
  // **The ledger accepts every offer,** including one that's waiting to be confirmed.
  claim every offer in @offers {
    @queue.get(@selected) is some(line) and offer.is_good_for(@books.value, line)
  }
  claim if @dialog is some(:offer(offer)) { @offers.any(each => identical(each, offer)) }
  // **An offer that would take another order's only option says so,** and no other does.
  claim every offer in @offers {
    @queue.get(@selected) is some(line) and offer.warns_exactly(@books.value, line)
  }
  // An order's suggestions that await a y are those of this ledger, and so are their warnings.
  claim if @dialog is some(:batch(asked)) {
    asked.follows(@books.value) and asked.warns_exactly(@books.value)
  }
  // A waiting item has an offer just when there's a substitute, and the suggestion comes first.
  claim if @queue.get(@selected) is some(line) and rules.is_waiting(@books.lines[line]) {
    advice.starts_with_suggestion(@offers, @outlook.plan, line)
      and @offers.is_empty()
        != rules.has_option(@books.store.value, @books.lines[line], @books.free)
  }
  // **Nobody loses their only option until the picker confirms it.**
  claim every method except [
    refresh,
    confirm,
    decide,
    decide_all,
    adopt,
    send_off,
    propose,
    apply_proposal,
    recount,
    bring_back,
  ] { keeps_options(old @books.value, @books.value) }
  // **Nothing changes a gone order but bringing it back.**
  claim every method except [adopt, send_off, propose, apply_proposal, bring_back] {
    identical(@round.parcels, (old @round).parcels)
  }
  // A loss stands until the picker accepts it.
  claim every method except [accept_losses] { identical(@losses, old @losses) }

// Each line that had a substitute still has one, unless it's no longer waiting.
spec fn keeps_options(before: Ledger, after: Ledger) -> Bool {
  every at, line in before.lines {
    if rules.is_waiting(line) and rules.has_option(before.store.value, line, before.free) {
      after.lines.get(at) is some(now)
        and (not rules.is_waiting(now) or rules.has_option(after.store.value, now, after.free))
    }
  }
}

// There are none unless the line is waiting.
fn offers_at(books: Ledger, outlook: Outlook, selected: Size?) -> List<Offer> {
  proved require outlook.describes(books)

  line = selected else return []
  if books.lines[line].is_waiting() { advice.offers_for(books, outlook, line) } else { [] }
}

// Looks down from the row, and then from the top. It stays put if nothing is waiting.
fn next_waiting_row(books: Ledger, queue: [Size], from: Size) -> Size {
  for step in 0..queue.size {
    row = (from + step) % queue.size
    if books.lines[queue[row]].is_waiting() { return row }
  }

  from
}

pub fn App.new(take day: Day) -> App {
  proved require day.books.has_history(day.history)

  claim identical(result.losses.value, day.losses)

  (outlook, queue) = (Outlook.new(day.books), day.books.queue())
  selected = next_waiting_row(day.books, queue, 0)
  offers = offers_at(day.books, outlook, queue.get(selected))
  App {
    orders: Frozen.of(day.round.entries(day.books.store.orders_with_items())),
    round: Frozen.of(day.round),
    books: Frozen.of(day.books),
    outlook: Frozen.of(outlook),
    queue: Frozen.of(queue),
    history: day.history,
    selected,
    offers,
    losses: Frozen.of(day.losses),
  }
}

pub fn App.accept_losses(edit self) {
  @losses = Frozen.of([])
  @revision += 1
}

// This is none only if nothing is missing.
pub fn App.selected_line(self) -> Size? { @queue.get(@selected) }

pub fn App.is_on_waiting_line(self) -> Bool {
  @selected_line() is some(line) and @books.lines[line].is_waiting()
}

pub fn App.waiting_count(self) -> Size { @outlook.plan.held.size }

pub fn App.select(edit self, row: Size) {
  if row == @selected { return }
  @status_line.clear()
  @dialog = none
  @selected = row
  @offers = offers_at(@books.value, @outlook.value, @queue.get(@selected))
}

pub fn App.select_order(edit self, row: Size) {
  if row == @order_row { return }
  @remark = none
  @order_row = row
}

pub fn App.turn_to(edit self, page: Page) {
  @remark = none
  @page = page
}

pub fn App.refuse(edit self, take reason: Text) { @remark = :refusal(reason) }

// Every change to the ledger ends here, which works out again all that follows from it.
fn App.refresh(
  edit self,
  take books: Frozen<Ledger>,
  take queue: Frozen<List<Size>>,
  take history: List<Size>,
  selected: Size,
  take status_line: Text,
) {
  proved require books.has_queue(queue.value) and books.has_history(history)

  claim identical(@books, books) and @history == history and @dialog is none

  @books = books
  @queue = queue
  @history = history
  @selected = selected
  @status_line = status_line
  @revision += 1
  @dialog = none
  @remark = none
  @outlook = Frozen.of(Outlook.new(@books.value))
  @offers = offers_at(@books.value, @outlook.value, @queue.get(@selected))
}

// The line that was selected now has these packs, and no other line has changed.
spec fn App.has_chosen(self, before: App, packs: Packs) -> Bool {
  before.queue.get(before.selected) is some(chosen)
    and @books.lines.size == before.books.lines.size
    and every at, line in @books.lines {
      if at == chosen {
        line.choice is some(made) and identical(made.packs, packs)
      } else {
        identical(line, before.books.lines[at])
      }
    }
}

fn App.decide(edit self, packs: Packs) {
  proved require @queue.get(@selected) is some(selected) and @books.allows(selected, packs)

  claim Ledger.choose never failed
  claim @has_chosen(old self, packs)
  claim if every other: Size {
    other == (old @queue)[old @selected] or not advice.strands(old @books.value, packs, other)
  } {
    keeps_options(old @books.value, @books.value)
  }

  line = @queue[@selected]
  var books = @books
  books.edit_value(each => each.choose(line, packs)) catch refusal {
    panic("an offer was refused, since {refusal.reason}")
  }

  prove books.free == rules.left_after(@books.free, packs)
  done = "{if packs.is_empty() { "Refunded" } else { "Substituted" }} {@describe(line)}."
  row = next_waiting_row(books.value, @queue.value, @selected)
  @refresh(books, @queue, @history + [line], row, done)
}

fn App.describe(self, line: Size) -> Text {
  "{@books.store.order_of(line).customer}'s {@books.store.product_of(line).name}"
}

// Takes the offer at this position, or asks first if another order would lose by it.
pub fn App.substitute(edit self, position: Size) {
  claim (old @offers).get(position) is some(picked)
    and if picked.warnings.is_empty() {
      @has_chosen(old self, picked.basket.packs)
    } else {
      identical(@books, old @books) and @dialog is some(:offer(asked)) and identical(asked, picked)
    }

  offer = @offers[position]
  if offer.warnings.is_empty() { @decide(offer.basket.packs) } else { @dialog = :offer(offer) }
}

pub fn App.refund(edit self) {
  require @is_on_waiting_line()

  claim @has_chosen(old self, Map())

  @decide(Map())
}

pub fn App.has_suggested_substitute(self) -> Bool {
  @offers.first() is some(offer) and offer.is_suggested
}

pub fn App.take_suggestion(edit self) {
  // It takes just the packs that are held for the line, or asks about those.
  claim (old @queue).get(old @selected) is some(line)
    and (old @outlook).plan.held.get(line) is some(held)
    and (@has_chosen(old self, if held.packs.is_empty() { Map() } else { held.packs })
      or (@dialog is some(:offer(asked)) and identical(asked.basket, held)))

  if @has_suggested_substitute() { @substitute(0) } else { @refund() }
}

// The batch's choices have been made, and are the latest in the history.
spec fn App.has_taken(self, before: App, taken: Batch) -> Bool {
  identical(@books.value, taken.books) and @history == before.history + taken.chosen
}

fn App.decide_all(edit self, taken: Batch) {
  proved require taken.follows(@books.value) and taken.warns_exactly(@books.value)

  claim @has_taken(old self, taken)
  claim if taken.warnings.is_empty() { keeps_options(old @books.value, @books.value) }

  proof batch.extends_history(taken, @books.value, @history)
  row = if @is_on_waiting_line() {
    next_waiting_row(taken.books, @queue.value, @selected)
  } else {
    @selected
  }

  @refresh(Frozen.of(taken.books), @queue, @history + taken.chosen, row, "")
  @remark = :summary(taken.summary())
}

// Takes them all, or asks first if another order would lose its only option.
pub fn App.take_suggestions_for(edit self, order: Size) {
  require not @books.is_ready(order)

  // **No earlier choice changes, and nor does any line of another order.**
  claim identical(@books.store, (old @books).store)
  claim every at, line in (old @books).lines {
    if line.item.order != order or line.choice is not none { identical(@books.lines[at], line) }
  }

  spec all = Batch.new(old @books.value, order)
  claim if all.warnings.is_empty() {
    @has_taken(old self, all)
  } else {
    @is_as_saved(old self) and @dialog is some(:batch(asked)) and identical(asked.value, all)
  }

  taken = Batch.new(@books.value, order)
  if taken.warnings.is_empty() {
    @decide_all(taken)
  } else {
    @remark = none
    @dialog = :batch(Frozen.of(taken))
  }
}

// Takes the substitute or the suggestions that she was warned about.
pub fn App.confirm(edit self) {
  claim match old @dialog {
    some(:offer(asked)) => @has_chosen(old self, asked.basket.packs)
    some(:batch(asked)) => @has_taken(old self, asked.value)
    else => identical(@books, old @books)
  }

  match @dialog.take() {
    some(:offer(offer)) => @decide(offer.basket.packs)
    some(:batch(taken)) => @decide_all(taken.value)
    else => {}
  }
}

// Closes any dialog.
pub fn App.cancel(edit self) {
  claim @is_as_saved(old self) and @dialog is none

  @dialog = none
}

// Undoes the selected line's choice. If that line is still waiting, it undoes the latest choice,
// since making one moves the selection on.
pub fn App.undo(edit self) {
  require not @history.is_empty()

  // **Exactly that choice's packs go back,** and every other line stays as it was.
  spec before = old @books.value
  spec on = (old @queue).get(old @selected) else 0
  spec undone = if (old @history).has(on) { on } else { (old @history).last() else 0 }
  claim every at, each in @books.lines {
    if at == undone { each.choice is none } else { identical(each, before.lines[at]) }
  }

  claim every product, free in @books.free {
    free == before.free[product] + before.lines[undone].substituted(product)
  }

  position = @history.find(@queue[@selected]) else @history.size - 1
  var books = @books, history = @history
  line = history.remove(position)
  books.edit_value(each => each.undo(line))
  prove every each in @books.lines {
    rules.supply(@books.store.value, each, @books.free)
      <= rules.supply(@books.store.value, each, books.free)
  } by {
    rules.supply_grows(@books.store.value, each, @books.free, books.free)
  }

  @round.edit_value(each => each.forget_choice(position))
  row = @queue.find(line) else panic("a line that had a choice is short")
  @refresh(books, @queue, history, row, "Undid {@describe(line)}.")
}

// The row of the queue in `day` that has the selected item, or else the next one that's waiting.
fn App.same_row_in(self, day: Day, queue: [Size]) -> Size {
  line = @selected_line() else return next_waiting_row(day.books, queue, 0)
  order = @books.lines[line].item.order
  (start, end) = day.books.store.span_of(order)
  moved = min(start + (line - @books.store.span_of(order).0), end)
  row = queue.partition_point(each => each < moved)
  if moved < end and queue.get(row) == moved { return row }
  next_waiting_row(day.books, queue, if row < queue.size { row } else { 0 })
}

// Carries on with this day, and keeps the picker's place on each page.
fn App.adopt(edit self, take day: Day, take status_line: Text) {
  proved require day.books.has_history(day.history)

  claim identical(@books.value, day.books) and identical(@round.value, day.round)
  claim @history == day.history and @dialog is none

  queue = day.books.queue()
  row = @same_row_in(day, queue)
  id = @orders.get(@order_row).map(entry => copy @round.order(entry).id)
  @orders = Frozen.of(day.round.entries(day.books.store.orders_with_items()))
  @order_row = @orders.find_where(entry => day.round.order(entry).id == id) else @order_row

  @round = Frozen.of(day.round)
  @refresh(Frozen.of(day.books), Frozen.of(queue), day.history, row, status_line)
}

pub fn App.send_off(edit self, order: Size) {
  require @books.is_ready(order)

  // **Every other item keeps its packs and its choice,** and the same packs are free.
  spec span = (old @books).store.span_of(order)
  claim identical(@books.lines, (old @books).lines[..span.0] + (old @books).lines[span.1..])
  claim @books.free == (old @books).free
  claim rules.differ_in_counts((old @books).store.value, @books.store.value)
  claim every parcel in (old @round).parcels { @round.parcels.any(each => identical(each, parcel)) }

  @adopt(
    @round.value.send_off(@books.value, @history, order),
    "{@books.store.orders[order].customer}'s order has gone.",
  )
}

// Nothing that's saved has changed.
spec fn App.is_as_saved(self, before: App) -> Bool {
  identical(@books, before.books) and identical(@round, before.round) and @history == before.history
}

fn App.propose(edit self, take change: Proposal) {
  proved require change.day.books.has_history(change.day.history)

  // **A change that has a loss is only shown,** and any other is made at once.
  claim if change.day.losses.is_empty() {
    identical(@books.value, change.day.books)
      and identical(@round.value, change.day.round)
      and @history == change.day.history
      and @dialog is none
  } else {
    @is_as_saved(old self)
      and @dialog is some(:proposal(asked, _))
      and identical(asked.value, change)
  }

  if change.day.losses.is_empty() { return @adopt(change.day, change.done) }
  @dialog = :proposal(Frozen.of(change), 0)
}

pub fn App.count_pause(edit self) {
  if @dialog is some(:proposal(asked, pauses)) { @dialog = :proposal(asked, pauses + 1) }
}

pub fn App.apply_proposal(edit self) {
  claim match old @dialog {
    some(:proposal(asked, _)) =>
      identical(@books.value, asked.day.books) and identical(@round.value, asked.day.round)
    else => @is_as_saved(old self)
  }

  if @dialog.take() is some(:proposal(asked, _)) { @adopt(asked.day, asked.done) }
}

// Opens the recount dialog, or changes what's in it.
pub fn App.ask_for_count(edit self, take typed: Text = "", take refusal: Text = "") {
  @dialog = :recount(typed, refusal)
}

pub fn App.recount(edit self, product: Size, count: Count) {
  // **It drops no choice,** though it may propose to, and nor would that change a gone order.
  claim @history.size == (old @history).size
  claim if @dialog is some(:proposal(asked, _)) {
    identical(asked.day.round.parcels, (old @round).parcels)
  }

  name = @books.store.products[product].name
  @propose(Proposal {
    day: @round.recount(@books.value, @history, product, count),
    title: "Some choices or packs don't fit this recount",
    done: "Recounted {name} as {count}.",
  })
}

pub fn App.ask_to_bring_back(edit self, parcel: Size) { @dialog = :bring_back(parcel) }

// It fails with the Mistake that a start would find in the order's rows.
pub fn App.bring_back(edit self, parcel: Size) {
  // **Either the order is back with no choice dropped, or nothing has changed yet.**
  claim @is_as_saved(old self)
    or (parcel < (old @round).parcels.size
      and identical(@round.parcels, (old @round).parcels.without(parcel))
      and @history.size == (old @history).size + (old @round).parcels[parcel].choices.size)
  claim if @dialog is some(:proposal(asked, _)) {
    parcel < (old @round).parcels.size
      and identical(asked.day.round.parcels, (old @round).parcels.without(parcel))
  }

  @dialog = none
  customer = @round.parcels[parcel].order.customer
  @propose(Proposal {
    day: @round.bring_back(@books.value, @history, parcel),
    title: "Bringing this order back would lose some choices or packs",
    done: "{customer}'s order is back.",
  })
}
