// The helpers for the tests that run the real main on a simulated machine, with a terminal and a
// disk.
import file_details
import sim
import extra/tui
import server/scenarios { CommandResult, HostProcess, becomes_true, run_command, start_command }
import ./edits { Edit, Files, Row }
import ./fixtures { Csv, Few, down, escape, home, items_csv, orders_csv, shelf_csv, up }
import ./slips { taken_off }

with scenarios

// The days that tests begin with.

pub const sample = Csv { shelf: shelf_csv, orders: orders_csv, items: items_csv }

pub const rice_shelf = """
  sku,name,kind,size,price,on_shelf,suits,aisle
  B,Basmati,rice,1 kg,3.00,0,,4A
  P,Plain,rice,1 kg,2.00,1,vegan,4A
  U,Pilau,rice,1 kg,2.50,5,,4A
  """

pub const anns_day = Csv {
  shelf: rice_shelf,
  orders: "order,customer,departs,diet\n1,Ann,17:00,vegan\n",
  items: "order,sku,quantity,price\n1,B,1,3.00\n",
}

pub const three_orders = Csv {
  shelf: rice_shelf,
  orders: "order,customer,departs,diet\n1,Ann,17:00,vegan\n2,Bo,19:00,\n3,Cy,18:00,\n",
  items: "order,sku,quantity,price\n1,B,1,3.00\n2,B,1,3.00\n3,U,2,2.50\n",
}

// Basmati has run out, and these rices are beside it, each as "name,size,price,on_shelf,suits".
// Each order is "order,customer,departs,diet,quantity", and is for Basmati.
pub fn rice_day(rices: [Str], orders: [Str]) -> Csv {
  var day = Csv {
    shelf: "sku,kind,aisle,name,size,price,on_shelf,suits\nBasmati,rice,4A,Basmati,1 kg,3.00,0,\n",
    orders: "order,customer,departs,diet\n",
    items: "order,sku,quantity,price\n",
  }

  for rice in rices { day.shelf.add("{rice.cut(',').0},rice,4A,{rice}\n") }
  for order in orders {
    (row, some(quantity)) = order.cut_last(',') else panic("an order has a quantity")
    day.orders.add("{row}\n")
    day.items.add("{row.cut(',').0},Basmati,{quantity},3.00\n")
  }

  day
}

pub fn vegan_cys_day(plain: Int, pilau: Int, quantity: Int) -> Csv {
  rice_day(
    ["Plain,1 kg,2.00,{plain},vegan", "Pilau,1 kg,2.50,{pilau},"],
    ["1,Ann,17:00,,{quantity}", "2,Bo,18:00,,{quantity}", "3,Cy,19:00,vegan,{quantity}"],
  )
}

// The folder, which is called day.

pub fn paths_and_texts(day: Csv) -> [(Str, [u8]); 3] {
  [
    ("day/shelf.csv", day.shelf.bytes),
    ("day/orders.csv", day.orders.bytes),
    ("day/items.csv", day.items.bytes),
  ]
}

// Runs the scene on a new machine that has these files. The program isn't started yet.
pub fn on_day(day: Csv, scene: fn()) {
  scenarios.run(main, autostart: false, files: paths_and_texts(day), scene: scene)
}

pub fn write_day(day: Csv) {
  for (path, text) in paths_and_texts(day) { scenarios.write_file(path, text) }
}

pub fn day_file(name: Str) -> Text { scenarios.read_file("day/{name}") else "" }

pub fn saved_files() -> List<Text> {
  ["choices.json", "slips.txt", "messages.txt"].map(name => day_file(name))
}

pub fn slip_of(order: Int) -> Text {
  day_file("slips.txt").split_text("\n\n").first_where(slip => slip.starts_with("ORDER {order},"))
    else panic("every order has a slip")
}

pub fn edit_file(name: Str, from: Str, to: Str) {
  expect day_file(name).contains(from)
  scenarios.write_file("day/{name}", day_file(name).replace(from, to))
}

// For a day that has `rice_shelf`.
pub fn set_plain(count: Int) { edit_file("shelf.csv", "2.00,1,", "2.00,{count},") }

pub fn add_order(order: Str, item: Str) {
  scenarios.write_file("day/orders.csv", "{day_file("orders.csv")}{order}\n")
  scenarios.write_file("day/items.csv", "{day_file("items.csv")}{item}\n")
}

// The screen and the keys.

pub fn screen(program: HostProcess, columns: u8 = 80, rows: u8 = 24) -> Text {
  var pane = tui.Pane.new(columns, rows, 0)
  _ = pane.push(program.terminal_output().bytes)
  pane.frame(0).text()
}

// The screen, with each run of spaces and borders made into one space.
pub fn words(program: HostProcess) -> Text {
  screen(program).replace("│", " ").words().list().join(" ")
}

// `words` is for a text that runs across a table's columns, or from one row to the next.
pub type Reading = exact | words

// Types the keys, and waits for the screen to show the text.
pub fn press(program: HostProcess, keys: Str, expected: Str, reading: Reading = :exact) {
  program.type_text(keys)
  expect becomes_true(5s, () => match reading {
    :exact => screen(program).contains(expected)
    :words => words(program).contains(expected)
  })
}

// From the shelf page, types a count for the product in this row.
pub fn recount(program: HostProcess, row: Size, typed: Str, expected: Str) {
  press(program, "{home}{down.repeat(row)}c{typed}\r", expected, :words)
}

// Starting and quitting.

pub const notice_title = "no longer fit the files"
pub const warning = "the slips and messages are from before the edit, and mustn't be picked from"

pub fn launch(expected: Str) -> HostProcess {
  program = start_command("day", has_terminal: true)
  press(program, "", expected)
  program
}

// Starts the program, and checks that it has no notice.
pub fn carry_on(expected: Str) -> HostProcess {
  program = launch(expected)
  expect not screen(program).contains("no longer fit")
  program
}

pub fn quit(program: HostProcess) {
  program.type_text("q")
  expect program.wait_for_exit(5s) == 0
}

pub fn quit_at_notice(program: HostProcess) {
  program.type_text("q")
  expect program.wait_for_exit(5s) == 1 and program.terminal_output().contains(warning)
}

// Presses Enter at the notice, and then quits.
pub fn accept(program: HostProcess) {
  press(program, "\r", "Missing items")
  quit(program)
}

pub data Outcome { was_typed: Bool = false, exit_code: Int? = none }

// Starts the program, types the keys if it gets as far as showing the text, and waits for it to
// end. A slow disk can hold up the start for many seconds.
pub fn run_under_faults(expected: Str, keys: Str, limit: Duration = 10m) -> Outcome {
  program = start_command("day", has_terminal: true)
  expect becomes_true(
    limit,
    () => program.exit_code() is not none or screen(program).contains(expected),
  )
  was_typed = program.exit_code() is none
  if was_typed { program.type_text(keys) }
  exit_code = program.wait_for_exit(limit)
  expect exit_code is not none
  Outcome { was_typed, exit_code }
}

// Openings that several subjects share.

// Starts, takes the suggestion for Ann, who is first, and quits. Returns her slip and her message.
pub fn give_ann_the_plain(others_waiting: Size = 0) -> (Text, Text) {
  total = others_waiting + 1
  program = launch("{total} of {total} waiting")
  expect screen(program).contains("▶ 1  1 × 1 kg Plain")
  left = if others_waiting == 0 { "All done" } else { "{others_waiting} of {total} waiting" }
  press(program, "\r", "{left}  Substituted Ann's")
  quit(program)
  expect slip_of(1).contains("1 × 1 kg Plain") and slip_of(1).contains("Bill: 2.00")
  (slip_of(1), day_file("messages.txt"))
}

// On `three_orders`, gives Ann the Plain and Bo a Pilau, sends Ann and Cy off, and goes back to the
// queue.
pub fn send_ann_and_cy() -> HostProcess {
  program = launch("2 of 2 waiting")
  press(program, "\r\rog{down}g", "Ann gone 18:00 3 Cy gone", :words)
  press(program, "o", "Missing items")
  program
}

test "q quits, and Ctrl-C isn't a success" {
  on_day(sample, () => {
    (key, exit_code) = each(("q", 0), ("\x03", 130))
    program = launch("Tom Becker")
    program.type_text(key)
    expect program.wait_for_exit(5s) == exit_code
  })
}

test "it says why it can't start" {
  on_day(sample, () => {
    expect run_command("day").stderr.contains("can't use the terminal")

    scenarios.write_file("day/shelf.csv", "sku\n")
    expect run_command("day") == CommandResult {
      exit_code: 1,
      stderr: "out-of-stock: shelf.csv, line 1: there's no column called name\n",
    }

    scenarios.remove_file("day/shelf.csv")
    expect run_command("day") == CommandResult {
      exit_code: 1,
      stderr: "out-of-stock: day/shelf.csv: no such file or folder\n",
    }
  })
}

const first_message = "we're sending 1 × 1 kg Everyday Long Grain (1.90)"

test "a choice that has been shown survives a kill, and can still be undone" {
  on_day(sample, () => {
    first = launch("15 of 15 waiting")
    opening_slips = day_file("slips.txt")
    press(first, "\rr", "13 of 15 waiting")
    expect day_file("messages.txt").contains(first_message)
    expect day_file("slips.txt").contains("Refunded, don't pick: 2 × 1 l Meadow Oat Drink")
    first.signal(each(:kill, :term))
    _ = first.wait_for_exit(10s)

    second = launch("13 of 15 waiting")
    press(second, "u", "Undid Tom Becker's Meadow Oat Drink.")
    press(second, "u", "15 of 15 waiting")
    quit(second)
    expect day_file("slips.txt") == opening_slips and day_file("messages.txt").is_empty()
  })
}

test "a second picker is kept out until the first has quit" {
  on_day(sample, () => {
    first = launch("15 of 15 waiting")
    expect run_command("day") == CommandResult {
      exit_code: 1,
      stderr: "out-of-stock: another picker has this folder open\n",
    }

    press(first, "\r", "14 of 15 waiting")
    quit(first)
    quit(launch("14 of 15 waiting"))
  })
}

test "a save that fails is shown, and tried again" {
  on_day(sample, () => {
    program = launch("15 of 15 waiting")
    scenarios.set_disk_fault(:full)
    press(program, "\rr", "NOT SAVED")
    scenarios.set_disk_fault(:ok)
    expect becomes_true(5s, () => not screen(program).contains("NOT SAVED"))
    expect day_file("messages.txt").contains(first_message)

    scenarios.set_disk_fault(:full)
    press(program, "u", "NOT SAVED")
    program.type_text("q")
    expect program.wait_for_exit(5s) == 1
  })
}

test "the picker is told of a choice that an edit has spoiled" {
  on_day(sample, () => {
    first = launch("15 of 15 waiting")
    press(first, "\rr", "13 of 15 waiting")
    quit(first)

    scenarios.write_file("day/shelf.csv", shelf_csv.replace("1.90,3,", "1.90,0,"))
    second = launch("Order 1041, Tom Becker: take out 1 × 1 kg Everyday Long Grain")
    expect screen(second).contains("is dropped, as those packs aren't")
    quit_at_notice(second)
    expect day_file("messages.txt").contains(first_message)

    scenarios.write_file("day/shelf.csv", shelf_csv)
    quit(launch("13 of 15 waiting"))
    expect day_file("messages.txt").contains(first_message)
  })
}

test "the last packs stay on the slip that they're on, whatever else is edited" {
  on_day(sample, () => {
    quit(launch("15 of 15 waiting"))
    slips = day_file("slips.txt")

    // With the almond drink nut-free, Tom has no more alternatives than Noah, and leaves first.
    scenarios.write_file("day/shelf.csv", shelf_csv.replace("1.80,6,", "1.80,9,nut-free; "))
    quit(launch("15 of 15 waiting"))
    expect day_file("slips.txt") == slips

    scenarios.remove_file("day/choices.json")
    quit(launch("15 of 15 waiting"))
    expect day_file("slips.txt") != slips
  })
}

test "packs that arrive stay where they're put, even if they made a choice needless" {
  on_day(sample, () => {
    first = launch("15 of 15 waiting")
    press(first, "{down}r", "14 of 15 waiting")
    quit(first)

    // Tom gets the oat drinks that he was refunded, and three packs of rice are shared out.
    delivered = shelf_csv.replace("1.60,2,", "1.60,4,").replace("3.20,0,", "3.20,3,")
    scenarios.write_file("day/shelf.csv", delivered)
    accept(launch("The refund for Meadow Oat Drink is dropped"))
    slips = day_file("slips.txt")

    kosher = [1, 2, 3, 4].map(n => "K{n},Kosher,rice,1 kg,3,1,kosher,4A\n").join("")
    scenarios.write_file("day/shelf.csv", delivered + kosher)
    quit(carry_on("Missing items"))
    expect day_file("slips.txt") == slips
  })
}

test "a damaged choices.json is left alone" {
  on_day(sample, () => {
    scenarios.write_file("day/choices.json", "\{")
    result = run_command("day")
    expect result.exit_code == 1 and result.stderr.contains("choices.json is damaged")
    expect day_file("choices.json") == "\{"
  })
}

test "whatever fails, a choice that a slip or a clean exit told of is kept" {
  on_day(sample, () => {
    var exit_code: Int? = none
    simulate(() => {
      exit_code = run_under_faults("15 of 15 waiting", "\rq").exit_code
    })

    was_told = exit_code == 0 or day_file("slips.txt").contains("R120")
    program = launch(" of 15 waiting")
    is_kept = screen(program).contains("14 of 15 waiting")
    expect is_kept or not was_told
    expect day_file("slips.txt").contains("R120") == is_kept
    quit(program)
  })
}

test "a panic in the middle of a save doesn't take the choice back" {
  on_day(sample, () => {
    simulate(replay: "task_panic(Disk.publish, 4)", () => {
      program = launch("15 of 15 waiting")
      press(program, "\r", "NOT SAVED")
      quit(program)
    })

    quit(launch("14 of 15 waiting"))
  })
}

test "a late order doesn't take a substitute off a finished slip" {
  on_day(sample, () => {
    first = launch("15 of 15 waiting")
    press(first, "\ry".repeat(15), "All done")
    quit(first)
    (slips, messages) = (day_file("slips.txt"), day_file("messages.txt"))
    expect slip_of(1048).contains("R110") and slip_of(1048).contains("Bill: 4.95")

    add_order("1054,Late,19:00,", "1054,R110,1,3.00")
    quit(carry_on("1 of 16 waiting"))
    expect day_file("slips.txt").starts_with(slips) and day_file("messages.txt") == messages
    expect slip_of(1054).contains("NOT READY") and not slip_of(1054).contains("R110")
  })
}

test "what a late order can't have is missing, like any other item" {
  on_day(anns_day, () => {
    papers = give_ann_the_plain()
    add_order("2,Bo,19:00,", "2,P,1,2.00")
    program = carry_on("1 of 2 waiting")
    expect screen(program).contains("▶ 1  1 × 1 kg Pilau")
    expect screen(program).contains("pays 2.00 · store 0.50")
    expect (slip_of(1), day_file("messages.txt")) == papers
    quit(program)
  })
}

test "a late order takes no substitute, even if it leaves first and has no alternative" {
  on_day(anns_day, () => {
    papers = give_ann_the_plain()
    add_order("2,Bo,16:00,vegan", "2,P,1,2.00")
    program = carry_on("1 of 2 waiting")
    expect screen(program).contains("▶ r  Refund 2.00") and not screen(program).contains("pays")
    expect (slip_of(1), day_file("messages.txt")) == papers
    quit(program)
  })
}

test "a late order gets the packs that nobody was promised" {
  on_day(anns_day, () => {
    papers = give_ann_the_plain()
    add_order("2,Bo,19:00,", "2,P,2,2.00")
    set_plain(2)
    quit(carry_on("1 of 2 waiting"))
    expect (slip_of(1), day_file("messages.txt")) == papers
    expect slip_of(2).contains("P  1 × 1 kg Plain")
    expect slip_of(2).contains("no choice yet: 1 × 1 kg Plain")
  })
}

test "a raised quantity takes no substitute" {
  on_day(anns_day, () => {
    set_plain(2)
    add_order("2,Bo,19:00,", "2,P,1,2.00")
    papers = give_ann_the_plain()
    edit_file("items.csv", "2,P,1,", "2,P,2,")
    program = carry_on("1 of 2 waiting")
    expect (slip_of(1), day_file("messages.txt")) == papers
    expect slip_of(2).contains("no choice yet: 1 × 1 kg Plain")

    press(program, "\r", "All done")
    quit(program)
    expect slip_of(2).contains("P  1 × 1 kg Plain") and slip_of(2).contains("U  1 × 1 kg Pilau")
    expect slip_of(2).contains("Bill: 4.00")
  })
}

test "a pack that an undo frees doesn't displace a choice, however many starts follow" {
  on_day(anns_day, () => {
    _ = give_ann_the_plain()
    add_order("2,Bo,19:00,", "2,P,1,2.00")
    second = carry_on("1 of 2 waiting")
    press(second, "\r", "All done")
    press(second, "{up}u", "Undid Ann's Basmati.")
    quit(second)

    for _ in 0..2 {
      program = carry_on("1 of 2 waiting")
      expect screen(program).contains("Order 1, Ann")
      expect screen(program).contains("▶ 1  1 × 1 kg Plain")
      expect slip_of(2).contains("1 × 1 kg Pilau") and slip_of(2).contains("Bill: 2.00")
      quit(program)
    }
  })
}

test "a pack that an undo frees goes to a waiting item that ordered it, at the next start" {
  on_day(anns_day, () => {
    _ = give_ann_the_plain()
    add_order("2,Bo,19:00,", "2,P,1,2.00")
    second = carry_on("1 of 2 waiting")
    press(second, "u", "2 of 2 waiting")
    quit(second)

    quit(carry_on("1 of 1 waiting"))
    expect slip_of(1).contains("NOT READY") and slip_of(2).contains("P  1 × 1 kg Plain")
  })
}

test "a lower count still drops a choice" {
  on_day(anns_day, () => {
    _ = give_ann_the_plain()
    set_plain(0)
    program = launch("Basmati is dropped, as those packs aren't free")
    press(program, "\r", "▶ r  Refund 3.00")
    expect not screen(program).contains("pays")
    quit(program)
  })
}

test "a delivery of what was ordered still drops a choice" {
  on_day(anns_day, () => {
    _ = give_ann_the_plain()
    edit_file("shelf.csv", "3.00,0,", "3.00,1,")
    accept(launch("Basmati is dropped, as what's missing has changed"))
    expect slip_of(1).contains("B  1 × 1 kg Basmati") and slip_of(1).contains("Bill: 3.00")
    expect not slip_of(1).contains("Plain")
  })
}

// Ann has the Plain as her substitute, and Bo is waiting for one. Then its price is mistyped.
// Returns the files as they were saved before that.
fn mistype_the_price() -> List<Text> {
  _ = give_ann_the_plain()
  add_order("2,Bo,19:00,", "2,P,1,2.00")
  quit(carry_on("1 of 2 waiting"))
  expect slip_of(2).contains("NOT READY")
  edit_file("shelf.csv", "2.00,1,", "20.00,1,")
  saved_files()
}

test "a mistyped price gives no pack away, if she quits to mend it" {
  on_day(anns_day, () => {
    before = mistype_the_price()
    program = launch("price has changed")
    expect saved_files() == before
    expect screen(program).contains("Order 1, Ann: take out 1 × 1 kg Plain")
    quit_at_notice(program)
    expect saved_files() == before

    edit_file("shelf.csv", "20.00,1,", "2.00,1,")
    quit(carry_on("1 of 2 waiting"))
    expect saved_files() == before
    expect slip_of(1).contains("1 × 1 kg Plain") and slip_of(1).contains("Bill: 2.00")
  })
}

test "Enter applies the edit at once, and its dropped choice is gone for good" {
  on_day(anns_day, () => {
    _ = mistype_the_price()
    program = launch("price has changed")
    press(program, "\r", "▶ r  Refund 3.00, as nothing suitable is on the shelf")
    after = saved_files()
    expect slip_of(2).contains("P  1 × 1 kg Plain") and slip_of(2).contains("Bill: 2.00")
    expect slip_of(1).contains("NOT READY") and day_file("messages.txt").is_empty()
    quit(program)

    if each(false, true) { edit_file("shelf.csv", "20.00,1,", "2.00,1,") }
    quit(carry_on("1 of 1 waiting"))
    expect saved_files() == after
  })
}

test "a count that's typed as 0 gives no pack away" {
  on_day(anns_day, () => {
    edit_file("items.csv", "1,B,1,3.00", "1,P,1,2.00")
    quit(carry_on("All done"))
    add_order("2,Bo,16:00,vegan", "2,P,1,2.00")
    quit(carry_on("1 of 1 waiting"))

    set_plain(0)
    quit_at_notice(launch("Order 1, Ann: take out 1 × 1 kg Plain"))
    edit_file("shelf.csv", "2.00,0,", "2.00,1,")
    quit(carry_on("1 of 1 waiting"))
    expect slip_of(1).contains("P  1 × 1 kg Plain") and slip_of(2).contains("NOT READY")
  })
}

test "a lost row gives no pack away, even if the program is killed at the notice" {
  on_day(anns_day, () => {
    edit_file("shelf.csv", "3.00,0,", "3.00,1,")
    edit_file("orders.csv", "vegan", "")
    add_order("2,Bo,19:00,kosher", "2,B,1,3.00")
    _ = give_ann_the_plain()
    (before, items) = (saved_files(), day_file("items.csv"))

    edit_file("items.csv", "2,B,1,3.00\n", "")
    program = launch("Order 2, Bo: take out 1 × 1 kg Basmati")
    expect screen(program).contains("Order 1, Ann: take out 1 × 1 kg Plain")
    program.signal(each(:kill, :term))
    _ = program.wait_for_exit(10s)

    scenarios.write_file("day/items.csv", items)
    quit(carry_on("All done"))
    expect saved_files() == before and slip_of(2).contains("B  1 × 1 kg Basmati")
    expect slip_of(1).contains("1 × 1 kg Plain") and slip_of(1).contains("Bill: 2.00")
  })
}

test "Ctrl-C at the notice warns of the slips too" {
  on_day(anns_day, () => {
    _ = mistype_the_price()
    program = launch(notice_title)
    program.type_text("\x03")
    expect program.wait_for_exit(5s) == 130 and program.terminal_output().contains(warning)
  })
}

test "neither an Enter that's typed ahead nor a start with no terminal applies an edit" {
  on_day(anns_day, () => {
    before = mistype_the_price()
    expect run_command("day").exit_code == 1

    program = start_command("day", has_terminal: true)
    program.type_text("\r")
    expect program.wait_for_exit(5s) is none and screen(program).contains(notice_title)
    quit_at_notice(program)
    expect saved_files() == before
  })
}

test "whatever fails, an edit is applied whole after Enter, or else is shown again" {
  on_day(anns_day, () => {
    before = mistype_the_price()
    var outcome = Outcome {}
    simulate(() => { outcome = run_under_faults(notice_title, "\rq") })

    program = launch("Out of Stock Again")
    if screen(program).contains(notice_title) {
      expect outcome.exit_code != 0 and saved_files() == before
    } else {
      expect outcome.was_typed
        and slip_of(2).contains("Bill: 2.00")
        and slip_of(1).contains("NOT READY")
      expect day_file("messages.txt").is_empty()
    }
  })
}

// Returns the program, and the text of its notice if it shows one.
fn start_on_large_screen() -> (HostProcess, Text?) {
  program = launch("Out of Stock Again")
  if not screen(program).contains(notice_title) { return (program, none) }
  program.resize(200, 60)
  _ = program.wait_for_exit(1s)
  (program, screen(program, 200, 60))
}

// Starts, makes up to this many choices, and quits. The last of them is a refund.
fn choose_some(count: Few) {
  program = carry_on("Missing items")
  if count > 0 { program.type_text("\ry".repeat(count - 1) + "r") }
  quit(program)
}

fn saved_choice_count() -> Int { day_file("choices.json").count("charge_cents") }

type WayOut = by_quitting | by_ctrl_c | by_kill | by_hangup

fn leave(program: HostProcess, way: WayOut) {
  match way {
    :by_quitting => quit_at_notice(program)
    :by_ctrl_c => program.type_text("\x03")
    :by_kill => program.signal(:kill)
    :by_hangup => program.signal(:hup)
  }

  expect program.wait_for_exit(10s) is some(code) and code != 0
}

data Cycle { choices: Few, changes: [Edit; 2], way_out: WayOut }

test "whatever is edited, a start takes away just what it showed, and only after Enter" (
  on_shelf: [Few; 3],
  items: [Row; 3],
  cycles: [Cycle; 2],
) {
  var files = Files.new(on_shelf, items)
  on_day(files.csv(), () => {
    for cycle in cycles {
      choose_some(cycle.choices)
      (unedited, before) = (files, saved_files())
      (slips, choices) = (day_file("slips.txt"), saved_choice_count())
      for change in cycle.changes { files.apply(change) }

      write_day(files.csv())
      (program, notice) = start_on_large_screen()
      if notice is none {
        quit(program)
      } else {
        leave(program, cycle.way_out)
        expect saved_files() == before
        write_day(unedited.csv())
        quit(carry_on("Missing items"))
        expect saved_files() == before

        write_day(files.csv())
        accept(launch(notice_title))
      }

      (lost, dropped) = (taken_off(slips, day_file("slips.txt")), choices - saved_choice_count())
      expect (notice is none) == (lost.is_empty() and dropped == 0)
      expect files.told_to_take_out(notice else "") == lost
      expect (notice else "").count("is dropped") == dropped

      after = saved_files()
      quit(carry_on("Missing items"))
      expect saved_files() == after
    }
  })
}

test "a corrected size drops a substitute, but the same size written another way doesn't" {
  on_day(anns_day, () => {
    edit_file("shelf.csv", "2.00,1,", "1.50,1,")
    first = launch("1 of 1 waiting")
    press(first, "\r", "All done")
    quit(first)
    before = saved_files()

    edit_file("shelf.csv", "Plain,rice,1 kg", "Plain,rice,1000 g")
    quit(carry_on("All done"))
    expect saved_files() == before

    edit_file("shelf.csv", "1000 g", "500 g")
    program = launch("Order 1, Ann: take out 1 × 500 g Plain")
    expect screen(program).contains("the size of Plain has changed") and saved_files() == before
    press(program, "\r", "1 of 1 waiting")
    expect screen(program).contains("▶ 1  1 × 500 g Plain")
      and screen(program).contains("pays 1.50")
    quit(program)
  })
}

// Ann ordered all four Basmati, and Bo one. There's one Plain, and no Pilau.
fn start_with_four_basmati(bos_diet: Str) -> HostProcess {
  edit_file("shelf.csv", "3.00,0,", "3.00,4,")
  edit_file("shelf.csv", "2.50,5,", "2.50,0,")
  edit_file("orders.csv", "vegan", "")
  edit_file("items.csv", "1,B,1,", "1,B,4,")
  add_order("2,Bo,19:00,{bos_diet}", "2,B,1,3.00")
  program = carry_on("1 of 1 waiting")
  expect screen(program).contains("▶ 1  1 × 1 kg Plain")
  program
}

test "a customer who can have nothing else comes before one who could have a pack replaced" {
  on_day(anns_day, () => {
    program = start_with_four_basmati("kosher")
    press(program, "\r", "All done")
    quit(program)
    expect slip_of(2).contains("B  1 × 1 kg Basmati") and slip_of(1).contains("B  3 × 1 kg Basmati")
    expect slip_of(1).contains("1 × 1 kg Plain") and slip_of(1).contains("Bill: 11.00")
  })
}

test "but one who could have all of his replaced still comes after her" {
  on_day(anns_day, () => {
    quit(start_with_four_basmati("vegan"))
    expect slip_of(1).contains("B  4 × 1 kg Basmati") and slip_of(2).contains("NOT READY")
  })
}

test "marks for the direction of text are left out of a name, but a tab is refused" {
  on_day(anns_day, () => {
    edit_file("orders.csv", "Ann", "\u{200f}Ann\u{200e}")
    quit(carry_on("1 of 1 waiting"))
    expect day_file("slips.txt").starts_with("ORDER 1, Ann, leaves at 17:00\n")

    edit_file("orders.csv", "Ann", "A\tnn")
    expect run_command("day") == CommandResult {
      exit_code: 1,
      stderr: "out-of-stock: orders.csv, line 2: customer has a line break or another control character\n",
    }
  })
}

test "orders are sent off, and are still gone after a restart" {
  on_day(three_orders, () => {
    first = launch("2 of 2 waiting")
    press(first, "o", "17:00 1 Ann waiting 18:00 3 Cy ready 19:00 2 Bo waiting", :words)
    press(first, "g", "Ann's order still needs a choice for 1 × 1 kg Basmati.")
    press(first, "o\r\r", "All done")
    (slips, messages) = (day_file("slips.txt"), day_file("messages.txt"))
    press(first, "og{down}g", "Cy gone", :words)
    press(first, "o", "Missing items")
    expect day_file("slips.txt")
      == slips.replace("17:00\n", "17:00\nGONE\n").replace("18:00\n", "18:00\nGONE\n")
    expect slip_of(1).contains("Bill: 2.00") and slip_of(3).contains("Bill: 5.00")
    expect day_file("messages.txt") == messages

    before = saved_files()
    program = if each(false, true) {
      first.signal(:kill)
      _ = first.wait_for_exit(10s)
      carry_on("All done")
    } else {
      first
    }

    expect words(program).contains("19:00 Bo 1 × 1 kg Basmati ✓ 1 × 1 kg Pilau")
    expect not words(program).contains("17:00 Ann")
    press(program, "s", "Plain 1 kg 2.00 0 0 0 1 4A Pilau 1 kg 2.50 3 1 2 2", :words)
    press(program, "o", "17:00 1 Ann gone 18:00 3 Cy gone 19:00 2 Bo ready", :words)
    quit(program)
    expect saved_files() == before
  })
}

test "u passes over a gone order's choice" {
  on_day(three_orders, () => {
    program = launch("2 of 2 waiting")
    press(program, "{down}\r\rog", "Ann gone", :words)
    press(program, "ou", "Undid Bo's Basmati.")
    expect words(program).contains("▶ 1 1 × 1 kg Pilau") and not words(program).contains("Plain")
    before = saved_files()
    press(program, "us", "Plain 1 kg 2.00 0 0 0 1", :words)
    expect saved_files() == before
  })
}

test "a recount gives no pack to a gone order, and Escape takes it back" {
  on_day(three_orders, () => {
    program = send_ann_and_cy()
    (before, anns_slip) = (saved_files(), slip_of(1))
    press(program, "sc1\r", "Order 2, Bo: take out 1 × 1 kg Pilau")
    expect words(program).contains("1 loss")
      and words(program).contains("Basmati is recounted as 1")
    press(program, escape, "Basmati 1 kg 3.00 0 0 0 0", :words)
    expect saved_files() == before

    recount(program, 0, "1", "1 loss to accept")
    press(program, "\r", "Basmati 1 kg 3.00 1 1 0 0", :words)
    expect slip_of(2).contains("B  1 × 1 kg Basmati") and slip_of(2).contains("Bill: 3.00")
    expect not day_file("messages.txt").contains("Bo") and slip_of(1) == anns_slip
    press(program, "s", "Nothing is missing.")
  })
}

test "a recount lasts until on_shelf is edited, and the gone packs come off that" {
  on_day(three_orders, () => {
    first = send_ann_and_cy()
    cys_slip = slip_of(3)
    press(first, "s", "Shelf")
    recount(first, 2, "0", "Order 2, Bo: take out 1 × 1 kg Pilau")
    expect words(first).contains("1 loss to accept")
    press(first, "\rs", "▶ r Refund 3.00, as nothing suitable is on the shelf", :words)
    press(first, "sc1\rs", "▶ 1 1 × 1 kg Pilau", :words)
    quit(first)

    for (on_shelf, in_store) in [(5, 1), (6, 4), (1, 0), (5, 3)] {
      if in_store == 1 { expect day_file("shelf.csv") == rice_shelf }
      scenarios.write_file("day/shelf.csv", rice_shelf.replace("2.50,5,", "2.50,{on_shelf},"))
      program = carry_on("1 of 1 waiting")
      press(program, "s", "Pilau 1 kg 2.50 {in_store} 0 {in_store} 2", :words)
      quit(program)
      expect slip_of(3) == cys_slip
    }
  })
}

test "edits don't reach a gone order, and its packs go to nobody else" {
  on_day(three_orders, () => {
    quit(send_ann_and_cy())
    (slips, messages) = (day_file("slips.txt"), day_file("messages.txt"))
    edit_file("shelf.csv", "2.00,1,", "20.00,1,")
    edit_file("items.csv", "1,B,1,", "1,B,2,")
    edit_file("items.csv", "3,U,2,2.50\n", "")
    edit_file("orders.csv", "3,Cy,18:00,\n", "")
    add_order("4,Di,16:00,vegan", "4,P,1,2.00")

    program = carry_on("1 of 2 waiting")
    expect day_file("slips.txt") == "{slip_of(4)}\n\n{slips}"
      and day_file("messages.txt") == messages
    expect words(program).contains("Order 4, Di")
    expect words(program).contains("▶ r Refund 2.00, as nothing suitable is on the shelf")
    edited = "gone, edited since it left"
    press(
      program,
      "o",
      "Di waiting 17:00 1 Ann {edited} 18:00 3 Cy {edited} 19:00 2 Bo ready",
      :words,
    )
    press(program, "s", "Pilau 1 kg 2.50 3 1 2 2", :words)
  })
}

test "an edit applies to an order once it's brought back, with the notice" {
  on_day(three_orders, () => {
    quit(send_ann_and_cy())
    edit_file("shelf.csv", "2.00,1,", "20.00,1,")
    program = carry_on("All done")
    before = saved_files()
    press(program, "o", "17:00 1 Ann gone 18:00", :words)
    press(program, "gy", "Order 1, Ann: take out 1 × 1 kg Plain")
    expect words(program).contains("its price has changed to 20.00")
    press(program, escape, "17:00 1 Ann gone 18:00", :words)
    expect saved_files() == before

    press(program, "gy", "1 loss to accept")
    press(program, "\r", "17:00 1 Ann waiting", :words)
    expect not day_file("messages.txt").contains("Ann")
    press(program, "o{home}", "▶ 1 1 × 1 kg Plain same amount · pays 3.00", :words)
  })
}

test "with no edit, an order comes back as it was, and its choice can be undone" {
  on_day(three_orders, () => {
    program = send_ann_and_cy()
    gone_slip = slip_of(1)
    press(program, "o{home}gy", "17:00 1 Ann ready", :words)
    expect slip_of(1) == gone_slip.replace("GONE\n", "")
    press(program, "o{home}us", "Plain 1 kg 2.00 1 0 1 0", :words)
  })
}

test "a count that's out of range, or isn't a whole number, changes nothing" {
  on_day(three_orders, () => {
    program = send_ann_and_cy()
    before = saved_files()
    press(program, "s", "Shelf")
    for typed in ["", "-1", "1.5", "99999"] {
      recount(program, 2, typed, "must be a whole number from 0 to 99998, with 2 gone.")
      press(program, escape, "c recount")
      expect saved_files() == before
    }

    recount(program, 2, "99998", "Pilau 1 kg 2.50 99998 1 99997 2")
  })
}

test "a recount is forgotten if the program ends at its notice" {
  on_day(three_orders, () => {
    first = launch("2 of 2 waiting")
    before = saved_files()
    press(first, "s{down}{down}c1\r\r", "Order 3, Cy: take out 1 × 1 kg Pilau")
    expect words(first).contains("1 loss to accept")
    if each(true, false) { first.signal(:kill) } else { quit(first) }
    _ = first.wait_for_exit(10s)
    expect saved_files() == before and not first.terminal_output().contains(warning)

    program = carry_on("2 of 2 waiting")
    press(program, "s", "Pilau 1 kg 2.50 5 2 3 0", :words)
    recount(program, 2, "1", "1 loss to accept")
    press(program, "\rs", "3 of 3 waiting")
    expect words(program).contains("Plain 18:00 Cy 1 × 1 kg Pilau refund 19:00 Bo")
    press(program, "o{down}g", "Cy's order still needs a choice for 1 × 1 kg Pilau.")
  })
}

test "removing choices.json forgets the recounts and the gone orders" {
  on_day(three_orders, () => {
    quit(launch("2 of 2 waiting"))
    before = saved_files()
    program = send_ann_and_cy()
    press(program, "s", "Shelf")
    recount(program, 2, "9", "Recounted Pilau as 9.")
    quit(program)

    scenarios.remove_file("day/choices.json")
    quit(carry_on("2 of 2 waiting"))
    expect saved_files() == before
  })
}

test "an order can't be brought back while its row names no product" {
  on_day(three_orders, () => {
    quit(send_ann_and_cy())
    edit_file("items.csv", "3,U,", "3,X,")
    program = carry_on("All done")
    press(program, "o{down}gy", "until you mend items.csv, line 4: X isn't in shelf.csv", :words)
    expect slip_of(3).contains("GONE")
  })
}

test "whatever fails, an order whose slip says GONE, or a recount that was applied, is kept" {
  on_day(three_orders, () => {
    var exit_code: Int? = none
    simulate(() => {
      exit_code = run_under_faults("2 of 2 waiting", "o{down}gsc2\rq").exit_code
    })

    slips = day_file("slips.txt")
    program = carry_on("Missing items")
    press(program, "s", "Shelf")
    has_gone = words(program).contains("Pilau 1 kg 2.50 3 0 3 2")
    is_recounted = words(program).contains("Basmati 1 kg 3.00 2 2 0 0")
    expect has_gone or not (exit_code == 0 or slips.contains("GONE"))
    expect is_recounted or not (exit_code == 0 or slips.contains("B  1 × 1 kg Basmati"))
    expect slip_of(3).contains("GONE") == has_gone
    quit(program)
  })
}

const grocery_shelf = """
  sku,name,kind,size,price,on_shelf,suits,aisle
  B,Basmati,rice,1 kg,3.00,0,,4A
  P,Plain,rice,1 kg,2.00,4,vegan,4A
  U,Pilau,rice,1 kg,2.50,5,,4A
  O,Oat,milk,1 l,1.60,0,vegan,4A
  S,Soya,milk,1 l,1.80,3,vegan,4A
  E,Eggs,eggs,6,2.00,0,,4A
  """

const four_missing = Csv {
  shelf: grocery_shelf,
  orders: three_orders.orders,
  items: "order,sku,quantity,price\n1,B,1,3.00\n1,O,1,1.60\n2,B,1,3.00\n2,E,1,2.00\n3,U,2,2.50\n",
}

test "a makes an order ready, and that survives a kill" {
  on_day(four_missing, () => {
    first = launch("4 of 4 waiting")
    others = [slip_of(2), slip_of(3)]
    press(first, "oa", "Ann's order: 2 substituted, 0 refunded.")
    expect words(first).contains("17:00 1 Ann ready")
    expect slip_of(1).contains("1 × 1 kg Plain") and slip_of(1).contains("1 × 1 l Soya")
    expect slip_of(1).contains("Bill: 3.60") and day_file("messages.txt").contains("Hello Ann")
    expect [slip_of(2), slip_of(3)] == others
    press(first, "v", "ORDER 1, Ann")
    press(first, "vs", "Plain 1 kg 2.00 4 1 3 0", :words)
    expect words(first).contains("Soya 1 l 1.80 3 1 2 0")

    before = saved_files()
    first.signal(:kill)
    _ = first.wait_for_exit(10s)
    second = carry_on("2 of 4 waiting")
    expect saved_files() == before
    press(second, "og", "17:00 1 Ann gone", :words)
  })
}

test "a may refund, and u undoes its choices one at a time" {
  on_day(four_missing, () => {
    program = launch("4 of 4 waiting")
    anns_slip = slip_of(1)
    press(program, "o{down}{down}a", "Bo's order: 1 substituted, 1 refunded.")
    expect slip_of(2).contains("1 × 1 kg Plain") and slip_of(2).contains("Bill: 2.00")
    expect slip_of(2).contains("Refunded, don't pick") and day_file("messages.txt").contains("Bo")
    expect words(program).contains("2 of 4 waiting") and slip_of(1) == anns_slip

    press(program, "o{home}u", "3 of 4 waiting Undid Bo's Eggs.", :words)
    expect slip_of(2).contains("1 × 1 kg Plain") and day_file("messages.txt").is_empty()
    press(program, "u", "4 of 4 waiting Undid Bo's Basmati.", :words)
    press(program, "s", "Plain 1 kg 2.00 4 0 4 0", :words)
  })
}

test "a keeps a choice that was made in the queue" {
  on_day(four_missing, () => {
    program = launch("4 of 4 waiting")
    press(program, "{down}{down}2", "✓ 1 × 1 kg Pilau")
    press(program, "o{down}{down}a", "Bo's order: 0 substituted, 1 refunded.")
    expect slip_of(2).contains("1 × 1 kg Pilau") and slip_of(2).contains("Bill: 2.50")
  })
}

test "a goes by a recount" {
  on_day(four_missing, () => {
    program = launch("4 of 4 waiting")
    press(program, "s", "Shelf")
    recount(program, 4, "0", "Recounted Soya as 0.")
    press(program, "oa", "Ann's order: 1 substituted, 1 refunded.")
    expect slip_of(1).contains("1 × 1 kg Plain") and slip_of(1).contains("Bill: 2.00")
  })
}

test "a does nothing on a ready or a gone order, or on another page" {
  on_day(four_missing, () => {
    program = launch("4 of 4 waiting")
    opening = saved_files()
    press(program, "o{down}av", "ORDER 3, Cy")
    expect saved_files() == opening

    press(program, "vg", "18:00 3 Cy gone", :words)
    before = saved_files()
    press(program, "a{home}vavoavavsas", "Missing items")
    expect words(program).contains("4 of 4 waiting")
    quit(program)
    expect saved_files() == before
  })
}

test "a saves nothing until its warning is confirmed" {
  on_day(four_missing, () => {
    edit_file("shelf.csv", "1.80,3,", "1.80,1,")
    edit_file("items.csv", "2,E,1,2.00", "2,O,1,1.60")
    program = launch("4 of 4 waiting")
    (before, bos_slip) = (saved_files(), slip_of(2))
    press(program, "oa", "! takes Bo's only option (order 2, 19:00)")
    expect saved_files() == before

    press(program, "y", "Ann's order: 2 substituted, 0 refunded.")
    expect slip_of(1).contains("Bill: 3.60") and slip_of(2) == bos_slip
  })
}

test "four cheap packs of two brands are suggested, and not half or a dear one" {
  wild = "Wild,1 kg,{each("14.00", "9.00")},5,"
  day = rice_day(["Plain,500 g,1.00,2,", "Brown,500 g,1.00,2,", wild], ["1,Ann,17:00,,2"])
  on_day(day, () => {
    program = launch("▶ 1  2 × 500 g Plain + 2 × 500 g Brown")
    press(program, "\r", "All done")
    expect slip_of(1).contains("Bill: 4.00")
  })
}

test "a mix of three sizes is suggested if it costs the store least" {
  day = rice_day(
    ["Brown,750 g,2.22,4,", "Small,400 g,0.66,2,", "Plain,500 g,2.54,2,", "Jasmine,1 kg,5.14,2,"],
    ["1,Ann,17:00,,2"],
  )
  on_day(day, () => {
    program = launch("▶ 1  1 × 750 g Brown + 1 × 500 g Plain + 2 × 400 g Small")
    expect screen(program).contains("50 g more · pays 6.00 · store 0.08")
  })
}

test "a vegan's packs stay held as the orders before his are sent off" {
  on_day(vegan_cys_day(plain: 3, pilau: 2, quantity: 2), () => {
    press(launch("3 of 3 waiting"), "oag{down}ag{down}ag", "Cy gone", :words)
    expect slip_of(1).contains("2 × 1 kg Pilau") and slip_of(1).contains("Bill: 5.00")
    expect slip_of(2).contains("1 × 1 kg Plain") and slip_of(2).contains("Bill: 2.00")
    expect slip_of(3).contains("2 × 1 kg Plain") and slip_of(3).contains("Bill: 4.00")
  })
}

test "the suggestions outlast an order's leaving, a restart and its coming back" {
  on_day(vegan_cys_day(plain: 1, pilau: 1, quantity: 1), () => {
    suggestions = "Bo 1 × 1 kg Basmati refund 19:00 Cy 1 × 1 kg Basmati 1 × 1 kg Plain"
    first = launch("▶ 1  1 × 1 kg Pilau")
    press(first, "\rog", "Ann gone", :words)
    press(first, "o", suggestions, :words)
    quit(first)

    second = carry_on("2 of 2 waiting")
    press(second, "", suggestions, :words)
    press(second, "o{home}gy", "Ann ready", :words)
    press(second, "o", suggestions, :words)
  })
}

fn rename_day() {
  scenarios.main_host().run_function(() => io.rename("day", "earlier"))
}

const zeds_day = rice_day(["Plain,1 kg,2.00,3,vegan", "Pilau,1 kg,2.50,2,"], ["9,Zed,20:00,,1"])

// Works through Zed's day, and returns the files that were saved.
fn send_zed_off() -> List<Text> {
  program = carry_on("1 of 1 waiting")
  press(program, "\rog", "Zed gone", :words)
  quit(program)
  expect slip_of(9).contains("1 × 1 kg Plain")
  saved_files()
}

test "a copy whose folder was renamed saves there, and not over the next round" {
  on_day(vegan_cys_day(plain: 3, pilau: 2, quantity: 2), () => {
    first = launch("3 of 3 waiting")
    rename_day()
    write_day(zeds_day)
    before = send_zed_off()
    press(first, "\r", "2 of 3 waiting")
    quit(first)
    expect saved_files() == before
    expect (scenarios.read_file("earlier/slips.txt") else "").contains("2 × 1 kg Pilau")
    press(carry_on("Nothing is missing"), "o", "Zed gone", :words)
  })
}

test "whenever another round takes the folder's name, neither is written over the other" {
  run_as_written()
  on_day(zeds_day, () => {
    before = send_zed_off()
    scenarios.main_host().run_function(() => io.rename("day", "next"))
    write_day(vegan_cys_day(plain: 3, pilau: 2, quantity: 2))

    (operation, is_removed) = (each(1..=100), each(false, true))
    (_, swapped) = sim.pause_at_file_operation(
      operation,
      1m,
      () => run_under_faults("Missing items", "\rq", limit: 1m),
      _ => {
        scenarios.main_host().run_function(() => {
          if is_removed { io.remove_tree("day") } else { io.rename("day", "earlier") }
          io.rename("next", "day")
        })
      },
    )

    if operation == 100 { expect swapped is none }  // So no operation was left out.
    if swapped is none { return }
    expect saved_files() == before
    expect not (scenarios.read_file("earlier/choices.json") else "").contains("Zed")
  })
}

test "a copy whose folder was removed says why it can't save" {
  on_day(anns_day, () => {
    first = launch("1 of 1 waiting")
    scenarios.main_host().run_function(() => io.remove_tree("day"))
    write_day(zeds_day)
    before = send_zed_off()
    press(first, "\r", "the folder was moved or removed", :words)
    expect screen(first).contains("NOT SAVED")
    first.type_text("q")
    expect first.wait_for_exit(5s) == 1 and saved_files() == before
  })
}

test "a saved file's link is followed, but not into the next round's folder" {
  on_day(anns_day, () => {
    scenarios.main_host()
      .run_function(() => file_details.make_symlink("print.txt", "day/slips.txt"))
    first = launch("1 of 1 waiting")
    press(first, "\r", "All done")
    expect day_file("print.txt").contains("1 × 1 kg Plain")

    rename_day()
    write_day(zeds_day)
    before = send_zed_off()
    press(first, "u", "the folder was moved or removed", :words)
    expect saved_files() == before
  })
}

test "replacing the CSV files while it's open doesn't stop it saving" {
  on_day(anns_day, () => {
    program = launch("1 of 1 waiting")
    for (path, text) in paths_and_texts(anns_day) {
      scenarios.main_host().run_function(() => io.save(system.any_path(path), concat([text, "\n"])))
    }

    press(program, "\r", "All done")
    quit(program)
    quit(carry_on("All done"))
  })
}

test "a free pack is an alternative, though somebody was refunded for it" {
  day = rice_day(["Plain,1 kg,2.00,1,vegan"], ["1,Ann,17:00,vegan,1", "3,Cy,19:00,kosher,1"])
  on_day(day, () => {
    _ = give_ann_the_plain(others_waiting: 1)
    add_order("2,Bo,18:00,", "2,Plain,1,2.00")
    var program = carry_on("Order 2, Bo")
    press(program, "r{home}u", "Undid Ann's Basmati.")
    if each(true, false) {
      press(program, "sc1\r", "Recounted Basmati as 1.")
      press(program, "s", "Missing items")
    } else {
      quit(program)
      edit_file("shelf.csv", "3.00,0,", "3.00,1,")
      program = carry_on("Missing items")
    }

    expect slip_of(3).contains("Basmati  1 × 1 kg Basmati") and slip_of(2).contains("Refunded")
    expect words(program).contains("17:00 Ann 1 × 1 kg Basmati 1 × 1 kg Plain")
  })
}

// Ann's choice is undone and she's refunded, so that Bo can be given the Plain that he ordered.
fn give_bo_the_plain(items: Str) -> HostProcess {
  _ = give_ann_the_plain()
  add_order("2,Bo,18:00,", items)
  program = carry_on("Order 2, Bo")
  press(program, "ur\r", "Substituted Bo's Plain.")
  expect slip_of(2).contains("P  1 × 1 kg Plain")
  expect not slip_of(2).contains("in place of")
  program
}

test "a customer who is given just what he ordered is told that it's all there" {
  on_day(anns_day, () => {
    quit(give_bo_the_plain("2,P,1,2.00"))
    if each(false, true) { quit(carry_on("All done")) }
    expect slip_of(2).contains("Bill: 2.00")
    expect day_file("messages.txt").split_text("\n\n").has("""
      Hello Bo, we have everything in order 2.
      - We're sending 1 × 1 kg Plain (2.00), as you ordered.
      Your bill is still 2.00.
      """)
  })
}

test "beside a refund, he's told of both, and of the charge" {
  on_day(Csv { ..anns_day, shelf: "{rice_shelf}\nE,Eggs,eggs,6,2.00,0,,4A" }, () => {
    press(give_bo_the_plain("2,P,1,2.40\n2,E,1,2.00"), "r", "All done")
    expect day_file("messages.txt").split_text("\n\n").has("""
      Hello Bo, we're sorry that part of order 2 is out of stock.
      - We're sending 1 × 1 kg Plain (2.00), as you ordered.
      - We couldn't send 1 × 6 pcs Eggs, and have taken 2.00 off your bill.
      Your bill is now 2.00, down from 4.40.
      """)
  })
}
