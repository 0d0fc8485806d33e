// The helpers for the tests in end_to_end/, which run the real main on a simulated machine, with a
// terminal and a disk.
import extra/tui
import server/scenarios { HostProcess, becomes_true, start_command }
import ./fixtures { Csv, down, home, items_csv, orders_csv, shelf_csv }

// The days that tests begin with.

pub const sample = Csv { shelf: shelf_csv, orders: orders_csv, items: items_csv }

// What Tom is told once the sample's first suggestion is taken.
pub const first_message = "we're sending 1 × 1 kg Everyday Long Grain (1.90)"

pub const rice_shelf = """
  sku,name,kind,size,price,on_shelf,suits,aisle
  B,Basmati,rice,1 kg,3.00,0,,4A
  P,Plain,rice,1 kg,2.00,1,vegan,4A
  U,Pilau,rice,1 kg,2.50,5,,4A
  """

pub const anns_day = Csv {
  shelf: rice_shelf,
  orders: "order,customer,departs,diet\n1,Ann,17:00,vegan\n",
  items: "order,sku,quantity,price\n1,B,1,3.00\n",
}

pub const three_orders = Csv {
  shelf: rice_shelf,
  orders: "order,customer,departs,diet\n1,Ann,17:00,vegan\n2,Bo,19:00,\n3,Cy,18:00,\n",
  items: "order,sku,quantity,price\n1,B,1,3.00\n2,B,1,3.00\n3,U,2,2.50\n",
}

// Basmati has run out, and these rices are beside it, each as "name,size,price,on_shelf,suits".
// Each order is "order,customer,departs,diet,quantity", and is for Basmati.
pub fn rice_day(rices: [Str], orders: [Str]) -> Csv {
  var day = Csv {
    shelf: "sku,kind,aisle,name,size,price,on_shelf,suits\nBasmati,rice,4A,Basmati,1 kg,3.00,0,\n",
    orders: "order,customer,departs,diet\n",
    items: "order,sku,quantity,price\n",
  }

  for rice in rices { day.shelf.add("{rice.cut(',').0},rice,4A,{rice}\n") }
  for order in orders {
    (row, some(quantity)) = order.cut_last(',') else panic("an order has a quantity")
    day.orders.add("{row}\n")
    day.items.add("{row.cut(',').0},Basmati,{quantity},3.00\n")
  }

  day
}

pub fn vegan_cys_day(plain: Int, pilau: Int, quantity: Int) -> Csv {
  rice_day(
    ["Plain,1 kg,2.00,{plain},vegan", "Pilau,1 kg,2.50,{pilau},"],
    ["1,Ann,17:00,,{quantity}", "2,Bo,18:00,,{quantity}", "3,Cy,19:00,vegan,{quantity}"],
  )
}

// The folder, which is called day.

pub fn paths_and_texts(day: Csv) -> [(Str, [u8]); 3] {
  [
    ("day/shelf.csv", day.shelf.bytes),
    ("day/orders.csv", day.orders.bytes),
    ("day/items.csv", day.items.bytes),
  ]
}

// Runs the scene on a new machine that has these files. The program isn't started yet.
pub fn on_day(day: Csv, scene: fn()) {
  scenarios.run(main, autostart: false, files: paths_and_texts(day), scene: scene)
}

pub fn write_day(day: Csv) {
  for (path, text) in paths_and_texts(day) { scenarios.write_file(path, text) }
}

pub fn day_file(name: Str) -> Text { scenarios.read_file("day/{name}") else "" }

pub fn saved_files() -> List<Text> {
  ["choices.json", "slips.txt", "messages.txt"].map(name => day_file(name))
}

pub fn slip_of(order: Int) -> Text {
  day_file("slips.txt").split_text("\n\n").first_where(slip => slip.starts_with("ORDER {order},"))
    else panic("every order has a slip")
}

pub fn edit_file(name: Str, from: Str, to: Str) {
  expect day_file(name).contains(from)
  scenarios.write_file("day/{name}", day_file(name).replace(from, to))
}

// For a day that has `rice_shelf`.
pub fn set_plain(count: Int) { edit_file("shelf.csv", "2.00,1,", "2.00,{count},") }

pub fn add_order(order: Str, item: Str) {
  scenarios.write_file("day/orders.csv", "{day_file("orders.csv")}{order}\n")
  scenarios.write_file("day/items.csv", "{day_file("items.csv")}{item}\n")
}

// The screen and the keys.

pub fn screen(program: HostProcess, columns: u8 = 80, rows: u8 = 24) -> Text {
  var pane = tui.Pane.new(columns, rows, 0)
  _ = pane.push(program.terminal_output().bytes)
  pane.frame(0).text()
}

// The screen, with each run of spaces and borders made into one space.
pub fn words(program: HostProcess) -> Text {
  screen(program).replace("│", " ").words().list().join(" ")
}

// `words` is for a text that runs across a table's columns, or from one row to the next.
pub type Reading = exact | words

// Types the keys, and waits for the screen to show the text.
pub fn press(program: HostProcess, keys: Str, expected: Str, reading: Reading = :exact) {
  program.type_text(keys)
  expect becomes_true(5s, () => match reading {
    :exact => screen(program).contains(expected)
    :words => words(program).contains(expected)
  })
}

// From the shelf page, types a count for the product in this row.
pub fn recount(program: HostProcess, row: Size, typed: Str, expected: Str) {
  press(program, "{home}{down.repeat(row)}c{typed}\r", expected, :words)
}

// Starting and quitting.

pub const notice_title = "no longer fit the files"
pub const warning = "the slips and messages are from before the edit, and mustn't be picked from"

pub fn launch(expected: Str) -> HostProcess {
  program = start_command("day", has_terminal: true)
  press(program, "", expected)
  program
}

// Starts the program, and checks that it has no notice.
pub fn carry_on(expected: Str) -> HostProcess {
  program = launch(expected)
  expect not screen(program).contains("no longer fit")
  program
}

pub fn quit(program: HostProcess) {
  program.type_text("q")
  expect program.wait_for_exit(5s) == 0
}

pub fn quit_at_notice(program: HostProcess) {
  program.type_text("q")
  expect program.wait_for_exit(5s) == 1 and program.terminal_output().contains(warning)
}

// Presses Enter at the notice, and then quits.
pub fn accept(program: HostProcess) {
  press(program, "\r", "Missing items")
  quit(program)
}

pub data Outcome { was_typed: Bool = false, exit_code: Int? = none }

// Starts the program, types the keys if it gets as far as showing the text, and waits for it to
// end. A slow disk can hold up the start for many seconds.
pub fn run_under_faults(expected: Str, keys: Str, limit: Duration = 10m) -> Outcome {
  program = start_command("day", has_terminal: true)
  expect becomes_true(
    limit,
    () => program.exit_code() is not none or screen(program).contains(expected),
  )
  was_typed = program.exit_code() is none
  if was_typed { program.type_text(keys) }
  exit_code = program.wait_for_exit(limit)
  expect exit_code is not none
  Outcome { was_typed, exit_code }
}

// Openings that several subjects share.

// Starts, takes the suggestion for Ann, who is first, and quits. Returns her slip and her message.
pub fn give_ann_the_plain(others_waiting: Size = 0) -> (Text, Text) {
  total = others_waiting + 1
  program = launch("{total} of {total} waiting")
  expect screen(program).contains("▶ 1  1 × 1 kg Plain")
  left = if others_waiting == 0 { "All done" } else { "{others_waiting} of {total} waiting" }
  press(program, "\r", "{left}  Substituted Ann's")
  quit(program)
  expect slip_of(1).contains("1 × 1 kg Plain") and slip_of(1).contains("Bill: 2.00")
  (slip_of(1), day_file("messages.txt"))
}

// On `three_orders`, gives Ann the Plain and Bo a Pilau, sends Ann and Cy off, and goes back to the
// queue.
pub fn send_ann_and_cy() -> HostProcess {
  program = launch("2 of 2 waiting")
  press(program, "\r\rog{down}g", "Ann gone 18:00 3 Cy gone", :words)
  press(program, "o", "Missing items")
  program
}
