// Starts a round as the program does, and works on it without the screen or the disk.
import ./gone
import ./round { Day }
import ./saved
import ./sheets { Sheets }
import ./shop { Packs, Shop }

// Takes the texts of the three CSV files and of choices.json.
pub fn start_on(shelf: Str, orders: Str, items: Str, file: [u8] = saved.blank_file) -> Day {
  contents = saved.decode(file)
  round.open(Frozen.of(sheets.read(shelf, orders, items, gone.ids_of(contents.gone))), contents)
}

pub fn start_in(take store: Shop, file: [u8] = saved.blank_file) -> Day {
  round.open(Frozen.of(Sheets { store }), saved.decode(file))
}

// What choices.json would hold.
pub fn file_of(day: Day) -> Text { day.round.record(day.books, day.history).encode() }

// What the picker had to accept to get here, with each loss on one line.
pub fn notice_of(day: Day) -> List<Text> {
  day.losses.map(loss => "{loss.heading(day.books.store.value)}. {loss.reason}")
}

pub fn choose(edit day: Day, line: Size, packs: Packs) {
  day.books.choose(line, packs)
  day.history.push(line)
}

pub fn undo(edit day: Day, line: Size) {
  position = day.history.find(line) else panic("the line has a choice")
  day.books.undo(day.history.remove(position))
  day.round.forget_choice(position)
}
