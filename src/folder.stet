// The day's folder: the three files that are read, and the three that are written.
import io
import json
import ./app { App }
import ./gone
import ./round { Day }
import ./saved
import ./sheets

pub data CantOpen { message: Text }

// Two copies of the program would each promise the same packs, so only one may have the folder.
pub fn lock(folder: Path) -> io.Lock {
  io.lock("{folder}/", 0s) catch e {
    fail CantOpen {
      message: if e.reason is :busy { "another picker has this folder open" } else { e.unquoted() },
    }
  }
}

// This only reads, since the picker may not accept what the files now lead to.
pub fn open(folder: Path) -> Day {
  claim if succeeds { result.books.has_history(result.history) }

  {
    shelf = io.read_text("{folder}/shelf.csv")
    orders = io.read_text("{folder}/orders.csv")
    items = io.read_text("{folder}/items.csv")
    file = io.read("{folder}/choices.json") catch io.Error { reason: :missing, .. } {
      copy saved.blank_file
    }

    contents = saved.decode(file)
    files = sheets.read(shelf, orders, items, gone.ids_of(contents.gone))
    return round.open(Frozen.of(files), contents)
  } catch e {
    fail CantOpen {
      message: match e {
        io.Error(error) => error.unquoted()
        sheets.Mistake(mistake) => mistake.describe()
        json.Error(error) => "choices.json is damaged: {error}"
      },
    }
  }
}

// The choices go first, so that no slip or message tells of one that a crash could lose.
pub fn save(folder: Path, state: App) {
  // **Nothing is saved while there's a loss that the picker hasn't accepted.**
  proved require state.losses.is_empty()

  books = state.books.value
  io.save("{folder}/choices.json", state.round.record(books, state.history).encode())
  io.save("{folder}/slips.txt", state.round.slips(books))
  io.save("{folder}/messages.txt", state.round.messages(books))
}
