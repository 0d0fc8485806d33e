// The day's folder: the three files that are read, and the three that are written.
import io
import json
import ./ledger { Ledger }
import ./paperwork
import ./saved { Restored }
import ./sheets

pub data CantOpen { message: Text }

// Two copies of the program would each promise the same packs, so only one may have the folder.
pub fn lock(folder: Path) -> io.Lock {
  io.lock("{folder}/", 0s) catch e {
    fail CantOpen {
      message: if e.reason is :busy { "another picker has this folder open" } else { e.unquoted() },
    }
  }
}

// The slips and messages are written afresh, as a crash or an edit may have left them out of date.
// The packs on them are recorded first. A choice that was dropped stays in choices.json, so that it
// comes back if the edit is taken back.
pub fn open(folder: Path) -> (Ledger, Restored) {
  claim if succeeds { result.0.has_history(result.1.history) }

  {
    store = sheets.read_shop(
      io.read_text("{folder}/shelf.csv"),
      io.read_text("{folder}/orders.csv"),
      io.read_text("{folder}/items.csv"),
    )
    file = io.read("{folder}/choices.json") catch io.Error { reason: :missing, .. } {
      copy saved.blank_file
    }

    (books, restored, new_file) = saved.reopen(store, file)
    io.save("{folder}/choices.json", new_file)
    save_papers(folder, books)
    return (books, restored)
  } catch e {
    fail CantOpen {
      message: match e {
        io.Error(error) => error.unquoted()
        sheets.Mistake(mistake) => mistake.describe()
        json.Error(error) => "choices.json is damaged: {error}"
      },
    }
  }
}

fn save_papers(folder: Path, books: Ledger) {
  io.save("{folder}/slips.txt", paperwork.all_slips(books))
  io.save("{folder}/messages.txt", paperwork.all_messages(books))
}

// The choices go first, so that no slip or message tells of one that a crash could lose.
pub fn save(folder: Path, books: Ledger, history: [Size]) {
  proved require books.has_history(history)

  io.save("{folder}/choices.json", saved.encode(books, history))
  save_papers(folder, books)
}
