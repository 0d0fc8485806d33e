// The day's folder: the three files that are read, and the three that are written.
import io
import json
import ./app { App }
import ./gone
import ./round { Day }
import ./saved
import ./sheets

pub data FolderError { message: Text }

// The folder itself is kept open, since another round may take its name meanwhile.
pub type Locked { path: Path, opened: io.Folder, lock: io.Lock }

// Two copies of the program would each promise the same packs, so only one may have the folder.
pub fn lock(path: Path) -> Locked {
  {
    opened = io.Folder.open_to_edit("{path}/")
    return Locked { path, lock: opened.lock(0s), opened }
  } catch e {
    fail FolderError {
      message: if e.reason is :busy { "another picker has this folder open" } else { e.unquoted() },
    }
  }
}

// Fails unless the path still leads to the folder that was opened.
fn Locked.check_name(self) {
  (named, opened) = (io.stat(@path), @opened.stat()) catch e {
    fail FolderError { message: e.unquoted() }
  }

  if (named, opened) is (some(now), some(then)) and now.is_same_file(then) { return }
  fail FolderError { message: "the folder was moved or removed after it was opened" }
}

// This only reads, since the picker may not accept what the files now lead to.
pub fn open(folder: Locked) -> Day {
  claim if succeeds { result.books.has_history(result.history) }

  {
    shelf = io.read_text("{folder.path}/shelf.csv")
    orders = io.read_text("{folder.path}/orders.csv")
    items = io.read_text("{folder.path}/items.csv")
    file = io.read("{folder.path}/choices.json") catch io.Error { reason: :missing, .. } {
      copy saved.blank_file
    }

    folder.check_name()  // or those might be another round's files
    contents = saved.decode(file)
    files = sheets.read(shelf, orders, items, gone.ids_of(contents.gone))
    return round.open(Frozen.of(files), contents)
  } catch e {
    fail FolderError {
      message: match e {
        io.Error(error) => error.unquoted()
        FolderError(error) => error.message
        sheets.Mistake(mistake) => mistake.describe()
        json.Error(error) => "choices.json is damaged: {error}"
      },
    }
  }
}

// An open folder follows no links, so a file that's a link has to be saved by its `path`.
fn Locked.save_file(self, name: Str, path: Path, text: Str) {
  {
    if @opened.stat(name)?.kind is some(:link) {
      @check_name()
      return io.save(path, text)
    }

    @opened.save(name, text)
  } catch io.Error(error) {
    if error.reason is :missing { @check_name() }
    fail FolderError { message: error.unquoted() }
  }
}

// The choices go first, so that no slip or message tells of one that a crash could lose.
pub fn save(folder: Locked, state: App) {
  // **Nothing is saved while there's a loss that the picker hasn't accepted.**
  proved require state.losses.is_empty()

  books = state.books.value
  folder.save_file(
    "choices.json",
    "{folder.path}/choices.json",
    state.round.record(books, state.history).encode(),
  )
  folder.save_file("slips.txt", "{folder.path}/slips.txt", state.round.slips(books))
  folder.save_file("messages.txt", "{folder.path}/messages.txt", state.round.messages(books))
}
