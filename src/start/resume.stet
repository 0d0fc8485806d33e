// Works out a start: the ledger that today's files and the saved record come to.
import ../ledger { Ledger }
import ../losses { Causes, Loss }
import ../saved { SavedChoices }
import ../shop { Shop }
import ./earlier { Earlier, bags_in }
import ./hindsight
import ./matching
import ./opening
import ./restore { restore_choices }

// `losses` has the choices that no longer fit, and the packs that come off the slips. `dropped`
// has the positions that those choices were saved at.
pub data Restored { history: List<Size> = [], losses: List<Loss> = [], dropped: List<Size> = [] }

pub fn from_saved(
  store: Shop,
  contents: SavedChoices,
  causes: Causes = Causes {},
) -> (Ledger, Restored) {
  claim identical(result.0.store.value, store) and result.0.has_history(result.1.history)

  // **No waiting item is short of a pack that's free.**
  claim result.0.serves_the_waiting()

  // **With no loss to show, every saved choice stands, and every order keeps its packs.**
  claim if result.1.losses.is_empty() {
    result.1.history.size == contents.choices.size
      and every slot, count in bags_in(contents) { count <= losses.promised(result.0, slot) }
  }

  items = matching.match_items(store, contents.set_aside)
  var earlier = Earlier.new(store, contents, items)
  loop {
    var books = opening.open_ledger(store, earlier)
    attempts = matching.match_choices(books, contents.choices, items)
    (history, dropped) = restore_choices(edit books, contents.choices, attempts)
    opening.serve_waiting(edit books, earlier)
    if hindsight.learn(edit earlier, books) { continue }

    restored = Restored {
      history,
      losses: losses.find(books, bags_in(contents), dropped, causes),
      dropped: dropped.map(choice => choice.position),
    }

    return (books, restored)
  }
}
