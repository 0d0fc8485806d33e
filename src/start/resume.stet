// Works out a start: the ledger that today's files and the saved record come to.
//
// `matching` pairs what was saved with today's lines, and `earlier` sums that up. `opening` sets
// the ordered packs aside, in the order that `precedence` gives. `restore` makes the choices again,
// and `hindsight` checks the outcome.
import ../ledger { Ledger }
import ../losses { Causes, Loss }
import ../saved { SavedChoices }
import ../shop { Shop }
import ./earlier { Earlier, bags_in }
import ./hindsight { Premises }
import ./matching
import ./opening
import ./restore { restore_choices }

// `losses` has the choices that no longer fit, and the packs that come off the slips. `dropped`
// has the positions that those choices were saved at.
pub data Restored { history: List<Size> = [], losses: List<Loss> = [], dropped: List<Size> = [] }

pub fn from_saved(
  store: Shop,
  contents: SavedChoices,
  causes: Causes = Causes {},
) -> (Ledger, Restored) {
  claim identical(result.0.store.value, store) and result.0.has_history(result.1.history)

  // **No waiting item is short of a pack that's free.**
  claim result.0.serves_the_waiting()

  // **With no loss to show, every saved choice stands, and every order keeps its packs.**
  claim if result.1.losses.is_empty() {
    result.1.history.size == contents.choices.size
      and every slot, count in bags_in(contents) { count <= losses.promised(result.0, slot) }
  }

  items = matching.match_items(store, contents.set_aside)
  var premises = Premises.new(Earlier.new(store, contents, items))

  // Who gets the ordered packs depends on which choices stand, and that depends on who gets the
  // packs. So the first try supposes that they all stand, and each is checked in hindsight.
  loop {
    var books = opening.open_ledger(store, premises)
    attempts = matching.match_choices(books, contents.choices, items)
    (history, dropped) = restore_choices(edit books, contents.choices, attempts)
    opening.serve_waiting(edit books, premises)

    needs_another_try = premises.correct(books)
    if not needs_another_try {
      found = losses.find(books, bags_in(contents), dropped, causes)
      positions = dropped.map(choice => choice.position)
      return (books, Restored { history, losses: found, dropped: positions })
    }
  }
}
