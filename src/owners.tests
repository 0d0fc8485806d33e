import ./fixtures { Few }

type Step = choose | undo(u8) | leave(Few) | come_back(Few)

// The model keeps every choice that stands, by its order.
test "each choice keeps its place, whatever is chosen, undone, sent off and brought back" (
  steps: [(Step, Few); 12],
) {
  var list: Owners = [], model = List<Few>(), left = Set<Few>()
  for (step, order) in steps {
    here = model.filter(each => not left.has(each))
    match step {
      :choose => if not left.has(order) { model.push(order) }
      :undo(number) => if not here.is_empty() {
        position = number % here.size
        _ = model.remove(places_of(list, none, here.size)[position])
        forget(edit list, [position])
      }
      :leave(which) => if left.add(which) {
        positions = List.filled_by(here.size, at => Size(at)).filter(at => here[at] == which)
        mark_gone(edit list, positions, "{which}")
      }
      :come_back(which) => if left.swap_remove(which) { mark_here(edit list, "{which}") }
    }

    for place, each in model {
      owner: Text? = if left.has(each) { "{each}" } else { none }
      expect (list.get(place) else none) == owner
    }

    expect list.size <= model.size and list.last() is not some(none)
  }
}
