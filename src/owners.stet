// Keeps a gone order's choices in their places among the others, in case it's brought back.

// For each choice that stands, oldest first, the id of its order if that has gone. The choices of
// the orders that are still here are none, and are left off the end.
pub type Owners = List<Text?>

// The places of the owner's first `count` choices.
pub fn places_of(list: Owners, owner: Text?, count: Size) -> List<Size> {
  var places = List<Size>()
  for place, each in list {
    if each == owner and places.size < count { places.push(place) }
  }

  for more in 0..count - places.size { places.push(list.size + more) }

  places
}

fn trim(edit list: Owners) {
  while list.last() is some(none) { _ = list.pop() }
}

// The choices at these positions, among those that are still here, leave with this order.
pub fn mark_gone(edit list: Owners, positions: [Size], id: Text) {
  places = places_of(list, none, (positions.max() else return) + 1)
  for position in positions {
    while list.size <= places[position] { list.push(none) }
    list[places[position]] = id
  }
}

pub fn mark_here(edit list: Owners, id: Text) {
  for edit owner in list {
    if owner == id { owner = none }
  }

  trim(edit list)
}

// The choices at these positions, among those that are still here, were undone or dropped.
pub fn forget(edit list: Owners, positions: [Size]) {
  forgotten = Set.of(positions)
  var kept: Owners = [], position: Size = 0
  for owner in list {
    if owner is not none or not forgotten.has(position) { kept.push(owner) }
    if owner is none { position += 1 }
  }

  list = kept
}
