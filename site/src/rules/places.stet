// Where each deleted item of a list belongs, while its Undo is on offer. Others may go or come back
// meanwhile, so its old position alone wouldn't place it.

// An item's place is after those that came before it, including the deleted ones.
pub type Place<Id: Key + Copy> { id: Id, earlier: Set<Id> }

// The position at which the item goes back into a list that now has these ids.
pub fn Place.position_among(self, ids: [Id]) -> Size { ids.count(id => @earlier.has(id)) }

// The places of the items that may still come back.
pub type Places<Id: Key + Copy + Owned> { held: Map<Id, Place<Id>> = Map() }

pub fn Places.new() -> Places<Id> { Places {} }

// Pass the ids that were before the item in its list.
pub fn Places.hold(edit self, id: Id, before: [Id]) -> Place<Id> {
  var place = Place { id, earlier: Set.of(before) }
  for deleted, other in @held {
    if not other.earlier.has(id) { place.earlier.add(deleted) }
  }

  @held[id] = place
  place
}

pub fn Places.release(edit self, place: Place<Id>) { _ = @held.swap_remove(place.id) }
