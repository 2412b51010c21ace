// Where each deleted license or course belongs, while its Undo is on offer. Others may go or come
// back meanwhile, so its position alone wouldn't place it.

// For each id that's held, the ids that came before it, including the deleted ones.
pub type Places { earlier: Map<Text, Set<Text>> = Map() }

pub fn Places.new() -> Places { Places {} }

// Pass the ids that are before it in the log. Returns all of those that it has to come after.
pub fn Places.hold(edit self, id: Text, before: [Text]) -> Set<Text> {
  var earlier = Set.of(before)
  for deleted, before_that in @earlier {
    if not before_that.has(id) { earlier.add(deleted) }
  }

  @earlier[id] = earlier
  earlier
}

pub fn Places.release(edit self, id: Text) { _ = @earlier.swap_remove(id) }
