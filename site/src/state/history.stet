// Undo and Redo, and the changes that are steps for them.
import extra/undo { History }
import ./notebook { Notebook }
import ./other_tabs
import ./saved

var steps = History<Notebook>.new(max_steps: 100)

pub live can_undo = @steps.can_undo()
pub live can_redo = @steps.can_redo()

// Saves a change as one step. Returns false if the rule on tabs refuses it.
pub fn change(make_change: pure fn(edit Notebook)) -> ignorable Bool {
  before = other_tabs.catch_up_for(make_change) else return false
  saved.save(make_change)
  if saved.book != before { @steps.record(before) }
  true
}

// Returns false if there was nothing to undo.
pub fn undo() -> Bool {
  other_tabs.catch_up()
  var restored = copy saved.book
  if not @steps.undo(edit restored) { return false }
  saved.replace_with(restored)
  true
}

pub fn redo() -> Bool {
  other_tabs.catch_up()
  var restored = copy saved.book
  if not @steps.redo(edit restored) { return false }
  saved.replace_with(restored)
  true
}

pub fn clear() { @steps.clear() }
