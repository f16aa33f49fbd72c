// The trip, which is kept in the browser, and its history.
import storage
import extra/undo
import ./rules/example
import ./rules/trip { Trip }

var history = undo.History<Trip>.new(max_steps: 200)

// Undoing past another tab's change would erase it, so the history ends there.
live saved = storage.slot("trip", example.trip(), on.outside_change: @history.clear())

pub live trip = @saved.value
pub live is_unreadable = @saved.is_unreadable
pub live can_undo = @history.can_undo()
pub live can_redo = @history.can_redo()

// Saves a change as one step of the history, unless it comes to nothing.
pub fn change<R: Owned>(make_change: pure fn(edit Trip) -> R) -> R {
  before = copy @trip
  answer = @saved.change(make_change)
  if @trip != before { @history.record(before) }
  answer
}

pub fn undo_step() {
  var version = copy @trip
  if @history.undo(edit version) { @saved.set(version) }
}

pub fn redo_step() {
  var version = copy @trip
  if @history.redo(edit version) { @saved.set(version) }
}
