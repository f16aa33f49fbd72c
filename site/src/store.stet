// The trip, which is kept in the browser, and its history.
import storage
import extra/undo
import ./rules/example
import ./rules/problems
import ./rules/trip { Trip }

var history = undo.History<Trip>.new(max_steps: 200)

// Undoing past another tab's change would erase it, so the history ends there.
live saved = storage.slot("trip", example.trip(), on.outside_change: @history.clear())

pub live trip = @saved.value

// The cards, the buttons and the printed cautions all go by this one list.
pub live all_problems = problems.all(@trip)

pub live is_unreadable = @saved.is_unreadable
pub live can_undo = @history.can_undo()
pub live can_redo = @history.can_redo()

// Saves a change as one step of the history, unless it comes to nothing.
pub fn change<R: Owned>(make_change: pure fn(edit Trip) -> R) -> R {
  // The slot may have a newer trip than this tab has heard of, and Undo mustn't go back past that.
  (before, answer) = @saved.change(trip => {
    newest = copy trip
    (newest, make_change(edit trip))
  })

  if @trip != before { @history.record(before) }
  answer
}

// Meanwhile the page mustn't act on a click or a key, which could save an outdated trip.
pub var is_catching_up = false

// A busy tab hears nothing from the others, and even what it reads from storage is out of date. The
// news then comes a piece at a time, and a redraw can use up a whole pause, so there are several.
fn catch_up() {
  @is_catching_up = true
  on_exit(() => @is_catching_up = false)
  for _ in 0..4 { await sleep(15ms) }
}

// For a change that takes long to work out. If the trip has changed by then, this saves nothing,
// and returns none.
pub fn change_slowly<R: Owned>(make_change: pure fn(edit Trip) -> R) -> R? {
  before = copy @trip
  var after = copy before
  answer = make_change(edit after)
  await catch_up()
  is_current = change(trip => {
    if trip != before { return false }
    trip = copy after
    true
  })

  if is_current { answer } else { none }
}

pub fn undo_step() {
  var version = copy @trip
  if @history.undo(edit version) { @saved.set(version) }
}

pub fn redo_step() {
  var version = copy @trip
  if @history.redo(edit version) { @saved.set(version) }
}
