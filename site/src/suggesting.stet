// What Suggest and Place the rest do, from the press of the button to the message at the end.
import uuid { Uuid }
import widgets/dialog
import widgets/toasts
import ./edits
import ./focus
import ./rules/arranging { Loss }
import ./rules/suggest { Start }
import ./rules/trip { Trip }
import ./rules/venue { Scope, Venue }
import ./store
import ./words

// Each suggestion has a new seed, so asking again may find another arrangement.
var suggestions_made = 0

pub action arrange(scope: Scope, start: Start) {
  skip if running

  @suggestions_made += 1
  seed = copy @suggestions_made
  before = copy store.trip
  var losses = await try_to_arrange(scope, start, seed) else return

  // Another tab may change the trip meanwhile. If others would then lose out, it asks again.
  while not losses.is_empty() {
    if not await ask_to_take_out(losses, before.id) { return }
    if store.trip.id != before.id { return edits.say_trip_was_replaced("nobody was taken out") }
    losses = await try_to_arrange(scope, start, seed, agreed: losses) else return
  }

  report(scope, before)
  if focus.screen == :ties { focus.show(:rooms) }
}

// Saves the suggestion, or else returns the losses to ask about. It says so, and returns none, if
// another tab changed the trip first.
fn try_to_arrange(scope: Scope, start: Start, seed: Int, agreed: [Loss] = []) -> List<Loss>? {
  losses = await store.change_slowly(
    trip => arranging.arrange(edit trip, scope, start, seed, agreed: agreed)
  )

  if losses is none { edits.say_trip_was_changed("the suggestion wasn't saved") }
  losses
}

fn ask_to_take_out(losses: [Loss], trip_id: Uuid) -> Bool {
  // A `race` would do, but the claim in app.stet can't follow a yes through one.
  give_up_if_gone(losses.map(loss => loss.venue), trip_id)
  on_exit(() => give_up_if_gone.stop())

  people = Set.of(losses.map(loss => loss.id)).size.with_noun("traveler", "travelers")
  await dialog.confirm(
    "Take {people} out?",
    detail: words.losses(store.trip, losses),
    accept: "Take them out",
    is_destructive: true,
  )
}

// Another tab may remove a hotel that the question names. Stopping `arrange` closes the question.
action give_up_if_gone(named: List<Venue>, trip_id: Uuid) {
  restart if running

  await until store.trip.id == trip_id and named.any(venue => not store.trip.has(venue))
  arrange.stop()
}

// Says why a plan was left as it was, or that nothing came of asking.
fn report(scope: Scope, before: Trip) {
  refusals = store.trip.venues()
    .filter(venue => scope.covers(venue))
    .filter_map(venue => words.why_not_arranged(store.trip, venue))
  for refusal in refusals { toasts.show(refusal, kind: :warning, duration: 20s) }
  if store.trip == before and refusals.is_empty() {
    toasts.show("No better arrangement was found.")
  }
}
