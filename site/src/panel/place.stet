// The side panel for one room or bus.
import icons { Icon }
import ../dialogs/asking
import ../edits
import ../focus
import ../rules/plan { PlaceId }
import ../rules/web { Space }
import ../store
import ../words
import ./heading { Heading }

pub view PlacePanel(space: Space, id: PlaceId) {
  live guests = store.trip.list(space, id)

  place = store.trip.plan(space).places.get(id) else return

  <section>
    <Heading>{place.name}</Heading>
    <p class="note">"{words.occupancy(@guests.size, place, space)}"</p>
    for breach in store.trip.breaches(space, place, @guests) key words.breach(store.trip, breach) {
      <p class="alert danger">"{words.breach(store.trip, breach)}."</p>
    }
    <div class="halves">
      <button on.click={asking.ask(:place(space, id))}><Icon name={icons.pencil}/>"Edit"</button>
      <button class="ghost danger" on.click={edits.remove_place(space, id)}>
        <Icon name={icons.trash_2}/>"Remove"
      </button>
    </div>
  </section>
  <section>
    if @guests.is_empty() { <p class="note">"Nobody is in it yet."</p> }
    for guest in @guests key guest {
      traveler = store.trip.web.travelers.get(guest) else continue
      <button class="plain entry" on.click={focus.select_all([guest])}>
        <b>{traveler.name}</b>
        <small>{words.description(traveler)}</small>
      </button>
    }
  </section>
}
