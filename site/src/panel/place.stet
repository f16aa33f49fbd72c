// The side panel for one room or bus.
import icons { Icon }
import ../dialogs/asking
import ../edits
import ../focus
import ../rules/plan { PlaceId }
import ../rules/venue { Venue }
import ../store
import ../words
import ./heading { Heading }

pub view PlacePanel(venue: Venue, id: PlaceId) {
  live guests = store.trip.list(venue, id)

  place = store.trip.plan(venue).places.get(id) else return

  <section>
    <Heading>{place.name}</Heading>
    <p class="note">"{words.occupancy(@guests.size, place, venue.space())}"</p>
    for breach in store.trip.breaches(venue.space(), place, @guests)
        key words.breach(store.trip, breach) {
      <p class="alert danger">"{words.breach(store.trip, breach)}."</p>
    }
    <button on.click={edits.set_lock(venue, id, not place.is_locked)}>
      <Icon name={if place.is_locked { icons.lock_open } else { icons.lock }}/>
      if place.is_locked { "Unlock" } else { "Lock" }
    </button>
    <div class="halves">
      <button on.click={asking.ask(:place(venue, id))}><Icon name={icons.pencil}/>"Edit"</button>
      <button class="ghost danger" on.click={edits.remove_place(venue, id)}>
        <Icon name={icons.trash_2}/>"Remove"
      </button>
    </div>
  </section>
  <section>
    if @guests.is_empty() { <p class="note">"Nobody is in it yet."</p> }
    for guest in @guests key guest {
      traveler = store.trip.web.travelers.get(guest) else continue
      <button class="plain entry" on.click={focus.select_all([guest])}>
        <b>{traveler.name}</b>
        <small>{words.description(traveler)}</small>
      </button>
    }
  </section>
}
