// The dialogs that add rooms or buses, and change one.
import ../edits
import ../rules/numbering
import ../rules/plan { Capacity, Place, PlaceId }
import ../rules/venue { Venue }
import ../rules/web { Name, Space }
import ../store
import ../words
import ./asking
import ./frame { Buttons, Frame }

type Batch = Int where 1 <= it <= 100, "Add from 1 to 100 at a time."

table first_place(space: Space) -> Place {
  :room => Place { name: "Room 101", capacity: 4 }
  :bus  => Place { name: "Bus 1", capacity: 45 }
}

pub view NewPlaces(venue: Venue) {
  live plan = store.trip.plan(venue)
  live latest = @plan.places.values().last() else first_place(venue.space())
  live proposed = Place {
    name: numbering.free_names(@plan, @latest.name, 1)[0],
    capacity: @latest.capacity,
  }

  fn add(name: Name, capacity: Capacity, is_step_free: Bool = false, count: Batch) {
    edits.add_places(venue, Place { name: web.trimmed(name), capacity, is_step_free }, count)
    asking.close()
  }

  <Frame title="Add {venue.space().plural}{words.in_hotel(store.trip, venue)}">
    <form on.submit={add(form)}>
      <label>
        "How many"
        <input
          aria-label="How many"
          name="count"
          inputmode="numeric"
          autocomplete="off"
          autofocus
          value="1"
        />
        <small>"Their names count up from this one, past any that are taken."</small>
      </label>
      <PlaceFields space={venue.space()} place={@proposed}/>
      <Buttons accept="Add"/>
    </form>
  </Frame>
}

pub view EditPlace(venue: Venue, id: PlaceId) {
  var problem: Text? = none

  fn save(name: Name, capacity: Capacity, is_step_free: Bool = false) {
    place = Place { name: web.trimmed(name), capacity, is_step_free }
    if numbering.place_named(store.trip.plan(venue), place.name) is some(other) and other != id {
      @problem = "Another {venue.space().name} has that name."
    } else if edits.update_place(asking.trip_id, venue, id, place) == :refused {
      in_use = words.slots(store.trip.plan(venue).head_count(id), venue.space())
      @problem = "It has {in_use} in use. Move someone out first."
    } else {
      asking.close()
    }
  }

  saved = store.trip.plan(venue).places.get(id) else return

  <Frame title="Edit {saved.name}{words.in_hotel(store.trip, venue)}">
    <form on.submit={save(form)}>
      <PlaceFields space={venue.space()} place={saved}/>
      if @problem is some(message) { <p class="danger" role="alert">{message}</p> }
      <Buttons accept="Save"/>
    </form>
  </Frame>
}

view PlaceFields(space: Space, place: Place) {
  <label>"Name" <input name="name" autocomplete="off" value={place.name}/></label>
  <label>
    if space == :room { "Beds" } else { "Seats" }
    <input name="capacity" inputmode="numeric" autocomplete="off" value={place.capacity}/>
  </label>
  if space == :room {
    <label>
      <input type="checkbox" name="is_step_free" checked={place.is_step_free}/>"Step-free"
    </label>
  }
}
