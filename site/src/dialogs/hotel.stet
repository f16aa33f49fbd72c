// The dialogs that add a hotel, and rename one.
import ../edits
import ../rules/venue { HotelId }
import ../rules/web { Name }
import ../store
import ../words
import ./asking
import ./frame { Buttons, Frame }

pub view NewHotel(shown: HotelId) {
  var is_refused = false

  fn add(name: Name, copies_rooms: Bool) {
    copied: HotelId? = if copies_rooms { shown } else { none }
    @is_refused = not edits.add_hotel(web.trimmed(name), copied)
    if not @is_refused { asking.close() }
  }

  <Frame title="Add a hotel">
    <form on.submit={add(form)}>
      <label>"Name" <input name="name" autocomplete="off" autofocus/></label>
      <label>
        <input type="checkbox" name="copies_rooms"/>
        "Start with empty copies of the rooms in {words.hotel(store.trip, shown)}"
      </label>
      if @is_refused { <NameIsTaken/> }
      <Buttons accept="Add"/>
    </form>
  </Frame>
}

pub view RenameHotel(id: HotelId) {
  var is_refused = false

  fn save(name: Name) {
    @is_refused = edits.rename_hotel(asking.trip_id, id, web.trimmed(name)) == :refused
    if not @is_refused { asking.close() }
  }

  saved = store.trip.hotels.get(id) else return

  <Frame title="Rename {saved.name}">
    <form on.submit={save(form)}>
      <label>"Name" <input name="name" autocomplete="off" autofocus value={saved.name}/></label>
      if @is_refused { <NameIsTaken/> }
      <Buttons accept="Save"/>
    </form>
  </Frame>
}

view NameIsTaken() {
  <p class="danger" role="alert">"Another hotel has that name."</p>
}
