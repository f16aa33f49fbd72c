// The dialog that renames the trip, saves it to a file, or replaces it with another.
import browser
import icons { Icon }
import json
import uploads
import widgets/dialog
import ../edits
import ../rules/example
import ../rules/numbering
import ../rules/trip { Trip }
import ../rules/web { Name }
import ../store
import ../words
import ./asking
import ./frame { Frame }

pub view EditTrip() {
  var problem: Text? = none

  // Until something is typed, the field follows another tab's change.
  var typed: Text? = none
  live new_name = web.name_from(@typed else "")

  // What was typed was meant for the trip that was open then.
  task forget_typed {
    restart on store.trip.id

    @typed = none
  }

  fn rename(name: Name) {
    edits.rename_trip(web.trimmed(name))
    asking.close()
  }

  fn save_file() {
    if @new_name is some(name) { edits.rename_trip(name) }
    @typed = none
    Files.download(File([json.encode(store.trip)], "{store.trip.name}.json"))
  }

  action open_file(file: File) {
    skip if running

    @problem = none
    text = await Files.read_text(file)
    opened = json.try_decode<Trip>(text else "") else {
      @problem = "That file isn't a trip that this page can read."
      return
    }

    for venue in opened.venues() {
      name = numbering.repeated_name(opened.plan(venue)) else continue
      @problem = "That file has two {venue.space().plural} named “{name}”{words.in_hotel(opened, venue)}, so their lists couldn't be told apart."
      return
    }

    offer(opened)
  }

  <Frame title="This trip">
    <form on.submit={rename(form)}>
      <label>
        "Name"
        <input
          name="name"
          autocomplete="off"
          value={@typed else "{store.trip.name}"}
          on.input={@typed = value}
        />
      </label>
      <p class="note">
        "It's kept in this browser only. Save a file to back it up or to pass it on."
      </p>
      <div class="halves">
        <button type="button" on.click={save_file()}>
          <Icon name={icons.download}/>"Save a file"
        </button>
        <uploads.FileButton
          accept=".json"
          multiple={false}
          on.files={for file in value { open_file(file) }}
        >
          <Icon name={icons.folder_open}/>"Open a file"
        </uploads.FileButton>
        <button type="button" on.click={begin(Trip(@new_name else "New trip"))}>
          <Icon name={icons.file_plus}/>"Start a new trip"
        </button>
        <button type="button" on.click={begin(example.trip())}>
          <Icon name={icons.users}/>"Load the example"
        </button>
      </div>
      if @problem is some(message) { <p class="danger" role="alert">{message}</p> }
      <footer><button class="primary">"Done"</button></footer>
    </form>
  </Frame>
}

// The rules are the agency's, so they outlast a trip. Only a file brings its own.
fn begin(take next: Trip) {
  next.rules = store.trip.rules
  offer(next)
}

action offer(next: Trip) {
  skip if running

  detail = "Undo can bring it back only until this page is closed, so save a file to keep it."
  if await dialog.confirm(
    "Replace “{store.trip.name}”?",
    detail: detail,
    accept: "Replace",
    is_destructive: true,
  ) {
    edits.replace_trip(next)
    asking.close()
  }
}
