// The dialogs that add one traveler, and change one.
import ../edits
import ../rules/web { Age, Name, Sex, Spot, Traveler, TravelerId }
import ../store
import ./asking
import ./frame { Buttons, Frame }

pub view NewTraveler(spot: Spot?) {
  <Frame title="Add a traveler">
    <TravelerForm accept="Add" on.save={edits.add_traveler(value, spot)}/>
  </Frame>
}

pub view EditTraveler(id: TravelerId) {
  traveler = store.trip.web.travelers.get(id) else return

  <Frame title="Edit {traveler.name}">
    <TravelerForm
      saved={traveler}
      accept="Save"
      on.save={_ = edits.update_traveler(asking.trip_id, id, value)}
    />
  </Frame>
}

view TravelerForm(accept: Str, saved: Traveler? = none, on.save: Traveler) {
  fn save(name: Name, sex: Sex, age: Age, uses_wheelchair: Bool) {
    on.save(Traveler { name: web.trimmed(name), sex, age, uses_wheelchair })
    asking.close()
  }

  // allow(unchecked-edit): a field that hasn't been touched follows another tab's change.
  <form on.submit={save(form)}>
    <label>
      "Name" <input name="name" autocomplete="off" autofocus value={saved?.name else ""}/>
    </label>
    <label>
      "Age" <input name="age" inputmode="numeric" autocomplete="off" value={saved?.age}/>
    </label>
    <fieldset class="row" name="sex" aria-label="Sex">
      <label>
        <input type="radio" name="sex" value="woman" required checked={saved?.sex == :woman}/>
        "Woman"
      </label>
      <label>
        <input type="radio" name="sex" value="man" required checked={saved?.sex == :man}/>"Man"
      </label>
    </fieldset>
    <label>
      <input type="checkbox" name="uses_wheelchair" checked={saved?.uses_wheelchair else false}/>
      "Uses a wheelchair"
    </label>
    <Buttons accept={accept}/>
  </form>
}
