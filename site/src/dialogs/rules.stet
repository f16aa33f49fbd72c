// The dialog for the agency's rooming rules.
import ../edits
import ../rules/plan { Capacity }
import ../rules/rooming { Mixing, Rules }
import ../rules/web { Age }
import ../store
import ./asking
import ./frame { Buttons, Frame }

pub view EditRules() {
  live rules = store.trip.rules

  fn save(
    mixing: Mixing,
    elder_age: Age,
    most_elders: Capacity?,
    wheelchairs_need_step_free: Bool,
    roommates_ride_together: Bool,
  ) {
    edits.set_rules(Rules {
      mixing,
      elder_age,
      most_elders,
      wheelchairs_need_step_free,
      roommates_ride_together,
    })

    asking.close()
  }

  <Frame title="Rooming rules">
    <form on.submit={save(form)}>
      <p class="note">
        "Suggestions always keep these. If you break one by hand, the page points it out."
      </p>
      <fieldset name="mixing">
        <legend>"A man and a woman may share a room"</legend>
        for mixing in Mixing.all {
          <label>
            <input
              type="radio"
              name="mixing"
              value={mixing.name}
              checked={@rules.mixing == mixing}
            />
            {mixing.label}
          </label>
        }
      </fieldset>
      <div class="halves">
        <label>
          "Elders are aged from"
          <input name="elder_age" inputmode="numeric" value={@rules.elder_age}/>
        </label>
        <label>
          "Most elders in a room"
          <input
            name="most_elders"
            inputmode="numeric"
            placeholder="No limit"
            value={@rules.most_elders}
          />
        </label>
      </div>
      <label>
        <input
          type="checkbox"
          name="wheelchairs_need_step_free"
          checked={@rules.wheelchairs_need_step_free}
        />
        "A wheelchair needs a step-free room"
      </label>
      <label>
        <input
          type="checkbox"
          name="roommates_ride_together"
          checked={@rules.roommates_ride_together}
        />
        "Those who must share a room must share a bus too"
      </label>
      <Buttons accept="Save"/>
    </form>
  </Frame>
}
