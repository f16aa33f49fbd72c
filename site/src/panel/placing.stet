// The rooms or buses that the selected travelers could go in, and what each would break.
import ../edits
import ../focus { Aim }
import ../rules/plan { PlaceId }
import ../rules/standing { Outcome }
import ../rules/web { Space }
import ../store
import ../words

data Choice { key id: PlaceId, outcome: Outcome }

// Those that would hold the group, with the least harmful first.
live choices = store.trip.plan(focus.venue).places
  .map((id, _) => Choice {
    id,
    outcome: standing.preview(store.trip, focus.venue, focus.group, id),
  })
  .filter(choice => choice.outcome.fits)
  .sorted_by(choice => harm(choice.outcome))

fn harm(outcome: Outcome) -> (Size, Size) {
  (outcome.cut.firm.size + outcome.breaches.size, outcome.cut.wished.size)
}

pub view Placing() {
  live space = focus.space
  live plan = store.trip.plan(focus.venue)
  live whole_units = store.trip.units(@space)
    .filter(unit => unit.members.any(id => focus.group.has(id)))
    .flat_map(unit => unit.members)
  live left_out = @whole_units.filter(id => not focus.group.has(id))

  <section>
    <header>
      <h3>"Put in a {@space.name}{words.in_hotel(store.trip, focus.venue)}"</h3>
      if focus.screen.space is none { <SpaceSwitch/> }
    </header>
    // The note keeps its room when it's shorter, so that no choice slides under the pointer.
    <p class="note bound">
      if @left_out.is_empty() {
        "No firm tie binds anyone else to this {@space.name}."
      } else {
        "Firm ties also bind {words.names(store.trip, @left_out)}. "
        <button class="link" on.click={focus.select_all(copy @whole_units)}>
          "Take them along"
        </button>
      }
    </p>
    if @choices.is_empty() {
      <p class="note">"No {@space.name} has {words.slots(focus.group.size, @space)} free."</p>
    }
    <div class="choices">
      for choice in @choices { <PlaceButton choice={choice}/> }
    </div>
    if focus.group.any(id => @plan.seats.has(id)) {
      <div class="leaving">
        <AimButton aim={:unplaced}>"Take out of their {@space.name}"</AimButton>
        <Verdict outcome={standing.preview(store.trip, focus.venue, focus.group, none)}/>
      </div>
    }
  </section>
}

view SpaceSwitch() {
  <div class="segmented" role="group" aria-label="Place in">
    for space in Space.all {
      <button class="small" aria-pressed={focus.space == space} on.click={focus.work_on(space)}>
        {space.title}
      </button>
    }
  </div>
}

view PlaceButton(choice: Choice) {
  live plan = store.trip.plan(focus.venue)
  live is_current = focus.group.all(id => @plan.place_of(id) == choice.id)
  live others = store.trip.list(focus.venue, choice.id).filter(id => not focus.group.has(id))

  place = @plan.places.get(choice.id) else return

  <AimButton aim={:place(choice.id)} class="plain choice" aria-pressed={@is_current}>
    <b>{place.name}</b>
    <span class="free">
      if @is_current { "here now" } else { "{place.capacity - @plan.head_count(choice.id)} free" }
    </span>
    if not @others.is_empty() { <small>"With {words.names(store.trip, @others)}"</small> }
    <Verdict outcome={choice.outcome}/>
  </AimButton>
}

view Verdict(outcome: Outcome) {
  <small class="verdict" class.harmful={harm(outcome).0 > 0} class.pity={harm(outcome).1 > 0}>
    {words.outcome(store.trip, focus.space, outcome)}
  </small>
}

// The board shows what this would break, for as long as the pointer or the focus is on it.
view AimButton(aim: Aim, children: view(), ...button) {
  fn move() {
    edits.move(focus.venue, copy focus.group, aim.place_id())
    focus.aim_at(none)
  }

  <button
    on.click={move()}
    on.pointerenter={focus.aim_at(aim)}
    on.pointerleave={focus.aim_at(none)}
    on.focus={focus.aim_at(aim)}
    on.blur={focus.aim_at(none)}
    ...
  >
    children()
  </button>
}
