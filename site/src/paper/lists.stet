// The lists, as they're shown and printed.
import icons { Icon }
import ../focus
import ../rules/listing { Roll }
import ../rules/problems
import ../rules/standing
import ../rules/web { Space, TravelerId }
import ../store
import ../words

pub action print() {
  skip if running

  focus.show(:lists)
  await next_draw()
  Window.print()
}

pub view Lists() {
  <div class="lists">
    <div class="print-bar">
      <p class="note">"Rooms, buses and unmet wishes each print on their own sheets."</p>
      <button class="primary" on.click={print()}><Icon name={icons.printer}/>"Print"</button>
    </div>
    <Sheet title="Rooming list"><Rolls space={:room}/></Sheet>
    <Sheet title="Bus lists"><Rolls space={:bus}/></Sheet>
    <Sheet title="Wishes left unmet">
      for space in Space.all { <UnmetWishes space={space}/> }
    </Sheet>
  </div>
}

view Sheet(title: Str, children: view()) {
  <article class="paper" aria-label={title}>
    <header><h2>{title}</h2><p>{store.trip.name}</p></header>
    children()
  </article>
}

view Rolls(space: Space) {
  live rolls = listing.rolls(store.trip, space)

  <Warnings space={space}/>
  <div class="rolls {space.name}">
    for roll in @rolls key roll.place {
      if roll.place is not none { <PlaceRoll space={space} roll={roll}/> }
    }
  </div>
  if @rolls.last() is some(roll) { <UnplacedRoll space={space} roll={roll}/> }
}

// Whoever is handed the list should know what has been broken by hand.
view Warnings(space: Space) {
  for pair in standing.broken_ties(store.trip, space) key pair {
    <p class="caution">
      "{words.both(store.trip, pair)} {words.need(:must, space)}. {words.where_both_are(store.trip, space, pair)}"
    </p>
  }
  for at, problem in problems.all(store.trip) key at {
    if space == :room and problem is :breached(id, breach) {
      <p class="caution">
        "{words.place(store.trip, :room, id)}: {words.breach(store.trip, breach)}."
      </p>
    }
  }
}

view PlaceRoll(space: Space, roll: Roll) {
  live other_space: Space = if space == :room { :bus } else { :room }

  id = roll.place else return
  place = store.trip.plan(space).places.get(id) else return

  <section class="roll" aria-label={place.name}>
    <header>
      <h3>{place.name}</h3><small>{words.occupancy(roll.travelers.size, place, space)}</small>
    </header>
    <ol>
      for traveler in roll.travelers key traveler {
        <Line id={traveler} remark={words.whereabouts(store.trip, @other_space, traveler)}/>
      }
    </ol>
  </section>
}

view UnplacedRoll(space: Space, roll: Roll) {
  live barriers = listing.barriers(store.trip, space)

  if roll.travelers.is_empty() {
    <p class="note">"Everyone has a {space.slot}."</p>
  } else {
    <section class="roll unplaced" aria-label="Without a {space.slot}">
      <header>
        <h3>"Unplaced"</h3><small>"{roll.travelers.size} without a {space.slot}"</small>
      </header>
      <ol>
        for id in roll.travelers key id {
          <Line
            id={id}
            remark={
              if @barriers.get(id) is some(it) { words.barrier(store.trip, space, it) } else { "" }
            }
          />
        }
      </ol>
    </section>
  }
}

view Line(id: TravelerId, remark: Str) {
  traveler = store.trip.web.travelers.get(id) else return

  <li>
    <span><b>{traveler.name}</b>" "<small>{words.description(traveler)}</small></span>
    <small class="remark">{remark}</small>
  </li>
}

view UnmetWishes(space: Space) {
  live unmet = listing.unmet(store.trip, space)

  <section class="roll" aria-label="Unmet {space.name} wishes">
    <header>
      <h3>"Would like to share a {space.name}"</h3><small>"{@unmet.size} unmet"</small>
    </header>
    <ol>
      for wish in @unmet {
        <li>
          <b>{words.both(store.trip, wish.pair)}</b>
          <small class="remark">{words.why_unmet(store.trip, space, wish)}</small>
        </li>
      }
    </ol>
  </section>
}
