// The lists, as they're shown and printed.
import icons { Icon }
import ../focus
import ../rules/listing { Roll }
import ../rules/venue { Venue }
import ../rules/web { TravelerId }
import ../store
import ../words

pub action print() {
  skip if running

  focus.show(:lists)
  await next_draw()
  Window.print()
}

pub view Lists() {
  <div class="lists">
    <div class="print-bar">
      <p class="note">"Rooms, buses and unmet wishes each print on their own sheets."</p>
      <button class="primary" on.click={print()}><Icon name={icons.printer}/>"Print"</button>
    </div>
    for id in store.trip.hotels.keys() key id {
      <Sheet title={words.labeled(store.trip, :hotel(id), "Rooming list")}>
        <Rolls venue={:hotel(id)}/>
      </Sheet>
    }
    <Sheet title="Bus lists"><Rolls venue={:bus}/></Sheet>
    <Sheet title="Wishes left unmet">
      for venue in store.trip.venues() key venue { <UnmetWishes venue={venue}/> }
    </Sheet>
  </div>
}

view Sheet(title: Str, children: view()) {
  <article class="paper" aria-label={title}>
    <Heading><h2>{title}</h2><p>{store.trip.name}</p></Heading>
    children()
  </article>
}

// On paper, it's repeated on each page that its sheet or its roll runs on to.
view Heading(children: view()) {
  <div class="heading"><header>children()</header></div>
}

view Rolls(venue: Venue) {
  live rolls = listing.rolls(store.trip, venue)

  <Warnings venue={venue}/>
  <div class="rolls {venue.space().name}">
    for roll in @rolls key roll.place {
      if roll.place is not none { <PlaceRoll venue={venue} roll={roll}/> }
    }
  </div>
  if @rolls.last() is some(roll) { <UnplacedRoll venue={venue} roll={roll}/> }
}

// Whoever is handed the list should know what has been broken by hand.
view Warnings(venue: Venue) {
  for at, problem in store.all_problems key at {
    if problem.venue() != venue { continue }
    match problem {
      :broken(_, pair) => {
        <p class="caution">
          "{words.both(store.trip, pair)} {words.need(:must, venue.space())}. {words.where_both_are(store.trip, venue, pair)}"
        </p>
      }
      :breached(_, id, breach) => {
        <p class="caution">
          "{words.place(store.trip, venue, id)}: {words.breach(store.trip, breach)}."
        </p>
      }
      else => {}
    }
  }
}

view PlaceRoll(venue: Venue, roll: Roll) {
  // A room's list gives each guest's bus, and a bus's gives each rider's room in every hotel.
  live others = store.trip.venues().filter(other => other.space() != venue.space())

  id = roll.place else return
  place = store.trip.plan(venue).places.get(id) else return

  <section class="roll" aria-label={place.name}>
    <Heading>
      <h3>{place.name}</h3>
      <small>{words.occupancy(roll.travelers.size, place, venue.space())}</small>
    </Heading>
    <ol>
      for traveler in roll.travelers key traveler {
        <Line id={traveler}>
          for other in @others key other {
            <span>
              {words.labeled(store.trip, other, words.whereabouts(store.trip, other, traveler))}
            </span>
          }
        </Line>
      }
    </ol>
  </section>
}

view UnplacedRoll(venue: Venue, roll: Roll) {
  live barriers = listing.barriers(store.trip, venue)

  if roll.travelers.is_empty() {
    <p class="note">"Everyone has a {venue.space().slot}."</p>
  } else {
    <section class="roll unplaced" aria-label="Without a {venue.space().slot}">
      <Heading>
        <h3>"Unplaced"</h3><small>"{roll.travelers.size} without a {venue.space().slot}"</small>
      </Heading>
      <ol>
        for id in roll.travelers key id {
          <Line id={id}>
            if @barriers.get(id) is some(it) { {words.barrier(store.trip, venue.space(), it)} }
          </Line>
        }
      </ol>
    </section>
  }
}

view Line(id: TravelerId, children: view()) {
  traveler = store.trip.web.travelers.get(id) else return

  <li>
    <span><b>{traveler.name}</b>" "<small>{words.description(traveler)}</small></span>
    <small class="remark">children()</small>
  </li>
}

view UnmetWishes(venue: Venue) {
  live unmet = listing.unmet(store.trip, venue)
  live there = words.in_hotel(store.trip, venue)

  <section class="roll" aria-label="Unmet {venue.space().name} wishes{@there}">
    <Heading>
      <h3>"Would like to share a {venue.space().name}{@there}"</h3>
      <small>"{@unmet.size} unmet"</small>
    </Heading>
    <ol>
      for wish in @unmet {
        <li>
          <b>{words.both(store.trip, wish.pair)}</b>
          <small class="remark">{words.why_unmet(store.trip, venue, wish)}</small>
        </li>
      }
    </ol>
  </section>
}
