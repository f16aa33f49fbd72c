// The cards that say what needs the agent's attention.
import icons { Icon }
import ../board/sight
import ../dialogs/asking
import ../edits
import ../focus { Selection }
import ../rules/problems { Problem }
import ../rules/units { Link, Unit }
import ../rules/venue { Venue }
import ../rules/web { Space }
import ../store
import ../words

pub view Attention() {
  <section id="attention" tabindex="-1">
    <h2>"Needs attention"</h2>
    if store.all_problems.is_empty() {
      <p class="all-well"><Icon name={icons.circle_check}/>"Nothing does."</p>
    }
    for at, problem in store.all_problems key at { <Card problem={problem}/> }
  </section>
}

view Card(problem: Problem) {
  live trip = store.trip
  live there = if problem.venue() is some(venue) { words.in_hotel(@trip, venue) } else { "" }

  // Every trip begins with nobody placed, so that gets a quiet line and no card.
  if problem is :nobody_placed(venue) {
    <p class="note">"Nobody has a {venue.space().slot}{@there} yet."</p>
    return
  }
  <article class="problem" class.mild={problem is :unattended(_) | :needs_adult(_)}>
    match problem {
      :oversized(venue, unit) => <Oversized venue={venue} unit={unit}/>
      :unsuited(_, unit, breach) => {
        <h3>"The rules allow no room{@there} for {words.names(@trip, unit.members)}"</h3>
        <p>{words.barrier(@trip, :room, :rule(breach))}</p>
        if unit.size() > 1 {
          <p>"This chain of ties binds them:"</p>
          <Chain space={:room} unit={unit}/>
        }
      }
      :short(venue, missing) => {
        <h3>"{words.slots(missing, venue.space())} short{@there}"</h3>
        <p>"There are more travelers than the {venue.space().plural} can hold."</p>
        <button
          class="small"
          aria-label="Add {venue.space().plural}{@there} to make up the shortage"
          on.click={add_places(venue)}
        >
          "Add {venue.space().plural}"
        </button>
      }
      :broken(venue, pair) => {
        <h3>"{words.both(@trip, pair)} {words.need(:must, venue.space())}{@there}"</h3>
        <p>{words.where_both_are(@trip, venue, pair)}</p>
      }
      :breached(hotel, id, breach) => {
        <h3>"{words.place(@trip, :hotel(hotel), id)}{@there} breaks a rooming rule"</h3>
        <p>"{words.breach(@trip, breach)}."</p>
      }
      :unplaced(venue, ids) => {
        <h3>
          "{ids.size.with_noun("traveler has", "travelers have")} no {venue.space().slot}{@there}"
        </h3>
        <p>{words.names(@trip, ids)}</p>
      }
      :nobody_placed(_) => {}
      :unattended(id) => {
        <h3>"{words.name(@trip, id)} is an elder traveling alone"</h3>
        <p>"No firm tie keeps a relative or a helper near."</p>
      }
      :needs_adult(id) => {
        <h3>"{words.name(@trip, id)} needs a younger adult near"</h3>
        <p>
          "No firm tie keeps a relative or a helper near who is {problems.adult_age} or more and isn't an elder."
        </p>
      }
    }
    if subject(problem) is some(selection) {
      <button class="link" on.click={show(problem, selection)}>"Show on the board"</button>
    }
  </article>
}

// An oversized unit is marked on the board already.
fn subject(problem: Problem) -> Selection? {
  match problem {
    :unsuited(_, unit, _) => :travelers(Set.of(unit.members))
    :broken(_, pair) => :tie(pair)
    :breached(hotel, id, _) => :place(:hotel(hotel), id)
    :unattended(id) | :needs_adult(id) => :travelers(Set.of([id]))
    :unplaced(_, ids) => :travelers(Set.of(ids))
    :oversized(_, _) | :short(_, _) | :nobody_placed(_) => none
  }
}

fn show(problem: Problem, selection: Selection) {
  focus.go_to(problem.venue())
  focus.show(match problem {
    :breached(_, _, _) | :unplaced(:hotel(_), _) => :rooms
    :unplaced(:bus, _) => :buses
    else => :ties
  })

  focus.select(selection)
  sight.show_all()
}

fn add_places(venue: Venue) {
  focus.go_to(venue)
  asking.ask(:new_places(venue))
}

view Oversized(venue: Venue, unit: Unit) {
  live largest = store.trip.plan(venue).largest_capacity() else 0

  <h3>
    "A unit of {unit.size()} is too large for any {venue.space().name}{words.in_hotel(store.trip, venue)}"
  </h3>
  <p>"The largest has {words.slots(@largest, venue.space())}. This chain of ties binds them:"</p>
  <Chain space={venue.space()} unit={unit} largest={@largest}/>
}

// Where size is all that's wrong, a split is marked as enough if neither part exceeds `largest`.
view Chain(space: Space, unit: Unit, largest: Int? = none) {
  live firm = store.trip.firm_pairs(space)

  <ol class="chain">
    for link in unit.chain key link.pair {
      <ChainLink
        space={space}
        link={link}
        parts={unit.split_without(@firm, link)}
        largest={largest}
      />
    }
  </ol>
}

// `parts` are the sizes that loosening this tie would leave.
view ChainLink(space: Space, link: Link, parts: (Size, Size)?, largest: Int?) {
  live ends = "{words.name(store.trip, link.from)} – {words.name(store.trip, link.to)}"

  <li>
    <div><b>{@ends}</b><small>{words.bond(store.trip, link.pair, space)}</small></div>
    <button
      class="small"
      aria-label="Loosen {@ends}"
      data-tip="Turn this tie into a wish"
      on.click={edits.loosen(link.pair, space)}
    >
      "Loosen"
      if parts is some((near, far)) {
        <span class="parts" class.enough={largest is some(most) and max(near, far) <= most}>
          "{near} + {far}"
        </span>
      } else {
        <span class="parts">"no split"</span>
      }
    </button>
  </li>
}
