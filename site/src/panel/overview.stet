// The side panel while nothing is selected: suggestions, the figures, and what's left to do.
import icons { Icon }
import ../dialogs/asking
import ../edits
import ../focus
import ../rules/example
import ../rules/listing
import ../rules/roommates
import ../rules/standing
import ../rules/venue { HotelId, Venue }
import ../rules/web { Pair, Space }
import ../store
import ../suggesting
import ../words
import ./attention { Attention }
import ./legend { Legend }

pub view Overview() {
  if store.trip.name == example.title {
    <p class="note">
      "This group is made up, for you to try things on. "
      <button class="link" on.click={asking.ask(:trip)}>"Begin your own"</button>
    </p>
  }
  <Suggestions/>
  <Figures/>
  <Attention/>
  for venue in store.trip.venues() key venue { <UnmetWishes venue={venue}/> }
  <Legend/>
}

view Suggestions() {
  live venues = store.trip.venues().filter(venue => focus.scope.covers(venue))
  live what = focus.screen.space?.plural else "rooms and buses"
  live placed = @venues.sum(venue => store.trip.plan(venue).seats.size)
  live wanted = @venues.size * store.trip.web.travelers.size

  live needs_mending = store.all_problems.any(problem => match problem {
    :broken(venue, _) => focus.scope.covers(venue)
    :breached(hotel, _, _) => focus.scope.covers(:hotel(hotel))
    else => false
  })

  <section>
    <button
      class="primary"
      disabled={@wanted == 0}
      on.click={suggesting.arrange(focus.scope, :afresh)}
    >
      <Icon name={icons.sparkles}/>"Suggest {@what}"
    </button>
    if @placed > 0 {
      <div class="halves">
        <button
          data-tip="Leave who's placed where they are, unless that breaks a tie or a rule"
          disabled={@placed == @wanted and not @needs_mending}
          on.click={suggesting.arrange(focus.scope, :around_those_placed)}
        >
          "Place the rest"
        </button>
        <button on.click={edits.unplace_everyone(focus.scope)}>"Unplace everyone"</button>
      </div>
    }
  </section>
}

view Figures() {
  <div class="halves">
    for space in Space.all { <Figure venue={focus.venue_for(space)}/> }
    if store.trip.hotel_before(:hotel(focus.hotel)) is some(id) { <Roommates before={id}/> }
  </div>
}

view Roommates(before: HotelId) {
  live previous = store.trip.plan(:hotel(before))
  live pairs = Int(roommates.pairs_in(@previous))
  live kept = roommates.kept(@previous, store.trip.plan(:hotel(focus.hotel)))

  <p class="note roommates">
    "{@kept} of {@pairs.with_noun("pair", "pairs")} of roommates kept from {words.hotel(store.trip, before)}"
  </p>
}

view Figure(venue: Venue) {
  live travelers = store.trip.web.travelers.size
  live placed = store.trip.plan(venue).seats.size
  live wishes = standing.wishes(store.trip, venue.space()).size
  live met = @wishes - standing.unmet_wishes(store.trip, venue).size

  <div class="tally {venue.space().name}">
    <p>
      <b>"{@placed} of {@travelers}"</b>
      " have a {venue.space().slot}{words.in_hotel(store.trip, venue)}"
    </p>
    <div class="bar"><div style.width="{@placed * 100 / max(@travelers, 1)}%"></div></div>
    <small>"{@met} of {@wishes.with_noun("wish", "wishes")} met"</small>
  </div>
}

// Until a plan is begun, all of its wishes are unmet, and there's no news in that.
view UnmetWishes(venue: Venue) {
  live unmet = listing.unmet(store.trip, venue)

  fn show(pair: Pair) {
    focus.go_to(venue)
    focus.select(:tie(pair))
  }

  if store.trip.plan(venue).seats.is_empty() or @unmet.is_empty() { return }
  <section>
    <h2>"{venue.space().title} wishes left unmet{words.in_hotel(store.trip, venue)}"</h2>
    for wish in @unmet {
      <button class="plain entry" on.click={show(wish.pair)}>
        <b>{words.both(store.trip, wish.pair)}</b>
        <small>{words.why_unmet(store.trip, venue, wish)}</small>
      </button>
    }
  </section>
}
