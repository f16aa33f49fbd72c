// The side panel while nothing is selected: suggestions, the figures, and what's left to do.
import icons { Icon }
import ../dialogs/asking
import ../edits
import ../focus
import ../rules/example
import ../rules/listing
import ../rules/standing
import ../rules/web { Space }
import ../store
import ../words
import ./attention { Attention }
import ./legend { Legend }

pub view Overview() {
  if store.trip.name == example.title {
    <p class="note">
      "This group is made up, for you to try things on. "
      <button class="link" on.click={asking.ask(:trip)}>"Begin your own"</button>
    </p>
  }
  <Suggestions/>
  <Figures/>
  <Attention/>
  for space in Space.all { <UnmetWishes space={space}/> }
  <Legend/>
}

view Suggestions() {
  live spaces: List<Space> = if focus.screen.space is some(space) { [space] } else { Space.all }
  live what = @spaces.map(space => space.plural).join(" and ")
  live placed = @spaces.sum(space => store.trip.plan(space).seats.size)
  live wanted = @spaces.size * store.trip.web.travelers.size

  live needs_mending = attention.found.any(problem => match problem {
    :broken(space, _) => @spaces.has(space)
    :breached(_, _) => @spaces.has(:room)
    else => false
  })

  <section>
    <button class="primary" disabled={@wanted == 0} on.click={edits.suggest_for(@spaces, :afresh)}>
      <Icon name={icons.sparkles}/>"Suggest {@what}"
    </button>
    if @placed > 0 {
      <div class="halves">
        <button
          data-tip="Leave who's placed where they are, unless that breaks a tie or a rule"
          disabled={@placed == @wanted and not @needs_mending}
          on.click={edits.suggest_for(@spaces, :around_those_placed)}
        >
          "Place the rest"
        </button>
        <button on.click={edits.clear(@spaces)}>"Unplace everyone"</button>
      </div>
    }
  </section>
}

view Figures() {
  <div class="halves">
    for space in Space.all { <Figure space={space}/> }
  </div>
}

view Figure(space: Space) {
  live travelers = store.trip.web.travelers.size
  live placed = store.trip.plan(space).seats.size
  live wishes = standing.wishes(store.trip, space).size
  live met = @wishes - standing.unmet_wishes(store.trip, space).size

  <div class="tally {space.name}">
    <p><b>"{@placed} of {@travelers}"</b>" have a {space.slot}"</p>
    <div class="bar"><div style.width="{@placed * 100 / max(@travelers, 1)}%"></div></div>
    <small>"{@met} of {@wishes.with_noun("wish", "wishes")} met"</small>
  </div>
}

// Until a plan is begun, all of its wishes are unmet, and there's no news in that.
view UnmetWishes(space: Space) {
  live unmet = listing.unmet(store.trip, space)

  if store.trip.plan(space).seats.is_empty() or @unmet.is_empty() { return }
  <section>
    <h2>"{space.title} wishes left unmet"</h2>
    for wish in @unmet {
      <button class="plain entry" on.click={focus.select(:tie(wish.pair))}>
        <b>{words.both(store.trip, wish.pair)}</b>
        <small>{words.why_unmet(store.trip, space, wish)}</small>
      </button>
    }
  </section>
}
