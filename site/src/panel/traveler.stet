// The side panel for one traveler, or for several.
import icons { Icon }
import ../board/figure { Figure }
import ../dialogs/asking
import ../edits
import ../focus
import ../rules/web { Space, Tie, TravelerId }
import ../store
import ../words
import ./heading { Heading }
import ./placing { Placing }

pub view TravelerPanel(id: TravelerId) {
  live ties = store.trip.web.ties.filter((pair, _) => pair.has(id))

  traveler = store.trip.web.travelers.get(id) else return

  <section>
    <Heading>{traveler.name}</Heading>
    <div class="profile">
      <svg viewBox="-30 -30 60 60" aria-hidden="true">
        <Figure traveler={traveler} is_elder={store.trip.rules.is_elder(store.trip.web, id)}/>
      </svg>
      <p>{words.description(traveler)}</p>
      <button class="ghost small" on.click={asking.ask(:traveler(id))}>
        <Icon name={icons.pencil}/>"Edit"
      </button>
      <button class="ghost small danger" on.click={edits.remove_travelers([id])}>
        <Icon name={icons.trash_2}/>"Remove"
      </button>
    </div>
  </section>
  <section>
    <h3>"Ties"</h3>
    if @ties.is_empty() {
      <p class="note">"None yet. Take a pen from above the board to draw one."</p>
    }
    for pair, tie in @ties key pair {
      <button class="plain entry" on.click={focus.select(:tie(pair))}>
        <b>{words.name(store.trip, pair.other_than(id))}</b>
        <small>{summary(tie)}</small>
      </button>
    }
  </section>
  <Placing/>
}

fn summary(tie: Tie) -> Text {
  needs = Space.all
    .filter(space => tie.need(space) != :free)
    .map(space => words.need(tie.need(space), space))
  (["{words.relation(tie.relation)}"] + needs).join(", ")
}

pub view GroupPanel(ids: List<TravelerId>) {
  <section>
    <Heading>"{ids.size} circled"</Heading>
    <p class="note">
      "{words.names(store.trip, ids)}. "
      <button class="link" on.click={edits.remove_travelers(ids)}>"Remove from the trip"</button>
    </p>
  </section>
  <Placing/>
}
