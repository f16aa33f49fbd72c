// The side panel for one tie.
import icons { Icon }
import ../edits
import ../rules/standing
import ../rules/web { Need, Pair, Relation, Space, Tie }
import ../store
import ../words
import ./heading { Heading }

pub view TiePanel(pair: Pair) {
  tie = store.trip.web.ties.get(pair) else return

  <section>
    <Heading>{words.both(store.trip, pair)}</Heading>
    <h3>"They are"</h3>
    <div class="segmented even" role="group" aria-label="Relation">
      for relation in Relation.all {
        <button aria-pressed={tie.relation == relation} on.click={edits.relate(pair, relation)}>
          {words.relation(relation)}
        </button>
      }
    </div>
  </section>
  for space in Space.all { <NeedChoice pair={pair} tie={tie} space={space}/> }
  <button class="ghost danger" on.click={edits.untie(pair)}>
    <Icon name={icons.scissors}/>"Remove this tie"
  </button>
}

table need_label(need: Need) -> Str {
  :must => "Must"
  :wish => "Would like"
  :free => "No need"
}

view NeedChoice(pair: Pair, tie: Tie, space: Space) {
  <section>
    <h3>"Sharing a {space.name}"</h3>
    <div class="segmented even" role="group" aria-label="Sharing a {space.name}">
      for need in Need.all.reversed() {
        <button
          aria-label="{space.title}: {need_label(need)}"
          aria-pressed={tie.need(space) == need}
          on.click={edits.set_need(pair, space, need)}
        >
          {need_label(need)}
        </button>
      }
    </div>
    if standing.demand(store.trip, tie, space) != tie.need(space) {
      <p class="note">
        "They must share a bus anyway, since those who must share a room ride together."
      </p>
    }
    for venue in store.trip.venues().filter(it => it.space() == space) key venue {
      <p class="note">
        {words.labeled(store.trip, venue, words.where_both_are(store.trip, venue, pair))}
      </p>
    }
  </section>
}
