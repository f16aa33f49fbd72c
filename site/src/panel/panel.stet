// The panel beside the board, which is about whatever is selected.
import ../focus
import ../store
import ../words
import ./heading { Heading }
import ./tie { TiePanel }
import ./overview { Overview }
import ./placing { Placing }

pub view SidePanel() {
  <aside class="side-panel" aria-label="Details" tabindex="-1">
    match focus.selection {
      :nothing => <Overview/>
      :tie(pair) => <TiePanel pair={pair}/>
      :travelers(ids) => {
        <section>
          <Heading>"{ids.size} circled"</Heading>
          <p>{words.names(store.trip, ids.keys())}</p>
        </section>
        <Placing/>
      }
    }
  </aside>
}
