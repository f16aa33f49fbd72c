// The panel beside the board, which is about whatever is selected.
import icons { Icon }
import ../focus
import ../store
import ../words
import ./overview { Overview }
import ./placing { Placing }

pub view SidePanel() {
  <aside class="side-panel" aria-label="Details" tabindex="-1">
    match focus.selection {
      :nothing => <Overview/>
      :travelers(ids) => {
        <section>
          <Heading>"{ids.size} circled"</Heading>
          <p>{words.names(store.trip, ids.keys())}</p>
        </section>
        <Placing/>
      }
    }
  </aside>
}

view Heading(children: view()) {
  <header>
    <h2>children()</h2>
    <button class="small" on.click={focus.select(:nothing)}>
      <Icon name={icons.check}/>"Done"
    </button>
  </header>
}
