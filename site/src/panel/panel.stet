// The panel beside the board, which is about whatever is selected.
import ../focus
import ./place { PlacePanel }
import ./tie { TiePanel }
import ./overview { Overview }
import ./traveler { GroupPanel, TravelerPanel }

pub view SidePanel() {
  <aside class="side-panel" aria-label="Details" tabindex="-1">
    match focus.selection {
      :nothing => <Overview/>
      :place(venue, id) => <PlacePanel venue={venue} id={id}/>
      :tie(pair) => <TiePanel pair={pair}/>
      :travelers(ids) if ids.size == 1 => <TravelerPanel id={ids.key_at(0)}/>
      :travelers(ids) => <GroupPanel ids={ids.keys()}/>
    }
  </aside>
}
