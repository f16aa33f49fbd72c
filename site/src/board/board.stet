// The drawing that the agent works on.
import ../focus
import ../store
import ./layers { Halos, Person, Thread }
import ./scene
import ./strands
import ./zones { ZoneShape }

live drawn = match focus.screen.space {
  some(space) => scene.of_plan(store.trip, space)
  none => scene.of_web(store.trip)
}

live threads = match focus.screen.space {
  some(space) => strands.of_plan(store.trip, space, @drawn.points)
  none => strands.of_web(store.trip)
}

pub view Board() {
  live frame = @drawn.bounds

  <svg
    id="board"
    role="group"
    aria-label="Board"
    viewBox="{@frame.x} {@frame.y} {@frame.width} {@frame.height}"
  >
    if focus.screen.space is some(space) {
      for zone in @drawn.zones key zone.place { <ZoneShape space={space} zone={zone}/> }
    } else {
      <Halos space={:bus} points={@drawn.points}/>
      <Halos space={:room} points={@drawn.points}/>
    }
    for strand in @threads key (strand.pair, strand.space) {
      from = @drawn.points.get(strand.pair.first) else continue
      to = @drawn.points.get(strand.pair.second) else continue
      <Thread strand={strand} from={from} to={to}/>
    }
    for id in store.trip.everyone() key id {
      point = @drawn.points.get(id) else continue
      <Person id={id} at={point}/>
    }
  </svg>
}
