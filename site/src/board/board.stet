// The drawing that the agent works on.
import ../store
import ./layers { Halos, Person, Thread }
import ./scene
import ./strands

live drawn = scene.of_web(store.trip)
live threads = strands.of_web(store.trip)

pub view Board() {
  live frame = @drawn.bounds

  <svg
    id="board"
    role="group"
    aria-label="Board"
    viewBox="{@frame.x} {@frame.y} {@frame.width} {@frame.height}"
  >
    <Halos space={:bus} points={@drawn.points}/>
    <Halos space={:room} points={@drawn.points}/>
    for strand in @threads key (strand.pair, strand.space) {
      from = @drawn.points.get(strand.pair.first) else continue
      to = @drawn.points.get(strand.pair.second) else continue
      <Thread strand={strand} from={from} to={to}/>
    }
    for id, point in @drawn.points key id { <Person id={id} at={point}/> }
  </svg>
}
