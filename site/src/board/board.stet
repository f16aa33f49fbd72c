// The drawing that the agent works on.
import extra/zoomable/buttons
import ../focus
import ../store
import ../words
import ./hotels { HotelBar }
import ./toolbar { Toolbar }
import ./foresight
import ./hand
import ./layers { Halos, Person, Thread }
import ./sight
import ./zones { ZoneShape }

pub view Stage() {
  <div class="stage">
    if focus.screen != :buses { <HotelBar/> }
    <Toolbar/>
    <div class="canvas" on.keydown={hand.press_key(event)}>
      <Board/>
      <Prompt/>
      <buttons.Buttons
        can_zoom_in={sight.can_zoom_in}
        can_zoom_out={sight.is_held}
        on.zoom={sight.zoom(value)}
      />
    </div>
    <p
      class="caption"
      role="status"
      class.told={foresight.caption is not none}
      class.harmful={foresight.is_harmful}
    >
      {foresight.caption else hint()}
    </p>
  </div>
}

// Says how to begin, on a board that has nothing to work with yet.
view Prompt() {
  if focus.screen.space is some(space) {
    if store.trip.plan(focus.venue_for(space)).places.is_empty() {
      <div class="prompt">
        <h2>"There are no {space.plural} yet"</h2><p>"Add those that the agency has booked."</p>
      </div>
    }
  } else if store.trip.web.travelers.is_empty() {
    <div class="prompt">
      <h2>"Nobody is traveling yet"</h2>
      <p>"Double-click the board to draw a traveler, or paste the whole list."</p>
    </div>
  }
}

fn hint() -> Text {
  if focus.tool.need is some(need) {
    asked = words.need(need, focus.space)
    first = hand.first_end
      else return "Drag between two travelers who {asked}, or click one and then the other."
    return "Now click whoever {asked} with {words.name(store.trip, first)}."
  }

  if sight.is_held and sight.frame.width < sight.drawn.bounds.width * 0.8 {
    return "Drag with the right button or two fingers, or press the arrows, to look around."
  }

  if focus.screen.space is some(space) {
    return "Drag a traveler to another {space.name}, or draw a loop round several, to see which ties would break."
  }

  "Draw a loop round some travelers to see which ties a {focus.space.name} of their own would break."
}

view Board() {
  live frame = sight.frame
  live points = hand.points

  task on_appearing { hand.start_afresh() }

  <svg
    id="board"
    class.carrying={hand.gesture is :carrying(_, _, _)}
    role="group"
    aria-label="Board"
    viewBox="{@frame.x} {@frame.y} {@frame.width} {@frame.height}"
    on.pointerdown={hand.press(event)}
    on.pointermove={hand.move(event)}
    on.pointerup={hand.lift(event)}
    on.wheel.prevent={hand.turn_wheel(event)}
    on.contextmenu.prevent={}
    on.dblclick={hand.double_click(event)}
    on.pointercancel={hand.interrupt(event)}
  >
    if focus.layout is some(venue) {
      for zone in sight.drawn.zones key zone.place { <ZoneShape venue={venue} zone={zone}/> }
      <Halos space={venue.space()} points={@points} only_oversized/>
    } else {
      <Halos space={:bus} points={@points}/>
      <Halos space={:room} points={@points}/>
    }
    for strand in sight.threads key (strand.pair, strand.space) {
      from = @points.get(strand.pair.first) else continue
      to = @points.get(strand.pair.second) else continue
      <Thread strand={strand} from={from} to={to}/>
    }
    if hand.gesture is :wiring(id, to) and @points.get(id) is some(from) {
      <path class="wire {focus.space.name} {focus.tool.name}" d="M{from.text()} L{to.text()}"/>
    }
    for id in store.trip.everyone() key id {
      point = @points.get(id) else continue
      <Person id={id} at={point}/>
    }
    if hand.gesture is :circling(outline) {
      <path class="loop {focus.space.name}" d="M{outline.map(point => point.text()).join(" L")}Z"/>
    }
  </svg>
}
