// The layers of the board's drawing, from the bottom up.
import icons { Icon }
import ../focus
import ../rules/problems
import ../rules/units { Unit }
import ../rules/web { Space, TravelerId }
import ../store
import ../words
import ./figure { Figure }
import ./foresight
import ./hand
import ./geometry { Curve, Point }
import ./sight
import ./strands { Strand }

// A band along each unit's chain, which gathers its members into one shape.
pub view Halos(space: Space, points: Map<TravelerId, Point>, only_oversized: Bool = false) {
  // On the web, a unit is marked if it's too large in any hotel.
  live oversized = store.trip.venues()
    .filter(venue => venue.space() == space and focus.scope.covers(venue))
    .flat_map(venue => problems.oversized(store.trip, venue))
  live bound = store.trip.units(space).filter(unit => unit.size() > 1)

  for unit in (if only_oversized { @oversized } else { @bound }) key unit.members[0] {
    is_oversized = @oversized.has(unit)
    <path class="halo {space.name}" class.oversized={is_oversized} d={chain_path(unit, points)}/>
  }
}

fn chain_path(unit: Unit, points: Map<TravelerId, Point>) -> Text {
  unit.chain
    .filter_map(link => {
      "M{(try points.get(link.from)).text()} L{(try points.get(link.to)).text()}"
    })
    .join(" ")
}

pub view Thread(strand: Strand, from: Point, to: Point) {
  live curve = Curve { from, to, bow: strand.bow }
  live label = "{words.both(store.trip, strand.pair)} {words.need(strand.need, strand.space)}"
  live is_threatened = foresight.cut.has(strand.pair) and strand.binds(store.trip, focus.space)

  <g
    class="strand {strand.space.name} {strand.need.name}"
    class.parted={strand.is_parted}
    class.threatened={@is_threatened}
    role="img"
    aria-label={@label}
    data-tip={@label}
    class.selected={focus.selection == :tie(strand.pair)}
    on.pointerdown={hand.touch(:tie(strand.pair))}
  >
    <path class="grip" d={@curve.path()}/>
    <path class="line" d={@curve.path()}/>
    <g class="mark" style.translate="{@curve.middle().x}px {@curve.middle().y}px">
      if @is_threatened or (strand.is_parted and strand.need == :must) {
        <Mark sign={:cut}/>
      } else if strand.mark == :family {
        <Mark sign={:family}/>
      } else if strand.mark == :helper {
        <Mark sign={:helper}/>
      }
    </g>
  </g>
}

table Sign | icon: icons.Drawing {
  cut      | icons.scissors
  family   | icons.heart
  helper   | icons.hand_helping
}

view Mark(sign: Sign) {
  <circle class={sign.name} r="10"/>
  <g transform="translate(-6 -6) scale(0.5)"><Icon name={sign.icon}/></g>
}

pub view Person(id: TravelerId, at: Point) {
  live places = Space.all
    .map(space => focus.venue_for(space))
    .filter(venue => store.trip.plan(venue).seats.has(id))
    .map(venue => words.shortened_place(words.whereabouts(store.trip, venue, id), 10))

  traveler = store.trip.web.travelers.get(id) else return

  <g
    class="person"
    role="button"
    tabindex="0"
    aria-label={traveler.name}
    data-tip="{traveler.name}, {traveler.age}"
    aria-pressed={hand.group.has(id)}
    style.translate="{at.x}px {at.y}px"
    on.pointerdown={hand.touch(:person(id))}
    on.keydown.enter={hand.tap(:person(id))}
    on.keydown.space.prevent={hand.tap(:person(id), adds: true)}
    on.keyup={sight.follow_tab(event, at)}
  >
    <circle class="glow" r="29"/>
    <Figure traveler={traveler} is_elder={store.trip.rules.is_elder(store.trip.web, id)}/>
    <text class="name" y="42">{words.shortened(traveler.name, 11)}</text>
    if focus.screen.space is none and not @places.is_empty() {
      <text class="name whereabouts" y="56">{@places.join(" · ")}</text>
    }
  </g>
}
