// The layers of the board's drawing, from the bottom up.
import icons { Icon }
import ../rules/problems
import ../rules/units { Unit }
import ../rules/web { Space, TravelerId }
import ../store
import ../words
import ./figure { Figure }
import ./geometry { Curve, Point }
import ./strands { Strand }

// A band along each unit's chain, which gathers its members into one shape.
pub view Halos(space: Space, points: Map<TravelerId, Point>) {
  live oversized = problems.oversized(store.trip, space)
  live bound = store.trip.units(space).filter(unit => unit.size() > 1)

  for unit in @bound key unit.members[0] {
    is_oversized = @oversized.has(unit)
    <path class="halo {space.name}" class.oversized={is_oversized} d={chain_path(unit, points)}/>
  }
}

fn chain_path(unit: Unit, points: Map<TravelerId, Point>) -> Text {
  unit.chain
    .filter_map(link => {
      "M{(try points.get(link.from)).text()} L{(try points.get(link.to)).text()}"
    })
    .join(" ")
}

pub view Thread(strand: Strand, from: Point, to: Point) {
  live curve = Curve { from, to, bow: strand.bow }
  live label = "{words.both(store.trip, strand.pair)} {words.need(strand.need, strand.space)}"

  <g class="strand {strand.space.name} {strand.need.name}" class.parted={strand.is_parted}>
    <title>{@label}</title>
    <path class="line" d={@curve.path()}/>
    <g class="mark" style.translate="{@curve.middle().x}px {@curve.middle().y}px">
      if strand.is_parted and strand.need == :must {
        <Mark name={icons.scissors}/>
      } else if strand.mark == :family {
        <Mark name={icons.heart}/>
      } else if strand.mark == :helper {
        <Mark name={icons.hand_helping}/>
      }
    </g>
  </g>
}

view Mark(name: icons.Drawing) {
  <circle r="10"/>
  <g transform="translate(-6 -6) scale(0.5)"><Icon name={name}/></g>
}

pub view Person(id: TravelerId, at: Point) {
  traveler = store.trip.web.travelers.get(id) else return

  <g class="person" style.translate="{at.x}px {at.y}px">
    <Figure traveler={traveler} is_elder={store.trip.rules.is_elder(store.trip.web, id)}/>
    <text class="name" y="40">{words.short_name(traveler)}</text>
  </g>
}
