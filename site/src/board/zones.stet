// The outlines of rooms and buses, with their empty beds and seats.
import icons { Icon }
import ../focus
import ../rules/venue { Venue }
import ../store
import ../words
import ./geometry { Point }
import ./hand
import ./scene { Zone }
import ./sight

pub view ZoneShape(venue: Venue, zone: Zone) {
  live place = if zone.place is some(id) { store.trip.plan(venue).places.get(id) } else { none }
  live is_breached =
    @place is some(it) and not store.trip.breaches(venue.space(), it, zone.guests).is_empty()
  live is_locked = @place is some(it) and it.is_locked
  live box = zone.box
  live target: hand.Target = if zone.place is some(id) { :place(id) } else { :background }
  live title = if @place is some(it) {
    "{words.shortened_place(it.name, 14)} · {zone.guests.size}/{it.capacity}{if it.is_step_free { " · step-free" } else { "" }}"
  } else {
    "Unplaced · {zone.guests.size}"
  }

  <g
    class="zone {zone.shape.name}"
    role={if zone.place is none { "img" } else { "button" }}
    tabindex={zone.place.map(_ => 0)}
    class.selected={zone.place is some(id) and focus.selection == :place(venue, id)}
    on.pointerdown={hand.touch(@target)}
    on.keydown.enter={hand.tap(@target)}
    on.keyup={sight.follow_tab(event, Point { x: @box.middle().x, y: @box.y })}
    aria-label={if @is_locked { "{@title} · locked" } else { @title }}
    class.breached={@is_breached}
    class.aimed={hand.aim is some(aim) and aim.place_id() == zone.place}
  >
    <rect
      class="outline"
      x={@box.x}
      y={@box.y}
      width={@box.width}
      height={@box.height}
      rx={if zone.shape == :circle { @box.width / 2.0 } else { 28.0 }}
    />
    if zone.shape == :coach {
      <rect
        class="windshield"
        x={@box.x + @box.width - 46.0}
        y={@box.y + 18.0}
        width="30"
        height={@box.height - 36.0}
        rx="14"
      />
    }
    for at, slot in zone.slots[zone.guests.size..] key at {
      <circle class="vacancy" cx={slot.x} cy={slot.y} r="21"/>
    }
    <Title text={@title} is_locked={@is_locked} x={@box.middle().x} y={@box.y}/>
  </g>
}

view Title(text: Str, is_locked: Bool, x: F64, y: F64) {
  live padlock_width = if is_locked { 20.0 } else { 0.0 }

  // SVG can't size a box to its text, so this goes by a typical letter's width.
  live width = F64(text.char_count()) * 7.8 + 22.0 + @padlock_width

  <g class="title" transform="translate({x} {y})">
    <rect x={-@width / 2.0} y="-14" width={@width} height="28" rx="14"/>
    if is_locked {
      <g class="padlock" transform="translate({10.0 - @width / 2.0} -9) scale(0.7)">
        <Icon name={icons.lock}/>
      </g>
    }
    <text x={@padlock_width / 2.0} y="5">{text}</text>
  </g>
}
