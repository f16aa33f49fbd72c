// What the agent is looking at and working with. None of this is saved.
import ./rules/plan { PlaceId }
import ./rules/venue { HotelId, Scope, Venue }
import ./rules/web { Need, Pair, Space, TravelerId }
import ./store

// `space` is the plan that a screen's board is laid out by.
pub table Screen | label: Str  | space: Space? {
  ties           | "Ties"      | none
  rooms          | "Rooms"     | :room
  buses          | "Buses"     | :bus
  travelers      | "Travelers" | none
  lists          | "Lists"     | none
}

// A tool with a `need` is a pen, which draws ties.
pub table Tool | label: Str   | need: Need? {
  circle       | "Circle"     | none
  must         | "Must share" | :must
  wish         | "Would like" | :wish
}

pub type Selection = nothing | travelers(Set<TravelerId>) | tie(Pair) | place(Venue, PlaceId)

// Where the agent is thinking of putting the selected travelers.
pub type Aim = place(PlaceId) | unplaced

pub var screen = Screen.ties

// Whether the agent is arranging rooms or buses.
pub var space = Space.room
pub var tool = Tool.circle
var aimed_at: Aim? = none
var picked = Selection.nothing
var chosen_hotel: HotelId? = none

// The hotel that's shown, which is the first until another is chosen.
pub live hotel: HotelId = match @chosen_hotel {
  some(id) if store.trip.hotels.has(id) => id
  else => store.trip.hotels.key_at(0)
}

// Undo may bring a removed hotel back, but the agent has moved on from it.
task forget_removed_hotel {
  run while @chosen_hotel is some(id) and not store.trip.hotels.has(id)

  @chosen_hotel = none
}

pub fn venue_for(kind: Space) -> Venue {
  if kind == :room { :hotel(@hotel) } else { :bus }
}

// The plan that circling and moves by hand are about.
pub live venue = venue_for(@space)

// The plan that the board is laid out by, or none for the web.
pub live layout: Venue? = @screen.space.map(kind => venue_for(kind))

// The plans that the panel's buttons change.
pub live scope: Scope = if @layout is some(shown) { :only(shown) } else { :everywhere }

// What was picked, less whatever has been removed since, by Undo or in another tab.
pub live selection: Selection = match @picked {
  :travelers(ids) => {
    present = ids.filter(id => store.trip.web.travelers.has(id))
    if present.is_empty() { :nothing } else { :travelers(present) }
  }
  :tie(pair) if store.trip.web.ties.has(pair) => :tie(pair)
  :place(at, id) if at == venue_for(at.space()) and store.trip.plan(at).places.has(id) => @picked
  else => :nothing
}

pub live group: Set<TravelerId> = if @selection is :travelers(ids) { ids } else { Set() }

// A button that goes from under the pointer never hears it leave, so an aim can outlast its
// subject.
pub live aim: Aim? = match @aimed_at {
  _ if @group.is_empty() => none
  some(:place(id)) if not store.trip.plan(@venue).places.has(id) => none
  else => @aimed_at
}

// In another trip, the same ids are other people's.
task let_go {
  restart on store.trip.id

  @chosen_hotel = none
  select(:nothing)
}

pub fn show(next: Screen) {
  (@screen, @tool, @aimed_at) = (next, :circle, none)
  if @picked is :place(_, _) { @picked = :nothing }
  if next.space is some(shown) { work_on(shown) }
}

// Those who are picked stay picked, so that they can be given a room in each hotel in turn.
pub fn show_hotel(id: HotelId) {
  if id != @hotel and @picked is :place(_, _) { @picked = :nothing }
  (@chosen_hotel, @aimed_at) = (id, none)
}

// The buses are the same whichever hotel is shown.
pub fn go_to(next: Venue?) {
  if next is some(:hotel(id)) { show_hotel(id) }
}

pub fn choose_tool(next: Tool) { @tool = next }

pub fn work_on(next: Space) { (@space, @aimed_at) = (next, none) }

pub fn select(next: Selection) { (@picked, @aimed_at) = (next, none) }

pub fn select_all(ids: [TravelerId]) { select(:travelers(Set.of(ids))) }

pub fn toggle(id: TravelerId) {
  var ids = copy @group
  if not ids.add(id) { ids.retain(other => other != id) }
  select(:travelers(ids))
}

pub fn aim_at(next: Aim?) { @aimed_at = next }

pub fn Aim.place_id(self) -> PlaceId? {
  if self is :place(id) { id } else { none }
}
