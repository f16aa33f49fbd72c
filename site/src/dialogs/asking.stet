// Which dialog is open.
import ../rules/plan { PlaceId }
import ../rules/web { Space, Spot, TravelerId }
import ../store

pub type Question =
  | new_traveler(Spot?)
  | traveler(TravelerId)
  | roster
  | new_places(Space)
  | place(Space, PlaceId)
  | rules
  | trip

pub var question: Question? = none

pub fn ask(next: Question) { @question = next }

pub fn close() { @question = none }

live is_about_something_gone = match @question {
  some(:traveler(id)) => not store.trip.web.travelers.has(id)
  some(:place(space, id)) => not store.trip.plan(space).places.has(id)
  else => false
}

// Another tab may remove what a dialog is about, and a newcomer may then be given its id.
task close_if_gone {
  run while @is_about_something_gone

  close()
}
