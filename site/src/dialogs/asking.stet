// Which dialog is open.
import ../rules/plan { PlaceId }
import ../rules/web { Space, Spot, TravelerId }

pub type Question =
  | new_traveler(Spot?)
  | traveler(TravelerId)
  | roster
  | new_places(Space)
  | place(Space, PlaceId)
  | rules

pub var question: Question? = none

pub fn ask(next: Question) { @question = next }

pub fn close() { @question = none }
