// Which dialog is open.
import uuid
import ../edits
import ../rules/plan { PlaceId }
import ../rules/venue { HotelId, Venue }
import ../rules/web { Spot, TravelerId }
import ../store

pub type Question =
  | new_traveler(Spot?)
  | traveler(TravelerId)
  | roster
  | new_hotel(shown: HotelId)
  | hotel(HotelId)
  | new_places(Venue)
  | place(Venue, PlaceId)
  | rules
  | trip

pub var question: Question? = none

// The trip that was open when it was asked.
pub var trip_id = uuid.nil

pub fn ask(next: Question) { (@question, @trip_id) = (next, store.trip.id) }

// If the trip was replaced, this is what says that the edit wasn't saved.
pub fn close() {
  if @is_about_another_trip { edits.say_trip_was_replaced("your edit wasn't saved") }
  @question = none
}

live is_about_another_trip =
  @question is some(:traveler(_) | :hotel(_) | :place(_, _)) and @trip_id != store.trip.id

live is_about_something_gone = match @question {
  some(:traveler(id)) => not store.trip.web.travelers.has(id)
  some(:new_hotel(id) | :hotel(id)) => not store.trip.hotels.has(id)
  some(:new_places(venue)) => not store.trip.has(venue)
  some(:place(venue, id)) => not store.trip.plan(venue).places.has(id)
  else => false
}

// Another tab may remove what a dialog is about, or replace the trip, and someone else may then
// have its id.
task close_if_gone {
  run while @is_about_something_gone or @is_about_another_trip

  close()
}
