// The hotels, and what a plan is for.
import ./plan { Plan }
import ./web { Name, Space }

pub type HotelId = distinct Int

pub data Hotel { name: Name, rooms: Plan }

// The hotel that every trip begins with.
pub const original_hotel = HotelId(0)

// What has a plan of its own: the rooms of one hotel, or the buses.
pub type Venue = hotel(HotelId) | bus

// A tie asks the same of every hotel, so it only names a Space.
pub fn Venue.space(self) -> Space {
  if self == :bus { :bus } else { :room }
}

// The plans that a button is for.
pub type Scope = everywhere | only(Venue)

pub fn Scope.covers(self, venue: Venue) -> Bool { self == :everywhere or self == :only(venue) }
