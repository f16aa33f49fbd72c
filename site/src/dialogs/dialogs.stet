import ./asking
import ./hotel { NewHotel, RenameHotel }
import ./place { EditPlace, NewPlaces }
import ./roster { PasteList }
import ./rules { EditRules }
import ./traveler { EditTraveler, NewTraveler }
import ./trip { EditTrip }

// Draws whichever dialog is open.
pub view Dialogs() {
  question = asking.question else return

  match question {
    :new_traveler(spot) => <NewTraveler spot={spot}/>
    :new_hotel(shown) => <NewHotel shown={shown}/>
    :hotel(id) => <RenameHotel id={id}/>
    :new_places(venue) => <NewPlaces venue={venue}/>
    :place(venue, id) => <EditPlace venue={venue} id={id}/>
    :rules => <EditRules/>
    :trip => <EditTrip/>
    :roster => <PasteList/>
    :traveler(id) => <EditTraveler id={id}/>
  }
}
