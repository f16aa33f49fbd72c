import ./asking
import ./roster { PasteList }
import ./traveler { EditTraveler, NewTraveler }

// Draws whichever dialog is open.
pub view Dialogs() {
  question = asking.question else return

  match question {
    :new_traveler(spot) => <NewTraveler spot={spot}/>
    :roster => <PasteList/>
    :traveler(id) => <EditTraveler id={id}/>
  }
}
