import ./asking
import ./traveler { EditTraveler, NewTraveler }

// Draws whichever dialog is open.
pub view Dialogs() {
  question = asking.question else return

  match question {
    :new_traveler(spot) => <NewTraveler spot={spot}/>
    :traveler(id) => <EditTraveler id={id}/>
  }
}
