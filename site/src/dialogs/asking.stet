// Which dialog is open.
import ../rules/web { Spot, TravelerId }

pub type Question = new_traveler(Spot?) | traveler(TravelerId) | roster

pub var question: Question? = none

pub fn ask(next: Question) { @question = next }

pub fn close() { @question = none }
