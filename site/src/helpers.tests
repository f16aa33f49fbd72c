import json
import test_tabs { BrowserTab }
import ./rules/trip { Trip }

// What the page has saved, which the tests compare with what it shows.
pub fn saved_trip(tab: BrowserTab) -> Trip {
  json.try_decode<Trip>(tab.stored(:local, "trip") else "") else panic("no trip has been saved")
}
