// The trip, which is kept in the browser.
import storage
import ./rules/example

live saved = storage.slot("trip", example.trip())

pub live trip = @saved.value
