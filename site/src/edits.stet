// The changes that the agent can make to the trip. Each is one step of its history.
import ./rules/web { Pair, Space }
import ./store

pub fn loosen(pair: Pair, space: Space) { store.change(trip => trip.loosen(pair, space)) }
