// What the agent is looking at. None of this is saved.
import ./rules/web { Space }

// `space` is the plan that a screen's board is laid out by.
pub table Screen | label: Str | space: Space? {
  ties           | "Ties"     | none
  rooms          | "Rooms"    | :room
  buses          | "Buses"    | :bus
}

pub var screen = Screen.ties

pub fn show(next: Screen) { @screen = next }
