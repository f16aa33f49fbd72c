import ./example
import ./samples { hotel }

test "names count up, and skip those that are taken however they're capitalized" {
  rooms = copy example.trip().plan(hotel)
  expect free_names(rooms, "room 207", 2) == ["room 209", "room 210"]
  expect free_names(rooms, "A-09", 2) == ["A-09", "A-10"]
  expect free_names(rooms, "Melati", 3) == ["Melati", "Melati 2", "Melati 3"]
}

test "new names all differ" (first: Name) {
  expect Set.of(free_names(Plan(), first, 12)).size == 12
}
