// The names of rooms and buses. No two may share one, or the printed lists couldn't be told apart.
import unicode
import ./plan { PlaceId, Plan }
import ./web { Name }

pub fn place_named(plan: Plan, name: Str) -> PlaceId? {
  plan.places.keys()
    .first_where(id => unicode.name_key(plan.places[id].name) == unicode.name_key(name))
}

// A name that an earlier place has too, if there is one.
pub fn repeated_name(plan: Plan) -> Name? {
  var seen = Set<Text>()
  for _, place in plan.places {
    if not seen.add(unicode.name_key(place.name)) { return place.name }
  }

  none
}

// Counts up from `first`, as in "Room 209" and "Room 210", past any names that are taken.
pub fn free_names(plan: Plan, first: Name, count: Size) -> List<Name> {
  var names = List<Name>(), name = first
  while names.size < count {
    if place_named(plan, name) is none { names.push(name) }
    name = after(name)
  }

  names
}

fn after(name: Name) -> Name {
  var start = name.size
  while start > 0 and name.size - start < 9 and name[start - 1].is_digit() { start -= 1 }
  next = match name[start..].to_int() {
    some(number) => "{name[..start]}{(number + 1).zero_pad(name.size - start)}"
    none => "{name} 2"
  }

  Name.of(next) else "1"  // A name that's as long as it may be has no room for a number.
}
