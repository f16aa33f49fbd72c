fn group(numbers: [Int]) -> Set<TravelerId> { Set.of(numbers.map(n => TravelerId(n))) }

test "a group moves whole or not at all" {
  var plan = Plan()
  triple = plan.add_place(Place { name: "201", capacity: 3 })
  expect plan.seat(group([1, 2]), triple)
  expect not plan.seat(group([3, 4]), triple)
  expect plan.head_count(triple) == 2 and plan.place_of(TravelerId(3)) is none

  // Someone who is already there needs no second bed.
  expect plan.seat(group([2, 3]), triple)
  expect plan.head_count(triple) == 3
}

test "moving gives up the old bed" {
  var plan = Plan()
  first = plan.add_place(Place { name: "201", capacity: 2 })
  second = plan.add_place(Place { name: "202", capacity: 2 })
  expect plan.seat(group([1, 2]), first) and plan.seat(group([2]), second)
  everyone = group([1, 2, 3]).keys()
  expect plan.list(everyone, first) == [TravelerId(1)]
  expect plan.list(everyone, second) == [TravelerId(2)]
  expect plan.list(everyone, none) == [TravelerId(3)]
}

test "a room can't shrink under its guests, and removing it unplaces them" {
  var plan = Plan()
  room = plan.add_place(Place { name: "201", capacity: 4 })
  expect plan.seat(group([1, 2, 3]), room)
  expect plan.update_place(room, Place { name: "201", capacity: 3 })
  expect not plan.update_place(room, Place { name: "201", capacity: 2 })
  plan.remove_place(room)
  expect plan.seats.is_empty() and plan.largest_capacity() is none
}
