import ./web { Sex, Tie, Traveler }

const quad = Place { name: "201", capacity: 4 }

fn join(edit group: Web, sex: Sex, age: Age, uses_wheelchair: Bool = false) -> TravelerId {
  group.add(Traveler { name: "Someone", sex, age, uses_wheelchair })
}

test "a wife may share with her husband, but not with his brother or a helper" {
  var group = Web()
  wife = join(edit group, :woman, 40)
  husband = join(edit group, :man, 40)
  brother = join(edit group, :man, 40)
  helper = join(edit group, :man, 40)
  group.tie(Pair { first: wife, second: husband }, Tie { relation: :family })
  group.tie(Pair { first: husband, second: brother }, Tie { relation: :family })
  group.tie(Pair { first: wife, second: helper }, Tie { relation: :helper, room: :must })

  expect Rules {}.breaches(group, quad, [husband, wife]) == []
  expect Rules {}.breaches(group, quad, [brother, husband, wife]) == [:mixed(wife, brother)]
  expect Rules {}.breaches(group, quad, [wife, helper]) == [:mixed(wife, helper)]
  expect Rules { mixing: :apart }.breaches(group, quad, [husband, wife]) == [:mixed(wife, husband)]
  expect Rules { mixing: :anyone }.breaches(group, quad, [wife, brother, helper]) == []
}

test "an elder is counted from the birthday that the rules name" {
  var group = Web()
  guests = [join(edit group, :man, 64), join(edit group, :man, 65), join(edit group, :man, 90)]
  expect Rules {}.breaches(group, quad, guests) == []
  expect Rules { elder_age: 64 }.breaches(group, quad, guests) == [:too_many_elders(3)]
  expect Rules { elder_age: 64, most_elders: none }.breaches(group, quad, guests) == []
}

test "a wheelchair needs a step-free room, unless that rule is off" {
  var group = Web()
  guest = join(edit group, :woman, 80, uses_wheelchair: true)
  expect Rules {}.breaches(group, quad, [guest]) == [:steps(guest)]
  expect Rules {}.breaches(group, Place { ..quad, is_step_free: true }, [guest]) == []
  expect Rules { wheelchairs_need_step_free: false }.breaches(group, quad, [guest]) == []
}
