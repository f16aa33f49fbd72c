// The made-up group that a first visit shows. One of its units is too large for any room, and two
// of its elders have nobody to look after them, so that the page has something to point out.
import ./plan { Capacity, Place }
import ./trip { Trip }
import ./venue { original_hotel }
import ./web { Age, Coordinate, Name, Need, Pair, Relation, Sex, Spot, Tie, Traveler, TravelerId }

pub const title = "Umrah Syawal, Surabaya"

pub fn trip() -> Trip {
  var example = Trip(title)
  for traveler in travelers { _ = example.add_traveler(traveler) }
  for (a, b, tie) in ties { example.tie(pair_of(example, a, b), tie) }
  for room in rooms { _ = example.add_place(:hotel(original_hotel), room) }
  for bus in buses { _ = example.add_place(:bus, bus) }
  example
}

pub fn id_of(example: Trip, name: Str) -> TravelerId {
  example.everyone().first_where(id => example.web.travelers[id].name == name)
    else panic("nobody has this name")
}

pub fn pair_of(example: Trip, a: Str, b: Str) -> Pair {
  Pair.between(id_of(example, a), id_of(example, b)) else panic("a pair is two people")
}

const travelers: List<Traveler> = [
  Traveler { ..woman("Aminah", 78, 90, 90), uses_wheelchair: true },
  woman("Dewi", 49, 210, 140),
  man("Budi", 52, 340, 80),
  man("Fajar", 19, 460, 130),
  man("Slamet", 72, 720, 130),
  woman("Sumarni", 68, 840, 80),
  man("Agus", 44, 600, 60),
  woman("Fatimah", 81, 410, 470),
  woman("Nurul", 34, 520, 400),
  woman("Khadijah", 74, 640, 450),
  woman("Ratna", 47, 750, 380),
  woman("Putri", 21, 690, 280),
  Traveler { ..man("Darmawan", 76, 260, 330), uses_wheelchair: true },
  man("Rizki", 28, 380, 280),
  woman("Lestari", 45, 120, 290),
  man("Yusuf", 38, 1000, 110),
  woman("Intan", 35, 1090, 200),
  woman("Halimah", 70, 1040, 330),
  woman("Wulan", 31, 920, 280),
  woman("Sri", 66, 220, 540),
  woman("Endang", 67, 380, 650),
  woman("Yanti", 63, 120, 690),
  woman("Tuti", 69, 260, 740),
  woman("Ayu", 29, 100, 490),
  man("Hendra", 41, 520, 700),
  man("Usman", 70, 800, 700),
  man("Ilham", 36, 680, 640),
  man("Zaki", 45, 930, 620),
  man("Bambang", 58, 1070, 690),
  woman("Maya", 26, 900, 470),
]

const ties: List<(Text, Text, Tie)> = [
  ("Aminah", "Dewi", Tie { relation: :family, room: :must }),
  ("Dewi", "Budi", Tie { relation: :family, bus: :must }),
  ("Budi", "Fajar", Tie { relation: :family, room: :must }),
  ("Slamet", "Sumarni", Tie { relation: :family, room: :must }),
  ("Slamet", "Agus", Tie { relation: :family, bus: :must }),
  ("Fatimah", "Nurul", Tie { relation: :helper, room: :must }),
  ("Nurul", "Khadijah", Tie { relation: :helper, room: :must }),
  ("Khadijah", "Ratna", Tie { relation: :family, room: :must }),
  ("Ratna", "Putri", Tie { relation: :family, room: :must }),
  ("Darmawan", "Rizki", Tie { relation: :helper, room: :must }),
  ("Darmawan", "Lestari", Tie { relation: :family, bus: :must }),
  ("Yusuf", "Intan", Tie { relation: :family, room: :must }),
  ("Intan", "Halimah", Tie { relation: :family, bus: :must }),
  ("Halimah", "Wulan", Tie { relation: :family, room: :must }),
  ("Sri", "Ayu", Tie { relation: :family, room: :must }),
  ("Endang", "Hendra", Tie { relation: :family, bus: :must }),
  ("Usman", "Ilham", Tie { relation: :family, room: :must }),
  ("Fajar", "Rizki", Tie { room: :wish }),
  ("Fajar", "Agus", Tie { bus: :wish }),
  ("Dewi", "Lestari", Tie { room: :wish }),
  ("Sumarni", "Yusuf", Tie { relation: :family, bus: :wish }),
  ("Sri", "Endang", Tie { room: :wish }),
  ("Endang", "Tuti", Tie { room: :wish }),
  ("Sri", "Yanti", Tie { bus: :wish }),
  ("Yanti", "Tuti", Tie { room: :wish }),
  ("Hendra", "Ilham", Tie { room: :wish }),
  ("Usman", "Zaki", Tie { bus: :wish }),
  ("Zaki", "Bambang", Tie { room: :wish }),
  ("Wulan", "Maya", Tie { room: :wish }),
  ("Ratna", "Maya", Tie { bus: :wish }),
]

const rooms: List<Place> = [
  Place { name: "Room 101", capacity: 3, is_step_free: true },
  Place { name: "Room 102", capacity: 3, is_step_free: true },
  Place { name: "Room 201", capacity: 4 },
  Place { name: "Room 202", capacity: 4 },
  Place { name: "Room 203", capacity: 4 },
  Place { name: "Room 204", capacity: 4 },
  Place { name: "Room 205", capacity: 3 },
  Place { name: "Room 206", capacity: 3 },
  Place { name: "Room 207", capacity: 2 },
  Place { name: "Room 208", capacity: 2 },
]

const buses: List<Place> = [
  Place { name: "Bus 1", capacity: 16 },
  Place { name: "Bus 2", capacity: 16 },
]

fn woman(name: Name, age: Age, x: Coordinate, y: Coordinate) -> Traveler {
  Traveler { name, sex: :woman, age, spot: Spot { x, y } }
}

fn man(name: Name, age: Age, x: Coordinate, y: Coordinate) -> Traveler {
  Traveler { name, sex: :man, age, spot: Spot { x, y } }
}
