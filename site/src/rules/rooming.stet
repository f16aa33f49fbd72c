// The agency's own rules about who may share a room.
import ./plan { Capacity, Place }
import ./web { Age, Pair, TravelerId, Web }

// When a man and a woman may share a room.
pub table Mixing | label: Str {
  apart          | "Never"
  family         | "Only if a family tie joins the two of them"
  anyone         | "Always"
}

pub data Rules {
  mixing: Mixing = :family,
  elder_age: Age = 65,
  most_elders: Capacity? = 2,
  wheelchairs_need_step_free: Bool = true,
  roommates_ride_together: Bool = true,
}

pub type Breach =
  | mixed(woman: TravelerId, man: TravelerId)
  | steps(TravelerId)
  | too_many_elders(Int)

pub fn Rules.is_elder(self, web: Web, id: TravelerId) -> Bool {
  web.travelers.get(id) is some(traveler) and traveler.age >= @elder_age
}

pub fn Rules.needs_step_free(self, web: Web, id: TravelerId) -> Bool {
  @wheelchairs_need_step_free
    and web.travelers.get(id) is some(traveler)
    and traveler.uses_wheelchair
}

// Whether these are a woman and a man, in that order, who may not share a room.
pub fn Rules.keeps_apart(self, web: Web, woman: TravelerId, man: TravelerId) -> Bool {
  if web.travelers.get(woman)?.sex != :woman or web.travelers.get(man)?.sex != :man { return false }
  match @mixing {
    :apart => true
    :family => not web.are_family(woman, man)
    :anyone => false
  }
}

// Whether some man in one group may not share a room with some woman in the other, or the reverse.
pub fn Rules.clash(self, web: Web, one: [TravelerId], other: [TravelerId]) -> Bool {
  one.any(a => other.any(b => @keeps_apart(web, a, b) or @keeps_apart(web, b, a)))
}

// The rules as the agency would state them, with none of the helpers that enforce them.
pub spec fn are_obeyed(rules: Rules, web: Web, room: Place, guests: [TravelerId]) -> Bool {
  every a in guests {
    every b in guests { may_share(rules, web, a, b) }
  }
    and every id in guests { can_reach(rules, web, room, id) }
    and if rules.most_elders is some(most) { elders_among(rules, web, guests) <= most }
}

spec fn can_reach(rules: Rules, web: Web, room: Place, id: TravelerId) -> Bool {
  has_wheelchair = web.travelers.get(id) is some(it) and it.uses_wheelchair
  room.is_step_free or not (has_wheelchair and rules.wheelchairs_need_step_free)
}

pub spec fn elders_among(rules: Rules, web: Web, guests: [TravelerId]) -> Int {
  guests.count(id => web.travelers.get(id) is some(it) and it.age >= rules.elder_age)
}

spec fn may_share(rules: Rules, web: Web, a: TravelerId, b: TravelerId) -> Bool {
  one = web.travelers.get(a) else return true
  other = web.travelers.get(b) else return true
  if one.sex == other.sex or rules.mixing == :anyone { return true }
  pair = if a < b { Pair { first: a, second: b } } else { Pair { first: b, second: a } }
  rules.mixing == :family and web.ties.get(pair) is some(tie) and tie.relation == :family
}

// What a breach says about these guests in this room is true.
pub spec fn is_breach(
  rules: Rules,
  web: Web,
  room: Place,
  guests: [TravelerId],
  breach: Breach,
) -> Bool {
  match breach {
    :mixed(woman, man) => guests.has(woman)
      and guests.has(man)
      and web.travelers.get(woman)?.sex == :woman
      and not may_share(rules, web, woman, man)
    :steps(id) => guests.has(id) and not can_reach(rules, web, room, id)
    :too_many_elders(count) =>
      count == elders_among(rules, web, guests) and rules.most_elders is some(most) and count > most
  }
}

// One breach of each rule that these guests would break in this room.
pub fn Rules.breaches(self, web: Web, room: Place, guests: [TravelerId]) -> List<Breach> {
  claim result.is_empty() == are_obeyed(self, web, room, guests)
  claim every breach in result { is_breach(self, web, room, guests, breach) }

  // No breach hides one of another rule.
  claim result.any(it => it is :mixed(_, _)) or every a in guests {
    every b in guests { may_share(self, web, a, b) }
  }

  claim result.any(it => it is :steps(_)) or every id in guests { can_reach(self, web, room, id) }
  claim if @most_elders is some(most) and elders_among(self, web, guests) > most {
    result.any(it => it is :too_many_elders(_))
  }

  var found = List<Breach>()
  if @mixed_pair(web, guests) is some((woman, man)) { found.push(:mixed(woman, man)) }
  if not room.is_step_free and guests.first_where(id => @needs_step_free(web, id)) is some(id) {
    found.push(:steps(id))
  }

  elders = guests.count(id => @is_elder(web, id))
  if @most_elders is some(most) and elders > most { found.push(:too_many_elders(elders)) }
  found
}

fn Rules.mixed_pair(self, web: Web, guests: [TravelerId]) -> (TravelerId, TravelerId)? {
  claim (result is none) == every a in guests {
    every b in guests { not @keeps_apart(web, a, b) }
  }

  for woman in guests {
    if guests.first_where(man => @keeps_apart(web, woman, man)) is some(man) { return (woman, man) }
  }

  none
}
