// A search, by simulated annealing, for a good way to pack units into rooms or buses. It knows both
// only by their positions in a Puzzle, and its answer is just a proposal: see admit.stet.
import random { Rng }

pub data Piece {
  size: Int,
  elders: Int = 0,
  // The bins that it could have to itself, and the pieces that it can't share one with.
  suits: List<Bool>,
  clashes: List<Bool>,
  // The piece at the other end of each of its wishes.
  friends: List<Size> = [],
  // The wishes between its own members, which are met wherever it goes.
  own_wishes: Int = 0,
  // The room of each member who had one in the hotel before.
  former_rooms: List<Size> = [],
  pinned_to: Size? = none,
  present_bin: Size? = none,  // Where it is now, which may be against the rules.
}

fn Piece.can_be_placed(self) -> Bool { @suits.has(true) }

pub data Puzzle {
  pieces: List<Piece>,
  capacities: List<Int>,
  most_elders: Int? = none,
  // The piece of each guest, for each room of the hotel before.
  former_rooms: List<List<Size>> = [],
}

// Scores are ranked field by field, so no amount of a later one outweighs an earlier one. `pairs`
// are the former roommates who share a bin. `comfort` only settles what's otherwise equal, in favor
// of younger company for elders, and of rooms with few empty beds.
type Score { people: Int = 0, elders: Int = 0, wishes: Int = 0, pairs: Int = 0, comfort: Int = 0 }

Score is Ordered

const points_per_person = 4000
const points_per_elder = 400
const points_per_wish = 40
const points_per_pair = 8
const cost_of_elders_alone = 8
const most_cost_of_opening = 6

// How many points it is below a better score, going by the first field in which they differ.
fn Score.points_below(self, better: Score) -> Int {
  if @people != better.people { return (better.people - @people) * points_per_person }
  if @elders != better.elders { return (better.elders - @elders) * points_per_elder }
  if @wishes != better.wishes { return (better.wishes - @wishes) * points_per_wish }
  if @pairs != better.pairs { return (better.pairs - @pairs) * points_per_pair }
  better.comfort - @comfort
}

const steps_per_piece = 2000

// The heat is about how many points a move may lose. The search first trades wishes round its
// greedy start. It then gets hot enough to try leaving out even the largest piece, and ends by
// trading wishes again.
type Phase { share: F64, first_heat: F64, last_heat: F64, most_steps: Size = 60_000 }

fn phases(puzzle: Puzzle) -> [Phase; 3] {
  largest =
    puzzle.pieces.filter(piece => piece.can_be_placed()).map(piece => piece.size).max() else 1
  [
    Phase { share: 0.35, first_heat: 12.0, last_heat: 1.0 },
    Phase { share: 0.25, first_heat: F64(largest * points_per_person), last_heat: 40.0 },
    Phase { share: 0.4, first_heat: 12.0, last_heat: 1.0 },
  ]
}

// This is too cool to give up a wish, so it only trades pairs of roommates.
const regrouping = Phase { share: 0.2, first_heat: 3.0, last_heat: 1.0, most_steps: 30_000 }

// Returns each piece's bin, or none for one that was left out.
//
// Holding on to roommates makes it harder to find beds and wishes, which mustn't suffer for them.
// So unless the former rooms lead to all of those, they have to match a search that ignores them.
pub fn solve(puzzle: Puzzle, seed: Int) -> List<Size?> {
  if puzzle.former_rooms.all(guests => guests.size < 2) { return search(puzzle, seed) }

  var rng = random.new(seed), start = Packing(puzzle)
  start.start_greedily(puzzle, former_circles(puzzle))
  var best = Packing(puzzle, bins: anneal(puzzle, start, [regrouping], edit rng))
  if best.score.people < best.most_people or best.score.wishes < puzzle.most_wishes() {
    other = Packing(puzzle, bins: search(puzzle, seed))
    if other.score > best.score { best = other }
  }

  // The present plan may have been luckier with wishes, and still have pairs to gain.
  var present = Packing(puzzle)
  present.start_as_now(puzzle)
  if present.score > best.score { best = present }

  // A small group has time to give up wishes and beds on the way to more pairs.
  detours = phases(puzzle).map(phase => Phase { ..phase, most_steps: 5000 })
  anneal(puzzle, best, [regrouping] + detours, edit rng)
}

// Looks for the most people, elders and wishes, as if there were no hotel before.
fn search(whole: Puzzle, seed: Int) -> List<Size?> {
  var puzzle = Puzzle { ..whole, former_rooms: [] }
  for edit piece in puzzle.pieces { piece.former_rooms.clear() }
  var start = Packing(puzzle), rng = random.new(seed)
  start.start_greedily(puzzle, circles(puzzle))
  anneal(puzzle, start, phases(puzzle), edit rng)
}

// Returns the bins of the best packing that it comes across.
fn anneal(puzzle: Puzzle, take packing: Packing, schedule: [Phase], edit rng: Rng) -> List<Size?> {
  var best = packing.bin_of, best_score = packing.score
  if puzzle.capacities.is_empty() { return best }

  for phase in schedule {
    steps =
      (F64(puzzle.pieces.size * steps_per_piece) * phase.share).to_int_clamped(0, phase.most_steps)
    for step in 0..steps {
      heat = phase.first_heat * (phase.last_heat / phase.first_heat).pow(F64(step) / F64(steps))
      packing.try_a_move(puzzle, heat, edit rng)
      if packing.score > best_score { (best, best_score) = (packing.bin_of, packing.score) }
    }
  }

  best
}

fn Puzzle.most_wishes(self) -> Int {
  @pieces.sum(piece => 2 * piece.own_wishes + piece.friends.size) / 2
}

// The pieces that aren't pinned, by their former rooms. First come those with a pinned roommate to
// join, and then those that fewest bins would take.
fn former_circles(puzzle: Puzzle) -> List<List<Size>> {
  bins: List<Size> = List.filled_by(puzzle.capacities.size, bin => bin)
  var found = List<(Bool, Size, List<Size>)>()
  for room, guests in puzzle.former_rooms {
    circle = Set.of(guests).keys().filter(piece => {
      details = puzzle.pieces[piece]
      details.pinned_to is none and details.can_be_placed() and details.former_rooms[0] == room
    })

    if circle.is_empty() { continue }
    people = people_in(puzzle, circle)
    choices = bins.count(bin => {
      puzzle.capacities[bin] >= people and circle.all(piece => puzzle.pieces[piece].suits[bin])
    })

    found.push((guests.all(piece => puzzle.pieces[piece].pinned_to is none), choices, circle))
  }

  found.sorted().map(it => it.2)
}

// The pieces that aren't pinned, in circles of friends that could each share a bin, largest first.
fn circles(puzzle: Puzzle) -> List<List<Size>> {
  largest = puzzle.capacities.max() else 0
  var is_taken = puzzle.pieces.map(piece => piece.pinned_to is not none)
  var found = List<List<Size>>()
  for first, _ in puzzle.pieces {
    var circle = List<Size>(), invited: List<Size> = [first]
    while invited.pop() is some(piece) {
      decreases (is_taken.count(it => not it), invited.size)

      details = puzzle.pieces[piece]
      if is_taken[piece] or people_in(puzzle, circle) + details.size > largest { continue }
      if circle.any(other => details.clashes[other]) { continue }
      is_taken[piece] = true
      circle.push(piece)
      invited.extend(details.friends)
    }

    if not circle.is_empty() { found.push(circle) }
  }

  found.sorted_by(circle => -people_in(puzzle, circle))
}

fn people_in(puzzle: Puzzle, circle: [Size]) -> Int {
  circle.sum(piece => puzzle.pieces[piece].size)
}

type Bin {
  capacity: Int,
  pieces: List<Size> = [],
  people: Int = 0,
  elders: Int = 0,
  from_each_room: List<Int>,  // How many of its people were in each room of the hotel before.
}

fn Bin.cost(self) -> Int {
  if @people == 0 { return 0 }
  min(@capacity, most_cost_of_opening) + if @elders == @people { cost_of_elders_alone } else { 0 }
}

// `most_people` are those whose pieces could each have a bin.
type Packing { bin_of: List<Size?>, bins: List<Bin>, most_people: Int, score: Score = Score {} }

// Each piece is in the bin that it's given, or else is left out unless it's pinned.
fn Packing.new(puzzle: Puzzle, bins: List<Size?>? = none) -> Packing {
  var packing = Packing {
    bin_of: List<Size?>.filled(puzzle.pieces.size, none),
    bins: puzzle.capacities.map(capacity => Bin {
      capacity,
      from_each_room: List.filled(puzzle.former_rooms.size, 0),
    }),
    most_people: puzzle.pieces.filter(piece => piece.can_be_placed()).sum(piece => piece.size),
  }

  for piece, bin in (bins else puzzle.pieces.map(it => it.pinned_to)) {
    packing.put(puzzle, piece, bin)
  }

  packing
}

// Gives each circle the bin of its former roommates, or else the one that it fills best. Once a
// hotel is full, moving one piece at a time can no longer decide which of its rooms are the women's
// and which the men's.
fn Packing.start_greedily(edit self, puzzle: Puzzle, in_turn: [List<Size>]) {
  bins: List<Size> = List.filled_by(@bins.size, bin => bin)
  for circle in in_turn {
    people = people_in(puzzle, circle)
    open =
      bins.filter(bin => @spare(bin) >= people and circle.all(piece => @fits(puzzle, piece, bin)))
    bin = open.min_by(it => (-@roommates_in(puzzle, it, circle), @spare(it))) else continue
    for piece in circle {
      if @fits(puzzle, piece, bin) { @put(puzzle, piece, bin) }
    }
  }
}

fn Packing.start_as_now(edit self, puzzle: Puzzle) {
  for piece, details in puzzle.pieces {
    bin = details.present_bin else continue
    if @bin_of[piece] is none and @fits(puzzle, piece, bin) { @put(puzzle, piece, bin) }
  }
}

fn Packing.roommates_in(self, puzzle: Puzzle, bin: Size, circle: [Size]) -> Int {
  circle.sum(
    piece => puzzle.pieces[piece].former_rooms.sum(room => @bins[bin].from_each_room[room])
  )
}

fn Packing.spare(self, bin: Size) -> Int { @bins[bin].capacity - @bins[bin].people }

// Where some pieces were before a move.
type Origins = List<(Size, Size?)>

// A move that makes things worse is taken back, but less often while the search is hot.
fn Packing.try_a_move(edit self, puzzle: Puzzle, heat: F64, edit rng: Rng) {
  score_before = copy @score
  var origins = if rng.chance(0.1) {
    @swap_bins(puzzle, edit rng)
  } else {
    @push_a_piece(puzzle, edit rng)
  }

  if not origins.is_empty() {
    origins.append(@offer_spare_room(puzzle, score_before.people - @score.people, edit rng))
  }

  if @score < score_before
      and rng.float() >= (-F64(@score.points_below(score_before)) / heat).exp() {
    for (piece, bin) in origins.reversed() { @put(puzzle, piece, bin) }
  }
}

// Pushes one piece into a bin, and finds other bins for those that it pushes out.
fn Packing.push_a_piece(edit self, puzzle: Puzzle, edit rng: Rng) -> Origins {
  piece = @pick_piece(puzzle, edit rng)
  details = puzzle.pieces[piece]
  target = @pick_target(puzzle, details, edit rng)
  source = copy @bin_of[piece]
  if details.pinned_to is not none or source == target or not details.suits[target] { return [] }

  var origins: Origins = [(piece, source)]
  @put(puzzle, piece, none)
  evicted = @make_way(puzzle, piece, target, edit rng)
  if @fits(puzzle, piece, target) { @put(puzzle, piece, target) }
  for other in evicted {
    @put(puzzle, other, @find_bin(puzzle, other, source, edit rng))
    origins.push((other, target))
  }

  origins
}

// Has two bins trade their pieces. A piece at a time, the women in a double could never change
// places with the men in a triple.
fn Packing.swap_bins(edit self, puzzle: Puzzle, edit rng: Rng) -> Origins {
  (one, other) = (@pick_bin(edit rng), rng.below(@bins.size))
  if one == other { return [] }
  origins: Origins =
    (@movable(puzzle, one) + @movable(puzzle, other)).map(piece => (piece, @bin_of[piece]))
  for (piece, _) in origins { @put(puzzle, piece, none) }
  for (piece, bin) in origins {
    @put(puzzle, piece, @find_bin(puzzle, piece, if bin == one { other } else { one }, edit rng))
  }

  origins
}

// A move may have made room for pieces that were left out, so a few of those get a chance too. It
// may take many small ones to make up for a large one, so there are more chances if more people
// lost out.
fn Packing.offer_spare_room(edit self, puzzle: Puzzle, people_lost: Int, edit rng: Rng) -> Origins {
  var origins: Origins = []
  for _ in 0..4 * max(people_lost, 1) {
    piece = rng.below(puzzle.pieces.size)
    if @bin_of[piece] is none and @find_bin(puzzle, piece, none, edit rng) is some(bin) {
      @put(puzzle, piece, bin)
      origins.push((piece, none))
    }
  }

  origins
}

fn Packing.movable(self, puzzle: Puzzle, bin: Size) -> List<Size> {
  @bins[bin].pieces.filter(piece => puzzle.pieces[piece].pinned_to is none)
}

// In a full hotel, the few moves that could place the last traveler involve either them or the last
// free bed. So while anyone's left out, this favors their pieces, and `pick_bin` the bins with
// room.
fn Packing.pick_piece(self, puzzle: Puzzle, edit rng: Rng) -> Size {
  start = rng.below(puzzle.pieces.size)
  if @score.people == @most_people or not rng.chance(0.2) { return start }
  first_from(
    start,
    puzzle.pieces.size,
    it => @bin_of[it] is none and puzzle.pieces[it].can_be_placed(),
  ) else start
}

fn Packing.pick_bin(self, edit rng: Rng) -> Size {
  start = rng.below(@bins.size)
  if @score.people == @most_people { return start }
  first_from(start, @bins.size, bin => @spare(bin) > 0) else start
}

// The first of `count` positions that's wanted, going round from `start`.
fn first_from(start: Size, count: Size, is_wanted: fn(Size) -> Bool) -> Size? {
  for offset in 0..count {
    at = (start + offset) % count
    if is_wanted(at) { return at }
  }

  none
}

fn Packing.pick_target(self, puzzle: Puzzle, details: Piece, edit rng: Rng) -> Size {
  if rng.chance(0.4)
      and rng.choice(details.friends) is some(friend)
      and @bin_of[friend] is some(bin) {
    return bin
  }

  if not details.former_rooms.is_empty()
      and rng.chance(0.6)
      and rng.choice(details.former_rooms) is some(room)
      and rng.choice(puzzle.former_rooms[room]) is some(roommate)
      and @bin_of[roommate] is some(bin) {
    return bin
  }

  rng.below(@bins.size)
}

// Takes pieces out of a bin until `piece` fits or only pinned ones are left, and returns them.
fn Packing.make_way(
  edit self,
  puzzle: Puzzle,
  piece: Size,
  bin: Size,
  edit rng: Rng,
) -> List<Size> {
  var evicted = List<Size>()
  guests = @bins[bin].pieces.size
  while evicted.size < guests and not @fits(puzzle, piece, bin) {
    movable = @movable(puzzle, bin)
    clashing = movable.first_where(other => puzzle.pieces[piece].clashes[other])
    other = clashing else (rng.choice(movable) else break)
    @put(puzzle, other, none)
    evicted.push(other)
  }

  evicted
}

fn Packing.find_bin(
  self,
  puzzle: Puzzle,
  piece: Size,
  first_choice: Size?,
  edit rng: Rng,
) -> Size? {
  if first_choice is some(bin) and @fits(puzzle, piece, bin) { return bin }
  first_from(rng.below(@bins.size), @bins.size, bin => @fits(puzzle, piece, bin))
}

fn Packing.fits(self, puzzle: Puzzle, piece: Size, bin: Size) -> Bool {
  details = puzzle.pieces[piece]
  if details.size > @spare(bin) { return false }
  if puzzle.most_elders is some(most) and @bins[bin].elders + details.elders > most { return false }
  details.suits[bin] and not @bins[bin].pieces.any(other => details.clashes[other])
}

// Moves a piece to a bin or to none, and keeps the score up to date.
fn Packing.put(edit self, puzzle: Puzzle, piece: Size, target: Size?) {
  details = puzzle.pieces[piece]
  if copy @bin_of[piece] is some(bin) {
    @tally(details, bin, -1)
    @bins[bin].pieces.retain(other => other != piece)
  }

  @bin_of[piece] = target
  if target is some(bin) {
    @tally(details, bin, 1)
    @bins[bin].pieces.push(piece)
  }
}

// Counts a piece into a bin if `sign` is 1, and out of it if that's -1.
fn Packing.tally(edit self, details: Piece, bin: Size, sign: Int) {
  wishes = details.friends.count(friend => @bin_of[friend] == bin)
  cost_before = @bins[bin].cost()
  @bins[bin].people += sign * details.size
  @bins[bin].elders += sign * details.elders
  @score.people += sign * details.size
  @score.elders += sign * details.elders
  @score.wishes += sign * (details.own_wishes + wishes)
  @score.comfort += cost_before - @bins[bin].cost()
  for room in details.former_rooms {
    before = copy @bins[bin].from_each_room[room]
    @bins[bin].from_each_room[room] += sign
    @score.pairs += sign * min(before, before + sign)  // They pair with each of the others.
  }
}
