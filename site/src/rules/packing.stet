// A search, by simulated annealing, for a good way to pack units into rooms or buses. It knows both
// only by their positions in a Puzzle, and its answer is just a proposal: see admit.stet.
import random { Rng }

pub data Piece {
  size: Int,
  elders: Int = 0,
  // The bins that it could have to itself, and the pieces that it can't share one with.
  suits: List<Bool>,
  clashes: List<Bool>,
  // The piece at the other end of each of its wishes.
  friends: List<Size> = [],
  pinned_to: Size? = none,
}

pub data Puzzle { pieces: List<Piece>, capacities: List<Int>, most_elders: Int? = none }

// Placing people comes first, and elders before others. Wishes are next. The last two only settle
// what's otherwise equal.
const points_per_person = 1000
const points_per_elder = 100
const points_per_wish = 10
const cost_of_elders_alone = 3
const cost_of_opening_a_bin = 1

const steps_per_piece = 1200
const most_steps = 120_000
const first_heat = 400.0
const last_heat = 0.4

// Returns each piece's bin, or none for one that was left out.
pub fn solve(puzzle: Puzzle, seed: Int) -> List<Size?> {
  var packing = Packing(puzzle), rng = random.new(seed)
  var best = packing.bin_of, best_score = packing.score
  if puzzle.capacities.is_empty() { return best }

  steps = min(puzzle.pieces.size * steps_per_piece, most_steps)
  for step in 0..steps {
    heat = first_heat * (last_heat / first_heat).pow(F64(step) / F64(steps))
    packing.try_a_move(puzzle, heat, edit rng)
    if packing.score > best_score { (best, best_score) = (packing.bin_of, packing.score) }
  }

  best
}

type Bin { pieces: List<Size> = [], people: Int = 0, elders: Int = 0 }

fn Bin.cost(self) -> Int {
  if @people == 0 { return 0 }
  cost_of_opening_a_bin + if @elders == @people { cost_of_elders_alone } else { 0 }
}

type Packing { bin_of: List<Size?>, bins: List<Bin>, score: Int = 0 }

fn Packing.new(puzzle: Puzzle) -> Packing {
  var packing = Packing {
    bin_of: List<Size?>.filled(puzzle.pieces.size, none),
    bins: List.filled(puzzle.capacities.size, Bin {}),
  }

  for piece, details in puzzle.pieces { packing.put(puzzle, piece, details.pinned_to) }
  packing
}

// Pushes one piece into a bin, and finds other bins for those that it pushes out. A move that makes
// things worse is taken back, but less often while the search is hot.
fn Packing.try_a_move(edit self, puzzle: Puzzle, heat: F64, edit rng: Rng) {
  piece = rng.below(puzzle.pieces.size)
  details = puzzle.pieces[piece]
  target = @pick_target(details, edit rng)
  source = copy @bin_of[piece]
  if details.pinned_to is not none or source == target or not details.suits[target] { return }

  score_before = copy @score
  @put(puzzle, piece, none)
  evicted = @make_way(puzzle, piece, target, edit rng)
  if @fits(puzzle, piece, target) { @put(puzzle, piece, target) }
  for other in evicted {
    @put(puzzle, other, @find_bin(puzzle, other, source, edit rng))
  }

  if @score < score_before and rng.float() >= (F64(@score - score_before) / heat).exp() {
    @put(puzzle, piece, source)
    for other in evicted { @put(puzzle, other, target) }
  }
}

fn Packing.pick_target(self, details: Piece, edit rng: Rng) -> Size {
  if rng.chance(0.4)
      and rng.choice(details.friends) is some(friend)
      and @bin_of[friend] is some(bin) {
    return bin
  }

  rng.below(@bins.size)
}

// Takes pieces out of a bin until `piece` fits or only pinned ones are left, and returns them.
fn Packing.make_way(
  edit self,
  puzzle: Puzzle,
  piece: Size,
  bin: Size,
  edit rng: Rng,
) -> List<Size> {
  var evicted = List<Size>()
  while not @fits(puzzle, piece, bin) {
    movable = @bins[bin].pieces.filter(other => puzzle.pieces[other].pinned_to is none)
    clashing = movable.first_where(other => puzzle.pieces[piece].clashes[other])
    other = clashing else (rng.choice(movable) else break)
    @put(puzzle, other, none)
    evicted.push(other)
  }

  evicted
}

fn Packing.find_bin(
  self,
  puzzle: Puzzle,
  piece: Size,
  first_choice: Size?,
  edit rng: Rng,
) -> Size? {
  if first_choice is some(bin) and @fits(puzzle, piece, bin) { return bin }
  start = rng.below(@bins.size)
  for offset in 0..@bins.size {
    bin = (start + offset) % @bins.size
    if @fits(puzzle, piece, bin) { return bin }
  }

  none
}

fn Packing.fits(self, puzzle: Puzzle, piece: Size, bin: Size) -> Bool {
  details = puzzle.pieces[piece]
  if @bins[bin].people + details.size > puzzle.capacities[bin] { return false }
  if puzzle.most_elders is some(most) and @bins[bin].elders + details.elders > most { return false }
  details.suits[bin] and not @bins[bin].pieces.any(other => details.clashes[other])
}

// Moves a piece to a bin or to none, and keeps the score up to date.
fn Packing.put(edit self, puzzle: Puzzle, piece: Size, target: Size?) {
  details = puzzle.pieces[piece]
  if copy @bin_of[piece] is some(bin) {
    @tally(details, bin, -1)
    @bins[bin].pieces.retain(other => other != piece)
  }

  @bin_of[piece] = target
  if target is some(bin) {
    @tally(details, bin, 1)
    @bins[bin].pieces.push(piece)
  }
}

// Counts a piece into a bin if `sign` is 1, and out of it if that's -1.
fn Packing.tally(edit self, details: Piece, bin: Size, sign: Int) {
  wishes = details.friends.count(friend => @bin_of[friend] == bin)
  points =
    details.size * points_per_person + details.elders * points_per_elder + wishes * points_per_wish
  cost_before = @bins[bin].cost()
  @bins[bin].people += sign * details.size
  @bins[bin].elders += sign * details.elders
  @score += sign * points + cost_before - @bins[bin].cost()
}
