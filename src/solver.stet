// Works out exactly what a position is worth when both crows play their best.
part proofs/effort

import ./pitcher { Measure, max_measure }
import ./position { Crow, Move, Position, max_pitchers, most_moves_left }

// The definition of best play: how many more sips than its rival the crow to move will drink from
// here on, if each always picks the move that's worth most.
pub spec fn worth(position: Position) -> Int {
  decreases (most_moves_left(position), 2, 0)
  claim if position.is_over() { result == 0 }

  moves = legal_moves(position, position.pitchers.size)
  if moves.is_empty() { 0 } else { best_of(position, moves, moves.size) }
}

// The legal moves at the first `count` pitchers.
spec fn legal_moves(position: Position, count: Size) -> [Move] {
  claim every move: Move {
    result.has(move) == (position.allows(move) and move.pitcher() < count)
  }

  if count == 0 {
    []
  } else {
    legal_moves(position, count - 1) + moves_at(position, count - 1)
  }
}

spec fn moves_at(position: Position, at: Size) -> [Move] {
  claim every move: Move {
    result.has(move) == (position.allows(move) and move.pitcher() == at)
  }

  drops = position.heap.sizes.map(pebble => Move.drop(pebble, at))
  (drops + [Move.drink(at)]).filter(move => position.allows(move))
}

// The worth of the best of the first `count` moves.
spec fn best_of(position: Position, moves: [Move], count: Int) -> Int {
  require 1 <= count <= moves.size
  require every move in moves { position.allows(move) }
  decreases (most_moves_left(position), 1, count)
  claim every i in 0..count { move_worth(position, moves[i]) <= result }
  claim any i in 0..count { move_worth(position, moves[i]) == result }

  last = move_worth(position, moves[count - 1])
  if count == 1 { last } else { max(best_of(position, moves, count - 1), last) }
}

pub spec fn move_worth(position: Position, move: Move) -> Int {
  require position.allows(move)
  decreases (most_moves_left(position), 0, 0)

  next = position.after(move)
  position.sips(move) + if next.turn == position.turn { worth(next) } else { -worth(next) }
}

pub spec fn worth_to(crow: Crow, position: Position) -> Int {
  if position.turn == crow { worth(position) } else { -worth(position) }
}

pub proof fn no_move_beats_worth(position: Position) {
  claim every move: Move {
    if position.allows(move) { move_worth(position, move) <= worth(position) }
  }
}

proof fn some_move_has_worth(position: Position) {
  claim if not position.is_over() {
    any move: Move {
      position.allows(move) and move_worth(position, move) == worth(position)
    }
  }
}

proof fn worth_is_within_water(position: Position) {
  decreases most_moves_left(position)
  claim -position.water() <= worth(position) <= position.water()

  // The worth is that of some move, and each move's is within the water by induction.
  some_move_has_worth(position)
  prove every move: Move {
    if position.allows(move) {
      -position.water() <= move_worth(position, move) <= position.water()
    }
  } by {
    worth_is_within_water(position.after(move))
  }
}

const max_effort = 50_000_000

// What claims say for `is_small`, since they can't tell that code which fills a Map returns.
pub spec fn is_within_effort(position: Position) -> Bool { effort_of(position) <= max_effort }

// Returns whether a position is small enough to solve while a player waits.
pub fn is_small(position: Position) -> Bool {
  claim result == is_within_effort(position)
  claim never panics
  claim terminates

  count = position.pitchers.size
  length = position.heap.sizes.size + count
  spec base = 3.power(count) * (length * length)
  proof power_grows_with_exponent(3, 0, count)
  proof power_grows_with_exponent(3, count, max_pitchers)
  prove effort_of(position) >= base >= length * length
  if length > max_effort.isqrt() { return false }

  // Either crow or neither may have drunk from each pitcher. A longer game has both more water
  // levels and larger positions.
  var effort = 3.pow(count).checked_mul(length * length) else return false

  // This multiplies by the number of ways to share the pebbles among the pitchers and the heap.
  var seen = Map<Int, Int>()
  for index, pebble in position.heap.sizes {
    invariant effort == base * shares(position.heap.sizes[..index], count, max_measure)
    invariant every size: Measure {
      (seen.get(size) else 0) == position.heap.sizes[..index].count_of(size)
    }

    prove effort <= effort_of(position) by {
      fewer_pebbles_have_fewer_shares(
        position.heap.sizes[..index],
        position.heap.sizes,
        count,
        max_measure,
      )
    }

    if effort > max_effort { return false }
    edit copies = seen.get_or_insert(pebble, 0)
    copies += 1
    prove 1 <= copies <= length
    proof division_is_exact(base, position.heap.sizes, index, count, effort, copies)
    effort = effort * (copies + count) / copies
  }

  effort <= max_effort
}

// What follows a small position is small too, so the moves that can't be judged all come first.
pub proof fn small_stays_small(position: Position, move: Move) {
  require position.allows(move) and is_within_effort(position)
  claim is_within_effort(position.after(move))

  next = position.after(move)

  // A move adds no pebble of any size to the heap.
  prove every size in 1..=max_measure {
    next.heap.sizes.count_of(size) <= position.heap.sizes.count_of(size)
  }

  fewer_pebbles_take_less_effort(next, position)
}

data Bounds { low: Int, high: Int }

spec fn Bounds.contains(self, value: Int) -> Bool { @low <= value <= @high }

// Whether the bounds show that the value reaches the target, or that it doesn't.
fn Bounds.settles(self, target: Int) -> Bool { target <= @low or @high < target }

// Remembers what its searches have found, so later questions about the same game are quick.
pub type Solver { known: Map<Position, Bounds> }
  claim every position, bounds in @known { bounds.low <= worth(position) <= bounds.high }

pub fn Solver.new() -> Solver { Solver { known: Map() } }

// Narrows the worth down just enough to tell whether it reaches a target, since then the first move
// that does settles it. The bounds often say much more, which saves later searches.
fn Solver.narrow(edit self, position: Position, target: Int) -> Bounds {
  claim result.contains(worth(position)) and result.settles(target)

  proof no_move_beats_worth(position)
  proof some_move_has_worth(position)
  proof worth_is_within_water(position)
  water = position.water()
  var bounds = @known.get(position) else Bounds { low: -water, high: water }
  if bounds.settles(target) { return bounds }

  moves = position.moves()
  if moves.is_empty() { return Bounds { low: 0, high: 0 } }

  // One move is enough to raise the low bound, but it takes all of them to lower the high one.
  var highest = bounds.low
  for index, move in moves {
    invariant every tried in moves[..index] { move_worth(position, tried) <= highest }

    found = @narrow_move(position, move, target)
    bounds.low = max(bounds.low, found.low)
    highest = max(highest, found.high)
    if bounds.low >= target { break }
  }

  if bounds.low < target { bounds.high = highest }
  @known[position] = bounds
  bounds
}

fn Solver.narrow_move(edit self, position: Position, move: Move, target: Int) -> Bounds {
  proved require position.allows(move)
  claim result.contains(move_worth(position, move)) and result.settles(target)

  next = position.after(move)
  sips = position.sips(move)
  if next.turn == position.turn {
    rest = @narrow(next, target - sips)
    Bounds { low: sips + rest.low, high: sips + rest.high }
  } else {
    rest = @narrow(next, 1 + sips - target)
    Bounds { low: sips - rest.high, high: sips - rest.low }
  }
}

// Returns how many more sips than its rival the crow will drink from here on, under best play.
pub fn Solver.solve(edit self, crow: Crow, position: Position) -> Int {
  claim result == worth_to(crow, position)

  proof worth_is_within_water(position)
  var high = position.water(), low = -high
  while low < high {
    invariant low <= worth(position) <= high

    found = @narrow(position, high - (high - low) / 2)
    low = max(low, found.low)
    high = min(high, found.high)
  }

  if position.turn == crow { low } else { -low }
}

// Checks one answer, which is quicker than solving for it.
pub fn Solver.has_worth(edit self, crow: Crow, position: Position, gain: Int) -> Bool {
  claim result == (worth_to(crow, position) == gain)

  target = if position.turn == crow { gain } else { -gain }
  @narrow(position, target).low >= target and @narrow(position, target + 1).high <= target
}

pub fn Solver.best_move(edit self, position: Position) -> Move {
  require not position.is_over()
  claim position.allows(result) and move_worth(position, result) == worth(position)

  // It's the first of the best, so the choice doesn't depend on what the solver was asked before.
  claim position.moves().first_where(move => move_worth(position, move) == worth(position))
    == result

  proof no_move_beats_worth(position)
  proof some_move_has_worth(position)
  target = @solve(position.turn, position)
  moves = position.moves()
  for index, move in moves {
    invariant every tried in moves[..index] { move_worth(position, tried) < target }

    if @narrow_move(position, move, target).low >= target { return move }
  }

  // So the panic below can't happen.
  prove false
  panic("some move has the best worth")
}
