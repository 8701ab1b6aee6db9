// Picks a move in a position that's too large to solve, by looking a few moves ahead.
import ./position { Move, Position }

const max_depth = 6
const max_effort = 20_000_000

pub fn guess(position: Position) -> Move {
  require not position.is_over()
  claim position.allows(result)

  depth = affordable_depth(position)

  // With thousands of pebbles, there isn't time to look at every move even once.
  moves = position.moves()
  candidates = moves.first_items(max_effort.ceil_div(copy_effort(position)))
  candidates.max_by(move => move_estimate(position, move, depth - 1))
    else panic("a game that isn't over has a move")
}

// Trying a move copies the position.
fn copy_effort(position: Position) -> Int { position.heap.sizes.size + position.pitchers.size }

fn affordable_depth(position: Position) -> Int {
  most_moves = position.pitchers.size * (Set.of(position.heap.sizes).size + 1)
  var depth = 1, effort = most_moves * copy_effort(position)
  while depth < max_depth and effort <= max_effort / most_moves {
    depth += 1
    effort *= most_moves
  }

  depth
}

fn move_estimate(position: Position, move: Move, depth: Int) -> Int {
  next = position.after(move)
  rest = estimate(next, depth)
  position.sips(move) + if next.turn == position.turn { rest } else { -rest }
}

// Where it stops looking, it supposes that the crow to move takes its largest drink.
fn estimate(position: Position, depth: Int) -> Int {
  if depth == 0 {
    beak = position.rules.body(position.turn).beak
    return position.pitchers.map(pitcher => pitcher.reach(beak)).max() else 0
  }

  position.moves().map(move => move_estimate(position, move, depth - 1)).max() else 0
}
