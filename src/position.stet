// The rules of play: which moves a crow has, and what each one does.
import ./pebbles { Pebbles }
import ./pitcher { Measure, Pitcher, Volume }

pub const max_pitchers = 26  // Each has a letter.

pub table Crow | title: Str {
  long         | "Long"
  strong       | "Strong"
}

pub table Crow.rival(self) -> Crow {
  :long   => :strong
  :strong => :long
}

claim every crow: Crow { crow.rival() != crow }

// How many rows a crow's beak reaches down, and the largest pebble that it can lift.
pub data Body { beak: Measure, lift: Measure }

pub data Rules { long: Body, strong: Body, has_splash: Bool = true }

pub fn Rules.body(self, crow: Crow) -> Body {
  claim result == if crow == :long { @long } else { @strong }

  match crow {
    :long => @long
    :strong => @strong
  }
}

pub fn Rules.is_liftable(self, pebble: Measure) -> Bool {
  claim result == any crow: Crow { pebble <= @body(crow).lift }

  pebble <= @long.lift or pebble <= @strong.lift
}

// A pitcher is named by its place in the row.
pub type Move = drop(pebble: Measure, at: Size) | drink(at: Size)

pub fn Move.pitcher(self) -> Size {
  match self {
    :drop(_, at) | :drink(at) => at
  }
}

pub type Refusal = no_such_pitcher | not_in_heap | too_heavy | would_spill | out_of_reach

pub type Pitchers = List<Pitcher> where it.size <= max_pitchers

// All that decides how a game can go on. It has no scores, since they don't change what's best.
pub type Position {
  pub readonly rules: Rules,
  pub readonly pitchers: Pitchers,
  pub readonly heap: Pebbles,
  pub readonly turn: Crow,
}
  // Pebbles that nobody can lift are left out, so the solver and the guesses never see them.
  claim every pebble in @heap.sizes { @rules.is_liftable(pebble) }

pub fn Position.new(rules: Rules, pitchers: Pitchers, pebbles: Pebbles, first: Crow) -> Position {
  heap = pebbles.filter(pebble => rules.is_liftable(pebble))
  var position = Position { rules, pitchers, heap, turn: first }
  position.give_turn(first)
  position
}

pub fn Position.water(self) -> Int { @pitchers.sum(pitcher => pitcher.water) }

// Returns why the crow can't make the move, whoever's turn it is, or none if it can.
pub fn Position.refusal(self, crow: Crow, move: Move) -> Refusal? {
  claim (result is none) == is_legal(self, crow, move)

  if move.pitcher() >= @pitchers.size { return :no_such_pitcher }

  body = @rules.body(crow)
  match move {
    :drop(pebble, at) => {
      if not @heap.has(pebble) { return :not_in_heap }
      if pebble > body.lift { return :too_heavy }
      if pebble > @pitchers[at].room() { return :would_spill }
    }
    :drink(at) => {
      if @pitchers[at].reach(body.beak) == 0 { return :out_of_reach }
    }
  }

  none
}

pub fn Position.allows(self, move: Move) -> Bool {
  claim result == is_legal(self, @turn, move)

  @refusal(@turn, move) is none
}

// Lists the moves of the crow whose turn it is. Drinks come first, since they're often best.
pub fn Position.moves(self) -> List<Move> {
  claim every move: Move { result.has(move) == @allows(move) }

  body = @rules.body(@turn)
  var moves = List<Move>()
  for at, pitcher in @pitchers {
    if pitcher.reach(body.beak) > 0 { moves.push(:drink(at)) }
  }

  for index, pebble in @heap.sizes {
    is_repeat = index > 0 and @heap.sizes[index - 1] == pebble
    if is_repeat or pebble > body.lift { continue }
    for at, pitcher in @pitchers {
      if pebble <= pitcher.room() { moves.push(:drop(pebble, at)) }
    }
  }

  moves
}

pub fn Position.can_move(self, crow: Crow) -> Bool {
  claim result == any move: Move { @refusal(crow, move) is none }

  body = @rules.body(crow)
  for at, pitcher in @pitchers {
    if pitcher.reach(body.beak) > 0 {
      prove @refusal(crow, :drink(at)) is none
      return true
    }
  }

  // Trying only the pitcher with the most room keeps this to one pass over the heap.
  roomiest = @pitchers.find_max_by(pitcher => pitcher.room()) else return false
  for pebble in @heap.sizes {
    if pebble <= body.lift and pebble <= @pitchers[roomiest].room() {
      prove @refusal(crow, :drop(pebble, roomiest)) is none
      return true
    }
  }

  false
}

pub fn Position.is_over(self) -> Bool {
  claim result == not any move: Move { @allows(move) }

  not @can_move(@turn)
}

// Gives the turn to a crow, or to its rival if it has no move.
fn Position.give_turn(edit self, crow: Crow) {
  claim self == Position { ..old self, turn: @turn }
  claim (@turn == crow) == @can_move(crow)

  @turn = if @can_move(crow) { crow } else { crow.rival() }
}

// A stone that the rival couldn't lift startles it, so the same crow goes again.
pub fn Position.is_splash(self, move: Move) -> Bool {
  @rules.has_splash and move is :drop(pebble, _) and pebble > @rules.body(@turn.rival()).lift
}

// Returns how much the move drinks.
pub fn Position.sips(self, move: Move) -> Volume {
  require @allows(move)

  match move {
    :drop(_, _) => 0
    :drink(at) => @pitchers[at].reach(@rules.body(@turn).beak)
  }
}

pub fn Position.after(self, move: Move) -> Position {
  require @allows(move)

  claim never panics

  // A move changes only the pitcher that it names.
  claim result.rules == @rules and result.pitchers.size == @pitchers.size
  claim every at, pitcher in @pitchers {
    if at != move.pitcher() { result.pitchers[at] == pitcher }
  }

  // A drop takes just that one pebble from the heap, and puts it in the pitcher.
  claim if move is :drop(pebble, at) {
    is_permutation(result.heap.sizes + [pebble], @heap.sizes)
      and result.pitchers[at] == Pitcher { ..@pitchers[at], stones: @pitchers[at].stones + pebble }
  }

  // A drink takes all that the crow's own beak reaches, and nothing else.
  claim if move is :drink(at) {
    pitcher = @pitchers[at]
    left = pitcher.water - pitcher.reach(@rules.body(@turn).beak)
    result.heap == @heap and result.pitchers[at] == Pitcher { ..pitcher, water: left }
  }

  // The crow that's due goes next, unless it has no move.
  claim (result.turn == due_after(self, move)) == result.can_move(due_after(self, move))

  // Only drinking takes water away.
  claim result.water() == @water() - @sips(move)

  // No pitcher loses stone. What the pitchers gain is what the heap loses.
  claim every at, pitcher in @pitchers { result.pitchers[at].stones >= pitcher.stones }
  claim all_stone(result) == all_stone(self)

  // The game ends, and only when both crows are stuck.
  claim 0 <= most_moves_left(result) < most_moves_left(self)
  claim if result.is_over() { not result.can_move(:long) and not result.can_move(:strong) }

  var next = copy self
  match move {
    :drop(pebble, at) => {
      next.heap.remove(pebble)
      next.pitchers[at] = @pitchers[at].with_pebble(pebble)
    }
    :drink(at) => next.pitchers[at] = @pitchers[at].after_drink(@rules.body(@turn).beak)
  }

  next.give_turn(if @is_splash(move) { @turn } else { @turn.rival() })
  next
}

// A crow may drop a pebble from the heap that it can lift and that fits, or drink what it reaches.
pub spec fn is_legal(position: Position, crow: Crow, move: Move) -> Bool {
  body = position.rules.body(crow)
  match move {
    :drop(pebble, at) => position.pitchers.get(at) is some(pitcher)
      and position.heap.sizes.has(pebble)
      and pebble <= body.lift
      and pitcher.stones + pitcher.water + pebble <= pitcher.width * pitcher.height
    :drink(at) => position.pitchers.get(at) is some(pitcher) and pitcher.reach(body.beak) > 0
  }
}

// The crows take turns, except that a stone that the rival couldn't lift earns another.
pub spec fn due_after(position: Position, move: Move) -> Crow {
  rival = position.turn.rival()
  is_heavy = move is :drop(pebble, _) and pebble > position.rules.body(rival).lift
  if is_heavy and position.rules.has_splash { position.turn } else { rival }
}

pub spec fn all_stone(position: Position) -> Int {
  position.heap.sizes.sum() + position.pitchers.sum(pitcher => pitcher.stones)
}

// Each move uses up a pebble or at least one sip.
pub spec fn most_moves_left(position: Position) -> Int {
  position.heap.sizes.size + position.pitchers.sum(pitcher => pitcher.water)
}
