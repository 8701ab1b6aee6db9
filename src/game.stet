// A game in progress: where it began, the moves so far and the score.
import ./pebbles { Pebbles }
import ./pitcher { Measure, Volume, max_measure }
import ./position { Crow, Move, Pitchers, Position, Refusal, Rules, all_stone, max_pitchers }

pub const max_water = max_pitchers * max_measure * max_measure

pub type Sips = Int where 0 <= it <= max_water

// Sips that count toward a crow's score, though nobody drank them.
pub data HeadStart { crow: Crow = :long, sips: Sips = 0 }

pub fn HeadStart.lead(self, crow: Crow) -> Int {
  if crow == @crow { @sips } else { -@sips }
}

// What a player asked for. It keeps the crow that it names first even if that crow has no move, and
// pebbles that are too heavy for both crows, since a handicap may change either.
pub data Setup {
  rules: Rules,
  pitchers: Pitchers,
  heap: Pebbles,
  first: Crow = :long,
  head_start: HeadStart = HeadStart {},
}

// Returns the position that play begins from.
pub fn Setup.start(self) -> Position {
  claim never panics
  claim terminates
  claim result.rules == @rules and result.pitchers == @pitchers
  claim result.heap.sizes == @heap.sizes.filter(pebble => @rules.is_liftable(pebble))

  // The crow that's named first begins, unless it has no move.
  claim (result.turn == @first) == result.can_move(@first)

  // A game is over from the start only if neither crow has a move.
  claim result.is_over() == not any crow: Crow { result.can_move(crow) }

  Position.new(@rules, @pitchers, @heap, @first)
}

// Returns the pebbles that nobody can lift. They're in no position, but a player still sees them.
pub fn Setup.too_heavy(self) -> Pebbles {
  claim never panics
  claim terminates
  claim is_permutation(@start().heap.sizes + result.sizes, @heap.sizes)

  @heap.filter(pebble => not @rules.is_liftable(pebble))
}

// Pebbles that nobody can lift don't change the position that's solved, played and judged.
pub proof fn heavy_pebbles_change_nothing(plain: Setup, heavy: Setup, extra: [Measure]) {
  require heavy.rules == plain.rules
    and heavy.pitchers == plain.pitchers
    and heavy.first == plain.first
  require is_permutation(heavy.heap.sizes, plain.heap.sizes + extra)
  require every pebble in extra {
    pebble > plain.rules.long.lift and pebble > plain.rules.strong.lift
  }

  claim heavy.start() == plain.start()

  permutation_filter(
    heavy.heap.sizes,
    plain.heap.sizes + extra,
    pebble => plain.rules.is_liftable(pebble),
  )
  filter_none(extra, pebble => plain.rules.is_liftable(pebble))
  permutation_sorted(heavy.start().heap.sizes, plain.start().heap.sizes, (a, b) => a > b)
}

pub data Turn { before: Position, move: Move } where before.allows(move)

// What a game keeps of a turn. The position is left out, since each one has a whole heap.
pub data Played { crow: Crow, move: Move, sips: Volume }

pub fn Turn.played(self) -> Played {
  Played { crow: @before.turn, move: @move, sips: @before.sips(@move) }
}

pub type Game {
  pub readonly setup: Setup,
  pub readonly position: Position,
  pub readonly turns: List<Played>,
  pub readonly is_stopped: Bool = false,
  long_drunk: Size,
  strong_drunk: Size,
}
  // Water drunk plus water remaining always equals the starting amount.
  claim @long_drunk + @strong_drunk + @position.water() == @setup.start().water()

  // The rules never change, so the pebbles that were left out as too heavy stay too heavy.
  claim @position.rules == @setup.rules

  // No pebble appears or goes missing, whether or not it can be lifted.
  claim all_stone(@position) + @setup.too_heavy().sizes.sum()
    == @setup.heap.sizes.sum() + @setup.pitchers.sum(pitcher => pitcher.stones)

  // The recorded moves lead from the setup to the position in play, one after another.
  claim @position == @position_after(@turns.size)
  claim every index, played in @turns {
    @position_after(index).allows(played.move) and played == @turn_at(index).played()
  }

  // Each crow has drunk what its own moves took.
  claim @long_drunk == drunk_in(@turns, :long) and @strong_drunk == drunk_in(@turns, :strong)

  // Pebbles never leave a pitcher.
  claim every method {
    @position.pitchers.size == old @position.pitchers.size
      and every at, pitcher in old @position.pitchers {
        @position.pitchers[at].stones >= pitcher.stones
      }
  }

// The position as it was when `count` moves had been played.
pub spec fn Game.position_after(self, count: Int) -> Position {
  reached(@setup.start(), @turns[..count])
}

// The crow's score as it was when `count` moves had been played.
pub spec fn Game.lead_after(self, count: Int, crow: Crow) -> Int {
  turns = @turns[..count]
  drunk_in(turns, crow) - drunk_in(turns, crow.rival()) + @setup.head_start.lead(crow)
}

pub spec fn Game.turn_at(self, index: Int) -> Turn {
  Turn { before: @position_after(index), move: @turns[index].move }
}

// Where the moves lead. A game only has moves that are allowed, so none of its own is skipped.
spec fn reached(start: Position, turns: [Played]) -> Position {
  last = turns.last() else return start
  before = reached(start, turns[..turns.size - 1])
  if before.allows(last.move) { before.after(last.move) } else { before }
}

pub spec fn drunk_in(turns: [Played], crow: Crow) -> Int {
  turns.sum(played => if played.crow == crow { played.sips } else { 0 })
}

pub fn Game.new(take setup: Setup) -> Game {
  claim result.setup == old setup and result.position == result.setup.start()
  claim result.turns.is_empty() and not result.is_stopped
  claim every crow: Crow { result.lead(crow) == result.setup.head_start.lead(crow) }

  Game { setup, position: setup.start(), turns: [], long_drunk: 0, strong_drunk: 0 }
}

pub fn Game.drunk(self, crow: Crow) -> Size {
  claim result == drunk_in(@turns, crow)

  match crow {
    :long => @long_drunk
    :strong => @strong_drunk
  }
}

// A crow's sips, and the head start if it's that crow's.
pub spec fn Game.points(self, crow: Crow) -> Int {
  head_start = @setup.head_start
  drunk_in(@turns, crow) + if head_start.crow == crow { head_start.sips } else { 0 }
}

// Returns the crow's score, which is how far it's ahead. It's negative if the crow is behind.
pub fn Game.lead(self, crow: Crow) -> Int {
  claim result == @points(crow) - @points(crow.rival())

  @drunk(crow) - @drunk(crow.rival()) + @setup.head_start.lead(crow)
}

// A stopped game is over, though its position still has moves.
pub fn Game.is_over(self) -> Bool { @is_stopped or @position.is_over() }

pub fn Game.allows(self, move: Move) -> Bool { not @is_stopped and @position.allows(move) }

// Returns why the crow to move can't make a move, or none if it can.
pub fn Game.refusal(self, move: Move) -> Refusal? {
  require not @is_over()
  claim (result is none) == @allows(move)

  reason = try @position.refusal(@position.turn, move)

  // The position doesn't know of the pebbles that nobody can lift.
  if reason == :not_in_heap and move is :drop(pebble, _) and @setup.too_heavy().has(pebble) {
    return :too_heavy
  }

  reason
}

pub fn Game.play(edit self, move: Move) {
  require @allows(move)
  spec before = old @position

  claim @position == before.after(move) and @setup == old @setup and not @is_stopped
  claim @turns == old @turns + [Turn { before, move }.played()]

  // The sips go to the crow that drank them.
  claim @drunk(before.turn) == (old self).drunk(before.turn) + before.sips(move)
  claim @drunk(before.turn.rival()) == (old self).drunk(before.turn.rival())

  sips = @position.sips(move)
  match @position.turn {
    :long => @long_drunk += sips
    :strong => @strong_drunk += sips
  }

  @turns.push(Played { crow: @position.turn, move, sips })
  @position = @position.after(move)
}

pub fn Game.stop(edit self) {
  require not @is_over()

  // It's no move, so the water, the pebbles and the sips stay as they are.
  claim self == Game { ..old self, is_stopped: true }

  @is_stopped = true
}

// Returns a new game in which only the first `count` moves of this one have been played.
pub fn Game.replayed(self, count: Size) -> Game {
  require count <= @turns.size

  // The setup has the head start, and the turns decide the sips, so the score is as it was too.
  claim result.setup == @setup and result.turns == @turns[..count]
  claim result.position == @position_after(count) and not result.is_stopped

  var game = Game.new(copy @setup)

  for turn in @turns[..count] {
    // allow(slow-guard): each move is checked against a short heap, once.
    game.play(turn.move)
  }

  game
}
