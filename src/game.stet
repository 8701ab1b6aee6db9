// A game in progress: where it began, the moves so far and the score.
import ./pitcher { max_measure }
import ./position { Crow, Move, Position, all_stone, max_pitchers }

pub const max_water = max_pitchers * max_measure * max_measure

pub type Sips = Int where 0 <= it <= max_water

// Sips that count toward a crow's score, though nobody drank them.
pub data HeadStart { crow: Crow = :long, sips: Sips = 0 }

pub fn HeadStart.lead(self, crow: Crow) -> Int {
  if crow == @crow { @sips } else { -@sips }
}

pub data Setup { position: Position, head_start: HeadStart = HeadStart {} }

pub data Turn { before: Position, move: Move } where before.allows(move)

pub type Game {
  pub readonly setup: Setup,
  pub readonly position: Position,
  pub readonly turns: List<Turn>,
  long_drunk: Size,
  strong_drunk: Size,
}
  // Water drunk plus water remaining always equals the starting amount.
  claim @long_drunk + @strong_drunk + @position.water() == @setup.position.water()

  // No pebble appears or goes missing.
  claim all_stone(@position) == all_stone(@setup.position)

  // Pebbles never leave a pitcher.
  claim every method {
    @position.pitchers.size == old @position.pitchers.size
      and every at, pitcher in old @position.pitchers {
        @position.pitchers[at].stones >= pitcher.stones
      }
  }

pub fn Game.new(take setup: Setup) -> Game {
  claim result.setup == old setup and result.position == result.setup.position
  claim every crow: Crow { result.lead(crow) == result.setup.head_start.lead(crow) }

  Game { setup, position: setup.position, turns: [], long_drunk: 0, strong_drunk: 0 }
}

pub fn Game.drunk(self, crow: Crow) -> Size {
  match crow {
    :long => @long_drunk
    :strong => @strong_drunk
  }
}

// Returns the crow's score, which is how far it's ahead. It's negative if the crow is behind.
pub fn Game.lead(self, crow: Crow) -> Int {
  @drunk(crow) - @drunk(crow.rival()) + @setup.head_start.lead(crow)
}

pub fn Game.play(edit self, move: Move) {
  require @position.allows(move)
  spec before = old @position

  claim @position == before.after(move) and @setup == old @setup
  claim @turns == old @turns + [Turn { before, move }]

  // The sips go to the crow that drank them.
  claim @drunk(before.turn) == (old self).drunk(before.turn) + before.sips(move)
  claim @drunk(before.turn.rival()) == (old self).drunk(before.turn.rival())

  sips = @position.sips(move)
  match @position.turn {
    :long => @long_drunk += sips
    :strong => @strong_drunk += sips
  }

  @turns.push(Turn { before: @position, move })
  @position = @position.after(move)
}

// Returns a new game in which only the first `count` moves of this one have been played.
pub fn Game.replayed(self, count: Size) -> Game {
  require count <= @turns.size

  var game = Game.new(copy @setup)

  // allow(slow-guard): each move is checked against a short heap, once.
  for turn in @turns[..count] { game.play(turn.move) }
  game
}
