// Shows why a move is good or bad, by playing on from it.
import ./coach { Mistake, forecast, judge }
import ./game { Game, Played, Turn }
import ./position { Crow, Move }
import ./solver { Solver }

// A line of play is a copy of the game in which more moves have been played.
pub data Explanation { line: Game, comparison: Comparison? }

// What a move gave away, the line that follows the better move, and where the two lines differ.
pub data Comparison { mistake: Mistake, better_line: Game, differences: List<Difference> }

// What a crow drinks from the pitcher `at` in a move's own line, and in that of the better move.
pub data Difference { crow: Crow, at: Size, sips: Int, instead_of: Int }

// Returns none if the position is too large to solve.
pub fn explain(start: Game, move: Move, edit solver: Solver) -> Explanation? {
  require start.position.allows(move)

  verdict = judge(Turn { before: start.position, move }, edit solver)
  if verdict is :too_large { return none }

  line = play_on(start, move, edit solver)
  :gave_away(sips, better) = verdict else return Explanation { line, comparison: none }

  best_lead = forecast(start, start.position.turn, edit solver)
  mistake = Mistake { index: start.turns.size, sips, better, best_lead }
  better_line = play_on(start, better, edit solver)
  first = start.turns.size
  differences =
    compare(line.turns[first..], better_line.turns[first..], start.position.pitchers.size)
  Explanation { line, comparison: Comparison { mistake, better_line, differences } }
}

// Plays the move and the best ones after it, and stops at the last drink if there is one. The moves
// that are left out drink nothing, so the score is already the final one.
fn play_on(start: Game, move: Move, edit solver: Solver) -> Game {
  require start.position.allows(move)

  var game = copy start
  game.play(move)
  var line = copy game
  while not game.position.is_over() {
    next = solver.best_move(game.position)
    game.play(next)
    if next is :drink(_) { line = copy game }
  }

  line
}

// Lists the differences by pitcher, with Long's before Strong's.
fn compare(turns: [Played], better_turns: [Played], pitcher_count: Size) -> List<Difference> {
  var differences = List<Difference>()
  for at in 0..pitcher_count {
    for crow in Crow.all {
      (sips, instead_of) = (drunk_from(turns, crow, at), drunk_from(better_turns, crow, at))
      if sips != instead_of { differences.push(Difference { crow, at, sips, instead_of }) }
    }
  }

  differences
}

fn drunk_from(turns: [Played], crow: Crow, at: Size) -> Int {
  turns.sum(played => if played.crow == crow and played.move == :drink(at) {
    played.sips
  } else {
    0
  })
}
