// Shows why a move is good or bad, by playing on from it.
import ./coach { Mistake, forecast, judge }
import ./game { Game, Turn }
import ./position { Move }
import ./solver { Solver }

// A line of play is a copy of the game in which more moves have been played.
pub data Explanation { line: Game, comparison: Comparison? }

// What a move gave away, and the line that follows the better move.
pub data Comparison { mistake: Mistake, better_line: Game }

// Returns none if the position is too large to solve.
pub fn explain(start: Game, move: Move, edit solver: Solver) -> Explanation? {
  require start.position.allows(move)

  verdict = judge(Turn { before: start.position, move }, edit solver)
  if verdict is :too_large { return none }

  line = play_on(start, move, edit solver)
  :gave_away(sips, better) = verdict else return Explanation { line, comparison: none }

  best_lead = forecast(start, start.position.turn, edit solver)
  mistake = Mistake { index: start.turns.size, sips, better, best_lead }
  better_line = play_on(start, better, edit solver)
  Explanation { line, comparison: Comparison { mistake, better_line } }
}

// Plays the move and the best ones after it, and stops at the last drink if there is one. The moves
// that are left out drink nothing, so the score is already the final one.
fn play_on(start: Game, move: Move, edit solver: Solver) -> Game {
  require start.position.allows(move)

  var game = copy start
  game.play(move)
  var line = copy game
  while not game.position.is_over() {
    next = solver.best_move(game.position)
    game.play(next)
    if next is :drink(_) { line = copy game }
  }

  line
}
