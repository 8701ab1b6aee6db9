// Shows why a move is good or bad, by playing on from it.
import ./coach { Mistake, forecast, judge }
import ./game { Game, Played, Turn }
import ./position { Crow, Move }
import ./solver { Solver }

// `end` is the game as it finishes, if only best play follows the first of the `shown` moves. Those
// stop at the last drink, so the score at the end is also the one that they reach.
pub data Line { shown: List<Played>, end: Game }

pub data Explanation { line: Line, comparison: Comparison? }

// What a move gave away, the line that follows the better move, and where the two lines differ.
pub data Comparison { mistake: Mistake, better_line: Line, differences: List<Difference> }

// What a crow drinks from the pitcher `at` in a move's own line, and in that of the better move.
pub data Difference { crow: Crow, at: Size, sips: Int, instead_of: Int }

// Returns none if the position is too large to solve.
pub fn explain(start: Game, move: Move, edit solver: Solver) -> Explanation? {
  require start.position.allows(move)

  verdict = judge(Turn { before: start.position, move }, edit solver)
  if verdict is :too_large { return none }

  line = play_on(start, move, edit solver)
  :gave_away(sips, better) = verdict else return Explanation { line, comparison: none }

  best_lead = forecast(start, start.position.turn, edit solver)
  mistake = Mistake { index: start.turns.size, sips, better, best_lead }
  better_line = play_on(start, better, edit solver)
  differences = compare(line.shown, better_line.shown, start.position.pitchers.size)
  Explanation { line, comparison: Comparison { mistake, better_line, differences } }
}

fn play_on(start: Game, move: Move, edit solver: Solver) -> Line {
  require start.position.allows(move)

  var end = copy start
  end.play(move)
  while not end.position.is_over() {
    // allow(slow-guard): it's one check of a move, after a whole search.
    end.play(solver.best_move(end.position))
  }

  Line { shown: to_last_drink(end.turns[start.turns.size..]), end }
}

// Keeps the first move even if nothing is drunk.
fn to_last_drink(turns: [Played]) -> List<Played> {
  require not turns.is_empty()

  last = turns.find_last_where(played => played.move is :drink(_)) else 0
  copy turns[..last + 1]
}

// Lists the differences by pitcher, with Long's before Strong's.
fn compare(turns: [Played], better_turns: [Played], pitcher_count: Size) -> List<Difference> {
  var differences = List<Difference>()
  for at in 0..pitcher_count {
    for crow in Crow.all {
      (sips, instead_of) = (drunk_from(turns, crow, at), drunk_from(better_turns, crow, at))
      if sips != instead_of { differences.push(Difference { crow, at, sips, instead_of }) }
    }
  }

  differences
}

fn drunk_from(turns: [Played], crow: Crow, at: Size) -> Int {
  turns.sum(played => if played.crow == crow and played.move == :drink(at) {
    played.sips
  } else {
    0
  })
}
