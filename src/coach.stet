// Judges moves, for a player who wants to improve.
import ./contest { final_lead }
import ./game { Game, Turn }
import ./position { Move }
import ./solver { Solver, is_small, move_worth, no_move_beats_worth, worth }

pub type Verdict = too_large | best | gave_away(sips: Int, better: Move)

// How much a move lowers its crow's final lead, if all that follows is best play.
pub spec fn cost(turn: Turn) -> Int { worth(turn.before) - move_worth(turn.before, turn.move) }

pub fn judge(turn: Turn, edit solver: Solver) -> Verdict {
  claim (result is :too_large) == not is_small(turn.before)
  claim if result is :best { cost(turn) == 0 }
  claim if result is :gave_away(sips, better) {
    sips == cost(turn)
      and sips > 0
      and turn.before.allows(better)
      and cost(Turn { ..turn, move: better }) == 0
  }

  // Nobody is told that a move was best when another would have done better.
  claim if result is :best {
    every other: Move {
      if turn.before.allows(other) {
        move_worth(turn.before, other) <= move_worth(turn.before, turn.move)
      }
    }
  }

  before = turn.before
  if not is_small(before) { return :too_large }

  proof no_move_beats_worth(before)

  kept = before.sips(turn.move) + solver.solve(before.turn, before.after(turn.move))
  sips = solver.solve(before.turn, before) - kept

  // allow(slow-guard): it's one check that the game isn't over, beside a whole search.
  if sips == 0 { :best } else { :gave_away(sips, solver.best_move(before)) }
}

// What a move is blamed for is just what it does to the result of the game.
pub fn cost_is_lost_from_result(game: Game, move: Move) -> ProofOnly<Bool> {
  require game.position.allows(move)
  claim result

  var later = copy game
  later.play(move)
  crow = game.position.turn
  proof_only(
    final_lead(later, crow) == final_lead(game, crow) - cost(Turn { before: game.position, move })
  )
}
