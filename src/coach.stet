// Judges moves, for a player who wants to improve.
import ./game { Game, Turn }
import ./outlook { final_lead, forecast }
import ./position { Move }
import ./solver {
  Solver, is_small, is_within_effort, move_worth, no_move_beats_worth, small_stays_small, worth,
}

pub type Verdict = too_large | best | gave_away(sips: Int, better: Move)

// How much a move lowers its crow's final lead, if all that follows is best play.
pub spec fn cost(turn: Turn) -> Int { worth(turn.before) - move_worth(turn.before, turn.move) }

pub fn judge(turn: Turn, edit solver: Solver) -> Verdict {
  claim (result is :too_large) == not is_within_effort(turn.before)
  claim if result is :best { cost(turn) == 0 }
  claim if result is :gave_away(sips, better) {
    sips == cost(turn)
      and sips > 0
      and turn.before.allows(better)
      and cost(Turn { ..turn, move: better }) == 0
  }

  // Nobody is told that a move was best when another would have done better.
  claim if result is :best {
    every other: Move {
      if turn.before.allows(other) {
        move_worth(turn.before, other) <= move_worth(turn.before, turn.move)
      }
    }
  }

  before = turn.before
  if not is_small(before) { return :too_large }

  proof no_move_beats_worth(before)

  kept = before.sips(turn.move) + solver.solve(before.turn, before.after(turn.move))
  sips = solver.solve(before.turn, before) - kept

  // allow(slow-guard): it's one check that the game isn't over, beside a whole search.
  if sips == 0 { :best } else { :gave_away(sips, solver.best_move(before)) }
}

// A best move, and Long's lead at the end of the game if all that's played from here is best.
pub data Hint { move: Move, long_lead: Int }

// Returns none if the position is too large to solve.
pub fn hint(game: Game, edit solver: Solver) -> Hint? {
  require not game.is_over()
  claim (result is not none) == is_within_effort(game.position)
  claim if result is some(given) {
    given.long_lead == final_lead(game, :long)
      and game.position.allows(given.move)
      and move_worth(game.position, given.move) == worth(game.position)
  }

  if not is_small(game.position) { return none }

  long_lead = forecast(game, :long, edit solver)
  Hint { move: solver.best_move(game.position), long_lead }
}

// `index` is the move's place among the game's turns, and `best_lead` is the lead that its crow
// would have ended with after the better move, if all that followed was best play.
pub data Mistake { index: Size, sips: Int, better: Move, best_lead: Int }

// The first `unjudged` moves were made in positions that were too large to solve.
pub data Review { unjudged: Size, mistakes: List<Mistake> }

// Returns the mistake that gave away most, and the earliest on a tie.
pub fn Review.worst(self) -> Mistake? {
  claim (result is none) == @mistakes.is_empty()
  claim if result is some(worst) {
    @mistakes.has(worst) and every other in @mistakes {
      other.sips < worst.sips or (other.sips == worst.sips and other.index >= worst.index)
    }
  }

  @mistakes.min_by(mistake => (-mistake.sips, mistake.index))
}

pub spec fn is_mistake(game: Game, mistake: Mistake) -> Bool {
  if mistake.index >= game.turns.size { return false }

  turn = game.turn_at(mistake.index)
  mistake.sips == cost(turn)
    and mistake.sips > 0
    and turn.before.allows(mistake.better)
    and move_worth(turn.before, mistake.better) == worth(turn.before)
    and mistake.best_lead == game.lead_after(mistake.index, turn.before.turn) + worth(turn.before)
}

pub fn review(game: Game, edit solver: Solver) -> Review {
  claim result.unjudged <= game.turns.size
  claim every index in 0..game.turns.size {
    is_within_effort(game.position_after(index)) == (index >= result.unjudged)
  }

  // Each move that's blamed deserves it, and no later move that gave something away is missed.
  claim every mistake in result.mistakes {
    mistake.index >= result.unjudged and is_mistake(game, mistake)
  }

  claim every index in result.unjudged..game.turns.size {
    cost(game.turn_at(index)) == 0 or any mistake in result.mistakes { mistake.index == index }
  }

  var mistakes = List<Mistake>(), unjudged = 0, replay = Game.new(copy game.setup)
  for index, played in game.turns {
    invariant replay.setup == game.setup and replay.turns == game.turns[..index]

    // The moves that were too large to judge are just the first ones.
    invariant every at in 0..index {
      is_within_effort(game.position_after(at)) == (at >= unjudged)
    }

    // Once a move has been judged, the game is small from then on.
    invariant unjudged == index or is_within_effort(game.position_after(index))
    invariant every mistake in mistakes {
      unjudged <= mistake.index < index and is_mistake(game, mistake)
    }

    turn = Turn { before: copy replay.position, move: played.move }
    prove if is_within_effort(turn.before) { is_within_effort(game.position_after(index + 1)) } by {
      small_stays_small(turn.before, turn.move)
    }

    match judge(turn, edit solver) {
      :too_large => unjudged += 1
      :best => {}
      :gave_away(sips, better) => {
        best_lead = forecast(replay, played.crow, edit solver)
        mistakes.push(Mistake { index, sips, better, best_lead })
      }
    }

    replay.play(played.move)
  }

  Review { unjudged, mistakes }
}

// What a move is blamed for is just what it does to the result of the game. Nothing calls this.
// It's here for its claim, and isn't a lemma only because a lemma can't play a move.
pub fn cost_is_lost_from_result(game: Game, move: Move) -> ProofOnly<Bool> {
  require game.allows(move)
  claim result

  var later = copy game
  later.play(move)
  crow = game.position.turn
  proof_only(
    final_lead(later, crow) == final_lead(game, crow) - cost(Turn { before: game.position, move })
  )
}
