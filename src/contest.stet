// A game in which the computer may play one crow, and the score that it has promised.
import ./game { Game, Turn }
import ./guess
import ./outlook { final_lead, forecast }
import ./position { Crow, Move, Position }
import ./solver {
  Solver, is_small, is_within_effort, move_worth, no_move_beats_worth, small_stays_small, worth,
}

// The least lead that the computer's crow will end with. A negative one is a loss by at most that.
pub data Prediction { crow: Crow, lead: Int }

// What there is to tell of a move: the move itself, and then any change to the prediction.
pub type News =
  | moved(number: Int, turn: Turn, after: Position)
  | first_prediction(Prediction)
  | raised_prediction(Prediction)

pub type Contest {
  pub readonly game: Game,
  pub readonly computer: Crow?,
  pub readonly prediction: Prediction?,
}
  // On a solved setup the computer gets at least the score it predicted, however the game ends.
  claim if @prediction is some(predicted) and @game.is_over() {
    @game.lead(predicted.crow) >= predicted.lead
  }

  // A prediction is never withdrawn or lowered.
  claim every method {
    if old @prediction is some(earlier) {
      @prediction is some(later) and later.crow == earlier.crow and later.lead >= earlier.lead
    }
  }

  // The computer predicts as soon as the game is small enough, and no sooner.
  claim (@prediction is not none) == (@computer is not none and is_within_effort(@game.position))

  // A move changes neither the setup nor the sides.
  claim every method {
    @game.setup == old @game.setup and @computer == old @computer
  }

  // It's the score that best play would give, so it's never a timid one.
  claim if @prediction is some(predicted) {
    @computer == predicted.crow and predicted.lead == final_lead(@game, predicted.crow)
  }

// Whether the computer would get less than it predicted, if the sips were counted now.
pub spec fn is_short_of_prediction(contest: Contest) -> Bool {
  contest.prediction is some(predicted)
    and contest.game.points(predicted.crow) - contest.game.points(predicted.crow.rival())
      < predicted.lead
}

// Whether the water, the pebbles, the moves, the sips and the prediction are all as they were.
pub spec fn stands_as(earlier: Contest, later: Contest) -> Bool {
  later.game.setup == earlier.game.setup
    and later.game.position == earlier.game.position
    and later.game.turns == earlier.game.turns
    and (every crow: Crow { later.game.drunk(crow) == earlier.game.drunk(crow) })
    and later.prediction == earlier.prediction
}

pub fn Contest.new(take game: Game, computer: Crow?, edit solver: Solver) -> Contest {
  require not game.is_stopped
  claim result.game == old game and result.computer == computer

  prediction = predict(game, computer, edit solver)
  Contest { game, computer, prediction }
}

fn predict(game: Game, computer: Crow?, edit solver: Solver) -> Prediction? {
  crow = try computer
  if not is_small(game.position) { return none }
  Prediction { crow, lead: forecast(game, crow, edit solver) }
}

pub fn Contest.is_computers_turn(self) -> Bool {
  @computer == @game.position.turn and not @game.is_over()
}

pub fn Contest.play_for_player(edit self, move: Move, edit solver: Solver, announce: fn(News)) {
  require @game.allows(move) and not @is_computers_turn()
  claim @game.turns == old @game.turns + [Turn { before: old @game.position, move }.played()]

  @play(move, edit solver, announce)
}

pub fn Contest.play_for_computer(edit self, edit solver: Solver, announce: fn(News)) {
  require @is_computers_turn()
  claim @game.turns.size == old @game.turns.size + 1 and (old @game.turns).is_prefix_of(@game.turns)
  claim not @game.is_stopped

  // Once it has solved the game, its own moves leave the result under best play as it was.
  claim if old @prediction is not none { @prediction == old @prediction }

  move = if @prediction is none {
    guess.guess(@game.position)
  } else {
    solver.best_move(@game.position)
  }

  // allow(slow-guard): it's one check of a move, after a whole search.
  @play(move, edit solver, announce)
}

fn Contest.play(edit self, move: Move, edit solver: Solver, announce: fn(News)) {
  require @game.allows(move)

  // Only a best move keeps the computer's promise.
  proved require if @is_computers_turn() and @prediction is not none {
    move_worth(@game.position, move) == worth(@game.position)
  }

  turn = Turn { before: copy @game.position, move }
  proof no_move_beats_worth(turn.before)
  prove if @prediction is not none { is_within_effort(turn.before.after(move)) } by {
    small_stays_small(turn.before, move)
  }

  // The move is announced at once, since the prediction that follows may take long.
  @game.play(move)
  announce(:moved(@game.turns.size, turn, @game.position))

  earlier = @prediction
  if edit @prediction is some(predicted) {
    // A small game stays small, so there's no need to measure it again.
    predicted.lead = forecast(@game, predicted.crow, edit solver)
  } else {
    @prediction = predict(@game, @computer, edit solver)
  }

  if @prediction is some(latest) and earlier != latest and not @game.is_over() {
    announce(if earlier is none { :first_prediction(latest) } else { :raised_prediction(latest) })
  }
}

// Ends the game where it stands, unless that would leave the computer short of its prediction.
// Returns the prediction if it's in the way.
pub fn Contest.stop(edit self) -> Prediction? {
  require not @game.is_over()
  claim result == if is_short_of_prediction(old self) { old @prediction } else { none }
  claim @game.is_stopped == (result is none) and stands_as(old self, self)

  if @prediction is some(predicted) and @game.lead(predicted.crow) < predicted.lead {
    return predicted
  }

  @game.stop()
  none
}
