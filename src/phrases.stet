// The sentences that tell a player what happened.
import ./board { letter, sips }
import ./contest { Contest, Prediction }
import ./game { Game, Turn }
import ./position { Crow, Move, Position, Refusal }

pub const rules = """
  Two crows, Long and Strong, take turns. Whoever drinks more sips wins.
  On your turn, do one of these:
    - Drop a pebble from the heap in a pitcher. It raises the water by its size, for
      both crows, and it stays there. It has to fit without a spill.
    - Drink from one pitcher all that your beak reaches, which lowers the water again.
  Long's beak reaches deeper. Strong lifts larger stones, and one that Long couldn't
  lift lands with a splash, so Strong goes again (unless the setup has splash=no).
  You have to move if you can. The game ends when neither crow can.
  In the picture, ~~ is a sip and () is as much stone. In the table, "needs 2" means
  that two more units of stone would bring that crow its first sip.
  """

pub const help = """
  drop 2 b, or 2b  drop a pebble of size 2 in pitcher b
  drink b, or b    drink from pitcher b
  hint             show a best move
  moves            list your moves, and what each would give away
  review           show which moves so far gave away a sip
  retry 3          replay the game up to move 3, and try something else there
  undo             retry your last move
  new              start this setup again
  new SETUP        start another, as in: new orchard
  play strong      start again as Strong. You can also play long, or both
  setups           list the setups, and the words that change one
  board, rules, help, quit
  """

pub const game_is_over = "The game is over. Type new for another."

// Returns the move as a player would type it.
pub fn move_name(move: Move) -> Text {
  match move {
    :drop(pebble, at) => "drop {pebble} {letter(at)}"
    :drink(at) => "drink {letter(at)}"
  }
}

// Tells of a move that led to the position `after`.
pub fn narration(turn: Turn, after: Position) -> Text {
  crow = turn.before.turn
  action = match turn.move {
    :drop(pebble, at) => "{crow.title} drops {pebble} in {letter(at)}."
    :drink(at) => "{crow.title} drinks {sips(turn.before.sips(turn.move))} from {letter(at)}."
  }

  if after.is_over() or after.turn != crow { return action }
  if turn.before.is_splash(turn.move) { return "{action} Splash! {crow.title} goes again." }
  "{action} {crow.rival().title} has no move, so {crow.title} goes again."
}

pub fn refusal(position: Position, move: Move, reason: Refusal) -> Text {
  crow = position.turn
  name = letter(move.pitcher())
  match reason {
    :no_such_pitcher => "There's no pitcher {name}."
    :not_in_heap => "The heap has no pebble of that size."
    :too_heavy => "{crow.title} can't lift more than {position.rules.body(crow).lift}."
    :would_spill =>
      "That would spill {name}, which has room for {position.pitchers[move.pitcher()].room()}."
    :out_of_reach => "{crow.title} can't reach any water in {name}."
  }
}

pub fn outcome(long_lead: Int) -> Text {
  if long_lead == 0 { return "it's a draw" }
  winner = if long_lead > 0 { Crow.long } else { Crow.strong }
  "{winner.title} wins by {long_lead.abs()}"
}

pub fn promise(prediction: Prediction) -> Text {
  lead = prediction.lead
  if lead > 0 {
    "I'll win by at least {lead}"
  } else if lead == 0 {
    "I'll get at least a draw"
  } else {
    "I'll lose by at most {-lead}"
  }
}

pub fn status(contest: Contest) -> Text {
  position = contest.game.position
  if position.is_over() { return "Game over: {outcome(contest.game.lead(:long))}." }
  if contest.computer is none {
    "{position.turn.title} to move."
  } else {
    "Your move, {position.turn.title}."
  }
}
