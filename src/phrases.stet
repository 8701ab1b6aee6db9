// The sentences that tell a player what happened. The coach's are in advice.stet.
import ./board { letter, sips }
import ./contest { Contest, News, Prediction }
import ./game { Game, Setup, Turn }
import ./handicap { Handicap, Survey }
import ./position { Crow, Move, Position, Refusal }
import ./setups

pub const greeting = """
  Crows at the Pitchers
  Type 2b to drop a pebble of size 2 in pitcher b, and b to drink from it.
  Type rules to learn the game, handicap to make it fair, or help for all the commands.
  """

pub const rules = """
  Two crows, Long and Strong, take turns. Whoever drinks more sips wins.
  On your turn, do one of these:
    - Drop a pebble from the heap in a pitcher. It raises the water by its size, for
      both crows, and it stays there. It has to fit without a spill.
    - Drink from one pitcher all that your beak reaches, which lowers the water again.
  Long's beak reaches deeper. Strong lifts larger stones, and one that Long couldn't
  lift lands with a splash, so Strong goes again (unless the setup has splash=no).
  You have to move if you can. The game ends when neither crow can.
  Typing stop ends it early, unless the computer is short of the score it predicted.
  In the picture, ~~ is a sip and () is as much stone. In the table, "needs 2" means
  that two more units of stone would bring that crow its first sip.
  """

pub const help = """
  drop 2 b, or 2b  drop a pebble of size 2 in pitcher b
  drink b, or b    drink from pitcher b
  hint             show a best move
  moves            list your moves, and what each would give away
  review           show which moves so far gave away a sip
  why              show the best play after the worst move, and after a better one
  why 3            the same for move 3
  why 2b           the same for a move that could be played now
  why 2b at 3      the same for that move in place of move 3
  stop             end the game here, and count the sips drunk so far
  retry 3          replay the game up to move 3, and try something else there
  undo             retry your last move
  handicap         list the fair handicaps for this setup
  handicap 2       start again with the second of them
  new              start this setup again
  new SETUP        start another, as in: new orchard
  play strong      start again as Strong. You can also play long, or both
  setups           list the setups, and the words that change one
  board, rules, help, quit
  """

pub const not_understood = "I don't understand that. Type help for the commands."

pub const nothing_to_undo = "You have no move to take back."

pub const game_is_over = "The game is over. Type new for another."

pub const no_fair_handicap = "This setup is too large to solve, so I can't tell what's fair."

pub const handicap_taken_back = "The last handicap is taken back."

pub fn setup_list() -> List<Text> {
  var lines = setups.Named.all.map(named => "{named.name.pad_end(8)} {named.summary}")
  lines.push("random   three pitchers and seven pebbles, dealt afresh")
  lines.push("These words can follow a name. With no name, they change the garden.")
  lines + setups.Key.all.map(key => "  {key.form}")
}

pub fn new_game(setup: Setup) -> Text { "New game: {setups.describe(setup)}" }

pub fn introduction(computer: Crow, prediction: Prediction?) -> Text {
  outlook = if prediction is some(predicted) {
    "I've solved this setup, and {promise(predicted)}."
  } else {
    "This setup is too large to solve, so I'll be guessing for a while."
  }

  "You're {computer.rival().title} and I'm {computer.title}. {outlook}"
}

// Returns the move as a player would type it.
pub fn move_name(move: Move) -> Text {
  match move {
    :drop(pebble, at) => "drop {pebble} {letter(at)}"
    :drink(at) => "drink {letter(at)}"
  }
}

// Tells of a move that led to the position `after`.
pub fn narration(turn: Turn, after: Position) -> Text {
  crow = turn.before.turn
  action = match turn.move {
    :drop(pebble, at) => "{crow.title} drops {pebble} in {letter(at)}."
    :drink(at) => "{crow.title} drinks {sips(turn.before.sips(turn.move))} from {letter(at)}."
  }

  if after.is_over() or after.turn != crow { return action }
  if turn.before.is_splash(turn.move) { return "{action} Splash! {crow.title} goes again." }
  "{action} {crow.rival().title} has no move, so {crow.title} goes again."
}

pub fn announcement(news: News) -> Text {
  match news {
    :moved(number, turn, after) => "{number}. {narration(turn, after)}"
    :first_prediction(prediction) => "I've solved it from here: {promise(prediction)}."
    :raised_prediction(prediction) => "That helps me: {promise(prediction)}."
  }
}

// Says why a typed move can't be played, or returns none if it can.
pub fn objection(game: Game, move: Move) -> Text? {
  claim (result is none) == game.allows(move)

  if game.is_over() { return game_is_over }

  refusal(game.position, move, try game.refusal(move))
}

fn refusal(position: Position, move: Move, reason: Refusal) -> Text {
  crow = position.turn
  name = letter(move.pitcher())
  match reason {
    :no_such_pitcher => "There's no pitcher {name}."
    :not_in_heap => "The heap has no pebble of that size."
    :too_heavy => "{crow.title} can't lift more than {position.rules.body(crow).lift}."
    :would_spill =>
      "That would spill {name}, which has room for {position.pitchers[move.pitcher()].room()}."
    :out_of_reach => "{crow.title} can't reach any water in {name}."
  }
}

pub fn outcome(long_lead: Int) -> Text {
  if long_lead == 0 { return "it's a draw" }
  winner = if long_lead > 0 { Crow.long } else { Crow.strong }
  "{winner.title} wins by {long_lead.abs()}"
}

pub fn promise(prediction: Prediction) -> Text {
  lead = prediction.lead
  if lead > 0 {
    "I'll win by at least {lead}"
  } else if lead == 0 {
    "I'll get at least a draw"
  } else {
    "I'll lose by at most {-lead}"
  }
}

pub fn going_back(number: Int) -> Text { "Back to move {number}." }

pub fn fresh_promise(prediction: Prediction) -> Text { "From here, {promise(prediction)}." }

pub fn no_move_to_retry(number: Int) -> Text { "There's no move {number} to retry." }

pub fn stopped(move_count: Size) -> Text {
  if move_count == 0 { "Stopped before any move." } else { "Stopped after move {move_count}." }
}

pub fn cannot_stop(prediction: Prediction) -> Text {
  "We can't stop yet: I said {promise(prediction)}. Play on, or type new or quit."
}

pub fn status(contest: Contest) -> Text {
  position = contest.game.position
  if contest.game.is_over() { return "Game over: {outcome(contest.game.lead(:long))}." }
  if contest.computer is none {
    "{position.turn.title} to move."
  } else {
    "Your move, {position.turn.title}."
  }
}

fn handicap_name(handicap: Handicap) -> Text {
  match handicap {
    :head_start(head_start) if head_start.sips == 0 => "Nobody gets a head start."
    :head_start(head_start) =>
      "{head_start.crow.title} gets a head start of {sips(head_start.sips)}."
    :first_move(crow) => "{crow.title} moves first."
    :beak(crow, rows) => "{crow.title}'s beak reaches {rows.with_noun("row", "rows")}."
    :lift(crow, largest) => "{crow.title} lifts pebbles up to size {largest}."
    :without_pebble(pebble) => "A pebble of size {pebble} is taken from the heap."
    :extra_pebble(pebble) => "A pebble of size {pebble} is added to the heap."
  }
}

// Tells all that a handicap changes in the setup that it was found for.
fn handicap_changes(handicap: Handicap, setup: Setup) -> Text {
  name = handicap_name(handicap)
  replaced = setup.head_start
  if replaced.sips == 0 or (handicap is :head_start(given) and given.sips == 0) { return name }
  "{replaced.crow.title}'s head start of {replaced.sips} is dropped. {name}"
}

pub fn handicap_taken(handicap: Handicap, setup: Setup) -> Text {
  "{handicap_changes(handicap, setup)} Best play is now a draw."
}

pub fn no_such_handicap(number: Int) -> Text {
  "There's no handicap {number}. Type handicap for the list."
}

pub fn handicap_list(survey: Survey, in_play: Setup) -> List<Text> {
  if survey.offers.is_empty() { return ["This setup is fair as it is: best play is a draw."] }

  summary = "{outcome(survey.long_lead)} with best play. Any one of these alone makes it a draw:"
  var lines: List<Text> = if survey.number_of(in_play) is some(number) {
    ["Handicap {number} is in play, so best play is a draw.", "Without it, {summary}"]
  } else {
    ["As set up, {summary}"]
  }

  for index, offer in survey.offers {
    lines.push("  handicap {index + 1}: {handicap_changes(offer.handicap, survey.setup)}")
  }

  lines
}
