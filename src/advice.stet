// Puts the coach's verdicts into words.
import ./board
import ./coach { Mistake, Review, judge }
import ./command { Question }
import ./explanation { Difference, Line, explain }
import ./game { Game, Turn }
import ./guess { guess }
import ./phrases { move_name, outcome }
import ./position { Crow, Move }
import ./solver { Solver, is_small }

// A move that's only been typed is spoken of as one that might be played.
table Mood | gave: Str    | was: Str {
  played   | "gave"       | "was"
  typed    | "would give" | "would be"
}

// Lists each move that gave something away, by its number in the game.
pub fn review(game: Game, edit solver: Solver) -> List<Text> {
  tell_review(game, coach.review(game, edit solver))
}

// A stopped game's result needn't be the one that its mistakes led to, so this warns of that.
pub fn review_at_stop(game: Game, edit solver: Solver) -> List<Text> {
  found = coach.review(game, edit solver)
  told = tell_review(game, found)
  if found.mistakes.is_empty() { return told }
  ["This review assumes best play to the end, as if nobody had stopped."] + told
}

fn tell_review(game: Game, found: Review) -> List<Text> {
  if game.turns.is_empty() { return ["There are no moves to review yet."] }

  var lines = List<Text>()
  if found.unjudged > 0 {
    lines.push("Up to move {found.unjudged}, the game was too large to judge.")
  }

  for mistake in found.mistakes {
    played = game.turns[mistake.index]
    lines.push(blame(played.crow, played.move, mistake, :played))
  }

  if found.worst() is some(worst) {
    lines.push("Type why {worst.index + 1} to see the worst.")
  } else if found.unjudged == 0 {
    lines.push("No move gave away a sip.")
  } else if found.unjudged < game.turns.size {
    lines.push("No later move gave away a sip.")
  }

  lines
}

fn move_label(number: Int, crow: Crow, move: Move) -> Text {
  "Move {number} ({crow.title}, {move_name(move)})"
}

fn blame(crow: Crow, move: Move, mistake: Mistake, mood: Mood) -> Text {
  label = move_label(mistake.index + 1, crow, move)
  loss = board.sips(mistake.sips) + consequence(mistake)
  "{label} {mood.gave} away {loss}. Best {mood.was} {move_name(mistake.better)}."
}

// Returns no words if the mistake only changed the margin.
fn consequence(mistake: Mistake) -> Text {
  before = result_name(mistake.best_lead)
  after = result_name(mistake.best_lead - mistake.sips)
  if before == after { "" } else { ", turning {before} into {after}" }
}

fn result_name(lead: Int) -> Str {
  if lead > 0 { "a win" } else if lead == 0 { "a draw" } else { "a loss" }
}

pub fn hint(game: Game, edit solver: Solver) -> Text {
  position = game.position
  if game.is_over() { return phrases.game_is_over }

  given = coach.hint(game, edit solver)
    else return "This is too large to solve. My guess is {move_name(guess(position))}."
  "Try {move_name(given.move)}. With best play, {outcome(given.long_lead)}."
}

// Lists every move that could be played now, with what it would give away.
pub fn choices(game: Game, edit solver: Solver) -> List<Text> {
  before = game.position
  if game.is_over() { return [phrases.game_is_over] }

  if not is_small(before) {
    return ["This is too large to solve, so I can't rank the moves."]
  }

  before.moves().map(move => {
    remark = match judge(Turn { before: copy before, move }, edit solver) {
      :too_large => panic("the position is small")
      :best => "best"
      :gave_away(sips, _) => "gives away {board.sips(sips)}"
    }

    "{move_name(move).pad_end(9)} {remark}"
  })
}

pub fn why(game: Game, question: Question, edit solver: Solver) -> List<Text> {
  match question {
    :worst => {
      found = coach.review(game, edit solver)
      worst = found.worst() else return tell_review(game, found)
      why(game, :played(worst.index + 1), edit solver)
    }
    :played(number) | :in_place_of(_, number) if not (1 <= number <= game.turns.size) => [
      "There's no move {number} to explain.",
    ]
    :played(number) =>
      explain_move(game.replayed(number - 1), game.turns[number - 1].move, :played, edit solver)
    :in_place_of(move, number) => explain_move(game.replayed(number - 1), move, :typed, edit solver)
    :now(move) => explain_move(game, move, :typed, edit solver)
  }
}

// Explains a move as the next one of the game `start`.
fn explain_move(start: Game, move: Move, mood: Mood, edit solver: Solver) -> List<Text> {
  if phrases.objection(start, move) is some(reason) { return [reason] }

  (number, crow) = (start.turns.size + 1, start.position.turn)

  // allow(slow-guard): it's one more check of a typed move.
  found = explain(start, move, edit solver) else return ["Move {number} is too large to judge."]
  told = tell_line(start, found.line)
  comparison =
    found.comparison else return ["{move_label(number, crow, move)} {mood.was} best."] + told

  [blame(crow, move, comparison.mistake, mood)]
    + told
    + tell_line(start, comparison.better_line)
    + comparison.differences.map(tell_difference)
}

// Tells of a line of play that goes on from `start`, and of how the game then ends.
fn tell_line(start: Game, line: Line) -> List<Text> {
  var told: List<Text> = ["After {move_name(line.shown[0].move)}:"]
  var position = copy start.position
  for index, played in line.shown {
    turn = Turn { before: position, move: played.move }
    position = turn.before.after(turn.move)
    told.push("  {start.turns.size + index + 1}. {phrases.narration(turn, position)}")
  }

  told + ["  {board.score_line(line.end)}", "  With best play, {outcome(line.end.lead(:long))}."]
}

fn tell_difference(difference: Difference) -> Text {
  Difference { crow, at, sips, instead_of } = difference
  "{crow.title} drinks {sips} from {board.letter(at)} instead of {instead_of}."
}
