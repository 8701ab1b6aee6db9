// Puts the coach's verdicts into words.
import ./board
import ./coach { Mistake, judge }
import ./game { Game, Turn }
import ./guess { guess }
import ./phrases { move_name, outcome }
import ./solver { Solver, is_small }

// Lists each move that gave something away, by its number in the game.
pub fn review(game: Game, edit solver: Solver) -> List<Text> {
  if game.turns.is_empty() { return ["There are no moves to review yet."] }

  found = coach.review(game, edit solver)
  unjudged = found.unjudged
  var mistakes = found.mistakes.map(mistake => blame(game, mistake))
  if unjudged == 0 {
    return if mistakes.is_empty() { ["No move gave away a sip."] } else { mistakes }
  }

  caveat: List<Text> = ["Up to move {unjudged}, the game was too large to judge."]
  if mistakes.is_empty() and unjudged < game.turns.size {
    mistakes.push("No later move gave away a sip.")
  }

  caveat + mistakes
}

fn blame(game: Game, mistake: Mistake) -> Text {
  turn = game.turns[mistake.index]
  played = "Move {mistake.index + 1} ({turn.crow.title}, {move_name(turn.move)})"
  loss = board.sips(mistake.sips) + consequence(mistake)
  "{played} gave away {loss}. Best was {move_name(mistake.better)}."
}

// Returns no words if the mistake only changed the margin.
fn consequence(mistake: Mistake) -> Text {
  before = result_name(mistake.best_lead)
  after = result_name(mistake.best_lead - mistake.sips)
  if before == after { "" } else { ", turning {before} into {after}" }
}

fn result_name(lead: Int) -> Str {
  if lead > 0 { "a win" } else if lead == 0 { "a draw" } else { "a loss" }
}

pub fn hint(game: Game, edit solver: Solver) -> Text {
  position = game.position
  if position.is_over() { return phrases.game_is_over }

  given = coach.hint(game, edit solver)
    else return "This is too large to solve. My guess is {move_name(guess(position))}."
  "Try {move_name(given.move)}. With best play, {outcome(given.long_lead)}."
}

// Lists every move that could be played now, with what it would give away.
pub fn choices(game: Game, edit solver: Solver) -> List<Text> {
  before = game.position
  if before.is_over() { return [phrases.game_is_over] }

  if not is_small(before) {
    return ["This is too large to solve, so I can't rank the moves."]
  }

  before.moves().map(move => {
    remark = match judge(Turn { before: copy before, move }, edit solver) {
      :too_large => panic("the position is small")
      :best => "best"
      :gave_away(sips, _) => "gives away {board.sips(sips)}"
    }

    "{move_name(move).pad_end(9)} {remark}"
  })
}
