// Carries out the player's commands, and leaves the wording to others. It uses no ports, and passes
// its lines to `show` as soon as it has them, since the work that follows may take long.
import random
import ./advice
import ./board
import ./command { Side }
import ./contest { Contest, is_short_of_prediction, stands_as }
import ./game { Game, Setup }
import ./handicap { Survey }
import ./outlook { final_lead }
import ./phrases
import ./position { Crow, Move }
import ./setups
import ./solver { Solver, is_small, is_within_effort }

pub type Session {
  pub readonly contest: Contest,
  solver: Solver,
  rng: random.Rng,
  // This is kept until another setup is named, so that a player can try one handicap after another.
  survey: Survey? = none,
}
  // The list of handicaps is never one that's left over from another setup.
  claim if @survey is some(listed) { listed.covers(@contest.game.setup) }

pub fn Session.open(setup: Setup, side: Side, rng: random.Rng, show: fn([Text])) -> Session {
  show([phrases.greeting])

  // Nothing is solved until `start` gives the computer its crow.
  var solver = Solver.new()
  contest = Contest.new(Game.new(setup), none, edit solver)
  var session = Session { contest, solver, rng }
  session.start(setup, side.computer, show)
  session
}

pub type Next = stay | leave

pub fn Session.respond(edit self, line: Str, show: fn([Text])) -> Next {
  spec typed = command.parse(line)
  spec before = old @contest.game

  // Only a new setup or a handicap changes the setup, so a fair game stays fair.
  claim if typed is not some(:new_game(_) | :take_handicap(_)) {
    @contest.game.setup == before.setup
  }

  // Asking why changes only what the solver remembers, which none of its answers depend on.
  claim if typed is some(:why(_)) { identical(self, Session { ..old self, solver: @solver }) }

  // Nothing but `stop` stops a game, so the computer never does.
  claim if typed is not some(:stop) and not before.is_stopped { not @contest.game.is_stopped }

  // A game that's over keeps its result, until the player goes back or starts afresh.
  claim if before.is_over()
      and typed is not some(:undo | :retry(_) | :new_game(_) | :play(_) | :take_handicap(_)) {
    @contest == old @contest
  }

  parsed = command.parse(line) else {
    show([phrases.not_understood])
    return :stay
  }

  match parsed {
    :move(move) => @play(move, show)
    :new_game(words) => @new_game(words, show)
    :play(side) => @start(@contest.game.setup, side.computer, show)
    :hint => show([advice.hint(@contest.game, edit @solver)])
    :choices => show(advice.choices(@contest.game, edit @solver))
    :review => show(advice.review(@contest.game, edit @solver))
    :why(question) => show(advice.why(@contest.game, question, edit @solver))
    :stop => @stop(show)
    :undo => @undo(show)
    :retry(number) => @retry(number, show)
    :list_handicaps => show(@list_handicaps())
    :take_handicap(number) => @take_handicap(number, show)
    :board => show(@view())
    :setups => show(phrases.setup_list())
    :rules => show([phrases.rules])
    :help => show([phrases.help])
    :quit => return :leave
  }

  :stay
}

fn Session.view(self) -> List<Text> { board.draw(@contest.game) + [phrases.status(@contest)] }

fn Session.start(edit self, setup: Setup, computer: Crow?, show: fn([Text])) {
  proved require if @survey is some(listed) { listed.covers(setup) }
  claim @contest.game.setup == setup and @contest.computer == computer and @survey == old @survey
  claim not @contest.game.is_stopped

  // Nothing that was played before counts against the new game.
  claim if is_within_effort(setup.start()) {
    final_lead(@contest.game, :long) == handicap.long_lead(setup)
  }

  show(["", phrases.new_game(setup)])
  @switch_to(Game.new(setup), computer)
  if computer is some(crow) { show([phrases.introduction(crow, @contest.prediction)]) }
  @let_computer_play(show)
}

// Puts a new game or a replay in the place of the one that's being played.
fn Session.switch_to(edit self, take game: Game, computer: Crow?) {
  proved require not game.is_stopped
  proved require if @survey is some(listed) { listed.covers(game.setup) }
  claim @contest.game == old game and @contest.computer == computer and @survey == old @survey

  // From a small position with the same start, play meets much of what the solver knows, whether
  // it's a replay or a new game. From a large one, each game ends in other positions, so the table
  // would only grow.
  has_same_start = game.setup.start() == @contest.game.setup.start()
  if not (has_same_start and is_small(game.position)) { @solver = Solver.new() }

  @contest = Contest.new(game, computer, edit @solver)
}

fn Session.new_game(edit self, words: Str, show: fn([Text])) {
  if words.is_empty() { return @start(@contest.game.setup, @contest.computer, show) }
  setup = setups.parse(words, edit @rng) catch problem { return show([problem.message()]) }
  @survey = none
  @start(setup, @contest.computer, show)
}

fn Session.find_handicaps(edit self) -> Survey? {
  if @survey is none { @survey = handicap.survey(@contest.game.setup, edit @solver) }
  @survey
}

fn Session.list_handicaps(edit self) -> List<Text> {
  survey = @find_handicaps() else return [phrases.no_fair_handicap]
  phrases.handicap_list(survey, @contest.game.setup)
}

fn Session.take_handicap(edit self, number: Int, show: fn([Text])) {
  // The game that starts is the one with that number in the list, and so it's a draw.
  claim if old @survey is not none { @survey == old @survey }
  claim if @survey is some(listed) and listed.offers.get(number - 1) is some(chosen) {
    @contest.game.setup == chosen.setup
      and (every crow: Crow { final_lead(@contest.game, crow) == 0 })
      and not @contest.game.is_stopped
  } else {
    @contest == old @contest
  }

  survey = @find_handicaps() else return show([phrases.no_fair_handicap])
  if not (1 <= number <= survey.offers.size) { return show([phrases.no_such_handicap(number)]) }

  if survey.number_of(@contest.game.setup) is not none { show([phrases.handicap_taken_back]) }

  offer = survey.offers[number - 1]
  show([phrases.handicap_taken(offer.handicap, survey.setup)])
  @start(offer.setup, @contest.computer, show)
}

fn Session.play(edit self, move: Move, show: fn([Text])) {
  spec before = old @contest.game
  claim goes_on_from(old @contest, @contest)
  claim if before.allows(move) {
    @contest.game.turns.get(before.turns.size)?.move == move
  } else {
    @contest == old @contest
  }

  if phrases.objection(@contest.game, move) is some(reason) { return show([reason]) }

  // allow(slow-guard): it is one more check of a typed move.
  @contest.play_for_player(move, edit @solver, news => show([phrases.announcement(news)]))
  @let_computer_play(show)
}

fn Session.stop(edit self, show: fn([Text])) {
  claim stands_as(old @contest, @contest)
  claim if (old @contest).game.is_over() or is_short_of_prediction(old @contest) {
    @contest == old @contest
  } else {
    @contest.game.is_stopped
  }

  if @contest.game.is_over() { return show([phrases.game_is_over]) }
  if @contest.stop() is some(unmet) { return show([phrases.cannot_stop(unmet)]) }

  show([phrases.stopped(@contest.game.turns.size)] + @view())
  show(advice.review_at_stop(@contest.game, edit @solver))
}

fn Session.undo(edit self, show: fn([Text])) {
  computer = @contest.computer
  index = @contest.game.turns.find_last_where(turn => computer != turn.crow)
    else return show([phrases.nothing_to_undo])
  @retry(index + 1, show)
}

// The replay is a game of its own, so the computer predicts afresh.
fn Session.retry(edit self, number: Int, show: fn([Text])) {
  spec before = old @contest.game
  claim @contest.game.setup == before.setup and @contest.computer == old @contest.computer
  claim if 1 <= number <= before.turns.size {
    kept = before.turns[..number - 1]
    turn = before.turns[number - 1].crow

    // If that move was the computer's, it plays again at once.
    kept.is_prefix_of(@contest.game.turns)
      and not @contest.game.is_stopped
      and (@contest.computer == turn or @contest.game.turns == kept)
  } else {
    @contest == old @contest
  }

  if not (1 <= number <= @contest.game.turns.size) {
    return show([phrases.no_move_to_retry(number)])
  }

  show([phrases.going_back(number)])
  @switch_to(@contest.game.replayed(number - 1), @contest.computer)
  if @contest.prediction is some(prediction) { show([phrases.fresh_promise(prediction)]) }

  @let_computer_play(show)
}

// Plays until it's a person's turn or the game is over, and then shows the board. A game that's
// over gets its review.
fn Session.let_computer_play(edit self, show: fn([Text])) {
  claim goes_on_from(old @contest, @contest) and @survey == old @survey
  claim keeps_result(old @contest, @contest) and not @contest.is_computers_turn()
  claim (old @contest).is_computers_turn() or @contest == old @contest

  while @contest.is_computers_turn() {
    invariant (old @contest).prediction is none or @contest.prediction == (old @contest).prediction

    // The prover can find this too, but only by a long search.
    invariant goes_on_from(old @contest, @contest) and keeps_result(old @contest, @contest)

    @contest.play_for_computer(edit @solver, news => show([phrases.announcement(news)]))
  }

  show(@view())
  if @contest.game.is_over() { show(advice.review(@contest.game, edit @solver)) }
}

// Whether it's the same game with the same sides, and perhaps more moves but no new stop.
spec fn goes_on_from(earlier: Contest, later: Contest) -> Bool {
  later.game.setup == earlier.game.setup
    and later.computer == earlier.computer
    and later.game.is_stopped == earlier.game.is_stopped
    and earlier.game.turns.is_prefix_of(later.game.turns)
}

// Whether a small game still ends the same way under best play.
spec fn keeps_result(earlier: Contest, later: Contest) -> Bool {
  not is_within_effort(earlier.game.position)
    or final_lead(later.game, :long) == final_lead(earlier.game, :long)
}
