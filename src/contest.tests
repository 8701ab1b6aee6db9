import ./model
import ./samples { Sample, setup_of, shrinking }

// Returns the worst lead that the computer ends with, over every way that the player could go on
// or stop.
fn worst_lead(take contest: Contest, crow: Crow, edit solver: Solver) -> Int {
  while contest.is_computers_turn() {
    contest.play_for_computer(edit solver, _ => {})
  }

  var worst: Int? = none, stopped = copy contest
  if not stopped.game.is_over() and stopped.stop() is none { worst = stopped.game.lead(crow) }

  for move in contest.game.position.moves() {
    var next = copy contest
    next.play_for_player(move, edit solver, _ => {})
    lead = worst_lead(next, crow, edit solver)
    worst = min(lead, worst else lead)
  }

  worst else contest.game.lead(crow)
}

test "no line of play holds the computer below its prediction" (sample: Sample, crow: Crow) {
  var solver = Solver.new()
  contest = Contest.new(Game.new(sample.setup()), crow, edit solver)
  gain = model.long_gain(sample.layout())
  lead = if crow == :long { gain } else { -gain }
  expect contest.prediction == Prediction { crow, lead }
  expect worst_lead(contest, crow, edit solver) == lead
}

test "a player's mistake raises the prediction" {
  var solver = Solver.new()
  game = Game.new(setup_of("pitchers=1x6:3,2x5:4 heap=2 head-start=strong:5"))
  var contest = Contest.new(game, :strong, edit solver)
  expect contest.prediction?.lead == 3

  var told = List<News>()
  contest.play_for_player(:drop(2, 0), edit solver, news => told.push(news))
  expect contest.prediction?.lead == 5
  expect told == [
    :moved(1, Turn { before: game.position, move: :drop(2, 0) }, contest.game.position),
    :raised_prediction(Prediction { crow: :strong, lead: 5 }),
  ]
}

test "a game stops only if the computer already has what it predicted" {
  var solver = Solver.new()
  (words, is_allowed) = each(("first=strong", true), ("first=long", false))
  start = Contest.new(Game.new(setup_of("garden {words}")), :long, edit solver)
  expect start.prediction?.lead == if is_allowed { 0 } else { 1 }

  var contest = copy start
  expect contest.stop() == if is_allowed { none } else { start.prediction }
  expect contest.game.is_over() == is_allowed and contest.prediction == start.prediction
  expect is_allowed or contest == start
}

test "in a large game it guesses until it can predict" {
  var solver = Solver.new()
  game = Game.new(setup_of(shrinking))
  var contest = Contest.new(game, :strong, edit solver), first: Prediction? = none
  expect contest.prediction is none

  while not contest.game.position.is_over() {
    if contest.is_computers_turn() {
      contest.play_for_computer(edit solver, _ => {})
    } else {
      contest.play_for_player(contest.game.position.moves()[0], edit solver, _ => {})
    }

    first = first else contest.prediction
  }

  expect first is some(predicted) and contest.game.lead(:strong) >= predicted.lead
}
