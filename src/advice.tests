import ./game { HeadStart }
import ./model
import ./position { Move }
import ./samples { Sample, setup_of, shrinking }

const one_pebble = "pitchers=1x6:3,2x5:4 heap=2"

test "a hint gives a best move and the result that it leads to" {
  var solver = Solver.new()
  expect hint(Game.new(setup_of(one_pebble)), edit solver)
    == "Try drop 2 b. With best play, Long wins by 2."
  expect hint(Game.new(setup_of("{one_pebble} head-start=strong:3")), edit solver)
    .ends_with("Strong wins by 1.")
  expect hint(Game.new(setup_of("market")), edit solver)
    .starts_with("This is too large to solve. My guess is drop")
}

test "a hint's result counts the sips that have been drunk" {
  var solver = Solver.new(), game = Game.new(setup_of("pitchers=2x5:4 heap=1,4"))
  for move in [Move.drop(1, 0), :drop(4, 0), :drink(0)] { game.play(move) }
  expect hint(game, edit solver) == "Try drink a. With best play, Strong wins by 2."
}

test "every hint in a game gives the plain model's result" (
  sample: Sample,
  head_start: HeadStart,
  picks: [u8; 12],
) {
  var solver = Solver.new(), game = Game.new(sample.setup(head_start))
  var lead = if head_start.crow == :long { head_start.sips } else { -head_start.sips }
  for pick in picks {
    before = copy game.position
    moves = before.moves()
    if moves.is_empty() { break }
    expect hint(game, edit solver)
      .ends_with(", {outcome(lead + model.long_gain(model.layout_of(before)))}.")

    game.play(moves[Int(pick) % moves.size])
    sips = before.water() - game.position.water()
    lead += if before.turn == :long { sips } else { -sips }
  }
}

test "each choice is listed with its cost" {
  var solver = Solver.new()
  expect choices(Game.new(setup_of(one_pebble)), edit solver)
    == ["drop 2 a  gives away 2 sips", "drop 2 b  best"]
  expect choices(Game.new(setup_of("market")), edit solver)
    == ["This is too large to solve, so I can't rank the moves."]
}

test "each choice costs what it does in the plain model" (sample: Sample) {
  game = Game.new(sample.setup())
  before = game.position
  if before.is_over() { return }

  var solver = Solver.new()
  lines = choices(game, edit solver)
  expect lines.size == before.moves().size

  sign = if before.turn == :long { 1 } else { -1 }
  best = sign * model.long_gain(model.layout_of(before))
  for index, move in before.moves() {
    after = before.after(move)
    lost = best - (before.water() - after.water() + sign * model.long_gain(model.layout_of(after)))
    remark = if lost == 0 { "best" } else { "gives away {lost.with_noun("sip", "sips")}" }
    expect lines[index] == "{move_name(move)} ".pad_end(10) + remark
  }
}

test "a review names the moves that gave away sips, and no others" {
  var solver = Solver.new(), game = Game.new(setup_of("pitchers=1x6:3,2x5:4 heap=1,4 first=strong"))
  expect review(game, edit solver) == ["There are no moves to review yet."]

  game.play(:drop(1, 1))
  expect review(game, edit solver) == ["No move gave away a sip."]

  game = game.replayed(0)
  game.play(:drop(4, 1))
  game.play(:drop(1, 0))
  game.play(:drink(1))
  expect review(game, edit solver) == [
    "Move 1 (Strong, drop 4 b) gave away 1 sip, turning a draw into a loss. Best was drop 1 b.",
    "Move 2 (Strong, drop 1 a) gave away 4 sips. Best was drink b.",
    "Type why 2 to see the worst.",
  ]
}

test "a review says when a mistake changed its own crow's result, with the head start counted" {
  (head_start, change) = each(
    ("long:1", ""),
    ("long:0", ", turning a win into a draw"),
    ("strong:1", ", turning a win into a loss"),
    ("strong:2", ", turning a draw into a loss"),
    ("strong:3", ""),
  )

  var solver = Solver.new(), game = Game.new(setup_of("{one_pebble} head-start={head_start}"))
  game.play(:drop(2, 0))
  expect review(game, edit solver) == [
    "Move 1 (Long, drop 2 a) gave away 2 sips{change}. Best was drop 2 b.",
    "Type why 1 to see the worst.",
  ]
}

test "the result that a mistake changed counts the sips drunk before it, and none after" {
  var solver = Solver.new(), game = Game.new(setup_of("pitchers=1x4:2,2x4:3 heap=1,1,2,4"))
  for move in [Move.drop(2, 1), :drop(1, 1), :drink(0), :drop(1, 1), :drink(1)] { game.play(move) }
  expect review(game, edit solver) == [
    "Move 2 (Strong, drop 1 b) gave away 2 sips. Best was drink b.",
    "Move 3 (Long, drink a) gave away 4 sips, turning a win into a draw. Best was drink b.",
    "Move 4 (Strong, drop 1 b) gave away 4 sips, turning a draw into a loss. Best was drink b.",
    "Type why 3 to see the worst.",
  ]
}

test "a review says which moves it couldn't judge" {
  var solver = Solver.new(), game = Game.new(setup_of("market"))
  game.play(:drop(1, 0))
  expect review(game, edit solver) == ["Up to move 1, the game was too large to judge."]
}

test "a review judges the moves after a large game has become small" {
  caveat = "Up to move 2, the game was too large to judge."
  var solver = Solver.new(), game = Game.new(setup_of(shrinking))
  game.play(:drop(1, 0))
  game.play(:drop(2, 1))
  expect review(game, edit solver) == [caveat]

  game.play(:drink(1))
  expect review(game, edit solver) == [caveat, "No later move gave away a sip."]

  game = game.replayed(2)
  game.play(:drop(3, 3))
  expect review(game, edit solver) == [
    caveat,
    "Move 3 (Long, drop 3 d) gave away 2 sips. Best was drink a.",
    "Type why 3 to see the worst.",
  ]
}
