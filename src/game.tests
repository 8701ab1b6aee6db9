import ./samples { Sample, setup_of, two_pitchers }

test "the lead counts both crows' sips and the head start" {
  var game = Game.new(setup_of("{two_pitchers} head-start=strong:3"))
  game.play(:drop(2, 0))
  game.play(:drink(0))
  game.play(:drop(2, 1))
  game.play(:drop(1, 0))
  game.play(:drink(1))
  expect game.drunk(:long) == 2 and game.drunk(:strong) == 1
  expect game.lead(:long) == -2 and game.lead(:strong) == 2
}

test "a replay gives each earlier state of the game" (
  sample: Sample,
  head_start: HeadStart,
  picks: [u8; 12],
) {
  var game = Game.new(sample.setup(head_start)), states = List<Game>()
  for pick in picks {
    states.push(game)
    moves = game.position.moves()
    if moves.is_empty() { break }
    game.play(moves[Int(pick) % moves.size])
  }

  for count, state in states { expect game.replayed(count) == state }
}

test "a stopped game is over as it stands, and a replay of it isn't" {
  var game = Game.new(setup_of(two_pitchers))
  game.play(:drop(2, 0))
  game.play(:drink(0))
  before = copy game
  expect game.allows(:drink(0)) and not game.is_over()

  game.stop()
  expect game.is_over() and not game.allows(:drink(0))
  expect game.position == before.position and game.turns == before.turns
  expect game.lead(:strong) == 1
  expect game.replayed(2) == before
}

test "a pebble that nobody can lift is refused as too heavy, and one that's gone as missing" {
  var game = Game.new(setup_of("{two_pitchers} heap=1,2,9"))
  game.play(:drop(1, 0))
  expect game.refusal(:drop(9, 0)) == :too_heavy
  expect game.refusal(:drop(9, 2)) == :no_such_pitcher
  expect game.refusal(:drop(each(1, 8), 0)) == :not_in_heap
  expect game.refusal(:drop(2, 1)) is none
}
