import ./model
import ./samples { Sample, position_of }

test "it names the sips that a move gave away, and a better move" {
  var solver = Solver.new()
  before = position_of("pitchers=1x6:3,2x5:4 heap=2")
  expect judge(Turn { before, move: :drop(2, 0) }, edit solver) == :gave_away(2, :drop(2, 1))
  expect judge(Turn { before, move: :drop(2, 1) }, edit solver) == :best
  expect judge(Turn { before: position_of("market"), move: :drop(1, 0) }, edit solver) == :too_large
}

test "the blame adds up to the gap between best play and the result" (
  sample: Sample,
  picks: [u8; 16],
) {
  var solver = Solver.new(), game = Game.new(sample.setup())
  var expected = model.long_gain(sample.layout())
  for pick in picks {
    moves = game.position.moves()
    if moves.is_empty() { break }

    turn = Turn { before: game.position, move: moves[Int(pick) % moves.size] }
    game.play(turn.move)
    if judge(turn, edit solver) is :gave_away(sips, _) {
      expected += if turn.before.turn == :long { -sips } else { sips }
    }
  }

  expect game.position.is_over() and game.lead(:long) == expected
}
