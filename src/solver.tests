import ./model
import ./pebbles { Pebbles }
import ./pitcher { Pitcher }
import ./position { Body, Rules }
import ./samples { Sample, position_of, two_pitchers }

test "with one small pebble left, Long drops it where only Long can drink" {
  position = position_of("{two_pitchers} heap=2")
  var solver = Solver.new()
  expect solver.best_move(position) == :drop(2, 1)
  expect solver.solve(:long, position) == 2 and solver.solve(:strong, position) == -2
}

test "it agrees with the plain model all through a game" (sample: Sample, picks: [u8; 12]) {
  var solver = Solver.new(), position = sample.position()
  for pick in picks {
    expect solver.solve(:long, position) == model.long_gain(model.layout_of(position))
    if position.is_over() { return }

    moves = position.moves()
    position = position.after(moves[Int(pick) % moves.size])
  }
}

test "two crows that play the best moves end with the solved lead" (sample: Sample) {
  var solver = Solver.new(), position = sample.position(), lead = 0
  while not position.is_over() {
    move = solver.best_move(position)
    lead += if position.turn == :long { position.sips(move) } else { -position.sips(move) }
    position = position.after(move)
  }

  expect lead == model.long_gain(sample.layout())
}

// Whether a position is small goes by the number of pitchers, and by the pebbles that can be
// lifted.
fn is_small_with(pitcher_count: Size, sizes: [Measure]) -> Bool {
  rules = Rules { long: Body { beak: 3, lift: 3 }, strong: Body { beak: 2, lift: max_measure } }
  pitchers = List.filled(pitcher_count, Pitcher { width: 1, height: 1, water: 1 })
  is_small(Position.new(rules, pitchers, Pebbles.of(sizes), :long))
}

test "a position is large if it has many pebbles or many pitchers" {
  expect is_small(position_of(two_pitchers))
  expect not is_small_with(2, List.filled_by(12, i => i + 1))
  expect not is_small_with(2, List.filled(each(90, 100_000), 1))
  expect not is_small_with(each(12, 26), [])
}

test "the sizes in README.md's table are the largest that are small, if no two pebbles are alike" {
  count = each(1..=11)
  most = [15, 9, 7, 5, 4, 3, 2, 1, 1, 0, 0][count - 1]
  for pebbles in [most, most + 1] {
    expect is_small_with(count, List.filled_by(pebbles, i => i + 1)) == (pebbles == most)
  }
}

test "taking a pebble from a small position leaves a small one" (sizes: [u8; 14], count: u8) {
  var heap: List<Measure> = sizes.map(size => 1 + Int(size) % (1 + Int(count) % 9))
  var was_small = false
  while heap.pop() is not none {
    expect is_small_with(2, heap) or not was_small
    was_small = is_small_with(2, heap)
  }

  expect was_small
}
