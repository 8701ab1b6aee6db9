import ./samples { Sample, position_of, two_pitchers }

test "each kind of bad move is refused with its reason" {
  start = position_of(two_pitchers)
  expect start.refusal(:long, :drink(2)) == :no_such_pitcher
  expect start.refusal(:long, :drop(1, 2)) == :no_such_pitcher
  expect start.refusal(:long, :drop(3, 0)) == :not_in_heap
  expect start.refusal(:long, :drop(4, 1)) == :too_heavy
  expect start.refusal(:strong, :drop(4, 0)) == :would_spill
  expect start.refusal(:long, :drink(0)) == :out_of_reach
}

test "equal pebbles make one move" {
  expect position_of(two_pitchers).moves() == [:drop(2, 0), :drop(2, 1), :drop(1, 0), :drop(1, 1)]
}

test "the same drop is safe for Long and not for Strong" {
  expect not position_of(two_pitchers).after(:drop(2, 1)).allows(:drink(1))
  expect position_of("{two_pitchers} first=strong").after(:drop(2, 1)).sips(:drink(1)) == 2
}

test "a heavy stone earns another turn, unless splashes are off" {
  start = position_of("{two_pitchers} first=strong")
  expect start.after(:drop(4, 1)).turn == :strong
  expect start.after(:drop(2, 1)).turn == :long
  expect position_of("{two_pitchers} first=strong splash=no").after(:drop(4, 1)).turn == :long
}

test "a crow with no move is skipped, and the game ends when both have none" {
  dropped = position_of("{two_pitchers} heap=2").after(:drop(2, 1))
  expect dropped.turn == :long and not dropped.is_over()
  expect dropped.after(:drink(1)).is_over()
}

test "a move changes one pitcher, and takes only its own pebble" (sample: Sample, picks: [u8; 12]) {
  var position = sample.position()
  for pick in picks {
    moves = position.moves()
    expect moves.is_empty() == position.is_over()
    if moves.is_empty() { return }

    move = moves[Int(pick) % moves.size]
    next = position.after(move)
    var expected = copy position.pitchers
    match move {
      :drop(pebble, at) => {
        expected[at].stones += pebble
        expect (next.heap.sizes + [pebble]).sorted() == position.heap.sizes.sorted()
      }
      :drink(at) => {
        expected[at].water -= position.sips(move)
        expect next.heap == position.heap
      }
    }

    expect next.pitchers == expected and next.rules == position.rules
    position = next
  }
}
