const half_full = Pitcher { width: 2, height: 6, water: 6 }

test "a pebble raises the water to a long beak before a short one" {
  expect half_full.reach(3) == 0 and half_full.shortfall(3) == 0
  expect half_full.with_pebble(2).reach(3) == 2
  expect half_full.with_pebble(2).reach(2) == 0
  expect half_full.with_pebble(3).reach(2) == 1
}

test "a drink lowers the water again, and leaves the stones" {
  after = half_full.with_pebble(3).after_drink(3)
  expect after == Pitcher { width: 2, height: 6, water: 3, stones: 3 }
  expect after.reach(3) == 0
}

test "a beak that's longer than the pitcher drinks it dry" { expect half_full.reach(9) == 6 }

test "a beak reaches the water cells in its rows" {
  width = each(1..4)
  stones = each(0..=4 * width)
  pitcher = Pitcher { width, height: 4, water: each(0..=4 * width - stones), stones }
  for beak in 1..=5 {
    var sips = 0
    for cell in stones..stones + pitcher.water {
      if 4 - cell / width <= beak { sips += 1 }
    }

    expect pitcher.reach(beak) == sips
  }
}
