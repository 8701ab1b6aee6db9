test "pebbles stay largest first as they come and go" {
  var pebbles = Pebbles.of([2, 9, 1, 9, 4])
  expect pebbles.sizes == [9, 9, 4, 2, 1] and pebbles.smallest_first() == [1, 2, 4, 9, 9]

  pebbles.add(3)
  pebbles.remove(9)
  expect pebbles.sizes == [9, 4, 3, 2, 1]
  expect pebbles.filter(pebble => pebble < 4) == Pebbles.of([1, 3, 2])
}
