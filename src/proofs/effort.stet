// Why the estimate in `is_small` never grows during a game.
part of solver

// The estimate that `is_small` works out, with no limit on its size.
spec fn effort_of(position: Position) -> Int {
  count = position.pitchers.size
  length = position.heap.sizes.size + count
  3.power(count) * (length * length) * shares(position.heap.sizes, count, max_measure)
}

// The ways to share the pebbles of sizes up to `largest` among `count` pitchers and the heap.
spec fn shares(heap: [Int], count: Size, largest: Int) -> Int {
  opaque

  claim result >= 1
  claim if heap.is_empty() { result == 1 }

  if largest <= 0 {
    1
  } else {
    shares(heap, count, largest - 1) * ways(heap.count_of(largest), count)
  }
}

// The same for equal pebbles. Either the last pitcher has one of them, or it has none.
spec fn ways(copies: Int, count: Int) -> Int {
  decreases max(copies, 0) + max(count, 0)
  claim result >= 1

  if copies <= 0 or count <= 0 { 1 } else { ways(copies - 1, count) + ways(copies, count - 1) }
}

proof fn one_more_copy(copies: Int, count: Int) {
  require copies >= 0 and count >= 0
  decreases copies + count
  claim ways(copies + 1, count) * (copies + 1) == ways(copies, count) * (copies + 1 + count)

  if count > 0 { one_more_copy(copies, count - 1) }
  if copies > 0 { one_more_copy(copies - 1, count) }
}

proof fn one_more_pebble(heap: [Int], pebble: Int, count: Size, largest: Int) {
  require pebble >= 1

  spec copies = heap.count_of(pebble) + 1
  claim if pebble > largest {
    shares(heap + [pebble], count, largest) == shares(heap, count, largest)
  }

  claim if pebble <= largest {
    shares(heap + [pebble], count, largest) * copies
      == shares(heap, count, largest) * (copies + count)
  }

  if largest > 0 { one_more_pebble(heap, pebble, count, largest - 1) }
  one_more_copy(copies - 1, count)
}

// One turn of the loop in `is_small`, for the pebble at `index`.
proof fn division_is_exact(
  base: Int,
  heap: [Int],
  index: Size,
  count: Size,
  effort: Int,
  copies: Int,
) {
  require index < heap.size and 1 <= heap[index] <= max_measure
  require effort == base * shares(heap[..index], count, max_measure)
  require copies == heap[..index].count_of(heap[index]) + 1

  spec next = base * shares(heap[..index + 1], count, max_measure)
  claim effort * (copies + count) / copies == next

  one_more_pebble(heap[..index], heap[index], count, max_measure)

  // The product is a multiple of the divisor, so nothing is rounded off.
  prove effort * (copies + count) == next * copies
}

proof fn fewer_copies_have_fewer_ways(fewer: Int, more: Int, count: Int) {
  require 0 <= fewer <= more
  claim ways(fewer, count) <= ways(more, count)

  if fewer < more { fewer_copies_have_fewer_ways(fewer, more - 1, count) }
}

proof fn fewer_pebbles_have_fewer_shares(fewer: [Int], more: [Int], count: Size, largest: Int) {
  require every size in 1..=largest { fewer.count_of(size) <= more.count_of(size) }
  claim shares(fewer, count, largest) <= shares(more, count, largest)

  if largest > 0 {
    fewer_pebbles_have_fewer_shares(fewer, more, count, largest - 1)
    fewer_copies_have_fewer_ways(fewer.count_of(largest), more.count_of(largest), count)
  }
}

proof fn fewer_pebbles_take_less_effort(fewer: Position, more: Position) {
  require fewer.pitchers.size == more.pitchers.size
    and fewer.heap.sizes.size <= more.heap.sizes.size
  require every size in 1..=max_measure {
    fewer.heap.sizes.count_of(size) <= more.heap.sizes.count_of(size)
  }

  claim effort_of(fewer) <= effort_of(more)

  count = more.pitchers.size
  short = fewer.heap.sizes.size + count
  long = more.heap.sizes.size + count
  fewer_pebbles_have_fewer_shares(fewer.heap.sizes, more.heap.sizes, count, max_measure)
  product_grows(3.power(count), short * short, 3.power(count), long * long)
  product_grows(
    3.power(count) * (short * short),
    shares(fewer.heap.sizes, count, max_measure),
    3.power(count) * (long * long),
    shares(more.heap.sizes, count, max_measure),
  )
}
