// The pebbles in a heap, which are always kept in one order.
import ./pitcher { Measure }

// The largest come first. So equal heaps compare as equal, equal pebbles are neighbors, and the
// solver tries the boldest drops first.
pub type Pebbles { pub readonly sizes: List<Measure> }
  claim every at in 1..@sizes.size { @sizes[at - 1] >= @sizes[at] }

pub fn Pebbles.of(sizes: [Measure]) -> Pebbles {
  claim is_permutation(result.sizes, sizes)

  Pebbles { sizes: sizes.sorted_by(size => -size) }
}

pub fn Pebbles.has(self, pebble: Measure) -> Bool { @sizes.has(pebble) }

// This is the order in which a player sees them.
pub fn Pebbles.smallest_first(self) -> List<Measure> { @sizes.reversed() }

pub fn Pebbles.filter(self, is_kept: fn(Measure) -> Bool) -> Pebbles {
  Pebbles { sizes: @sizes.filter(is_kept) }
}

pub fn Pebbles.add(edit self, pebble: Measure) {
  claim is_permutation(@sizes, old @sizes + [pebble])

  self = Pebbles.of(@sizes + [pebble])
}

pub fn Pebbles.remove(edit self, pebble: Measure) {
  proved require @has(pebble)
  claim is_permutation(@sizes + [pebble], old @sizes)

  _ = @sizes.remove(@sizes.find(pebble) else panic("the pebble is in the heap"))
}
