// One pitcher, and the water that a beak can reach in it.
//
// A pitcher is a grid of cells, each of which holds one sip of water or one unit of stone. Stones
// lie at the bottom with the water above them, and a beak reaches some rows down from the rim.

pub const max_measure = 1000

// A width, a height, a beak's length or a pebble's size.
pub type Measure = Int where 1 <= it <= max_measure

pub type Volume = Int where 0 <= it <= max_measure * max_measure

pub data Pitcher { width: Measure, height: Measure, water: Volume, stones: Volume = 0 }
  where water + stones <= width * height

// Returns how many cells are empty, which is the largest pebble that goes in without a spill.
pub fn Pitcher.room(self) -> Volume { @width * @height - @water - @stones }

// Returns how far the water is from a beak, as the stone that can go in before there's any to
// drink. It's negative if the water is above the beak's tip.
pub fn Pitcher.shortfall(self, beak: Measure) -> Int { @room() - beak * @width }

// Returns how many sips a beak can reach.
pub fn Pitcher.reach(self, beak: Measure) -> Volume {
  spec cells_below_tip = (@height - beak) * @width

  claim result <= @water

  // A drink leaves no water above the beak's tip, and takes none from below it.
  claim result == @water or @stones + @water - result <= cells_below_tip
  claim result == 0 or @stones + @water - result >= cells_below_tip

  min(@water, max(-@shortfall(beak), 0))
}

pub fn Pitcher.with_pebble(self, size: Measure) -> Pitcher {
  require size <= @room()

  Pitcher { ..self, stones: @stones + size }
}

pub fn Pitcher.after_drink(self, beak: Measure) -> Pitcher {
  Pitcher { ..self, water: @water - @reach(beak) }
}
