// Setups, positions and commands for the other tests.
import random
import ./game { HeadStart, Setup }
import ./model { Layout }
import ./pebbles { Pebbles }
import ./pitcher { Pitcher }
import ./position { Body, Crow, Position, Rules }
import ./setups

// Six pitchers are small with three pebbles, so this is too large to solve until two of its five
// have been dropped. Unlike the market, it reaches that point at once, and is quick on both sides
// of it.
pub const shrinking = "pitchers=1x6:3,1x6:3,2x5:4,2x6:3,2x4:1,3x4:2 heap=1,2,3,4,5"

// In both pitchers the water is just below Long's beak.
pub const two_pitchers = "pitchers=1x6:3,2x5:4 heap=1,2,2,4"

// Any bytes describe a setup that's small enough to try every line of play in.
pub data Sample {
  pitchers: [(u8, u8, u8); 2],
  heap: [u8; 4],
  beak: u8,
  lift: u8,
  has_splash: Bool,
  first: Crow,
}

pub fn Sample.layout(self) -> Layout {
  Layout {
    rules: Rules {
      long: Body { beak: 2 + Int(@beak) % 2, lift: 1 + Int(@lift) % 3 },
      strong: Body { beak: 1, lift: 4 },
      has_splash: @has_splash,
    },
    pitchers: @pitchers.map(((wide, deep, empty)) => {
      width = 1 + Int(wide) % 3
      height = 5 - Int(deep) % 3
      Pitcher { width, height, water: (2 * width + Int(empty)) % (width * height + 1) }
    }),
    heap: @heap.map(size => 1 + Int(size) % 5),
    turn: @first,
  }
}

pub fn Sample.setup(self, head_start: HeadStart = HeadStart {}) -> Setup {
  Layout { rules, pitchers, heap, turn } = @layout()
  Setup { rules, pitchers, heap: Pebbles.of(heap), first: turn, head_start }
}

pub fn Sample.position(self) -> Position { @setup().start() }

pub fn setup_of(words: Str) -> Setup {
  var rng = random.new(1)
  setups.parse(words, edit rng)
}

pub fn position_of(words: Str) -> Position { setup_of(words).start() }

// Lines that a player might type in the porch, for the tests that draw a session from them.
pub const porch_commands: List<Text> = [
  "1a", "1b", "2a", "2b", "3b", "5b", "a", "b", "hint", "undo", "retry 2", "handicap", "handicap 2",
  "play strong", "new", "stop",
]
