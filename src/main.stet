// crows [SETUP...]
import cli
import io
import random
import system
import ./board
import ./game { Game }
import ./setups

// Crows at the Pitchers, a take-away game for two crows.
data Options {
  setup: List<Text>,  // porch, garden, orchard, market or random, and words like heap=1,2,5
}

Options is cli.Cli { setup as "SETUP" }

fn main() -> u8 {
  options = cli.read<Options>("crows") catch e { return cli.report(e) }
  var rng = random.new(u64(Random.below(1 << 48)))
  setup = setups.parse(options.setup.join(" "), edit rng) catch problem {
    return io.report(2, "crows: {system.unquoted_line(problem.message())}")
  }

  for line in board.draw(Game.new(setup)) { Console.print(line) }
  0
}
