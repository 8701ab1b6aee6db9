// crows [--play long|strong|both] [SETUP...]
//
// Reads a command from each line of standard input, and prints the replies.
import cli
import io
import random
import system
import ./command { Side }
import ./session { Session }
import ./setups

// Crows at the Pitchers, a take-away game for two crows.
data Options {
  play: Side = :long,  // the crow that you play, or both for two players
  setup: List<Text>,   // porch, garden, orchard, market or random, and words like heap=1,2,5
}

Options is cli.Cli { play as "--play", setup as "SETUP" }

fn converse(take session: Session) {
  for line in session.open() { Console.print(line) }

  var input = io.stdin()
  while input.read_line() is some(typed) {
    reply = session.respond(typed.utf8_lossy()) else return
    for line in reply { Console.print(line) }
  }
}

fn main() -> u8 {
  options = cli.read<Options>("crows") catch e { return cli.report(e) }
  var rng = random.new(u64(Random.below(1 << 48)))
  setup = setups.parse(options.setup.join(" "), edit rng) catch problem {
    return io.report(2, "crows: {system.unquoted_line(problem.message())}")
  }

  converse(Session.new(setup, options.play, rng)) catch e { return io.report(1, "crows: {e}") }
  0
}
