// crows [--play long|strong|both] [SETUP...]
//
// Reads a command from each line of standard input, and prints the replies.
import cli
import io
import random
import system
import ./command { Side }
import ./session { Session }
import ./setups

// Crows at the Pitchers, a take-away game for two crows.
data Options {
  play: Side = :long,  // the crow that you play, or both for two players
  setup: List<Text>,   // porch, garden, orchard, market or random, and words like heap=1,2,5
}

Options is cli.Cli { play as "--play", setup as "SETUP" }

// Long work may follow, so the lines can't be left in a buffer. If they're lost, the runtime sets
// the exit code.
fn show(lines: [Text]) {
  for line in lines { Console.print(line) }
  _ = Stdout.flush()
}

fn converse(take session: Session) {
  var input = io.stdin()
  while input.read_line() is some(typed) {
    if session.respond(typed.utf8_lossy(), show) == :leave { return }
  }
}

fn main() -> u8 {
  options = cli.read<Options>("crows") catch e { return cli.report(e) }
  var rng = random.new(u64(Random.below(1 << 48)))
  setup = setups.parse(options.setup.join(" "), edit rng) catch problem {
    return io.report(2, "crows: {system.unquoted_line(problem.message())}")
  }

  session = Session.open(setup, options.play, rng, show)
  converse(session) catch e { return io.report(1, "crows: {e}") }
  0
}
