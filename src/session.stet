// The conversation with the player. It takes a line and returns lines, and uses no ports.
import random
import ./board
import ./command { Command }
import ./game { Game, Setup, Turn }
import ./phrases
import ./position { Move }
import ./setups

pub type Session { game: Game, rng: random.Rng }

pub fn Session.new(setup: Setup, rng: random.Rng) -> Session {
  Session { game: Game.new(setup), rng }
}

pub fn Session.open(edit self) -> List<Text> {
  greeting: List<Text> = [
    "Crows at the Pitchers",
    "Type 2b to drop a pebble of size 2 in pitcher b, and b to drink from it. Or type rules or help.",
  ]

  greeting + @start(@game.setup)
}

// Returns none if the player is leaving.
pub fn Session.respond(edit self, line: Str) -> List<Text>? {
  parsed = command.parse(line) else return ["I don't understand that. Type help for the commands."]
  match parsed {
    :move(move) => @play(move)
    :new_game(words) => @new_game(words)
    :board => @view()
    :setups => setup_list()
    :rules => [phrases.rules]
    :help => [phrases.help]
    :quit => none
  }
}

fn Session.view(self) -> List<Text> { board.draw(@game) + [phrases.status(@game)] }

fn Session.start(edit self, setup: Setup) -> List<Text> {
  @game = Game.new(setup)
  ["", "New game: {setups.describe(setup)}"] + @view()
}

fn Session.new_game(edit self, words: Str) -> List<Text> {
  if words.is_empty() { return @start(@game.setup) }
  setup = setups.parse(words, edit @rng) catch problem { return [problem.message()] }
  @start(setup)
}

fn Session.play(edit self, move: Move) -> List<Text> {
  before = @game.position
  if before.is_over() { return ["The game is over. Type new for another."] }
  if before.refusal(before.turn, move) is some(reason) {
    return [phrases.refusal(before, move, reason)]
  }

  @game.play(move)
  [phrases.narration(Turn { before, move }, @game.position)] + @view()
}

fn setup_list() -> List<Text> {
  var lines = setups.Named.all.map(named => "{named.name.pad_end(8)} {named.summary}")
  lines.push("random   three pitchers and seven pebbles, dealt afresh")
  lines.push("These words can follow a name. With no name, they change the garden.")
  lines + setups.Key.all.map(key => "  {key.form}")
}
