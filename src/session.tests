import ./conversation { after_typing }
import ./game { HeadStart }
import ./model
import ./samples { Sample, setup_from, setup_of }

test "two players play a game to its end" {
  var session = after_typing("pitchers=2x5:4 heap=1,4", :both, [])
  expect session.reply_to("1a").starts_with("1. Long drops 1 in a.\n")
  expect session.reply_to("4a").starts_with("2. Strong drops 4 in a. Splash! Strong goes again.\n")
  expect session.reply_to("a").starts_with("3. Strong drinks 3 sips from a.\n")
  expect session.reply_to("a").contains("Sips: Long 1, Strong 3\nGame over: Strong wins by 2.")
  expect session.reply_to("a") == "The game is over. Type new for another."
}

test "a skipped turn is announced" {
  var session = after_typing("pitchers=2x5:4 heap=1", :both, [])
  expect session.reply_to("1a")
    .starts_with("1. Long drops 1 in a. Strong has no move, so Long goes again.")
}

test "a refused line says why, and changes nothing" {
  var session = after_typing("pitchers=1x3:1 heap=1,3,4 beaks=2,1", :both, [])
  before = session.game()
  expect session.reply_to("1z") == "There's no pitcher z."
  expect session.reply_to("2a") == "The heap has no pebble of that size."
  expect session.reply_to("4a") == "Long can't lift more than 3."
  expect session.reply_to("3a") == "That would spill a, which has room for 2."
  expect session.reply_to("a") == "Long can't reach any water in a."
  expect session.reply_to("caw") == "I don't understand that. Type help for the commands."
  expect session.reply_to("new beaks=1,1") == "Long's beak has to be longer than Strong's."
  expect session.game() == before
}

test "new starts the same setup again, or another" {
  var session = after_typing("porch", :both, ["1a"])
  _ = session.reply_to("new")
  expect session.game() == Game.new(setup_of("porch"))

  _ = session.reply_to("new orchard")
  expect session.game() == Game.new(setup_of("orchard"))
}

test "a new game keeps the player's side" {
  side = each(Side.all)
  var session = after_typing("porch", side, [])
  reply = session.reply_to(each("new", "new porch heap=1,2,3", "handicap 1"))
  expect session.contest().computer == side.computer
  expect reply.contains("You're Long and I'm Strong.") == (side == :long)
  expect reply.contains("You're Strong and I'm Long.") == (side == :strong)
}

test "a command that only shows something leaves the game alone" {
  var session = after_typing("pitchers=1x6:3,2x5:4 heap=2", :long, ["2a"])
  before = session.contest()
  expect session.reply_to("review") == """
    Move 1 (Long, drop 2 a) gave away 2 sips, turning a win into a draw. Best was drop 2 b.
    Type why 1 to see the worst.
    """
  expect session.reply_to("moves") == "drink a   best"
  expect session.reply_to("hint") == "Try drink a. With best play, it's a draw."
  expect session.reply_to(each("handicap", "handicaps")).starts_with("As set up, Long wins by 2 ")
  expect session.reply_to("rules") == phrases.rules and session.reply_to("help") == phrases.help

  listing = session.reply_to("setups")
  expect setups.Named.all.all(named => listing.contains(named.summary))
  expect setups.Key.all.all(key => listing.contains(key.form))
  expect session.contest() == before
}

test "no line crashes it" (line: Text) {
  var session = after_typing("porch", :both, []).session
  _ = session.respond(line, _ => {})
}

test "the computer answers a move, and says when a mistake helps it" {
  var session = after_typing("pitchers=1x6:3,2x5:4 heap=2", :long, [])
  expect session.reply_to("new")
    .contains("You're Long and I'm Strong. I've solved this setup, and I'll lose by at most 2.")
  expect session.reply_to("2a").starts_with("""
    1. Long drops 2 in a.
    That helps me: I'll get at least a draw.
    2. Strong drinks 1 sip from a.
    """)
  expect session.reply_to("board").ends_with("Your move, Long.")
  expect session.reply_to("a").ends_with("""
    Game over: it's a draw.
    Move 1 (Long, drop 2 a) gave away 2 sips, turning a win into a draw. Best was drop 2 b.
    Type why 1 to see the worst.
    """)
}

test "a game that's over gets no new prediction" {
  var session = after_typing("pitchers=1x6:3,1x9:1 heap=1", :long, [])
  reply = session.reply_to("1b")
  expect reply.contains("""
    Game over: it's a draw.
    Move 1 (Long, drop 1 b) gave away 1 sip, turning a win into a draw.
    """)
  expect not reply.contains("I'll")
}

test "the computer opens the game if the first move is its own" {
  var session = after_typing("porch", :long, [])
  reply = session.reply_to("play strong")
  expect reply.contains("I'll win by at least 1.\n1. Long drops")
  expect reply.ends_with("Your move, Strong.")
}

test "it says when it's guessing, and when it has solved the rest" {
  var session = after_typing("porch", :long, [])
  var transcript =
    session.reply_to("new pitchers=1x6:3,1x6:3,2x5:4,2x6:3,2x4:1,3x4:2 heap=1,2,3,4,5")
  expect transcript.contains("too large to solve")

  while session.game().position.moves().first() is some(move) {
    transcript += session.reply_to(phrases.move_name(move))
  }

  expect transcript.count("I've solved it from here") == 1
}

test "a player who follows the hints gets what the first one said" {
  var session = after_typing("garden", :long, [])
  expect session.reply_to("hint").ends_with("Long wins by 1.")
  expect session.follow_hints().ends_with("Game over: Long wins by 1.\nNo move gave away a sip.")
  expect session.reply_to("moves") == phrases.game_is_over
}

test "undo goes back past the computer's answer, and takes back its prediction" {
  var session = after_typing("pitchers=1x6:3,2x5:4 heap=2", :long, [])
  start = session.game()
  expect session.reply_to("undo") == "You have no move to take back."

  _ = session.reply_to("2a")
  expect session.reply_to("undo")
    .starts_with("Back to move 1.\nFrom here, I'll lose by at most 2.\n")
  expect session.game() == start
}

test "each undo takes back one more of the player's moves" {
  var session = after_typing("porch", each(Side.all), []), states = List<Game>()
  while session.game().position.moves().last() is some(move) {
    states.push(session.game())
    _ = session.reply_to(phrases.move_name(move))
  }

  expect states.size >= 2
  for state in reverse states {
    expect session.reply_to("undo").starts_with("Back to move {state.turns.size + 1}.\n")
    expect session.game() == state
  }

  expect session.reply_to("undo") == "You have no move to take back."
}

test "retry goes back to any move, even after the game is over" {
  var session = after_typing("pitchers=2x5:4 heap=1,4", :both, ["1a"])
  after_one = session.game()
  for line in ["4a", "a", "a"] { _ = session.reply_to(line) }

  number = each(0, 5, Int.min_value())
  expect session.reply_to("retry {number}") == "There's no move {number} to retry."
  expect session.reply_to("retry 2").ends_with("Strong to move.")
  expect session.game() == after_one
}

test "every listed handicap is a draw when both crows play their best" {
  var session = after_typing(
    each("porch", "porch splash=no", "porch head-start=long:4"),
    each(:long, :strong),
    [],
  )
  listing = session.reply_to("handicap")
  count = listing.lines().size - 1
  expect count >= 1
  for number in 1..=count {
    expect session.reply_to("handicap {number}").contains("I'll get at least a draw.")
    expect session.follow_hints().contains("Game over: it's a draw.")
  }

  expect session.reply_to("handicap")
    == "Handicap {count} is in play, so best play is a draw.\n"
      + listing.replace("As set up,", "Without it,")
}

// Expects just these handicaps, each as its sentence and the setup words that mean the same.
fn expect_handicaps(words: Str, outcome: Str, offers: [(Str, Str)]) {
  var session = after_typing(words, :both, [])
  listing = session.reply_to("handicap").lines().map(line => copy line)
  expect listing[0]
    == "As set up, {outcome} with best play. Any one of these alone makes it a draw:"
  expect listing.size == offers.size + 1
  for index, (sentence, change) in offers {
    expect listing[index + 1] == "  handicap {index + 1}: {sentence}"
    undone = if index == 0 { "" } else { "The last handicap is taken back.\n" }
    expect session.reply_to("handicap {index + 1}")
      .starts_with("{undone}{sentence} Best play is now a draw.\n")
    expect session.game() == Game.new(setup_of("{words} {change}"))
  }

  expect session.reply_to("handicap {offers.size + 1}").starts_with("There's no handicap")
}

test "the handicap that's played is the one that was chosen" {
  expect_handicaps("garden", "Long wins by 1", [
    ("Strong gets a head start of 1 sip.", "head-start=strong:1"),
    ("Strong moves first.", "first=strong"),
    ("A pebble of size 1 is taken from the heap.", "heap=2,2,2,3,4,5"),
    ("A pebble of size 3 is taken from the heap.", "heap=1,2,2,2,4,5"),
  ])
}

test "either crow's beak or lift can go up or down, and the sentence says whose" {
  expect_handicaps("pitchers=2x5:1,1x4:1 heap=2,4,5 beaks=4,2 lifts=2,4", "Long wins by 2", [
    ("Strong gets a head start of 2 sips.", "head-start=strong:2"),
    ("Long's beak reaches 3 rows.", "beaks=3,2"),
    ("Long lifts pebbles up to size 1.", "lifts=1,4"),
    ("Strong's beak reaches 3 rows.", "beaks=4,3"),
    ("Strong lifts pebbles up to size 5.", "lifts=2,5"),
    ("A pebble of size 4 is added to the heap.", "heap=2,4,4,5"),
  ])

  expect_handicaps("pitchers=1x6:1,1x5:1 heap=1,3,4 beaks=4,2 lifts=2,4", "Strong wins by 2", [
    ("Long gets a head start of 2 sips.", "head-start=long:2"),
    ("Long's beak reaches 5 rows.", "beaks=5,2"),
    ("Long lifts pebbles up to size 3.", "lifts=3,4"),
    ("Strong's beak reaches 1 row.", "beaks=4,1"),
    ("A pebble of size 3 is taken from the heap.", "heap=1,4"),
  ])

  expect_handicaps("pitchers=1x6:1,2x5:1 heap=1,1,4 beaks=4,2 lifts=2,4", "Strong wins by 1", [
    ("Long gets a head start of 1 sip.", "head-start=long:1"),
    ("Long's beak reaches 5 rows.", "beaks=5,2"),
    ("Strong lifts pebbles up to size 3.", "lifts=2,3"),
    ("A pebble of size 1 is added to the heap.", "heap=1,1,1,4"),
    ("A pebble of size 4 is taken from the heap.", "heap=1,1"),
  ])
}

test "a handicap replaces the setup's own head start" {
  dropped = "Strong's head start of 4 is dropped."
  expect_handicaps("porch head-start=strong:4", "Strong wins by 3", [
    ("{dropped} Strong gets a head start of 1 sip.", "head-start=strong:1"),
    ("{dropped} A pebble of size 5 is added to the heap.", "heap=1,1,2,3,5,5 head-start=long:0"),
  ])

  expect_handicaps("garden first=strong head-start=long:2", "Long wins by 2", [
    ("Nobody gets a head start.", "head-start=long:0"),
  ])
}

test "a handicap says that it drops the setup's head start" {
  var session = after_typing("porch head-start=strong:4", :both, [])
  told = "Strong's head start of 4 is dropped. A pebble of size 5 is added to the heap."
  expect session.reply_to("handicap").ends_with("  handicap 2: {told}")
  expect session.reply_to("handicap 2").starts_with("{told} Best play is now a draw.\n")
}

test "the list names the handicap in play, and another one takes it back" {
  var session = after_typing("garden", :both, ["handicap 2"])
  expect session.reply_to("handicap").starts_with("""
    Handicap 2 is in play, so best play is a draw.
    Without it, Long wins by 1 with best play. Any one of these alone makes it a draw:
    """)
  undone = "The last handicap is taken back.\n"
  expect session.reply_to("handicap 2").starts_with("{undone}Strong moves first. Best play")
  expect session.reply_to("handicap 3")
    .starts_with("{undone}A pebble of size 1 is taken from the heap.")
}

// Returns the setup that a player would expect after reading a sentence. `named` is the setup as it
// was before any handicap.
fn as_told(setup: Setup, sentence: Str, named: Setup) -> Setup {
  var told = copy setup
  words = sentence.replace("'s", "").lower_ascii().words().map(word => copy word)
  number = words.filter_map(word => word.to_int()).first() else 0
  crow = Crow.from_name(words[0]) else :long
  edit body = if crow == :long { told.rules.long } else { told.rules.strong }
  match words.map(word => word[..]) {
    ["the", "last", "handicap", "is", "taken", "back"] => return copy named
    ["nobody", "gets", "a", "head", "start"] => told.head_start.sips = 0
    [_, "head", "start", "of", _, "is", "dropped"] => {
      expect told.head_start == HeadStart { crow, sips: number }
      told.head_start.sips = 0
    }
    [_, "gets", "a", "head", "start", "of", _, _] => {
      expect told.head_start.sips == 0
      told.head_start = HeadStart { crow, sips: number }
    }
    [_, "moves", "first"] => told.first = crow
    [_, "beak", "reaches", _, _] => body.beak = number
    [_, "lifts", "pebbles", ..] => body.lift = number
    [.., "added", "to", "the", "heap"] => told.heap.push(number)
    [.., "taken", "from", "the", "heap"] =>
      _ = told.heap.remove(told.heap.find(number) else panic("it has no such pebble"))
    ["best", "play", "is", "now", "a", "draw"] => {}
    else => panic("the test can't read '{sentence}'")
  }

  setup_of(setups.describe(told))
}

fn best_outcome(setup: Setup) -> Text {
  phrases.outcome(setup.head_start.lead(:long) + model.long_gain(model.laid_out(setup)))
}

test "handicaps change the game just as the player is told" (
  sample: Sample,
  crow: Crow,
  sips: u8,
  picks: [u8; 3],
) {
  if sample.position().is_over() { return }

  head_start = HeadStart { crow, sips: Int(sips) % 3 }
  var session = after_typing(setups.describe(setup_from(sample.position(), head_start)), :both, [])
  named = session.game().setup
  for pick in picks {
    var expected = session.game().setup
    listing = session.reply_to("handicap")

    // The list begins with the result of the setup that's being played.
    opening = listing.lines()[0]
    if opening.ends_with("best play is a draw.") {
      expect best_outcome(expected) == "it's a draw"
    } else {
      expect opening.contains(", {best_outcome(expected)} with best play.")
    }

    offers = listing.lines().filter(line => line.starts_with("  handicap "))
    if offers.is_empty() { return }

    (command, sentences) = offers[Int(pick) % offers.size].cut(':')
    (news, _) = session.reply_to(command).cut_text("\n\n")
    expect sentences is some(listed) and news.contains(listed.trim())
    for sentence in news.trim_suffix(".").split('.') {
      expected = as_told(expected, sentence, named)
    }

    expect session.game() == Game.new(expected)
  }
}

test "a handicap lasts until another setup is named" {
  var session = after_typing("porch", :long, ["handicap 2"])
  fair = session.game().setup
  _ = session.reply_to("1a")
  _ = session.reply_to(
    each("new", "play strong", "play both", "new attic", "handicap", "handicap 3")
  )
  expect session.game().setup == fair

  _ = session.reply_to("new porch")
  expect session.game().setup == setup_of("porch")
}

test "taking the same handicap again starts a new game" {
  var session = after_typing("porch", each(Side.all), ["handicap 2"])
  start = session.contest()
  _ = session.reply_to(phrases.move_name(start.game.position.moves()[0]))
  _ = session.reply_to("handicap 2")
  expect session.contest() == start
}

test "a fair game is still a draw after going back" {
  var session = after_typing("garden", :long, ["handicap 1"])
  start = session.game()
  _ = session.reply_to("1a")

  reply = session.reply_to(each("undo", "retry 1"))
  expect reply.starts_with("Back to move 1.\nFrom here, I'll get at least a draw.\n")
  expect reply.contains("Sips: Long 0, Strong 0 plus a head start of 1\n")
  expect session.game() == start
  expect session.follow_hints().contains("Game over: it's a draw.")
}

test "no handicap is offered where none can be" {
  var session = after_typing("porch", :both, [])
  number = each(0, 99, Int.min_value())
  expect session.reply_to("handicap {number}").starts_with("There's no handicap")

  _ = session.reply_to("new porch head-start=strong:1")
  expect session.reply_to("handicap") == "This setup is fair as it is: best play is a draw."

  _ = session.reply_to("new market")
  expect session.reply_to("handicap") == phrases.no_fair_handicap
  expect session.reply_to("handicap 1") == phrases.no_fair_handicap
}

test "a handicap and a retry are announced by themselves, and so is each move" {
  var session = after_typing("garden", :long, [])
  expect session.pieces("handicap 2")[..4] == [
    "Strong moves first. Best play is now a draw.",
    "\nNew game: pitchers=1x6:3,2x5:4,3x7:10 heap=1,2,2,2,3,4,5 first=strong",
    "You're Long and I'm Strong. I've solved this setup, and I'll get at least a draw.",
    "1. Strong drops 1 in c.",
  ]
  expect session.pieces("retry 1")[..3]
    == ["Back to move 1.", "From here, I'll get at least a draw.", "1. Strong drops 1 in c."]
}
