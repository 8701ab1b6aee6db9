// Playing, starting again and going back. Handicaps, `stop` and `why` have their own files.
import ./conversation { after_typing }
import ./samples { setup_of, shrinking }

test "two players play a game to its end" {
  var session = after_typing("pitchers=2x5:4 heap=1,4", :both, [])
  expect session.reply_to("1a").starts_with("1. Long drops 1 in a.\n")
  expect session.reply_to("4a").starts_with("2. Strong drops 4 in a. Splash! Strong goes again.\n")
  expect session.reply_to("a").starts_with("3. Strong drinks 3 sips from a.\n")
  expect session.reply_to("a").contains("Sips: Long 1, Strong 3\nGame over: Strong wins by 2.")
  expect session.reply_to("a") == "The game is over. Type new for another."
}

test "a skipped turn is announced" {
  var session = after_typing("pitchers=2x5:4 heap=1", :both, [])
  expect session.reply_to("1a")
    .starts_with("1. Long drops 1 in a. Strong has no move, so Long goes again.")
}

test "a refused line says why, and changes nothing" {
  var session = after_typing("pitchers=1x3:1 heap=1,3,4 beaks=2,1", :both, [])
  before = session.game()
  expect session.reply_to("1z") == "There's no pitcher z."
  expect session.reply_to("2a") == "The heap has no pebble of that size."
  expect session.reply_to("4a") == "Long can't lift more than 3."
  expect session.reply_to("3a") == "That would spill a, which has room for 2."
  expect session.reply_to("a") == "Long can't reach any water in a."
  expect session.reply_to("caw") == "I don't understand that. Type help for the commands."
  expect session.reply_to("new beaks=1,1") == "Long's beak has to be longer than Strong's."
  expect session.reply_to("new attic")
    == "A setup is one of porch, garden, orchard, market or random, and then any words like heap=1,2,2,5."
  expect session.reply_to("new pitchers=2x3:7")
    == "A pitcher can't hold more water than its width times its height."
  expect session.reply_to("new heap=0")
    == "A width, height, pebble, beak or lift is a number from 1 to 1000."
  expect session.reply_to("new splash=1")
    == "I can't read that. For example, splash=yes or splash=no says if a heavy stone earns another turn."
  expect session.reply_to("new heap=") == "Neither crow has a move in that setup."
  expect session.reply_to("moves") == "drop 1 a  best"
  expect session.game() == before
}

test "new starts the same setup again, or another" {
  var session = after_typing("porch", :both, ["1a"])
  _ = session.reply_to("new")
  expect session.game() == Game.new(setup_of("porch"))

  _ = session.reply_to("new orchard")
  expect session.game() == Game.new(setup_of("orchard"))
}

test "a new game keeps the player's side" {
  side = each(Side.all)
  var session = after_typing("porch", side, [])
  reply = session.reply_to(each("new", "new porch heap=1,2,3", "handicap 1"))
  expect session.contest().computer == side.computer
  expect reply.contains("You're Long and I'm Strong.") == (side == :long)
  expect reply.contains("You're Strong and I'm Long.") == (side == :strong)
}

test "a command that only shows something leaves the game alone" {
  var session = after_typing("pitchers=1x6:3,2x5:4 heap=2", :long, ["2a"])
  before = session.contest()
  expect session.reply_to("review") == """
    Move 1 (Long, drop 2 a) gave away 2 sips, turning a win into a draw. Best was drop 2 b.
    Type why 1 to see the worst.
    """
  expect session.reply_to("moves") == "drink a   best"
  expect session.reply_to("hint") == "Try drink a. With best play, it's a draw."
  expect session.reply_to(each("handicap", "handicaps")).starts_with("As set up, Long wins by 2 ")
  expect session.reply_to("rules") == phrases.rules and session.reply_to("help") == phrases.help

  listing = session.reply_to("setups")
  expect setups.Named.all.all(named => listing.contains(named.summary))
  expect setups.Key.all.all(key => listing.contains(key.form))
  expect session.contest() == before
}

test "moves lists the largest pebble first, and each pebble by pitcher" {
  var session = after_typing("porch", :strong, [])
  expect session.reply_to("moves") == """
    drop 5 b  best
    drop 3 a  gives away 2 sips
    drop 3 b  best
    drop 1 a  best
    drop 1 b  gives away 2 sips
    """
}

test "help lists the commands, and setups the names and the words" {
  var session = after_typing("porch", :strong, [])
  expect session.reply_to("help") == """
    drop 2 b, or 2b  drop a pebble of size 2 in pitcher b
    drink b, or b    drink from pitcher b
    hint             show a best move
    moves            list your moves, and what each would give away
    review           show which moves so far gave away a sip
    why              show the best play after the worst move, and after a better one
    why 3            the same for move 3
    why 2b           the same for a move that could be played now
    why 2b at 3      the same for that move in place of move 3
    stop             end the game here, and count the sips drunk so far
    retry 3          replay the game up to move 3, and try something else there
    undo             retry your last move
    handicap         list the fair handicaps for this setup
    handicap 2       start again with the second of them
    new              start this setup again
    new SETUP        start another, as in: new orchard
    play strong      start again as Strong. You can also play long, or both
    setups           list the setups, and the words that change one
    board, rules, help, quit
    """
  expect session.reply_to("setups") == """
    porch    two pitchers, for a first game
    garden   Long can win, by one opening
    orchard  Strong has the edge
    market   too large to solve at first
    random   three pitchers and seven pebbles, dealt afresh
    These words can follow a name. With no name, they change the garden.
      pitchers=1x6:3,2x5:4 gives each one's width x height : water
      heap=1,2,2,5 gives the pebbles' sizes
      beaks=3,2 gives the rows that Long and Strong reach
      lifts=3,5 gives the largest pebble that Long and Strong lift
      first=long or first=strong says who begins
      splash=yes or splash=no says if a heavy stone earns another turn
      head-start=strong:2 gives a crow sips to begin with
    """
}

test "no line crashes it" (line: Text) {
  var session = after_typing("porch", :both, []).session
  _ = session.respond(line, _ => {})
}

test "the computer answers a move, and says when a mistake helps it" {
  var session = after_typing("pitchers=1x6:3,2x5:4 heap=2", :long, [])
  expect session.reply_to("new")
    .contains("You're Long and I'm Strong. I've solved this setup, and I'll lose by at most 2.")
  expect session.reply_to("2a").starts_with("""
    1. Long drops 2 in a.
    That helps me: I'll get at least a draw.
    2. Strong drinks 1 sip from a.
    """)
  expect session.reply_to("board").ends_with("Your move, Long.")
  expect session.reply_to("a").ends_with("""
    Game over: it's a draw.
    Move 1 (Long, drop 2 a) gave away 2 sips, turning a win into a draw. Best was drop 2 b.
    Type why 1 to see the worst.
    """)
}

test "a game that's over gets no new prediction" {
  var session = after_typing("pitchers=1x6:3,1x9:1 heap=1", :long, [])
  reply = session.reply_to("1b")
  expect reply.contains("""
    Game over: it's a draw.
    Move 1 (Long, drop 1 b) gave away 1 sip, turning a win into a draw.
    """)
  expect not reply.contains("I'll")
}

test "the computer opens the game if the first move is its own" {
  var session = after_typing("porch", :long, [])
  reply = session.reply_to("play strong")
  expect reply.contains("I'll win by at least 1.\n1. Long drops")
  expect reply.ends_with("Your move, Strong.")
}

test "it says when it's guessing, and when it has solved the rest" {
  var session = after_typing("porch", :long, [])
  var transcript = session.reply_to("new {shrinking}")
  expect transcript.contains("too large to solve")

  while session.game().position.moves().first() is some(move) {
    transcript += session.reply_to(phrases.move_name(move))
  }

  expect transcript.count("I've solved it from here") == 1
}

test "a player who follows the hints gets what the first one said" {
  var session = after_typing("garden", :long, [])
  expect session.reply_to("hint").ends_with("Long wins by 1.")
  expect session.follow_hints().ends_with("Game over: Long wins by 1.\nNo move gave away a sip.")
  expect session.reply_to("moves") == phrases.game_is_over
}

test "undo goes back past the computer's answer, and takes back its prediction" {
  var session = after_typing("pitchers=1x6:3,2x5:4 heap=2", :long, [])
  start = session.game()
  expect session.reply_to("undo") == "You have no move to take back."

  _ = session.reply_to("2a")
  expect session.reply_to("undo")
    .starts_with("Back to move 1.\nFrom here, I'll lose by at most 2.\n")
  expect session.game() == start
}

test "each undo takes back one more of the player's moves" {
  var session = after_typing("porch", each(Side.all), []), states = List<Game>()
  while session.game().position.moves().last() is some(move) {
    states.push(session.game())
    _ = session.reply_to(phrases.move_name(move))
  }

  expect states.size >= 2
  for state in reverse states {
    expect session.reply_to("undo").starts_with("Back to move {state.turns.size + 1}.\n")
    expect session.game() == state
  }

  expect session.reply_to("undo") == "You have no move to take back."
}

test "retry goes back to any move, even after the game is over" {
  var session = after_typing("pitchers=2x5:4 heap=1,4", :both, ["1a"])
  after_one = session.game()
  for line in ["4a", "a", "a"] { _ = session.reply_to(line) }

  number = each(0, 5, Int.min_value())
  expect session.reply_to("retry {number}") == "There's no move {number} to retry."
  expect session.reply_to("retry 2").ends_with("Strong to move.")
  expect session.game() == after_one
}

test "a retry of a large game's first small position is judged afresh" {
  var session = after_typing(shrinking, :both, ["1a", "2b"])
  board = session.reply_to("board")
  expect session.reply_to("b").starts_with("3. Long drinks 2 sips from b.\n")
  expect session.reply_to("review") == """
    Up to move 2, the game was too large to judge.
    No later move gave away a sip.
    """
  expect session.reply_to("retry 3") == "Back to move 3.\n{board}"
  expect session.reply_to("3d")
    .ends_with("Heap: 4 5 (Strong only)\nSips: Long 0, Strong 0\nStrong to move.")
  expect session.reply_to("review") == """
    Up to move 2, the game was too large to judge.
    Move 3 (Long, drop 3 d) gave away 2 sips. Best was drink a.
    Type why 3 to see the worst.
    """
}

test "a handicap and a retry are announced by themselves, and so is each move" {
  var session = after_typing("garden", :long, [])
  expect session.pieces("handicap 2")[..4] == [
    "Strong moves first. Best play is now a draw.",
    "\nNew game: pitchers=1x6:3,2x5:4,3x7:10 heap=1,2,2,2,3,4,5 first=strong",
    "You're Long and I'm Strong. I've solved this setup, and I'll get at least a draw.",
    "1. Strong drops 1 in c.",
  ]
  expect session.pieces("retry 1")[..3]
    == ["Back to move 1.", "From here, I'll get at least a draw.", "1. Strong drops 1 in c."]
}
