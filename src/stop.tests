// These tests type `stop` as a player does, and read the replies.
import ./conversation { Conversation, after_typing }
import ./samples { shrinking }

const over = "The game is over. Type new for another."

// Returns what `board` shows above its last line.
fn Conversation.board(edit self) -> Text { @reply_to("board").cut_last('\n').0 }

test "two people stop, and the game is over with the sips drunk so far" {
  var session = after_typing("porch", :both, ["2b", "5b", "b"])
  result = """

       a      b
      |  |  |    |
      |  |  |    |  <- Strong reaches this row
      |  |  |~~~~|  <- Long reaches this row
      |~~|  |()~~|
      |~~|  |()()|
      |~~|  |()()|
      |~~|  |()()|
      '--'  '----'

    Pitcher  Water  Room  Long         Strong
    a            4     3  needs 1      needs 2
    b            3     4  can drink 2  needs 1

    Heap: 1 1 3
    Sips: Long 0, Strong 3
    Game over: Strong wins by 3.
    """
  expect session.reply_to("stop") == "Stopped after move 3.\n{result}\nNo move gave away a sip."
  for line in ["b", "9z", "hint", "moves", "why b", "why 9z", "stop"] {
    expect session.reply_to(line) == over
  }

  expect session.reply_to("board") == result
}

test "a stop changes neither the review nor why" {
  var session = after_typing("porch", :long, ["3b"]), unstopped = copy session
  expect session.reply_to("stop") == """
    Stopped after move 3.
    {unstopped.board()}
    Game over: Strong wins by 4.
    This review assumes best play to the end, as if nobody had stopped.
    Move 1 (Long, drop 3 b) gave away 2 sips, turning a win into a loss. Best was drop 2 b.
    Type why 1 to see the worst.
    """
  for line in ["review", "why", "why 3", "why 2b at 1", "why 4", "why b at 4", "handicap"] {
    expect session.reply_to(line) == unstopped.reply_to(line)
  }
}

test "undo goes back into a stopped game, and a retry that's refused doesn't" {
  var session = after_typing("porch", :long, ["2b"])
  expect session.reply_to("stop").ends_with("Strong wins by 3.\nNo move gave away a sip.")
  expect session.reply_to("retry 9") == "There's no move 9 to retry."
  expect session.reply_to("retry 4") == "There's no move 4 to retry."
  expect session.reply_to("1a") == over
  expect session.reply_to("undo").starts_with("Back to move 1.\nFrom here, I'll lose by at most 1.")
  expect session.reply_to("2b").starts_with("1. Long drops 2 in b.\n")
  expect session.reply_to("b").starts_with("4. Long drinks 2 sips from b.\n5. Strong drops 3 in b.")
}

test "a head start counts, even before any move" {
  var session = after_typing("porch head-start=long:3", :both, [])
  board = session.board()
  expect session.reply_to("stop now") == "I don't understand that. Type help for the commands."
  expect session.reply_to("STOP") == """
    Stopped before any move.
    {board}
    Game over: Long wins by 3.
    There are no moves to review yet.
    """
  expect session.reply_to("undo") == "You have no move to take back."
  expect session.reply_to("2b") == over

  for line in ["new", "2b", "5b", "b"] { _ = session.reply_to(line) }
  expect session.reply_to("stop").ends_with("""
    Sips: Long 0 plus a head start of 3, Strong 3
    Game over: it's a draw.
    No move gave away a sip.
    """)
}

test "a game that's too large to solve can be stopped, and retried" {
  var session = after_typing("market", :both, ["3a", "a"])
  board = session.board()
  expect session.reply_to("stop") == """
    Stopped after move 2.
    {board}
    Game over: Strong wins by 1.
    Up to move 2, the game was too large to judge.
    """
  expect session.reply_to("why 1") == "Move 1 is too large to judge."
  expect session.reply_to(each("hint", "moves", "why a")) == over
  expect session.reply_to("retry 2").ends_with("Sips: Long 0, Strong 0\nStrong to move.")
  expect session.reply_to("a") == "2. Strong drinks 1 sip from a.\n{board}\nLong to move."
}

test "a game that was played to its end can't be stopped" {
  var session =
    after_typing("pitchers=1x4:1,2x4:2 heap=2,4,4,4", :both, ["2a", "4b", "a", "b", "4b"])
  expect session.reply_to("stop") == over
}

test "a computer that's guessing has predicted nothing, so the game stops" {
  var session = after_typing("market", :long, [])
  expect session.reply_to("stop").ends_with("it's a draw.\nThere are no moves to review yet.")
  expect session.reply_to("1a") == over
  expect session.reply_to("play both").ends_with("Long to move.")
  expect session.reply_to("1a").starts_with("1. Long drops 1 in a.\n")
}

test "going back or starting afresh is the same after a stop" {
  var session = after_typing("porch", :long, ["3b"]), unstopped = copy session
  expect session.reply_to("stop").starts_with("Stopped")
  line = each("undo", "retry 2", "retry 3", "new", "new garden", "play strong", "handicap 2")
  expect session.reply_to(line) == unstopped.reply_to(line)
  expect session.reply_to("hint") == unstopped.reply_to("hint")
}

test "a stop is refused until the computer has the lead that it predicted" {
  var session = after_typing("porch", :strong, [])
  board = session.reply_to("board")
  expect session.reply_to("stop")
    == "We can't stop yet: I said I'll win by at least 1. Play on, or type new or quit."
  expect session.reply_to("board") == board

  for line in ["5b", "b"] { _ = session.reply_to(line) }
  expect session.reply_to("3b").contains("Sips: Long 3, Strong 3\n")
  expect session.reply_to("stop").starts_with("We can't stop yet")
  expect session.reply_to("1a").contains("Sips: Long 4, Strong 3\n")
  expect session.reply_to("stop").contains("Game over: Long wins by 1.")
}

test "a head start doesn't let a player stop and win a fair game" {
  var session = after_typing("porch", :strong, ["handicap 1"])
  expect session.reply_to("stop")
    == "We can't stop yet: I said I'll get at least a draw. Play on, or type new or quit."
}

test "help lists stop" {
  var session = after_typing("porch", :long, [])
  expect session.reply_to("help").contains("\nstop  ")
}

test "a stop says what its review assumes, if that blames a move" {
  var session = after_typing("porch", :both, ["3a"])
  review = """
    Move 1 (Long, drop 3 a) gave away 2 sips, turning a win into a loss. Best was drop 2 b.
    Type why 1 to see the worst.
    """
  expect session.reply_to("stop").ends_with("""
    Game over: it's a draw.
    This review assumes best play to the end, as if nobody had stopped.
    {review}
    """)
  expect session.reply_to("review") == review
  expect session.reply_to("board").ends_with("Game over: it's a draw.")

  for line in ["retry 1", "2b"] { _ = session.reply_to(line) }
  expect session.reply_to("stop").ends_with("Game over: it's a draw.\nNo move gave away a sip.")
}

test "what a review assumes comes before the moves that it couldn't judge" {
  var session = after_typing(shrinking, :both, ["1a", "2b", "3d"])
  expect session.reply_to("stop").contains("""
    Game over: it's a draw.
    This review assumes best play to the end, as if nobody had stopped.
    Up to move 2, the game was too large to judge.
    Move 3 (Long, drop 3 d) gave away 2 sips.
    """)
}

test "the rules say that stop ends a game too" {
  var session = after_typing("porch", :long, [])
  expect session.reply_to("rules").contains("""
    You have to move if you can. The game ends when neither crow can.
    Typing stop ends it early, unless the computer is short of the score it predicted.
    In the picture,
    """)
}
