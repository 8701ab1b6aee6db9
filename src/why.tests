// These tests ask `why` as a player does, and read the replies.
import ./conversation { Conversation, after_typing }
import ./samples { shrinking }

fn porch_after_2b(head_start: Str = "", outcome: Str = "Long wins by 1") -> Text {
  """
    After drop 2 b:
      1. Long drops 2 in b.
      2. Strong drops 5 in b. Splash! Strong goes again.
      3. Strong drinks 3 sips from b.
      4. Long drinks 2 sips from b.
      5. Strong drops 3 in b.
      6. Long drinks 1 sip from b.
      7. Strong drops 1 in a.
      8. Long drinks 1 sip from a.
      Sips: Long 4, Strong 3{head_start}
      With best play, {outcome}.
    """
}

const porch_after_3b = """
  After drop 3 b:
    1. Long drops 3 in b.
    2. Strong drops 5 in b. Splash! Strong goes again.
    3. Strong drinks 4 sips from b.
    4. Long drinks 2 sips from b.
    5. Strong drops 2 in b.
    6. Long drops 1 in a.
    7. Strong drops 1 in b.
    8. Long drinks 1 sip from a.
    Sips: Long 3, Strong 4
    With best play, Strong wins by 1.
  """

fn porch_after_2a(head_start: Str = "", outcome: Str = "it's a draw") -> Text {
  """
    After drop 2 a:
      1. Long drops 2 in a.
      2. Strong drinks 1 sip from a.
      3. Long drinks 1 sip from a.
      4. Strong drops 3 in b.
      5. Long drinks 1 sip from b.
      6. Strong drops 1 in b.
      7. Long drinks 1 sip from b.
      8. Strong drops 1 in b.
      9. Long drinks 1 sip from b.
      10. Strong drops 5 in b. Splash! Strong goes again.
      11. Strong drinks 3 sips from b.
      Sips: Long 4, Strong 4{head_start}
      With best play, {outcome}.
    """
}

test "a mistake is shown beside the best move, and a best move by itself" {
  var session = after_typing("porch", :long, ["3b"])
  verdict =
    "Move 1 (Long, drop 3 b) gave away 2 sips, turning a win into a loss. Best was drop 2 b."
  expect session.reply_to("why 1") == """
    {verdict}
    {porch_after_3b}
    {porch_after_2b()}
    Long drinks 2 from b instead of 3.
    Strong drinks 4 from b instead of 3.
    """
  expect session.reply_to("why 2") == """
    Move 2 (Strong, drop 5 b) was best.
    After drop 5 b:
      2. Strong drops 5 in b. Splash! Strong goes again.
      3. Strong drinks 4 sips from b.
      4. Long drinks 2 sips from b.
      5. Strong drops 2 in b.
      6. Long drops 1 in a.
      7. Strong drops 1 in b.
      8. Long drinks 1 sip from a.
      Sips: Long 3, Strong 4
      With best play, Strong wins by 1.
    """
  expect session.reply_to("review") == "{verdict}\nType why 1 to see the worst."
  expect session.reply_to("hint") == "Try drink b. With best play, Strong wins by 1."
}

test "a move that could be played now is explained, and not played" {
  var session = after_typing("porch", :long, [])
  expect session.reply_to("why 2b") == "Move 1 (Long, drop 2 b) would be best.\n{porch_after_2b()}"
  expect session.reply_to("WHY drop 2 in a") == """
    Move 1 (Long, drop 2 a) would give away 1 sip, turning a win into a draw. Best would be drop 2 b.
    {porch_after_2a()}
    {porch_after_2b()}
    Strong drinks 1 from a instead of 0.
    """
  expect session.reply_to("why 3 b") == """
    Move 1 (Long, drop 3 b) would give away 2 sips, turning a win into a loss. Best would be drop 2 b.
    {porch_after_3b}
    {porch_after_2b()}
    Long drinks 2 from b instead of 3.
    Strong drinks 4 from b instead of 3.
    """
  expect session.reply_to("2b").starts_with("""
    1. Long drops 2 in b.
    2. Strong drops 5 in b. Splash! Strong goes again.
    3. Strong drinks 3 sips from b.
    """)
}

fn game_with_tied_mistakes() -> Conversation {
  after_typing("pitchers=1x4:1,2x4:2 heap=2,4,4,4", :both, ["2a", "4b", "a", "b", "4b"])
}

test "a line tells of skipped turns, and a pitcher that's drunk alike in both isn't listed" {
  var session = game_with_tied_mistakes()
  expect session.reply_to("why 2") == """
    Move 2 (Strong, drop 4 b) gave away 2 sips. Best was drink a.
    After drop 4 b:
      2. Strong drops 4 in b. Splash! Strong goes again.
      3. Strong drinks 2 sips from b.
      4. Long drinks 1 sip from a.
      Sips: Long 1, Strong 2
      With best play, Strong wins by 1.
    After drink a:
      2. Strong drinks 1 sip from a. Long has no move, so Strong goes again.
      3. Strong drops 4 in b. Splash! Strong goes again.
      4. Strong drinks 2 sips from b. Long has no move, so Strong goes again.
      Sips: Long 0, Strong 3
      With best play, Strong wins by 3.
    Long drinks 1 from a instead of 0.
    Strong drinks 0 from a instead of 1.
    """
}

test "why alone explains the move that gave away most, and the earliest on a tie" {
  var session = game_with_tied_mistakes()
  expect session.reply_to("review") == """
    Move 1 (Long, drop 2 a) gave away 1 sip. Best was drop 2 b.
    Move 2 (Strong, drop 4 b) gave away 2 sips. Best was drink a.
    Move 3 (Strong, drink a) gave away 2 sips, turning a win into a loss. Best was drink b.
    Type why 2 to see the worst.
    """
  expect session.reply_to("why") == session.reply_to("why 2")
}

test "why alone prints the review if no move is blamed" {
  var session = after_typing("porch", :long, [])
  expect session.reply_to("why") == "There are no moves to review yet."

  session = finished_game()
  _ = session.reply_to("retry 2")
  expect session.reply_to("why") == "No move gave away a sip."

  session = after_typing("market", :both, ["1a"])
  expect session.reply_to("why") == "Up to move 1, the game was too large to judge."
}

test "a handicap counts in the results, and is still in play afterward" {
  var session = after_typing("porch", :long, ["handicap 1", "2a"])
  expect session.reply_to("why") == """
    Move 1 (Long, drop 2 a) gave away 1 sip, turning a draw into a loss. Best was drop 2 b.
    {porch_after_2a(" plus a head start of 1", "Strong wins by 1")}
    {porch_after_2b(" plus a head start of 1", "it's a draw")}
    Strong drinks 1 from a instead of 0.
    """
  expect session.reply_to("handicap") == """
    Handicap 1 is in play, so best play is a draw.
    Without it, Long wins by 1 with best play. Any one of these alone makes it a draw:
      handicap 1: Strong gets a head start of 1 sip.
      handicap 2: A pebble of size 5 is added to the heap.
    """
}

test "the differences leave out what was drunk before the move" {
  var session = after_typing("pitchers=2x5:5 heap=1,2", :both, ["a", "1a", "2a"])
  expect session.reply_to("why 3").ends_with("""
      Sips: Long 4, Strong 0
      With best play, Long wins by 4.
    Long drinks 2 from a instead of 3.
    Strong drinks 1 from a instead of 0.
    """)
}

fn finished_game() -> Conversation {
  after_typing("pitchers=1x4:2,2x4:3 heap=1,1,2,4", :both, ["2b", "1b", "a", "1b", "b", "4b"])
}

test "a line stops at its first move if no drink follows" {
  var session = finished_game()
  expect session.reply_to("why 6") == """
    Move 6 (Strong, drop 4 b) was best.
    After drop 4 b:
      6. Strong drops 4 in b.
      Sips: Long 4, Strong 0
      With best play, Long wins by 4.
    """
}

test "a typed move can stand in for one that was played" {
  var session = finished_game()
  expect session.reply_to("why b at 3") == """
    Move 3 (Long, drink b) would be best.
    After drink b:
      3. Long drinks 3 sips from b.
      4. Strong drops 4 in b. Splash! Strong goes again.
      5. Strong drops 1 in b.
      6. Long drinks 1 sip from a.
      Sips: Long 4, Strong 0
      With best play, Long wins by 4.
    """
  expect session.reply_to("why a at 3").starts_with("Move 3 (Long, drink a) would give away 4 sips")
}

const with_head_start = "pitchers=1x4:0,2x4:3 heap=1,1,3,4 splash=no head-start=strong:2"

test "a line's sips and result count the head start" {
  var session = after_typing(with_head_start, :strong, [])
  expect session.reply_to("why 1") == """
    Move 1 (Long, drink b) was best.
    After drink b:
      1. Long drinks 1 sip from b.
      2. Strong drops 4 in a.
      3. Long drops 1 in b.
      4. Strong drops 3 in b.
      5. Long drinks 2 sips from b.
      Sips: Long 3, Strong 0 plus a head start of 2
      With best play, Long wins by 1.
    """
}

test "each of several best moves gets its own line" {
  var session = after_typing(with_head_start, :strong, [])
  expect session.reply_to("why 4b") == """
    Move 2 (Strong, drop 4 b) would be best.
    After drop 4 b:
      2. Strong drops 4 in b.
      3. Long drinks 2 sips from b.
      Sips: Long 3, Strong 0 plus a head start of 2
      With best play, Long wins by 1.
    """
  expect session.reply_to("why 3 a") == """
    Move 2 (Strong, drop 3 a) would be best.
    After drop 3 a:
      2. Strong drops 3 in a.
      3. Long drops 1 in a.
      4. Strong drops 4 in b.
      5. Long drinks 2 sips from b.
      Sips: Long 3, Strong 0 plus a head start of 2
      With best play, Long wins by 1.
    """
}

test "a typed move is refused as it would be if it were played there" {
  var session = after_typing("porch", :long, [])
  expect session.reply_to("why b") == "Long can't reach any water in b."
  expect session.reply_to("why 2c") == "There's no pitcher c."
  expect session.reply_to(each("why not", "why 2b at"))
    == "I don't understand that. Type help for the commands."

  session = finished_game()
  expect session.reply_to("why 4b at 3") == "Long can't lift more than 3."
  expect session.reply_to("why a") == "The game is over. Type new for another."
}

test "a move that hasn't been played, or was taken back, isn't explained" {
  var session = after_typing("porch", :long, [])
  number = each(0, 1, -1, Int.min_value(), Int.max_value())
  expect session.reply_to("why {number}") == "There's no move {number} to explain."
  expect session.reply_to("why 5a at {number}") == "There's no move {number} to explain."

  session = finished_game()
  expect session.reply_to("why 1a at 7") == "There's no move 7 to explain."
  _ = session.reply_to("retry 2")
  expect session.reply_to("why 3") == "There's no move 3 to explain."
}

test "a move is too large to judge if the position before it is" {
  var session = after_typing("market", :both, ["1a"])
  expect session.reply_to("why 1") == "Move 1 is too large to judge."
  expect session.reply_to("why 1b") == "Move 2 is too large to judge."
  expect session.reply_to("why 1b at 1") == "Move 1 is too large to judge."
  expect session.reply_to("why 9b") == "The heap has no pebble of that size."

  session = after_typing(shrinking, :both, ["1a", "2b", "b"])
  expect session.reply_to("why 2") == "Move 2 is too large to judge."
  expect session.reply_to("why 3").starts_with("Move 3 (Long, drink b) was best.\n")
}
