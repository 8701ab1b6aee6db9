// These tests compare taking a handicap with typing its change by hand.
import ./conversation { after_typing }

test "a handicap isn't offered if it's only fair while a skipped crow stays second" {
  var session = after_typing("porch heap=4,4,5 first=long", :both, [])
  expect session.reply_to("handicap") == """
    As set up, Strong wins by 2 with best play. Any one of these alone makes it a draw:
      handicap 1: Long gets a head start of 2 sips.
      handicap 2: A pebble of size 4 is taken from the heap.
    """
  expect session.reply_to("handicap 3") == "There's no handicap 3. Type handicap for the list."
  expect session.reply_to("new porch heap=4,4,5 lifts=4,5").ends_with("Long to move.")
  expect session.reply_to("hint") == "Try drop 4 b. With best play, Long wins by 6."
}

test "a skipped crow begins under a handicap that gives it a move" {
  var session = after_typing("porch heap=4,5,5", :long, [])
  expect session.reply_to("handicap") == """
    As set up, Strong wins by 2 with best play. Any one of these alone makes it a draw:
      handicap 1: Long gets a head start of 2 sips.
      handicap 2: Long lifts pebbles up to size 4.
      handicap 3: A pebble of size 5 is taken from the heap.
    """
  reply = session.reply_to("handicap 2")
  expect reply.starts_with("""
    Long lifts pebbles up to size 4. Best play is now a draw.

    New game: pitchers=1x7:4,2x7:6 heap=4,5,5 lifts=4,5
    You're Long and I'm Strong. I've solved this setup, and I'll get at least a draw.

    """)
  expect reply.ends_with("Heap: 4 and 5 5 (Strong only)\nSips: Long 0, Strong 0\nYour move, Long.")
  expect session.reply_to("hint") == "Try drop 4 b. With best play, it's a draw."
  expect reply.ends_with(session.reply_to("new"))
}

test "the New game line has first=strong only if the setup or its handicap names Strong" {
  var session = after_typing("porch heap=3,4,5", :both, [])
  for (line, words) in [
    ("handicap 3", "heap=4,5"),
    ("handicap 2", "heap=3,4,5 first=strong"),
    ("new porch heap=4,5 first=strong", "heap=4,5 first=strong"),
    ("new porch heap=4,4,5 first=long", "heap=4,4,5"),
  ] {
    reply = session.reply_to(line)
    expect reply.contains("\nNew game: pitchers=1x7:4,2x7:6 {words}\n")
    expect reply.ends_with("Strong to move.")
  }
}
