// These tests add pebbles that are too heavy for both crows, which should change no answer.
import ./conversation { after_typing }

test "the computer solves the orchard with two more stones, and wins it" {
  var session = after_typing("orchard heap=1,1,2,3,3,3,5,5,6,7", :long, [])
  opening = session.reply_to("new")
  expect opening.contains("I've solved this setup, and I'll win by at least 1.\n")
  expect opening.contains(
    "\nHeap: 1 1 2 3 3 3 and 5 5 (Strong only) and 6 7 (too heavy for both)\n"
  )

  for line in ["3b", "b", "1a", "a", "c", "2a"] { _ = session.reply_to(line) }
  expect session.reply_to("a").ends_with("""
    Heap: 6 7 (too heavy for both)
    Sips: Long 5, Strong 6
    Game over: Strong wins by 1.
    No move gave away a sip.
    """)
}

test "the garden with two more stones has the garden's handicaps and hint" {
  var session = after_typing("heap=1,2,2,2,3,4,5,6,7", :long, [])
  expect session.reply_to("handicap") == """
    As set up, Long wins by 1 with best play. Any one of these alone makes it a draw:
      handicap 1: Strong gets a head start of 1 sip.
      handicap 2: Strong moves first.
      handicap 3: A pebble of size 1 is taken from the heap.
      handicap 4: A pebble of size 3 is taken from the heap.
    """
  expect session.reply_to("hint") == "Try drop 1 a. With best play, Long wins by 1."
  expect session.reply_to("6a") == "Long can't lift more than 3."
  expect session.reply_to("handicap 2").starts_with("""
    Strong moves first. Best play is now a draw.

    New game: pitchers=1x6:3,2x5:4,3x7:10 heap=1,2,2,2,3,4,5,6,7 first=strong
    You're Long and I'm Strong. I've solved this setup, and I'll get at least a draw.
    1. Strong drops 1 in c.
    """)
}
