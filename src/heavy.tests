// These tests add pebbles that are too heavy for both crows, which should change no answer.
import ./command { Side }
import ./conversation { after_typing }
import ./samples { shrinking }

test "the computer solves the orchard with two more stones, and wins it" {
  var session = after_typing("orchard heap=1,1,2,3,3,3,5,5,6,7", :long, [])
  opening = session.reply_to("new")
  expect opening.contains("I've solved this setup, and I'll win by at least 1.\n")
  expect opening.contains(
    "\nHeap: 1 1 2 3 3 3 and 5 5 (Strong only) and 6 7 (too heavy for both)\n"
  )

  for line in ["3b", "b", "1a", "a", "c", "2a"] { _ = session.reply_to(line) }
  expect session.reply_to("a").ends_with("""
    Heap: 6 7 (too heavy for both)
    Sips: Long 5, Strong 6
    Game over: Strong wins by 1.
    No move gave away a sip.
    """)
}

test "the garden with two more stones has the garden's handicaps and hint" {
  var session = after_typing("heap=1,2,2,2,3,4,5,6,7", :long, [])
  expect session.reply_to("handicap") == """
    As set up, Long wins by 1 with best play. Any one of these alone makes it a draw:
      handicap 1: Strong gets a head start of 1 sip.
      handicap 2: Strong moves first.
      handicap 3: A pebble of size 1 is taken from the heap.
      handicap 4: A pebble of size 3 is taken from the heap.
    """
  expect session.reply_to("hint") == "Try drop 1 a. With best play, Long wins by 1."
  expect session.reply_to("6a") == "Long can't lift more than 3."
  expect session.reply_to("handicap 2").starts_with("""
    Strong moves first. Best play is now a draw.

    New game: pitchers=1x6:3,2x5:4,3x7:10 heap=1,2,2,2,3,4,5,6,7 first=strong
    You're Long and I'm Strong. I've solved this setup, and I'll get at least a draw.
    1. Strong drops 1 in c.
    """)
}

test "a heap that's typed in any order is shown smallest first, with the stones apart" {
  var session = after_typing("pitchers=1x21:18,2x5:4 heap=9,2,1,9,4", :long, [])
  expect session.reply_to("new") == """

    New game: pitchers=1x21:18,2x5:4 heap=1,2,4,9,9
    You're Long and I'm Strong. I've solved this setup, and I'll lose by at most 1.

    Pitcher  Water  Room  Long     Strong
    a           18     3  needs 1  needs 2
    b            4     6  needs 1  needs 3

    Heap: 1 2 and 4 (Strong only) and 9 9 (too heavy for both)
    Sips: Long 0, Strong 0
    Your move, Long.
    """
  expect session.reply_to("2b") == """
    1. Long drops 2 in b.
    That helps me: I'll win by at least 3.
    2. Strong drops 4 in b. Splash! Strong goes again.
    3. Strong drinks 4 sips from b.

    Pitcher  Water  Room  Long     Strong
    a           18     3  needs 1  needs 2
    b            0     4  -        -

    Heap: 1 and 9 9 (too heavy for both)
    Sips: Long 0, Strong 4
    Your move, Long.
    """
  expect session.reply_to("moves") == "drop 1 a  best\ndrop 1 b  gives away 1 sip"
  expect session.reply_to("9a") == "Long can't lift more than 3."
}

// No handicap lets a crow lift one of these. The list is repeated, to make heaps of any size.
type Stones = List<Stone> where 1 <= it.size <= 12
type Stone = Int where 7 <= it <= 1000

const commands: List<Text> = [
  "1a", "1b", "2a", "2b", "3b", "4b", "5b", "a", "b", "hint", "moves", "review", "why", "why 1",
  "why 2b", "handicap", "handicap 2", "undo", "stop", "play strong",
]

// Leaves out the two lines that list the pebbles.
fn answers(reply: Str) -> List<Str> {
  reply.lines().filter(line => not line.starts_with("Heap:") and not line.starts_with("New game:"))
}

test "stones that nobody can lift change no answer, in a small game or a large one" (
  side: Side,
  stones: Stones,
  copies: u8,
  picks: [u8; 12],
) {
  // Both setups end with their heap, so the stones can be added to it.
  words = each("porch heap=1,1,2,3,5", shrinking)
  extra = stones.map(stone => ",{stone}").join("").repeat(1 + Int(copies))
  var plain = after_typing(words, side, []), heavy = after_typing(words + extra, side, [])
  for line in ["hint"] + picks.map(pick => commands[Int(pick) % commands.size]) {
    (reply, expected) = (heavy.reply_to(line), plain.reply_to(line))
    expect answers(reply) == answers(expected)
  }

  // They're still shown, and can't be dropped.
  shown = List.filled(1 + Int(copies), stones).flat_map(some_stones => some_stones).sorted()
  expect heavy.reply_to("play both")
    .contains(" and {shown.map(stone => "{stone}").join(" ")} (too heavy for both)\n")
  expect heavy.reply_to("{stones[0]}a").contains(" can't lift more than ")
}

test "stones count under a handicap that lets a crow lift them" {
  words = "pitchers=2x5:1,1x4:1 beaks=4,2 lifts=2,4 heap=2,4"
  offer = "Strong lifts pebbles up to size 5."
  var one = after_typing("{words},5", :both, [])
  var many = after_typing(words + ",5".repeat(99), :both, [])
  expect one.reply_to("handicap").contains("  handicap 5: {offer}\n")
  expect one.reply_to("handicap 5").contains("\nHeap: 2 and 4 5 (Strong only)\n")

  // With this many, that handicap would make the setup too large to solve.
  listing = many.reply_to("handicap")
  expect listing.starts_with("As set up, Long wins by 2") and not listing.contains(offer)
}
