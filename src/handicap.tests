// Examples of handicaps. The comparisons with the plain model are in handicap_model.tests.
import ./command { Side }
import ./conversation { after_typing }
import ./game { Game }
import ./phrases
import ./samples { setup_of }

fn survey_of(words: Str) -> Survey? {
  var solver = Solver.new()
  survey(setup_of(words), edit solver)
}

test "each handicap changes just what it says" {
  porch = setup_of("porch")
  expect with_handicap(porch, :head_start(HeadStart { crow: :strong, sips: 2 }))
    == setup_of("porch head-start=strong:2")
  expect with_handicap(porch, :first_move(:strong)) == setup_of("porch first=strong")
  expect with_handicap(porch, :beak(:long, 4)) == setup_of("porch beaks=4,2")
  expect with_handicap(porch, :beak(:strong, 1)) == setup_of("porch beaks=3,1")
  expect with_handicap(porch, :lift(:long, 4)) == setup_of("porch lifts=4,5")
  expect with_handicap(porch, :lift(:strong, 4)) == setup_of("porch lifts=3,4")
  expect with_handicap(porch, :without_pebble(1)) == setup_of("porch heap=1,2,3,5")
  expect with_handicap(porch, :extra_pebble(3)) == setup_of("porch heap=1,1,2,3,3,5")
}

test "a fair setup needs no handicap, and a large one can't be given one" {
  expect survey_of("porch head-start=strong:1") is some(found) and found.offers.is_empty()
  expect survey_of("market") is none
}

test "a game with no moves isn't offered as a draw" {
  found = survey_of("pitchers=2x5:4 heap=1") else panic("it's small")
  expect found.offers.all(offer => not offer.setup.start().is_over())
}

test "every listed handicap is a draw when both crows play their best" {
  var session = after_typing(
    each("porch", "porch splash=no", "porch head-start=long:4"),
    each(:long, :strong),
    [],
  )
  listing = session.reply_to("handicap")
  count = listing.lines().size - 1
  expect count >= 1
  for number in 1..=count {
    expect session.reply_to("handicap {number}").contains("I'll get at least a draw.")
    expect session.follow_hints().contains("Game over: it's a draw.")
  }

  expect session.reply_to("handicap")
    == "Handicap {count} is in play, so best play is a draw.\n"
      + listing.replace("As set up,", "Without it,")
}

// Expects just these handicaps, each as its sentence and the setup words that mean the same.
fn expect_handicaps(words: Str, outcome: Str, offers: [(Str, Str)]) {
  var session = after_typing(words, :both, [])
  listing = session.reply_to("handicap").lines().map(line => copy line)
  expect listing[0]
    == "As set up, {outcome} with best play. Any one of these alone makes it a draw:"
  expect listing.size == offers.size + 1
  for index, (sentence, change) in offers {
    expect listing[index + 1] == "  handicap {index + 1}: {sentence}"
    undone = if index == 0 { "" } else { "The last handicap is taken back.\n" }
    expect session.reply_to("handicap {index + 1}")
      .starts_with("{undone}{sentence} Best play is now a draw.\n")
    expect session.game() == Game.new(setup_of("{words} {change}"))
  }

  expect session.reply_to("handicap {offers.size + 1}").starts_with("There's no handicap")
}

test "the handicap that's played is the one that was chosen" {
  expect_handicaps("garden", "Long wins by 1", [
    ("Strong gets a head start of 1 sip.", "head-start=strong:1"),
    ("Strong moves first.", "first=strong"),
    ("A pebble of size 1 is taken from the heap.", "heap=2,2,2,3,4,5"),
    ("A pebble of size 3 is taken from the heap.", "heap=1,2,2,2,4,5"),
  ])
}

test "either crow's beak or lift can go up or down, and the sentence says whose" {
  expect_handicaps("pitchers=2x5:1,1x4:1 heap=2,4,5 beaks=4,2 lifts=2,4", "Long wins by 2", [
    ("Strong gets a head start of 2 sips.", "head-start=strong:2"),
    ("Long's beak reaches 3 rows.", "beaks=3,2"),
    ("Long lifts pebbles up to size 1.", "lifts=1,4"),
    ("Strong's beak reaches 3 rows.", "beaks=4,3"),
    ("Strong lifts pebbles up to size 5.", "lifts=2,5"),
    ("A pebble of size 4 is added to the heap.", "heap=2,4,4,5"),
  ])

  expect_handicaps("pitchers=1x6:1,1x5:1 heap=1,3,4 beaks=4,2 lifts=2,4", "Strong wins by 2", [
    ("Long gets a head start of 2 sips.", "head-start=long:2"),
    ("Long's beak reaches 5 rows.", "beaks=5,2"),
    ("Long lifts pebbles up to size 3.", "lifts=3,4"),
    ("Strong's beak reaches 1 row.", "beaks=4,1"),
    ("A pebble of size 3 is taken from the heap.", "heap=1,4"),
  ])

  expect_handicaps("pitchers=1x6:1,2x5:1 heap=1,1,4 beaks=4,2 lifts=2,4", "Strong wins by 1", [
    ("Long gets a head start of 1 sip.", "head-start=long:1"),
    ("Long's beak reaches 5 rows.", "beaks=5,2"),
    ("Strong lifts pebbles up to size 3.", "lifts=2,3"),
    ("A pebble of size 1 is added to the heap.", "heap=1,1,1,4"),
    ("A pebble of size 4 is taken from the heap.", "heap=1,1"),
  ])
}

test "a handicap replaces the setup's own head start" {
  dropped = "Strong's head start of 4 is dropped."
  expect_handicaps("porch head-start=strong:4", "Strong wins by 3", [
    ("{dropped} Strong gets a head start of 1 sip.", "head-start=strong:1"),
    ("{dropped} A pebble of size 5 is added to the heap.", "heap=1,1,2,3,5,5 head-start=long:0"),
  ])

  expect_handicaps("garden first=strong head-start=long:2", "Long wins by 2", [
    ("Nobody gets a head start.", "head-start=long:0"),
  ])
}

test "a handicap says that it drops the setup's head start" {
  var session = after_typing("porch head-start=strong:4", :both, [])
  told = "Strong's head start of 4 is dropped. A pebble of size 5 is added to the heap."
  expect session.reply_to("handicap").ends_with("  handicap 2: {told}")
  expect session.reply_to("handicap 2").starts_with("""
    {told} Best play is now a draw.

    New game: pitchers=1x7:4,2x7:6 heap=1,1,2,3,5,5

    """)
}

test "the list names the handicap in play, and another one takes it back" {
  var session = after_typing("garden", :both, ["handicap 2"])
  expect session.reply_to("handicap").starts_with("""
    Handicap 2 is in play, so best play is a draw.
    Without it, Long wins by 1 with best play. Any one of these alone makes it a draw:
    """)
  undone = "The last handicap is taken back.\n"
  expect session.reply_to("handicap 2").starts_with("{undone}Strong moves first. Best play")
  expect session.reply_to("handicap 3")
    .starts_with("{undone}A pebble of size 1 is taken from the heap.")
}

test "a handicap lasts until another setup is named" {
  var session = after_typing("porch", :long, ["handicap 2"])
  fair = session.game().setup
  _ = session.reply_to("1a")
  _ = session.reply_to(
    each("new", "play strong", "play both", "new attic", "handicap", "handicap 3")
  )
  expect session.game().setup == fair

  _ = session.reply_to("new porch")
  expect session.game().setup == setup_of("porch")
}

test "taking the same handicap again starts a new game" {
  var session = after_typing("porch", each(Side.all), ["handicap 2"])
  start = session.contest()
  _ = session.reply_to(phrases.move_name(start.game.position.moves()[0]))
  _ = session.reply_to("handicap 2")
  expect session.contest() == start
}

test "a fair game is still a draw after going back" {
  var session = after_typing("garden", :long, ["handicap 1"])
  start = session.game()
  _ = session.reply_to("1a")

  reply = session.reply_to(each("undo", "retry 1"))
  expect reply.starts_with("Back to move 1.\nFrom here, I'll get at least a draw.\n")
  expect reply.contains("Sips: Long 0, Strong 0 plus a head start of 1\n")
  expect session.game() == start
  expect session.follow_hints().contains("Game over: it's a draw.")
}

test "no handicap is offered where none can be" {
  var session = after_typing("porch", :both, [])
  number = each(0, 99, Int.min_value())
  expect session.reply_to("handicap {number}").starts_with("There's no handicap")

  _ = session.reply_to("new porch head-start=strong:1")
  expect session.reply_to("handicap") == "This setup is fair as it is: best play is a draw."

  _ = session.reply_to("new market")
  expect session.reply_to("handicap")
    == "This setup is too large to solve, so I can't tell what's fair."
  expect session.reply_to("handicap 1") == phrases.no_fair_handicap
}

test "a handicap isn't offered if it's only fair while a skipped crow stays second" {
  var session = after_typing("porch heap=4,4,5 first=long", :both, [])
  expect session.reply_to("handicap") == """
    As set up, Strong wins by 2 with best play. Any one of these alone makes it a draw:
      handicap 1: Long gets a head start of 2 sips.
      handicap 2: A pebble of size 4 is taken from the heap.
    """
  expect session.reply_to("handicap 3") == "There's no handicap 3. Type handicap for the list."
  expect session.reply_to("new porch heap=4,4,5 lifts=4,5").ends_with("Long to move.")
  expect session.reply_to("hint") == "Try drop 4 b. With best play, Long wins by 6."
}

test "a skipped crow begins under a handicap that gives it a move" {
  var session = after_typing("porch heap=4,5,5", :long, [])
  expect session.reply_to("handicap") == """
    As set up, Strong wins by 2 with best play. Any one of these alone makes it a draw:
      handicap 1: Long gets a head start of 2 sips.
      handicap 2: Long lifts pebbles up to size 4.
      handicap 3: A pebble of size 5 is taken from the heap.
    """
  reply = session.reply_to("handicap 2")
  expect reply.starts_with("""
    Long lifts pebbles up to size 4. Best play is now a draw.

    New game: pitchers=1x7:4,2x7:6 heap=4,5,5 lifts=4,5
    You're Long and I'm Strong. I've solved this setup, and I'll get at least a draw.

    """)
  expect reply.ends_with("Heap: 4 and 5 5 (Strong only)\nSips: Long 0, Strong 0\nYour move, Long.")
  expect session.reply_to("hint") == "Try drop 4 b. With best play, it's a draw."
  expect reply.ends_with(session.reply_to("new"))
}

test "the New game line has first=strong only if the setup or its handicap names Strong" {
  var session = after_typing("porch heap=3,4,5", :both, [])
  for (line, words) in [
    ("handicap 3", "heap=4,5"),
    ("handicap 2", "heap=3,4,5 first=strong"),
    ("new porch heap=4,5 first=strong", "heap=4,5 first=strong"),
    ("new porch heap=4,4,5 first=long", "heap=4,4,5"),
  ] {
    reply = session.reply_to(line)
    expect reply.contains("\nNew game: pitchers=1x7:4,2x7:6 {words}\n")
    expect reply.ends_with("Strong to move.")
  }
}
