// These tests compare taking a handicap with typing its change by hand.
import ./conversation { after_typing }
import ./model
import ./pitcher { Measure, Pitcher }
import ./position { Body, Crow, Position, Rules }

test "a handicap isn't offered if it's only fair while a skipped crow stays second" {
  var session = after_typing("porch heap=4,4,5 first=long", :both, [])
  expect session.reply_to("handicap") == """
    As set up, Strong wins by 2 with best play. Any one of these alone makes it a draw:
      handicap 1: Long gets a head start of 2 sips.
      handicap 2: A pebble of size 4 is taken from the heap.
    """
  expect session.reply_to("handicap 3") == "There's no handicap 3. Type handicap for the list."
  expect session.reply_to("new porch heap=4,4,5 lifts=4,5").ends_with("Long to move.")
  expect session.reply_to("hint") == "Try drop 4 b. With best play, Long wins by 6."
}

test "a skipped crow begins under a handicap that gives it a move" {
  var session = after_typing("porch heap=4,5,5", :long, [])
  expect session.reply_to("handicap") == """
    As set up, Strong wins by 2 with best play. Any one of these alone makes it a draw:
      handicap 1: Long gets a head start of 2 sips.
      handicap 2: Long lifts pebbles up to size 4.
      handicap 3: A pebble of size 5 is taken from the heap.
    """
  reply = session.reply_to("handicap 2")
  expect reply.starts_with("""
    Long lifts pebbles up to size 4. Best play is now a draw.

    New game: pitchers=1x7:4,2x7:6 heap=4,5,5 lifts=4,5
    You're Long and I'm Strong. I've solved this setup, and I'll get at least a draw.

    """)
  expect reply.ends_with("Heap: 4 and 5 5 (Strong only)\nSips: Long 0, Strong 0\nYour move, Long.")
  expect session.reply_to("hint") == "Try drop 4 b. With best play, it's a draw."
  expect reply.ends_with(session.reply_to("new"))
}

test "the New game line has first=strong only if the setup or its handicap names Strong" {
  var session = after_typing("porch heap=3,4,5", :both, [])
  for (line, words) in [
    ("handicap 3", "heap=4,5"),
    ("handicap 2", "heap=3,4,5 first=strong"),
    ("new porch heap=4,5 first=strong", "heap=4,5 first=strong"),
    ("new porch heap=4,4,5 first=long", "heap=4,4,5"),
  ] {
    reply = session.reply_to(line)
    expect reply.contains("\nNew game: pitchers=1x7:4,2x7:6 {words}\n")
    expect reply.ends_with("Strong to move.")
  }
}

// The words that a player would type for this position, whether or not its first crow has a move.
fn words_for(named: Position) -> Text {
  Rules { long, strong, .. } = named.rules
  pitchers = named.pitchers.map(pitcher => "{pitcher.width}x{pitcher.height}:{pitcher.water}")
  heap = named.heap.map(pebble => "{pebble}")
  "pitchers={pitchers.join(",")} heap={heap.join(",")} first={named.turn.name} "
    + "beaks={long.beak},{strong.beak} lifts={long.lift},{strong.lift}"
}

fn with_body(named: Position, crow: Crow, body: Body) -> Position {
  rules = if crow == :long {
    Rules { ..named.rules, long: body }
  } else {
    Rules { ..named.rules, strong: body }
  }

  Position { ..named, rules }
}

// Lists each change that's tried besides a head start, as its sentence and what it makes.
fn changes(named: Position) -> List<(Text, Position)> {
  other = named.turn.rival()
  var found: List<(Text, Position)> = [
    ("{other.title} moves first.", Position { ..named, turn: other }),
  ]
  for crow in Crow.all {
    body = named.rules.body(crow)
    for step in [1, -1] {
      (beak, lift) = (body.beak + step, body.lift + step)
      reaches = "{crow.title}'s beak reaches {beak.with_noun("row", "rows")}."
      lifts = "{crow.title} lifts pebbles up to size {lift}."
      found.push((reaches, with_body(named, crow, Body { ..body, beak })))
      found.push((lifts, with_body(named, crow, Body { ..body, lift })))
    }
  }

  for pebble in Set.of(named.heap.sorted()) {
    var fewer = copy named, more = copy named
    fewer.remove_pebble(pebble)
    more.heap.push(pebble)
    found.push(("A pebble of size {pebble} is taken from the heap.", fewer))
    found.push(("A pebble of size {pebble} is added to the heap.", more))
  }

  found
}

// Long has no first move in many of these setups, and Strong has none in some.
test "the handicaps are the changes that draw when they're typed, and give the same games" {
  named = Position {
    rules: Rules { long: Body { beak: 4, lift: 2 }, strong: Body { beak: 2, lift: 4 } },
    pitchers: [
      Pitcher { width: 1, height: 6, water: each(1, 2, 4) },
      Pitcher { width: 2, height: 5, water: each(1, 2, 4) },
    ],
    heap: [each(0, 1, 3), each(0, 3, 4), each(0, 2, 4, 5)].filter_map(size => Measure.of(size)),
    turn: each(Crow.all),
  }

  gain = model.long_gain(named)
  if gain == 0 { return }

  behind = if gain > 0 { Crow.strong } else { Crow.long }
  var fair: List<(Text, Text)> = [
    (
      "{behind.title} gets a head start of {gain.abs().with_noun("sip", "sips")}.",
      "{words_for(named)} head-start={behind.name}:{gain.abs()}",
    ),
  ]
  for (sentence, changed) in changes(named) {
    if model.long_gain(changed) == 0 and not model.steps(changed).is_empty() {
      fair.push((sentence, words_for(changed)))
    }
  }

  var session = after_typing(words_for(named), :both, [])
  listing = session.reply_to("handicap")
  expect listing.lines().size == fair.size + 1
  for index, (sentence, words) in fair {
    expect listing.lines()[index + 1] == "  handicap {index + 1}: {sentence}"

    var by_hand = copy session
    start = by_hand.reply_to("new {words}")
    expect start.contains("first=strong") == words.contains("first=strong")
    expect session.reply_to("handicap {index + 1}").ends_with("Best play is now a draw.\n{start}")
    expect session.reply_to("hint").ends_with("it's a draw.")
  }
}
