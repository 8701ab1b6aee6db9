// Compares the handicaps with the plain model, with what the player is told, and with typing each
// change by hand.
import ./conversation { after_typing }
import ./game { Game, HeadStart, Setup }
import ./handicap { survey }
import ./model { Layout }
import ./phrases
import ./pitcher { Measure, Pitcher }
import ./position { Body, Crow, Rules }
import ./samples { Sample, setup_of }
import ./setups
import ./solver { Solver }

test "each offer is a draw in the plain model" (sample: Sample) {
  var solver = Solver.new()
  found = survey(sample.setup(), edit solver) else panic("a sample is small")
  expect found.long_lead == model.long_gain(sample.layout())
  for offer in found.offers {
    head_start = offer.setup.head_start
    extra = if head_start.crow == :long { head_start.sips } else { -head_start.sips }
    expect model.long_gain(model.laid_out(offer.setup)) + extra == 0
  }
}

// Returns the setup that a player would expect after reading a sentence. `named` is the setup as it
// was before any handicap.
fn as_told(setup: Setup, sentence: Str, named: Setup) -> Setup {
  var told = copy setup
  words = sentence.replace("'s", "").lower_ascii().words().map(word => copy word)
  number = words.filter_map(word => word.to_int()).first() else 0
  crow = Crow.from_name(words[0]) else :long
  edit body = if crow == :long { told.rules.long } else { told.rules.strong }
  match words.map(word => word[..]) {
    ["the", "last", "handicap", "is", "taken", "back"] => return copy named
    ["nobody", "gets", "a", "head", "start"] => told.head_start.sips = 0
    [_, "head", "start", "of", _, "is", "dropped"] => {
      expect told.head_start == HeadStart { crow, sips: number }
      told.head_start.sips = 0
    }
    [_, "gets", "a", "head", "start", "of", _, _] => {
      expect told.head_start.sips == 0
      told.head_start = HeadStart { crow, sips: number }
    }
    [_, "moves", "first"] => told.first = crow
    [_, "beak", "reaches", _, _] => body.beak = number
    [_, "lifts", "pebbles", ..] => body.lift = number
    [.., "added", "to", "the", "heap"] => told.heap.add(number)
    [.., "taken", "from", "the", "heap"] => told.heap.remove(number)
    ["best", "play", "is", "now", "a", "draw"] => {}
    else => panic("the test can't read '{sentence}'")
  }

  setup_of(setups.describe(told))
}

fn best_outcome(setup: Setup) -> Text {
  phrases.outcome(setup.head_start.lead(:long) + model.long_gain(model.laid_out(setup)))
}

test "handicaps change the game just as the player is told" (
  sample: Sample,
  crow: Crow,
  sips: u8,
  picks: [u8; 3],
) {
  if sample.position().is_over() { return }

  head_start = HeadStart { crow, sips: Int(sips) % 3 }
  var session = after_typing(setups.describe(sample.setup(head_start)), :both, [])
  named = session.game().setup
  for pick in picks {
    var expected = session.game().setup
    listing = session.reply_to("handicap")

    // The list begins with the result of the setup that's being played.
    opening = listing.lines()[0]
    if opening.ends_with("best play is a draw.") {
      expect best_outcome(expected) == "it's a draw"
    } else {
      expect opening.contains(", {best_outcome(expected)} with best play.")
    }

    offers = listing.lines().filter(line => line.starts_with("  handicap "))
    if offers.is_empty() { return }

    (command, sentences) = offers[Int(pick) % offers.size].cut(':')
    (news, _) = session.reply_to(command).cut_text("\n\n")
    expect sentences is some(listed) and news.contains(listed.trim())
    for sentence in news.trim_suffix(".").split('.') {
      expected = as_told(expected, sentence, named)
    }

    expect session.game() == Game.new(expected)
  }
}

// The words that a player would type for this layout, whether or not its first crow has a move.
fn words_for(named: Layout) -> Text {
  Rules { long, strong, .. } = named.rules
  pitchers = named.pitchers.map(pitcher => "{pitcher.width}x{pitcher.height}:{pitcher.water}")
  heap = named.heap.map(pebble => "{pebble}")
  "pitchers={pitchers.join(",")} heap={heap.join(",")} first={named.turn.name} "
    + "beaks={long.beak},{strong.beak} lifts={long.lift},{strong.lift}"
}

fn with_body(named: Layout, crow: Crow, body: Body) -> Layout {
  rules = if crow == :long {
    Rules { ..named.rules, long: body }
  } else {
    Rules { ..named.rules, strong: body }
  }

  Layout { ..named, rules }
}

// Lists each change that's tried besides a head start, as its sentence and what it makes.
fn changes(named: Layout) -> List<(Text, Layout)> {
  other = named.turn.rival()
  var found: List<(Text, Layout)> = [
    ("{other.title} moves first.", Layout { ..named, turn: other }),
  ]
  for crow in Crow.all {
    body = named.rules.body(crow)
    for step in [1, -1] {
      (beak, lift) = (body.beak + step, body.lift + step)
      reaches = "{crow.title}'s beak reaches {beak.with_noun("row", "rows")}."
      lifts = "{crow.title} lifts pebbles up to size {lift}."
      found.push((reaches, with_body(named, crow, Body { ..body, beak })))
      found.push((lifts, with_body(named, crow, Body { ..body, lift })))
    }
  }

  for pebble in Set.of(named.heap.sorted()) {
    var fewer = copy named, more = copy named
    _ = fewer.heap.remove(named.heap.find(pebble) else panic("it's one of the heap's sizes"))
    more.heap.push(pebble)
    found.push(("A pebble of size {pebble} is taken from the heap.", fewer))
    found.push(("A pebble of size {pebble} is added to the heap.", more))
  }

  found
}

// Long has no first move in many of these setups, and Strong has none in some.
test "the handicaps are the changes that draw when they're typed, and give the same games" {
  named = Layout {
    rules: Rules { long: Body { beak: 4, lift: 2 }, strong: Body { beak: 2, lift: 4 } },
    pitchers: [
      Pitcher { width: 1, height: 6, water: each(1, 2, 4) },
      Pitcher { width: 2, height: 5, water: each(1, 2, 4) },
    ],
    heap: [each(0, 1, 3), each(0, 3, 4), each(0, 2, 4, 5)].filter_map(size => Measure.of(size)),
    turn: each(Crow.all),
  }

  gain = model.long_gain(named)
  if gain == 0 { return }

  behind = if gain > 0 { Crow.strong } else { Crow.long }
  var fair: List<(Text, Text)> = [
    (
      "{behind.title} gets a head start of {gain.abs().with_noun("sip", "sips")}.",
      "{words_for(named)} head-start={behind.name}:{gain.abs()}",
    ),
  ]
  for (sentence, changed) in changes(named) {
    if model.long_gain(changed) == 0 and not model.steps(changed).is_empty() {
      fair.push((sentence, words_for(changed)))
    }
  }

  var session = after_typing(words_for(named), :both, [])
  listing = session.reply_to("handicap")
  expect listing.lines().size == fair.size + 1
  for index, (sentence, words) in fair {
    expect listing.lines()[index + 1] == "  handicap {index + 1}: {sentence}"

    var by_hand = copy session
    start = by_hand.reply_to("new {words}")
    expect start.contains("first=strong") == words.contains("first=strong")
    expect session.reply_to("handicap {index + 1}").ends_with("Best play is now a draw.\n{start}")
    expect session.reply_to("hint").ends_with("it's a draw.")
  }
}
