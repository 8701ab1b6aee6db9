// The named setups, random ones, and the words that describe any other.
import random
import ./game { HeadStart, Setup, Sips }
import ./pebbles { Pebbles }
import ./pitcher { Measure, Pitcher, Volume, max_measure }
import ./position { Body, Crow, Pitchers, Position, Rules, max_pitchers }

pub table Named | summary: Str                     | words: Str {
  porch         | "two pitchers, for a first game" | "pitchers=1x7:4,2x7:6 heap=1,1,2,3,5"
  garden        | "Long can win, by one opening"   | "pitchers=1x6:3,2x5:4,3x7:10 heap=1,2,2,2,3,4,5"
  orchard       | "Strong has the edge"            | "pitchers=1x7:4,2x7:5,3x5:3 heap=1,1,2,3,3,3,5,5"
  market        | "too large to solve at first"    | "pitchers=1x8:4,1x7:4,2x7:7,3x7:10,4x6:9 heap=1,1,1,2,2,2,2,3,3,3,4,4,5,5"
}

const usual_rules = Rules { long: Body { beak: 3, lift: 3 }, strong: Body { beak: 2, lift: 5 } }

pub table Key | word: Str    | form: Str {
  pitchers    | "pitchers"   | "pitchers=1x6:3,2x5:4 gives each one's width x height : water"
  heap        | "heap"       | "heap=1,2,2,5 gives the pebbles' sizes"
  beaks       | "beaks"      | "beaks=3,2 gives the rows that Long and Strong reach"
  lifts       | "lifts"      | "lifts=3,5 gives the largest pebble that Long and Strong lift"
  first       | "first"      | "first=long or first=strong says who begins"
  splash      | "splash"     | "splash=yes or splash=no says if a heavy stone earns another turn"
  head_start  | "head-start" | "head-start=strong:2 gives a crow sips to begin with"
}

pub type Problem =
  | unknown_word
  | bad_value(Key)
  | bad_measure
  | too_many_pitchers
  | overfull
  | beak_not_longer
  | lift_not_greater
  | no_moves

pub fn Problem.message(self) -> Text {
  match self {
    :unknown_word => {
      names = Named.all.map(named => named.name).join(", ")
      "A setup is one of {names} or random, and then any words like heap=1,2,2,5."
    }
    :bad_value(key) => "I can't read that. For example, {key.form}."
    :bad_measure => "A width, height, pebble, beak or lift is a number from 1 to {max_measure}."
    :too_many_pitchers => "There can be {max_pitchers} pitchers, one for each letter."
    :overfull => "A pitcher can't hold more water than its width times its height."
    :beak_not_longer => "Long's beak has to be longer than Strong's."
    :lift_not_greater => "Strong has to lift more than Long."
    :no_moves => "Neither crow has a move in that setup."
  }
}

// Long's beak is longer, Strong lifts more, and the crow that begins has a move.
pub spec fn is_playable(start: Position) -> Bool {
  start.rules.long.beak > start.rules.strong.beak
    and start.rules.strong.lift > start.rules.long.lift
    and not start.is_over()
}

// Returns why a game can't begin from a setup's starting position, or none if it can.
pub fn flaw(start: Position) -> Problem? {
  claim (result is none) == is_playable(start)

  rules = start.rules
  if rules.long.beak <= rules.strong.beak { return :beak_not_longer }
  if rules.strong.lift <= rules.long.lift { return :lift_not_greater }
  if start.is_over() { return :no_moves }
  none
}

// Reads a setup's name, which is garden if it's left out, and then any changes to it.
pub fn parse(text: Str, edit rng: random.Rng) -> Setup {
  claim if succeeds { is_playable(result.start()) }

  var setup = Setup { rules: usual_rules, pitchers: [], heap: Pebbles.of([]) }
  apply_words(edit setup, Named.garden.words)
  for index, word in text.words().list() {
    if index == 0 and word == "random" {
      deal(edit setup, edit rng)
    } else if index == 0 and Named.from_name(word) is some(named) {
      apply_words(edit setup, named.words)
    } else {
      apply_words(edit setup, word)
    }
  }

  if flaw(setup.start()) is some(problem) { fail problem }
  setup
}

// Deals three pitchers whose water is a little below Long's beak, five light pebbles and two
// stones.
fn deal(edit setup: Setup, edit rng: random.Rng) {
  setup.pitchers = [1, 2, 3].map(width => {
    height = rng.between(5, 7)
    Pitcher { width, height, water: (height - 3) * width - rng.between(0, width) }
  })

  light: List<Measure> = List.filled_by(5, _ => rng.between(1, 3))
  stones: List<Measure> = List.filled_by(2, _ => rng.between(4, 5))
  setup.heap = Pebbles.of(light + stones)
}

fn apply_words(edit setup: Setup, words: Str) {
  for word in words.words() {
    (name, some(value)) = word.cut('=') else fail Problem.unknown_word
    key = Key.all.first_where(key => key.word == name) else fail Problem.unknown_word
    apply(edit setup, key, value)
  }
}

fn apply(edit setup: Setup, key: Key, value: Str) {
  match key {
    :pitchers => {
      pitchers = value.split(',').map(text => parse_pitcher(text))
      if pitchers.size > max_pitchers { fail Problem.too_many_pitchers }
      setup.pitchers = pitchers
    }
    :heap => setup.heap = Pebbles.of(if value.is_empty() { [] } else { parse_measures(key, value) })
    :beaks => (setup.rules.long.beak, setup.rules.strong.beak) = parse_pair(key, value)
    :lifts => (setup.rules.long.lift, setup.rules.strong.lift) = parse_pair(key, value)
    :first => setup.first = Crow.from_name(value) else fail Problem.bad_value(key)
    :splash => {
      if value != "yes" and value != "no" { fail Problem.bad_value(key) }
      setup.rules.has_splash = value == "yes"
    }
    :head_start => setup.head_start = parse_head_start(value) else fail Problem.bad_value(key)
  }
}

fn parse_measure(key: Key, text: Str) -> Measure {
  number = text.to_int() else fail Problem.bad_value(key)
  Measure.of(number) else fail Problem.bad_measure
}

fn parse_measures(key: Key, text: Str) -> List<Measure> {
  text.split(',').map(part => parse_measure(key, part))
}

fn parse_pair(key: Key, text: Str) -> (Measure, Measure) {
  [long, strong] = parse_measures(key, text) else fail Problem.bad_value(key)
  (long, strong)
}

fn parse_pitcher(text: Str) -> Pitcher {
  (shape, some(water_text)) = text.cut(':') else fail Problem.bad_value(:pitchers)
  (width_text, some(height_text)) = shape.cut('x') else fail Problem.bad_value(:pitchers)
  width = parse_measure(:pitchers, width_text)
  height = parse_measure(:pitchers, height_text)
  water = water_text.to_int() else fail Problem.bad_value(:pitchers)
  if water < 0 { fail Problem.bad_value(:pitchers) }
  if water > width * height { fail Problem.overfull }
  Pitcher { width, height, water }
}

fn parse_head_start(text: Str) -> HeadStart? {
  (name, sips) = text.cut(':')
  HeadStart { crow: try Crow.from_name(name), sips: try Sips.of(try (try sips).to_int()) }
}

// Returns the words that give this setup again, leaving out what's as usual.
pub fn describe(setup: Setup) -> Text {
  (long, strong) = (setup.rules.long, setup.rules.strong)
  pitchers = setup.pitchers.map(pitcher => "{pitcher.width}x{pitcher.height}:{pitcher.water}")
  heap = setup.heap.smallest_first().map(pebble => "{pebble}")
  var words = "pitchers={pitchers.join(",")} heap={heap.join(",")}"

  if (long.beak, strong.beak) != (usual_rules.long.beak, usual_rules.strong.beak) {
    words += " beaks={long.beak},{strong.beak}"
  }

  if (long.lift, strong.lift) != (usual_rules.long.lift, usual_rules.strong.lift) {
    words += " lifts={long.lift},{strong.lift}"
  }

  if setup.first == :strong { words += " first=strong" }
  if not setup.rules.has_splash { words += " splash=no" }
  if setup.head_start.sips > 0 {
    words += " head-start={setup.head_start.crow.name}:{setup.head_start.sips}"
  }

  words
}
