// A slow, plain model of best play, written from the rules as README.md words them. It reads the
// fields of a setup or a position, and calls none of the game's code.
import ./game { Setup }
import ./pitcher { Measure, Pitcher }
import ./position { Crow, Move, Position, Rules }

// The model's own position. Its heap is in any order and may have pebbles that nobody can lift, and
// the crow whose turn it is may have no move.
pub data Layout { rules: Rules, pitchers: List<Pitcher>, heap: List<Measure>, turn: Crow }

// Lays a setup out as it's named.
pub fn laid_out(setup: Setup) -> Layout {
  Layout { rules: setup.rules, pitchers: setup.pitchers, heap: setup.heap.sizes, turn: setup.first }
}

pub fn layout_of(position: Position) -> Layout {
  Position { rules, pitchers, heap, turn } = position
  Layout { rules, pitchers, heap: heap.sizes, turn }
}

fn other(crow: Crow) -> Crow {
  if crow == :long { :strong } else { :long }
}

// A move, the sips that it drinks and the layout after it, with the turn given to whoever is due.
pub data Step { crow: Crow, move: Move, sips: Int, next: Layout }

// Lists each thing that the crow could do.
fn options(layout: Layout, crow: Crow) -> List<Step> {
  rules = layout.rules
  (own, rival) = if crow == :long { (rules.long, rules.strong) } else { (rules.strong, rules.long) }
  var found = List<Step>()
  for at, pitcher in layout.pitchers {
    var sips = 0
    for cell in pitcher.stones..pitcher.stones + pitcher.water {
      if pitcher.height - cell / pitcher.width <= own.beak { sips += 1 }
    }

    if sips > 0 {
      var next = Layout { ..layout, turn: other(crow) }
      next.pitchers[at].water -= sips
      found.push(Step { crow, move: :drink(at), sips, next })
    }

    for index, pebble in layout.heap {
      fits = pitcher.stones + pitcher.water + pebble <= pitcher.width * pitcher.height
      if pebble > own.lift or not fits { continue }

      goes_again = rules.has_splash and pebble > rival.lift
      var next = Layout { ..layout, turn: if goes_again { crow } else { other(crow) } }
      next.pitchers[at].stones += pebble
      _ = next.heap.remove(index)
      found.push(Step { crow, move: :drop(pebble, at), sips: 0, next })
    }
  }

  found
}

// Returns how many more sips Long drinks than Strong from here on. It tries every line of play.
pub fn long_gain(layout: Layout) -> Int {
  for crow in [layout.turn, other(layout.turn)] {
    outcomes = options(layout, crow).map(step => step.long_gain())
    best = if crow == :long { outcomes.min_by(gain => -gain) } else { outcomes.min() }
    if best is some(gain) { return gain }
  }

  0
}

// The same from this step on, with its own sips counted.
pub fn Step.long_gain(self) -> Int {
  long_gain(@next) + if @crow == :long { @sips } else { -@sips }
}

// Lists the options of the crow that moves next, in the order of `moves`: drinks and then drops,
// the largest first, and each by pitcher.
pub fn steps(layout: Layout) -> List<Step> {
  var found = options(layout, layout.turn)
  if found.is_empty() { found = options(layout, other(layout.turn)) }
  found.sorted_by(step => match step.move {
    :drink(at) => (0, 0, at)
    :drop(pebble, at) => (1, -pebble, at)
  })
}

// Returns the first of the best steps, or none if the game is over.
pub fn best_step(layout: Layout) -> Step? {
  gain = long_gain(layout)
  steps(layout).filter(step => step.long_gain() == gain).first()
}

// Returns the step and the best play that follows, up to the last drink.
pub fn line_after(first: Step) -> List<Step> {
  var line: List<Step> = [first]
  while best_step(line[line.size - 1].next) is some(step) { line.push(step) }
  while line.size > 1 and line[line.size - 1].sips == 0 { _ = line.pop() }
  line
}
