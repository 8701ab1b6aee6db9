// A slow, plain model of best play, written from the rules as README.md words them. It reads a
// position's fields, and calls none of the game's code.
import ./position { Crow, Position }

fn other(crow: Crow) -> Crow {
  if crow == :long { :strong } else { :long }
}

// Lists each thing that the crow could do, as the sips that it drinks and the position after it.
fn options(position: Position, crow: Crow) -> List<(Int, Position)> {
  rules = position.rules
  (own, rival) = if crow == :long { (rules.long, rules.strong) } else { (rules.strong, rules.long) }
  var found = List<(Int, Position)>()
  for at, pitcher in position.pitchers {
    var sips = 0
    for cell in pitcher.stones..pitcher.stones + pitcher.water {
      if pitcher.height - cell / pitcher.width <= own.beak { sips += 1 }
    }

    if sips > 0 {
      var next = Position { ..position, turn: other(crow) }
      next.pitchers[at].water -= sips
      found.push((sips, next))
    }

    for index, pebble in position.heap {
      fits = pitcher.stones + pitcher.water + pebble <= pitcher.width * pitcher.height
      if pebble > own.lift or not fits { continue }

      goes_again = rules.has_splash and pebble > rival.lift
      var next = Position { ..position, turn: if goes_again { crow } else { other(crow) } }
      next.pitchers[at].stones += pebble
      _ = next.heap.remove(index)
      found.push((0, next))
    }
  }

  found
}

// Returns how many more sips Long drinks than Strong from here on. It tries every line of play.
pub fn long_gain(position: Position) -> Int {
  for crow in [position.turn, other(position.turn)] {
    outcomes = options(position, crow).map(((sips, next)) => {
      long_gain(next) + if crow == :long { sips } else { -sips }
    })

    best = if crow == :long { outcomes.min_by(gain => -gain) } else { outcomes.min() }
    if best is some(gain) { return gain }
  }

  0
}
