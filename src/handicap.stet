// Finds changes to a setup that make it a draw.
import ./contest { final_lead }
import ./game { Game, HeadStart, Setup }
import ./pitcher { Measure }
import ./position { Crow, Position }
import ./setups
import ./solver { Solver, is_small, worth_to }

pub type Handicap =
  | head_start(HeadStart)
  | first_move(Crow)
  | beak(Crow, rows: Measure)
  | lift(Crow, largest: Measure)
  | without_pebble(Measure)
  | extra_pebble(Measure)

pub spec fn long_lead(setup: Setup) -> Int {
  setup.head_start.lead(:long) + worth_to(:long, setup.position)
}

// The setup is the one to play, with the handicap already in it.
pub type Offer { pub readonly handicap: Handicap, pub readonly setup: Setup }
  // A handicap called fair produces a draw under best play.
  claim long_lead(@setup) == 0

pub proof fn an_offered_game_is_a_draw(offer: Offer, crow: Crow) {
  claim final_lead(Game.new(offer.setup), crow) == 0
}

// How a setup ends under best play, and the ways to even it up.
pub data Survey { long_lead: Int, offers: List<Offer> }

// Each handicap replaces any head start that the setup has.
pub fn survey(setup: Setup, edit solver: Solver) -> Survey? {
  claim (result is not none) == is_small(setup.position)
  claim if result is some(found) {
    found.long_lead == long_lead(setup) and found.offers.is_empty() == (long_lead(setup) == 0)
  }

  position = setup.position
  if not is_small(position) { return none }

  gain = solver.solve(:long, position)
  lead = setup.head_start.lead(:long) + gain
  if lead == 0 { return Survey { long_lead: 0, offers: [] } }

  head_start = HeadStart { crow: if gain > 0 { :strong } else { :long }, sips: gain.abs() }
  var offers: List<Offer> = [
    Offer { handicap: :head_start(head_start), setup: Setup { position, head_start } },
  ]
  if gain != 0 {
    offers += candidates(position).filter_map(handicap => offer_if_fair(position, handicap))
  }

  Survey { long_lead: lead, offers }
}

// Lists the smallest changes of each kind, whether or not they help.
fn candidates(position: Position) -> List<Handicap> {
  var handicaps: List<Handicap> = [:first_move(position.turn.rival())]
  for crow in Crow.all {
    body = position.rules.body(crow)
    for step in [1, -1] {
      if Measure.of(body.beak + step) is some(rows) { handicaps.push(:beak(crow, rows)) }
      if Measure.of(body.lift + step) is some(largest) { handicaps.push(:lift(crow, largest)) }
    }
  }

  for pebble in Set.of(position.heap.sorted()) {
    handicaps.push(:without_pebble(pebble))
    handicaps.push(:extra_pebble(pebble))
  }

  handicaps
}

fn offer_if_fair(position: Position, handicap: Handicap) -> Offer? {
  setup = apply(position, handicap)
  if setups.flaw(setup.position) is not none or not is_small(setup.position) { return none }

  // Each candidate has its own solver, so that only one table is in memory at a time.
  var solver = Solver.new()
  is_fair = solver.has_worth(:long, setup.position, -setup.head_start.lead(:long))
  if is_fair { Offer { handicap, setup } } else { none }
}

fn apply(position: Position, handicap: Handicap) -> Setup {
  var setup = Setup { position }
  edit changed = setup.position
  match handicap {
    :head_start(head_start) => setup.head_start = head_start
    :first_move(crow) => changed.turn = crow
    :beak(:long, rows) => changed.rules.long.beak = rows
    :beak(:strong, rows) => changed.rules.strong.beak = rows
    :lift(:long, largest) => changed.rules.long.lift = largest
    :lift(:strong, largest) => changed.rules.strong.lift = largest
    :without_pebble(pebble) => changed.remove_pebble(pebble)
    :extra_pebble(pebble) => changed.heap.push(pebble)
  }

  setup.position.tidy()
  setup
}
