// Finds changes to a setup that make it a draw.
part proofs/heavy_handicaps

import ./game { HeadStart, Setup, heavy_pebbles_change_nothing }
import ./pebbles { Pebbles }
import ./pitcher { Measure }
import ./position { Body, Crow }
import ./setups { is_playable }
import ./solver { Solver, is_small, is_within_effort, worth_to }

pub type Handicap =
  | head_start(HeadStart)
  | first_move(Crow)
  | beak(Crow, rows: Measure)
  | lift(Crow, largest: Measure)
  | without_pebble(Measure)
  | extra_pebble(Measure)

// The setup is the one to play, with the handicap already in it.
pub type Offer { pub readonly handicap: Handicap, pub readonly setup: Setup }
  // A handicap called fair produces a draw under best play.
  claim long_lead(@setup) == 0

  // The computer can solve it, so it will hold a player to that draw.
  claim is_within_effort(@setup.start())

// How a setup ends under best play, and the ways to even it up.
pub data Survey { setup: Setup, long_lead: Int, offers: List<Offer> }

// Returns the number, counting from 1, of the offer that gives a setup.
pub fn Survey.number_of(self, setup: Setup) -> Int? {
  1 + try @offers.find_where(offer => offer.setup == setup)
}

// Whether `setup` is the one that was surveyed, or that one with a handicap from the list.
pub spec fn Survey.covers(self, setup: Setup) -> Bool {
  setup == @setup or any offer in @offers { offer.setup == setup }
}

// Each handicap replaces any head start that the setup has.
pub fn survey(setup: Setup, edit solver: Solver) -> Survey? {
  claim (result is not none) == is_within_effort(setup.start())
  claim if result is some(found) {
    found.setup == setup
      and found.long_lead == long_lead(setup)
      and found.offers.is_empty() == (long_lead(setup) == 0)
  }

  // Each offer's setup is the one that its handicap describes.
  claim if result is some(found) {
    every offer in found.offers { is_applied(setup, offer.handicap, offer.setup) }
  }

  // No handicap makes a draw by leaving nothing to play.
  claim if result is some(found) and is_playable(setup.start()) {
    every offer in found.offers { is_playable(offer.setup.start()) }
  }

  // A head start can even up any setup, and it's listed first.
  claim if result is some(found) and found.offers.first() is some(offer) {
    offer.handicap is :head_start(_)
  }

  // No other fair handicap is left out, unless only its head start makes the setup unfair.
  claim if result is some(found) and found.long_lead != 0 and worth_to(:long, setup.start()) != 0 {
    every handicap: Handicap {
      if is_tried(setup, handicap) {
        if with_handicap(setup, handicap) returns changed {
          if can_be_offered(changed) {
            any offer in found.offers { offer.handicap == handicap }
          }
        }
      }
    }
  }

  start = setup.start()
  if not is_small(start) { return none }

  gain = solver.solve(:long, start)
  lead = setup.head_start.lead(:long) + gain
  if lead == 0 { return Survey { setup, long_lead: 0, offers: [] } }

  head_start = HeadStart { crow: if gain > 0 { :strong } else { :long }, sips: gain.abs() }
  var offers: List<Offer> = [
    Offer { handicap: :head_start(head_start), setup: Setup { ..setup, head_start } },
  ]

  // If only its head start makes the setup unfair, dropping that is the one offer.
  if gain != 0 {
    offers += candidates(setup).filter_map(handicap => offer_if_fair(setup, handicap))
  }

  Survey { setup, long_lead: lead, offers }
}

// Lists the smallest changes of each kind, whether or not they help. Each costs a whole search, so
// it only adds or takes away the pebbles that are in play.
fn candidates(setup: Setup) -> List<Handicap> {
  claim every handicap in result { is_tried(setup, handicap) }

  // A change that's left out makes no difference to the result, so it can't even a setup up.
  claim every handicap: Handicap, changed: Setup {
    if is_tried(setup, handicap)
        and not result.has(handicap)
        and is_applied(setup, handicap, changed) {
      long_lead(changed) == worth_to(:long, setup.start())
    }
  } by {
    heavy_handicap_changes_nothing(setup, handicap, changed)
  }

  var handicaps: List<Handicap> = [:first_move(setup.first.rival())]
  handicaps += body_changes(setup, :long) + body_changes(setup, :strong)
  handicaps + heap_changes(setup.start().heap)
}

fn body_changes(setup: Setup, crow: Crow) -> List<Handicap> {
  claim every handicap: Handicap {
    result.has(handicap)
      == (handicap is :beak(whose, _) | :lift(whose, _)
        and whose == crow
        and is_tried(setup, handicap))
  }

  body = setup.rules.body(crow)
  var handicaps = List<Handicap>()
  for step in [1, -1] {
    if Measure.of(body.beak + step) is some(rows) { handicaps.push(:beak(crow, rows)) }
    if Measure.of(body.lift + step) is some(largest) { handicaps.push(:lift(crow, largest)) }
  }

  handicaps
}

fn heap_changes(heap: Pebbles) -> List<Handicap> {
  claim every handicap: Handicap {
    result.has(handicap)
      == (handicap is :without_pebble(size) | :extra_pebble(size) and heap.has(size))
  }

  sizes = Set.of(heap.smallest_first())
  var handicaps = List<Handicap>()
  for pebble in sizes {
    invariant every handicap: Handicap {
      handicaps.has(handicap)
        == (handicap is :without_pebble(size) | :extra_pebble(size)
          and sizes.has(size)
          and not _rest.has(size))
    }

    handicaps.push(:without_pebble(pebble))
    handicaps.push(:extra_pebble(pebble))
  }

  handicaps
}

fn offer_if_fair(setup: Setup, handicap: Handicap) -> Offer? {
  proved require is_tried(setup, handicap)
  claim (result is not none) == can_be_offered(with_handicap(setup, handicap))
  claim if result is some(offer) {
    offer.handicap == handicap
      and offer.setup == with_handicap(setup, handicap)
      and is_applied(setup, handicap, offer.setup)
  }

  changed = with_handicap(setup, handicap)
  start = changed.start()
  if setups.flaw(start) is not none or not is_small(start) { return none }

  // Each candidate has its own solver, so that only one table is in memory at a time.
  var solver = Solver.new()
  if solver.has_worth(:long, start, 0) { Offer { handicap, setup: changed } } else { none }
}

fn with_handicap(setup: Setup, handicap: Handicap) -> Setup {
  proved require if handicap is :without_pebble(pebble) { setup.heap.has(pebble) }
  claim is_applied(setup, handicap, result)

  var changed = Setup { ..setup, head_start: HeadStart {} }
  match handicap {
    :head_start(head_start) => changed.head_start = head_start
    :first_move(crow) => changed.first = crow
    :beak(:long, rows) => changed.rules.long.beak = rows
    :beak(:strong, rows) => changed.rules.strong.beak = rows
    :lift(:long, largest) => changed.rules.long.lift = largest
    :lift(:strong, largest) => changed.rules.strong.lift = largest
    :without_pebble(pebble) => changed.heap.remove(pebble)
    :extra_pebble(pebble) => changed.heap.add(pebble)
  }

  changed
}

// Long's lead at the end, under best play from the start.
pub spec fn long_lead(setup: Setup) -> Int {
  setup.head_start.lead(:long) + worth_to(:long, setup.start())
}

// Whether `changed` is the setup with the handicap's change, and with no other.
pub spec fn is_applied(setup: Setup, handicap: Handicap, changed: Setup) -> Bool {
  first = if handicap is :first_move(crow) { crow } else { setup.first }
  (before, after) = (setup.heap.sizes, changed.heap.sizes)
  has_heap = match handicap {
    :without_pebble(pebble) => is_permutation(after + [pebble], before)
    :extra_pebble(pebble) => is_permutation(after, before + [pebble])
    else => after == before
  }

  has_head_start = if handicap is :head_start(given) {
    changed.head_start == given
  } else {
    changed.head_start.sips == 0
  }

  has_heap
    and has_head_start
    and changed.pitchers == setup.pitchers
    and changed.first == first
    and changed.rules.has_splash == setup.rules.has_splash
    and changed.rules.long == body_with(handicap, :long, setup.rules.long)
    and changed.rules.strong == body_with(handicap, :strong, setup.rules.strong)
}

spec fn body_with(handicap: Handicap, crow: Crow, body: Body) -> Body {
  match handicap {
    :beak(whose, rows) if whose == crow => Body { ..body, beak: rows }
    :lift(whose, largest) if whose == crow => Body { ..body, lift: largest }
    else => body
  }
}

// The handicaps that are tried, besides a head start.
pub spec fn is_tried(setup: Setup, handicap: Handicap) -> Bool {
  match handicap {
    :head_start(_) => false
    :first_move(crow) => crow != setup.first
    :beak(crow, rows) => (rows - setup.rules.body(crow).beak).abs() == 1
    :lift(crow, largest) => (largest - setup.rules.body(crow).lift).abs() == 1
    :without_pebble(pebble) | :extra_pebble(pebble) => setup.heap.sizes.has(pebble)
  }
}

pub spec fn can_be_offered(setup: Setup) -> Bool {
  is_playable(setup.start()) and is_within_effort(setup.start()) and long_lead(setup) == 0
}
