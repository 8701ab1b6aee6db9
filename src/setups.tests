import ./samples { Sample, position_of, setup_of }
import ./solver { Solver }

test "words change the named setup, or else the garden" {
  expect setup_of("pitchers=1x6:3,2x5:4 heap=2,1,4,2") == Setup {
    rules: Rules { long: Body { beak: 3, lift: 3 }, strong: Body { beak: 2, lift: 5 } },
    pitchers: [
      Pitcher { width: 1, height: 6, water: 3 },
      Pitcher { width: 2, height: 5, water: 4 },
    ],
    heap: Pebbles.of([4, 2, 2, 1]),
  }

  expect setup_of("") == setup_of("garden")
  expect setup_of("porch heap=2") == Setup { ..setup_of("porch"), heap: Pebbles.of([2]) }
  expect setup_of("head-start=strong:2").head_start == HeadStart { crow: :strong, sips: 2 }
  expect setup_of("beaks=5,1 lifts=2,4 splash=no").rules == Rules {
    long: Body { beak: 5, lift: 2 },
    strong: Body { beak: 1, lift: 4 },
    has_splash: false,
  }
}

test "a crow that has no first move doesn't begin, but is still the one that's named" {
  expect setup_of("first=long heap=5").first == :long
  expect position_of("first=long heap=5").turn == :strong
}

test "a bad setup is refused with its reason" {
  expect setup_of(each("attic", "porch garden", "size=3", "heap=1 random")) fails :unknown_word
  expect setup_of(each("heap=0", "heap=1001", "pitchers=0x1:0", "beaks=3,-1")) fails :bad_measure
  expect setup_of("pitchers=2x3:7") fails :overfull
  expect setup_of("pitchers=" + List.filled(27, "1x1:1").join(",")) fails :too_many_pitchers
  expect setup_of("beaks=2,2") fails :beak_not_longer
  expect setup_of("lifts=5,5") fails :lift_not_greater
  expect setup_of("heap=") fails :no_moves
}

test "a value in the wrong form is refused" {
  expect setup_of(
    each("pitchers=", "pitchers=2x3", "pitchers=2:3", "pitchers=2x3:-1")
  ) fails :bad_value(:pitchers)
}

test "other values in the wrong form are refused" {
  word = each(
    "heap=1,,2",
    "heap=99999999999999999999",
    "beaks=3",
    "first=me",
    "splash=1",
    "head-start=long",
    "head-start=long:-1",
  )
  expect setup_of(word) fails :bad_value(_)
}

test "a setup's description reads back" (sample: Sample, head_start: HeadStart) {
  var setup = sample.setup(head_start)
  if head_start.sips == 0 { setup.head_start = HeadStart {} }
  if setup.start().is_over() {
    expect setup_of(describe(setup)) fails :no_moves
  } else {
    expect setup_of(describe(setup)) == setup
  }
}

test "a random setup can be played and solved" (seed: u64) {
  var rng = random.new(seed)
  position = parse("random", edit rng).start()
  expect not position.is_over() and solver.is_small(position)
}

test "the named setups are as their summaries say" {
  var solver = Solver.new()
  expect solver.solve(:long, position_of("porch")) == 1
  expect solver.solve(:strong, position_of("orchard")) == 1

  garden = position_of("garden")
  expect garden.moves().filter(move => solver.solve(:long, garden.after(move)) > 0).size == 1
}

test "only the market is too large to solve" {
  named = each(Named.all)
  expect solver.is_small(position_of(named.name)) == (named != :market)
}
