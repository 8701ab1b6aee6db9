import ./model
import ./samples { Sample, setup_from, setup_of }

fn survey_of(words: Str) -> Survey? {
  var solver = Solver.new()
  survey(setup_of(words), edit solver)
}

test "each offer is a draw in the plain model" (sample: Sample) {
  var solver = Solver.new()
  found = survey(setup_from(sample.position()), edit solver) else panic("a sample is small")
  expect found.long_lead == model.long_gain(sample.position())
  for offer in found.offers {
    head_start = offer.setup.head_start
    extra = if head_start.crow == :long { head_start.sips } else { -head_start.sips }
    expect model.long_gain(model.laid_out(offer.setup)) + extra == 0
  }
}

test "each handicap changes just what it says" {
  porch = setup_of("porch")
  expect apply(porch, :head_start(HeadStart { crow: :strong, sips: 2 }))
    == setup_of("porch head-start=strong:2")
  expect apply(porch, :first_move(:strong)) == setup_of("porch first=strong")
  expect apply(porch, :beak(:long, 4)) == setup_of("porch beaks=4,2")
  expect apply(porch, :beak(:strong, 1)) == setup_of("porch beaks=3,1")
  expect apply(porch, :lift(:long, 4)) == setup_of("porch lifts=4,5")
  expect apply(porch, :lift(:strong, 4)) == setup_of("porch lifts=3,4")
  expect apply(porch, :without_pebble(1)) == setup_of("porch heap=1,2,3,5")
  expect apply(porch, :extra_pebble(3)) == setup_of("porch heap=1,1,2,3,3,5")
}

test "a fair setup needs no handicap, and a large one can't be given one" {
  expect survey_of("porch head-start=strong:1") is some(found) and found.offers.is_empty()
  expect survey_of("market") is none
}

test "a game with no moves isn't offered as a draw" {
  found = survey_of("pitchers=2x5:4 heap=1") else panic("it's small")
  expect found.offers.all(offer => not offer.setup.start().is_over())
}
