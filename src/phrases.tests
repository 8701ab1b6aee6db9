import ./samples { position_of }

test promise {
  Prediction { crow: :long, lead: 3 }    => "I'll win by at least 3"
  Prediction { crow: :strong, lead: 1 }  => "I'll win by at least 1"
  Prediction { crow: :strong, lead: 0 }  => "I'll get at least a draw"
  Prediction { crow: :long, lead: -1 }   => "I'll lose by at most 1"
  Prediction { crow: :strong, lead: -4 } => "I'll lose by at most 4"
}

test "either crow can be given the first move" {
  expect handicap_name(:first_move(:long)) == "Long moves first."
  expect handicap_name(:first_move(:strong)) == "Strong moves first."
}

test "a refusal speaks of the crow to move, and of the pitcher that it named" {
  position = position_of("pitchers=1x9:1,1x4:1 heap=1,4,6 first=strong")
  expect refusal(position, :drop(6, 0), :too_heavy) == "Strong can't lift more than 5."
  expect refusal(position, :drop(4, 1), :would_spill) == "That would spill b, which has room for 3."
  expect refusal(position, :drink(1), :out_of_reach) == "Strong can't reach any water in b."
}

test "nobody is told to go again after the last move" {
  before = position_of("pitchers=1x2:2 heap=")
  expect narration(Turn { before, move: :drink(0) }, before.after(:drink(0)))
    == "Long drinks 2 sips from a."
}
