import ./samples { position_of }

test "it takes the larger of two drinks" {
  expect guess(position_of("pitchers=1x3:2,3x3:9 heap=")) == :drink(1)
}

test "it doesn't raise the water for its rival when it has a safe drop" {
  expect guess(position_of("pitchers=1x6:3,1x9:1 heap=2 first=strong")) == :drop(2, 1)
}

test "it looks less far ahead when there are more moves" {
  expect affordable_depth(position_of("porch")) == 6
  expect affordable_depth(position_of("market")) == 4
}
