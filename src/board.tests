import ./samples { position_of, setup_of }

test "the board shows stones under water, and what each beak reaches" {
  var game = Game.new(setup_of("pitchers=1x6:3,2x5:4,1x2:0 heap=1,2,4,9 head-start=strong:1"))
  game.play(:drop(1, 1))
  expect draw(game).join("\n") == """

       a      b      c
      |  |  |    |  |  |
      |  |  |    |  |  |  <- Strong reaches this row
      |  |  |~~  |  '--'  <- Long reaches this row
      |~~|  |~~~~|
      |~~|  |()~~|
      |~~|  '----'
      '--'

    Pitcher  Water  Room  Long         Strong
    a            3     3  needs 1      needs 2
    b            4     5  can drink 1  needs 2
    c            0     2  -            -

    Heap: 2 and 4 (Strong only) and 9 (too heavy for both)
    Sips: Long 0, Strong 0 plus a head start of 1
    """
}

test "a pitcher that's too large to draw is only in the table" {
  lines = draw(Game.new(setup_of(each("pitchers=1000x2:5", "pitchers=1x1000:5"))))
  expect lines[1].starts_with("Pitcher") and lines.size == 6
}

test "the largest picture is 20 rows deep and 72 columns wide" {
  expect not picture(position_of("pitchers=34x20:5")).is_empty()
  expect picture(position_of(each("pitchers=35x20:5", "pitchers=34x21:5"))).is_empty()
}

test "a head start is shown beside the crow that has it" {
  expect score_line(Game.new(setup_of("head-start=long:2")))
    == "Sips: Long 0 plus a head start of 2, Strong 0"
}

test "the heap is empty only if no pebble is left, whoever can lift it" {
  expect heap_line(Game.new(setup_of("pitchers=1x2:2 heap="))) == "Heap: empty"
  expect heap_line(Game.new(setup_of("pitchers=1x2:2 heap=9"))) == "Heap: 9 (too heavy for both)"
}
