test "a drop can be spelled out or short" {
  expect parse(each("drop 12 b", "Drop 12 in B", " 12  b ", "12b")) == :move(:drop(12, 1))
}

test "a drink can be spelled out or short" {
  expect parse(each("drink z", "drink from z", "Z")) == :move(:drink(25))
}

test "why takes a move's number, any way of typing a move, or both" {
  (typed, move) = each(
    ("drop 12 b", Move.drop(12, 1)),
    ("Drop 12 in B", :drop(12, 1)),
    ("12  b", :drop(12, 1)),
    ("12b", :drop(12, 1)),
    ("drink a", :drink(0)),
    ("drink from t", :drink(19)),
    ("Z", :drink(25)),
  )

  expect parse("why") == :why(:worst)
  expect parse("why 12") == :why(:played(12))
  expect parse("WHY {typed}") == :why(:now(move))
  expect parse("why {typed} AT 3") == :why(:in_place_of(move, 3))
}

test "no other form of why is a command" {
  words =
    each("not", "2b at", "at 3", "3 at 3", "2b at b", "2b 3", "2b at 3 at 3", "3 4", "0a", "hint")
  expect parse("why {words}") is none
}

test "stop is a command only by itself" {
  expect parse(each("stop", " STOP ")) == :stop
  expect parse(each("stop now", "stop 3", "stop a", "why stop")) is none
}

test "a new game keeps its setup's words" {
  expect parse("new") == :new_game("")
  expect parse("new  Porch heap=1") == :new_game("porch heap=1")
}

test "other lines aren't commands" {
  line = each("drop", "drop 2", "drop a 2", "drink ab", "0a", "-1 a", "2", "2é", "é", "quit now")
  expect parse(line) is none
}
