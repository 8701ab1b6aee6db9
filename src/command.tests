test "a drop can be spelled out or short" {
  expect parse(each("drop 12 b", "Drop 12 in B", " 12  b ", "12b")) == :move(:drop(12, 1))
}

test "a drink can be spelled out or short" {
  expect parse(each("drink z", "drink from z", "Z")) == :move(:drink(25))
}

test "a new game keeps its setup's words" {
  expect parse("new") == :new_game("")
  expect parse("new  Porch heap=1") == :new_game("porch heap=1")
}

test "other lines aren't commands" {
  line = each("drop", "drop 2", "drop a 2", "drink ab", "0a", "-1 a", "2", "2é", "é", "quit now")
  expect parse(line) is none
}
