import ./samples { setup_of }

fn opened(words: Str) -> Session {
  var session = Session.new(setup_of(words), random.new(1))
  _ = session.open()
  session
}

fn Session.say(edit self, line: Str) -> Text { (@respond(line) else panic("it quit")).join("\n") }

test "two players play a game to its end" {
  var session = opened("pitchers=2x5:4 heap=1,4")
  expect session.say("1a").starts_with("Long drops 1 in a.\n")
  expect session.say("4a").starts_with("Strong drops 4 in a. Splash! Strong goes again.\n")
  expect session.say("a").starts_with("Strong drinks 3 sips from a.\n")
  expect session.say("a").contains("Sips: Long 1, Strong 3\nGame over: Strong wins by 2.")
  expect session.say("a") == "The game is over. Type new for another."
}

test "a skipped turn is announced" {
  var session = opened("pitchers=2x5:4 heap=1")
  expect session.say("1a").starts_with("Long drops 1 in a. Strong has no move, so Long goes again.")
}

test "a refused line says why, and changes nothing" {
  var session = opened("pitchers=1x3:1 heap=1,3,4 beaks=2,1")
  before = session.game
  expect session.say("1z") == "There's no pitcher z."
  expect session.say("2a") == "The heap has no pebble of that size."
  expect session.say("4a") == "Long can't lift more than 3."
  expect session.say("3a") == "That would spill a, which has room for 2."
  expect session.say("a") == "Long can't reach any water in a."
  expect session.say("caw") == "I don't understand that. Type help for the commands."
  expect session.say("new beaks=1,1") == "Long's beak has to be longer than Strong's."
  expect session.game == before
}

test "new starts the same setup again, or another" {
  var session = opened("porch")
  _ = session.say("1a")
  _ = session.say("new")
  expect session.game == Game.new(setup_of("porch"))

  _ = session.say("new orchard")
  expect session.game == Game.new(setup_of("orchard"))
}

test "no line crashes it" (line: Text) {
  var session = opened("porch")
  _ = session.respond(line)
}
