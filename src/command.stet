// Reads a line that the player typed.
import ./pitcher { Measure }
import ./position { Crow, Move }

// The crow that the player takes. With both, two people play and the computer only advises.
pub table Side | computer: Crow? {
  long         | :strong
  strong       | :long
  both         | none
}

// What `why` asks about: the worst move so far, a move that was played, one that could be played
// now, or one in the place of a move that was played.
pub type Question = worst | played(number: Int) | now(Move) | in_place_of(Move, number: Int)

pub type Command =
  | move(Move)
  | new_game(words: Text)
  | play(Side)
  | hint
  | choices
  | review
  | why(Question)
  | stop
  | undo
  | retry(number: Int)
  | list_handicaps
  | take_handicap(number: Int)
  | board
  | setups
  | rules
  | help
  | quit

// Returns none if the line isn't a command. Capitals and extra spaces make no difference.
pub fn parse(line: Str) -> Command? {
  lowered = line.lower_ascii()
  words = lowered.words().list()
  match words {
    [] | ["board"] => :board
    ["new", ..] => :new_game(words[1..].join(" "))
    ["play", side] => :play(try Side.from_name(side))
    ["hint"] => :hint
    ["moves"] => :choices
    ["review"] => :review
    ["why", ..] => :why(try parse_question(words[1..]))
    ["stop"] => :stop
    ["undo"] => :undo
    ["retry", number] => :retry(try number.to_int())
    ["handicap"] | ["handicaps"] => :list_handicaps
    ["handicap", number] => :take_handicap(try number.to_int())
    ["setups"] => :setups
    ["rules"] => :rules
    ["help"] | ["?"] => :help
    ["quit"] | ["exit"] => :quit
    else => :move(try parse_move(words))
  }
}

fn parse_question(words: [Str]) -> Question? {
  match words {
    [] => :worst
    [word] if word.to_int() is some(number) => :played(number)
    [.., "at", number] => :in_place_of(try parse_move(words[..words.size - 2]), try number.to_int())
    else => :now(try parse_move(words))
  }
}

fn parse_move(words: [Str]) -> Move? {
  match words {
    ["drink", letter] | ["drink", "from", letter] => :drink(try parse_letter(letter))
    ["drop", size, letter] | ["drop", size, "in", letter] | [size, letter] =>
      parse_drop(size, letter)
    [word] => {
      letter = word.last_bytes(1)
      if letter == word {
        :drink(try parse_letter(letter))
      } else {
        parse_drop(word.trim_suffix(letter), letter)
      }
    }
    else => none
  }
}

fn parse_drop(size: Str, letter: Str) -> Move? {
  :drop(try Measure.of(try size.to_int()), try parse_letter(letter))
}

fn parse_letter(word: Str) -> Size? {
  [letter] = word.bytes else return none
  if letter is 'a'..='z' { Int(letter - 'a') } else { none }
}
