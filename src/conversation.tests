// The way that tests drive a session: they type lines as a player does, and read the replies.
import random
import ./command { Side }
import ./contest { Contest }
import ./game { Game }
import ./samples { setup_of }
import ./session { Session }

pub data Conversation { session: Session }

// Returns a conversation in which these lines have been typed.
pub fn after_typing(words: Str, side: Side, lines: [Str]) -> Conversation {
  session = Session.open(setup_of(words), side, random.new(1), _ => {})
  var conversation = Conversation { session }
  for line in lines { _ = conversation.reply_to(line) }
  conversation
}

// Returns the reply to a line, in the pieces that are shown one at a time.
pub fn Conversation.pieces(edit self, line: Str) -> List<Text> {
  var pieces = List<Text>()
  next = @session.respond(line, lines => if not lines.is_empty() { pieces.push(lines.join("\n")) })
  if next == :leave { panic("it quit") }
  pieces
}

pub fn Conversation.reply_to(edit self, line: Str) -> Text { @pieces(line).join("\n") }

// Plays the hinted moves to the end of the game, and returns the last reply.
pub fn Conversation.follow_hints(edit self) -> Text {
  var reply = ""
  while @reply_to("hint").strip_prefix("Try ") is some(rest) { reply = @reply_to(rest.cut('.').0) }
  reply
}

pub fn Conversation.contest(self) -> Contest { @session.contest }

pub fn Conversation.game(self) -> Game { @session.contest.game }
