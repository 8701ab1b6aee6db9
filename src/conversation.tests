// A session as a player sees it, for the tests that only type lines and read the replies.
import random
import ./command { Side }
import ./samples { setup_of }
import ./session { Session }

pub type Conversation { session: Session }

// Returns a conversation in which these lines have been typed.
pub fn after_typing(words: Str, side: Side, lines: [Str]) -> Conversation {
  session = Session.open(setup_of(words), side, random.new(1), _ => {})
  var conversation = Conversation { session }
  for line in lines { _ = conversation.reply_to(line) }
  conversation
}

pub fn Conversation.reply_to(edit self, line: Str) -> Text {
  var reply = List<Text>()
  if @session.respond(line, lines => reply.extend(lines)) == :leave { panic("it quit") }
  reply.join("\n")
}
