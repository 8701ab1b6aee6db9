// Compares what `stop` prints with text that's made from the plain model.
import ./command { Side }
import ./contest { Prediction }
import ./conversation { Conversation, after_typing }
import ./game { HeadStart }
import ./model
import ./phrases { move_name, outcome }
import ./position { Crow }
import ./samples { Sample, porch_commands }
import ./setups
import ./story { Story }

const assumption = "This review assumes best play to the end, as if nobody had stopped."

// Tries a stop where the story stands, which is on a player's turn.
fn expect_stop(story: Story, side: Side, take session: Conversation) {
  (board, review) = (session.reply_to("board"), session.reply_to("review"))
  reply = session.reply_to("stop")
  if side.computer is some(crow) and story.lead(crow) < story.final_lead(crow) {
    promise = phrases.promise(Prediction { crow, lead: story.final_lead(crow) })
    expect reply == "We can't stop yet: I said {promise}. Play on, or type new or quit."
    expect session.reply_to("board") == board
    return
  }

  when = if story.steps.is_empty() { "before any move" } else { "after move {story.steps.size}" }
  result =
    "{board.cut_text("Sips:").0}{story.sips_line()}\nGame over: {outcome(story.lead(:long))}."
  caveat = if story.has_mistake() { "{assumption}\n" } else { "" }
  expect reply == "Stopped {when}.\n{result}\n{caveat}{review}"
  for step in model.steps(story.layout()) {
    expect session.reply_to(move_name(step.move)) == phrases.game_is_over
  }

  expect session.reply_to("board") == result
}

test "a stop on any turn gives the plain model's result, unless it breaks a prediction" (
  sample: Sample,
  side: Side,
  crow: Crow,
  sips: u8,
  picks: [u8; 16],
) {
  if sample.position().is_over() { return }

  head_start = HeadStart { crow, sips: Int(sips) % 3 }
  setup = sample.setup(head_start)
  var session = after_typing(setups.describe(setup), side, []), story = Story { setup, steps: [] }
  for pick in picks {
    steps = model.steps(story.layout())
    if steps.is_empty() {
      expect session.reply_to("stop") == phrases.game_is_over
      return
    }

    if side.computer == steps[0].crow {
      story.steps.push(story.best_step())
    } else {
      expect_stop(story, side, copy session)
      step = steps[Int(pick) % steps.size]
      _ = session.reply_to(move_name(step.move))
      story.steps.push(step)
    }
  }
}

test "no reply but that to a stop says what a review assumes" (side: Side, picks: [u8; 24]) {
  var session = after_typing("porch heap=1,2,3", side, [])
  lines = porch_commands + ["review", "why", "board", "stop"]
  for pick in picks {
    line = lines[Int(pick) % lines.size]
    reply = session.reply_to(line)
    expect reply.count(assumption)
      == if line == "stop" and reply.contains("Best was") { 1 } else { 0 }
  }
}
