// Compares what `why` and `review` print with text that's made from the plain model.
import ./command { Side }
import ./conversation { after_typing }
import ./game { HeadStart }
import ./model { Step }
import ./phrases { move_name, outcome }
import ./position { Crow }
import ./samples { Sample, porch_commands }
import ./setups
import ./story { Story }

fn Story.verdict(self, step: Step) -> Text {
  label = "Move {@steps.size + 1} ({step.crow.title}, {move_name(step.move)})"
  loss = @loss(step)
  if loss == 0 { return "{label} was best." }

  lead = @final_lead(step.crow)
  change = match (lead.sign(), (lead - loss).sign()) {
    (1, 0) => ", turning a win into a draw"
    (1, -1) => ", turning a win into a loss"
    (0, -1) => ", turning a draw into a loss"
    else => ""
  }

  best = move_name(@best_step().move)
  "{label} gave away {loss.with_noun("sip", "sips")}{change}. Best was {best}."
}

fn letter(at: Size) -> Str { ["a", "b"][at] }

fn narration(step: Step) -> Text {
  name = step.crow.title
  action = match step.move {
    :drop(pebble, at) => "{name} drops {pebble} in {letter(at)}."
    :drink(at) => "{name} drinks {step.sips.with_noun("sip", "sips")} from {letter(at)}."
  }

  if model.steps(step.next).first()?.crow != step.crow { return action }
  if step.next.turn == step.crow { return "{action} Splash! {name} goes again." }
  "{action} {step.next.turn.title} has no move, so {name} goes again."
}

fn Story.line_text(self, line: [Step]) -> Text {
  var text = "\nAfter {move_name(line[0].move)}:"
  for index, step in line { text += "\n  {@steps.size + index + 1}. {narration(step)}" }

  end = @with_steps(line)
  text + "\n  {end.sips_line()}\n  With best play, {outcome(end.final_lead(:long))}."
}

fn drunk_from(line: [Step], crow: Crow, at: Size) -> Int {
  line.filter(step => step.crow == crow and step.move.pitcher() == at).sum(step => step.sips)
}

fn Story.why(self, step: Step) -> Text {
  line = model.line_after(step)
  var text = @verdict(step) + @line_text(line)
  if @loss(step) == 0 { return text }

  better = model.line_after(@best_step())
  text += @line_text(better)
  for (at, crow) in [(0, Crow.long), (0, :strong), (1, :long), (1, :strong)] {
    (sips, other) = (drunk_from(line, crow, at), drunk_from(better, crow, at))
    if sips != other {
      text += "\n{crow.title} drinks {sips} from {letter(at)} instead of {other}."
    }
  }

  text
}

fn as_typed(text: Str) -> Text {
  text.replace(" gave ", " would give ").replace(" was ", " would be ")
}

test "every way of asking why gives the plain model's answer" (
  sample: Sample,
  crow: Crow,
  sips: u8,
  picks: [u8; 16],
) {
  if sample.position().is_over() { return }

  head_start = HeadStart { crow, sips: Int(sips) % 3 }
  setup = sample.setup(head_start)
  var session = after_typing(setups.describe(setup), :both, []), story = Story { setup, steps: [] }
  var answers = List<(Text, Text)>(), review = List<Text>(), worst = (0, 0)
  for index, pick in picks {
    steps = model.steps(story.layout())
    if steps.is_empty() { break }

    number = index + 1
    (step, other) = (steps[Int(pick) % steps.size], steps[(Int(pick) + 1) % steps.size])
    supposed = as_typed(story.why(other))
    expect session.reply_to("why {move_name(other.move)}") == supposed
    answers.push(("why {move_name(other.move)} at {number}", supposed))
    answers.push(("why {number}", story.why(step)))

    loss = story.loss(step)
    if loss > 0 { review.push(story.verdict(step)) }
    if loss > worst.0 { worst = (loss, number) }
    _ = session.reply_to(move_name(step.move))
    story.steps.push(step)
  }

  for (question, answer) in answers { expect session.reply_to(question) == answer }
  if review.is_empty() {
    expect session.reply_to("why") == "No move gave away a sip."
  } else {
    review.push("Type why {worst.1} to see the worst.")
    expect session.reply_to("review") == review.join("\n")
    expect session.reply_to("why") == session.reply_to("why {worst.1}")
  }
}

const questions: List<Text> = [
  "why", "why 1", "why 2", "why 1a", "why 2b", "why b", "why 3b at 1", "why 1b at 2", "why 99",
]

test "a player who asks why gets the same game as one who doesn't" (
  side: Side,
  picks: [(u8, u8); 16],
) {
  var quiet = after_typing("porch", side, []), curious = copy quiet
  for (question, command) in picks {
    _ = curious.reply_to(questions[Int(question) % questions.size])
    line = porch_commands[Int(command) % porch_commands.size]
    expect curious.reply_to(line) == quiet.reply_to(line)
  }
}
