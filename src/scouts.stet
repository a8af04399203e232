// Quick ways to settle a line that an attempt has failed to reach. Heeding more flags would settle
// it too, but in a long menu or story, far too many bear on the way there.
import ./conversation { Conversation }
import ./diagrams { Diagram, Diagrams }
import ./plays { Effort, Situation, Walkthrough }
import ./rambles

// A scout's step takes a small part of the time that a diagram's does.
const steps_to_a_diagram_step = 16

pub type Scouts { stages: List<Size>, was_sent_to: List<Bool>, effort: Effort }

// `stages` has each line's. The scouts take about as long as `max_steps` on diagrams, at most.
pub fn Scouts.new(take stages: List<Size>, max_steps: Size) -> Scouts {
  Scouts {
    was_sent_to: List.filled(stages.size, false),
    effort: Effort { steps_left: steps_to_a_diagram_step * max_steps },
    stages,
  }
}

// Where an attempt would start if the given flags that it needs were on, and for each flag, how
// many replies into the attempt it last has to be off, or 0.
fn find_needs(conversation: Conversation, attempt: Walkthrough) -> (Situation, List<Size>) {
  var start = Situation { line: 0, on: attempt.starts_on }, line = Size(0)
  var delays = List.filled(conversation.flags.size, Size(0))
  for at, position in attempt.choices {
    reply = conversation.lines[line].replies[position]
    for term in reply.terms {
      needs = term.verb.needs else continue
      if not needs { delays[term.flag] = at + 1 }
      if needs and term.flag < conversation.given_count { start.on[term.flag] = true }
    }

    :line(to) = reply.target else panic("an attempt doesn't end the conversation")
    line = to
  }

  (start, delays)
}

// Marks lines where a player can get stuck. Returns whether that has newly settled the attempt's
// line. `finishing` has each line's combinations that can finish.
pub fn Scouts.send(
  edit self,
  edit is_found: List<Bool>,
  conversation: Conversation,
  diagrams: Diagrams,
  finishing: [Diagram],
  attempt: Walkthrough,
) -> Bool {
  line = attempt.end.line
  if is_found[line] or @was_sent_to[line] or @effort.steps_left <= 0 { return false }
  @was_sent_to[line] = true

  had = @effort.steps_left
  (start, delays) = find_needs(conversation, attempt)
  {
    rambles.ramble(edit is_found, edit @effort, conversation, @stages, start, delays, here => {
      not diagrams.has(finishing[here.line], here.on)
    })
  } catch _ {}

  if is_found[line] { return true }

  // Steps that were wasted count many times over, so scouts that don't help are soon called off.
  @effort.steps_left -= 16 * (had - @effort.steps_left)
  false
}
