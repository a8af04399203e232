// Quick ways to settle a line that an attempt reaches only by breaking tests. Heeding more
// flags would settle it too, but in a long menu or story, far too many bear on the way there.
import ./conversation { Conversation }
import ./diagrams { Diagram, Diagrams }
import ./plays {
  Effort, Situation, TooLarge, Walkthrough, are_stuck_lines, can_arrive, can_finish, is_start,
  keeps_marks, start_arrives,
}
import ./rambles
import ./surveys

// A scout's step takes a small part of the time that a diagram's does. For each step that diagrams
// may take, scouts may take this many on one trip, and this many in all.
const steps_per_trip = 4
const steps_in_all = 64

// A trip that doesn't settle its line counts this many times, so useless ones are soon called off.
const cost_of_waste = 64

pub type Scouts { stages: List<Size>, was_sent_to: List<Bool>, trip: Effort, steps_left: Int }

// `stages` has each line's, and `max_steps` is the limit for diagrams.
pub fn Scouts.new(take stages: List<Size>, max_steps: Size) -> Scouts {
  Scouts {
    was_sent_to: List.filled(stages.size, false),
    trip: Effort { steps_left: steps_per_trip * max_steps },
    steps_left: steps_in_all * max_steps,
    stages,
  }
}

// Where an attempt would start if the given flags that it needs were on, and for each flag, how
// many replies into the attempt it last has to be off, or 0.
fn find_needs(conversation: Conversation, attempt: Walkthrough) -> (Situation, List<Size>) {
  claim is_start(conversation, result.0)

  on = List.filled_by(conversation.flags.size, flag => {
    flag < conversation.given_count and attempt.starts_on[flag]
  })

  var start = Situation { line: 0, on }, line = Size(0)
  var delays = List.filled(conversation.flags.size, Size(0))
  for at, position in attempt.choices {
    reply = conversation.lines[line].replies[position]
    for term in reply.terms {
      needs = term.verb.needs else continue
      if not needs { delays[term.flag] = at + 1 }
      if needs and term.flag < conversation.given_count { start.on[term.flag] = true }
    }

    :line(to) = reply.target else panic("an attempt doesn't end the conversation")
    line = to
  }

  (start, delays)
}

// Drops the lines at which a survey shows that no play arrives with its flags in `goal`.
fn rule_out(
  edit lines: List<Size>,
  edit effort: Effort,
  conversation: Conversation,
  diagrams: Diagrams,
  goal: Diagram,
  flag: Size,
) {
  claim drops_only_safe(conversation, diagrams, goal, old lines, lines)

  may_be_on = surveys.survey(edit effort, conversation, flag)
  var kept = List<Size>()
  for line in lines {
    for is_on in [false, true] {
      flags = may_be_on[surveys.spot(line, is_on)] else continue
      if diagrams.has_within(goal, flags, edit effort) {
        kept.push(line)
        break
      }
    }
  }

  lines = kept
}

// Tries to settle the attempt's line, and may settle others on the way. Marks lines where a player
// can get stuck, and drops those of `lines` where it finds that none can. `finishing` has each
// line's combinations that can finish, and `stuck` is the rest for all of `lines`.
pub fn Scouts.send(
  edit self,
  edit is_found: List<Bool>,
  edit lines: List<Size>,
  conversation: Conversation,
  diagrams: Diagrams,
  finishing: [Diagram],
  stuck: Diagram,
  attempt: Walkthrough,
) {
  proved require are_stuck_lines(conversation, is_found)
  proved require every here: Situation {
    if can_arrive(conversation, here) {
      here.line < finishing.size
        and diagrams.holds(finishing[here.line], here.on) == can_finish(conversation, here)
    }
  }

  claim are_stuck_lines(conversation, is_found) and keeps_marks(old is_found, is_found)
  claim drops_only_safe(conversation, diagrams, stuck, old lines, lines)

  line = attempt.end.line
  if is_found[line] or @was_sent_to[line] or @steps_left <= 0 { return }
  @was_sent_to[line] = true

  var effort = copy @trip
  (start, delays) = find_needs(conversation, attempt)
  proof start_arrives(conversation, start)
  {
    rambles.ramble(edit is_found, edit effort, conversation, @stages, start, delays, here => {
      not diagrams.has(finishing[here.line], here.on)
    })

    // If that didn't get there, a flag that has to stay off may be in the way.
    for flag, delay in delays {
      if delay > 0 and not is_found[line] and lines.has(line) {
        rule_out(edit lines, edit effort, conversation, diagrams, stuck, flag)
      }
    }
  } catch TooLarge(_) {}

  is_settled = is_found[line] or not lines.has(line)
  steps = @trip.steps_left - effort.steps_left
  @steps_left -= if is_settled { steps } else { cost_of_waste * steps }
}

// Whether no play arrives with its flags in `goal` at any line that has been dropped.
spec fn drops_only_safe(
  conversation: Conversation,
  diagrams: Diagrams,
  goal: Diagram,
  before: [Size],
  after: [Size],
) -> Bool {
  (every line in after { before.has(line) }) and every here: Situation {
    if before.has(here.line) and can_arrive(conversation, here) and diagrams.holds(goal, here.on) {
      after.has(here.line)
    }
  }
}
