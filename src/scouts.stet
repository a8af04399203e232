// Quick ways to settle a line that an attempt reaches only by breaking tests. Heeding more
// flags would settle it too, but in a long menu or story, far too many bear on the way there.
import ./attempts { Attempt }
import ./budgets { Budgets, Effort, TooLarge }
import ./conversation { Conversation }
import ./diagrams { Diagram, Diagrams }
import ./plays {
  Situation, are_stuck_lines, can_arrive, can_finish, is_start, keeps_marks, start_arrives,
}
import ./rambles
import ./surveys

// A trip that doesn't settle its line counts this many times, so useless ones are soon called off.
const cost_of_waste = 64

pub type Scouts {
  line_stages: List<Size>,
  was_sent_to: List<Bool>,
  each_trip: Effort,
  all_trips: Effort,
}

pub fn Scouts.new(take line_stages: List<Size>, budgets: Budgets) -> Scouts {
  Scouts {
    was_sent_to: List.filled(line_stages.size, false),
    each_trip: budgets.each_trip,
    all_trips: budgets.all_trips,
    line_stages,
  }
}

// Where an attempt would start if the given flags that it needs were on, and for each flag, how
// many replies into the attempt it last has to be off, or 0.
fn find_needs(conversation: Conversation, attempt: Attempt) -> (Situation, List<Size>) {
  claim is_start(conversation, result.0)

  on = List.filled_by(conversation.flags.size, flag => {
    flag < conversation.given_count and attempt.walkthrough.starts_on[flag]
  })

  var start = Situation { line: 0, on }, line = Size(0)
  var delays = List.filled(conversation.flags.size, Size(0))
  for at, position in attempt.walkthrough.choices {
    reply = conversation.lines[line].replies[position]
    for term in reply.terms {
      needs = term.verb.needs else continue
      if not needs { delays[term.flag] = at + 1 }
      if needs and term.flag < conversation.given_count { start.on[term.flag] = true }
    }

    :line(to) = reply.target else panic("an attempt doesn't end the conversation")
    line = to
  }

  (start, delays)
}

// Drops the lines at which a survey shows that no play arrives with its flags in `goal`.
fn rule_out(
  edit lines: List<Size>,
  edit effort: Effort,
  conversation: Conversation,
  diagrams: Diagrams,
  goal: Diagram,
  flag: Size,
) {
  claim drops_only_safe(conversation, diagrams, goal, old lines, lines)

  may_be_on = surveys.survey(edit effort, conversation, flag)
  var kept = List<Size>()
  for line in lines {
    for is_on in [false, true] {
      flags = may_be_on[surveys.spot(line, is_on)] else continue
      if diagrams.has_within(goal, flags, edit effort) {
        kept.push(line)
        break
      }
    }
  }

  lines = kept
}

// Tries to settle the attempt's line, and may settle others on the way. Marks lines where a player
// can get stuck, and drops those of `lines` where it finds that none can. `finishing` has each
// line's combinations that can finish, and `stuck` is the rest for all of `lines`.
pub fn Scouts.send(
  edit self,
  edit is_found: List<Bool>,
  edit lines: List<Size>,
  conversation: Conversation,
  diagrams: Diagrams,
  finishing: [Diagram],
  stuck: Diagram,
  attempt: Attempt,
) {
  proved require are_stuck_lines(conversation, is_found)
  proved require every here: Situation {
    if can_arrive(conversation, here) {
      here.line < finishing.size
        and diagrams.holds(finishing[here.line], here.on) == can_finish(conversation, here)
    }
  }

  claim are_stuck_lines(conversation, is_found) and keeps_marks(old is_found, is_found)
  claim drops_only_safe(conversation, diagrams, stuck, old lines, lines)

  line = attempt.walkthrough.end.line
  if is_found[line] or @was_sent_to[line] or @all_trips.is_used_up() { return }
  @was_sent_to[line] = true

  var effort = copy @each_trip
  (start, delays) = find_needs(conversation, attempt)
  proof start_arrives(conversation, start)
  {
    rambles.ramble(edit is_found, edit effort, conversation, @line_stages, start, delays, here => {
      not diagrams.has(finishing[here.line], here.on)
    })

    // If that didn't get there, a flag that has to stay off may be in the way.
    for flag, delay in delays {
      if delay > 0 and not is_found[line] and lines.has(line) {
        rule_out(edit lines, edit effort, conversation, diagrams, stuck, flag)
      }
    }
  } catch TooLarge(_) {}

  is_settled = is_found[line] or not lines.has(line)
  steps = effort.spent_since(@each_trip)
  @all_trips.charge(if is_settled { steps } else { cost_of_waste * steps })
}

// Whether no play arrives with its flags in `goal` at any line that has been dropped.
spec fn drops_only_safe(
  conversation: Conversation,
  diagrams: Diagrams,
  goal: Diagram,
  before: [Size],
  after: [Size],
) -> Bool {
  (every line in after { before.has(line) }) and every here: Situation {
    if before.has(here.line) and can_arrive(conversation, here) and diagrams.holds(goal, here.on) {
      after.has(here.line)
    }
  }
}
