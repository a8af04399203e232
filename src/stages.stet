// Divides a conversation into stages that a player can't go back through. A flag is off until the
// first stage in which a reply can have turned it on, so it bears on no trap before that.
import graph
import ./conversation { Conversation }

// Lines are in stages from 1, and the given flags have stage 0.
pub data Stages { of_lines: List<Size>, of_flags: List<Size> }

// Lines that reach each other share a stage, and a new one begins only where a flag is turned on.
fn number_lines(conversation: Conversation) -> List<Size> {
  links = graph.Graph.of_lists(conversation.lines.map(line => line.next_lines()))
  groups = links.strongly_connected_components()
  var is_new = List.filled(groups.count, false)
  for line in conversation.lines {
    for reply in line.replies {
      :line(to) = reply.target else continue
      if reply.terms.any(term => term.verb.makes == true) { is_new[groups.labels[to]] = true }
    }
  }

  // A reply never leads to a group with a higher number.
  var stages = List.filled(groups.count, Size(0)), stage = Size(1)
  for group in reverse 0..groups.count {
    if is_new[group] { stage += 1 }
    stages[group] = stage
  }

  groups.labels.map(group => stages[group])
}

pub fn Stages.new(conversation: Conversation) -> Stages {
  of_lines = number_lines(conversation)
  var of_flags = List.filled_by(conversation.flags.size, flag => {
    if flag < conversation.given_count { Size(0) } else { Size.largest() }
  })

  for from, line in conversation.lines {
    for reply in line.replies {
      :line(to) = reply.target else continue
      if of_lines[to] < of_lines[from] { panic("no reply leads to an earlier stage") }
      for term in reply.terms {
        if term.verb.makes == true { of_flags[term.flag] = min(of_flags[term.flag], of_lines[to]) }
      }
    }
  }

  Stages { of_lines, of_flags }
}
